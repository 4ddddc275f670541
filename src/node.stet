// A running agent, which gets what it knows across a network that loses, delays and repeats
// messages.
//
// It sends all that it knows to each neighbor until that one confirms it. Nothing is saved, so a
// crash wipes a node out. Its neighbors then see a later start time on its messages, and send
// theirs again. All that it needs is a clock of its own that keeps going through a crash.
import ./agent { Agent }
import ./diagram { Service }
import ./knowledge { Knowledge }

pub type Tick = Int

pub const retry_interval = 5

// What an agent knew at one time. A node takes at most one in a tick, so the time identifies it.
pub data Snapshot { taken_at: Tick, knowledge: Knowledge }

pub type Body = labels(Frozen<Snapshot>) | received(taken_at: Tick)
pub data Message { from: Service, started_at: Tick, body: Body }
pub type Packet = to_agent(Service, Message) | to_collector(Frozen<Snapshot>)

pub type Node {
  agent: Agent,
  started_at: Tick,
  latest: Frozen<Snapshot>,
  has_new_labels: Bool = false,
  links: Map<Service, Link>,
  send_at: Tick,
}

// What a node knows of one neighbor's node.
data Link { started_at: Tick = 0, has_latest: Bool = false }

// A node's first tick is the one at which it starts, and comes before any message.
pub fn Node.new(take agent: Agent, now: Tick) -> Node {
  latest = Frozen.of(Snapshot { taken_at: now, knowledge: agent.knowledge })
  links = Map.of(agent.neighbors(), neighbor => (neighbor, Link {}))
  Node { agent, started_at: now, latest, links, send_at: now }
}

// Returns the reply, if the message needs one.
pub fn Node.receive(edit self, message: Message) -> Packet? {
  edit link = @links.get(message.from) else return none
  if message.started_at > link.started_at { link = Link { started_at: message.started_at } }

  match message.body {
    :labels(snapshot) => {
      @agent.learn(snapshot.knowledge)
      @has_new_labels = true
      @packet(message.from, :received(snapshot.taken_at))
    }
    :received(taken_at) => {
      // A receipt from before the neighbor's last crash is for something that it has since lost.
      if taken_at == @latest.taken_at and message.started_at == link.started_at {
        link.has_latest = true
      }

      none
    }
  }
}

// Returns what to send at this tick. The collector never confirms a report, so that the repeats
// show it which agents are still alive.
pub fn Node.tick(edit self, now: Tick) -> List<Packet> {
  if @has_new_labels and @agent.knowledge.amount() > @latest.knowledge.amount() {
    @latest = Frozen.of(Snapshot { taken_at: now, knowledge: @agent.knowledge })
    for _, edit link in @links { link.has_latest = false }
    @send_at = now
  }

  @has_new_labels = false
  if now < @send_at { return [] }

  @send_at = now + retry_interval
  var packets: List<Packet> = [:to_collector(@latest)]
  for neighbor, link in @links {
    if not link.has_latest { packets.push(@packet(neighbor, :labels(@latest))) }
  }

  packets
}

fn Node.packet(self, to: Service, take body: Body) -> Packet {
  :to_agent(to, Message { from: @agent.knowledge.service, started_at: @started_at, body })
}
