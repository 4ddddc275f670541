// A running agent, which gets what it knows across a network that loses, delays and repeats
// messages. It sends all that it knows to each neighbor until that one confirms it.
//
// The Agent is a node's saved state, and is updated before a receipt goes out. The rest is lost in
// a crash. Saving nothing would be as safe, but a wave needs those of all the callees, so in a deep
// diagram frequent crashes would lose waves faster than they could be worked out again.
import ./agent { Agent, Links }
import ./diagram { Diagram, Service }
import ./knowledge { Knowledge }
import ./truth { are_linked, are_together, calls, continues_cycle }
import ./version { Version }

pub type Tick = Int

pub const retry_interval = 5

// What an agent knew at one time.
pub data Snapshot {
  version: Version,
  knowledge: Knowledge,
  links: Frozen<Links>,
  next_in_group: Service?,
}

pub type Message = labels(Frozen<Snapshot>) | receipt(from: Service, learned: Int)
pub type Packet = to_agent(Service, Message) | to_collector(Frozen<Snapshot>)

pub type Node {
  agent: Agent,
  latest: Frozen<Snapshot>,
  has_new_labels: Bool = false,
  unconfirmed: Set<Service>,  // The neighbors that may not have the latest news.
  send_at: Tick = 0,
}
  claim @latest.knowledge.service == @agent.knowledge.service
  claim every neighbor in @unconfirmed { @agent.talks_to(neighbor) }

pub spec fn Node.service(self) -> Int { @agent.knowledge.service }

pub spec fn Message.sender(self) -> Int {
  match self {
    :labels(snapshot) => snapshot.knowledge.service
    :receipt(from, _) => from
  }
}

pub spec fn Packet.sender(self) -> Int {
  match self {
    :to_agent(_, message) => message.sender()
    :to_collector(report) => report.knowledge.service
  }
}

// Whether it goes to the collector, or to one of its sender's own callers and callees.
pub spec fn Packet.is_local(self, truth: Diagram) -> Bool {
  if self is :to_agent(to, message) { are_linked(truth, message.sender(), to) }
}

pub spec fn Snapshot.is_true(self, truth: Diagram) -> Bool {
  @knowledge.is_true(truth)
    and @links.has_true_callees(truth, @knowledge.service)
    and (if @knowledge.is_group_finished() {
      continues_cycle(truth, @knowledge.service, @next_in_group)
    })
    and if @next_in_group is some(next) {
      calls(truth, @knowledge.service, next) and are_together(truth, @knowledge.service, next)
    }
}

pub spec fn Message.is_true(self, truth: Diagram) -> Bool {
  if self is :labels(snapshot) { snapshot.is_true(truth) }
}

pub spec fn Packet.is_true(self, truth: Diagram) -> Bool {
  match self {
    :to_agent(_, message) => message.is_true(truth) and @is_local(truth)
    :to_collector(report) => report.is_true(truth)
  }
}

pub spec fn Node.is_true(self, truth: Diagram) -> Bool {
  @agent.is_true(truth) and @latest.is_true(truth)
}

pub fn Snapshot.of(agent: Agent) -> Frozen<Snapshot> {
  claim result.knowledge.service == agent.knowledge.service
  claim every truth: Diagram {
    if agent.is_true(truth) { result.is_true(truth) }
  }

  Frozen.of(Snapshot {
    version: agent.version(),
    knowledge: agent.knowledge,
    links: agent.links,
    next_in_group: agent.next_in_group(),
  })
}

// Starts a node, for the first time or after a crash.
pub fn Node.new(take agent: Agent) -> Node {
  claim result.service() == (old agent).knowledge.service
  claim every truth: Diagram {
    if (old agent).is_true(truth) { result.is_true(truth) }
  }

  Node { latest: Snapshot.of(agent), unconfirmed: Set.of(agent.neighbors()), agent }
}

// What a crash leaves behind.
pub fn Node.saved(self) -> Agent { copy @agent }

// Returns the reply, if the message needs one.
pub fn Node.receive(edit self, message: Message) -> Packet? {
  claim @service() == (old self).service()
  claim if result is some(reply) { reply.sender() == @service() }
  claim every truth: Diagram {
    if (old self).is_true(truth)
        and message.is_true(truth)
        and are_linked(truth, message.sender(), @service()) {
      @is_true(truth) and if result is some(reply) { reply.is_true(truth) }
    }
  }

  match message {
    :labels(snapshot) => {
      @agent.learn(snapshot.knowledge)
      @has_new_labels = true
      :to_agent(
        snapshot.knowledge.service,
        :receipt(@agent.knowledge.service, snapshot.version.learned),
      )
    }
    :receipt(from, learned) => {
      if learned == @latest.version.learned { _ = @unconfirmed.swap_remove(from) }
      none
    }
  }
}

// Returns what to send at this tick. The collector never confirms a report, so that the repeats
// show it which agents are still alive.
pub fn Node.tick(edit self, now: Tick) -> List<Packet> {
  claim @service() == (old self).service()
  claim every packet in result { packet.sender() == @service() }
  claim every truth: Diagram {
    if (old self).is_true(truth) {
      @is_true(truth) and every packet in result { packet.is_true(truth) }
    }
  }

  if @has_new_labels and @agent.version() > @latest.version {
    previous = @latest.version
    @latest = Snapshot.of(@agent)

    // News goes out at once. Anything else waits for the next report.
    if @latest.version.is_news_since(previous) {
      @unconfirmed = Set.of(@agent.neighbors())
      @send_at = now
    }
  }

  @has_new_labels = false
  if now < @send_at { return [] }

  @send_at = now + retry_interval
  var packets: List<Packet> = [:to_collector(@latest)]
  for neighbor in @unconfirmed { packets.push(:to_agent(neighbor, :labels(@latest))) }
  packets
}
