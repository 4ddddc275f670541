import ./agent { Agent }
import ./gossip { fresh, settled }
import ./reader

// Service 0 calls service 1, which has its wave from the start.
fn callee() -> Agent { Agent(1, callers: [0], callees: []) }
fn waiting_caller() -> Agent { Agent(0, callers: [], callees: [1]) }

fn finished_caller() -> Agent {
  var caller = waiting_caller()
  caller.learn(callee().knowledge)
  caller
}

fn Collector.hear(edit self, agent: Agent, now: Tick) { @receive(Snapshot.of(agent), now) }

fn Collector.holds(self, now: Tick, expected: [Agent?]) -> Bool {
  @answers(now).map(answer => answer?.version)
    == expected.map(slot => slot.map(agent => agent.version()))
}

expect Collector(0, patience: 10).is_done(0)

test "it's done as soon as every agent has reported a wave, however long ago" {
  var collector = Collector(2, patience: 10)
  collector.hear(callee(), 1)
  collector.hear(waiting_caller(), 2)
  expect not collector.is_done(9)
  collector.hear(finished_caller(), 10)
  expect collector.is_done(10) and collector.holds(10, [finished_caller(), callee()])
}

test "one agent's wave doesn't count twice" {
  var collector = Collector(2, patience: 10), better = callee()
  collector.hear(better, 1)
  better.learn(waiting_caller().knowledge)
  collector.hear(better, 2)
  expect not collector.is_done(2) and collector.holds(2, [none, better])
}

test "a late report doesn't replace a better one, and isn't progress" {
  var collector = Collector(2, patience: 10)
  collector.hear(finished_caller(), 1)
  collector.hear(waiting_caller(), 8)
  expect not collector.is_done(10)
  expect collector.is_done(11) and collector.holds(11, [finished_caller(), none])
}

test "an agent that has gone quiet is unanswered if a live one still needs its wave" {
  var collector = Collector(2, patience: 10)
  collector.hear(callee(), 1)
  collector.hear(waiting_caller(), 2)
  collector.hear(waiting_caller(), 7)
  expect collector.is_done(12) and collector.holds(12, [waiting_caller(), none])
}

test "a quiet agent's wave is kept if it got through, even when that taught nothing new" {
  // Service 0 calls 1, 2 and the silent 3. It gets all that 2 knows through 1, which calls 2.
  var caller = Agent(0, callers: [], callees: [1, 2, 3])
  var middle = Agent(1, callers: [0], callees: [2])
  last = Agent(2, callers: [0, 1], callees: [])
  middle.learn(last.knowledge)
  caller.learn(middle.knowledge)
  before = copy caller
  caller.learn(last.knowledge)
  expect Snapshot.of(caller).version.learned == Snapshot.of(before).version.learned

  var collector = Collector(4, patience: 10)
  for agent in [middle, last, before] { collector.hear(agent, 1) }
  collector.hear(before, 7)
  expect collector.holds(11, [before, middle, none, none])

  collector.hear(caller, 8)
  collector.hear(before, 9)  // A late report doesn't undo it.
  expect collector.is_done(11) and collector.holds(11, [caller, middle, last, none])
}

test "a quiet member is unanswered only if it's the way to what another member lacks" {
  // The ring 0 -> 1 -> 2 -> 0, where 1 and 2 learn everything, and 0 hears from just one side.
  truth = reader.parse("a -> b\nb -> c\nc -> a")
  done = settled(truth)
  heard = each(1, 2)
  var live = fresh(truth, 0), collector = Collector(3, patience: 10)
  live.learn(done[heard].knowledge)
  for agent in [live, done[1], done[2]] { collector.hear(agent, 1) }
  collector.hear(live, 10)
  expect collector.holds(11, if heard == 1 { [live, done[1], none] } else { [live, none, done[2]] })
}
