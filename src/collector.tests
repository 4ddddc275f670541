import ./agent { Agent }

// Service 0 calls service 1, which has its wave from the start.
fn callee() -> Agent { Agent(1, callers: [0], callees: []) }
fn waiting_caller() -> Agent { Agent(0, callers: [], callees: [1]) }

fn finished_caller() -> Agent {
  var caller = waiting_caller()
  caller.learn(callee().knowledge)
  caller
}

fn Collector.hear(edit self, agent: Agent, now: Tick) { @receive(Snapshot.of(agent), now) }

fn Collector.holds(self, now: Tick, expected: [Agent?]) -> Bool {
  @answers(now).map(answer => answer?.version)
    == expected.map(slot => slot.map(agent => agent.knowledge.amount()))
}

expect Collector(0, patience: 10).is_done(0)

test "it's done as soon as every agent has reported a wave, however long ago" {
  var collector = Collector(2, patience: 10)
  collector.hear(callee(), 1)
  collector.hear(waiting_caller(), 2)
  expect not collector.is_done(9)
  collector.hear(finished_caller(), 10)
  expect collector.is_done(10) and collector.holds(10, [finished_caller(), callee()])
}

test "one agent's wave doesn't count twice" {
  var collector = Collector(2, patience: 10), better = callee()
  collector.hear(better, 1)
  better.learn(waiting_caller().knowledge)
  collector.hear(better, 2)
  expect not collector.is_done(2) and collector.holds(2, [none, better])
}

test "a late report doesn't replace a better one, and isn't progress" {
  var collector = Collector(2, patience: 10)
  collector.hear(finished_caller(), 1)
  collector.hear(waiting_caller(), 8)
  expect not collector.is_done(10)
  expect collector.is_done(11) and collector.holds(11, [finished_caller(), none])
}

test "an agent that has gone quiet is unanswered" {
  var collector = Collector(2, patience: 10)
  collector.hear(callee(), 1)
  collector.hear(waiting_caller(), 2)
  collector.hear(waiting_caller(), 7)
  expect collector.is_done(12) and collector.holds(12, [waiting_caller(), none])
}
