import ./agent { Agent }

// Service 0 calls service 1, which has its wave from the start.
fn callee() -> Agent { Agent(1, callers: [0], callees: []) }
fn waiting_caller() -> Agent { Agent(0, callers: [], callees: [1]) }

fn finished_caller() -> Agent {
  var caller = waiting_caller()
  caller.learn(callee().knowledge)
  caller
}

fn Collector.hear(edit self, agent: Agent, now: Tick) {
  @receive(Frozen.of(Snapshot { taken_at: now, knowledge: agent.knowledge }), now)
}

fn Collector.report_times(self, now: Tick) -> List<Int?> {
  @answers(now).map(answer => answer?.taken_at)
}

expect Collector(0, patience: 10).is_done(0)

test "it's done as soon as every agent has reported a wave, however long ago" {
  var collector = Collector(2, patience: 10)
  collector.hear(callee(), 1)
  collector.hear(waiting_caller(), 2)
  expect not collector.is_done(9)
  collector.hear(finished_caller(), 10)
  expect collector.is_done(10) and collector.report_times(10) == [10, 1]
}

test "one agent's wave doesn't count twice" {
  var collector = Collector(2, patience: 10), better = callee()
  collector.hear(better, 1)
  better.learn(waiting_caller().knowledge)
  collector.hear(better, 2)
  expect not collector.is_done(2) and collector.report_times(2) == [none, 2]
}

test "a report from after a crash doesn't replace a better one, and isn't progress" {
  var collector = Collector(2, patience: 10)
  collector.hear(finished_caller(), 1)
  collector.hear(waiting_caller(), 8)
  expect not collector.is_done(10)
  expect collector.is_done(11) and collector.report_times(11) == [1, none]
}

test "an agent that has gone quiet is unanswered" {
  var collector = Collector(2, patience: 10)
  collector.hear(callee(), 1)
  collector.hear(waiting_caller(), 2)
  collector.hear(waiting_caller(), 7)
  expect collector.is_done(12) and collector.report_times(12) == [2, none]
}
