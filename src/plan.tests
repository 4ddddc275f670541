import ./agent { Agent }
import ./diagram
import ./gossip { fresh, settled }

fn report_of(agent: Agent) -> Frozen<Snapshot>? { Snapshot.of(agent) }

// Every agent's report, where a silent one never said anything to anyone.
fn reports_of(text: Str, silent: Service? = none) -> List<Frozen<Snapshot>?> {
  var reports = settled(diagram.parse(text), silent).map(agent => report_of(agent))
  if silent is some(service) { reports[service] = none }
  reports
}

// The groups below are single services and pairs.
fn sample(members: [Service]) -> List<Service>? {
  if members.size == 2 { members } else { none }
}

fn both_ways(members: [Service]) -> List<(Service, Service)> {
  if members is [a, b] { [(a, b), (b, a)] } else { [] }
}

fn placed(take members: List<Service>, wave: Int) -> Group {
  Group {
    members,
    is_finished: true,
    wave,
    cycle: sample(members),
    waiting_for: [],
    inner_calls: both_ways(members),
  }
}

fn waiting(take members: List<Service>, is_finished: Bool, take causes: List<Service>) -> Group {
  Group {
    members,
    is_finished,
    wave: none,
    cycle: sample(members),
    waiting_for: causes,
    inner_calls: both_ways(members),
  }
}

expect Plan([]).is_complete()

test "groups come in order of their waves, and then of their names" {
  plan = Plan(reports_of("a -> b\nb -> c\nc -> b, e\nd"))
  expect plan.is_complete()
  expect plan.groups == [placed([3], 1), placed([4], 1), placed([1, 2], 2), placed([0], 3)]
}

test "a silent agent holds up its callers' waves, and nothing else" {
  plan = Plan(reports_of("a -> b\nb -> a, c\nc -> d", silent: 2))
  expect not plan.is_complete()
  expect plan == Plan {
    groups: [placed([3], 1), waiting([0, 1], true, [2])],
    unanswered: [2],
    reported_calls: [(0, 1), (1, 0), (1, 2)],
  }
}

test "a group with a silent member isn't finished" {
  expect Plan(reports_of("a -> b\nb -> a, c\nc -> a", silent: 2)).groups
    == [waiting([0, 1], false, [2])]
}

test "a plan with an unanswered agent isn't complete, even if nothing calls it" {
  expect not Plan(reports_of("a -> b", silent: 0)).is_complete()
}

test "an agent that passed on its wave but never reported still holds up its callers" {
  var reports = reports_of("a -> b\nb -> c\nc -> b")
  reports[1] = none
  expect Plan(reports).groups == [waiting([0], true, [1]), waiting([2], false, [1])]
}

test "a member whose report is out of date leaves its group unfinished" {
  text = "a -> b\nb -> a"
  var reports = reports_of(text)
  reports[1] = report_of(fresh(diagram.parse(text), 1))
  expect Plan(reports).groups == [waiting([0], false, []), waiting([1], false, [])]
}

test "a group that only needs more time doesn't blame a silent caller" {
  text = "a -> b\nb -> c"
  var reports = reports_of(text, silent: 0)
  reports[1] = report_of(fresh(diagram.parse(text), 1))
  expect Plan(reports).groups == [placed([2], 1), waiting([1], false, [])]
}

test "a group that two silent agents may join waits for both, but not for one behind them" {
  report = report_of(fresh(diagram.parse("a -> b\nb -> c\nc -> d"), 1))
  expect Plan([none, report, none, none]).groups == [waiting([1], false, [0, 2])]
}

test "a silent caller isn't a cause once everything that the group reaches has been heard" {
  var reports = reports_of("a -> b\nb -> c\nc -> b", silent: 0)
  reports[2] = none
  expect Plan(reports).groups == [waiting([1], false, [2])]
}

test "one part of an unfinished group doesn't show another part's cycle" {
  text = "a -> b\nb -> a, c\nc -> d\nd -> b"
  truth = diagram.parse(text)

  // d hears from b both ways, by a report of b's that has nothing from a.
  var b = fresh(truth, 1), c = fresh(truth, 2), d = fresh(truth, 3)
  c.learn(b.knowledge)
  d.learn(c.knowledge)
  d.learn(b.knowledge)

  var reports = reports_of(text)
  reports[2] = none
  reports[3] = report_of(d)
  expect Plan(reports).groups == [waiting([0, 1], false, [2]), waiting([3], false, [2])]
}

fn first_cycle(text: Str) -> List<Service>? { Plan(reports_of(text)).groups[0].cycle }

expect first_cycle("a") is none
expect first_cycle("a -> a") == [0]
expect first_cycle("a -> a, b\nb -> a") == [0, 1]
expect first_cycle("a -> c\nc -> b\nb -> a") == [0, 2, 1]

// The walk from a enters a cycle that doesn't lead back to it.
expect first_cycle("a -> b\nb -> c\nc -> b, d\nd -> a") == [1, 2]

test "a group's inner calls are the unbridged ones between different members" {
  plan = Plan(reports_of("c -> b, a, d\nb -> b, c\na -> b, c\ne -> a\na ~> c"))
  expect plan.groups.map(group => group.inner_calls.size) == [0, 4, 0]
  expect plan.groups[1].inner_calls == [(0, 1), (1, 2), (2, 0), (2, 1)]
}
