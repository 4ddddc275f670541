import ./agent { Agent }
import ./gossip { fresh, settled }
import ./reader

fn report_of(agent: Agent) -> Frozen<Snapshot>? { Snapshot.of(agent) }

// Every agent's report, where a silent one never said anything to anyone.
fn reports_of(text: Str, silent: [Service] = []) -> List<Frozen<Snapshot>?> {
  var reports = settled(reader.parse(text), silent).map(agent => report_of(agent))
  for service in silent { reports[service] = none }
  reports
}

// A single service, or a pair that call each other.
pub fn group_of(
  take members: List<Service>,
  wave: Int? = none,
  is_finished: Bool = true,
  take waiting_for: List<Service> = [],
) -> Group {
  cycle: List<Service>? = if members.size == 2 { members } else { none }
  calls: List<Call> = if members is [a, b] { [Call(a, b), Call(b, a)] } else { [] }
  Group { members, is_finished, wave, cycle, waiting_for, calls }
}

// The plan's groups with only their inner calls, to compare with those from `group_of`.
fn Plan.outline(self) -> List<Group> {
  @groups.map(group => Group { ..group, calls: group.inner_calls() })
}

expect Plan([]).is_complete()

test "groups come in order of their waves, and then of their names" {
  plan = Plan(reports_of("a -> b\nb -> c\nc -> b, e\nd"))
  expect plan.is_complete()
  expect plan.outline() == [
    group_of([3], wave: 1),
    group_of([4], wave: 1),
    group_of([1, 2], wave: 2),
    group_of([0], wave: 3),
  ]
}

test "a silent agent holds up its callers' waves, and nothing else" {
  plan = Plan(reports_of("a -> b\nb -> a, c\nc -> d", silent: [2]))
  expect not plan.is_complete()
  expect plan.outline()
    == [group_of([3], wave: 1), group_of([0, 1], is_finished: true, waiting_for: [2])]
  expect plan.unanswered == [2] and plan.reported_calls() == [Call(0, 1), Call(1, 0), Call(1, 2)]
}

test "a group with a silent member isn't finished" {
  expect Plan(reports_of("a -> b\nb -> a, c\nc -> a", silent: [2])).outline()
    == [group_of([0, 1], is_finished: false, waiting_for: [2])]
}

test "a plan with an unanswered agent isn't complete, even if nothing calls it" {
  expect not Plan(reports_of("a -> b", silent: [0])).is_complete()
}

test "an agent that passed on its wave but never reported still holds up its callers" {
  var reports = reports_of("a -> b\nb -> c\nc -> b")
  reports[1] = none
  expect Plan(reports).outline() == [
    group_of([0], is_finished: true, waiting_for: [1]),
    group_of([2], is_finished: false, waiting_for: [1]),
  ]
}

test "a member whose report is out of date leaves its group unfinished" {
  text = "a -> b\nb -> a"
  var reports = reports_of(text)
  reports[1] = report_of(fresh(reader.parse(text), 1))
  expect Plan(reports).outline() == [
    group_of([0], is_finished: false, waiting_for: []),
    group_of([1], is_finished: false, waiting_for: []),
  ]
}

test "a group that only needs more time doesn't blame a silent caller" {
  text = "a -> b\nb -> c"
  var reports = reports_of(text, silent: [0])
  reports[1] = report_of(fresh(reader.parse(text), 1))
  expect Plan(reports).outline()
    == [group_of([2], wave: 1), group_of([1], is_finished: false, waiting_for: [])]
}

test "a group that two silent agents may join waits for both, but not for one behind them" {
  report = report_of(fresh(reader.parse("a -> b\nb -> c\nc -> d"), 1))
  expect Plan([none, report, none, none]).outline()
    == [group_of([1], is_finished: false, waiting_for: [0, 2])]
}

test "a silent caller isn't a cause once everything that the group reaches has been heard" {
  var reports = reports_of("a -> b\nb -> c\nc -> b", silent: [0])
  reports[2] = none
  expect Plan(reports).outline() == [group_of([1], is_finished: false, waiting_for: [2])]
}

test "one part of an unfinished group doesn't show another part's cycle" {
  text = "a -> b\nb -> a, c\nc -> d\nd -> b"
  truth = reader.parse(text)

  // d hears from b both ways, by a report of b's that has nothing from a.
  var b = fresh(truth, 1), c = fresh(truth, 2), d = fresh(truth, 3)
  c.learn(b.knowledge)
  d.learn(c.knowledge)
  d.learn(b.knowledge)

  var reports = reports_of(text)
  reports[2] = none
  reports[3] = report_of(d)
  expect Plan(reports).outline() == [
    group_of([0, 1], is_finished: false, waiting_for: [2]),
    group_of([3], is_finished: false, waiting_for: [2]),
  ]
}

fn first_cycle(text: Str) -> List<Service>? { Plan(reports_of(text)).groups[0].cycle }

expect first_cycle("a") is none
expect first_cycle("a -> a") == [0]
expect first_cycle("a -> a, b\nb -> a") == [0, 1]
expect first_cycle("a -> c\nc -> b\nb -> a") == [0, 2, 1]

// The walk from a enters a cycle that doesn't lead back to it.
expect first_cycle("a -> b\nb -> c\nc -> b, d\nd -> a") == [1, 2]

test "a group's inner calls are the unbridged ones between different members" {
  plan = Plan(reports_of("c -> b, a, d\nb -> b, c\na -> b, c\ne -> a\na ~> c"))
  expect plan.groups.map(group => group.inner_calls().size) == [0, 4, 0]
  expect plan.groups[1].inner_calls() == [Call(0, 1), Call(1, 2), Call(2, 0), Call(2, 1)]
}

test "the reported calls are in order of caller, whatever the order of their groups" {
  expect Plan(reports_of("a -> a, b\nb -> c")).reported_calls()
    == [Call(0, 0), Call(0, 1), Call(1, 2)]
}
