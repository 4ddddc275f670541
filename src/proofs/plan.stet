// Why a plan leaves out nothing that its groups need.
part of plan

// Agents that have finished their group all name the same leader, so the group isn't split.
proof fn followers_are_the_group(
  answers: Answers,
  truth: Diagram,
  members: [Service],
  leader: Int,
  known: [Service],
) {
  require are_true(answers.reports, truth),
    answers.are_followers(members, leader, answers.reports.size)
  require answers.is_finished(truth, members[0])

  require every other: Int {
    are_together(truth, members[0], other) == any listed in known { listed == other }
  }

  require is_ascending_below(known, answers.reports.size)
  claim known == members

  prove every member in members { are_together(truth, leader, member) }
  prove every member in members { are_together(truth, members[0], member) }
  prove every other: Int {
    if are_together(truth, members[0], other) { answers.follows(other, leader) }
  }

  prove every other: Int {
    (any member in members { member == other }) == are_together(truth, members[0], other)
  }

  same_services_in_order(known, members, answers.reports.size)
}

proof fn same_services_in_order(a: [Service], b: [Service], limit: Int) {
  require is_ascending_below(a, limit), is_ascending_below(b, limit)
  require every service: Int {
    (any x in a { x == service }) == any y in b { y == service }
  }

  claim a == b

  same_members_sorted(a, b, (x, y) => x < y)
}

proof fn callees_are_listed_first(answers: Answers, plan: Plan, truth: Diagram) {
  require are_true(answers.reports, truth), plan.is_true(truth), plan.lists_waves_in_order()
  require every service in 0..answers.reports.size {
    if answers.reports[service] is not none {
      any group in plan.groups { group.has(service) }
    }
  }

  require every group in plan.groups {
    (group.wave is not none) == answers.can_place(truth, group.members[0])
  }

  claim plan.lists_callees_first(truth)

  prove every at: Int, other_at: Int, callee: Int {
    if 0 <= at < plan.groups.size
        and 0 <= other_at < plan.groups.size
        and plan.groups[at].wave is some(wave)
        and plan.groups[at].calls_out_to(truth, callee)
        and plan.groups[other_at].has(callee) {
      other_at < at and plan.groups[other_at].wave is some(before) and before < wave
    }
  } by {
    spec group = plan.groups[at]
    spec other = plan.groups[other_at]
    prove reaches(truth, group.members[0], other.members[0])
    prove not reaches(truth, other.members[0], group.members[0])
    if group.wave is some(late) and other.wave is some(early) {
      callees_come_first(truth, group.members[0], late, other.members[0], early)
    }
  }
}

// Each group has its members' calls, and the members are just the services that answered.
proof fn groups_have_every_reported_call(plan: Plan, truth: Diagram) {
  require plan.is_true(truth), plan.lists_each_once(truth.names.size)
  claim plan.has_true_calls(truth)

  prove every group in plan.groups {
    every call: Call {
      group.calls.has(call) == (group.has(call.caller) and calls(truth, call.caller, call.callee))
    }
  }
}
