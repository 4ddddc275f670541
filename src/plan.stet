// Turns the agents' reports into groups and waves, and marks what the reports don't settle.
import bitset { BitSet }
import ./diagram { Call, Diagram, Service }
import ./knowledge { Knowledge }
import ./node { Snapshot }
import ./truth {
  are_together, callees_come_first, calls, continues_cycle, has_company, is_wave, reaches,
}

part answers, proofs/plan

// Each service is in one group, or else is unanswered.
pub data Plan {
  groups: List<Group>,  // In order of their waves, with those that have none last.
  unanswered: List<Service>,
}

pub data Group {
  members: List<Service>,
  is_finished: Bool,  // If it isn't, these belong together, but there may be more.
  wave: Int?,
  cycle: List<Service>?,       // Each calls the next, and the last calls the first.
  waiting_for: List<Service>,  // The unanswered agents that its members or its wave depend on.
  calls: List<Call>,           // All that its members make, to any service, by caller and callee.
}

// The most services that can move together.
pub type GroupLimit = Int where it >= 1, "expected at least 1 service"

pub fn Group.is_too_large(self, limit: GroupLimit) -> Bool { @members.size > limit }

pub spec fn Plan.is_true(self, truth: Diagram) -> Bool {
  every group in @groups {
    group.is_true(truth) and every silent in @unanswered { not group.relies_on(truth, silent) }
  }
}

// Whether each service is either unanswered or in just one group, and nothing else is listed.
pub spec fn Plan.lists_each_once(self, service_count: Int) -> Bool {
  (every service in 0..service_count {
    (any silent in @unanswered { silent == service }) != any group in @groups { group.has(service) }
  })
    and is_ascending_below(@unanswered, service_count)
    and (every group in @groups {
      group.members.size > 0 and is_ascending_below(group.members, service_count)
    })
    and every at, group in @groups {
      every other_at, other in @groups { at == other_at or group.is_apart_from(other) }
    }
}

// Whether someone who follows the plan from the top never moves a service without all that it
// calls. That's the harm that waves are there to prevent, with no mention of how they're defined.
pub spec fn Plan.lists_callees_first(self, truth: Diagram) -> Bool {
  every at, group in @groups {
    every callee: Int {
      if group.wave is some(wave) and group.calls_out_to(truth, callee) {
        any earlier in 0..at {
          @groups[earlier].has(callee) and @groups[earlier].wave is some(before) and before < wave
        }
      }
    }
  }
}

// Whether a group with a wave only ever comes after those of the same wave or an earlier one.
pub spec fn Plan.lists_waves_in_order(self) -> Bool {
  every at, group in @groups {
    every earlier in 0..at {
      if group.wave is some(wave) { @groups[earlier].wave is some(before) and before <= wave }
    }
  }
}

pub spec fn Plan.places_all(self, service_count: Int) -> Bool {
  every service in 0..service_count {
    any group in @groups { group.has(service) and group.wave is not none }
  }
}

pub spec fn Plan.has_call(self, call: Call) -> Bool {
  any group in @groups { group.calls.has(call) }
}

// Whether the plan has just the calls whose callers answered.
pub spec fn Plan.has_true_calls(self, truth: Diagram) -> Bool {
  opaque
  every call: Call {
    @has_call(call) == (calls(truth, call.caller, call.callee) and not @unanswered.has(call.caller))
  }
}

pub spec fn Group.calls_out_to(self, truth: Diagram, callee: Int) -> Bool {
  not @has(callee) and any member in @members { calls(truth, member, callee) }
}

pub spec fn Group.is_apart_from(self, other: Group) -> Bool {
  every member in @members { not other.has(member) }
}

pub spec fn Group.has(self, service: Int) -> Bool {
  any member in @members { member == service }
}

pub spec fn is_ascending_below(services: [Service], limit: Int) -> Bool {
  every at, service in services {
    service < limit and every earlier in 0..at { services[earlier] < service }
  }
}

// Whether the group is called finished with this service in it, has a wave that's after it, or
// shows a cycle through it.
pub spec fn Group.relies_on(self, truth: Diagram, service: Int) -> Bool {
  (@is_finished and are_together(truth, @members[0], service))
    or (@wave is not none and reaches(truth, @members[0], service))
    or (@cycle is some(cycle) and any step in cycle { step == service })
}

pub spec fn Group.is_true(self, truth: Diagram) -> Bool {
  @members.size > 0
    and (every member in @members { are_together(truth, @members[0], member) })
    and (if @is_finished {
      every other: Size {
        if are_together(truth, @members[0], other) { @members.has(other) }
      }
    })
    and (if @wave is some(wave) { @is_finished and is_wave(truth, @members[0], wave) })
    and (if @is_finished { @shows_its_cycle(truth) })
    and (if is_ascending_below(@members, truth.names.size) {
      are_calls_from(truth, @members, @calls)
    })
    and if @cycle is some(cycle) {
      is_cycle(truth, cycle) and every service in cycle { @has(service) }
    }
}

// Whether the list has just the calls that these services make, in order and without repeats.
pub spec fn are_calls_from(truth: Diagram, callers: [Service], listed: [Call]) -> Bool {
  opaque
  (every call: Call {
    listed.has(call) == (callers.has(call.caller) and calls(truth, call.caller, call.callee))
  })
    and every at, call in listed {
      every earlier in 0..at { listed[earlier] < call }
    }
}

// A group of several shows a cycle of several, and a single service shows that it calls itself.
pub spec fn Group.shows_its_cycle(self, truth: Diagram) -> Bool {
  (if @members.size > 1 { @cycle is some(cycle) and cycle.size > 1 })
    and if calls(truth, @members[0], @members[0]) { @cycle is not none }
}

pub spec fn Plan.names_true_causes(self, truth: Diagram) -> Bool {
  every group in @groups { group.names_true_causes(truth, @unanswered) }
}

// Whether the group waits only for unanswered agents that it depends on, and for all that it calls
// itself. It learns of the others only with time.
pub spec fn Group.names_true_causes(self, truth: Diagram, unanswered: [Service]) -> Bool {
  opaque
  (every cause in @waiting_for {
    (any silent in unanswered { silent == cause }) and @depends_on(truth, cause, unanswered)
  })
    and every silent in unanswered {
      if @calls_out_to(truth, silent) {
        any cause in @waiting_for { cause == silent }
      }
    }
}

// A group depends on what it reaches. An unanswered agent that only reaches it may be a member
// still to be found, but only if the group reaches an unanswered agent too.
pub spec fn Group.depends_on(self, truth: Diagram, cause: Int, unanswered: [Service]) -> Bool {
  reaches(truth, @members[0], cause)
    or (not @is_finished
      and reaches(truth, cause, @members[0])
      and any silent in unanswered { reaches(truth, @members[0], silent) })
}

// Whatever two runs have both settled about a service is the same, however their faults differed.
pub proof fn faults_never_change_a_result(
  truth: Diagram,
  group: Group,
  other: Group,
  service: Int,
) {
  require group.is_true(truth), other.is_true(truth), group.has(service), other.has(service)
  require is_ascending_below(group.members, truth.names.size),
    is_ascending_below(other.members, truth.names.size)
  claim if group.is_finished and other.is_finished {
    group.members == other.members and group.calls == other.calls
  }

  claim if group.wave is some(wave) and other.wave is some(other_wave) { wave == other_wave }

  prove are_together(truth, group.members[0], other.members[0])

  if group.is_finished and other.is_finished {
    prove every member in group.members { other.has(member) }
    prove every member in other.members { group.has(member) }
    same_services_in_order(group.members, other.members, truth.names.size)
    same_members_sorted(group.calls, other.calls, (a, b) => a < b)
  }
}

pub spec fn is_cycle(truth: Diagram, services: [Service]) -> Bool {
  services.size > 0
    and (every at, service in services {
      every earlier in 0..at { services[earlier] != service }
    })
    and calls(truth, services[services.size - 1], services[0])
    and every at in 1..services.size { calls(truth, services[at - 1], services[at]) }
}

// Whether there's a place for each service's report, and any that's there is its own and is true.
pub spec fn are_true(reports: [Frozen<Snapshot>?], truth: Diagram) -> Bool {
  reports.size == truth.names.size and every service, report in reports {
    if report is some(snapshot) {
      snapshot.knowledge.service == service and snapshot.is_true(truth)
    }
  }
}

// `reports` has none for each agent that's unanswered.
pub fn Plan.new(take reports: List<Frozen<Snapshot>?>) -> Plan {
  claim result.lists_each_once((old reports).size)
  claim result.lists_waves_in_order()
  claim every truth: Diagram {
    if are_true(old reports, truth) { result.is_true(truth) }
  }

  claim every truth: Diagram {
    if are_true(old reports, truth) { result.names_true_causes(truth) }
  }

  claim every truth: Diagram {
    if are_true(old reports, truth) { result.lists_callees_first(truth) }
  }

  claim every truth: Diagram {
    if are_true(old reports, truth) { result.has_true_calls(truth) }
  }

  answers = Answers(reports)
  var groups = answers.groups()
  groups.sort_by(group => (group.wave is none, group.wave else 0))
  plan = Plan { groups, unanswered: answers.unanswered.list() }

  prove every truth: Diagram {
    if are_true(answers.reports, truth) { plan.lists_callees_first(truth) }
  } by {
    callees_are_listed_first(answers, plan, truth)
  }

  prove every truth: Diagram {
    if are_true(answers.reports, truth) { plan.has_true_calls(truth) }
  } by {
    groups_have_every_reported_call(plan, truth)
  }

  plan
}

pub fn Plan.is_complete(self) -> Bool {
  claim every count: Int {
    if @lists_each_once(count) { result == @places_all(count) }
  } by {
    if @lists_each_once(count) and @places_all(count) {
      prove every silent in @unanswered {
        any group in @groups { group.has(silent) }
      }
    }
  }

  @unanswered.is_empty() and @groups.all(group => group.wave is not none)
}

// Where each service's group is in the plan. An unanswered service has none.
pub fn Plan.group_positions(self) -> Map<Service, Size> {
  claim every service, at in result { at < @groups.size and @groups[at].has(service) }
  claim every group in @groups {
    every member in group.members { result.has(member) }
  }

  var places = Map<Service, Size>()
  for at, group in @groups {
    for member in group.members { places[member] = at }
  }

  places
}

// The calls of every agent that answered, by caller and callee.
pub fn Plan.reported_calls(self) -> List<Call> {
  claim every truth: Diagram, call: Call {
    if @has_true_calls(truth) {
      result.has(call)
        == (calls(truth, call.caller, call.callee) and not @unanswered.has(call.caller))
    }
  }

  var reported = @groups.flat_map(group => group.calls)
  reported.sort()
  reported
}

// The calls between different members, by caller and callee.
pub fn Group.inner_calls(self) -> List<Call> {
  claim never panics
  claim terminates
  claim every call: Call {
    result.has(call)
      == (@calls.has(call) and call.callee != call.caller and @members.has(call.callee))
  }

  claim if @calls.all_distinct(call => call) { result.all_distinct(call => call) }

  inside = BitSet.of(@members)
  @calls.filter(call => call.callee != call.caller and inside.has(call.callee))
}
