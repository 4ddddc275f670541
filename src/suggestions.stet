// Suggests bridges that break up a group that's too large. They needn't be the fewest that would.
import ./bridges { Bridge, assess }
import ./diagram { Call, Diagram, Service }
import ./paths { Paths, call_makes_its_group, covered_group_fits, still_fits }
import ./plan { Group, GroupLimit, Plan, faults_never_change_a_result, is_ascending_below }
import ./truth {
  are_in_group, are_together, calls, downward_calls_join_no_groups, group_fits,
  has_only_downward_calls, joins_no_groups,
}

part proofs/suggestions

// The calls to bridge, in order of caller and callee. An unfinished group gets none, since members
// that are still to be found could change them.
pub fn for_group(group: Group, limit: GroupLimit) -> List<Call> {
  claim every call in result { group.inner_calls().has(call) }

  // Bridging them all breaks the group up, and leaving out any one doesn't.
  claim every truth: Diagram, after: Diagram {
    if is_finished_in(truth, group)
        and adds_only_harmless_calls(truth, after, group)
        and has_none_of(after, result) {
      every member in group.members { group_fits(after, member, limit) }
    }
  } by {
    if group.members.size <= limit { small_group_fits(group, truth, after, limit) }
  }

  claim every truth: Diagram, after: Diagram {
    if is_finished_in(truth, group) and has_all_except(after, group.inner_calls(), result) {
      each_is_missed(after, result, limit)
    }
  }

  if not group.is_finished or not group.is_too_large(limit) { return [] }

  service_count = group.members[group.members.size - 1] + 1
  ordered = by_load(group.inner_calls(), service_count)
  var suggested = calls_to_bridge(ordered, service_count, limit)
  spec found = suggested
  suggested.sort()
  prove every call in suggested { found.has(call) }
  prove every truth: Diagram {
    if is_finished_in(truth, group) { ordered.all_distinct(call => call) }
  } by {
    prove if is_finished_in(truth, group) { group.calls.all_distinct(call => call) }
  }

  prove every after: Diagram {
    if has_all_except(after, group.inner_calls(), suggested) {
      has_all_except(after, ordered, found)
    }
  }

  prove every truth: Diagram, after: Diagram, member: Service {
    if is_finished_in(truth, group)
        and adds_only_harmless_calls(truth, after, group)
        and has_none_of(after, suggested)
        and group.members.has(member) {
      group_fits(after, member, limit)
    }
  } by {
    only_unlisted_calls_remain(group, truth, after, member, ordered, found)
  }

  suggested
}

// A member's load is how many calls come to it. Calls from quiet members to busy ones come first.
fn by_load(inner_calls: [Call], service_count: Size) -> List<Call> {
  claim is_permutation(result, inner_calls)

  var loads = List.filled(service_count, 0)
  for call in inner_calls { loads[call.callee] += 1 }
  inner_calls.sorted_by(call => (loads[call.caller] - loads[call.callee], call))
}

// Leaves each call in turn unbridged, unless that would make a group too large.
fn calls_to_bridge(ordered: [Call], service_count: Size, limit: GroupLimit) -> List<Call> {
  claim every call in result { ordered.has(call) }
  claim every after: Diagram, service: Service {
    if service < service_count and relies_on_unlisted(after, service, ordered, result) {
      group_fits(after, service, limit)
    }
  }

  claim every after: Diagram {
    if ordered.all_distinct(call => call) and has_all_except(after, ordered, result) {
      each_is_missed(after, result, limit)
    }
  }

  var unbridged = Paths(service_count), to_bridge = List<Call>()
  for at, Call { caller, callee } in ordered {
    invariant unbridged.fits(limit)
    invariant every service in 0..service_count { unbridged.leads(service, service) }
    invariant every call in to_bridge {
      any earlier in 0..at { ordered[earlier] == call }
    }

    invariant every earlier in 0..at {
      to_bridge.has(ordered[earlier])
        or unbridged.leads(ordered[earlier].caller, ordered[earlier].callee)
    }

    // Paths are only ever added, so a call that was refused would still be refused.
    invariant every after: Diagram {
      if unbridged.is_true(after) { each_is_missed(after, to_bridge, limit) }
    }

    invariant every after: Diagram {
      if ordered.all_distinct(call => call) and has_all_except(after, ordered[..at], to_bridge) {
        unbridged.is_true(after)
      }
    }

    members = unbridged.group_with(caller, callee)
    if members.size > limit {
      prove every after: Diagram {
        if unbridged.is_true(after) and calls(after, caller, callee) {
          not group_fits(after, caller, limit)
        }
      } by {
        call_makes_its_group(unbridged, after, caller, callee, members, limit)
      }

      to_bridge.push(Call(caller, callee))
    } else {
      spec before = unbridged
      unbridged.add(caller, callee)
      proof still_fits(before, unbridged, caller, callee, members, limit)
    }
  }

  prove every after: Diagram, service: Service {
    if service < service_count and relies_on_unlisted(after, service, ordered, to_bridge) {
      group_fits(after, service, limit)
    }
  } by {
    covered_group_fits(unbridged, after, service, limit)
  }

  to_bridge
}

// Someone who does all that a plan says of its bridges is left with no part of a finished group
// that's too large.
pub proof fn following_the_advice_is_enough(
  truth: Diagram,
  found: Plan,
  group: Group,
  limit: GroupLimit,
  after: Diagram,
) {
  require found.is_true(truth), found.lists_each_once(truth.names.size)
  require found.groups.has(group), group.is_finished
  claim if for_group(group, limit) returns suggested {
    if follows_advice(truth, after, assess(found, truth.bridges, limit), suggested) {
      every member in group.members { group_fits(after, member, limit) }
    }
  }

  if follows_advice(truth, after, assess(found, truth.bridges, limit), for_group(group, limit)) {
    downward_calls_join_no_groups(truth, after)
    if group.members.size <= limit {
      small_group_fits(group, truth, after, limit)
    } else {
      prove adds_only_harmless_calls(truth, after, group)
        and has_none_of(after, for_group(group, limit))
    }
  }
}

pub proof fn faults_never_change_suggestions(
  truth: Diagram,
  group: Group,
  other: Group,
  service: Int,
  limit: GroupLimit,
) {
  require is_finished_in(truth, group), is_finished_in(truth, other)
  require group.has(service), other.has(service)
  claim for_group(group, limit) == for_group(other, limit)

  faults_never_change_a_result(truth, group, other, service)
}

// Whether the group is finished, and is as `simulation.run` claims of those in its plan.
pub spec fn is_finished_in(truth: Diagram, group: Group) -> Bool {
  group.is_finished and group.is_true(truth) and is_ascending_below(group.members, truth.names.size)
}

pub spec fn has_none_of(after: Diagram, listed: [Call]) -> Bool {
  every call in listed { not calls(after, call.caller, call.callee) }
}

// Whether no call that's new in `after` joins any groups, or is inside this one.
pub spec fn adds_only_harmless_calls(truth: Diagram, after: Diagram, group: Group) -> Bool {
  joins_no_groups(truth, after) and every caller in group.members {
    every callee in group.members {
      if calls(after, caller, callee) { calls(truth, caller, callee) }
    }
  }
}

// Whether `after` has none of the suggested calls, and no new ones but bridges that aren't needed.
pub spec fn follows_advice(
  truth: Diagram,
  after: Diagram,
  bridged: [Bridge],
  suggested: [Call],
) -> Bool {
  has_none_of(after, suggested) and every caller: Int, callee: Int {
    if calls(after, caller, callee) and not calls(truth, caller, callee) {
      any bridge in bridged {
        bridge.call.caller == caller and bridge.call.callee == callee and bridge.need is :not_needed
      }
    }
  }
}

// Whether `after` has all these calls, apart from some of those listed.
pub spec fn has_all_except(after: Diagram, inner_calls: [Call], listed: [Call]) -> Bool {
  every call in inner_calls { listed.has(call) or calls(after, call.caller, call.callee) }
}

// Whether each listed call that's left unbridged is in a group that's too large.
pub spec fn each_is_missed(after: Diagram, listed: [Call], limit: Int) -> Bool {
  every call in listed {
    if calls(after, call.caller, call.callee) { not group_fits(after, call.caller, limit) }
  }
}

// Whether the service's group is held together only by calls that are in `ordered` and not listed.
spec fn relies_on_unlisted(after: Diagram, service: Int, ordered: [Call], listed: [Call]) -> Bool {
  opaque
  every from: Service, to: Service {
    if from != to
        and calls(after, from, to)
        and are_together(after, service, from)
        and are_together(after, service, to) {
      ordered.has(Call(from, to)) and not listed.has(Call(from, to))
    }
  }
}
