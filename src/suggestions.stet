// Suggests bridges that break up a group that's too large. They needn't be the fewest that would.
import ./diagram { Diagram, Service }
import ./paths { Paths }
import ./plan { Group, GroupLimit, faults_never_change_a_result, is_ascending_below }

// The calls to bridge, in order of caller and callee. An unfinished group gets none, since members
// that are still to be found could change them.
pub fn for_group(group: Group, limit: GroupLimit) -> List<(Service, Service)> {
  if not group.is_finished or not group.is_too_large(limit) { return [] }

  service_count = group.members[group.members.size - 1] + 1
  not_kept(by_load(group.inner_calls, service_count), service_count, limit).sorted()
}

pub proof fn faults_never_change_suggestions(
  truth: Diagram,
  group: Group,
  other: Group,
  service: Int,
  limit: GroupLimit,
) {
  require group.is_true(truth), other.is_true(truth), group.has(service), other.has(service)
  require is_ascending_below(group.members, truth.names.size),
    is_ascending_below(other.members, truth.names.size)
  require group.is_finished, other.is_finished
  claim for_group(group, limit) == for_group(other, limit)

  faults_never_change_a_result(truth, group, other, service)
}

// A member's load is how many calls come to it. Calls from quiet members to busy ones come first.
fn by_load(inner_calls: [(Service, Service)], service_count: Size) -> List<(Service, Service)> {
  var loads = List.filled(service_count, 0)
  for (_, callee) in inner_calls { loads[callee] += 1 }
  inner_calls.sorted_by(((caller, callee)) => (loads[caller] - loads[callee], caller, callee))
}

// Keeps each call in turn, unless that would make a group too large, and returns the others.
fn not_kept(
  ordered: [(Service, Service)],
  service_count: Size,
  limit: GroupLimit,
) -> List<(Service, Service)> {
  var kept = Paths(service_count), others = List<(Service, Service)>()
  for (caller, callee) in ordered {
    if kept.group_with(caller, callee).size > limit {
      others.push((caller, callee))
    } else {
      kept.add(caller, callee)
    }
  }

  others
}
