// Why what's left of a finished group depends only on its own members and calls.
part of suggestions

proof fn stays_inside(group: Group, truth: Diagram, after: Diagram, member: Service) {
  require group.is_finished,
    group.is_true(truth),
    group.members.has(member),
    joins_no_groups(truth, after)
  claim every other: Service {
    if are_together(after, member, other) { group.members.has(other) }
  }
}

proof fn small_group_fits(group: Group, truth: Diagram, after: Diagram, limit: Int) {
  require group.is_finished,
    group.is_true(truth),
    joins_no_groups(truth, after),
    group.members.size <= limit
  claim every member in group.members { group_fits(after, member, limit) }

  prove every member: Service, part: List<Service> {
    if group.members.has(member) and are_in_group(after, member, part) { part.size <= limit }
  } by {
    pigeonhole(part, other => other, group.members)
  }
}

proof fn only_unlisted_calls_remain(
  group: Group,
  truth: Diagram,
  after: Diagram,
  member: Service,
  ordered: [Call],
  listed: [Call],
) {
  require is_finished_in(truth, group),
    group.members.has(member),
    adds_only_harmless_calls(truth, after, group) and has_none_of(after, listed)
  require is_permutation(ordered, group.inner_calls())
  claim relies_on_unlisted(after, member, ordered, listed)

  stays_inside(group, truth, after, member)
  prove every from: Service, to: Service {
    if from != to and calls(after, from, to) and group.members.has(from) and group.members.has(to) {
      group.inner_calls().has(Call(from, to))
    }
  }
}
