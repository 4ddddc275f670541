// Why the groups that these paths make are those of a diagram with the same calls.
part of paths

// A cycle that's made only of calls that were added is known in both directions.
proof fn knows_every_member(known: Paths, truth: Diagram, service: Service, other: Int) {
  require known.covers_group(truth, service), are_together(truth, service, other)
  claim known.leads(service, other) and known.leads(other, service)

  stays_on_its_side(truth, known.downstream[service], true, service, other)
  stays_on_its_side(truth, known.downstream[other], true, other, service)
}

pub proof fn covered_group_fits(known: Paths, truth: Diagram, service: Service, limit: Int) {
  require known.covers_group(truth, service), known.fits(limit)
  claim group_fits(truth, service, limit)

  prove every other: Int {
    if are_together(truth, service, other) {
      known.leads(service, other) and known.leads(other, service)
    }
  } by {
    knows_every_member(known, truth, service, other)
  }
}

// Only the group that the new call is inside can grow.
pub proof fn still_fits(
  before: Paths,
  after: Paths,
  caller: Service,
  callee: Service,
  group: [Service],
  limit: Int,
) {
  require before.fits(limit), after.extends(before, caller, callee)
  require before.is_group_with(caller, callee, group), group.size <= limit
  claim after.fits(limit)

  prove every service: Int, members: List<Service> {
    if after.are_with(service, members) { members.size <= limit }
  } by {
    if before.leads(callee, service) and before.leads(service, caller) {
      pigeonhole(members, member => member, group)
    }
  }
}

pub proof fn call_makes_its_group(
  known: Paths,
  truth: Diagram,
  caller: Service,
  callee: Service,
  group: List<Service>,
  limit: Int,
) {
  require known.is_true(truth),
    known.is_group_with(caller, callee, group),
    calls(truth, caller, callee)
  require group.size > limit
  claim not group_fits(truth, caller, limit)
}
