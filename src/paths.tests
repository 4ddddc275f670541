import ./model { Model, SmallCall, diagram_of, service_count }

test "it knows the group that each call would be inside" (calls: List<SmallCall>) {
  var paths = Paths(service_count)
  for at, call in calls {
    group = Model(diagram_of(calls[..at + 1])).group(call.from)
    expected: List<Service> = if group.has(call.to) { group } else { [] }
    expect paths.group_with(call.from, call.to) == expected
    paths.add(call.from, call.to)
  }
}
