import ./model { Model, SmallCall, diagram_of }
import ./simulation { Scenario }

type SmallLimit = Int where 1 <= it <= 6

// The size of the largest part that's left of the group, once these calls are bridged.
fn largest_part(group: Group, all_calls: [SmallCall], bridged: [Call]) -> Int {
  left = Model(diagram_of(all_calls.filter(call => not bridged.has(call.to_call()))))
  group.members.map(member => left.group(member).size).max() else panic("a group has a member")
}

test "all of a group's suggestions break it up, and leaving out any one doesn't" (
  all_calls: List<SmallCall>,
  limit: SmallLimit,
) {
  for group in simulation.run(diagram_of(all_calls), Scenario {}).plan.groups {
    suggested = for_group(group, limit)
    expect largest_part(group, all_calls, suggested) <= limit
    for left_out in suggested {
      expect largest_part(group, all_calls, suggested.filter(call => call != left_out)) > limit
    }
  }
}
