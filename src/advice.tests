import ./plan { group_of }

test "each group over the limit is too large, and just the finished ones get suggestions" {
  found = Plan {
    groups: [group_of([0], wave: 1), group_of([1, 2], is_finished: false), group_of([3, 4])],
    unanswered: [],
  }

  expect Advice(found, [], max_group: 1) == Advice {
    bridges: [],
    too_large: Set.of([Size(1), 2]),
    suggestions: [Suggestion { call: Call(4, 3), group_at: 2 }],
  }

  nothing = Advice { bridges: [], too_large: Set(), suggestions: [] }
  expect Advice(found, [], max_group: 2) == nothing
    and Advice(found, [], max_group: none) == nothing
}
