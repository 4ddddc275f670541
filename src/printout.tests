import ./plan { group_of }

test "if every agent answered but time ran out, it says so" {
  found = Plan { groups: [group_of([0], is_finished: false)], unanswered: [] }
  advice = Advice(found, bridged: [], max_group: none)
  expect plan_text(found, advice, ["a"], bookings: Map()) == """
    Incomplete: no wave yet
      Group 1: a
        members: incomplete, there may be more
        waiting for: more time (see --patience)
    Incomplete: 0 of 1 service placed in a wave.

    """
}
