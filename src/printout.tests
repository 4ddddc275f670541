test "if every agent answered but time ran out, it says so" {
  group = Group { members: [0], is_finished: false, wave: none, cycle: none, waiting_for: [] }
  found = Plan { groups: [group], unanswered: [] }
  expect plan_text(found, ["a"], booked: Map(), bridged: [], max_group: none) == """
    Incomplete: no wave yet
      Group 1: a
        members: incomplete, there may be more
        waiting for: more time (see --patience)
    Incomplete: 0 of 1 service placed in a wave.

    """
}
