import ./diagram { Service }
import ./plan { group_of }

fn need_of(caller: Service, callee: Service, max_group: GroupLimit? = none) -> Need {
  found = Plan {
    groups: [
      group_of([0, 1], wave: 1),
      group_of([2], wave: 1),
      group_of([3], wave: 2),
      group_of([4, 5], is_finished: false),
      group_of([6], is_finished: false),
    ],
    unanswered: [7, 8],
  }

  assess(found, [Call(caller, callee)], max_group)[0].need
}

expect need_of(0, 1) == :not_needed
expect need_of(4, 5) == :not_needed
expect need_of(3, 0) == :not_needed
expect need_of(0, 3) == :needed(1, 2)

expect need_of(0, 1, max_group: 1) == :needed_if_split(0)
expect need_of(4, 5, max_group: 1) == :needed_if_split(3)
expect need_of(0, 1, max_group: 2) == :not_needed
expect need_of(3, 0, max_group: 1) == :not_needed

// Groups in one wave may move in any order, whichever is listed first.
expect need_of(0, 2) == :needed(1, 1)
expect need_of(2, 0) == :needed(1, 1)

test "a bridge between groups is incomplete if either end is unanswered or has no wave" {
  unplaced = Service(each(4, 7))
  other = Service(each(0, 6, 8))
  expect need_of(unplaced, other) == :incomplete and need_of(other, unplaced) == :incomplete
}
