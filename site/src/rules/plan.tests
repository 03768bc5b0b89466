fn even_plan(seed: Int, rooms: RoomCount, branching: Branching, locks: LockCount) -> List<Step> {
  plan(seed, share_rooms(rooms, [0, 0, 0]), branching, locks)
}

fn dead_ends(steps: [Step]) -> Int { steps.size - Set.of(steps.map(step => step.from)).size }

expect share_rooms(10, [0, 0, 0]) == [3, 4, 3]
expect share_rooms(15, [8, 0, 1]) == [8, 4, 3]
expect share_rooms(9, [0, 0, 7]) == [3, 3, 7]

test "a plan has what was asked for" (
  seed: u16,
  rooms: RoomCount,
  branching: Branching,
  locks: LockCount,
) {
  steps = even_plan(seed, rooms, branching, locks)
  expect steps.size == rooms
  expect steps.count(step => step.is_locked) == locks
  expect steps[0].floor == 0 and steps[rooms - 1].floor == 2
  expect steps[rooms - 1].is_locked == (locks > 0)
  for i in 1..steps.size {
    descent = steps[i].floor - steps[steps[i].from].floor
    expect steps[i].from < i
    expect descent == 0 or (descent == 1 and not steps[i].is_locked)
  }
}

test "with no branching there's one path, and with more there are dead ends" {
  seed = each(0..20)
  expect dead_ends(even_plan(seed, 30, 0, 4)) == 1
  expect dead_ends(even_plan(seed, 30, 10, 4)) > dead_ends(even_plan(seed, 30, 2, 4))
}

test "a third lock sends the party back to the top floor" {
  expect even_plan(1, 9, 5, 2).map(step => step.floor) == [0, 0, 0, 1, 1, 1, 2, 2, 2]
  expect even_plan(1, 9, 5, 3).map(step => step.floor) == [0, 0, 1, 1, 1, 0, 2, 2, 2]
  expect even_plan(1, 9, 5, 3)[5].is_locked
}
