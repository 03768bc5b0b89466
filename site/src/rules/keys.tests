import random
import ./samples { small_layout }

test "a lock is at the near end of its corridor, and its key is down an earlier side branch" (
  seed: u16,
) {
  var rng = random.new(seed)
  [lock] = hide_keys(small_layout, [5], edit rng) else panic("one door was locked")
  expect (lock.floor, lock.door) == (1, Square { x: 14, y: 3 })
  expect lock.key_room is 2 | 3
}

test "when every door is locked, each room has the next one's key" (seed: u16) {
  var rng = random.new(seed)
  expect hide_keys(small_layout, [1, 2, 3], edit rng).map(lock => lock.key_room) == [0, 1, 2]
}
