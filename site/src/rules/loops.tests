import random
import ./samples { small_layout }

expect zones(small_layout, [1, 5]) == [0, 1, 1, 0, 1, 5, 5]

test "loops join only rooms that are behind the same locks" (seed: u16) {
  var rng = random.new(seed)
  expect find_loops(small_layout, [], 2, edit rng).size == 2
  expect find_loops(small_layout, [2], 12, edit rng).map(link => (link.from, link.to)) == [(1, 3)]
  expect find_loops(small_layout, [1, 5], 12, edit rng) == []
}
