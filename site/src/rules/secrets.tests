import random
import ./samples { hall, small_layout }

fn dug(seed: Int, pins: [Room], count: SecretCount) -> Secrets? {
  var rng = random.new(seed)
  dig_secrets(small_layout, pins, count, edit rng)
}

test "one more secret leaves the others where they were" {
  (seed, count) = (each(0..5), each(0..9))
  (some(fewer), some(more)) =
    (dug(seed, [], count), dug(seed, [], count + 1)) else panic("nothing is pinned")
  expect more.passages.size == count + 1
  expect more.passages[..count] == fewer.passages
  expect more.passages.all(link => link.joins(small_layout.rooms + more.rooms))
}

test "a pinned secret room gets a passage, even if no secrets were asked for" {
  vault = hall(2, 2, 10, :treasury)
  secrets = dug(1, [vault], 0) else panic("the bottom floor is nearly empty")
  expect secrets.rooms == [vault]
  expect secrets.passages.map(link => (link.from, link.to)) == [(6, 7)]
}

test "a secret room can't be pinned on top of an open one" {
  expect dug(1, [hall(0, 2, 2, :treasury)], 3) is none
}
