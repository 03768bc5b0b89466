import ./dungeon { overflowing_dungeon, small_dungeon }
import ./key_move { opening_dungeon }

fn notes_on(floor: Floor) -> List<Text> {
  entries_on(small_dungeon(), floor).flat_map(
    entry => entry.notes
      .filter(note => note.topic is not :encounter | :treasure)
      .map(note => "{entry.position + 1}: {note.text}")
  )
}

test "the notes say where each key, lock, stair and secret is" {
  expect notes_on(0) == [
    "1: The party comes in here.",
    "1: Key A is nailed under the table. It opens the door from 1 to 2.",
    "1: The east door to 2 is locked. Key A is in 1.",
    "2: Stairs at B10 go down to 5.",
    "2: A secret door in the south wall, at G12, leads to 4. It gets round lock A.",
    "4: Key B is on a chain under the water. It opens the door from 5 to 6.",
    "4: A secret door in the east wall, at L7, leads to 2. It gets round lock A.",
  ]
  expect notes_on(1) == [
    "5: The east door to 6 is locked. Key B is in 4.",
    "5: Stairs at B10 go up to 2.",
    "5: A secret door in the south wall, at G12, leads to 8.",
    "6: Stairs at F22 go down to 7.",
    "8: It lies behind a secret door in 5.",
  ]
  expect notes_on(2) == ["7: {story_of(1).finale}", "7: Stairs at F22 go up to 6."]
}

expect lettered("key", [0, 2, 3]) == "keys A, C and D"

test "directions name the rooms on the way, and the keys for its doors" {
  expect directions(small_dungeon(), 0) == "Room 1 is the way in."
  expect directions(small_dungeon(), 3) == "1 → 4, with no keys."
  expect directions(small_dungeon(), 6) == "1 → 2 → 5 → 6 → 7, with keys A and B."
  expect directions(small_dungeon(), 7) == "1 → 2 → 5 → 8, with key A."
}

test "there's treasure in secret rooms, and in dead ends that have nothing else" {
  entries =
    entries_on(small_dungeon(), 0) + entries_on(small_dungeon(), 1) + entries_on(small_dungeon(), 2)
  expect entries
      .filter(entry => entry.notes.any(note => note.topic == :treasure))
      .map(entry => entry.position)
    == [2, 7]
}

test "a secret door at the edge of the site has a reference that's on the map" {
  notes = entries_on(overflowing_dungeon(), 0)[0].notes.map(note => note.text)
  expect notes.has("A secret door in the north wall, at A4, leads to 8.")
}

fn every_entry(dungeon: Dungeon) -> List<Entry> {
  entries_on(dungeon, 0) + entries_on(dungeon, 1) + entries_on(dungeon, 2)
}

// What's hidden in a room of the opening dungeon, after these moves.
fn hidden_in(number: Int, moves: [(Str, Int)]) -> List<Topic> {
  every_entry(opening_dungeon(moves))
    .filter(entry => entry.position == number - 1)
    .flat_map(entry => entry.notes.map(note => note.topic))
    .filter(topic => topic is :key | :treasure)
}

test "a room that gains a key keeps its treasure, and a branch that loses its key gains some" {
  expect hidden_in(13, []) == [Topic.treasure] and hidden_in(14, []) == [Topic.key]
  expect hidden_in(13, [("B", 13)]) == [Topic.treasure, :key]
  expect hidden_in(14, [("B", 13)]) == [Topic.treasure]
  expect hidden_in(14, [("B", 13), ("C", 14)]) == [Topic.treasure, :key]

  // Room 4 had no treasure to keep, and room 2 isn't the end of a branch.
  expect hidden_in(4, [("B", 4)]) == [Topic.key, :key]
  expect hidden_in(2, [("A", 2), ("A", 3)]) == []
}

test "once a key is brought back, every note is as it was" {
  expect every_entry(opening_dungeon([("B", 13), ("B", 14)])) == every_entry(opening_dungeon([]))
}
