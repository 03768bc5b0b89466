import ./loops { LoopCount }
import ./plan { Branching, LockCount, RoomCount }

pub data Dials {
  seed: u32,
  rooms: RoomCount,
  branching: Branching,
  loops: LoopCount,
  locks: LockCount,
  secrets: SecretCount,
}

pub fn Dials.recipe(self) -> Recipe {
  open = OpenRecipe {
    seed: @seed,
    rooms: @rooms,
    branching: @branching,
    loops: @loops,
    locks: @locks,
  }

  Recipe { open, secrets: @secrets }
}

pub fn grown(recipe: Recipe) -> Dungeon { grow(recipe) else panic("it didn't grow") }

// Grows one dungeon, pins about `tenths` of its rooms, and returns a recipe for another round them.
pub fn pinned_recipe(first: Dials, tenths: Branching, second: Dials) -> Recipe {
  var rng = random.new(first.seed)
  second.recipe().around(grown(first.recipe()).rooms().filter(_ => rng.below(10) < tenths))
}

test "every setting of the dials grows what it asks for" (dials: Dials) {
  dungeon = grown(dials.recipe())
  expect dungeon.layout.rooms.size == dials.rooms
  expect Set.of(dungeon.locks.map(lock => lock.key_room)).size == dials.locks
  expect dungeon.layout.loops.size <= dials.loops
  expect dungeon.secrets.passages.size <= dials.secrets
}

test "pinned rooms survive any change of the dials" (
  first: Dials,
  tenths: Branching,
  second: Dials,
) {
  set_time_limit(120s)
  recipe = pinned_recipe(first, tenths, second)
  rooms = grown(recipe).rooms()
  expect recipe.open.pins.all(pin => rooms.has(pin))
  expect rooms.all(room => rooms.count(other => other.touches(room)) == 1)
}

test "at the usual size, there's space for the usual loops and secrets" {
  dungeon = grown(Recipe { open: OpenRecipe { seed: u32(each(0..20)) } })
  expect (dungeon.layout.loops.size, dungeon.secrets.passages.size) == (4, 5)
}

test "with no branching, the rooms make one chain" {
  dungeon = grown(Recipe {
    open: OpenRecipe { seed: u32(each(0..20)), rooms: each(9, 24, 42), branching: 0 },
  })

  expect dungeon.layout.ways_in.all(link => link.to == link.from + 1)
}

test "the dials for loops and locks don't move the rooms" {
  open = OpenRecipe { seed: u32(each(0..20)) }
  changed = grown(Recipe { open: OpenRecipe { ..open, loops: 9, locks: 1 } })
  expect grown(Recipe { open }).layout.rooms.all(room => changed.layout.rooms.has(room))
}
