import ./loops { LoopCount }
import ./party { Exit, Party }
import ./plan { Branching, LockCount, RoomCount }
import ./samples { hall, line, small_layout }

pub data Dials {
  seed: u32,
  rooms: RoomCount,
  branching: Branching,
  loops: LoopCount,
  locks: LockCount,
  secrets: SecretCount,
}

pub fn Dials.recipe(self) -> Recipe {
  open = OpenRecipe {
    seed: @seed,
    rooms: @rooms,
    branching: @branching,
    loops: @loops,
    locks: @locks,
  }

  Recipe { open, secrets: @secrets }
}

// The small layout, with room 1 locked and its key in 0, and room 5 locked and its key in 3. A
// secret passage joins 1 and 3, and there's a secret room off 4.
pub fn small_dungeon() -> Dungeon {
  var rng = random.new(2)
  locks = keys.hide_keys(small_layout, [1, 5], edit rng)
  secrets = Secrets {
    rooms: [hall(1, 9, 8, :treasury)],
    passages: [
      Link {
        from: 1,
        to: 3,
        floor: 0,
        way: :corridor(line((11, 5), (11, 11)) + line((10, 11), (5, 11))),
      },
      Link { from: 4, to: 7, floor: 1, way: :corridor(line((11, 5), (11, 8))) },
    ],
  }

  Dungeon { seed: 1, layout: small_layout, locks, first_locks: locks, secrets }
}

// The small layout with no locks, and a secret room far to the north of room 0, beyond the site.
pub fn overflowing_dungeon() -> Dungeon {
  var rng = random.new(1)
  layout = Layout { ..small_layout, site: Area { left: 0, top: 1, width: 24, height: 17 } }
  Dungeon {
    seed: 1,
    layout,
    locks: [],
    first_locks: [],
    secrets: dig_secrets(layout, [hall(0, 1, -20, :treasury)], 0, edit rng),
  }
}

pub fn grown(recipe: Recipe) -> Dungeon { grow(recipe) else panic("it didn't grow") }

// Grows one dungeon, pins about `tenths` of its rooms, and returns a recipe for another round them.
pub fn pinned_recipe(first: Dials, tenths: Branching, second: Dials) -> Recipe {
  var rng = random.new(first.seed)
  second.recipe().around(grown(first.recipe()).rooms().filter(_ => rng.below(10) < tenths))
}

// A dungeon that this party couldn't tell from the first. Every room that they haven't entered is
// of another kind, untaken corridors wander, and the loops are in another order. The loops that
// they've seen neither end of are gone, and so are the shortcuts that they haven't found.
pub fn with_rest_changed(dungeon: Dungeon, party: Party) -> Dungeon {
  (layout, rooms) = (dungeon.layout, dungeon.rooms())
  changed = List.filled_by(rooms.size, i => {
    room = rooms[i]
    if party.entered.has(i) { return room }
    Room { ..room, seed: room.seed +% 1, kind: if room.is_secret() { :hoard } else { :nest } }
  })

  loops = layout.loops.filter(link => party.entered.has(link.from) or party.entered.has(link.to))
  passages = dungeon.secrets.passages.filter(link => {
    exit = Exit { from: link.from, to: link.to }
    link.to >= layout.rooms.size or party.has_found(exit) or party.has_found(exit.reversed())
  })

  Dungeon {
    ..dungeon,
    layout: Layout {
      ..layout,
      rooms: changed[..layout.rooms.size],
      main_links: layout.main_links.map(link => wandering(link, party)),
      loops: loops.reversed().map(link => wandering(link, party)),
    },
    secrets: Secrets {
      rooms: changed[layout.rooms.size..],
      passages: passages.reversed().map(link => wandering(link, party)),
    },
  }
}

// A short corridor is left as it is, since its length decides whether its far end has a door.
fn wandering(link: Link, party: Party) -> Link {
  squares = link.corridor() else return link
  if squares.size <= 5 or party.has_taken(Exit { from: link.from, to: link.to }) { return link }
  Link { ..link, way: :corridor(squares[..4] + squares[2..]) }
}

test "every setting of the dials grows what it asks for" (dials: Dials) {
  dungeon = grown(dials.recipe())
  expect dungeon.layout.rooms.size == dials.rooms
  expect Set.of(dungeon.locks.map(lock => lock.key_room)).size == dials.locks
  expect dungeon.layout.loops.size <= dials.loops
  expect dungeon.secrets.passages.size <= dials.secrets
}

test "pinned rooms survive any change of the dials" (
  first: Dials,
  tenths: Branching,
  second: Dials,
) {
  set_time_limit(120s)
  recipe = pinned_recipe(first, tenths, second)
  rooms = grown(recipe).rooms()
  expect recipe.open.pins.all(pin => rooms.has(pin))
  expect recipe.secret_pins.all(pin => rooms.count(room => room.is_same(pin)) == 1)
  expect rooms.all(room => rooms.count(other => other.touches(room)) == 1)
}

test "at the usual size, there's space for the usual loops and secrets" {
  dungeon = grown(Recipe { open: OpenRecipe { seed: u32(each(0..20)) } })
  expect (dungeon.layout.loops.size, dungeon.secrets.passages.size) == (4, 5)
}

test "with no branching, the rooms make one chain" {
  dungeon = grown(Recipe {
    open: OpenRecipe { seed: u32(each(0..20)), rooms: each(9, 24, 42), branching: 0 },
  })

  expect dungeon.layout.main_links.all(link => link.to == link.from + 1)
}

test "the dials for loops and locks don't move the rooms" {
  open = OpenRecipe { seed: u32(each(0..20)) }
  changed = grown(Recipe { open: OpenRecipe { ..open, loops: 9, locks: 1 } })
  expect grown(Recipe { open }).layout.rooms.all(room => changed.layout.rooms.has(room))
}

test "secret rooms that are pinned in the way move, and the rest is as it would have been" {
  recipe = Recipe { open: OpenRecipe { seed: u32(each(0..10)), rooms: each(9, 24) } }
  plain = grown(recipe).layout
  pins = [1, 4].map(position => Room { ..plain.rooms[position], kind: :treasury })
  dungeon = grown(recipe.around(pins))
  expect dungeon.layout == plain
  expect pins.all(pin => dungeon.secrets.rooms.any(room => room.is_same(pin) and room != pin))
}

test "more loops don't move the rooms, even if one would run into a pinned secret room" {
  open = OpenRecipe { seed: u32(each(0..20)), loops: 0 }
  before = grown(Recipe { open })
  after = grown(Recipe { open: OpenRecipe { ..open, loops: 12 } }.around(before.secrets.rooms))
  expect after.layout.rooms == before.layout.rooms
}

test "the entrance doesn't go the long way to miss a pinned secret room" {
  open = OpenRecipe { seed: each(26, 74) }
  pins = grown(Recipe { open, secrets: 9 }).secrets.rooms
  layout = grown(Recipe { open: OpenRecipe { ..open, rooms: 9 } }.around(pins)).layout

  // Room 1 is within two squares of the edge, and the tunnel has one more square at each end.
  expect layout.entrance.size <= 4
}
