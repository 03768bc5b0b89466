// Grows a whole dungeon from a recipe: the plan, the rooms, the loops, the keys and the secrets.
import random { Rng }
import ./fit { fit }
import ./grid { Area, floor_count }
import ./keys { Lock }
import ./layout { Layout }
import ./link { Link }
import ./loops { find_loops, none_get_round }
import ./plan { Step }
import ./recipe { OpenRecipe, Pins, Recipe, site_of }
import ./room { Room }
import ./secrets { SecretCount, Secrets, dig_pinned, dig_secrets }

pub type Dungeon {
  pub readonly seed: u32,
  pub readonly layout: Layout,
  pub readonly locks: List<Lock>,
  // The same locks, with their keys where they were hidden before she moved any.
  pub readonly first_locks: List<Lock>,
  pub readonly secrets: Secrets,
} where secrets.are_joined_to(layout) and secrets.keep_off_the_way_in(layout)
  claim every lock in @locks {
    keys.bars_its_corridor(@layout, lock) and 0 <= lock.key_room < @layout.rooms.size
  }
  claim every lock in @first_locks {
    keys.bars_its_corridor(@layout, lock) and keys.is_fair(@layout, lock)
  }
  claim @locks.size == @first_locks.size
    and every i, lock in @locks { lock == Lock { ..@first_locks[i], key_room: lock.key_room } }
  claim keys.keys_are_outside_their_doors(@layout, @locks)
  claim keys.nobody_gets_stuck(@layout, @locks)
  claim every lock in @locks {
    none_get_round(@layout.loops, @layout.main_links, lock.guards)
  }

// The open rooms in the order of discovery, and then the secret ones.
pub fn Dungeon.rooms(self) -> List<Room> { @layout.rooms + @secrets.rooms }

// The links by which a room is first reached, from the entrance on.
pub fn Dungeon.route_to(self, position: Int) -> List<Link> {
  links = @layout.main_links + @secrets.passages
  var route = List<Link>(), at = position
  while at != 0 {
    main_link = links.first_where(link => link.to == at) else panic("there's no such room")
    route.push(main_link)
    at = main_link.from
  }

  route.reversed()
}

// The positions of the locks on that route.
pub fn Dungeon.locks_before(self, position: Int) -> List<Int> {
  @route_to(position)
    .filter_map(link => @locks.find_where(lock => lock.guards == link.to).map(i => Int(i)))
}

pub fn Dungeon.key_rooms(self) -> List<Int> { @locks.map(lock => lock.key_room) }

// The same dungeon with its keys in these rooms, or none if they can't go there.
pub fn Dungeon.with_keys_in(self, rooms: [Int]) -> Dungeon? {
  // It changes no room, way or door, and each lock still has just its one key.
  claim if result is some(moved) {
    moved.seed == @seed
      and identical(moved.layout, @layout)
      and identical(moved.secrets, @secrets)
      and identical(moved.first_locks, @first_locks)
      and identical(moved.locks, keys.with_key_rooms(@locks, rooms))
  }

  claim (result is not none)
    == (rooms.size == @locks.size
      and keys.are_well_hidden(@layout, keys.with_key_rooms(@locks, rooms)))

  if rooms.size != @locks.size { return none }
  locks = keys.with_key_rooms(@locks, rooms)
  if not keys.are_well_hidden(@layout, locks) { return none }
  proof keys.explorable_keys_are_outside(@layout, locks)
  Dungeon { ..self, locks }
}

const attempts = 16

// Each stage rolls its own dice, so that turning one dial disturbs the others' work very little.
type Stage = fitting | looping | hiding_keys | digging_secrets

fn dice(seed: u32, stage: Stage) -> Rng { random.stream(seed, Int(stage)) }

// Returns none if the pinned open rooms can't all be joined up.
pub fn grow(recipe: Recipe) -> Dungeon? {
  // Pinned secret rooms get their places first, so no other secret moves one or crowds one out.
  claim if result is some(dungeon) {
    every room in dig_pinned(dungeon.layout, recipe.secret_pins).rooms {
      dungeon.secrets.rooms.has(room)
    }
  }

  open = try grow_open(recipe.open.without_secrets())
  var rng = dice(open.seed, :digging_secrets)
  dungeon = Dungeon {
    ..open,
    secrets: dig_secrets(open.layout, recipe.secret_pins, recipe.secrets, edit rng),
  }

  // A save that was edited by hand may have keys where they can't go.
  dungeon.with_keys_in(recipe.key_rooms else return dungeon) else dungeon
}

// A dungeon that has no secrets yet.
fn grow_open(recipe: OpenRecipe) -> Dungeon? {
  Draft { layout, guarded } = try lay_out(recipe)
  var rng = dice(recipe.seed, :hiding_keys)
  locks = keys.hide_keys(layout, guarded, edit rng)
  proof keys.fair_locks_can_be_opened(layout, locks)
  Dungeon { seed: recipe.seed, layout, locks, first_locks: locks, secrets: Secrets {} }
}

// A layout, and the rooms to lock.
type Draft { layout: Layout, guarded: List<Int> }
  claim every gate in @guarded { none_get_round(@layout.loops, @layout.main_links, gate) }

// If the rooms don't fit, it tries again on a larger site, and in the end with spare rooms to go
// between the pinned ones.
fn lay_out(recipe: OpenRecipe) -> Draft? {
  var fitting = dice(recipe.seed, :fitting)
  for attempt in 0..attempts {
    counts = rooms_by_floor(recipe, spare: attempt / 6)
    steps = plan.plan(recipe.seed, counts, recipe.branching, recipe.locks)
    site = site_for(counts, recipe.pins, slack: attempt / 2)
    tree = fit(steps, site, recipe.pins, edit fitting) else continue

    // With only a few pins in the way, it's worth holding out for a layout that's true to the plan.
    is_true_to_plan = tree.main_links.all(link => link.from == steps[link.to].from)
    if not is_true_to_plan and attempt < 5 and recipe.pins.size <= 3 { continue }

    guarded = tree.main_links.map(link => link.to).filter(room => steps[room].is_locked)
    var looping = dice(recipe.seed, :looping)
    loops = find_loops(tree, guarded, recipe.loops, edit looping)
    return Draft { layout: Layout { ..tree, loops }, guarded }
  }

  none
}

fn rooms_by_floor(recipe: OpenRecipe, spare: Int = 0) -> List<Int> {
  needs =
    List.filled_by(floor_count, floor => recipe.pins.count(room => room.floor == floor) + spare)
  plan.share_rooms(recipe.rooms, needs)
}

// The smallest site that has about 100 squares for each room of the fullest floor, and every pin.
fn site_for(counts: [Int], pins: Pins, slack: Int = 0) -> Area {
  squares = 140 + 96 * (counts.max() else 0)
  var half_height = 9
  while half_height * half_height * 16 / 3 < squares
      or not pins.all(room => site_of(half_height).encloses(room.area)) {
    half_height += 1
  }

  site_of(half_height + slack)
}
