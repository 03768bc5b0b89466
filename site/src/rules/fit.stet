// Fits a plan onto the three floors, a room at a time, around any rooms that are pinned.
import random { Rng }
import ./grid { Area, Floor, Square, floor_count }
import ./kinds { Setting }
import ./layout { Layout, break_ground }
import ./link { Link, Way }
import ./plan { Step, positions_on }
import ./rock { Rock, dig_link, find_stairwell }
import ./room { Room }
import ./sketch
import ./tunnel { find_corridor, find_entrance }

const tries_for_a_floor = 20
const tries_for_a_room = 40

// These are lengths of corridor, in squares.
const next_door = 6
const short_walk = 12
const long_walk = 36

// The work so far. `rooms` is keyed by position in the plan.
type Dig {
  floors: List<Rock>,
  rooms: Map<Int, Room> = Map(),
  entrance: List<Square> = [],
  main_links: List<Link> = [],
  // Pinned rooms are dug first, and wait here until the plan reaches them.
  waiting: List<Room>,
  // How many rooms had to be joined to a different room from the one in the plan.
  departures: Int = 0,
}

// Returns none if it digs itself into a corner.
pub fn fit(steps: [Step], site: Area, pins: [Room], edit rng: Rng) -> Layout? {
  claim if result is some(layout) { layout.site == site }

  var dig = Dig { floors: break_ground(site, pins), waiting: pins }
  for floor in 0..floor_count { dig = try dig.with_best_floor(steps, floor, edit rng) }

  rooms = List.filled_by(steps.size, position => dig.room(position))
  Layout {
    site,
    rooms,
    entrance: dig.entrance,
    main_links: dig.main_links.sorted_by(link => link.to),
  }
}

fn Dig.room(self, position: Int) -> Room {
  @rooms.get(position) else panic("that room isn't dug yet")
}

fn Dig.with_best_floor(self, steps: [Step], floor: Floor, edit rng: Rng) -> Dig? {
  var attempts = List<Dig>()
  for _ in 0..tries_for_a_floor {
    attempt = @with_floor(steps, floor, edit rng) else continue
    if attempt.departures == @departures { return attempt }
    attempts.push(attempt)
  }

  attempts.min_by(attempt => attempt.departures)
}

fn Dig.with_floor(self, steps: [Step], floor: Floor, edit rng: Rng) -> Dig? {
  var dig = copy self
  positions = positions_on(steps, floor)
  for done, position in positions {
    // Once the floor has only as many steps left as pins, there are no more new rooms.
    has_spare_step = positions.size - done > dig.pins_on(floor).size
    ideas = if has_spare_step {
      dig.roll_ideas(floor, position == steps.size - 1, edit rng)
    } else {
      []
    }

    is_placed = if position == 0 {
      dig.begin(ideas, edit rng)
    } else {
      dig.extend(steps, position, ideas, edit rng)
    }

    if not is_placed { return none }
  }

  dig
}

fn Dig.pins_on(self, floor: Floor) -> List<Room> { @waiting.filter(room => room.floor == floor) }

// Several versions of one new room.
fn Dig.roll_ideas(self, floor: Floor, is_last: Bool, edit rng: Rng) -> List<Room> {
  kind = sketch.roll_kind(Setting.all[floor], @rooms.values() + @waiting, edit rng)
  List.filled_by(tries_for_a_room, _ => sketch.roll_room(floor, kind, is_last, edit rng))
}

// Places the first room, and the tunnel to it from outside.
fn Dig.begin(edit self, ideas: [Room], edit rng: Rng) -> Bool {
  placed = ideas.map(room => sketch.by_the_edge(room, @floors[0].site, edit rng))
  for room in placed.filter(room => @floors[0].has_space_for(room.area)) + @pins_by_the_edge() {
    @entrance = find_entrance(@with_room(room), room) else continue
    @settle(0, room)
    @floors[0].dig_corridor(@entrance)
    return true
  }

  false
}

fn Dig.pins_by_the_edge(self) -> List<Room> {
  @pins_on(0).sorted_by(room => find_entrance(@floors[0], room)?.size else 0)
}

// Joins a room to the one that the plan names, or failing that to another that comes before it.
// Either way the order of discoveries holds, and that's all that the keys depend on.
fn Dig.extend(edit self, steps: [Step], position: Int, ideas: [Room], edit rng: Rng) -> Bool {
  step = steps[position]
  if @attach(step.from, position, step.floor, ideas, edit rng) { return true }

  @departures += 1
  for from in reverse positions_on(steps[..position], steps[step.from].floor) {
    if from != step.from and @attach(from, position, step.floor, ideas, edit rng) { return true }
  }

  false
}

// Tries a pinned room that's next door, then a new room, and then a pinned room that's far off.
fn Dig.attach(edit self, from: Int, to: Int, floor: Floor, ideas: [Room], edit rng: Rng) -> Bool {
  origin = @room(from)
  pins = @pins_on(floor).sorted_by(room => room.area.gap(origin.area))
  placed = ideas.map(room => if origin.floor == floor {
    sketch.beside(room, origin.area, edit rng)
  } else {
    sketch.over(room, origin.area.middle(), edit rng)
  })

  var fitting = placed.filter(room => @floors[floor].has_space_for(room.area))

  // The least crowded of the first few goes first, which spreads the floor over its sheet.
  neighbors = (@rooms.values() + pins).filter(room => room.floor == floor)
  fitting[..min(4, fitting.size)].sort_by(room => crowding(room, neighbors))

  @join_first(from, to, pins, next_door)
    or @join_first(from, to, fitting, short_walk)
    or @join_first(from, to, pins, long_walk)
}

fn crowding(room: Room, neighbors: [Room]) -> Int {
  neighbors.sum(other => max(20 - other.area.middle().distance(room.area.middle()), 0))
}

fn Dig.join_first(edit self, from: Int, to: Int, choices: [Room], longest: Int) -> Bool {
  origin = @room(from)
  for room in choices {
    way = @find_way(origin, room, longest) else continue
    link = Link { from, to, floor: origin.floor, way }
    @settle(to, room)
    dig_link(edit @floors, link)
    @main_links.push(link)
    return true
  }

  false
}

fn Dig.find_way(self, origin: Room, room: Room, longest: Int) -> Way? {
  if origin.floor != room.floor { return :stairs(try find_stairwell(@floors, origin, room)) }
  :corridor(try find_corridor(@with_room(room), origin, room, longest))
}

// The room's floor, as it would be with the room dug.
fn Dig.with_room(self, room: Room) -> Rock {
  var rock = @floors[room.floor]
  if not @waiting.has(room) { rock.dig(room.area) }
  rock
}

fn Dig.settle(edit self, position: Int, room: Room) {
  @floors[room.floor] = @with_room(room)
  @waiting.retain(pin => pin != room)
  @rooms[position] = room
}
