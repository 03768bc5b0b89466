// Finds routes for corridors through the rock.
import ./grid { Area, Direction, Square }
import ./rock { Rock }
import ./room { Doorway, Room }

const step_cost = 3
const turn_cost = 5

// The end of a route that's being tried. `estimate` is its cost so far, plus the least that's left.
data Head { at: Square, facing: Direction, cost: Int, estimate: Int }

fn is_cheaper(a: Head, b: Head) -> Bool { a.estimate < b.estimate }

fn advance(from: Square, facing: Direction, cost: Int, goal: Room) -> Head {
  at = from.step(facing)
  Head { at, facing, cost, estimate: cost + step_cost * goal.area.gap(Area.of(at)) }
}

// Finds a short corridor with few turns, that digs no more than `longest` squares. The result
// begins and ends inside the two rooms.
pub fn find_corridor(rock: Rock, from: Room, to: Room, longest: Int) -> List<Square>? {
  if from.area.gap(to.area) > longest { return none }
  squares = try (through_wall(rock, from, to) else search(rock, from, to, longest))
  if squares.size - 2 <= longest { squares } else { none }
}

// Rooms that are one square apart need only a door.
fn through_wall(rock: Rock, from: Room, to: Room) -> List<Square>? {
  if from.area.gap(to.area) != 1 { return none }
  far_sides = rock.free_doorways(to).map(doorway => doorway.inside)
  doorways = rock.free_doorways(from).filter(
    doorway => rock.has_neighbors(doorway.outside(), 2)
      and far_sides.has(doorway.outside().step(doorway.facing))
  )
  best = try doorways.min_by(doorway => from.off_center(doorway))
  [best.inside, best.outside(), best.outside().step(best.facing)]
}

// An A* search. A door's square has its own room for a neighbor, and the rest have none.
fn search(rock: Rock, from: Room, to: Room, longest: Int) -> List<Square>? {
  arrivals = rock.free_doorways(to).filter(doorway => rock.has_neighbors(doorway.outside(), 1))
  if arrivals.is_empty() { return none }

  var came_from = List<Square?>.filled(rock.site.width * rock.site.height, none)
  var heads = Heap<Head>()
  for doorway in rock.free_doorways(from) {
    if rock.has_neighbors(doorway.outside(), 1) {
      heads.push(advance(doorway.inside, doorway.facing, from.off_center(doorway), to), is_cheaper)
    }
  }

  while heads.pop(is_cheaper) is some(head)
      and head.estimate <= step_cost * longest + 4 * turn_cost {
    if came_from[rock.index(head.at)] is not none { continue }
    came_from[rock.index(head.at)] = Square {
      x: head.at.x - head.facing.dx,
      y: head.at.y - head.facing.dy,
    }

    ahead = head.at.step(head.facing)
    if to.area.has(ahead) { return retrace(rock, came_from, head.at) + [ahead] }

    for facing in Direction.all {
      next = head.at.step(facing)
      cost = head.cost + step_cost + if facing == head.facing { 0 } else { turn_cost }
      if rock.has_neighbors(next, 0) {
        heads.push(advance(head.at, facing, cost, to), is_cheaper)
      } else if arrivals.first_where(doorway => is_entered(doorway, next, facing))
          is some(doorway) {
        heads.push(advance(head.at, facing, cost + to.off_center(doorway), to), is_cheaper)
      }
    }
  }

  none
}

fn is_entered(doorway: Doorway, from: Square, facing: Direction) -> Bool {
  doorway.outside() == from and doorway.inside == from.step(facing)
}

fn retrace(rock: Rock, came_from: [Square?], end: Square) -> List<Square> {
  var squares: List<Square> = [end]
  while came_from[rock.index(squares[squares.size - 1])] is some(previous) {
    squares.push(previous)
  }

  squares.reversed()
}

// For each square of the site, whether a corridor from one of these rooms could get to it.
pub fn within_reach(rock: Rock, rooms: [Room]) -> List<Bool> {
  var is_reached = List.filled(rock.site.width * rock.site.height, false)
  var next = rooms
    .flat_map(room => rock.free_doorways(room))
    .filter(doorway => rock.has_neighbors(doorway.outside(), 1))
    .map(doorway => doorway.outside().step(doorway.facing))
  while next.pop() is some(square) {
    if not rock.has_neighbors(square, 0) or is_reached[rock.index(square)] { continue }
    is_reached[rock.index(square)] = true
    for facing in Direction.all { next.push(square.step(facing)) }
  }

  is_reached
}

// Finds the shortest straight tunnel from inside the room to just beyond the edge of the site.
pub fn find_entrance(rock: Rock, room: Room) -> List<Square>? {
  doorways = rock.free_doorways(room).sorted_by(doorway => room.off_center(doorway))
  tunnels = doorways.filter_map(doorway => straight_out(rock, doorway))
  tunnels.min_by(squares => squares.size)
}

fn straight_out(rock: Rock, doorway: Doorway) -> List<Square>? {
  var squares: List<Square> = [doorway.inside]
  var at = doorway.outside()
  while rock.site.grown(1).has(at) {
    if rock.site.has(at) and not rock.has_neighbors(at, if squares.size == 1 { 1 } else { 0 }) {
      return none
    }

    squares.push(at)
    at = at.step(doorway.facing)
  }

  squares
}
