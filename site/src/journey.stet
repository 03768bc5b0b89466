// A diagram of the order of discoveries. Rooms run from left to right, on a line for each floor, so
// every key can be seen to come before its lock, unless she has moved it to a later room.
import ./rules/dungeon { Dungeon }
import ./rules/keys { Lock, keys_in }
import ./rules/link { Link }
import ./rules/names { letter, room_number }
import ./rules/room { Room }

// The diagram is wider than this only if its keys and locks need the room.
const usual_width = 1000
const height = 176
const margin = 16

// The first gap is wider, to let the way back to the top floor pass over the second floor's keys.
const floor_lines = [54, 118, 142]

// Keys and locks are tokens, which stand above their rooms. These are measured from a token's
// letter.
const token_lift = 26
const token_side = 9
const key_tip = 19
const key_top = 9
const lock_top = 14

// A room's circle, and a little space round it.
const stop_reach = 14

// No two tokens are nearer than this, and nor are two lines that run side by side over them.
const gap = 6

data Stop { x: Int, y: Int }

// A lock and its key, and the height at which the line between them runs.
data Errand { key: Stop, lock: Stop, lane: Int }

// A room's tokens stand side by side, its lock first. This is how far each is from the room's
// middle.
fn places_over(locks: [Lock], room: Int) -> List<Int> {
  var places = List<Int>(), next = 0
  if locks.any(lock => lock.guards == room) {
    places.push(next)
    next += token_side + gap + token_side
  }

  for _ in 0..keys_in(locks, room) {
    places.push(next)
    next += key_tip + gap + token_side
  }

  middle = (places.last() else return []) / 2
  places.map(place => place - middle)
}

// The space that a room's tokens need to the left and to the right of it. That's enough for each to
// be nearer to its own room than to the next.
fn reach(locks: [Lock], room: Int) -> (Int, Int) {
  aside = places_over(locks, room).last() else return (0, 0)
  right = if keys_in(locks, room) > 0 { key_tip } else { token_side }
  least = 2 * aside - gap / 2
  (max(aside + token_side, least), max(aside + right, least))
}

// The rooms are evenly spaced, except where that would crowd their tokens.
fn stops_for(rooms: [Room], locks: [Lock]) -> List<Stop> {
  var stops = List<Stop>(), extra = 0
  for i, room in rooms {
    (even, y) =
      (margin + i * (usual_width - 2 * margin) / (rooms.size - 1), floor_lines[room.floor])
    var free_from = gap
    if stops.last() is some(last) {
      free_from += last.x + reach(locks, i - 1).1

      // The bottom floor's tokens are level with the middle floor's rooms.
      if (y - token_lift - last.y).abs() < key_top {
        free_from = max(free_from, last.x + stop_reach)
      }
    }

    extra = max(extra, free_from + reach(locks, i).0 - even)
    stops.push(Stop { x: even + extra, y })
  }

  stops
}

// Each line goes straight up from its key, over everything in between, and straight down to its
// lock.
fn errands_for(locks: [Lock], stops: [Stop]) -> List<Errand> {
  var errands = List<Errand>()
  for i, lock in locks {
    places = places_over(locks, lock.key_room)
    key = above(stops[lock.key_room], places[places.size - keys_in(locks[i..], lock.key_room)])
    door = above(stops[lock.guards], places_over(locks, lock.guards)[0])
    between = stops[min(lock.key_room, lock.guards)..max(lock.key_room, lock.guards) + 1]
    highest = between.map(stop => stop.y).min() else panic("a lock has a room")
    var errand = Errand { key, lock: door, lane: highest - token_lift - lock_top - gap }
    taken =
      errands.filter(other => other.runs_beside(errand)).map(other => other.lane) + [floor_lines[0]]
    while taken.any(other => (other - errand.lane).abs() < gap) { errand.lane -= 1 }
    errands.push(errand)
  }

  errands
}

fn Errand.runs_beside(self, other: Errand) -> Bool {
  max(@key.x, @lock.x) > min(other.key.x, other.lock.x)
    and min(@key.x, @lock.x) < max(other.key.x, other.lock.x)
}

fn Errand.path(self) -> Text {
  turn = if @key.x < @lock.x { gap } else { -gap }
  up = "M{@key.x} {@key.y - key_top}V{@lane + gap}q0 {-gap} {turn} {-gap}"
  "{up}H{@lock.x - turn}q{turn} 0 {turn} {gap}V{@lock.y - lock_top}"
}

fn above(stop: Stop, aside: Int) -> Stop { Stop { x: stop.x + aside, y: stop.y - token_lift } }

fn view_box(stops: [Stop], errands: [Errand]) -> Text {
  top = min((errands.map(errand => errand.lane).min() else gap) - gap, 0)
  var right = stops[stops.size - 1].x + margin
  for errand in errands { right = max(right, errand.key.x + key_tip + gap) }
  "0 {top} {right} {height - top}"
}

pub view Journey(dungeon: Dungeon, chosen: Int? = none, on.choose: Room) {
  live stops = stops_for(dungeon.layout.rooms, dungeon.locks)
  live errands = errands_for(dungeon.locks, @stops)
  live route: List<Link> = if chosen is some(position) { dungeon.route_to(position) } else { [] }

  <svg
    class="journey"
    viewBox={view_box(@stops, @errands)}
    role="img"
    aria-label="The rooms in order, with a line from each key to its lock"
  >
    for link in dungeon.layout.main_links key link.to {
      <path
        class="way"
        class.stairs={link.is_stairs()}
        class.taken={@route.has(link)}
        d={way_between(@stops, link)}
      />
    }
    for i, errand in @errands key i { <KeyAndLock errand={errand} index={i}/> }
    for position, room in dungeon.layout.rooms key position {
      stop = @stops[position]
      <g
        class="stop"
        role="presentation"
        class.chosen={chosen == position}
        transform="translate({stop.x} {stop.y})"
        on.click={on.choose(room)}
      >
        <circle r="10.5"/>
        <text>{room_number(position)}</text>
      </g>
    }
  </svg>
}

// A way that goes back to an earlier room swings below the rooms in between.
fn way_between(stops: [Stop], link: Link) -> Text {
  (from, to) = (stops[link.from], stops[link.to])
  if link.is_stairs() { return "M{from.x} {from.y}V{to.y}H{to.x}" }
  if stops[link.from + 1..link.to].all(stop => stop.y != from.y) {
    return "M{from.x} {from.y}H{to.x}"
  }

  is_way_back = stops[link.to - 1].y != to.y
  depth = from.y + if is_way_back { 24 } else { min(20 + 3 * (link.to - link.from), 42) }
  "M{from.x} {from.y}C{from.x} {depth} {to.x} {depth} {to.x} {to.y}"
}

view KeyAndLock(errand: Errand, index: Int) {
  (found, used) = (errand.key, errand.lock)

  <path class="errand" d={errand.path()}/>
  <g class="key-token" transform="translate({found.x} {found.y})">
    <path d="M8 -2A8.5 8.5 0 1 0 8 2H12V6H18V-2Z"/>
    <text>{letter(index)}</text>
  </g>
  <g class="lock-token" transform="translate({used.x} {used.y})">
    <circle cy="-7" r="5"/>
    <rect x="-8.5" y="-7" width="17" height="15" rx="2"/>
    <text>{letter(index)}</text>
  </g>
}
