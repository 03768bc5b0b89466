// A diagram of the order of discoveries. Rooms run from left to right, on a line for each floor, so
// every key can be seen to come before its lock.
import ./rules/dungeon { Dungeon }
import ./rules/keys { Lock }
import ./rules/link { Link }
import ./rules/names { letter, room_number }
import ./rules/room { Room }

// The diagram is wider than this only if its keys and locks need the room.
const usual_width = 1000
const height = 176
const margin = 16

// The first gap is wider, to let the way back to the top floor pass over the second floor's keys.
const floor_lines = [54, 118, 142]

// Keys and locks are tokens, which stand above their rooms. These are measured from a token's
// letter.
const token_lift = 26
const token_side = 9
const key_tip = 19
const key_top = 9
const lock_top = 14

// No two tokens are nearer than this, and nor are two lines that run side by side over them.
const gap = 6

data Stop { x: Int, y: Int }

// A lock and its key, and the height at which the line between them runs.
data Errand { key: Stop, lock: Stop, lane: Int }

// A room that has both a lock and a key has them side by side.
fn nudge(locks: [Lock], room: Int) -> Int {
  if has_key(locks, room) and has_lock(locks, room) { token_side + gap / 2 } else { 0 }
}

fn has_key(locks: [Lock], room: Int) -> Bool { locks.any(lock => lock.key_room == room) }
fn has_lock(locks: [Lock], room: Int) -> Bool { locks.any(lock => lock.guards == room) }

// How far a room's tokens reach to the left and to the right of it.
fn reach(locks: [Lock], room: Int) -> (Int, Int) {
  if not has_key(locks, room) and not has_lock(locks, room) { return (0, 0) }
  aside = nudge(locks, room)
  (aside + token_side, aside + if has_key(locks, room) { key_tip } else { token_side })
}

// The rooms are evenly spaced, except where that would crowd their tokens.
fn stops_for(rooms: [Room], locks: [Lock]) -> List<Stop> {
  var stops = List<Stop>(), extra = 0
  for i, room in rooms {
    even = margin + i * (usual_width - 2 * margin) / (rooms.size - 1)
    if stops.last() is some(last) {
      extra = max(extra, last.x + reach(locks, i - 1).1 + gap + reach(locks, i).0 - even)
    }

    stops.push(Stop { x: even + extra, y: floor_lines[room.floor] })
  }

  stops
}

// Each line goes straight up from its key, over everything in between, and straight down to its
// lock.
fn errands_for(locks: [Lock], stops: [Stop]) -> List<Errand> {
  var errands = List<Errand>()
  for lock in locks {
    key = above(stops[lock.key_room], nudge(locks, lock.key_room))
    door = above(stops[lock.guards], -nudge(locks, lock.guards))
    highest = stops[lock.key_room..lock.guards + 1].map(stop => stop.y).min()
      else panic("a key comes before its lock")
    taken =
      errands.filter(other => other.lock.x > key.x).map(other => other.lane) + [floor_lines[0]]
    var lane = highest - token_lift - lock_top - gap
    while taken.any(other => (other - lane).abs() < gap) { lane -= 1 }
    errands.push(Errand { key, lock: door, lane })
  }

  errands
}

fn Errand.path(self) -> Text {
  up = "M{@key.x} {@key.y - key_top}V{@lane + gap}q0 {-gap} {gap} {-gap}"
  "{up}H{@lock.x - gap}q{gap} 0 {gap} {gap}V{@lock.y - lock_top}"
}

fn above(stop: Stop, aside: Int) -> Stop { Stop { x: stop.x + aside, y: stop.y - token_lift } }

fn view_box(stops: [Stop], errands: [Errand]) -> Text {
  top = min((errands.map(errand => errand.lane).min() else gap) - gap, 0)
  "0 {top} {stops[stops.size - 1].x + margin} {height - top}"
}

pub view Journey(dungeon: Dungeon, chosen: Int? = none, on.choose: Room) {
  live stops = stops_for(dungeon.layout.rooms, dungeon.locks)
  live errands = errands_for(dungeon.locks, @stops)
  live route: List<Link> = if chosen is some(position) { dungeon.route_to(position) } else { [] }

  <svg
    class="journey"
    viewBox={view_box(@stops, @errands)}
    role="img"
    aria-label="The rooms in order, with each key before its lock"
  >
    for link in dungeon.layout.ways_in key link.to {
      <path
        class="way"
        class.stairs={link.is_stairs()}
        class.taken={@route.has(link)}
        d={way_between(@stops, link)}
      />
    }
    for i, errand in @errands key i { <KeyAndLock errand={errand} index={i}/> }
    for position, room in dungeon.layout.rooms key position {
      stop = @stops[position]
      <g
        class="stop"
        role="presentation"
        class.chosen={chosen == position}
        transform="translate({stop.x} {stop.y})"
        on.click={on.choose(room)}
      >
        <circle r="10.5"/>
        <text>{room_number(position)}</text>
      </g>
    }
  </svg>
}

// A way that goes back to an earlier room swings below the rooms in between.
fn way_between(stops: [Stop], link: Link) -> Text {
  (from, to) = (stops[link.from], stops[link.to])
  if link.is_stairs() { return "M{from.x} {from.y}V{to.y}H{to.x}" }
  if stops[link.from + 1..link.to].all(stop => stop.y != from.y) {
    return "M{from.x} {from.y}H{to.x}"
  }

  is_way_back = stops[link.to - 1].y != to.y
  depth = from.y + if is_way_back { 24 } else { min(20 + 3 * (link.to - link.from), 42) }
  "M{from.x} {from.y}C{from.x} {depth} {to.x} {depth} {to.x} {to.y}"
}

view KeyAndLock(errand: Errand, index: Int) {
  (found, used) = (errand.key, errand.lock)

  <path class="errand" d={errand.path()}/>
  <g class="key-token" transform="translate({found.x} {found.y})">
    <path d="M8 -2A8.5 8.5 0 1 0 8 2H12V6H18V-2Z"/>
    <text>{letter(index)}</text>
  </g>
  <g class="lock-token" transform="translate({used.x} {used.y})">
    <circle cy="-7" r="5"/>
    <rect x="-8.5" y="-7" width="17" height="15" rx="2"/>
    <text>{letter(index)}</text>
  </g>
}
