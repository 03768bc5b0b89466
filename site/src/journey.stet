// A diagram of the order of discoveries. Rooms run from left to right, on a line for each floor, so
// every key can be seen to come before its lock.
import ./rules/dungeon { Dungeon }
import ./rules/keys { Lock }
import ./rules/link { Link }
import ./rules/names { letter, room_number }
import ./rules/room { Room }

const width = 1000
const token_lift = 26

// The first gap is wider, to let the way back to the top floor pass over the second floor's keys.
const floor_lines = [54, 94, 118]

data Stop { x: Int, y: Int }

fn stops_for(rooms: [Room]) -> List<Stop> {
  List.filled_by(rooms.size, i => Stop {
    x: 16 + i * (width - 32) / (rooms.size - 1),
    y: floor_lines[rooms[i].floor],
  })
}

pub view Journey(dungeon: Dungeon, chosen: Int? = none, on.choose: Room) {
  live stops = stops_for(dungeon.layout.rooms)
  live route: List<Link> = if chosen is some(position) { dungeon.route_to(position) } else { [] }

  <svg
    class="journey"
    viewBox="0 0 {width} 152"
    role="img"
    aria-label="The rooms in order, with each key before its lock"
  >
    for link in dungeon.layout.ways_in key link.to {
      <path
        class="way"
        class.stairs={link.is_stairs()}
        class.taken={@route.has(link)}
        d={way_between(@stops, link)}
      />
    }
    for i in 0..dungeon.locks.size {
      <KeyAndLock locks={dungeon.locks} index={i} stops={@stops}/>
    }
    for position, room in dungeon.layout.rooms key position {
      stop = @stops[position]
      <g
        class="stop"
        role="presentation"
        class.chosen={chosen == position}
        transform="translate({stop.x} {stop.y})"
        on.click={on.choose(room)}
      >
        <circle r="10.5"/>
        <text>{room_number(position)}</text>
      </g>
    }
  </svg>
}

// A way that goes back to an earlier room swings below the rooms in between.
fn way_between(stops: [Stop], link: Link) -> Text {
  (from, to) = (stops[link.from], stops[link.to])
  if link.is_stairs() { return "M{from.x} {from.y}V{to.y}H{to.x}" }
  if stops[link.from + 1..link.to].all(stop => stop.y != from.y) {
    return "M{from.x} {from.y}H{to.x}"
  }

  is_way_back = stops[link.to - 1].y != to.y
  depth = from.y + if is_way_back { 24 } else { min(20 + 3 * (link.to - link.from), 42) }
  "M{from.x} {from.y}C{from.x} {depth} {to.x} {depth} {to.x} {to.y}"
}

view KeyAndLock(locks: [Lock], index: Int, stops: [Stop]) {
  lock = locks[index]

  // A room that has both a lock and a key has them side by side.
  found =
    above(stops[lock.key_room], if locks.any(it => it.guards == lock.key_room) { 9 } else { 0 })
  used = above(stops[lock.guards], if locks.any(it => it.key_room == lock.guards) { -9 } else { 0 })
  peak = min(found.y, used.y) - 34

  <path class="errand" d="M{found.x} {found.y}C{found.x} {peak} {used.x} {peak} {used.x} {used.y}"/>
  <g class="key-token" transform="translate({found.x} {found.y})">
    <path d="M8 -2A8.5 8.5 0 1 0 8 2H12V6H18V-2Z"/>
    <text>{letter(index)}</text>
  </g>
  <g class="lock-token" transform="translate({used.x} {used.y})">
    <circle cy="-7" r="5"/>
    <rect x="-8.5" y="-7" width="17" height="15" rx="2"/>
    <text>{letter(index)}</text>
  </g>
}

fn above(stop: Stop, nudge: Int) -> Stop { Stop { x: stop.x + nudge, y: stop.y - token_lift } }
