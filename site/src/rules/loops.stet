// Adds second ways between rooms that are already joined the long way round.
import random { Rng }
import ./layout { Layout }
import ./link { Link }
import ./rock { Rock, dig_link, find_stairwell }
import ./room { Room }
import ./tunnel { find_corridor }

pub type LoopCount = Int where 0 <= it <= 12

const longest_corridor = 22

// Whether the way by which `room` is first reached goes through `gate`, or ends there.
spec fn is_behind(main_links: [Link], gate: Int, room: Int) -> Bool {
  decreases room

  if room == gate { return true }
  main_link = main_links.get(room - 1) else return false
  0 <= main_link.from < room and is_behind(main_links, gate, main_link.from)
}

// No loop runs from a room that's behind `gate` to one that isn't.
pub spec fn none_get_round(loops: [Link], main_links: [Link], gate: Int) -> Bool {
  every link in loops {
    is_behind(main_links, gate, link.from) == is_behind(main_links, gate, link.to)
  }
}

// For each room, the last locked room on the way to it, or else 0. Rooms that have the same number
// are behind exactly the same locks.
pub fn zones(layout: Layout, guarded: [Int]) -> List<Int> {
  claim result.size == layout.rooms.size and are_zones(result, layout.main_links, guarded)

  var found: List<Int> = [0]
  for link in layout.main_links {
    found.push(if guarded.has(link.to) { link.to } else { found[link.from] })
  }

  found
}

spec fn are_zones(zones: [Int], main_links: [Link], guarded: [Int]) -> Bool {
  every room, zone in zones {
    every gate in guarded {
      is_behind(main_links, gate, room) == is_behind(main_links, gate, zone)
    }
  }
}

// Finds as many loops as fit, up to `count`. Each stays in one zone, so it can't get round a lock.
pub fn find_loops(layout: Layout, guarded: [Int], count: LoopCount, edit rng: Rng) -> List<Link> {
  claim every gate in guarded { none_get_round(result, layout.main_links, gate) }

  zone = zones(layout, guarded)
  var floors = layout.excavate(layout.site), loops = List<Link>()
  for (from, to) in unjoined_pairs(layout, edit rng) {
    if loops.size == count { break }
    if zone[from] != zone[to] { continue }
    link = find_link(floors, layout.rooms, from, to) else continue
    dig_link(edit floors, link)
    loops.push(link)
  }

  loops
}

// Pairs of rooms that have no link yet, with the nearer ones tending to come first. Each pair is on
// one floor, or has its second room directly below its first.
pub fn unjoined_pairs(layout: Layout, edit rng: Rng) -> List<(Int, Int)> {
  links = layout.links()
  var ranked = List<(Int, Int, Int)>()
  for from, a in layout.rooms {
    for to, b in layout.rooms {
      is_beside = a.floor == b.floor and from < to
      is_above = a.floor + 1 == b.floor and a.area.touches(b.area)
      if not (is_beside or is_above) or links.any(link => link.is_between(from, to)) { continue }
      distance = if is_above { 6 } else { a.area.gap(b.area) }
      ranked.push((distance + rng.below(12), from, to))
    }
  }

  ranked.sorted().map(((_, from, to)) => (from, to))
}

pub fn find_link(floors: [Rock], rooms: [Room], from: Int, to: Int) -> Link? {
  claim if result is some(link) { link.from == from and link.to == to }

  (a, b) = (rooms[from], rooms[to])
  if a.floor != b.floor {
    return Link { from, to, floor: a.floor, way: :stairs(try find_stairwell(floors, a, b)) }
  }

  Link {
    from,
    to,
    floor: a.floor,
    way: :corridor(try find_corridor(floors[a.floor], a, b, longest_corridor)),
  }
}
