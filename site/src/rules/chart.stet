// What one floor's map shows. The ink is given a Chart and nothing else, so whatever isn't in it
// can't affect a single stroke.
import ./dungeon { Dungeon }
import ./grid { Area, Floor, Square }
import ./keys { Lock, bars_its_corridor }
import ./layout { Layout }
import ./link { Link, ends }
import ./recipe { widened }
import ./room { Doorway, Room }
import ./stairs { Stair, stairs_on }

pub data Chamber { position: Int, room: Room }
pub type DoorKind = plain | locked | secret
pub data Door { doorway: Doorway, kind: DoorKind }

// The first square of a way that the party hasn't taken.
pub data Stub { doorway: Doorway, is_secret: Bool }

// A place that's marked with the letter of a lock, which is given by its position.
pub data Tag { square: Square, lock: Int }

// The room that has a lock's key. The ink chooses where in the room it lies.
pub data KeyTag { room: Room, lock: Int }

pub data Chart {
  seed: u32,
  floor: Floor,
  // The squares that have grid references, which are the same on both copies.
  site: Area,
  // The squares that are drawn. They go beyond the site only to take in a secret.
  bounds: Area,
  chambers: List<Chamber>,
  entrance: List<Square>?,
  corridors: List<List<Square>>,
  doors: List<Door>,
  stairs: List<Stair>,
  secret_passages: List<List<Square>> = [],
  // These are only on the game master's map.
  lock_tags: List<Tag> = [],
  key_tags: List<KeyTag> = [],
  // These are only there while she's exploring. The rooms to mark are given by their positions.
  stubs: List<Stub> = [],
  entered: List<Int> = [],
  latest: Int? = none,
}

// Only a floor that the party hasn't reached has no rooms.
pub fn Chart.is_blank(self) -> Bool { @chambers.is_empty() }

// Each of these rooms that's on this floor is there under its own number, and no other is.
spec fn shows_just_these_rooms(chambers: [Chamber], rooms: [Room], floor: Floor) -> Bool {
  (every i, room in rooms {
    if room.floor == floor {
      any it in chambers { it.position == i }
    }
  }) and every it in chambers { rooms.get(it.position) == it.room and it.room.floor == floor }
}

spec fn shows_just_these_corridors(corridors: [List<Square>], links: [Link], floor: Floor) -> Bool {
  (every link in links {
    if link.floor == floor and link.way is :corridor(squares) { corridors.has(squares) }
  })
    and every squares in corridors {
      any link in links { link.floor == floor and link.way == :corridor(squares) }
    }
}

spec fn shows_the_entrance(entrance: List<Square>?, layout: Layout, floor: Floor) -> Bool {
  if floor == 0 { entrance == layout.entrance } else { entrance is none }
}

spec fn starts_at_a_secret_door(link: Link, doors: [Door]) -> Bool {
  link.way is :corridor(squares) and any door in doors {
    door.kind == :secret and squares.get(1) == door.doorway.outside()
  }
}

spec fn has_locked_door(doors: [Door], square: Square) -> Bool {
  any door in doors { door.kind == :locked and door.doorway.outside() == square }
}

// Each lock of this floor has a locked door on its square, and no other door is locked.
spec fn shows_just_these_locks(doors: [Door], locks: [Lock], floor: Floor) -> Bool {
  (every lock in locks {
    if lock.floor == floor { has_locked_door(doors, lock.door) }
  })
    and every door in doors {
      if door.kind == :locked { is_locked(door.doorway, locks, floor) }
    }
}

spec fn is_locked(doorway: Doorway, locks: [Lock], floor: Floor) -> Bool {
  any lock in locks { lock.floor == floor and lock.door == doorway.outside() }
}

// Each lock of this floor has its own letter on its door, and that letter is on no other square.
spec fn tags_the_doors(tags: [Tag], locks: [Lock], floor: Floor) -> Bool {
  (every i, lock in locks {
    if lock.floor == floor {
      any tag in tags { tag.lock == i }
    }
  })
    and every tag in tags {
      locks.get(tag.lock) is some(lock) and lock.floor == floor and lock.door == tag.square
    }
}

// Each key of this floor is charted in its room, and nowhere else.
spec fn tags_the_key_rooms(tags: [KeyTag], locks: [Lock], rooms: [Room], floor: Floor) -> Bool {
  (every i, lock in locks {
    if rooms[lock.key_room].floor == floor {
      any tag in tags { tag.lock == i }
    }
  })
    and every tag in tags {
      locks.get(tag.lock) is some(lock)
        and tag.room == rooms[lock.key_room]
        and tag.room.floor == floor
    }
}

// The players' copy isn't made by rubbing things out. It's made from what was there before the
// secrets were dug or any key was moved, and the game master's map adds to it.
pub fn players_chart(dungeon: Dungeon, floor: Floor) -> Chart {
  claim result.stairs == stairs_on(dungeon.layout, floor) and result.site == dungeon.layout.site
  claim result.bounds == result.site
  claim shows_the_entrance(result.entrance, dungeon.layout, floor)
  claim shows_just_these_locks(result.doors, dungeon.locks, floor)
  claim shows_just_these_rooms(result.chambers, dungeon.layout.rooms, floor)
  claim shows_just_these_corridors(result.corridors, dungeon.layout.links(), floor)

  // Nothing on it is for the game master's eyes only.
  claim every chamber in result.chambers { not chamber.room.is_secret() }
  claim every door in result.doors { door.kind != :secret }
  claim result.secret_passages == [] and result.key_tags == [] and result.lock_tags == []

  open_chart(dungeon.seed, dungeon.layout, dungeon.first_locks, floor)
}

fn open_chart(seed: u32, layout: Layout, locks: [Lock], floor: Floor) -> Chart {
  proved require every lock in locks { bars_its_corridor(layout, lock) }
  claim shows_just_these_locks(result.doors, locks, floor)

  links = layout.links().filter(link => link.floor == floor)
  doors = links.flat_map(link => open_doors(link, layout.rooms, locks))
  prove every lock in locks {
    if lock.floor == floor { has_locked_door(doors, lock.door) }
  } by {
    prove layout.main_links[lock.guards - 1].joins(layout.rooms)
    prove links.has(layout.main_links[lock.guards - 1])
    prove has_locked_door(
      open_doors(layout.main_links[lock.guards - 1], layout.rooms, locks),
      lock.door,
    )
  }

  Chart {
    seed,
    floor,
    site: layout.site,
    bounds: layout.site,
    chambers: chambers_on(layout.rooms, floor),
    entrance: if floor == 0 { layout.entrance } else { none },
    corridors: links.filter_map(Link.corridor),
    doors,
    stairs: stairs_on(layout, floor),
  }
}

pub fn masters_chart(dungeon: Dungeon, floor: Floor) -> Chart {
  claim result.stairs == stairs_on(dungeon.layout, floor) and result.site == dungeon.layout.site
  claim shows_just_these_locks(result.doors, dungeon.locks, floor)
  claim shows_just_these_rooms(result.chambers, dungeon.rooms(), floor)
  claim shows_just_these_corridors(result.corridors, dungeon.layout.links(), floor)
  claim shows_just_these_corridors(result.secret_passages, dungeon.secrets.passages, floor)
  claim shows_the_entrance(result.entrance, dungeon.layout, floor)
  claim every link in dungeon.secrets.passages {
    if link.floor == floor { starts_at_a_secret_door(link, result.doors) }
  }

  claim tags_the_doors(result.lock_tags, dungeon.locks, floor)
  claim tags_the_key_rooms(result.key_tags, dungeon.locks, dungeon.layout.rooms, floor)

  open = players_chart(dungeon, floor)
  rooms = dungeon.rooms()
  passages = dungeon.secrets.passages.filter(link => link.floor == floor)
  var lock_tags = List<Tag>(), key_tags = List<KeyTag>()
  for i, lock in dungeon.locks {
    if lock.floor == floor { lock_tags.push(Tag { square: lock.door, lock: i }) }
    room = rooms[lock.key_room]
    if room.floor == floor { key_tags.push(KeyTag { room, lock: i }) }
  }

  Chart {
    ..open,
    bounds: widened(open.site, dungeon.secrets.areas()),
    chambers: chambers_on(rooms, floor),
    doors: open.doors + passages.flat_map(link => secret_doors(link, rooms)),
    secret_passages: passages.filter_map(Link.corridor),
    lock_tags,
    key_tags,
  }
}

pub fn chambers_on(rooms: [Room], floor: Floor) -> List<Chamber> {
  claim shows_just_these_rooms(result, rooms, floor)

  all = List.filled_by(rooms.size, position => Chamber { position, room: rooms[position] })
  all.filter(chamber => chamber.room.floor == floor)
}

// Caves have no doors unless they're locked, and a very short corridor has just one.
pub fn open_doors(link: Link, rooms: [Room], locks: [Lock]) -> List<Door> {
  claim every door in result {
    door.kind == :plain or (door.kind == :locked and is_locked(door.doorway, locks, link.floor))
  }

  claim every lock in locks {
    if link.joins(rooms)
        and link.floor == lock.floor
        and link.way is :corridor(path)
        and path[1] == lock.door {
      has_locked_door(result, lock.door)
    }
  }

  squares = link.corridor() else return []
  (near, far) = ends(squares)
  var doors = List<Door>()
  if locks.any(lock => lock.floor == link.floor and lock.door == near.outside()) {
    doors.push(Door { doorway: near, kind: :locked })
  } else if rooms[link.from].shape != :cave {
    doors.push(Door { doorway: near, kind: :plain })
  }

  if rooms[link.to].shape != :cave and (doors.is_empty() or squares.size > 5) {
    doors.push(Door { doorway: far, kind: :plain })
  }

  doors
}

fn secret_doors(link: Link, rooms: [Room]) -> List<Door> {
  claim every door in result { door.kind == :secret }
  claim if link.joins(rooms) and not link.is_stairs() { starts_at_a_secret_door(link, result) }

  (near, far) = ends(link.corridor() else return [])
  doorways: List<Doorway> = if rooms[link.to].is_secret() { [near] } else { [near, far] }
  doorways.map(doorway => Door { doorway, kind: :secret })
}
