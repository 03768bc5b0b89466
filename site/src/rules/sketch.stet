// Rolls up new rooms, and places where they might go. Whether they fit is for the caller to check.
import random { Rng }
import ./grid { Area, Direction, Floor, Square }
import ./kinds { Kind, Setting, kinds_in }
import ./room { Room, Shape }

// Picks a kind that isn't in use, for as long as there is one.
pub fn roll_kind(setting: Setting, in_use: [Room], edit rng: Rng) -> Kind {
  all = kinds_in(setting)
  unused = all.filter(kind => not in_use.any(room => room.kind == kind))
  one_of(if unused.is_empty() { all } else { unused }, edit rng)
}

pub fn one_of<T: Copy>(choices: [T], edit rng: Rng) -> T { choices[rng.below(choices.size)] }

// A room of a size and shape that suit its kind. It has yet to be given a place.
pub fn roll_room(floor: Floor, kind: Kind, is_grand: Bool, edit rng: Rng) -> Room {
  (shape, short, long) = roll_shape(kind, is_grand, edit rng)
  (width, height) = if rng.chance(0.6) { (long, short) } else { (short, long) }
  Room {
    floor,
    area: Area { left: 0, top: 0, width, height },
    shape,
    kind,
    seed: u16.wrap(rng.next()),
  }
}

fn roll_shape(kind: Kind, is_grand: Bool, edit rng: Rng) -> (Shape, Int, Int) {
  if kind.setting == :hidden { return (:hall, 3, rng.between(3, 4)) }
  if is_grand {
    return one_of([(Shape.cave, 8, 10), (:octagon, 7, 9), (:round, 9, 9)], edit rng)
  }

  if kind.setting == :deeps and rng.chance(0.8) {
    return (:cave, rng.between(5, 6), rng.between(5, 8))
  }

  side = if rng.chance(0.3) { 7 } else { 5 }
  match kind.furnishing {
    :pillars => (:hall, 5, one_of([7, 9], edit rng))
    :pool | :pit | :circle => (one_of([Shape.round, :round, :octagon], edit rng), side, side)
    :statues | :altar =>
      (one_of([Shape.cross, :octagon], edit rng), side, one_of([side, 7], edit rng))
    :table | :coffins | :beds => (:hall, rng.between(4, 5), rng.between(5, 7))
    :barrels | :crates | :shelves | :rubble | :mushrooms | :chest =>
      (:hall, rng.between(3, 4), rng.between(4, 6))
  }
}

fn moved(room: Room, left: Int, top: Int) -> Room {
  Room { ..room, area: Area { ..room.area, left, top } }
}

// Puts a room a short way from its neighbor, and often in line with it.
pub fn beside(room: Room, neighbor: Area, edit rng: Rng) -> Room {
  gap = one_of([1, 2, 3, 3, 4, 4, 5, 6], edit rng)
  slide = if rng.chance(0.4) { 0 } else { rng.between(-7, 7) }
  left = neighbor.middle().x - room.area.width / 2 + slide
  top = neighbor.middle().y - room.area.height / 2 + slide
  match one_of(Direction.all, edit rng) {
    :north => moved(room, left, neighbor.top - gap - room.area.height)
    :east => moved(room, neighbor.right() + gap, top)
    :south => moved(room, left, neighbor.bottom() + gap)
    :west => moved(room, neighbor.left - gap - room.area.width, top)
  }
}

// Puts a room where its area covers the square.
pub fn over(room: Room, square: Square, edit rng: Rng) -> Room {
  left = square.x - rng.below(room.area.width)
  moved(room, left, square.y - rng.below(room.area.height))
}

// Puts a room just inside the site's left or top edge, where a reader's eye starts.
pub fn by_the_edge(room: Room, site: Area, edit rng: Rng) -> Room {
  if rng.chance(0.5) {
    moved(room, site.left + 2, rng.between(site.top, site.bottom() - room.area.height))
  } else {
    moved(room, rng.between(site.left, site.right() - room.area.width), site.top + 2)
  }
}
