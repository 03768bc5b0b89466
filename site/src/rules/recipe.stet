// All that decides a dungeon. The same recipe always grows the same one.
import json { Json }
import ./grid { Area }
import ./loops { LoopCount }
import ./plan { Branching, LockCount, RoomCount }
import ./room { Room, open_rooms }
import ./secrets { SecretCount }

const largest_half_height = 26

// Every site is centered on the same square, so a pinned room keeps its place as the size changes.
pub fn site_of(half_height: Int) -> Area {
  down = min(half_height, largest_half_height)
  across = down * 4 / 3
  Area { left: -across, top: -down, width: 2 * across, height: 2 * down }
}

pub const largest_site: Area = site_of(largest_half_height)

// The site itself if it encloses all these areas, or else the smallest larger one that does.
pub fn widened(site: Area, areas: [Area]) -> Area {
  if areas.all(area => site.encloses(area)) { return site }
  for half_height in 0..largest_half_height {
    wider = site_of(half_height)
    if wider.encloses(site) and areas.all(area => wider.encloses(area)) { return wider }
  }

  largest_site
}

// Pins can arrive in a link, so they're checked to be rooms that one dungeon could have.
pub type Pins = List<Room> where can_coexist(it)

fn can_coexist(rooms: [Room]) -> Bool {
  rooms.size <= 99
    and rooms.all(room => is_buildable(room) and is_buildable(room.as_first_dug()))
    and rooms.all(room => rooms.count(other => clash(other, room)) == 1)
}

// Whether the two can't both be pinned. A secret room gives way, so its pin may touch any other.
pub fn clash(a: Room, b: Room) -> Bool {
  a.is_same(b) or (a.touches(b) and not a.is_secret() and not b.is_secret())
}

fn is_buildable(room: Room) -> Bool {
  (area, site) = (room.area, site_of(largest_half_height))
  shortest = if room.shape == :hall { 3 } else { 5 }
  shortest <= area.width <= 10
    and shortest <= area.height <= 10
    and site.left <= area.left <= site.right() - area.width
    and site.top <= area.top <= site.bottom() - area.height
}

// The part of a recipe that decides what the players can see.
pub data OpenRecipe is Json {
  seed: u32 = 1,
  rooms: RoomCount = 24,
  branching: Branching = 5,
  loops: LoopCount = 4,
  locks: LockCount = 3,
  pins: Pins = [],
}

// Older links and saves have their secret rooms among these pins too.
pub fn OpenRecipe.without_secrets(self) -> OpenRecipe {
  claim every room: Room {
    result.pins.has(room) == (@pins.has(room) and not room.is_secret())
  }

  OpenRecipe { ..self, pins: open_rooms(@pins) }
}

pub data Recipe is Json {
  open: OpenRecipe = OpenRecipe {},
  secrets: SecretCount = 5,
  secret_pins: Pins = [],
  // Each key's room, if she has moved any. It's the outcome and not the moves, so it never grows.
  key_rooms: List<Int>? = none,
}

// The rooms may change, so the keys are hidden afresh.
pub fn Recipe.around(self, pins: Pins) -> Recipe {
  Recipe {
    open: OpenRecipe { ..@open, pins: open_rooms(pins) },
    secrets: @secrets,
    secret_pins: pins.filter(Room.is_secret),
    key_rooms: none,
  }
}

// Secrets are dug last, so the open rooms and the keys stay as they are.
pub fn Recipe.with_secrets(self, secrets: SecretCount, pins: Pins) -> Recipe {
  Recipe { ..self, secrets, secret_pins: pins.filter(Room.is_secret) }
}
