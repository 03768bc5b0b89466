// What floors, rooms, locks and squares are called, on the map and in the room key alike.
import ./grid { Area, Floor, Square }

pub fn floor_title(floor: Floor) -> Str { ["I. Cellars", "II. Crypts", "III. Deeps"][floor] }

pub const not_reached = "This floor hasn't been reached."
pub const exploring_stopped = "Exploring has stopped."

pub fn room_number(position: Int) -> Text { "{position + 1}" }

// Counts A, B, C and so on, and goes on from Z to AA.
pub fn letter(position: Int) -> Text {
  last = Char(u8(65 + position % 26))
  if position < 26 { "{last}" } else { "{letter(position / 26 - 1)}{last}" }
}

// A row's letter and a column's number, as they're marked round the edge of every floor's map.
pub fn grid_reference(site: Area, square: Square) -> Text {
  "{letter(square.y - site.top)}{square.x - site.left + 1}"
}

expect [0, 25, 26, 51].map(letter) == ["A", "Z", "AA", "AZ"]

expect grid_reference(Area { left: -12, top: -9, width: 24, height: 18 }, Square { x: -1, y: -7 })
  == "C12"
