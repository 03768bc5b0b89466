// The page's state.
import ./ink/drawing { draw }
import ./rules/chart { Chart, masters_chart, players_chart }
import ./rules/dungeon { Dungeon, grow }
import ./rules/grid { Floor, floor_count }
import ./rules/room { Room }
import ./rules/work { Dial, Work }

pub table Audience | label: Str {
  master           | "Game master"
  players          | "Players' copy"
}

pub var current = Work {}
pub var audience = Audience.master
pub var floor: Floor = 0
pub var is_stacked = false
var chosen_room: Room? = none

live recipe = @current.recipe

// This is none if the pinned rooms can't be joined up.
pub live grown = grow(@recipe)

pub live charts: List<Chart> = if @grown is some(dungeon) {
  charts_for(@audience, dungeon)
} else {
  []
}

pub live drawings = @charts.map(draw)

// The chosen room's position, which follows a pinned room as the numbers change.
pub live chosen: Int? = if (@grown, @chosen_room) is (some(dungeon), some(room)) {
  dungeon.rooms().find(room)
} else {
  none
}

fn charts_for(reader: Audience, dungeon: Dungeon) -> List<Chart> {
  List.filled_by(floor_count, level => match reader {
    :master => masters_chart(dungeon, level)
    :players => players_chart(dungeon, level)
  })
}

pub fn turn(dial: Dial, value: Int) { @current.turn(dial, value) }
pub fn regrow() { @current.regrow(u32(Random.below(1_000_000_000))) }

// Given none, it shows all three. The room key then stays on the floor that was last showing.
pub fn show_floor(level: Floor?) {
  @is_stacked = level is none
  @floor = level else @floor
}

pub fn show_to(reader: Audience) { @audience = reader }
pub fn toggle_pin(room: Room) { @current.toggle_pin(room) }
pub fn unpin_all() { @current.pins = [] }

// Choosing the same room again lets it go.
pub fn choose(room: Room) {
  is_again = @chosen_room == room and @floor == room.floor and not @is_stacked
  @chosen_room = if is_again { none } else { room }
  show_floor(room.floor)

  // On a narrow screen the room key is below the map, and scrolling to it would lose her place.
  if @chosen is some(position) and Window.matches_media("(min-width: 70rem)") {
    Window.scroll_into_view("entry-{position}")
  }
}
