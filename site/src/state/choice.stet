// The floor and the room that are chosen in this window. The floor follows the party.
import ../rules/grid { Floor }
import ../rules/room { Room }
import ./desk
import ./this_window

pub var floor: Floor = 0
pub var is_stacked = false
var chosen_room: Room? = none

// The chosen room's position, which follows a pinned room as it moves or the numbers change.
pub live position: Int? = if (desk.grown, @chosen_room) is (some(dungeon), some(room)) {
  dungeon.rooms().find_where(other => other.is_same(room))
} else {
  none
}

// Given none, it shows all three. The room key then stays on the floor that was last showing.
pub fn show_floor(level: Floor?) {
  @is_stacked = level is none
  @floor = level else @floor
}

// Choosing the same room again lets it go.
pub fn choose(room: Room) {
  is_again =
    @chosen_room is some(last) and last.is_same(room) and @floor == room.floor and not @is_stacked
  @chosen_room = if is_again { none } else { room }
  show_floor(room.floor)

  // On a narrow screen the room key is below the map, and scrolling to it would lose her place.
  if @position is some(position) and Window.matches_media("(min-width: 70rem)") {
    Window.scroll_into_view("entry-{position}")
  }
}

live latest_room: Room? = if (desk.grown, desk.party) is (some(dungeon), some(party)) {
  dungeon.rooms()[party.latest]
} else {
  none
}

live ways_taken = desk.party?.deeds.count(deed => deed is :go(_))

task follow_party {
  restart on @latest_room, @ways_taken, this_window.faces_table

  turn_to_party()
}

// Her own window stays on all three floors if it has them, and just its room key turns.
pub fn turn_to_party() {
  @floor = @latest_room?.floor else return
  if this_window.faces_table { @is_stacked = false }
}
