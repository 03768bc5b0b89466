// The page's state.
import json { Json }
import storage
import ./ink/drawing { draw }
import ./ink/legend { Symbol, masters_symbols, party_symbols, players_symbols }
import ./rules/chart { Chart, masters_chart, players_chart }
import ./rules/dungeon { Dungeon, grow }
import ./rules/grid { Floor, floor_count }
import ./rules/history { History }
import ./rules/party { Deed, Party, Progress, replay }
import ./rules/party_chart { party_chart, with_party }
import ./rules/room { Room }
import ./rules/work { Drag, Work }

pub table Audience | label: Str {
  master           | "Game master"
  players          | "Players' copy"
}

pub Audience is Json

live saved = storage.slot("work", Work {})
live settled = @saved.value

// Every window shows a drag while it lasts, but the work doesn't change until it's let go.
live shown_drag = storage.slot<Drag?>("drag", none)
pub live current = if @shown_drag.value is some(drag) { @settled.after(drag) } else { @settled }

// A drag is never let go if its window crashes, or its dial is turned off or put away.
task drop_drag {
  restart on @is_exploring, @is_presenting

  show_drag(none)
}

// Every tab shares the work, so they share its history too, and that lasts just as long.
live saved_history = storage.slot("history", History {})
pub live history = @saved_history.value

// Each window remembers its own, so one that faces the players still does after a reload.
live saved_audience = storage.slot("audience", Audience.master, area: :session)
live saved_presenting = storage.slot("presenting", false, area: :session)
pub live is_presenting = @saved_presenting.value
pub live audience: Audience = if @is_presenting { :players } else { @saved_audience.value }

// The players can't unsee a map, so a window that has shown them the party's has none when the
// exploring ends. That can happen in any window, and only a press in this one lets it go on.
live had_party_map = storage.slot("had_party_map", false, area: :session)
pub live is_map_withheld = @is_presenting and @had_party_map.value and not @is_exploring

task note_party_map {
  run while @is_presenting and @is_exploring

  @had_party_map.set(true)
}

pub var floor: Floor = 0
pub var is_stacked = false
var chosen_room: Room? = none

live recipe = @current.recipe

// This is none if the pinned rooms can't be joined up.
pub live grown = grow(@recipe)

live progress = @current.progress
pub live is_exploring = @current.is_exploring()

pub live party: Party? = if (@grown, @progress) is (some(dungeon), some(progress)) {
  replay(dungeon, progress)
} else {
  none
}

// The pinned rooms that a dungeon that did grow has had to go without.
pub live pins_left_out: List<Room> = if @grown is some(dungeon) {
  @current.left_out_of(dungeon.rooms())
} else {
  []
}

pub live charts: List<Chart> = if not @is_map_withheld and @grown is some(dungeon) {
  charts_for(@audience, dungeon, @party)
} else {
  []
}

pub live drawings = @charts.map(draw)

pub live symbols: List<Symbol> = match @audience {
  :master => masters_symbols(@is_exploring)
  :players if @is_exploring => party_symbols(@charts)
  :players => players_symbols
}

// The chosen room's position, which follows a pinned room as it moves or the numbers change.
pub live chosen: Int? = if (@grown, @chosen_room) is (some(dungeon), some(room)) {
  dungeon.rooms().find_where(other => other.is_same(room))
} else {
  none
}

fn charts_for(reader: Audience, dungeon: Dungeon, explorers: Party?) -> List<Chart> {
  List.filled_by(floor_count, level => match (reader, explorers) {
    (:master, none) => masters_chart(dungeon, level)
    (:master, some(them)) => with_party(masters_chart(dungeon, level), them)
    (:players, none) => players_chart(dungeon, level)
    (:players, some(them)) => party_chart(dungeon, them, level)
  })
}

fn change_to(next: Work) {
  replaced = copy @settled
  if next == replaced { return }
  @saved_history.change(it => it.record(replaced))
  @saved.set(next)
}

pub fn show_drag(drag: Drag?) {
  if drag != @shown_drag.value { @shown_drag.set(drag) }
}

pub fn finish_drag(drag: Drag) {
  change_to(@settled.after(drag))
  show_drag(none)
}

pub fn regrow() {
  var next = copy @settled
  next.regrow(u32(Random.below(1_000_000_000)))
  change_to(next)
}

pub fn toggle_pin(room: Room) {
  var next = copy @settled
  next.toggle_pin(room)
  change_to(next)
}

pub fn unpin_all() { change_to(Work { ..@settled, pins: [] }) }
pub fn open(shared: Work) { change_to(shared) }

pub fn move_key(lock: Int, room: Int) {
  // The room is one that's on screen, which mid-drag isn't one of the settled work's.
  if @current != @settled { return }
  dungeon = @grown else return
  var next = copy @settled
  next.move_key(dungeon, lock, room)
  change_to(next)
}

pub fn start_exploring() { change_to(Work { ..@settled, progress: Progress {} }) }
pub fn stop_exploring() { change_to(Work { ..@settled, progress: none }) }

pub fn attempt(deed: Deed) {
  dungeon = @grown else return
  var next = copy @party else return
  next.attempt(dungeon, deed)
  change_to(Work { ..@settled, progress: next.progress() })
}

pub fn step_back() {
  replaced = copy @settled
  if @saved_history.change(it => it.undo(replaced)) is some(restored) { @saved.set(restored) }
}

pub fn step_forward() {
  replaced = copy @settled
  if @saved_history.change(it => it.redo(replaced)) is some(restored) { @saved.set(restored) }
}

// Given none, it shows all three. The room key then stays on the floor that was last showing.
pub fn show_floor(level: Floor?) {
  @is_stacked = level is none
  @floor = level else @floor
}

live latest_room: Room? = if (@grown, @party) is (some(dungeon), some(party)) {
  dungeon.rooms()[party.latest]
} else {
  none
}

live ways_taken = @party?.deeds.count(deed => deed is :go(_))

task follow_party {
  restart on @latest_room, @ways_taken, @is_presenting

  turn_to_party()
}

// Her own window stays on all three floors if it has them, and just its room key turns.
pub fn turn_to_party() {
  @floor = @latest_room?.floor else return
  if @is_presenting { @is_stacked = false }
}

pub fn show_to(reader: Audience) { @saved_audience.set(reader) }
pub fn show_whole_copy() { @had_party_map.set(false) }

pub fn set_presenting(is_on: Bool) {
  @saved_presenting.set(is_on)
  if not is_on { @had_party_map.set(false) }
}

// Choosing the same room again lets it go.
pub fn choose(room: Room) {
  is_again =
    @chosen_room is some(last) and last.is_same(room) and @floor == room.floor and not @is_stacked
  @chosen_room = if is_again { none } else { room }
  show_floor(room.floor)

  // On a narrow screen the room key is below the map, and scrolling to it would lose her place.
  if @chosen is some(position) and Window.matches_media("(min-width: 70rem)") {
    Window.scroll_into_view("entry-{position}")
  }
}
