// The dungeon that's on screen, and the changes that she can make to it. All that's shown comes
// from `work`, which follows a drag. Every change starts from `saved.work`, so it takes no drag
// with it.
import ../rules/dungeon { Dungeon, grow }
import ../rules/party { Deed, Party, Progress, replay }
import ../rules/room { Room }
import ../rules/work { Work }
import ./dragging
import ./saved

pub live work = dragging.preview

// These stand alone so that a change to the rest of the work doesn't grow or replay anything.
live recipe = @work.recipe
live progress = @work.progress

// This is none if the pinned rooms can't be joined up.
pub live grown = grow(@recipe)

pub live party: Party? = if (@grown, @progress) is (some(dungeon), some(progress)) {
  replay(dungeon, progress)
} else {
  none
}

// The pinned rooms that a dungeon that did grow has had to go without.
pub live pins_left_out: List<Room> = if @grown is some(dungeon) {
  @work.left_out_of(dungeon.rooms())
} else {
  []
}

pub fn regrow() {
  var next = copy saved.work
  next.regrow(u32(Random.below(1_000_000_000)))
  saved.change_to(next)
}

pub fn toggle_pin(room: Room) {
  var next = copy saved.work
  next.toggle_pin(room)
  saved.change_to(next)
}

pub fn unpin_all() { saved.change_to(Work { ..saved.work, pins: [] }) }
pub fn open(shared: Work) { saved.change_to(shared) }

pub fn start_exploring() {
  saved.change_to(Work { ..saved.work, progress: Progress {} })
}

pub fn stop_exploring() { saved.change_to(Work { ..saved.work, progress: none }) }

// The changes below name rooms by their positions on screen, so they need the dungeon there to be
// the saved one. It isn't while a dial is held at a new value.
live saved_dungeon: Dungeon? = if @work == saved.work { @grown } else { none }

pub fn move_key(lock: Int, room: Int) {
  dungeon = @saved_dungeon else return
  var next = copy saved.work
  next.move_key(dungeon, lock, room)
  saved.change_to(next)
}

pub fn attempt(deed: Deed) {
  dungeon = @saved_dungeon else return
  var next = copy @party else return
  next.attempt(dungeon, deed)
  saved.change_to(Work { ..saved.work, progress: next.progress() })
}
