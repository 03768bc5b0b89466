// The drag of a dial that's going on now. Every window shows it while it lasts, but her saved work
// doesn't change until it's let go.
import storage
import ../rules/work { Drag, Work }
import ./saved
import ./this_window

live held = storage.slot<Drag?>("drag", none)

// Her work as it would be if the dial were let go now.
pub live preview: Work = if @held.value is some(drag) {
  saved.work.with_dial_turned(drag.dial, drag.value)
} else {
  saved.work
}

pub fn show(drag: Drag?) {
  if drag != @held.value { @held.set(drag) }
}

pub fn finish(drag: Drag) {
  saved.change_to(saved.work.with_dial_turned(drag.dial, drag.value))
  show(none)
}

// A drag is never let go if its window crashes, or its dial is turned off or put away.
task drop_drag {
  restart on saved.is_exploring, this_window.faces_table

  show(none)
}
