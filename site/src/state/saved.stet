// Her work as the browser has saved it, and Undo. Every window shares both.
import storage
import ../rules/history { History }
import ../rules/work { Work }

live work_slot = storage.slot("work", Work {})
live history_slot = storage.slot("history", History {})

// Every change starts from this. It leaves out a drag that's still held, so views read `desk.work`.
pub live work = @work_slot.value
pub live is_exploring = @work.is_exploring()

pub live can_undo = @history_slot.value.can_undo()
pub live can_redo = @history_slot.value.can_redo()

// This is one step of Undo, unless it would change nothing.
pub fn change_to(next: Work) {
  replaced = copy @work
  if next == replaced { return }
  @history_slot.change(it => it.record(replaced))
  @work_slot.set(next)
}

pub fn undo() {
  replaced = copy @work
  if @history_slot.change(it => it.undo(replaced)) is some(restored) { @work_slot.set(restored) }
}

pub fn redo() {
  replaced = copy @work
  if @history_slot.change(it => it.redo(replaced)) is some(restored) { @work_slot.set(restored) }
}
