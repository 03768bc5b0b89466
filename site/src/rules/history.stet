// The work that Undo and Redo can bring back. Unlike extra/undo's history, this can be saved.
import json { Json }
import ./work { Work }

// A step with every room pinned takes about 13 KB, and a browser keeps about 5 MB.
const most_steps = 100

// Each list has its nearest step last.
pub data History is Json { earlier: List<Work> = [], later: List<Work> = [] }

pub fn History.can_undo(self) -> Bool { not @earlier.is_empty() }
pub fn History.can_redo(self) -> Bool { not @later.is_empty() }

pub fn History.record(edit self, replaced: Work) {
  @earlier.push(replaced)
  if @earlier.size > most_steps { _ = @earlier.remove(0) }
  @later.clear()
}

// Returns the work that takes the place of `current`.
pub fn History.undo(edit self, current: Work) -> Work? {
  restored = try @earlier.pop()
  @later.push(current)
  restored
}

pub fn History.redo(edit self, current: Work) -> Work? {
  restored = try @later.pop()
  @earlier.push(current)
  restored
}
