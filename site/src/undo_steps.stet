// What Undo can take back. All the changes that one drag makes are a single step.
import extra/undo

// `drag` is the number of the drag that the latest step is for, if that could still add to it.
pub type UndoSteps<T> { history: undo.History<T>, drag: Int? = none }

// No step is forgotten, since the first may be the one that brings back a puzzle's stars.
pub fn UndoSteps.new<T>() -> UndoSteps<T> {
  UndoSteps { history: undo.History<T>.new(max_steps: 1 << 56) }
}

pub fn UndoSteps.can_undo(self) -> Bool { @history.can_undo() }

pub fn UndoSteps.record(edit self, take before: T, drag: Int?) {
  if drag is none or drag != @drag { @history.record(before) }
  @drag = drag
}

pub fn UndoSteps.undo(edit self, edit value: T) -> Bool {
  @drag = none
  @history.undo(edit value)
}

pub fn UndoSteps.redo(edit self, edit value: T) { @history.redo(edit value) }

pub fn UndoSteps.clear(edit self) {
  @drag = none
  @history.clear()
}
