// The changes that a child makes to the floor in play. Each is saved at once, and can be undone.
import ./game
import ./refusals
import ./saves
import ./square { Square }
import ./storeroom { Change, Storeroom }
import ./undo_steps { UndoSteps }

var history = UndoSteps<Storeroom>.new()

pub live can_undo = @history.can_undo()

// Returns false if it's refused.
pub fn change_square(square: Square, change: Change, drag: Int? = none) -> ignorable Bool {
  changed = game.shift.storeroom.changed(square, change) catch reason {
    game.refuse(refusals.for_bad_change(game.shift.storeroom.floor, square, change, reason))
    return false
  }

  apply_undoably(changed, drag)
}

pub fn clear_all() { _ = apply_undoably(game.level.storeroom(), drag: none) }

pub fn undo_last() {
  var earlier = copy game.shift.storeroom
  if @history.undo(edit earlier) and not apply(earlier) { @history.redo(edit earlier) }
}

pub fn forget_undo() { @history.clear() }

fn apply_undoably(changed: Storeroom, drag: Int?) -> Bool {
  before = copy game.shift.storeroom
  game.clear_refusal()
  if changed == before { return true }
  if not apply(changed) { return false }
  @history.record(before, drag)
  true
}

fn apply(changed: Storeroom) -> Bool {
  if not game.change_floor(changed) { return false }
  saves.write(game.level, :changed_floor(changed))
  true
}
