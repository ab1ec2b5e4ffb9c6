// The editor's state: the tile in hand, and what can be undone. Every edit is saved at once.
import ./design { Design }
import ./floor { Tile }
import ./game
import ./my_puzzles
import ./notice { Notice }
import ./square { Square }
import ./undo_steps { UndoSteps }

var picked = Tile.aisle
pub var history = UndoSteps<Design>.new()
pub var refusal: Notice? = none

// The design that `history` leads up to.
var latest: Design? = none

pub live draft: Design? = if game.is_editing { game.open_puzzle?.design } else { none }

// The home in hand may be for a robot that has since been taken away.
pub live chosen: Tile = match (@picked, @draft) {
  (:dock(robot), some(design)) if robot >= design.orders.size => :aisle
  else => @picked
}

task follow_place {
  restart on game.place

  forget()
}

// Undo mustn't take back another tab's edits.
task follow_other_tabs {
  restart on game.open_puzzle?.design

  if game.open_puzzle?.design != @latest { forget() }
}

fn forget() {
  @history.clear()
  @refusal = none
  @latest = game.open_puzzle?.design
}

pub fn choose(tile: Tile) {
  @picked = tile
  @refusal = none
}

pub fn place(square: Square, tile: Tile, drag: Int? = none) {
  design = copy @draft else return
  changed = design.with_tile(square, tile) catch reason {
    @refusal = notice.for_bad_arrow(design.floor(), square, reason)
    return
  }

  redesign(changed, drag: drag)
}

pub fn redesign(changed: Design, drag: Int? = none) {
  before = copy @draft else return
  if save(before, changed) and changed != before { @history.record(before, drag) }
}

pub fn rename(typed: Str) {
  if game.place is :puzzle(id) { my_puzzles.change(id, it => it.rename(typed)) }
}

pub fn undo_edit() {
  before = copy @draft else return
  var earlier = copy before
  if @history.undo(edit earlier) { _ = save(before, earlier) }
}

// Returns false, and saves nothing, if another tab has edited the puzzle and this one hadn't heard.
fn save(before: Design, changed: Design) -> Bool {
  :puzzle(id) = game.place else return false
  @refusal = none
  my_puzzles.change(id, it => if it.design == before { it.redesign(changed) })
  if @draft != changed { return false }
  @latest = changed
  true
}
