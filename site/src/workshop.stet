// The editor's state: the tile in hand, and what can be undone. Every edit is saved at once.
import ./current
import ./design { Design }
import ./floor { Tile }
import ./my_puzzles
import ./navigation
import ./puzzle { Puzzle }
import ./refusals { Refusal }
import ./square { Square }
import ./undo_steps { UndoSteps }

var picked = Tile.aisle
pub var history = UndoSteps<Puzzle>.new()
pub var refusal: Refusal? = none

// Whether to say that an edit has cleared changes, stars or a fix.
pub var has_cleared = false

// The design that `history` leads up to.
var latest: Design? = none

pub live draft: Design? = if navigation.is_editing { current.puzzle?.design } else { none }

// The home in hand may be for a robot that has since been taken away.
pub live chosen: Tile = match (@picked, @draft) {
  (:home(robot), some(design)) if robot >= design.orders.size => :aisle
  else => @picked
}

task follow_screen {
  restart on current.screen

  forget()
}

task follow_editing {
  restart on navigation.is_editing

  @has_cleared = false
}

// Undo mustn't take back another tab's edits.
task follow_other_tabs {
  restart on current.puzzle?.design

  if current.puzzle?.design != @latest { forget() }
}

fn forget() {
  @history.clear()
  @refusal = none
  @has_cleared = false
  @latest = current.puzzle?.design
}

pub fn choose(tile: Tile) {
  @picked = tile
  @refusal = none
  @has_cleared = false
}

// Returns false if it's refused.
pub fn put_tile(square: Square, tile: Tile, drag: Int? = none) -> ignorable Bool {
  design = copy @draft else return false
  changed = design.with_tile(square, tile) catch reason {
    @refusal = refusals.for_bad_arrow(design.floor(), square, reason)
    return false
  }

  redesign(changed, drag: drag)
  true
}

pub fn redesign(changed: Design, drag: Int? = none) {
  before = save(it => it.redesign(changed)) else return
  if changed == before.design { return }

  @history.record(before, drag)
  if before.has_progress() { @has_cleared = true }
}

pub fn rename(typed: Str) {
  if current.screen is :puzzle(id) { my_puzzles.change(id, it => it.rename(typed)) }
}

pub fn undo_edit() {
  var earlier = copy current.puzzle else return
  if not @history.undo(edit earlier) { return }

  _ = save(it => it.go_back_to(earlier))
  if earlier.has_progress() { @has_cleared = false }
}

// Returns the puzzle as it was, with any stars that another tab has only just won. It returns none,
// and saves nothing, if another tab has edited the puzzle and this one hadn't heard.
fn save(make_change: pure fn(edit Puzzle)) -> Puzzle? {
  :puzzle(id) = current.screen else return none
  shown = copy try @draft
  @refusal = none
  before = try my_puzzles.change(id, it => if it.design == shown { make_change(edit it) })
  if before.design != shown { return none }
  @latest = @draft
  before
}
