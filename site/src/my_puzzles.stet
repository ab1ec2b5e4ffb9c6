// The puzzles that the browser remembers. They're saved apart from the levels' floors and stars.
// Each change is made to the newest save, so that it can't undo another tab's. But a browser has no
// lock on that, so a tab that saves at the same moment may not have seen this one's new puzzle.
import storage
import ./challenge { Challenge }
import ./library { Library, NotReceived }
import ./puzzle { Puzzle }

live slot = storage.slot("robot-traffic-jam-puzzles", Library())

// Spare copies of the puzzles that this tab has added, as it last left them.
var spares = Map<Int, Puzzle>()

// This is the list that the page shows: the save, with any spares that it's missing put back. If
// the whole save has been erased, that wasn't another tab's slip, so none is.
live list = if @slot.found is some(saved) { with_spares(saved, @spares) } else { Library() }

pub live all = @list.puzzles
pub live is_full = @list.is_full()
pub live deletions = @list.deletions()
pub live is_saved = not @slot.has_failed

task save_missed_puzzles {
  restart on @slot.found

  if @slot.found is some(saved) and saved != @list {
    kept = copy @spares
    @slot.change(it => it = with_spares(it, kept))
  }

  @spares.retain((id, _) => @all.has(id))
}

fn with_spares(take saved: Library, spares: Map<Int, Puzzle>) -> Library {
  for id, puzzle in spares { saved.put_back(id, puzzle) }
  saved
}

// Whether another tab's save has pushed that puzzle out, so that it can't be put back.
pub fn is_lost(id: Int) -> Bool { @slot.found is not none and @list.has_lost(id) }

// Ids are far apart at random, so that two tabs that add at once don't give their puzzles the same.
fn ids_to_skip() -> Size { Random.below(1_000_000_000) }

pub fn add(puzzle: Puzzle) -> Int? {
  skip = ids_to_skip()
  id = try @slot.change(it => it.add(puzzle, skip: skip))
  @spares[id] = puzzle
  id
}

pub fn receive(challenge: Challenge) -> Int fails NotReceived {
  skip = ids_to_skip()
  id = @slot.change(it => it.receive(challenge, skip: skip))
  @spares[id] = @all[id]
  id
}

// Returns the puzzle as it was before, or none if it has been deleted.
pub fn change(id: Int, make_change: pure fn(edit Puzzle)) -> ignorable Puzzle? {
  earlier = @slot.change(it => {
    before = copy try it.puzzles.get(id)
    var changed = copy before
    make_change(edit changed)
    it.replace(id, changed)
    some(before)
  })

  if @spares.has(id) and @all.get(id) is some(changed) { @spares[id] = changed }
  earlier
}

pub fn delete(id: Int) { @slot.change(it => it.remove(id)) }

pub fn forget_all() { @slot.change(it => it.clear()) }
