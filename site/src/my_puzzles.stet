// The puzzles that the browser remembers. They're saved apart from the levels' floors and stars.
// Each change is made to the newest save, so that it can't undo another tab's. But a browser has no
// lock on that, so a tab that saves at the same moment may not have seen this one's new puzzle.
import storage
import ./challenge { Challenge }
import ./library { Library, NotReceived }
import ./puzzle { Puzzle }

live saved = storage.slot("robot-traffic-jam-puzzles", Library())

// The puzzles that this tab has added, as it last left them.
var added = Map<Int, Puzzle>()

// The page never sees a puzzle go missing that's about to be put back. If the whole save has been
// erased, that wasn't another tab's slip, so none is.
live mended: Library? = if @saved.found is some(found) {
  with_put_back(found, @added)
} else {
  none
}

pub live all = (@mended else @saved.value).puzzles
pub live is_full = (@mended else @saved.value).is_full()
pub live deletions = @saved.value.deletions()
pub live is_saved = not @saved.has_failed

task put_back_lost {
  restart on @saved.found

  if @mended != @saved.found {
    kept = copy @added
    @saved.change(it => it = with_put_back(it, kept))
  }

  @added.retain((id, _) => @all.has(id))
}

fn with_put_back(take list: Library, kept: Map<Int, Puzzle>) -> Library {
  for id, puzzle in kept { list.put_back(id, puzzle) }
  list
}

pub fn is_lost(id: Int) -> Bool { @mended?.has_lost(id) else false }

// Ids are far apart at random, so that two tabs that add at once don't give their puzzles the same.
fn ids_to_skip() -> Size { Random.below(1_000_000_000) }

pub fn add(puzzle: Puzzle) -> Int? {
  skip = ids_to_skip()
  id = try @saved.change(it => it.add(puzzle, skip: skip))
  @added[id] = puzzle
  id
}

pub fn receive(challenge: Challenge) -> Int fails NotReceived {
  skip = ids_to_skip()
  id = @saved.change(it => it.receive(challenge, skip: skip))
  @added[id] = @all[id]
  id
}

// Returns the puzzle as it was before, or none if it has been deleted.
pub fn change(id: Int, make_change: pure fn(edit Puzzle)) -> ignorable Puzzle? {
  earlier = @saved.change(it => {
    before = copy try it.puzzles.get(id)
    var changed = copy before
    make_change(edit changed)
    it.replace(id, changed)
    some(before)
  })

  if @added.has(id) and @all.get(id) is some(changed) { @added[id] = changed }
  earlier
}

pub fn delete(id: Int) { @saved.change(it => it.remove(id)) }

pub fn forget_all() { @saved.change(it => it.clear()) }
