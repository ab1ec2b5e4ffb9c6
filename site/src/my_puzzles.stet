// The puzzles that the browser remembers. They're saved apart from the levels' floors and stars.
// Each change is made to the newest save, so that it can't undo another tab's.
import storage
import ./challenge { Challenge }
import ./library { Library, Refusal }
import ./puzzle { Puzzle }

live saved = storage.slot("robot-traffic-jam-puzzles", Library())

pub live all = @saved.value.puzzles
pub live is_full = @saved.value.is_full()

pub fn add(puzzle: Puzzle) -> Int? { @saved.change(it => it.add(puzzle)) }

pub fn receive(challenge: Challenge) -> Int fails Refusal {
  @saved.change(it => it.receive(challenge))
}

// Returns the puzzle as it was before, or none if it has been deleted.
pub fn change(id: Int, make_change: pure fn(edit Puzzle)) -> ignorable Puzzle? {
  @saved.change(it => {
    before = copy try it.puzzles.get(id)
    var changed = copy before
    make_change(edit changed)
    it.replace(id, changed)
    some(before)
  })
}

pub fn delete(id: Int) { @saved.change(it => it.remove(id)) }

pub fn forget_all() { @saved.change(it => it.clear()) }
