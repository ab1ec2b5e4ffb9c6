// A child's list of puzzles. Only this file can change it, and only one puzzle at a time.
import json { Json }
import ./challenge { Challenge, Flaw }
import ./puzzle { Puzzle }

pub const max_puzzles = 12

pub type Refusal = flawed(Flaw) | full

// No id is ever used twice, so a tab that was left on a deleted puzzle can't write to a new one.
pub type Library { pub readonly puzzles: Map<Int, Puzzle> = Map(), next_id: Int = 1 }
  claim @puzzles.size <= max_puzzles
  claim every id, _ in @puzzles { id < @next_id }

pub Library is Json

pub fn Library.new() -> Library { Library {} }

pub fn Library.is_full(self) -> Bool { @puzzles.size >= max_puzzles }

// Returns the new puzzle's id, or none if there's no room.
pub fn Library.add(edit self, puzzle: Puzzle) -> Int? {
  claim (result is none) == (old @puzzles.size == 12)
  claim if result is some(id) {
    not (old @puzzles).has(id) and @puzzles.get(id) == puzzle and only_differ_at(old self, self, id)
  } else {
    identical(self, old self)
  }

  if @is_full() { return none }
  id = copy @next_id
  @puzzles[id] = puzzle
  @next_id += 1
  id
}

// Returns the id of the puzzle to open, which is added unless the list has it already.
pub fn Library.receive(edit self, challenge: Challenge) -> Int fails Refusal {
  spec wanted = challenge.puzzle()
  spec was_known = any _, puzzle in old @puzzles { is_same(puzzle, wanted) }
  claim succeeds == (challenge.flaw() is none and (was_known or old @puzzles.size < 12))
  claim if fails or was_known { identical(self, old self) }
  claim if succeeds {
    @puzzles.get(result) is some(opened)
      and opened.design == challenge.design
      and opened.par() == wanted.par()
      and (was_known or opened == wanted)
  }

  // A link never overwrites anything.
  claim every id, puzzle in old @puzzles { @puzzles.get(id) == puzzle }

  if challenge.flaw() is some(flaw) { fail Refusal.flawed(flaw) }
  received = challenge.puzzle()
  for id, puzzle in @puzzles {
    if is_same(puzzle, received) { return id }
  }

  @add(received) else fail Refusal.full
}

// Either may have been renamed. One with another number to match is another challenge.
fn is_same(one: Puzzle, other: Puzzle) -> Bool {
  one.design == other.design and one.par() == other.par()
}

// This does nothing if the puzzle has been deleted.
pub fn Library.replace(edit self, id: Int, puzzle: Puzzle) {
  claim only_differ_at(old self, self, id)
  claim if (old @puzzles).has(id) { @puzzles.get(id) == puzzle } else { identical(self, old self) }

  if @puzzles.has(id) { @puzzles[id] = puzzle }
}

pub fn Library.remove(edit self, id: Int) {
  claim not @puzzles.has(id) and only_differ_at(old self, self, id)

  @puzzles.retain((other, _) => other != id)
}

pub fn Library.clear(edit self) { @puzzles.clear() }

spec fn only_differ_at(before: Library, after: Library, id: Int) -> Bool {
  every other: Int {
    other == id or after.puzzles.get(other) == before.puzzles.get(other)
  }
}
