// A child's list of puzzles. Only this file can change it, and only one puzzle at a time.
import json { Json }
import ./puzzle { Puzzle }

pub const max_puzzles = 12

// No id is ever used twice, so a tab that was left on a deleted puzzle can't write to a new one.
pub type Library { pub readonly puzzles: Map<Int, Puzzle> = Map(), next_id: Int = 1 }
  claim @puzzles.size <= max_puzzles
  claim every id, _ in @puzzles { id < @next_id }

pub Library is Json

pub fn Library.new() -> Library { Library {} }

pub fn Library.is_full(self) -> Bool { @puzzles.size >= max_puzzles }

// Returns the new puzzle's id, or none if there's no room.
pub fn Library.add(edit self, puzzle: Puzzle) -> Int? {
  claim (result is none) == (old @puzzles.size == 12)
  claim if result is some(id) {
    not (old @puzzles).has(id) and @puzzles.get(id) == puzzle and only_differ_at(old self, self, id)
  } else {
    identical(self, old self)
  }

  if @is_full() { return none }
  id = copy @next_id
  @puzzles[id] = puzzle
  @next_id += 1
  id
}

// This does nothing if the puzzle has been deleted.
pub fn Library.replace(edit self, id: Int, puzzle: Puzzle) {
  claim only_differ_at(old self, self, id)
  claim if (old @puzzles).has(id) { @puzzles.get(id) == puzzle } else { identical(self, old self) }

  if @puzzles.has(id) { @puzzles[id] = puzzle }
}

pub fn Library.remove(edit self, id: Int) {
  claim not @puzzles.has(id) and only_differ_at(old self, self, id)

  @puzzles.retain((other, _) => other != id)
}

pub fn Library.clear(edit self) { @puzzles.clear() }

spec fn only_differ_at(before: Library, after: Library, id: Int) -> Bool {
  every other: Int {
    other == id or after.puzzles.get(other) == before.puzzles.get(other)
  }
}
