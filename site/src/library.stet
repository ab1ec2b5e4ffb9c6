// A child's list of puzzles. Only this file can change it, and only one puzzle at a time.
import json { Json }
import ./challenge { Challenge, Flaw }
import ./puzzle { Puzzle }

pub const max_puzzles = 12

pub type NotReceived = flawed(Flaw) | full

// No id is ever used twice, so a tab that was left on a deleted puzzle can't write to a new one.
// `deleted` tells such a puzzle from one that was lost when two tabs saved at the same moment.
pub type Library {
  pub readonly puzzles: Map<Int, Puzzle> = Map(),
  next_id: Int = 1,
  deleted: List<Int> = [],
}
  claim @puzzles.size <= max_puzzles
  claim every id, _ in @puzzles { id < @next_id }

pub Library is Json

pub fn Library.new() -> Library { Library {} }

pub fn Library.is_full(self) -> Bool { @puzzles.size >= max_puzzles }

pub fn Library.deletions(self) -> Int { @deleted.size }

// Returns the new puzzle's id, or none if there's no room. It passes over `skip` ids first.
pub fn Library.add(edit self, puzzle: Puzzle, skip: Size = 0) -> Int? {
  claim (result is none) == (old @puzzles.size == 12)
  claim if result is some(id) {
    not (old @puzzles).has(id) and @puzzles.get(id) == puzzle and only_differ_at(old self, self, id)
  } else {
    identical(self, old self)
  }

  if @is_full() { return none }
  id = @next_id + skip
  @puzzles[id] = puzzle
  @next_id = id + 1
  id
}

// Returns the id of the puzzle to open, which is added unless the list has it already.
pub fn Library.receive(edit self, challenge: Challenge, skip: Size = 0) -> Int fails NotReceived {
  spec wanted = challenge.puzzle()
  spec was_known = any _, puzzle in old @puzzles { is_same(puzzle, wanted) }
  claim succeeds == (challenge.flaw() is none and (was_known or old @puzzles.size < 12))
  claim if fails or was_known { identical(self, old self) }
  claim if succeeds {
    @puzzles.get(result) is some(opened)
      and opened.design == challenge.design
      and opened.par() == wanted.par()
      and (was_known or opened == wanted)
  }

  // A link never overwrites anything.
  claim every id, puzzle in old @puzzles { @puzzles.get(id) == puzzle }

  if challenge.flaw() is some(flaw) { fail NotReceived.flawed(flaw) }
  received = challenge.puzzle()
  for id, puzzle in @puzzles {
    if is_same(puzzle, received) { return id }
  }

  @add(received, skip: skip) else fail NotReceived.full
}

// Either may have been renamed. One with another number to match is another challenge.
fn is_same(one: Puzzle, other: Puzzle) -> Bool {
  one.design == other.design and one.par() == other.par()
}

// Whether a puzzle that was once in the list has gone without being deleted.
pub fn Library.has_lost(self, id: Int) -> Bool { not @puzzles.has(id) and not @deleted.has(id) }

// A lost puzzle comes back if there's room, unless it's a friend's that the list has got again.
pub fn Library.put_back(edit self, id: Int, puzzle: Puzzle) {
  spec is_twin = not puzzle.is_maker and any _, other in old @puzzles { is_same(other, puzzle) }
  claim if old @has_lost(id) and old @puzzles.size < 12 and not is_twin {
    @puzzles.get(id) == puzzle
  } else {
    identical(self, old self)
  }

  claim every other_id, other in old @puzzles { @puzzles.get(other_id) == other }
  claim only_differ_at(old self, self, id)

  // What a child has deleted stays deleted.
  claim if (old @deleted).has(id) { identical(self, old self) }

  if not @has_lost(id) or @is_full() { return }
  if not puzzle.is_maker and @puzzles.any((_, other) => is_same(other, puzzle)) { return }
  @puzzles[id] = puzzle
  @next_id = max(@next_id, id + 1)
}

// This does nothing if the puzzle has been deleted.
pub fn Library.replace(edit self, id: Int, puzzle: Puzzle) {
  claim only_differ_at(old self, self, id)
  claim if (old @puzzles).has(id) { @puzzles.get(id) == puzzle } else { identical(self, old self) }

  if @puzzles.has(id) { @puzzles[id] = puzzle }
}

pub fn Library.remove(edit self, id: Int) {
  claim not @puzzles.has(id) and not @has_lost(id) and only_differ_at(old self, self, id)

  @puzzles.retain((other, _) => other != id)
  @deleted.push(id)
}

pub fn Library.clear(edit self) {
  claim @puzzles.size == 0 and every id, _ in old @puzzles { not @has_lost(id) }

  @deleted.extend(@puzzles.keys())
  @puzzles.clear()
}

spec fn only_differ_at(before: Library, after: Library, id: Int) -> Bool {
  every other: Int {
    other == id or after.puzzles.get(other) == before.puzzles.get(other)
  }
}
