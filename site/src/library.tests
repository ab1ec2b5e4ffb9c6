import ./design { Design }
import ./helpers { corridor, corridor_challenge }

fn draft(title: Str) -> Puzzle { Puzzle { title, design: Design.solid_wall() } }

test "the list holds twelve, and keeps its order when one is deleted" {
  var library = Library()
  for number in 1..=12 { expect library.add(draft("{number}")) == number }
  expect library.add(draft("13")) is none
  library.remove(2)
  expect library.add(draft("13")) == 13
  expect library.puzzles.values().map(it => it.name()).join(" ") == "1 3 4 5 6 7 8 9 10 11 12 13"
  expect json.try_decode<Library>(json.encode(library)) == library
}

test "a deleted puzzle's id isn't used again, even for a new player" {
  var library = Library()
  expect library.add(draft("first")) == 1
  if each(true, false) { library.remove(1) } else { library.clear() }
  expect library.add(draft("second")) == 2
  library.replace(1, draft("late"))
  expect library.puzzles.values() == [draft("second")]
}

test "a puzzle that's received again is opened with its work, even renamed or in a full list" {
  var library = Library()
  expect library.receive(corridor_challenge(["F2"])) == 1
  library.replace(1, Puzzle { ..library.puzzles[1], title: "Mine", stars: 2 })
  for _ in 0..11 { _ = library.add(draft("")) }
  before = copy library
  expect library.receive(corridor_challenge([each("F2", "F4")])) == 1 and library == before
  expect library.receive(corridor_challenge(["F2", "F4"])) fails NotReceived.full
  expect library.receive(corridor_challenge([])) fails NotReceived.flawed(:no_fix)
  expect library == before
}

test "the same floor with another number to match, or with none yet, is another puzzle" {
  var library = Library()
  _ = library.add(Puzzle { title: "Corridor", design: corridor() })
  expect library.receive(corridor_challenge(["F2", "F4"])) == 2
  expect library.receive(corridor_challenge(["F2"])) == 3
  expect library.puzzles.values().map(it => it.par() else 0) == [0, 2, 1]
}
