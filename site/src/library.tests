import ./design { Design }

fn draft(title: Str) -> Puzzle { Puzzle { title, design: Design.solid_wall() } }

test "the list holds twelve, and keeps its order when one is deleted" {
  var library = Library()
  for number in 1..=12 { expect library.add(draft("{number}")) == number }
  expect library.add(draft("13")) is none
  library.remove(2)
  expect library.add(draft("13")) == 13
  expect library.puzzles.values().map(it => it.name()).join(" ") == "1 3 4 5 6 7 8 9 10 11 12 13"
  expect json.try_decode<Library>(json.encode(library)) == library
}

test "a deleted puzzle's id isn't used again, even for a new player" {
  var library = Library()
  expect library.add(draft("first")) == 1
  if each(true, false) { library.remove(1) } else { library.clear() }
  expect library.add(draft("second")) == 2
  library.replace(1, draft("late"))
  expect library.puzzles.values() == [draft("second")]
}
