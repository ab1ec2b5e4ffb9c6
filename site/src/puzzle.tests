import ./floor { Toy }
import ./helpers { at, corridor, corridor_without_jam, play_out }

fn level_of(puzzle: Puzzle) -> Level { puzzle.level("") else panic("it can't be played") }

fn shift_with(puzzle: Puzzle, passing_places: [Str], orders: [List<Toy>]) -> Shift {
  var storeroom = level_of(puzzle).storeroom()
  for square in passing_places {
    storeroom = storeroom.changed(at(square), :add_passing_place)
  }

  Shift(storeroom, orders)
}

// Plays it from the start with these passing passing_places, and returns the steps that it took.
fn try_passing_places(edit puzzle: Puzzle, passing_places: [Str]) -> Int {
  var shift = shift_with(puzzle, passing_places, puzzle.design.orders)
  puzzle.keep_work(level_of(puzzle), shift.storeroom)
  play_out(edit shift)
  puzzle.record(level_of(puzzle), shift)
  shift.steps
}

fn fixed_corridor(passing_places: [Str]) -> Puzzle {
  var puzzle = Puzzle { title: "Corridor", design: corridor() }
  _ = try_passing_places(edit puzzle, passing_places)
  puzzle
}

test "the maker's smallest fix sets the par and the hint, and the first of a tie stays" {
  var puzzle = fixed_corridor([])
  expect puzzle.par() is none and puzzle.stars == 0 and level_of(puzzle).hint is none
  expect try_passing_places(edit puzzle, ["F2", "F4"]) == 27
    and puzzle.par() == 2
    and puzzle.stars == 3
  expect try_passing_places(edit puzzle, ["F2"]) == 27 and puzzle.par() == 1
  _ = try_passing_places(edit puzzle, each(["F2", "F4"][..], ["F4"][..]))
  expect puzzle.par() == 1 and level_of(puzzle).hint == "The maker's fix changes F2."
}

test "a finish with help, or on surprise orders, isn't the maker's fix" {
  var puzzle = fixed_corridor([])
  var surprise = shift_with(puzzle, ["F2"], [[:ball], [:teddy]])
  play_out(edit surprise)
  puzzle.record(level_of(puzzle), surprise)
  expect surprise.is_finished() and puzzle.fix is none and puzzle.stars == 0

  var helped = shift_with(puzzle, [], puzzle.design.orders)
  play_out(edit helped)
  expect helped.change_floor(helped.storeroom.changed(at("F2"), :add_passing_place))
  play_out(edit helped)
  puzzle.record(level_of(puzzle), helped)
  expect puzzle.fix is none and puzzle.stars == 1
}

test "a friend's stars go by the maker's number, and a better fix of theirs doesn't change it" {
  var easy = Puzzle { ..fixed_corridor(["F2", "F4"]), is_maker: false, stars: 0 }
  _ = try_passing_places(edit easy, ["F4"])
  expect easy.stars == 3 and easy.par() == 2

  var hard = Puzzle { ..fixed_corridor(["F2"]), is_maker: false, stars: 0 }
  _ = try_passing_places(edit hard, ["F2", "F4"])
  expect hard.stars == 2 and hard.par() == 1
}

test "a puzzle that doesn't jam earns nothing, with changes or without" {
  var puzzle = Puzzle { title: "", design: corridor_without_jam() }
  expect try_passing_places(edit puzzle, ["F2"][..each(0, 1)]) == 5
  expect not level_of(puzzle).jams_untouched and puzzle.stars == 0 and puzzle.fix is none
}

test "a shift on a design that has since been edited counts for nothing" {
  var puzzle = fixed_corridor([])
  played = level_of(puzzle)
  var shift = shift_with(puzzle, ["F2"], puzzle.design.orders)
  play_out(edit shift)
  edited = each(corridor().with_order(0, 1, :teddy), corridor().with_tile(at("F4"), :wall))
  puzzle.redesign(edited)
  puzzle.keep_work(played, shift.storeroom)
  puzzle.record(played, shift)
  expect puzzle == Puzzle { title: "Corridor", design: edited }
}

test "a title is cut to 30 characters, however many bytes they take" {
  letter = each("W", "é", "🤖")
  var puzzle = fixed_corridor([])
  puzzle.rename(letter.repeat(each(30, 31, 500)))
  expect puzzle.title == letter.repeat(30)
}
