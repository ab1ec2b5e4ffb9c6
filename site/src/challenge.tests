import random
import ./floor { Tile }
import ./helpers { at, corridor, corridor_challenge, corridor_without_jam, fixes, play_out }
import ./levels
import ./square { Direction, columns, rows }

fn with_fix(changes: [(Str, Tile)]) -> Challenge {
  var floor = corridor().floor()
  for (square, tile) in changes { floor.tiles[at(square)] = tile }
  Challenge { ..corridor_challenge([]), fix: sketch.write(floor) }
}

test "a puzzle has to be playable, to jam and to have a fix" {
  fair = corridor_challenge(["F2"])
  expect fair.flaw() is none
  expect Challenge { ..fair, design: corridor().with_robots(3) }.flaw() == :unplayable
  expect Challenge { ..fair, design: corridor().with_tile(at("E3"), :wall) }.flaw() == :unplayable
  expect Challenge { ..fair, design: corridor_without_jam() }.flaw() == :no_jam
  expect Challenge { ..fair, fix: none }.flaw() == :no_fix
  expect Challenge { ..fair, fix: each("", "?", (fair.fix else "") + "\n\n") }.flaw() == :no_fix
  expect corridor_challenge([]).flaw() == :no_fix
}

test "a fix is refused if it has anything that a player couldn't make, though it would finish" {
  (square, tile) = each(
    ("E2", Tile.passing_place),
    ("E2", Tile.aisle),
    ("F4", Tile.wall),
    ("F4", Tile.aisle),
    ("C3", Tile.arrow(:up)),
    ("C3", Tile.arrow(:left)),
    ("A1", Tile.crates),
    ("C2", Tile.shelf(:duck)),
  )
  expect with_fix([("F2", :passing_place), (square, tile)]).flaw() == :no_fix
}

test "every level's own fix makes a fair challenge, with the level's par" {
  number = each(0..levels.all.size)
  level = levels.all[number]
  var storeroom = level.storeroom()
  for (square, change) in fixes[number] { storeroom = storeroom.changed(at(square), change) }
  made = Challenge { title: "", design: Design.copy_of(level), fix: sketch.write(storeroom.floor) }
  expect made.flaw() is none and made.puzzle().par() == level.par
}

// Rubbing out first matters, since an old arrow and a new one may not go together.
fn make_by_hand(start: Storeroom, fixed: Floor) -> Storeroom {
  var storeroom = start
  squares = start.floor.differences(fixed)
  for square in squares {
    if start.floor.tile(square) is :arrow(_) { storeroom = storeroom.changed(square, :rub_out) }
  }

  for square in squares {
    match fixed.tile(square) {
      :arrow(direction) => storeroom = storeroom.changed(square, :paint(direction))
      :passing_place => storeroom = storeroom.changed(square, :add_passing_place)
      else => {}
    }
  }

  storeroom
}

test "whatever fix is accepted, a player can make it with the tools, for three stars" {
  set_time_limit(120s)
  number = each(0..levels.all.size)
  level = levels.all[number]
  var rng = random.new(u64(number)), floor = level.storeroom().floor, accepted = 0
  for (square, change) in fixes[number] {
    floor = Storeroom.of(floor).changed(at(square), change).floor
  }

  // This wanders from one accepted fix to the next, changing several squares at a time.
  for _ in 0..150 {
    var tried = copy floor
    for _ in 0..=rng.below(4) {
      square = Square { column: rng.below(columns), row: rng.below(rows) }
      tiles: List<Tile> = [:passing_place, :aisle, :arrow(Direction.all[rng.below(4)])]
      tried.tiles[square] = match tried.tile(square) {
        _ if rng.below(9) == 0 => tiles[rng.below(3)]
        :aisle | :arrow(_) => tiles[1 + rng.below(2)]
        :crates => :passing_place
        else => continue
      }
    }

    made = Challenge { title: "", design: Design.copy_of(level), fix: sketch.write(tried) }
    if made.flaw() is not none { continue }
    var puzzle = made.puzzle()
    played = puzzle.level("") else panic("it can't be played")
    var shift = Shift(make_by_hand(played.storeroom(), tried), played.orders)
    play_out(edit shift)
    puzzle.record(played, shift)
    expect puzzle.stars == 3 and played.changes_in(shift.storeroom) == played.par
    if tried != floor { accepted += 1 }
    floor = tried
  }

  expect accepted >= 3
}
