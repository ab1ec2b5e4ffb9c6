// Plays whole shifts as a child who tries everything would. The proofs would miss a panic, or a
// shift that never stops.
import random
import ./design { Design }
import ./floor { Tile, Toy }
import ./helpers { play_out }
import ./levels
import ./random_floors { random_shift }
import ./rings
import ./shift { Shift }
import ./square { Direction, Square, columns, rows }
import ./storeroom { Change, Storeroom }

fn meddle(edit shift: Shift, edit rng: random.Rng) {
  squares = shift.storeroom.floor.tiles.keys()
  changes: List<Change> = [:add_passing_place, :rub_out, :paint(Direction.all[rng.below(4)])]
  if rng.below(12) == 0 { _ = shift.back_up(rng.below(shift.robots.size)) }
  changed = shift.storeroom.changed(
    squares[rng.below(squares.size)],
    changes[rng.below(3)],
  ) catch _ {
    return
  }

  _ = shift.change_floor(changed)
}

fn expect_good_driving(shift: Shift) {
  floor = shift.storeroom.floor
  for number, spot in shift.traffic.spots {
    activity = shift.robots[number].activity
    expect floor.tile(spot.square).is_open() and floor.tile(spot.destination()).is_open()
    expect spot.is_waiting() == (shift.traffic.blocker(number) is not none)
    if activity == :finished { expect floor.tile(spot.square) == :home(number) }
    if spot.destination().direction_to(spot.square) is some(backward) and activity != :backing_up {
      expect floor.tile(spot.square) != :arrow(backward)
      expect floor.tile(spot.destination()) != :arrow(backward)
    }
  }
}

fn meddle_and_play_out(edit shift: Shift, edit rng: random.Rng) {
  for _ in 0..rng.below(40) {
    for _ in 0..6 {
      meddle(edit shift, edit rng)
      expect_good_driving(shift)
    }

    shift.step()
    expect_good_driving(shift)
  }

  play_out(edit shift)
  expect shift.boxes_delivered() == shift.boxes_ordered()
    or not rings.find(shift.traffic).is_empty()
  expect_it_stops(edit shift)
}

// It's proved that a standstill is a finish or a jam, but not that one comes. Robots might dodge in
// and out of passing places forever, before the first ring or after it.
fn expect_it_stops(edit shift: Shift) {
  while not shift.is_at_standstill() {
    expect shift.steps < 300
    shift.step()
    expect_good_driving(shift)
  }

  stopped = (copy shift.robots, copy shift.traffic)
  for _ in 0..3 { shift.step() }
  expect (shift.robots, shift.traffic) == stopped
}

test "robots keep to the floor and obey the arrows, and never get stuck without a jam" {
  set_time_limit(120s)
  level = levels.all[each(0..levels.all.size)]
  var rng = random.new(each(0..120))
  orders = if rng.below(2) == 0 { level.orders } else { level.surprise_orders(edit rng) }
  var shift = Shift(level.storeroom(), orders)
  meddle_and_play_out(edit shift, edit rng)
}

test "the same goes for made-up floors" {
  set_time_limit(120s)
  var rng = random.new(each(0..400))
  var shift = random_shift(edit rng)
  meddle_and_play_out(edit shift, edit rng)
}

// It wanders away from a level, through edits that leave it playable.
fn random_design(edit rng: random.Rng) -> Design {
  var design = Design.copy_of(levels.all[rng.below(levels.all.size)])
  for _ in 0..60 {
    square = Square { column: rng.below(columns), row: rng.below(rows) }
    (robot, toy) = (rng.below(design.orders.size), Toy.all[rng.below(8)])
    tiles: List<Tile> = [
      :wall,
      :aisle,
      :crates,
      :arrow(Direction.all[rng.below(4)]),
      :shelf(toy),
      :home(rng.below(8)),
    ]
    edited = match rng.below(8) {
      0 => design.with_robots(2 + rng.below(7))
      1 | 2 => design.with_order(robot, min(design.orders[robot].size, rng.below(3)), toy)
      else => design.with_tile(square, tiles[rng.below(tiles.size)]) catch _ { continue }
    }

    if edited.fault() is none { design = edited }
  }

  design
}

test "the same goes for puzzles that the editor can make" {
  set_time_limit(120s)
  var rng = random.new(each(0..60))
  design = random_design(edit rng)
  var shift = Shift(Storeroom.of(design.floor()), design.orders)
  meddle_and_play_out(edit shift, edit rng)
}

test "telling a robot twice to back up is the same as telling it once" {
  var rng = random.new(each(0..100))
  var shift = random_shift(edit rng)
  for _ in 0..20 {
    shift.step()
    number = rng.below(shift.robots.size)
    had_room = shift.back_up(number)
    var told_twice = copy shift
    expect told_twice.back_up(number) == had_room and told_twice == shift
  }
}

test "every level comes to a stop, whichever of its crates are cleared" {
  set_time_limit(120s)
  level = levels.all[each(0..levels.all.size)]
  var floor = level.storeroom().floor
  for square in floor.tiles.keys() {
    if floor.tile(square) == :crates and each(false, true) { floor.tiles[square] = :passing_place }
  }

  var shift = Shift(Storeroom.of(floor), level.orders)
  expect_it_stops(edit shift)
}

test "every level comes to a stop after any one arrow is painted" {
  set_time_limit(120s)
  level = levels.all[each(0..levels.all.size)]
  storeroom = level.storeroom()
  for square in storeroom.floor.tiles.keys() {
    for direction in Direction.all {
      painted = storeroom.changed(square, :paint(direction)) catch _ { continue }
      var shift = Shift(painted, level.orders)
      expect_it_stops(edit shift)
    }
  }
}

test "meddling before the first step leaves just the shift that a replay would begin with" {
  level = levels.all[each(0..levels.all.size)]
  var rng = random.new(each(0..20))
  orders = if rng.below(2) == 0 { level.orders } else { level.surprise_orders(edit rng) }
  var shift = Shift(level.storeroom(), orders)
  for _ in 0..100 {
    meddle(edit shift, edit rng)
    expect shift == Shift(shift.storeroom, orders)
  }
}
