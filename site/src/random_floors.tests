// Makes up storerooms, since the seven levels leave out many ways for tiles to meet.
import random
import ./floor { Floor, Tile, Toy }
import ./shift { Shift }
import ./square { Direction, Square }
import ./storeroom { Storeroom }

// It's small and crowded, so that robots meet. Some of it may be out of reach.
pub fn random_floor(edit rng: random.Rng, homes: Size, shelves: Size) -> Floor {
  (width, height) = (4 + rng.below(4), 3 + rng.below(3))
  var tiles = Map<Square, Tile>()
  for row in 0..height {
    for column in 0..width { tiles[Square { column, row }] = random_tile(edit rng) }
  }

  for number, square in rng.sample(tiles.keys(), homes + shelves) {
    tiles[square] = if number < homes { :home(number) } else { :shelf(Toy.all[number - homes]) }
  }

  Floor { tiles }
}

fn random_tile(edit rng: random.Rng) -> Tile {
  match rng.below(12) {
    0 => :wall
    1 => :crates
    2 | 3 => :passing_place
    4 | 5 => :arrow(Direction.all[rng.below(4)])
    else => :aisle
  }
}

// From one to eight robots, with up to two orders each.
pub fn random_shift(edit rng: random.Rng) -> Shift {
  (robots, shelves) = (1 + rng.below(8), 1 + rng.below(3))
  var orders = List.filled(robots, List<Toy>())
  for edit toys in orders {
    for _ in 0..min(rng.below(6), 2) { toys.push(Toy.all[rng.below(shelves)]) }
  }

  loop {
    storeroom = Storeroom.of(random_floor(edit rng, robots, shelves)) catch _ { continue }
    return Shift(storeroom, orders)
  }
}
