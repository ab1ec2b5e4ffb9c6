// The rules for a floor that a child is still building: what may be put where, and what has to be
// mended before it can be played.
import ./floor { Floor, Tile, Toy }
import ./reach { can_reach }
import ./routes
import ./square { Square }
import ./storeroom { CutOff, Storeroom, is_all_reachable, is_true_of, leads_on }

pub type BadArrow = takes_way(CutOff) | covers_goal

pub type Fault =
  | no_home(robot: Int)
  | no_shelf(Toy)
  | stray_arrows(List<Square>)
  | out_of_reach(CutOff)

// A shelf or a home that's put down again moves, and leaves wall behind.
pub fn put_tile(floor: Floor, square: Square, tile: Tile) -> Floor fails BadArrow {
  claim if succeeds {
    result.tile(square) == tile and every other: Square {
      other == square
        or result.tile(other)
          == if tile is :shelf(_) | :home(_) and floor.tile(other) == tile {
            :wall
          } else {
            floor.tile(other)
          }
    }
  }

  // Only an arrow is refused, and only if it would cover a shelf or a home, or take a way to one.
  claim fails
    == (tile is :arrow(_)
      and (floor.tile(square) is :shelf(_) | :home(_)
        or not keeps_every_way(floor, floor.with_tile(square, tile))))

  claim if fails BadArrow.takes_way(cut_off) {
    is_lost(cut_off, floor, floor.with_tile(square, tile))
  }

  if tile is :arrow(_) {
    if floor.tile(square).is_goal() { fail BadArrow.covers_goal }
    if find_lost_way(floor, floor.with_tile(square, tile)) is some(cut_off) {
      fail BadArrow.takes_way(cut_off)
    }
  }

  var changed = floor
  if tile.is_goal() {
    earlier = floor.squares_with(tile)
    for done, left in earlier {
      invariant every other: Square {
        changed.tile(other) == if earlier[..done].has(other) { :wall } else { floor.tile(other) }
      }

      changed.tiles[left] = :wall
    }
  }

  changed.with_tile(square, tile)
}

spec fn keeps_every_way(before: Floor, after: Floor) -> Bool {
  every goal: Square {
    every from: Square { not loses_way(before, after, from, goal) }
  }
}

spec fn loses_way(before: Floor, after: Floor, from: Square, goal: Square) -> Bool {
  before.tile(goal) is :shelf(_) | :home(_)
    and can_reach(before, from, goal)
    and not can_reach(after, from, goal)
}

spec fn is_lost(cut_off: CutOff, before: Floor, after: Floor) -> Bool {
  cut_off.stranded.size > 0
    and every from in cut_off.stranded { loses_way(before, after, from, cut_off.goal) }
}

fn find_lost_way(before: Floor, after: Floor) -> CutOff? {
  claim if result is some(cut_off) {
    is_lost(cut_off, before, after)
  } else {
    keeps_every_way(before, after)
  }

  goals = storeroom.goals_of(before)
  for tried, goal in goals {
    invariant every earlier in 0..tried {
      every from: Square { not loses_way(before, after, from, goals[earlier]) }
    }

    kept = routes.distances_to(after, goal)
    stranded = routes.distances_to(before, goal).keys().filter(from => not kept.has(from))
    if not stranded.is_empty() { return CutOff { goal, stranded } }
  }

  none
}

// The storeroom to play in, or else the next thing to mend.
pub fn finish(floor: Floor, orders: [List<Toy>]) -> Storeroom fails Fault {
  claim succeeds == is_playable(floor, orders)
  claim if succeeds { identical(result.floor, floor) }
  claim if fails fault { is_fault_of(fault, floor, orders) }

  for robot in 0..orders.size {
    if floor.find(:home(robot)) is none { fail Fault.no_home(robot) }
  }

  for toys in orders {
    if toys.first_where(toy => floor.find(:shelf(toy)) is none) is some(toy) {
      fail Fault.no_shelf(toy)
    }
  }

  strays = stray_arrows(floor)
  if not strays.is_empty() { fail Fault.stray_arrows(strays) }
  Storeroom.of(floor) catch cut_off { fail Fault.out_of_reach(cut_off) }
}

// The arrows that point at neither an aisle nor a home.
pub fn stray_arrows(floor: Floor) -> List<Square> {
  claim every square: Square { result.has(square) == is_stray(floor, square) }

  floor.tiles.keys().filter(
    square => floor.tile(square) is :arrow(direction)
      and not storeroom.points_somewhere(floor, square, direction)
  )
}

pub spec fn is_stray(floor: Floor, square: Square) -> Bool {
  floor.tile(square) is :arrow(direction) and not leads_on(floor, square, direction)
}

spec fn has_tile(floor: Floor, tile: Tile) -> Bool {
  any square: Square { floor.tile(square) == tile }
}

pub spec fn is_playable(floor: Floor, orders: [List<Toy>]) -> Bool {
  (every robot in 0..orders.size { has_tile(floor, :home(robot)) })
    and (every toys in orders {
      every toy in toys { has_tile(floor, :shelf(toy)) }
    })
    and (every square: Square { not is_stray(floor, square) })
    and is_all_reachable(floor)
}

spec fn is_fault_of(fault: Fault, floor: Floor, orders: [List<Toy>]) -> Bool {
  match fault {
    :no_home(robot) => 0 <= robot < orders.size and not has_tile(floor, :home(robot))
    :no_shelf(toy) => not has_tile(floor, :shelf(toy)) and any toys in orders { toys.has(toy) }
    :stray_arrows(squares) => squares.size > 0
      and every square: Square { squares.has(square) == is_stray(floor, square) }
    :out_of_reach(cut_off) => is_true_of(cut_off, floor)
  }
}
