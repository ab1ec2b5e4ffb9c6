// A floor on which nothing is out of reach, and the changes that a child can make to it.
import ./floor { Floor, Tile, is_solid }
import ./reach { can_reach }
import ./routes
import ./square { Direction, Square, is_next }

pub type Change = paint(Direction) | add_passing_place | rub_out

// A robot on any of the `stranded` squares could never get to the shelf or the home at `goal`.
pub data CutOff { goal: Square, stranded: List<Square> }

pub type BadChange =
  | cuts_off(CutOff)
  | not_an_aisle
  | points_nowhere
  | not_crates
  | nothing_to_rub_out

// Only this file can make a Storeroom, so no handler can put a shelf out of reach.
pub type Storeroom { pub readonly floor: Floor }
  claim is_all_reachable(@floor)

// From every square that a robot can stand on, it can get to every shelf and every home.
pub spec fn is_all_reachable(floor: Floor) -> Bool {
  every goal: Square {
    every from: Square { not is_stranded(floor, from, goal) }
  }
}

spec fn is_stranded(floor: Floor, from: Square, goal: Square) -> Bool {
  floor.tile(goal) is :shelf(_) | :home(_)
    and not is_solid(floor.tile(from))
    and not can_reach(floor, from, goal)
}

pub spec fn is_true_of(cut_off: CutOff, floor: Floor) -> Bool {
  cut_off.stranded.size > 0
    and every from in cut_off.stranded { is_stranded(floor, from, cut_off.goal) }
}

// An arrow here would lie on an aisle, and point at more aisle or at a home.
spec fn is_along_aisle(floor: Floor, square: Square, direction: Direction) -> Bool {
  floor.tile(square) is :aisle | :arrow(_) and leads_on(floor, square, direction)
}

pub spec fn leads_on(floor: Floor, square: Square, direction: Direction) -> Bool {
  any ahead: Square {
    is_next(square, direction, ahead)
      and not is_solid(floor.tile(ahead))
      and floor.tile(ahead) != :passing_place
  }
}

pub fn Storeroom.of(floor: Floor) -> Storeroom fails CutOff {
  claim succeeds == is_all_reachable(floor)
  claim if succeeds { identical(result.floor, floor) }
  claim if fails cut_off { is_true_of(cut_off, floor) }

  if find_cut_off(floor) is some(cut_off) { fail cut_off }
  Storeroom { floor }
}

pub fn Storeroom.changed(self, square: Square, change: Change) -> Storeroom fails BadChange {
  // An arrow along an aisle is refused exactly when it would put something out of reach.
  claim if change is :paint(direction) and is_along_aisle(@floor, square, direction) {
    if is_all_reachable(@floor.with_tile(square, :arrow(direction))) {
      succeeds
    } else {
      fails BadChange.cuts_off(_)
    }
  }

  // Any other arrow is refused.
  claim if change is :paint(direction) and not is_along_aisle(@floor, square, direction) {
    if @floor.tile(square) is :aisle | :arrow(_) {
      fails BadChange.points_nowhere
    } else {
      fails BadChange.not_an_aisle
    }
  }

  // The reason that's given for a refused arrow is true.
  claim if change is :paint(direction) and fails BadChange.cuts_off(cut_off) {
    is_true_of(cut_off, @floor.with_tile(square, :arrow(direction)))
  }

  claim if change is :paint(direction) and succeeds {
    result.floor.tile(square) == :arrow(direction)
  }

  // No tool makes or removes a wall, a shelf, a home or an aisle.
  claim if succeeds {
    match (change, @floor.tile(square)) {
      (:paint(_), :aisle | :arrow(_)) => true
      (:add_passing_place, :crates | :passing_place) => result.floor.tile(square) == :passing_place
      (:rub_out, :arrow(_)) => result.floor.tile(square) == :aisle
      (:rub_out, :passing_place) => result.floor.tile(square) == :crates
      else => false
    }
  }

  claim if succeeds {
    every other: Square {
      other == square or result.floor.tile(other) == @floor.tile(other)
    }
  }

  tile = new_tile(@floor, square, change)
  Storeroom.of(@floor.with_tile(square, tile)) catch cut_off { fail BadChange.cuts_off(cut_off) }
}

fn new_tile(floor: Floor, square: Square, change: Change) -> Tile fails BadChange {
  match (change, floor.tile(square)) {
    (:paint(direction), :aisle | :arrow(_)) => {
      if not points_somewhere(floor, square, direction) { fail BadChange.points_nowhere }
      :arrow(direction)
    }
    (:paint(_), _) => fail BadChange.not_an_aisle
    (:add_passing_place, :crates | :passing_place) => :passing_place
    (:add_passing_place, _) => fail BadChange.not_crates
    (:rub_out, :arrow(_)) => :aisle
    (:rub_out, :passing_place) => :crates
    (:rub_out, _) => fail BadChange.nothing_to_rub_out
  }
}

pub fn points_somewhere(floor: Floor, square: Square, direction: Direction) -> Bool {
  claim result == leads_on(floor, square, direction)

  ahead = square.next(direction) else return false
  floor.tile(ahead) is :aisle | :arrow(_) | :home(_)
}

fn find_cut_off(floor: Floor) -> CutOff? {
  claim if result is some(cut_off) { is_true_of(cut_off, floor) } else { is_all_reachable(floor) }

  goals = goals_of(floor)
  for tried, goal in goals {
    invariant every earlier in 0..tried {
      every from: Square { not is_stranded(floor, from, goals[earlier]) }
    }

    stranded = stranded_from(floor, goal)
    if not stranded.is_empty() { return CutOff { goal, stranded } }
  }

  none
}

// A shelf makes a clearer reason than a home does, so the shelves come first.
pub fn goals_of(floor: Floor) -> List<Square> {
  claim every square: Square {
    result.has(square) == (floor.tile(square) is :shelf(_) | :home(_))
  }

  squares = floor.tiles.keys()
  shelves = squares.filter(square => floor.tile(square) is :shelf(_))
  homes = squares.filter(square => floor.tile(square) is :home(_))
  shelves + homes
}

fn stranded_from(floor: Floor, goal: Square) -> List<Square> {
  require floor.tile(goal).is_goal()
  claim every from: Square { result.has(from) == is_stranded(floor, from, goal) }

  distances = routes.distances_to(floor, goal)
  floor.tiles.keys().filter(from => floor.tile(from).is_open() and not distances.has(from))
}
