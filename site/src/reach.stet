// What it means for a shelf or a home to be reachable, and the lemmas that tie the search in
// routes.stet to that meaning. Nothing in this file runs.
import ./floor { Floor }
import ./square { Square, columns, rows }

spec data Moves { count: Int }

// A robot on `from` can get to `goal` in some number of moves that obey the arrows.
pub spec fn can_reach(floor: Floor, from: Square, goal: Square) -> Bool {
  any moves: Moves { can_reach_within(floor, from, goal, moves) }
}

spec fn can_reach_within(floor: Floor, from: Square, goal: Square, moves: Moves) -> Bool {
  decreases max(moves.count, 0)

  if floor.is_stop(from, goal) { return true }
  moves.count > 0 and any next: Square {
    floor.can_drive_toward(goal, from, next)
      and can_reach_within(floor, next, goal, Moves { count: moves.count - 1 })
  }
}

// Where a robot that sets off from `from` is, after that many moves of its route.
pub spec fn along(from: Square, route: [Square], moves: Int) -> Square {
  require 0 <= moves <= route.size

  if moves == 0 { from } else { route[moves - 1] }
}

// Every move is lawful, and the last one ends the trip.
pub spec fn is_route(floor: Floor, from: Square, goal: Square, route: [Square]) -> Bool {
  floor.is_stop(along(from, route, route.size), goal) and every moves, next in route {
    floor.can_drive_toward(goal, along(from, route, moves), next)
  }
}

// One move onto `to` never saves more than one move.
pub spec fn has_no_shortcut_into(
  floor: Floor,
  goal: Square,
  distances: Map<Square, Int>,
  to: Square,
) -> Bool {
  distances.has(to) and every from: Square {
    if floor.can_drive_toward(goal, from, to) {
      distances.has(from) and distances[from] <= distances[to] + 1
    }
  }
}

// The square is a stop, or one move from a square that's nearer.
pub spec fn has_way_on(
  floor: Floor,
  goal: Square,
  distances: Map<Square, Int>,
  from: Square,
) -> Bool {
  distances.get(from) is some(distance)
    and (distance == 0 or any next: Square {
      floor.can_drive_toward(goal, from, next)
        and distances.has(next)
        and distances[next] == distance - 1
    })
}

pub proof fn fits_in_room(found: Map<Square, Int>) {
  claim found.size <= rows * columns

  pigeonhole_in_range(
    found.keys(),
    square => square.row * columns + square.column,
    0,
    rows * columns,
  )
}

pub spec fn are_least(floor: Floor, goal: Square, distances: Map<Square, Int>) -> Bool {
  every square: Square {
    (distances.get(square) == 0) == floor.is_stop(square, goal)
      and if distances.has(square) {
        distances[square] >= 0 and has_no_shortcut_into(floor, goal, distances, square)
      }
  }
}

pub proof fn no_route_is_shorter(
  floor: Floor,
  goal: Square,
  distances: Map<Square, Int>,
  from: Square,
  route: [Square],
) {
  require are_least(floor, goal, distances) and is_route(floor, from, goal, route)
  claim distances.has(from) and distances[from] <= route.size
  decreases route.size

  if route.size > 0 {
    no_route_is_shorter(floor, goal, distances, route[0], route[1..])
  }
}

// A search has found every square from which a robot can drive straight onto `to`.
pub spec fn has_ways_into(floor: Floor, goal: Square, found: Map<Square, Int>, to: Square) -> Bool {
  every from: Square {
    if floor.can_drive_toward(goal, from, to) { found.has(from) }
  }
}

pub proof fn stops_reach(floor: Floor, goal: Square) {
  claim every stop: Square {
    if floor.is_stop(stop, goal) { can_reach(floor, stop, goal) }
  }
}

pub proof fn neighbors_reach(floor: Floor, next: Square, goal: Square) {
  require can_reach(floor, next, goal)
  claim every from: Square {
    if floor.can_drive_toward(goal, from, next) { can_reach(floor, from, goal) }
  } by {
    prove every moves: Moves {
      if can_reach_within(floor, next, goal, moves) { can_reach(floor, from, goal) }
    } by {
      prove can_reach_within(floor, from, goal, Moves { count: max(moves.count, 0) + 1 })
    }
  }
}

// A search that has found the stops, and can spread no further, has found all that reach the goal.
pub proof fn misses_nothing(floor: Floor, found: Map<Square, Int>, goal: Square) {
  require is_finished(floor, found, goal)
  claim every from: Square {
    if can_reach(floor, from, goal) { found.has(from) }
  }

  prove every moves: Moves {
    every from: Square {
      if can_reach_within(floor, from, goal, moves) { found.has(from) }
    }
  } by {
    misses_nothing_within(floor, found, goal, moves)
  }
}

spec fn is_finished(floor: Floor, found: Map<Square, Int>, goal: Square) -> Bool {
  every square: Square {
    if found.has(square) {
      has_ways_into(floor, goal, found, square)
    } else {
      not floor.is_stop(square, goal)
    }
  }
}

proof fn misses_nothing_within(floor: Floor, found: Map<Square, Int>, goal: Square, moves: Moves) {
  require is_finished(floor, found, goal)
  claim every from: Square {
    if can_reach_within(floor, from, goal, moves) { found.has(from) }
  }

  decreases max(moves.count, 0)

  if moves.count > 0 {
    misses_nothing_within(floor, found, goal, Moves { count: moves.count - 1 })
  }
}
