// Finds the way to a shelf or a home. A route takes no notice of other robots, which is how they
// get into jams.
import ./floor { Floor }
import ./reach {
  along, are_least, can_reach, has_no_shortcut_into, has_way_on, has_ways_into, is_route,
}
import ./square { Direction, Square, columns, rows }

// How many moves it takes to get to `goal`, for each square from which that can be done. The search
// spreads outward from the goal.
pub fn distances_to(floor: Floor, goal: Square) -> Map<Square, Int> {
  claim every from: Square { result.has(from) == can_reach(floor, from, goal) }
  claim are_least(floor, goal, result)
  claim every from: Square {
    if result.has(from) { has_way_on(floor, goal, result, from) }
  }

  claim never panics
  claim terminates

  var queue = stops_for(floor, goal)
  var distances = Map.of(queue, stop => (stop, 0))
  proof reach.stops_reach(floor, goal)
  while not queue.is_empty() {
    invariant every square in queue { distances.has(square) }
    invariant every square: Square {
      if distances.has(square) { can_reach(floor, square, goal) }
    }

    invariant every square: Square {
      if floor.is_stop(square, goal) { distances.has(square) }
    }

    invariant every square: Square {
      if distances.has(square) {
        queue.has(square) or has_ways_into(floor, goal, distances, square)
      }
    }

    invariant every square: Square {
      if distances.has(square) {
        distances[square] >= 0 and (distances[square] == 0) == floor.is_stop(square, goal)
      }
    }

    invariant every square: Square {
      if distances.has(square) {
        queue.has(square) or has_no_shortcut_into(floor, goal, distances, square)
      }
    }

    // The nearest squares are taken first.
    invariant every later in 0..queue.size {
      every earlier in 0..later { distances[queue[earlier]] <= distances[queue[later]] }
    }

    invariant every square: Square {
      if distances.has(square) {
        every waiting in queue { distances[square] <= distances[waiting] + 1 }
      }
    }

    invariant every square: Square {
      if distances.has(square) {
        distances[square] < distances.size and has_way_on(floor, goal, distances, square)
      }
    }

    decreases (max(rows * columns - distances.size, 0), queue.size)

    nearer = queue.remove(0)
    queue.append(spread(floor, goal, edit distances, nearer))
    proof reach.neighbors_reach(floor, nearer, goal)
    proof reach.fits_in_room(distances)
  }

  proof reach.misses_nothing(floor, distances, goal)
  distances
}

fn stops_for(floor: Floor, goal: Square) -> List<Square> {
  claim every square: Square { result.has(square) == floor.is_stop(square, goal) }

  (goal.neighbors() + [goal]).filter(square => floor.is_stop(square, goal))
}

// Gives a distance to each new square that leads to `nearer`, and returns those squares.
fn spread(
  floor: Floor,
  goal: Square,
  edit distances: Map<Square, Int>,
  nearer: Square,
) -> List<Square> {
  proved require distances.has(nearer) and distances[nearer] < distances.size
  claim never panics
  claim every square: Square {
    distances.has(square)
      == ((old distances).has(square) or floor.can_drive_toward(goal, square, nearer))
  }

  claim every square: Square {
    result.has(square) == (distances.has(square) and not (old distances).has(square))
  }

  claim every square: Square {
    if (old distances).has(square) {
      distances.get(square) == (old distances).get(square)
    } else if distances.has(square) {
      distances[square] == (old distances)[nearer] + 1
    }
  }

  claim if result.is_empty() {
    distances.size == old distances.size
  } else {
    distances.size > old distances.size
  }

  distance = distances[nearer] + 1
  found = nearer.neighbors()
    .filter(from => floor.can_drive_toward(goal, from, nearer) and not distances.has(from))
  for square in found { distances[square] = distance }
  found
}

// The squares to drive over, not counting `from`. Where several routes are as short as each other,
// a robot keeps straight on if it can, so that a child can guess where it will go.
pub fn shortest(floor: Floor, from: Square, goal: Square) -> List<Square>? {
  claim never panics
  claim terminates
  claim (result is not none) == can_reach(floor, from, goal)
  claim if result is some(route) { is_route(floor, from, goal, route) }
  claim every other: List<Square> {
    if is_route(floor, from, goal, other) { result is some(route) and route.size <= other.size }
  }

  distances = distances_to(floor, goal)
  prove every other: List<Square> {
    if is_route(floor, from, goal, other) { distances.has(from) and distances[from] <= other.size }
  } by {
    reach.no_route_is_shorter(floor, goal, distances, from, other)
  }

  length = try distances.get(from)
  var route = List<Square>(), here = from
  var heading: Direction? = none
  for moves_left in reverse 0..length {
    invariant route.size == length - moves_left and distances.get(here) == moves_left
    invariant here == along(from, route, route.size)
    invariant every moves, next in route {
      floor.can_drive_toward(goal, along(from, route, moves), next)
    }

    prove has_way_on(floor, goal, distances, here)
    choices = here.neighbors().filter(
      next => floor.can_drive_toward(goal, here, next) and distances.get(next) == moves_left
    )
    prove every next: Square {
      if floor.can_drive_toward(goal, here, next) and distances.get(next) == moves_left {
        choices.has(next)
      }
    }

    prove choices.size > 0
    chosen = choices.first_where(next => here.direction_to(next) == heading) else choices[0]
    heading = here.direction_to(chosen)
    route.push(chosen)
    here = chosen
  }

  route
}

pub fn is_allowed(floor: Floor, from: Square, route: [Square]) -> Bool {
  claim result == every moves, next in route { floor.can_drive(along(from, route, moves), next) }

  var here = from
  for done, next in route {
    invariant here == along(from, route, done)

    if not floor.can_drive(here, next) { return false }
    here = next
  }

  true
}
