// Finds the way to a shelf or a dock. A route takes no notice of other robots, which is how they
// get into jams.
import ./floor { Floor }
import ./reach { can_reach, has_ways_into }
import ./square { Direction, Square }

// How many moves it takes to get to `goal`, for each square from which that can be done. The search
// spreads outward from the goal.
pub fn distances_to(floor: Floor, goal: Square) -> Map<Square, Int> {
  claim every from: Square { result.has(from) == can_reach(floor, from, goal) }

  var queue = stops_for(floor, goal)
  var distances = Map.of(queue, stop => (stop, 0))
  proof reach.stops_reach(floor, goal)
  while not queue.is_empty() {
    invariant every square in queue { distances.has(square) }
    invariant every square: Square {
      if distances.has(square) { can_reach(floor, square, goal) }
    }

    invariant every square: Square {
      if floor.is_stop(square, goal) { distances.has(square) }
    }

    invariant every square: Square {
      if distances.has(square) {
        queue.has(square) or has_ways_into(floor, goal, distances, square)
      }
    }

    nearer = queue.remove(0)
    queue.append(spread(floor, goal, edit distances, nearer))
    proof reach.neighbors_reach(floor, nearer, goal)
  }

  proof reach.misses_nothing(floor, distances, goal)
  distances
}

fn stops_for(floor: Floor, goal: Square) -> List<Square> {
  claim every square: Square { result.has(square) == floor.is_stop(square, goal) }

  (goal.neighbors() + [goal]).filter(square => floor.is_stop(square, goal))
}

// Gives a distance to each new square that leads to `nearer`, and returns those squares.
fn spread(
  floor: Floor,
  goal: Square,
  edit distances: Map<Square, Int>,
  nearer: Square,
) -> List<Square> {
  claim every square: Square {
    distances.has(square)
      == ((old distances).has(square) or floor.can_drive_toward(goal, square, nearer))
  }

  claim every square: Square {
    result.has(square) == (distances.has(square) and not (old distances).has(square))
  }

  distance = distances[nearer] + 1
  found = nearer.neighbors()
    .filter(from => floor.can_drive_toward(goal, from, nearer) and not distances.has(from))
  for square in found { distances[square] = distance }
  found
}

// The squares to drive over, not counting `from`. Where several routes are as short as each other,
// a robot keeps straight on if it can, so that a child can guess where it will go.
pub fn shortest(floor: Floor, from: Square, goal: Square) -> List<Square>? {
  distances = distances_to(floor, goal)
  length = try distances.get(from)
  var route = List<Square>(), here = from
  var heading: Direction? = none
  for moves_left in reverse 0..length {
    choices = here.neighbors().filter(
      next => floor.can_drive_toward(goal, here, next) and distances.get(next) == moves_left
    )
    chosen = choices.first_where(next => here.direction_to(next) == heading) else choices[0]
    heading = here.direction_to(chosen)
    route.push(chosen)
    here = chosen
  }

  route
}

pub fn is_allowed(floor: Floor, from: Square, route: [Square]) -> Bool {
  var here = from
  for next in route {
    if not floor.can_drive(here, next) { return false }
    here = next
  }

  true
}
