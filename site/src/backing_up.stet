// Where a robot goes when a child tells it to back up.
import ./conduct { keeps_to_floor, may_stand_on }
import ./floor { Floor }
import ./giving_way
import ./robot { Robot }
import ./square { Square }
import ./traffic { Traffic }

// The way to the nearest square where this robot is clear of all who want to get past it. It may
// reverse against an arrow, but it can't go forward or through another robot.
pub fn way_out(floor: Floor, traffic: Traffic, robots: [Robot], number: Int) -> List<Square>? {
  require 0 <= number < traffic.spots.size
  claim if result is some(way) and may_stand_on(floor, number, traffic.spots[number].square) {
    keeps_to_floor(floor, number, traffic.spots[number].square, way)
  }

  here = traffic.spots[number].square
  passing = robots.filter(other => other.number != number and other.route.has(here))
  var seen = Set.of([here, robots[number].route.first() else here])
  var ways = Deque<List<Square>>()
  ways.push_back([])
  while ways.pop_front() is some(way) {
    invariant if may_stand_on(floor, number, here) {
      every tried in ways { keeps_to_floor(floor, number, here, tried) }
    }

    for next in (way.last() else here).neighbors() {
      if seen.has(next) or not can_back_onto(floor, traffic, robots, number, next) { continue }
      if not passing.any(other => other.route.has(next)) { return way + [next] }
      seen.add(next)
      ways.push_back(way + [next])
    }
  }

  none
}

fn can_back_onto(
  floor: Floor,
  traffic: Traffic,
  robots: [Robot],
  number: Int,
  square: Square,
) -> Bool {
  match floor.tile(square) {
    :aisle | :arrow(_) => traffic.holder(square) is none
    :passing_place => not giving_way.is_in_use(traffic, robots, square)
    :home(owner) => owner == number
    :wall | :crates | :shelf(_) => false
  }
}
