// Who is waiting where, and in which ring. The board only has to draw each of these.
import ./rings { Ring, is_in_ring, is_ring }
import ./square { Direction, Square, is_next }
import ./traffic { Traffic }

pub data Wait { key robot: Int, square: Square, wanted: Square, direction: Direction, ring: Ring? }

pub fn find(traffic: Traffic) -> List<Wait> {
  claim every wait in result { is_true_of(wait, traffic) }
  claim result.all_distinct(wait => wait.robot)
  claim every robot, spot in traffic.spots {
    if spot.is_waiting() {
      any wait in result { wait.robot == robot }
    }
  }

  // Every member of a ring is marked as one, and nobody else is.
  claim every robot in 0..traffic.spots.size {
    is_in_ring(traffic, robot)
      == any wait in result { wait.robot == robot and wait.ring is not none }
  }

  jams = rings.find(traffic)
  var found = List<Wait>()
  for robot, spot in traffic.spots {
    invariant every wait in found { is_true_of(wait, traffic) and wait.robot < robot }

    :waiting_for(wanted) = spot.ahead else continue
    direction = spot.square.direction_to(wanted) else panic("a robot waits for a square beside it")
    ring = copy jams.first_where(jam => jam.has(robot))
    found.push(Wait { robot, square: spot.square, wanted, direction, ring })
  }

  found
}

spec fn is_true_of(wait: Wait, traffic: Traffic) -> Bool {
  traffic.spots.get(wait.robot) is some(spot)
    and spot.square == wait.square
    and spot.ahead == :waiting_for(wait.wanted)
    and is_next(wait.square, wait.direction, wait.wanted)
    and if wait.ring is some(ring) {
      is_ring(traffic, ring) and ring.has(wait.robot)
    } else {
      not is_in_ring(traffic, wait.robot)
    }
}
