// Why the robots never come to a stop without a jam to show for it. Nothing in this file runs.
import ./conduct { all_behave }
import ./floor { Floor }
import ./giving_way { has_no_idle_wait }
import ./rings { Ring, is_chain, is_ring, is_stuck_behind }
import ./robot { Robot, is_handling_box }
import ./traffic { Traffic, has_cause_to_wait }

// Each robot has finished, is caught in a jam, or is standing aside for one that is.
pub spec fn all_done_or_jammed(traffic: Traffic, robots: [Robot]) -> Bool {
  every number, robot in robots {
    match robot.activity {
      :finished => true
      :giving_way(other) => is_jammed(traffic, other)
      else => is_jammed(traffic, number)
    }
  }
}

// The robot is in a ring, or in a queue behind one.
spec fn is_jammed(traffic: Traffic, robot: Int) -> Bool {
  any queue: List<Int> {
    any ring: Ring { leads_to_ring(traffic, queue, ring) and queue[0] == robot }
  }
}

spec fn leads_to_ring(traffic: Traffic, queue: [Int], ring: [Int]) -> Bool {
  queue.size > 0
    and is_chain(traffic, queue)
    and is_ring(traffic, ring)
    and ring.has(queue[queue.size - 1])
}

// Every robot that's waiting is behind another that's waiting.
spec fn is_gridlocked(traffic: Traffic) -> Bool {
  every robot, spot in traffic.spots {
    if spot.is_waiting() {
      traffic.blocker(robot) is some(other) and traffic.spots[other].is_waiting()
    }
  }
}

// If nobody can move or has a box to handle, each robot that's in another's way is waiting too: one
// that has finished is at home, where nobody else goes, and one that's giving way blocks nobody.
pub proof fn stop_is_jam(floor: Floor, traffic: Traffic, robots: [Robot]) {
  require all_behave(floor, traffic, robots)
  require every number, spot in traffic.spots {
    spot.ahead is not :claimed(_)
      and spot.square_ahead() == robots[number].wanted_square()
      and not is_handling_box(robots[number])
      and has_no_idle_wait(traffic, robots, number)
      and has_cause_to_wait(traffic, number)
  }

  claim all_done_or_jammed(traffic, robots)

  gridlock_is_jam(traffic)
}

proof fn gridlock_is_jam(traffic: Traffic) {
  require is_gridlocked(traffic)
  claim every robot, spot in traffic.spots {
    if spot.is_waiting() { is_jammed(traffic, robot) }
  } by {
    follow_queue(traffic, [robot])
  }
}

// There are only so many robots, so a queue that never ends has to come back on itself.
proof fn follow_queue(traffic: Traffic, queue: [Int]) {
  require is_gridlocked(traffic) and queue.size > 0 and is_chain(traffic, queue)
  require every member in queue {
    0 <= member < traffic.spots.size and traffic.spots[member].is_waiting()
  }

  claim is_jammed(traffic, queue[0])
  decreases max(traffic.spots.size + 1 - queue.size, 0)

  pigeonhole_in_range(queue, member => member, 0, traffic.spots.size)
  if traffic.blocker(queue[queue.size - 1]) is some(next) {
    if queue.find(next) is some(start) {
      circle = queue[start..]

      // A queue that comes back to one of its own robots has closed a ring.
      circle_is_ring(traffic, circle)

      // The queue's far end is the ring, once that's listed from its lowest member.
      prove leads_to_ring(traffic, queue, from_lowest(circle))
    } else {
      follow_queue(traffic, queue + [next])
    }
  }
}

spec fn place_of_lowest(circle: [Int]) -> Int {
  require circle.size > 0
  claim 0 <= result < circle.size and every member in circle { circle[result] <= member }

  last = circle.size - 1
  if last == 0 { return 0 }
  earlier = place_of_lowest(circle[..last])
  if circle[last] < circle[earlier] { last } else { earlier }
}

spec fn from_lowest(circle: [Int]) -> [Int] {
  require circle.size > 0

  circle[place_of_lowest(circle)..] + circle[..place_of_lowest(circle)]
}

proof fn circle_is_ring(traffic: Traffic, circle: [Int]) {
  require circle.size > 0 and is_chain(traffic, circle)
  require is_stuck_behind(traffic, circle[circle.size - 1], circle[0])
  require every member in circle { 0 <= member < traffic.spots.size }
  claim is_ring(traffic, from_lowest(circle))
  claim every member in circle { from_lowest(circle).has(member) }
}
