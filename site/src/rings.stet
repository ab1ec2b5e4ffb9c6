// Finds the jams. A jam is a ring of robots in which each waits for the next, and the last waits
// for the first. A robot that's only queuing behind a ring isn't part of it.
import ./traffic { Traffic }

// The robots' numbers, in the order in which they wait, starting with the lowest.
pub type Ring = List<Int>

// Each member is waiting for the very square that the next one is standing on.
pub spec fn is_ring(traffic: Traffic, ring: [Int]) -> Bool {
  ring.size >= 2
    and (every member in ring { 0 <= ring[0] <= member < traffic.spots.size })
    and is_chain(traffic, ring)
    and is_stuck_behind(traffic, ring[ring.size - 1], ring[0])
}

pub spec fn is_in_ring(traffic: Traffic, robot: Int) -> Bool {
  any ring: Ring { is_ring(traffic, ring) and ring.has(robot) }
}

pub spec fn is_chain(traffic: Traffic, chain: [Int]) -> Bool {
  every later in 1..chain.size {
    is_stuck_behind(traffic, chain[later - 1], chain[later])
      and every earlier in 0..later { chain[earlier] != chain[later] }
  }
}

pub spec fn is_stuck_behind(traffic: Traffic, robot: Int, other: Int) -> Bool {
  0 <= robot < traffic.spots.size
    and 0 <= other < traffic.spots.size
    and traffic.spots[robot].ahead == :waiting_for(traffic.spots[other].square)
}

pub proof fn members_wait_for_waiters(traffic: Traffic, ring: [Int]) {
  require is_ring(traffic, ring)
  claim every member in ring {
    traffic.spots[member].is_waiting()
      and traffic.blocker(member) is some(next)
      and traffic.spots[next].is_waiting()
  }
}

pub fn find(traffic: Traffic) -> List<Ring> {
  // Every ring that's found is real and whole, and no real ring is missed.
  claim every ring: Ring { result.has(ring) == is_ring(traffic, ring) }

  var found = List<Ring>()
  for first in 0..traffic.spots.size {
    invariant every ring: Ring {
      found.has(ring) == (is_ring(traffic, ring) and ring[0] < first)
    }

    if ring_from(traffic, first) is some(ring) { found.push(ring) }
  }

  found
}

// Follows the waiting from one robot to the next, to see whether it comes back round.
fn ring_from(traffic: Traffic, first: Int) -> Ring? {
  require 0 <= first < traffic.spots.size
  claim if result is some(ring) { is_ring(traffic, ring) and ring[0] == first }
  claim every ring: Ring {
    if is_ring(traffic, ring) and ring[0] == first { result == ring }
  }

  var chain: List<Int> = [first]
  loop {
    invariant chain.size > 0 and chain[0] == first and is_chain(traffic, chain)
    invariant every member in chain { first <= member < traffic.spots.size }
    invariant every ring: Ring {
      if is_ring(traffic, ring) and ring[0] == first {
        chain.size <= ring.size and every index, member in chain { ring[index] == member }
      }
    }

    next = try traffic.blocker(chain[chain.size - 1])
    if next == first { return chain }
    if next < first or chain.has(next) or not traffic.spots[next].is_waiting() { return none }
    chain.push(next)
  }
}
