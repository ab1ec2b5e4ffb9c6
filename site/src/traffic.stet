// Who holds which square. A robot holds the square that it stands on, and has to claim the square
// ahead before it moves. Robots are known by their numbers, which start at 0.
import ./square { Square }

// How a robot stands with the square ahead of it.
pub type Ahead = nothing | claimed(Square) | waiting_for(Square)

pub data Spot { square: Square, ahead: Ahead = :nothing }

pub fn Spot.holds(self, square: Square) -> Bool { @square == square or @ahead == :claimed(square) }

pub fn Spot.is_waiting(self) -> Bool { @ahead is :waiting_for(_) }

pub fn Spot.square_ahead(self) -> Square? {
  if @ahead is :claimed(next) | :waiting_for(next) { next } else { none }
}

// Where the robot will be after the next move.
pub fn Spot.destination(self) -> Square {
  if @ahead is :claimed(next) { next } else { @square }
}

// Only this file can move a robot, so no plan made elsewhere can cause a crash, however bad it is.
pub type Traffic { pub readonly spots: List<Spot> }
  // No square is held by two robots.
  claim every i, a in @spots {
    every j, b in @spots {
      i == j or not (b.holds(a.square) or b.holds(a.destination()))
    }
  }
  claim every spot in @spots {
    if spot.ahead is :claimed(next) | :waiting_for(next) { spot.square.is_beside(next) }
  }

// This is none if two robots would start on one square.
pub fn Traffic.starting_at(squares: [Square]) -> Traffic? {
  claim if result is some(started) { started.spots == squares.map(square => Spot { square }) }

  var traffic = Traffic { spots: [] }
  for square in squares {
    if traffic.holder(square) is not none { return none }
    traffic = Traffic { spots: traffic.spots + [Spot { square }] }
  }

  traffic
}

pub fn Traffic.holder(self, square: Square) -> Int? {
  claim if result is some(robot) { 0 <= robot < @spots.size }
  claim every robot, spot in @spots { spot.holds(square) == (result == robot) }

  @spots.find_where(spot => spot.holds(square))
}

// The robot that this one is waiting for.
pub fn Traffic.blocker(self, robot: Int) -> Int? {
  require 0 <= robot < @spots.size

  :waiting_for(square) = @spots[robot].ahead else return none
  @holder(square)
}

// If the robot is waiting for a square, somebody holds it.
pub spec fn has_cause_to_wait(traffic: Traffic, robot: Int) -> Bool {
  0 <= robot < traffic.spots.size
    and if traffic.spots[robot].ahead is :waiting_for(square) {
      any spot in traffic.spots { spot.holds(square) }
    }
}

// The robot claims the square if nobody else holds it, and otherwise waits for it.
pub fn Traffic.ask(edit self, robot: Int, square: Square) {
  require 0 <= robot < @spots.size and @spots[robot].square.is_beside(square)
  spec is_taken = any other, spot in old @spots { other != robot and spot.holds(square) }
  claim @spots[robot].ahead == if is_taken { :waiting_for(square) } else { :claimed(square) }
  claim changes_only_ahead(old self, self, robot)

  is_free = (@holder(square) else robot) == robot
  @spots[robot].ahead = if is_free { :claimed(square) } else { :waiting_for(square) }
}

// The robot gives up its claim, or stops waiting.
pub fn Traffic.let_go(edit self, robot: Int) {
  require 0 <= robot < @spots.size
  claim @spots[robot].ahead == :nothing
  claim changes_only_ahead(old self, self, robot)

  @spots[robot].ahead = :nothing
}

spec fn changes_only_ahead(before: Traffic, after: Traffic, robot: Int) -> Bool {
  after.spots.size == before.spots.size
    and after.spots[robot].square == before.spots[robot].square
    and every other, spot in before.spots { other == robot or after.spots[other] == spot }
}

// Each robot that has a claim drives onto that square, and gives up the one behind it.
pub fn Traffic.drive(edit self) {
  claim is_safe_move(old self, self)
  claim every robot, before in old @spots {
    @spots[robot] == if before.ahead is :claimed(square) { Spot { square } } else { before }
  }

  @spots =
    @spots.map(spot => if spot.is_waiting() { spot } else { Spot { square: spot.destination() } })
}

// The harm that must never happen, said without a word about claims. Nobody jumps, no two robots
// end up on one square, and nobody ends up where another began, as two that passed through each
// other would.
pub spec fn is_safe_move(before: Traffic, after: Traffic) -> Bool {
  after.spots.size == before.spots.size and every robot, spot in after.spots {
    (spot.square == before.spots[robot].square or spot.square.is_beside(before.spots[robot].square))
      and every other in 0..after.spots.size {
        other == robot
          or (spot.square != after.spots[other].square
            and spot.square != before.spots[other].square)
      }
  }
}

pub spec fn nobody_moved(before: Traffic, after: Traffic) -> Bool {
  after.spots.size == before.spots.size
    and every number, spot in before.spots { after.spots[number].square == spot.square }
}
