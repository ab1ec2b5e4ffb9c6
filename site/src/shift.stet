// A shift is one run through the orders, a step at a time. Nothing in it is random, so the same
// storeroom and the same orders always play out in the same way.
import ./backing_up
import ./conduct { all_behave, behaves, is_on_errand, keeps_to_floor, may_stand_on }
import ./floor { Floor, Toy, has_same_goals, is_against_arrow, is_solid }
import ./giving_way { has_no_idle_wait, only_plans_change }
import ./rings { Ring, is_ring }
import ./robot { Robot, has_worked_on_the_spot, is_handling_box }
import ./square { Square }
import ./standstill { all_done_or_jammed }
import ./storeroom { Storeroom }
import ./traffic { Traffic, has_cause_to_wait, is_safe_move }

pub type Shift {
  pub readonly storeroom: Storeroom,
  pub readonly robots: List<Robot>,
  pub readonly traffic: Traffic,
  pub readonly steps: Int = 0,
  // Whether someone stepped in after the start, so that this isn't a fair test of the storeroom.
  pub readonly was_helped: Bool = false,
}
  claim @steps >= 0
  // Until the first step, only the floor and the orders count, and not how the floor came to be.
  claim if @steps == 0 {
    @robots == starting_robots(@storeroom.floor, @robots.map(robot => robot.orders))
      and @traffic == starting_traffic(@storeroom.floor, @robots.size)
      and not @was_helped
  }
  // No robot is ever in a wall, crates, a shelf or another's home.
  claim every number, spot in @traffic.spots { may_stand_on(@storeroom.floor, number, spot.square) }
  // Each has a lawful route, and only asks for the next square on it.
  claim all_behave(@storeroom.floor, @traffic, @robots)
  claim every number, spot in @traffic.spots {
    spot.square_ahead() == if @steps == 0 { none } else { @robots[number].wanted_square() }
  }
  // Nobody waits for an empty square.
  claim every number in 0..@traffic.spots.size { has_cause_to_wait(@traffic, number) }

// However two shifts were made, they start alike if they have the same storeroom and orders.
pub proof fn start_alike(one: Shift, other: Shift) {
  require one.steps == 0 and other.steps == 0
  require identical(one.storeroom, other.storeroom) and one.orders() == other.orders()
  claim identical(one, other)
}

// `orders` has a list for each robot.
pub fn Shift.new(storeroom: Storeroom, orders: [List<Toy>]) -> Shift {
  traffic = starting_traffic(storeroom.floor, orders.size)
  Shift { storeroom, robots: starting_robots(storeroom.floor, orders), traffic }
}

fn starting_traffic(floor: Floor, robot_count: Size) -> Traffic {
  claim result.spots.size == robot_count
  claim every number, spot in result.spots {
    spot.ahead == :nothing and floor.find(:dock(number)) == spot.square
  }

  docks = List.filled_by(robot_count, number => dock_of(floor, number))
  Traffic.starting_at(docks) else panic("two robots share a dock")
}

fn starting_robots(floor: Floor, orders: [List<Toy>]) -> List<Robot> {
  claim result.size == orders.size
  claim every number, robot in result {
    robot.number == number
      and robot.orders == orders[number]
      and floor.find(:dock(number)) is some(dock)
      and behaves(floor, dock, robot)
  }

  List.filled_by(orders.size, number => {
    var robot = Robot { number, orders: orders[number] }
    robot.set_off(floor, dock_of(floor, number))
    robot
  })
}

fn dock_of(floor: Floor, number: Int) -> Square {
  floor.find(:dock(number)) else panic("a robot has no dock")
}

pub fn Shift.orders(self) -> List<List<Toy>> { @robots.map(robot => robot.orders) }

pub fn Shift.boxes_ordered(self) -> Int { @robots.sum(robot => robot.orders.size) }

pub fn Shift.boxes_delivered(self) -> Int { @robots.sum(robot => robot.delivered) }

pub fn Shift.is_finished(self) -> Bool {
  claim result == every robot in @robots { robot.delivered == robot.orders.size }
  claim if result {
    every number, spot in @traffic.spots { @storeroom.floor.tile(spot.square) == :dock(number) }
  }

  @robots.all(robot => robot.activity == :finished)
}

// Whether every robot has finished or is stuck, so that a step would change nothing.
pub fn Shift.is_at_standstill(self) -> Bool {
  // The robots never all stop unless every box is delivered or there's a jam to show.
  claim if result {
    @is_finished() or any ring: Ring { is_ring(@traffic, ring) }
  }

  claim if result { all_done_or_jammed(@traffic, @robots) }

  var next = copy self
  next.step()
  next.robots == @robots and next.traffic == @traffic
}

// The robots drive onto the squares that they claimed last time, and then ask for their next ones.
pub fn Shift.step(edit self) {
  claim is_safe_move(old @traffic, @traffic)
  claim every number, before in old @traffic.spots {
    @traffic.spots[number].square
      == if before.ahead is :claimed(next) { next } else { before.square }
  }

  // Nobody drives against an arrow, unless it has been told to back up.
  claim every number, before in old @traffic.spots {
    (old @robots)[number].activity == :backing_up
      or not is_against_arrow(@storeroom.floor, before.square, @traffic.spots[number].square)
  }

  claim nobody_starts_backing_up(old @robots, @robots)

  // A jam never clears by itself, so it's true to say that its robots would wait forever.
  claim every ring: Ring {
    if is_ring(old @traffic, ring) { is_ring(@traffic, ring) }
  }

  claim if @robots == old @robots and @traffic == old @traffic {
    all_done_or_jammed(@traffic, @robots)
  }

  turns = turn_order(@traffic).filter(number => not is_held_up(@traffic, number))
  @traffic.drive()
  carry_on(@storeroom.floor, proof_only(old @traffic), @traffic, edit @robots)
  spec driven = @traffic
  spec worked = @robots
  take_turns(@storeroom.floor, edit @traffic, edit @robots, turns)
  @steps += 1

  prove every number in 0..@traffic.spots.size { has_cause_to_wait(@traffic, number) }
  prove every number, spot in @traffic.spots {
    spot.square_ahead() == @robots[number].wanted_square()
  }

  prove if @robots == old @robots and @traffic == old @traffic {
    all_done_or_jammed(@traffic, @robots)
  } by {
    prove every spot in @traffic.spots { spot.ahead is not :claimed(_) }
    prove driven == @traffic
    prove every robot in @robots { not is_handling_box(robot) }
    prove worked == @robots
    prove every number in 0..@robots.size { has_no_idle_wait(@traffic, @robots, number) } by {
      cases turns.has(number)
    }

    standstill.stop_is_jam(@storeroom.floor, @traffic, @robots)
  }
}

// Each robot does a step's work, now that the traffic has moved on from how it was `before`.
fn carry_on(floor: Floor, before: ProofOnly<Traffic>, traffic: Traffic, edit robots: List<Robot>) {
  proved require all_behave(floor, before, robots) and traffic.spots.size == robots.size
  proved require every number, spot in traffic.spots {
    spot.square == before.spots[number].square or robots[number].route.first() == spot.square
  }

  claim all_behave(floor, traffic, robots)
  claim nobody_starts_backing_up(old robots, robots)
  claim every number, robot in robots {
    if traffic.spots[number].square == before.spots[number].square {
      has_worked_on_the_spot((old robots)[number], robot)
    }
  }

  for done, edit robot in robots {
    invariant nobody_starts_backing_up(old robots, robots)
    invariant every number, other in robots {
      if number < done {
        other.number == number
          and behaves(floor, traffic.spots[number].square, other)
          and if traffic.spots[number].square == before.spots[number].square {
            has_worked_on_the_spot((old robots)[number], other)
          }
      } else {
        other == (old robots)[number]
      }
    }

    robot.carry_on(floor, traffic.spots[robot.number].square)
  }
}

// Goes on in a changed storeroom. This returns false, and does nothing, if the change would put
// crates on a square that a robot is using, move a home, or move a shelf after the first step.
pub fn Shift.move_to(edit self, storeroom: Storeroom) -> Bool {
  claim nobody_moved(old @traffic, @traffic)
  claim result or identical(self, old self)
  claim @steps == old @steps
  claim if @steps == 0 { @orders() == old @orders() }
  claim if result { @storeroom == storeroom and @was_helped == (@steps > 0) }
  claim nobody_starts_backing_up(old @robots, @robots)
  claim if @steps > 0 {
    result
      == (has_same_goals(storeroom.floor, old @storeroom.floor) and every square: Square {
        if is_solid(storeroom.floor.tile(square)) {
          every number, robot in old @robots {
            (old @traffic).spots[number].square != square and not robot.route.has(square)
          }
        }
      })
  }

  // Before the first step, start afresh. Replanning keeps an old route that ties with the best,
  // and a replay may pick the other.
  if @steps == 0 {
    fresh = Shift(storeroom, @orders())
    if fresh.traffic != @traffic { return false }
    self = fresh
    return true
  }

  floor = storeroom.floor
  if not floor.has_goals_of(@storeroom.floor) { return false }
  if @storeroom.floor.tiles.keys().any(
    square => not floor.tile(square).is_open() and giving_way.is_in_use(@traffic, @robots, square)
  ) {
    return false
  }

  @storeroom = storeroom
  @was_helped = true
  prove every number, robot in @robots {
    keeps_to_floor(floor, number, @traffic.spots[number].square, robot.route)
  }

  prove every number, robot in @robots { is_on_errand(floor, @traffic.spots[number].square, robot) }
  for done, edit robot in @robots {
    invariant @robots.size == old @robots.size
    invariant every number, other in @robots {
      if number < done {
        other.number == number and behaves(floor, @traffic.spots[number].square, other)
      } else {
        other == (old @robots)[number]
      }
    }

    invariant nobody_starts_backing_up(old @robots, @robots)

    robot.replan(floor, @traffic.spots[robot.number].square)
  }

  take_turns(floor, edit @traffic, edit @robots, turn_order(@traffic))
  true
}

// Returns false, and does nothing, if the robot isn't at work or has no room to back up.
pub fn Shift.back_up(edit self, number: Int) -> Bool {
  claim nobody_moved(old @traffic, @traffic)
  claim result or identical(self, old self)
  claim every other, robot in @robots {
    if robot.activity == :backing_up {
      other == number or (old @robots)[other].activity == :backing_up
    }
  }

  if @steps == 0 or @robots[number].activity == :finished { return false }
  way = backing_up.way_out(@storeroom.floor, @traffic, @robots, number) else return false
  @was_helped = true
  @robots[number].route = way
  @robots[number].activity = :backing_up
  take_turns(@storeroom.floor, edit @traffic, edit @robots, turn_order(@traffic))
  true
}

spec fn nobody_moved(before: Traffic, after: Traffic) -> Bool {
  after.spots.size == before.spots.size
    and every number, spot in before.spots { after.spots[number].square == spot.square }
}

spec fn nobody_starts_backing_up(before: [Robot], after: [Robot]) -> Bool {
  after.size == before.size and every number, robot in after {
    if robot.activity == :backing_up { before[number].activity == :backing_up }
  }
}

// Robots that are already waiting go first, so that nobody pushes in.
fn turn_order(traffic: Traffic) -> List<Int> {
  claim every number: Int { result.has(number) == (0 <= number < traffic.spots.size) }
  claim result.all_distinct(number => number)

  List
    .filled_by(traffic.spots.size, number => number)
    .sorted_by(number => not traffic.spots[number].is_waiting())
}

// A robot behind one that's waiting too has nothing new to decide, and misses its turn.
fn is_held_up(traffic: Traffic, number: Int) -> Bool {
  traffic.blocker(number) is some(other) and traffic.spots[other].is_waiting()
}

// In its turn, a robot decides which square it wants, and asks for it.
fn take_turns(floor: Floor, edit traffic: Traffic, edit robots: List<Robot>, turns: [Int]) {
  proved require all_behave(floor, traffic, robots)
  proved require every number in turns { 0 <= number < robots.size }
  proved require turns.all_distinct(number => number)
  spec was_asking = every number, spot in old traffic.spots {
    spot.square_ahead() == (old robots)[number].wanted_square()
  }

  claim if was_asking and robots == old robots {
    every number in turns { has_no_idle_wait(old traffic, robots, number) }
  }

  claim every number in turns { has_cause_to_wait(traffic, number) }
  claim all_behave(floor, traffic, robots)
  claim only_plans_change(old robots, robots)
  claim every number, robot in robots {
    if turns.has(number) {
      traffic.spots[number].square_ahead() == robot.wanted_square()
    } else {
      robot == (old robots)[number]
    }
  }

  claim nobody_moved(old traffic, traffic)
  claim every number, before in old traffic.spots {
    turns.has(number) or traffic.spots[number] == before
  }

  // Claims that are no longer wanted go first, so that nobody is left waiting for an empty square.
  for done, number in turns {
    invariant nobody_moved(old traffic, traffic) and all_behave(floor, traffic, robots)
    invariant only_plans_change(old robots, robots)
    invariant every other, spot in traffic.spots {
      if turns[..done].has(other) {
        spot.ahead == :nothing or spot.square_ahead() == robots[other].wanted_square()
      } else {
        spot == (old traffic).spots[other] and robots[other] == (old robots)[other]
      }
    }

    invariant if was_asking and robots == old robots {
      traffic == old traffic
        and every other in turns[..done] { has_no_idle_wait(old traffic, old robots, other) }
    }

    giving_way.look_ahead(floor, traffic, edit robots, number)
    if traffic.spots[number].square_ahead() != robots[number].wanted_square() {
      traffic.let_go(number)
    }
  }

  for done, number in turns {
    invariant nobody_moved(old traffic, traffic)
    invariant every other, spot in traffic.spots {
      if turns.has(other) {
        spot.square_ahead() == robots[other].wanted_square()
          or (spot.ahead == :nothing and not turns[..done].has(other))
      } else {
        spot == (old traffic).spots[other]
      }
    }

    invariant every other in turns[..done] { has_cause_to_wait(traffic, other) }

    if robots[number].wanted_square() is some(next) { traffic.ask(number, next) }
  }
}
