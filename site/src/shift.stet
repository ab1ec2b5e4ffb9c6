// A shift is one run through the orders, a step at a time. Nothing in it is random, so the same
// storeroom and the same orders always play out in the same way.
import ./backing_up
import ./conduct {
  all_behave, behaves, handles_box_fairly, have_same_boxes, is_on_errand, keeps_to_floor,
  may_stand_on, nobody_starts_backing_up,
}
import ./floor { Floor, Toy, has_same_goals, is_against_arrow, is_solid }
import ./giving_way { has_no_idle_wait }
import ./misfit { Misfit }
import ./rings { Ring, is_ring }
import ./robot { Robot, is_handling_box }
import ./square { Square }
import ./standstill { all_done_or_jammed }
import ./storeroom { Storeroom }
import ./traffic { Traffic, has_cause_to_wait, is_safe_move, nobody_moved }
import ./turns { carry_on, is_held_up, take_turns, turn_order }

pub type Shift {
  pub readonly storeroom: Storeroom,
  pub readonly robots: List<Robot>,
  pub readonly traffic: Traffic,
  pub readonly steps: Int = 0,
  // Whether someone stepped in after the start, so that this isn't a fair test of the storeroom.
  pub readonly was_helped: Bool = false,
}
  claim @steps >= 0
  // Until the first step, only the floor and the orders count, and not how the floor came to be.
  claim if @steps == 0 {
    @robots == starting_robots(@storeroom.floor, @robots.map(robot => robot.orders))
      and @traffic == starting_traffic(@storeroom.floor, @robots.size)
      and not @was_helped
  }
  // No robot is ever in a wall, crates, a shelf or another's home.
  claim every number, spot in @traffic.spots { may_stand_on(@storeroom.floor, number, spot.square) }
  // Each has a lawful route, and only asks for the next square on it.
  claim all_behave(@storeroom.floor, @traffic, @robots)
  claim every number, spot in @traffic.spots {
    spot.square_ahead() == if @steps == 0 { none } else { @robots[number].wanted_square() }
  }
  // Backing up always counts as help.
  claim @was_helped or every robot in @robots { robot.activity != :backing_up }
  // Nobody waits for an empty square.
  claim every number in 0..@traffic.spots.size { has_cause_to_wait(@traffic, number) }

// However two shifts were made, they start alike if they have the same storeroom and orders.
pub proof fn start_alike(one: Shift, other: Shift) {
  require one.steps == 0 and other.steps == 0
  require identical(one.storeroom, other.storeroom) and one.orders() == other.orders()
  claim identical(one, other)
}

// `orders` has a list for each robot.
pub fn Shift.new(storeroom: Storeroom, orders: [List<Toy>]) -> Shift {
  claim identical(result.storeroom, storeroom) and result.orders() == orders and result.steps == 0
  claim every robot in result.robots { robot.delivered == 0 and not robot.has_box }

  traffic = starting_traffic(storeroom.floor, orders.size)
  Shift { storeroom, robots: starting_robots(storeroom.floor, orders), traffic }
}

fn starting_traffic(floor: Floor, robot_count: Size) -> Traffic {
  claim result.spots.size == robot_count
  claim every number, spot in result.spots {
    spot.ahead == :nothing and floor.find(:home(number)) == spot.square
  }

  homes = List.filled_by(robot_count, number => home_of(floor, number))
  Traffic.starting_at(homes) else panic("two robots share a home")
}

fn starting_robots(floor: Floor, orders: [List<Toy>]) -> List<Robot> {
  claim result.size == orders.size
  claim every number, robot in result {
    robot.number == number
      and robot.orders == orders[number]
      and robot.delivered == 0
      and not robot.has_box
      and robot.activity != :backing_up
      and floor.find(:home(number)) is some(home)
      and behaves(floor, home, robot)
  }

  List.filled_by(orders.size, number => {
    var robot = Robot { number, orders: orders[number] }
    robot.set_off(floor, home_of(floor, number))
    robot
  })
}

fn home_of(floor: Floor, number: Int) -> Square {
  floor.find(:home(number)) else panic("a robot has no home")
}

pub fn Shift.orders(self) -> List<List<Toy>> { @robots.map(robot => robot.orders) }

pub fn Shift.boxes_ordered(self) -> Int { @robots.sum(robot => robot.orders.size) }

pub fn Shift.boxes_delivered(self) -> Int { @robots.sum(robot => robot.delivered) }

pub fn Shift.is_finished(self) -> Bool {
  claim result == every robot in @robots { robot.delivered == robot.orders.size }
  claim if result {
    every number, spot in @traffic.spots { @storeroom.floor.tile(spot.square) == :home(number) }
  }

  @robots.all(robot => robot.activity == :finished)
}

// Whether every robot has finished or is stuck, so that a step would change nothing.
pub fn Shift.is_at_standstill(self) -> Bool {
  // The robots never all stop unless every box is delivered or there's a jam to show.
  claim if result {
    @is_finished() or any ring: Ring { is_ring(@traffic, ring) }
  }

  claim if result { all_done_or_jammed(@traffic, @robots) }

  var next = copy self
  next.step()
  next.robots == @robots and next.traffic == @traffic
}

// The robots drive onto the squares that they claimed last time, and then ask for their next ones.
pub fn Shift.step(edit self) {
  claim is_safe_move(old @traffic, @traffic)
  claim every number, before in old @traffic.spots {
    @traffic.spots[number].square
      == if before.ahead is :claimed(next) { next } else { before.square }
  }

  // Nobody drives against an arrow, unless it has been told to back up.
  claim every number, before in old @traffic.spots {
    (old @robots)[number].activity == :backing_up
      or not is_against_arrow(@storeroom.floor, before.square, @traffic.spots[number].square)
  }

  claim nobody_starts_backing_up(old @robots, @robots)

  claim identical(@storeroom, old @storeroom)
    and @was_helped == old @was_helped
    and @steps == old @steps + 1
  claim every number, robot in @robots {
    handles_box_fairly(
      @storeroom.floor,
      @traffic.spots[number].square,
      (old @robots)[number],
      robot,
    )
  }

  // A jam never clears by itself, so it's true to say that its robots would wait forever.
  claim every ring: Ring {
    if is_ring(old @traffic, ring) { is_ring(@traffic, ring) }
  }

  // A step that changes nothing means a finish or a jam.
  claim if @robots == old @robots and @traffic == old @traffic {
    all_done_or_jammed(@traffic, @robots)
  }

  deciding = turn_order(@traffic).filter(number => not is_held_up(@traffic, number))

  // A ring lasts because each of its members misses its turn.
  prove every ring: Ring {
    if is_ring(@traffic, ring) {
      every member in ring {
        @traffic.spots[member].is_waiting() and not deciding.has(member)
      }
    }
  } by {
    rings.members_wait_for_waiters(@traffic, ring)
  }

  @traffic.drive()
  carry_on(@storeroom.floor, proof_only(old @traffic), @traffic, edit @robots)
  spec driven = @traffic
  spec worked = @robots
  take_turns(@storeroom.floor, edit @traffic, edit @robots, deciding)
  @steps += 1

  prove every number in 0..@traffic.spots.size { has_cause_to_wait(@traffic, number) }
  prove every number, spot in @traffic.spots {
    spot.square_ahead() == @robots[number].wanted_square()
  }

  prove if @robots == old @robots and @traffic == old @traffic {
    all_done_or_jammed(@traffic, @robots)
  } by {
    prove every spot in @traffic.spots { spot.ahead is not :claimed(_) }
    prove driven == @traffic
    prove every robot in @robots { not is_handling_box(robot) }
    prove worked == @robots
    prove every number in 0..@robots.size { has_no_idle_wait(@traffic, @robots, number) } by {
      cases deciding.has(number)
    }

    standstill.stop_is_jam(@storeroom.floor, @traffic, @robots)
  }
}

pub fn Shift.stepped(take self) -> Shift {
  var next = self
  next.step()
  next
}

// Goes on in a changed storeroom. This returns false, and does nothing, if the change would put
// crates on a square that a robot is using, move a home, or move a shelf after the first step.
pub fn Shift.change_floor(edit self, storeroom: Storeroom) -> Bool {
  claim nobody_moved(old @traffic, @traffic)
  claim result or identical(self, old self)
  claim @steps == old @steps
  claim if @steps == 0 { @orders() == old @orders() }
  claim if result { @storeroom == storeroom and @was_helped == (@steps > 0) }
  claim nobody_starts_backing_up(old @robots, @robots)
  claim have_same_boxes(old @robots, @robots)

  // After the first step, a floor is accepted unless it moves a goal or fills a square in use.
  claim if @steps > 0 {
    result
      == (has_same_goals(storeroom.floor, old @storeroom.floor) and every square: Square {
        if is_solid(storeroom.floor.tile(square)) {
          every number, robot in old @robots {
            (old @traffic).spots[number].square != square and not robot.route.has(square)
          }
        }
      })
  }

  // Before the first step, start afresh. Replanning keeps an old route that ties with the best,
  // and a replay may pick the other.
  if @steps == 0 {
    fresh = Shift(storeroom, @orders())
    if fresh.traffic != @traffic { return false }
    self = fresh
    return true
  }

  floor = storeroom.floor
  if not floor.has_goals_of(@storeroom.floor) { return false }
  if @storeroom.floor.tiles.keys().any(
    square => not floor.tile(square).is_open() and giving_way.is_in_use(@traffic, @robots, square)
  ) {
    return false
  }

  @storeroom = storeroom
  @was_helped = true
  prove every number, robot in @robots {
    keeps_to_floor(floor, number, @traffic.spots[number].square, robot.route)
  }

  prove every number, robot in @robots { is_on_errand(floor, @traffic.spots[number].square, robot) }
  for edit robot in @robots { robot.replan(floor, @traffic.spots[robot.number].square) }

  take_turns(floor, edit @traffic, edit @robots, turn_order(@traffic))
  true
}

// This very step, with every robot just as it is, on a floor that was changed afterward. That's no
// longer a fair test of the floor, so it counts as helped.
pub fn Shift.on_later_floor(self, storeroom: Storeroom) -> Shift fails Misfit {
  require @steps > 0 and storeroom.floor.has_goals_of(@storeroom.floor)
  claim succeeds == all_behave(storeroom.floor, @traffic, @robots)
  claim if succeeds {
    identical(result, Shift { ..self, storeroom, was_helped: true })
  }

  if misfit.find(storeroom.floor, proof_only(@storeroom.floor), @traffic, @robots) is some(found) {
    fail found
  }

  Shift { ..self, storeroom, was_helped: true }
}

// Returns false, and does nothing, if the robot isn't at work or has no room to back up.
pub fn Shift.back_up(edit self, number: Int) -> Bool {
  claim nobody_moved(old @traffic, @traffic)
  claim result or identical(self, old self)
  claim if result { @was_helped }
  claim have_same_boxes(old @robots, @robots) and identical(@storeroom, old @storeroom)
  claim every other, robot in @robots {
    if robot.activity == :backing_up {
      other == number or (old @robots)[other].activity == :backing_up
    }
  }

  // A robot that's on its way back is never refused, or turned round.
  claim if 0 <= number < @robots.size
      and (old @robots)[number].activity == :backing_up
      and (old @traffic).spots[number].ahead is :claimed(_) {
    result and @robots == old @robots and @traffic == old @traffic
  }

  if @steps == 0 or @robots[number].activity == :finished { return false }

  // One that's backing up already only needs another way if it has got stuck.
  if @robots[number].activity == :backing_up and not is_held_up(@traffic, number) { return true }
  way = backing_up.way_out(@storeroom.floor, @traffic, @robots, number) else return false
  @was_helped = true
  @robots[number].route = way
  @robots[number].activity = :backing_up
  take_turns(@storeroom.floor, edit @traffic, edit @robots, turn_order(@traffic))
  true
}
