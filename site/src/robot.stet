// One robot's errands. It drives to a shelf, picks up a box, takes it home, and starts on its
// next order. Where it stands is kept in traffic.stet.
import ./conduct {
  behaves, ends_trip, handles_box_fairly, is_on_errand, keeps_to_floor, may_stand_on, obeys_arrows,
}
import ./floor { Floor, Tile, Toy }
import ./reach { along }
import ./routes
import ./square { Square }

const names: List<Text> = ["Pip", "Bolt", "Moss", "Zizi", "Dot", "Kiki", "Tock", "Rusty"]

// A sketch has only this many kinds of home.
pub const max_robots = 8

pub fn name_of(number: Int) -> Text {
  require 0 <= number < max_robots
  claim never panics

  names[number]
}

pub proof fn names_differ(one: Int, other: Int) {
  require 0 <= one < other < max_robots
  claim name_of(one) != name_of(other)
}

pub type Activity =
  | driving
  | loading
  | unloading
  | pulling_in
  | backing_up
  | giving_way(to: Int)
  | finished

pub data Robot {
  key number: Int,
  orders: List<Toy>,
  delivered: Int = 0,
  has_box: Bool = false,
  activity: Activity = :driving,
  route: List<Square> = [],
}

// The toy that it's fetching or carrying.
pub fn Robot.order(self) -> Toy? { @orders.get(@delivered) }

pub fn Robot.wanted_square(self) -> Square? {
  if @activity is :giving_way(_) { none } else { @route.first() }
}

// Plans the next trip, or finishes if there are no more orders.
pub fn Robot.set_off(edit self, floor: Floor, here: Square) {
  claim self == Robot { ..old self, route: @route, activity: @activity }
  claim @activity is :driving | :finished
  claim if 0 <= @delivered < @orders.size and may_stand_on(floor, @number, here) {
    behaves(floor, here, self)
  }

  claim if @delivered == @orders.size and floor.tile(here) == :home(@number) {
    behaves(floor, here, self)
  }

  @route = @route_from(floor, here)
  @activity = if @order() is none { :finished } else { :driving }
}

fn Robot.route_from(self, floor: Floor, here: Square) -> List<Square> {
  claim obeys_arrows(floor, here, result)
  claim if may_stand_on(floor, @number, here) { keeps_to_floor(floor, @number, here, result) }
  claim if @order() is none {
    result.is_empty()
  } else {
    ends_trip(floor, self, along(here, result, result.size))
  }

  toy = @order() else return []
  wanted: Tile = if @has_box { :home(@number) } else { :shelf(toy) }
  goal = floor.find(wanted) else panic("the floor lacks a shelf or a home")
  routes.shortest(floor, here, goal) else panic("a storeroom's goals are all in reach")
}

// Does one step's work, now that the robot is on `here`.
pub fn Robot.carry_on(edit self, floor: Floor, here: Square) {
  claim @number == old @number and @orders == old @orders

  // It has either stayed where it was, or made the first move of its route.
  claim every before: Square {
    if behaves(floor, before, old self) and (here == before or old @route.first() == here) {
      behaves(floor, here, self) and handles_box_fairly(floor, here, old self, self)
    }
  }

  claim if old @route.first() != here { has_worked_on_the_spot(old self, self) }

  if @route.first() == here { _ = @route.remove(0) }
  if not @route.is_empty() { return }

  match @activity {
    :driving => @activity = if @has_box { :unloading } else { :loading }
    :loading => {
      @has_box = true
      @set_off(floor, here)
    }
    :unloading => {
      @has_box = false
      @delivered += 1
      @set_off(floor, here)
    }
    :pulling_in | :backing_up | :giving_way(_) | :finished => {}
  }
}

pub spec fn is_handling_box(robot: Robot) -> Bool {
  robot.route.is_empty() and robot.activity is :driving | :loading | :unloading
}

// A robot that hasn't moved gets on with its box if its trip is over, and otherwise does nothing.
pub spec fn has_worked_on_the_spot(before: Robot, after: Robot) -> Bool {
  if not is_handling_box(before) { return after == before }
  if before.activity == :driving {
    after.activity is :loading | :unloading
  } else {
    after.has_box == (before.activity == :loading)
  }
}

// After the floor has changed, a robot keeps its route unless that's now forbidden or too long.
pub fn Robot.replan(edit self, floor: Floor, here: Square) {
  claim self == Robot { ..old self, route: @route, activity: @activity }
  claim (@activity == :backing_up) == (old @activity == :backing_up)
  claim if keeps_to_floor(floor, @number, here, old @route)
      and is_on_errand(floor, here, old self) {
    behaves(floor, here, self)
  }

  if @activity == :pulling_in
      and @route.any(passing_place => not floor.can_pull_in(here, passing_place)) {
    return @set_off(floor, here)
  }

  if @activity is not :driving | :giving_way(_) { return }

  best = @route_from(floor, here)
  if best.size < @route.size or not routes.is_allowed(floor, here, @route) { @route = best }
}
