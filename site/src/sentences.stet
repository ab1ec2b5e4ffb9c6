// What the page says about the robots, in words that a child can read.
import ./floor { Floor }
import ./rings { Ring, is_ring }
import ./robot { Robot, max_robots, name_of }
import ./square { Square }
import ./traffic { Traffic }

// What's said of a robot that's waiting, such as "Pip is waiting for Bolt to leave G3."
pub fn waiting(traffic: Traffic, number: Int) -> Text? {
  require 0 <= number < traffic.spots.size <= max_robots
  claim never panics

  blocker = try traffic.blocker(number)
  square = try traffic.spots[number].square_ahead()
  "{name_of(number)} is waiting for {name_of(blocker)} to leave {square.name()}."
}

// Every member of a ring gets a sentence that names it, the next member and that one's square.
pub proof fn every_member_is_named(traffic: Traffic, ring: Ring, index: Int) {
  require is_ring(traffic, ring) and 0 <= index < ring.size and traffic.spots.size <= max_robots

  spec next = ring[if index + 1 == ring.size { 0 } else { index + 1 }]
  spec square = traffic.spots[next].square
  claim waiting(traffic, ring[index])
    == "{name_of(ring[index])} is waiting for {name_of(next)} to leave {square.name()}."
}

pub fn why_stuck(ring: Ring) -> Text {
  if ring.size == 2 { return "Neither can go first, so they would wait forever." }
  "That makes a ring of {ring.size} robots. Nobody can go first, so they would wait forever."
}

// A sentence for each robot that's waiting but isn't in any ring.
pub fn bystanders(traffic: Traffic, jams: [Ring]) -> List<Text> {
  var found = List<Text>()
  for number in 0..traffic.spots.size {
    if traffic.blocker(number) is some(blocker) and not jams.any(ring => ring.has(number)) {
      found.push("{name_of(number)} is waiting for {name_of(blocker)}, but isn't in a ring.")
    }
  }

  found
}

pub fn activity(traffic: Traffic, robot: Robot) -> Text {
  toy = robot.order()?.name else ""
  if traffic.blocker(robot.number) is some(blocker) { return "Waiting for {name_of(blocker)}" }

  match robot.activity {
    :driving => if robot.has_box { "Taking the {toy} home" } else { "Fetching the {toy}" }
    :loading => "Picking up the {toy}"
    :unloading => "Putting down the {toy}"
    :pulling_in => "Pulling in"
    :backing_up => "Backing up"
    :giving_way(other) => "Letting {name_of(other)} go by"
    :finished => "All done!"
  }
}

// What a screen reader says for a square of the board. A draft has no traffic.
pub fn square_label(floor: Floor, traffic: Traffic?, square: Square) -> Text {
  tile = match floor.tile(square) {
    :wall => "wall"
    :crates => "crates"
    :aisle => "aisle"
    :passing_place => "passing place"
    :shelf(toy) => "{toy.name} shelf"
    :arrow(direction) => "arrow {direction.name}"
    :home(owner) => "{name_of(owner)}'s home"
  }

  if traffic is some(robots) and robots.holder(square) is some(holder) {
    how = if robots.spots[holder].square == square { "with" } else { "claimed by" }
    return "{square.name()}: {tile}, {how} {name_of(holder)}"
  }

  "{square.name()}: {tile}"
}
