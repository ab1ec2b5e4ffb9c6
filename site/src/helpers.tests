import ./challenge { Challenge }
import ./design { Design }
import ./floor { Floor, Toy }
import ./link
import ./puzzle { Puzzle }
import ./rings
import ./shift { Shift }
import ./sketch
import ./square { Square }
import ./storeroom { Change, Storeroom }
import ./traffic { Traffic }

// For each level, a fix that does what its hint says.
pub const fixes: List<List<(Text, Change)>> = [
  [("F2", :add_passing_place)],
  [("F3", :paint(:left)), ("F5", :paint(:right))],
  [("C5", :paint(:left))],
  [("G3", :add_passing_place), ("C6", :paint(:left))],
  [("D5", :add_passing_place), ("F5", :add_passing_place), ("H5", :add_passing_place)],
  [("D5", :paint(:left))],
  [
    ("F2", :paint(:right)), ("C6", :paint(:right)), ("D4", :paint(:left)),
    ("E5", :add_passing_place),
  ],
]

// The square with a name such as "C4".
pub fn at(name: Str) -> Square {
  Square.at(Int(name[0]) - 65, Int(name[1]) - 49) else panic("there's no such square")
}

pub fn floor_of(lines: [Str]) -> Floor {
  sketch.read(lines.join("\n")) else panic("that sketch can't be read")
}

// The rest of the room is wall.
pub fn design_of(lines: [Str], orders: List<List<Toy>>) -> Design {
  Design { sketch: sketch.write(floor_of(lines)), orders }
}

// Two robots jam in one aisle at step 6. A passing place on F2 or F4 fixes it.
pub fn corridor() -> Design {
  design_of(["#", "#B###x###T#", "1.........2", "#####x"], [[:teddy], [:ball]])
}

// Each robot orders from the shelf that's beside its own home, so they never meet.
pub fn corridor_without_jam() -> Design {
  corridor().with_order(0, 0, :ball).with_order(1, 0, :teddy)
}

// Copies of Corridor, called "Jam 1", "Jam 2" and so on.
pub fn numbered(count: Size) -> List<Puzzle> {
  List.filled_by(count, number => Puzzle { title: "Jam {number + 1}", design: corridor() })
}

// Corridor, with passing places on these squares as its maker's fix.
pub fn corridor_challenge(passing_places: [Str]) -> Challenge {
  var floor = corridor().floor()
  for square in passing_places { floor.tiles[at(square)] = :passing_place }
  Challenge { title: "Corridor", design: corridor(), fix: sketch.write(floor) }
}

// This is written out, so that a link that a child has kept goes on working.
pub const corridor_link = "/#puzzle=9qDvQ3sidGl0bGUiOiJDb3JyaWRvciIsImRlc2lnbiI6eyJza2V0Y2giOiIjIyMjIyMjIyMjI1xuI0IjIyN4IyMjVCNcbjEuLi4uLi4uLi4yXG4jIyMjI3gjIyMjI1xuIyMjIyMjIyMjIyNcbiMjIyMjIyMjIyMjXG4jIyMjIyMjIyMjIyIsIm9yZGVycyI6W1sidGVkZHkiXSxbImJhbGwiXV19LCJmaXgiOiIjIyMjIyMjIyMjI1xuI0IjIyNvIyMjVCNcbjEuLi4uLi4uLi4yXG4jIyMjI3gjIyMjI1xuIyMjIyMjIyMjIyNcbiMjIyMjIyMjIyMjXG4jIyMjIyMjIyMjIyJ9"

pub fn link_to(challenge: Challenge) -> Text { "/#puzzle={link.write(challenge)}" }

pub fn names(squares: [Square]) -> Text { squares.map(square => square.name()).join(" ") }

// Robots on the first square of each pair, who then ask in turn for the second, if there is one.
pub fn traffic_of(robots: [(Str, Str)]) -> Traffic {
  var traffic = Traffic.starting_at(robots.map(robot => at(robot.0))) else panic("they overlap")
  for robot, (_, wanted) in robots {
    if wanted != "" { traffic.ask(robot, at(wanted)) }
  }

  traffic
}

pub fn shift_of(lines: [Str], orders: [List<Toy>]) -> Shift {
  Shift(Storeroom.of(floor_of(lines)) catch _ { panic("something is out of reach") }, orders)
}

pub fn squares_of(traffic: Traffic) -> Text { names(traffic.spots.map(spot => spot.square)) }

// Plays until the shift jams or finishes.
pub fn play_out(edit shift: Shift) {
  while not shift.is_finished() and rings.find(shift.traffic).is_empty() {
    if shift.steps > 1000 { panic("the shift neither jams nor finishes") }
    shift.step()
  }
}
