import ./floor { Floor }
import ./sketch
import ./square { Square }
import ./traffic { Traffic }

// The square with a name such as "C4".
pub fn at(name: Str) -> Square {
  Square.at(Int(name[0]) - 65, Int(name[1]) - 49) else panic("there's no such square")
}

pub fn floor_of(lines: [Str]) -> Floor {
  sketch.read(lines.join("\n")) else panic("that sketch can't be read")
}

pub fn names(squares: [Square]) -> Text { squares.map(square => square.name()).join(" ") }

// Robots on the first square of each pair, who then ask in turn for the second, if there is one.
pub fn traffic_of(robots: [(Str, Str)]) -> Traffic {
  var traffic = Traffic.starting_at(robots.map(robot => at(robot.0))) else panic("they overlap")
  for robot, (_, wanted) in robots {
    if wanted != "" { traffic.ask(robot, at(wanted)) }
  }

  traffic
}
