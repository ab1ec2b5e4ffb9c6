import ./floor { Floor }
import ./sketch
import ./square { Square }

// The square with a name such as "C4".
pub fn at(name: Str) -> Square {
  Square.at(Int(name[0]) - 65, Int(name[1]) - 49) else panic("there's no such square")
}

pub fn floor_of(lines: [Str]) -> Floor {
  sketch.read(lines.join("\n")) else panic("that sketch can't be read")
}

pub fn names(squares: [Square]) -> Text { squares.map(square => square.name()).join(" ") }
