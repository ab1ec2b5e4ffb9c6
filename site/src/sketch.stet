// A sketch is a floor written as text, with a line for each row and a character for each square.
//
//     #  wall       .  aisle            > v < ^  arrows     1 to 8  the robots' homes
//     x  crates     o  passing place    T B R …  shelves
import ./floor { Floor, Tile, Toy }
import ./square { Direction, Square, columns, rows }

// This is none if the sketch has an unknown character, or is larger than the room.
pub fn read(sketch: Str) -> Floor? {
  var tiles = Map<Square, Tile>()
  for row, line in sketch.lines() {
    for column, symbol in line.bytes {
      tiles[try Square.at(column, row)] = try read_tile(Char(symbol))
    }
  }

  Floor { tiles }
}

pub fn read_tile(symbol: Char) -> Tile? {
  match symbol {
    '#' => :wall
    'x' => :crates
    '.' => :aisle
    'o' => :passing_place
    '1'..='8' => :home(Int(try symbol.to_digit(10)) - 1)
    'A'..='Z' => :shelf(try Toy.all.first_where(toy => toy.symbol == symbol))
    else => :arrow(try Direction.all.first_where(direction => direction.symbol == symbol))
  }
}

pub fn write(floor: Floor) -> Text {
  var sketch = ""
  for row in 0..rows {
    if row > 0 { sketch.push('\n') }
    for column in 0..columns {
      sketch.push_char(symbol_of(floor.tile(Square { column, row })))
    }
  }

  sketch
}

fn symbol_of(tile: Tile) -> Char {
  match tile {
    :wall => '#'
    :crates => 'x'
    :aisle => '.'
    :passing_place => 'o'
    :home(robot) => Char("12345678"[robot])
    :shelf(toy) => toy.symbol
    :arrow(direction) => direction.symbol
  }
}
