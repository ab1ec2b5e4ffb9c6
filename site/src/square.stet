// The squares of the storeroom's floor, and the four ways that lead out of each.

pub const columns = 11
pub const rows = 7

pub type Column = Int where 0 <= it < columns
pub type Row = Int where 0 <= it < rows
pub data Square { column: Column, row: Row }

// `degrees` is how far to turn a drawing that points right.
pub table Direction | symbol: Char | degrees: Int {
  right             | '>'          | 0
  down              | 'v'          | 90
  left              | '<'          | 180
  up                | '^'          | 270
}

// This is none for a column or a row outside the room.
pub fn Square.at(column: Int, row: Int) -> Square? {
  Square { column: try Column.of(column), row: try Row.of(row) }
}

pub fn column_letter(column: Column) -> Char { Char(u8(65 + column)) }

// Squares are named as on a treasure map, so the top left one is A1.
pub fn Square.name(self) -> Text { "{column_letter(@column)}{@row + 1}" }

// `to` is the next square from `from` in that direction, as it looks on the screen.
pub spec fn is_next(from: Square, direction: Direction, to: Square) -> Bool {
  match direction {
    :right => to.row == from.row and to.column == from.column + 1
    :left => to.row == from.row and to.column == from.column - 1
    :down => to.column == from.column and to.row == from.row + 1
    :up => to.column == from.column and to.row == from.row - 1
  }
}

pub fn Square.is_beside(self, other: Square) -> Bool {
  claim result == any direction: Direction { is_next(self, direction, other) }

  (@column - other.column).abs() + (@row - other.row).abs() == 1
}

pub fn Square.next(self, direction: Direction) -> Square? {
  claim if result is some(other) { @direction_to(other) == direction }
  claim every other: Square { (result == other) == is_next(self, direction, other) }

  match direction {
    :right => Square.at(@column + 1, @row)
    :down => Square.at(@column, @row + 1)
    :left => Square.at(@column - 1, @row)
    :up => Square.at(@column, @row - 1)
  }
}

pub fn Square.direction_to(self, other: Square) -> Direction? {
  claim (result is not none) == @is_beside(other)

  match (other.column - @column, other.row - @row) {
    (1, 0) => :right
    (0, 1) => :down
    (-1, 0) => :left
    (0, -1) => :up
    else => none
  }
}

pub fn Square.neighbors(self) -> List<Square> {
  claim every other: Square { result.has(other) == @is_beside(other) }

  [@next(:right), @next(:down), @next(:left), @next(:up)].filter_map(found => found)
}
