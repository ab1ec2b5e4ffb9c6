// What is on each square, and where that lets a robot drive.
import json { Json }
import ./square { Direction, Square, is_next }

pub table Toy | symbol: Char | picture: Str {
  teddy       | 'T'          | "🧸"
  ball        | 'B'          | "⚽"
  rocket      | 'R'          | "🚀"
  duck        | 'D'          | "🦆"
  guitar      | 'G'          | "🎸"
  jigsaw      | 'J'          | "🧩"
  dinosaur    | 'S'          | "🦖"
  paint       | 'P'          | "🎨"
}

Toy is Json

pub type Tile =
  | wall
  | crates
  | shelf(Toy)
  | aisle
  | arrow(Direction)
  | passing_place
  | home(robot: Int)

pub fn Tile.is_aisle(self) -> Bool { self is :aisle | :arrow(_) }

// Whether a robot can stand here.
pub fn Tile.is_open(self) -> Bool { self is :aisle | :arrow(_) | :passing_place | :home(_) }

// A player may paint an arrow or rub one out, and clear crates. No level or puzzle begins with a
// passing place.
fn Tile.could_become(self, after: Tile) -> Bool {
  self == after
    or (@is_aisle() and after.is_aisle())
    or (self == :crates and after == :passing_place)
}

// Whether a robot's trip can have this as its goal.
pub fn Tile.is_goal(self) -> Bool { self is :shelf(_) | :home(_) }

// A square that has no tile is a wall.
pub data Floor { tiles: Map<Square, Tile> }

pub fn Floor.tile(self, square: Square) -> Tile { @tiles.get(square) else :wall }

pub fn Floor.with_tile(self, square: Square, tile: Tile) -> Floor {
  var changed = self
  changed.tiles[square] = tile
  changed
}

pub fn Floor.find(self, wanted: Tile) -> Square? {
  claim if result is some(found) { @tile(found) == wanted }
  claim if result is none and wanted != :wall {
    every square: Square { @tile(square) != wanted }
  }

  @tiles.keys().first_where(square => @tile(square) == wanted)
}

pub fn Floor.squares_with(self, tile: Tile) -> List<Square> {
  claim every square: Square {
    if tile != :wall { result.has(square) == (@tile(square) == tile) }
  }

  @tiles.keys().filter(square => @tile(square) == tile)
}

pub fn Floor.differences(self, other: Floor) -> List<Square> {
  claim result.all_distinct(square => square)
  claim every square: Square {
    result.has(square) == (@tiles.has(square) and other.tile(square) != @tile(square))
  }

  @tiles.keys().filter(square => other.tile(square) != @tile(square))
}

// Whether a level's or a puzzle's own floor differs from `changed` only in what a player may
// change.
pub fn Floor.could_become(self, changed: Floor) -> Bool {
  (@tiles.keys() + changed.tiles.keys()).all(
    square => @tile(square).could_become(changed.tile(square))
  )
}

pub fn Floor.has_room_for_passing_place(self) -> Bool {
  @tiles.any((_, tile) => tile is :crates | :passing_place)
}

// Whether every shelf and every home is on the same square on both floors.
pub fn Floor.has_goals_of(self, other: Floor) -> Bool {
  claim result == has_same_goals(self, other)

  (@tiles.keys() + other.tiles.keys()).all(
    square => @tile(square) == other.tile(square)
      or not (@tile(square).is_goal() or other.tile(square).is_goal())
  )
}

pub spec fn has_same_goals(one: Floor, other: Floor) -> Bool {
  every square: Square {
    if one.tile(square) is :shelf(_) | :home(_) or other.tile(square) is :shelf(_) | :home(_) {
      one.tile(square) == other.tile(square)
    }
  }
}

// The claims about driving are written with these two. They share no code with the functions that
// they judge, so one slip can't change both.
pub spec fn is_solid(tile: Tile) -> Bool { tile is :wall | :crates | :shelf(_) }

// An arrow on either square points back the way that a robot would come.
pub spec fn is_against_arrow(floor: Floor, from: Square, to: Square) -> Bool {
  (floor.tile(from) is :arrow(behind) and is_next(to, behind, from))
    or (floor.tile(to) is :arrow(ahead) and is_next(to, ahead, from))
}

// Whether a route may go straight from one square to another. An arrow works like a one-way street:
// a robot may turn onto it or off it, but never drives against it. Passing places are only for
// waiting in, so routes lead out of them and never through them.
pub fn Floor.can_drive(self, from: Square, to: Square) -> Bool {
  // Every lawful move is allowed, and no other. Every claim about reaching a shelf rests on this.
  claim result
    == (from.is_beside(to)
      and not is_solid(@tile(from))
      and not is_solid(@tile(to))
      and not is_against_arrow(self, from, to)
      and @tile(to) is not :passing_place)

  backward = to.direction_to(from) else return false
  @tile(from).is_open()
    and @tile(to).is_open()
    and @tile(to) != :passing_place
    and @tile(from) != :arrow(backward)
    and @tile(to) != :arrow(backward)
}

// No route cuts through a home, so a robot that has finished is never in anyone's way.
pub fn Floor.can_drive_toward(self, goal: Square, from: Square, to: Square) -> Bool {
  claim if @tile(to) is :home(_) and to != goal {
    not result
  } else {
    result == @can_drive(from, to)
  }

  @can_drive(from, to) and (to == goal or @tile(to) is not :home(_))
}

// Whether a robot may leave its route for a passing place. The arrows have to allow that move, and
// the one back out.
pub fn Floor.can_pull_in(self, from: Square, to: Square) -> Bool {
  claim result
    == (from.is_beside(to)
      and @tile(to) is :passing_place
      and not is_against_arrow(self, from, to)
      and not is_against_arrow(self, to, from))

  inward = from.direction_to(to) else return false
  outward = to.direction_to(from) else return false
  @tile(to) == :passing_place and @tile(from) != :arrow(outward) and @tile(from) != :arrow(inward)
}

// Whether a trip to `goal` ends on this square. A robot stops beside a shelf, but drives into a
// home.
pub fn Floor.is_stop(self, square: Square, goal: Square) -> Bool {
  claim if @tile(goal) is :shelf(_) {
    result
      == (@tile(square) is :aisle | :arrow(_)
        and any direction: Direction { is_next(square, direction, goal) })
  }

  claim if @tile(goal) is :home(_) { result == (square == goal) }

  // Nothing counts as reached from a square that no robot could stand on.
  claim if result and @tile(goal) is :shelf(_) | :home(_) { not is_solid(@tile(square)) }

  if @tile(goal) is :shelf(_) {
    square.is_beside(goal) and @tile(square).is_aisle()
  } else {
    square == goal
  }
}
