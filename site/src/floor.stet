// What is on each square, and where that lets a robot drive.
import ./square { Direction, Square }

pub table Toy | symbol: Char | picture: Str {
  teddy       | 'T'          | "🧸"
  ball        | 'B'          | "⚽"
  rocket      | 'R'          | "🚀"
  duck        | 'D'          | "🦆"
  guitar      | 'G'          | "🎸"
  jigsaw      | 'J'          | "🧩"
  dinosaur    | 'S'          | "🦖"
  paint       | 'P'          | "🎨"
}

pub type Tile =
  | wall
  | crates
  | shelf(Toy)
  | aisle
  | arrow(Direction)
  | passing_place
  | dock(robot: Int)

pub fn Tile.is_aisle(self) -> Bool { self is :aisle | :arrow(_) }

// Whether a robot can stand here.
pub fn Tile.is_open(self) -> Bool { self is :aisle | :arrow(_) | :passing_place | :dock(_) }

// Whether a robot's trip can have this as its goal.
pub fn Tile.is_goal(self) -> Bool { self is :shelf(_) | :dock(_) }

// A square that has no tile is a wall.
pub data Floor { tiles: Map<Square, Tile> }

pub fn Floor.tile(self, square: Square) -> Tile { @tiles.get(square) else :wall }

pub fn Floor.with_tile(self, square: Square, tile: Tile) -> Floor {
  var changed = self
  changed.tiles[square] = tile
  changed
}

pub fn Floor.find(self, wanted: Tile) -> Square? {
  @tiles.keys().first_where(square => @tile(square) == wanted)
}

// Whether a route may go straight from one square to another. An arrow works like a one-way street:
// a robot may turn onto it or off it, but never drives against it. Passing places are only for
// waiting in, so routes lead out of them and never through them.
pub fn Floor.can_drive(self, from: Square, to: Square) -> Bool {
  // Every claim about reaching a shelf rests on this function, so it's pinned down here.
  claim if result {
    from.is_beside(to) and @tile(to) is not :wall | :crates | :shelf(_)
  }

  claim every arrow: Direction {
    if to.next(arrow) == from and (@tile(from) == :arrow(arrow) or @tile(to) == :arrow(arrow)) {
      not result
    }
  }

  backward = to.direction_to(from) else return false
  @tile(from).is_open()
    and @tile(to).is_open()
    and @tile(to) != :passing_place
    and @tile(from) != :arrow(backward)
    and @tile(to) != :arrow(backward)
}

// No route cuts through a dock, so a robot that has finished is never in anyone's way.
pub fn Floor.can_drive_toward(self, goal: Square, from: Square, to: Square) -> Bool {
  @can_drive(from, to) and (to == goal or @tile(to) is not :dock(_))
}

// Whether a trip to `goal` ends on this square. A robot stops beside a shelf, but drives into a
// dock.
pub fn Floor.is_stop(self, square: Square, goal: Square) -> Bool {
  if @tile(goal) is :shelf(_) {
    square.is_beside(goal) and @tile(square).is_aisle()
  } else {
    square == goal
  }
}
