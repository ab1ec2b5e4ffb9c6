// A press on the floor with a tool that can be dragged: whether it's a tap, and where it has been.
import ./square { Square }

// It's odd, so that the very middle of a square is a point.
pub const square_width = 101

// A place on the floor or off it, measured from the top left corner of A1.
pub data Point { x: Int, y: Int }

pub fn Point.square(self) -> Square? {
  Square.at(@x.floor_div(square_width), @y.floor_div(square_width))
}

// `path` goes from where painting has got to, up to the pointer.
pub type Stroke { pub readonly start: Point, path: List<Point>, pub readonly is_drag: Bool = false }

pub fn Stroke.new(start: Point) -> Stroke {
  claim result.start == start and result.path == [start] and not result.is_drag

  Stroke { start, path: [start] }
}

// Returns the path to paint along now.
pub fn Stroke.move_to(edit self, point: Point) -> List<Point> {
  // It's a tap until it has been half a square's width from where it began.
  spec across = point.x - (old @start).x
  spec down = point.y - (old @start).y
  claim @is_drag
    == (old @is_drag or (2 * across) * (2 * across) + (2 * down) * (2 * down) >= 101 * 101)
  claim @start == old @start

  // A tap paints no path, and a drag paints all of its own, from where it began.
  claim if @is_drag {
    result == old @path + [point] and @path == [point]
  } else {
    result.is_empty() and @path == old @path + [point]
  }

  @path.push(point)
  (dx, dy) = (point.x - @start.x, point.y - @start.y)
  if 4 * (dx * dx + dy * dy) >= square_width * square_width { @is_drag = true }
  if @is_drag { replace(edit @path, [point]) } else { [] }
}

// The squares that a straight move passes over, in order. Either end may be off the floor.
pub fn squares_under(from: Point, to: Point) -> List<Square> {
  (across, down) = (to.x - from.x, to.y - from.y)
  steps = max(1, max(across.abs(), down.abs()))
  var squares = List<Square>()
  for step in 0..=steps {
    point = Point {
      x: from.x + (across * step).floor_div(steps),
      y: from.y + (down * step).floor_div(steps),
    }

    if point.square() is some(square) and squares.last() != square { squares.push(square) }
  }

  squares
}
