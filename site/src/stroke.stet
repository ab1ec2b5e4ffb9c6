// A press on the floor with a tool that can be dragged: whether it's a tap, and where it has been.
import ./square { Square }

// It's odd, so that the very middle of a square is a point.
pub const square_width = 101

// It may be on the floor or off it, and is measured from the top left corner of A1.
pub data Point { x: Int, y: Int }

pub fn Point.square(self) -> Square? {
  Square.at(@x.floor_div(square_width), @y.floor_div(square_width))
}

// `path` goes from where painting has got to, up to the pointer.
pub type Stroke { pub readonly start: Point, path: List<Point>, pub readonly is_drag: Bool = false }

pub fn Stroke.new(start: Point) -> Stroke {
  claim result.start == start and result.path == [start] and not result.is_drag

  Stroke { start, path: [start] }
}

// Returns the path to paint along now.
pub fn Stroke.move_to(edit self, point: Point) -> List<Point> {
  // It's a tap until it has been half a square's width from where it began.
  spec across = point.x - (old @start).x
  spec down = point.y - (old @start).y
  claim @is_drag
    == (old @is_drag or (2 * across) * (2 * across) + (2 * down) * (2 * down) >= 101 * 101)
  claim @start == old @start

  // A tap paints no path, and a drag paints all of its own, from where it began.
  claim if @is_drag {
    result == old @path + [point] and @path == [point]
  } else {
    result.is_empty() and @path == old @path + [point]
  }

  @path.push(point)
  (dx, dy) = (point.x - @start.x, point.y - @start.y)
  if 4 * (dx * dx + dy * dy) >= square_width * square_width { @is_drag = true }
  if @is_drag { replace(edit @path, [point]) } else { [] }
}

// The squares that a straight move passes over, in order. Either end may be off the floor.
pub fn squares_under(from: Point, to: Point) -> List<Square> {
  claim every square in result {
    any part: Int, whole: Int { is_over(from, to, part, whole, square, 0) }
  }

  // However long the move is, it misses no square, unless it only grazes the edge.
  claim every square: Square, part: Int, whole: Int {
    result.has(square) or not is_over(from, to, part, whole, square, 1)
  }

  (across, down) = (to.x - from.x, to.y - from.y)
  steps = max(1, max(across.abs(), down.abs()))
  var squares = List<Square>()
  for step in 0..=steps {
    invariant every square: Square {
      squares.has(square) == any part in 0..step { is_over(from, to, part, steps, square, 0) }
    }

    if square_at(from, to, step, steps) is some(square) and squares.last() != square {
      squares.push(square)
    }
  }

  prove every square: Square, part: Int, whole: Int {
    squares.has(square) or not is_over(from, to, part, whole, square, 1)
  } by {
    if is_over(from, to, part, whole, square, 1) {
      spec step = (part * steps).floor_div(whole)
      step_is_close(from.x, to.x, part, whole, square.column, step, steps)
      step_is_close(from.y, to.y, part, whole, square.row, step, steps)
      prove is_over(from, to, step, steps, square, 0)
    }
  }

  squares
}

fn square_at(from: Point, to: Point, step: Int, steps: Int) -> Square? {
  proved require 0 <= step <= steps and steps > 0
  claim every square: Square {
    (result == square) == is_over(from, to, step, steps, square, 0)
  }

  Point {
    x: from.x + ((to.x - from.x) * step).floor_div(steps),
    y: from.y + ((to.y - from.y) * step).floor_div(steps),
  }.square()
}

// When it has gone `part` out of `whole` of the way, the pointer is at least `depth` inside the
// square.
spec fn is_over(from: Point, to: Point, part: Int, whole: Int, square: Square, depth: Int) -> Bool {
  0 <= part <= whole
    and whole > 0
    and is_within(from.x, to.x, part, whole, square.column, depth)
    and is_within(from.y, to.y, part, whole, square.row, depth)
}

spec fn is_within(from: Int, to: Int, part: Int, whole: Int, line: Int, depth: Int) -> Bool {
  (line * square_width + depth) * whole
    <= from * whole + (to - from) * part
    < ((line + 1) * square_width - depth) * whole
}

// A step is at most one unit long, so the last one before any moment is less than that behind.
proof fn step_is_close(
  from: Int,
  to: Int,
  part: Int,
  whole: Int,
  line: Int,
  step: Int,
  steps: Int,
) {
  require whole > 0 and steps > 0 and -steps <= to - from <= steps
  require step * whole <= part * steps < (step + 1) * whole
  require is_within(from, to, part, whole, line, 1)
  claim is_within(from, to, step, steps, line, 0)

  spec behind = part * steps - step * whole
  prove -steps * whole < (to - from) * behind < steps * whole
}
