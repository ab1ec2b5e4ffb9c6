// A grid of clear buttons that lies over the board, so that any square can be tapped, dragged from
// or reached with the arrow keys.
import browser
import ./floor_changes
import ./game
import ./navigation
import ./sentences
import ./square { Direction, Square }
import ./stroke { Point, Stroke, square_width, squares_under }
import ./tools
import ./traffic { Traffic }
import ./workshop

// A press with a tool that can be dragged. It's followed only for the pointer that began it.
data Press { pointer: Int, stroke: Stroke }

var press: Press? = none

// This numbers the drags, for Undo.
var presses_begun = 0

// A press may end with a click on its first square, which mustn't use the tool there again.
var has_used_tool = false

// The one square that the Tab key stops on.
var cursor = Square { column: 5, row: 3 }

live floor = workshop.draft?.floor() else game.shift.storeroom.floor
live robots: Traffic? = if navigation.is_editing { none } else { game.shift.traffic }
live is_filling = navigation.is_editing and workshop.chosen is :wall | :aisle | :crates

live is_painting = if navigation.is_editing {
  not workshop.chosen.is_goal()
} else {
  tools.chosen is :build(:paint(_))
}

pub view Pad() {
  <div
    class="pad"
    class.painting={@is_painting}
    role="group"
    aria-label="Floor"
    on.keydown={move_cursor(event)}
  >
    for square in @floor.tiles.keys() key square.name() {
      <button
        class="plain"
        id="square-{square.name()}"
        tabindex={if square == @cursor { 0 } else { -1 }}
        aria-label={sentences.square_label(@floor, @robots, square)}
        on.focus={@cursor = square}
        on.pointerdown={begin_press(square, event)}
        on.pointermove={follow_moves(square, event)}
        on.pointerup={end_press(square, event)}
        on.pointercancel={if @press?.pointer == event.id { @press = none }}
        on.click={click(square, event)}
      ></button>
    }
  </div>
}

fn click(square: Square, event: PointerEvent) {
  is_from_keyboard = event.click_count == 0
  if is_from_keyboard or not @has_used_tool { tap(square) }
  @has_used_tool = false
}

fn tap(square: Square) {
  if navigation.is_editing {
    workshop.put_tile(square, workshop.chosen)
  } else {
    tools.use_on(square)
  }
}

// The button where a press began hears all of it, so the pointer is measured from `origin`.
// Near an edge, the browser may give a finger's press to the button next door.
fn point_of(origin: Square, event: PointerEvent) -> Point? {
  Point {
    x: try ((F64(origin.column) + event.x / event.width) * F64(square_width)).floor().to_int(),
    y: try ((F64(origin.row) + event.y / event.height) * F64(square_width)).floor().to_int(),
  }
}

fn begin_press(origin: Square, event: PointerEvent) {
  @presses_begun += 1
  @has_used_tool = false
  @press = if @is_painting and event.button == 0 and point_of(origin, event) is some(start) {
    Press { pointer: event.id, stroke: Stroke(start) }
  } else {
    none
  }
}

// A busy page gets several moves as one event, and a straight line to the last would cut their
// corners.
fn moves_in(event: PointerEvent) -> List<PointerEvent> {
  joined = browser.event_of(event.handle)?.as<browser.PointerEvent>() else return [event]
  if not joined.supports("getCoalescedEvents") { return [event] }

  earlier = joined.get_coalesced_events().map(move => PointerEvent {
    ..event,
    x: event.x + move.client_x - event.client_x,
    y: event.y + move.client_y - event.client_y,
  })

  earlier + [event]
}

fn follow_moves(origin: Square, event: PointerEvent) {
  if @press?.pointer != event.id { return }

  for move in moves_in(event) { follow_press(point_of(origin, move) else continue) }
}

fn follow_press(point: Point) {
  var held = copy @press else return
  path = held.stroke.move_to(point)
  @press = held
  for index in 1..path.size {
    line = squares_under(path[index - 1], path[index])
    if @is_filling {
      fill_line(line)
    } else if not paint_line(line) {
      @press = none
      return
    }
  }
}

// A tap doesn't wait for its click, since the browser sends none for a finger that has slipped.
fn end_press(origin: Square, event: PointerEvent) {
  if @press?.pointer != event.id { return }

  follow_moves(origin, event)
  ended = @press.take()?.stroke else return
  if ended.is_drag { return }

  @has_used_tool = true
  if ended.start.square() is some(square) { tap(square) }
}

fn fill_line(line: [Square]) {
  @has_used_tool = true
  for square in line {
    if @floor.tile(square) != workshop.chosen {
      workshop.put_tile(square, workshop.chosen, drag: @presses_begun)
    }
  }
}

// Each square that the pointer leaves gets an arrow to the next, unless that's a wall, or only
// touches it at a corner. A refusal returns false and ends the drag, so that its reason stays on
// show.
fn paint_line(line: [Square]) -> Bool {
  for index in 1..line.size {
    (here, next) = (line[index - 1], line[index])
    direction = here.direction_to(next) else continue
    if not @floor.tile(here).is_aisle() or not @floor.tile(next).is_aisle() { continue }

    @has_used_tool = true
    if not paint(here, direction) { return false }
  }

  true
}

// Returns false if the arrow is refused.
fn paint(square: Square, direction: Direction) -> Bool {
  if navigation.is_editing {
    workshop.put_tile(square, :arrow(direction), drag: @presses_begun)
    return workshop.refusal is none
  }

  floor_changes.change_square(square, :paint(direction), drag: @presses_begun)
  game.refusal is none
}

fn move_cursor(event: KeyEvent) {
  word = event.key.strip_prefix("Arrow") else return
  direction = Direction.from_name(word.lower_ascii()) else return
  event.prevent_default()
  if @cursor.next(direction) is some(next) { Window.focus("square-{next.name()}") }
}
