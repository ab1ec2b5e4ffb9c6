// A grid of clear buttons that lies over the board, so that any square can be tapped, dragged from
// or reached with the arrow keys.
import ./game
import ./sentences
import ./square { Direction, Square }
import ./tools
import ./traffic { Traffic }
import ./workshop

// A drag that paints arrows, or in the editor other tiles too.
// It's followed only for the pointer that began it.
data Stroke { pointer: Int, last: Square }

var stroke: Stroke? = none

// A drag ends with a click on its first square, which mustn't paint over the arrow there.
var has_dragged = false

// The one square that the Tab key stops on.
var cursor = Square { column: 5, row: 3 }

live floor = workshop.draft?.floor() else game.shift.storeroom.floor
live robots: Traffic? = if game.is_editing { none } else { game.shift.traffic }
live is_filling = game.is_editing and workshop.chosen is :wall | :aisle | :crates

live is_painting = if game.is_editing {
  not workshop.chosen.is_goal()
} else {
  tools.chosen is :build(:paint(_))
}

pub view Pad() {
  <div
    class="pad"
    class.painting={@is_painting}
    role="group"
    aria-label="Floor"
    on.keydown={move_cursor(event)}
  >
    for square in @floor.tiles.keys() key square.name() {
      <button
        class="plain"
        id="square-{square.name()}"
        tabindex={if square == @cursor { 0 } else { -1 }}
        aria-label={sentences.square_label(@floor, @robots, square)}
        on.focus={@cursor = square}
        on.pointerdown={begin_stroke(square, event)}
        on.pointermove={follow_stroke(square, event)}
        on.pointerup={end_stroke(event)}
        on.pointercancel={end_stroke(event)}
        on.click={tap(square, event)}
      ></button>
    }
  </div>
}

fn tap(square: Square, event: PointerEvent) {
  is_from_keyboard = event.click_count == 0
  if @has_dragged and not is_from_keyboard { return }
  if game.is_editing { workshop.place(square, workshop.chosen) } else { tools.use_on(square) }
}

fn begin_stroke(square: Square, event: PointerEvent) {
  @has_dragged = false
  @stroke = if @is_painting and event.button == 0 {
    Stroke { pointer: event.id, last: square }
  } else {
    none
  }
}

fn end_stroke(event: PointerEvent) {
  if @stroke?.pointer == event.id { @stroke = none }
}

// The button where a drag began hears all of it, so the pointer's place is measured from `origin`.
fn follow_stroke(origin: Square, event: PointerEvent) {
  begun = copy @stroke else return
  if begun.pointer != event.id { return }

  across = (event.x / event.width).floor().to_int() else return
  down = (event.y / event.height).floor().to_int() else return
  target = Square.at(origin.column + across, origin.row + down) else return
  @stroke = Stroke { ..begun, last: target }
  if @is_filling { fill_line(begun.last, target) } else { paint_line(begun.last, target) }
}

fn fill_line(from: Square, to: Square) {
  if from == to { return }

  @has_dragged = true
  line = from.straight_line_to(to)
  for square in if line.is_empty() { [from, to] } else { line } {
    workshop.place(square, workshop.chosen)
  }
}

// Each square that the pointer leaves gets an arrow to the next. A wobble into a wall paints
// nothing, and a refusal ends the stroke, so that its reason stays on show.
fn paint_line(from: Square, to: Square) {
  line = from.straight_line_to(to)
  for place in 1..line.size {
    (here, next) = (line[place - 1], line[place])
    if not @floor.tile(here).is_aisle() or not @floor.tile(next).is_aisle() { continue }

    @has_dragged = true
    if not paint(here, here.direction_to(next) else panic("a line has no gaps")) {
      @stroke = none
      return
    }
  }
}

// Returns false if the arrow is refused.
fn paint(square: Square, direction: Direction) -> Bool {
  if game.is_editing {
    workshop.place(square, :arrow(direction))
    return workshop.refusal is none
  }

  game.build(square, :paint(direction))
  game.refusal is none
}

fn move_cursor(event: KeyEvent) {
  word = event.key.strip_prefix("Arrow") else return
  direction = Direction.from_name(word.lower_ascii()) else return
  event.prevent_default()
  if @cursor.next(direction) is some(next) { Window.focus("square-{next.name()}") }
}
