// A grid of clear buttons that lies over the board, so that any square can be tapped, dragged from
// or reached with the arrow keys.
import ./brush
import ./floor { Floor }
import ./pointer
import ./sentences
import ./square { Direction, Square }
import ./traffic { Traffic }

// The one square that the Tab key stops on.
var cursor = Square { column: 5, row: 3 }

// A draft has no traffic.
pub view Pad(floor: Floor, traffic: Traffic? = none) {
  <div
    class="pad"
    class.painting={brush.can_drag}
    role="group"
    aria-label="Floor"
    on.keydown={move_cursor(event)}
  >
    for square in floor.tiles.keys() key square.name() {
      <button
        class="plain"
        id="square-{square.name()}"
        tabindex={if square == @cursor { 0 } else { -1 }}
        aria-label={sentences.square_label(floor, traffic, square)}
        on.focus={@cursor = square}
        on.pointerdown={pointer.begin_press(square, event)}
        on.pointermove={pointer.follow_moves(square, event)}
        on.pointerup={pointer.end_press(square, event)}
        on.pointercancel={pointer.cancel_press(event)}
        on.click={pointer.click(square, event)}
      ></button>
    }
  </div>
}

fn move_cursor(event: KeyEvent) {
  word = event.key.strip_prefix("Arrow") else return
  direction = Direction.from_name(word.lower_ascii()) else return
  event.prevent_default()
  if @cursor.next(direction) is some(next) { Window.focus("square-{next.name()}") }
}
