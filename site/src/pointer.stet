// Follows a mouse or a finger over the pad, and hands its taps and drags to the brush. The button
// where a press began hears all of it, and `origin` is that button's square.
import browser
import ./brush
import ./square { Square }
import ./stroke { Point, Stroke, square_width, squares_under }

// A press with a tool that can be dragged. It's followed only for the pointer that began it.
data Press { pointer: Int, stroke: Stroke }

var press: Press? = none

// The latest press's number.
var presses_begun = 0

// The number of a press that has used the tool. It may end with a click on its first square, which
// mustn't use the tool there again.
var spent_press: Int? = none

pub fn click(square: Square, event: PointerEvent) {
  is_spent = @spent_press.take() == @presses_begun
  is_from_keyboard = event.click_count == 0
  if is_from_keyboard or not is_spent { brush.tap(square) }
}

pub fn begin_press(origin: Square, event: PointerEvent) {
  @presses_begun += 1
  @press = if brush.can_drag and event.button == 0 and point_of(origin, event) is some(start) {
    Press { pointer: event.id, stroke: Stroke(start) }
  } else {
    none
  }
}

pub fn follow_moves(origin: Square, event: PointerEvent) {
  if @press?.pointer != event.id { return }

  for move in moves_in(event) { follow_press(point_of(origin, move) else continue) }
}

// A refusal ends the drag, so that its reason stays on show.
fn follow_press(point: Point) {
  var held = copy @press else return
  path = held.stroke.move_to(point)
  @press = held
  for index in 1..path.size {
    effect = brush.drag_over(squares_under(path[index - 1], path[index]), @presses_begun)
    if effect != :unused { @spent_press = @presses_begun }
    if effect == :refused {
      @press = none
      return
    }
  }
}

// A tap doesn't wait for its click, since the browser sends none for a finger that has slipped.
pub fn end_press(origin: Square, event: PointerEvent) {
  if @press?.pointer != event.id { return }

  follow_moves(origin, event)
  ended = @press.take()?.stroke else return
  if ended.is_drag { return }

  @spent_press = @presses_begun
  if ended.start.square() is some(square) { brush.tap(square) }
}

pub fn cancel_press(event: PointerEvent) {
  if @press?.pointer == event.id { @press = none }
}

// Near an edge, the browser may give a finger's press to the button next door.
fn point_of(origin: Square, event: PointerEvent) -> Point? {
  Point {
    x: try ((F64(origin.column) + event.x / event.width) * F64(square_width)).floor().to_int(),
    y: try ((F64(origin.row) + event.y / event.height) * F64(square_width)).floor().to_int(),
  }
}

// A busy page gets several moves as one event, and a straight line to the last would cut their
// corners.
fn moves_in(event: PointerEvent) -> List<PointerEvent> {
  joined = browser.event_of(event.handle)?.as<browser.PointerEvent>() else return [event]
  if not joined.supports("getCoalescedEvents") { return [event] }

  earlier = joined.get_coalesced_events().map(move => PointerEvent {
    ..event,
    x: event.x + move.client_x - event.client_x,
    y: event.y + move.client_y - event.client_y,
  })

  earlier + [event]
}
