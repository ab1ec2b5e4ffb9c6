// What a tap or a drag on the floor does, with the tool that's in hand in play or in the editor.
import ./floor { Tile }
import ./floor_changes
import ./game
import ./navigation
import ./square { Direction, Square }
import ./tools { Tool }
import ./workshop

type Brush = play(Tool) | editor(Tile)

// What came of dragging over some squares.
pub type Effect = unused | used | refused

live in_hand: Brush = if navigation.is_editing {
  :editor(workshop.chosen)
} else {
  :play(tools.chosen)
}

live floor = workshop.draft?.floor() else game.shift.storeroom.floor

pub live can_drag = match @in_hand {
  :play(tool) => tool is :build(:paint(_))
  :editor(tile) => not tile.is_goal()
}

pub fn tap(square: Square) {
  match @in_hand {
    :play(_) => tools.use_on(square)
    :editor(tile) => workshop.put_tile(square, tile)
  }
}

// `drag` is the drag's number, so that one Undo can take back all of it.
pub fn drag_over(line: [Square], drag: Int) -> Effect {
  match @in_hand {
    :editor(tile) if tile is :wall | :aisle | :crates => fill(line, tile, drag)
    else => paint_arrows(line, drag)
  }
}

fn fill(line: [Square], tile: Tile, drag: Int) -> Effect {
  for square in line {
    if @floor.tile(square) != tile { workshop.put_tile(square, tile, drag: drag) }
  }

  :used
}

// Each square that the pointer leaves gets an arrow to the next, unless that's a wall, or only
// touches it at a corner.
fn paint_arrows(line: [Square], drag: Int) -> Effect {
  var effect = Effect.unused
  for index in 1..line.size {
    (here, next) = (line[index - 1], line[index])
    direction = here.direction_to(next) else continue
    if not @floor.tile(here).is_aisle() or not @floor.tile(next).is_aisle() { continue }

    if not paint_arrow(here, direction, drag) { return :refused }
    effect = :used
  }

  effect
}

// Returns false if it's refused.
fn paint_arrow(square: Square, direction: Direction, drag: Int) -> Bool {
  match @in_hand {
    :play(_) => floor_changes.change_square(square, :paint(direction), drag: drag)
    :editor(_) => workshop.put_tile(square, :arrow(direction), drag: drag)
  }
}
