// The tool that's in the child's hand, and the bar that it's chosen from.
import icons { Icon }
import ./advice { Advice }
import ./floor_changes
import ./game
import ./refusals
import ./square { Direction, Square }
import ./storeroom { Change }

pub type Tool = build(Change) | back_up

var picked: Tool = :build(:add_passing_place)

// An arrow stands in for a passing place, on a floor that can't have one.
pub live chosen: Tool = if @picked is :build(:add_passing_place) and not game.offers_passing_place {
  :build(:paint(:right))
} else {
  @picked
}

pub fn choose(tool: Tool) {
  @picked = tool
  game.clear_refusal()
}

pub fn use_on(square: Square) {
  match @chosen {
    :build(change) => floor_changes.change_square(square, change)
    :back_up => back_up_from(square)
  }
}

fn back_up_from(square: Square) {
  if robot_at(square) is some(number) {
    game.back_up(number)
  } else {
    game.refuse(refusals.no_robot)
  }
}

// During play, a robot is still drawn on the square that it's sliding off, even if another has
// claimed it. A moving robot is hard to hit, so the square that it has claimed counts too.
fn robot_at(square: Square) -> Int? {
  if game.is_playing and game.came_from.find(square) is some(number) { return number }
  game.shift.traffic.holder(square)
}

table advice(tool: Tool, offers_passing_place: Bool) -> Str {
  :build(:paint(_))          | _     => "Tap an aisle, or drag along it, to make it one-way. No route goes against an arrow."
  :build(:add_passing_place) | _     => "Tap some crates to make a place where one robot can wait while another goes by."
  :build(:rub_out)           | false => "Tap an arrow to take it away."
  :build(:rub_out)           | true  => "Tap an arrow or a passing place to take it away."
  :back_up                   | _     => "Tap a robot, and it will reverse until it's out of the way."
}

pub view Toolbar() {
  <div class="toolbar" role="group" aria-label="Tools">
    <div class="arrows">
      <span>"One-way"</span>
      for direction in [Direction.left, Direction.up, Direction.down, Direction.right] {
        <ToolButton
          tool={:build(:paint(direction))}
          class="icon"
          aria-label="Arrow {direction.name}"
        >
          <span style.rotate="{direction.degrees}deg"><Icon name={icons.arrow_big_right}/></span>
        </ToolButton>
      }
    </div>
    if game.offers_passing_place {
      <ToolButton tool={:build(:add_passing_place)}>
        <Icon name={icons.square_parking}/>"Passing place"
      </ToolButton>
    }
    <ToolButton tool={:back_up}><Icon name={icons.bot}/>"Back up"</ToolButton>
    <ToolButton tool={:build(:rub_out)}><Icon name={icons.eraser}/>"Rub out"</ToolButton>
    <div class="history">
      <button
        class="icon"
        aria-label="Undo"
        data-tip="Undo"
        disabled={not floor_changes.can_undo}
        on.click={floor_changes.undo_last()}
      >
        <Icon name={icons.undo_2}/>
      </button>
      <button
        class="icon"
        aria-label="Clear my changes"
        data-tip="Clear my changes"
        disabled={game.changes == 0}
        on.click={floor_changes.clear_all()}
      >
        <Icon name={icons.trash_2}/>
      </button>
    </div>
  </div>
  <Advice text={advice(@chosen, game.offers_passing_place)} refusal={game.refusal}/>
}

view ToolButton(tool: Tool, children: view(), ...button) {
  <button aria-pressed={tool == @chosen} on.click={choose(tool)} ...>children()</button>
}
