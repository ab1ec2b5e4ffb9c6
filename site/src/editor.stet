// The screen on which a puzzle is built.
import icons { Icon }
import ./advice { Advice }
import ./board { DraftBoard }
import ./floor { Tile, Toy }
import ./navigation
import ./order_form { OrderForm }
import ./puzzle { Puzzle }
import ./puzzle_bar { PuzzleBar }
import ./refusals
import ./robot { name_of }
import ./scenery { TilePicture }
import ./square { Direction }
import ./workshop

pub view Editor(puzzle: Puzzle) {
  live floor = puzzle.design.floor()
  live fault = puzzle.design.fault()

  <section class="storeroom editor" aria-label="Editor">
    <Palette robots={puzzle.design.orders.size}/>
    <DraftBoard floor={@floor} fault={@fault}/>
    <div class="controls">
      <button class="primary" disabled={@fault is not none} on.click={navigation.play_puzzle()}>
        <Icon name={icons.play}/>"Try it out"
      </button>
      <p class="to-mend" class.ready={@fault is none} role="status">
        if @fault is some(fault) {
          {refusals.explain_fault(@floor, fault)}
        } else {
          "It's ready to play!"
        }
      </p>
    </div>
  </section>
  <div class="panels">
    <PuzzleBar puzzle={puzzle}/>
    if puzzle.has_progress() {
      <p class="panel caution">
        "Changing the floor, robots or orders clears this puzzle's changes, tries, stars and maker's fix."
      </p>
    }
    <OrderForm puzzle={puzzle}/>
  </div>
}

view Palette(robots: Int) {
  <div class="toolbar palette" role="group" aria-label="Tools">
    <div class="kind">
      <TileButton tile={:wall} label="Wall" shows_label={true}/>
      <TileButton tile={:aisle} label="Aisle" shows_label={true}/>
      <TileButton tile={:crates} label="Crates" shows_label={true}/>
    </div>
    <div class="kind">
      for direction in [Direction.left, Direction.up, Direction.down, Direction.right] {
        <TileButton tile={:arrow(direction)} label="Arrow {direction.name}"/>
      }
    </div>
    <button class="undo" disabled={not workshop.history.can_undo()} on.click={workshop.undo_edit()}>
      <Icon name={icons.undo_2}/>"Undo"
    </button>
    <div class="kind">
      for toy in Toy.all {
        <TileButton tile={:shelf(toy)} label="The {toy.name} shelf"/>
      }
    </div>
    <div class="kind">
      for robot in 0..robots {
        <TileButton tile={:home(robot)} label="{name_of(robot)}'s home"/>
      }
    </div>
  </div>
  <Advice
    text={advice(workshop.chosen)}
    refusal={workshop.refusal}
    has_cleared={workshop.has_cleared}
  />
}

fn advice(tile: Tile) -> Text {
  match tile {
    :wall => "Tap or drag to build walls. A wall covers whatever was there."
    :aisle => "Tap or drag to lay the aisles that the robots drive along."
    :crates | :passing_place =>
      "Tap or drag to stack crates. A player can clear the ones beside an aisle."
    :arrow(_) => "Tap a square, or drag along an aisle, to make it one-way."
    :shelf(toy) =>
      "Tap beside an aisle to put the {toy.name} shelf there. Tap elsewhere to move it."
    :home(robot) =>
      "Tap beside an aisle to put {name_of(robot)}'s home there. Tap elsewhere to move it."
  }
}

view TileButton(tile: Tile, label: Str, shows_label: Bool = false) {
  <button
    aria-label={label}
    aria-pressed={tile == workshop.chosen}
    data-tip={if shows_label { none } else { some(label) }}
    on.click={workshop.choose(tile)}
  >
    <svg viewBox="-50 -50 100 100" aria-hidden="true"><TilePicture tile={tile}/></svg>
    if shows_label { <span>{label}</span> }
  </button>
}
