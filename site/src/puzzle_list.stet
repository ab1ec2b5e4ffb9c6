// "My puzzles": the child's own puzzles and their friends', and the ways to start another.
import icons { Icon }
import widgets/dialog
import ./design { Design }
import ./incoming_link { WaitingLink }
import ./levels
import ./library { max_puzzles }
import ./my_puzzles
import ./navigation
import ./puzzle { Puzzle }
import ./scenery { Scenery }
import ./stars { StarRow }

fn start(title: Str, design: Design) {
  id = my_puzzles.add(Puzzle { title, design }) else return
  navigation.go_to(:puzzle(id))
  navigation.edit_puzzle()
}

action delete(id: Int, name: Text) {
  skip if running

  if await dialog.confirm(
    "Delete “{name}”?",
    detail: "Its floor, its fix and its stars will be lost.",
    accept: "Delete",
    is_destructive: true,
  ) {
    my_puzzles.delete(id)
  }
}

pub view PuzzleList() {
  <section class="panel" tabindex="-1">
    <h2>"My puzzles: {my_puzzles.all.size} of {max_puzzles}"</h2>
    <WaitingLink/>
    if my_puzzles.all.is_empty() {
      <p>"There are none yet. Build a jam of your own, and challenge a friend to fix it!"</p>
    }
    <ul class="puzzles">
      for id, puzzle in my_puzzles.all key id { <Card id={id} puzzle={puzzle}/> }
    </ul>
  </section>
  <section class="panel starts">
    <h2>"Start a new puzzle"</h2>
    if my_puzzles.is_full {
      <p>"Your list is full. Delete a puzzle to make room for another."</p>
    } else {
      <button class="primary" on.click={start("My puzzle", Design.solid_wall())}>
        <Icon name={icons.brick_wall}/>"Start from solid wall"
      </button>
      for number, level in levels.all {
        <button on.click={start("Copy of {level.title}", Design.copy_of(level))}>
          <Icon name={icons.copy_plus}/>"Copy level {number + 1}"<small>{level.title}</small>
        </button>
      }
    }
  </section>
}

view Card(id: Int, puzzle: Puzzle) {
  <li>
    <button
      class="plain open"
      aria-label="Open {puzzle.name()}"
      on.click={navigation.go_to(:puzzle(id))}
    >
      <svg viewBox="0 0 1100 700" aria-hidden="true"><Scenery floor={puzzle.design.floor()}/></svg>
      <b>{puzzle.name()}</b>
    </button>
    <StarRow earned={puzzle.stars}/>
    <button
      class="icon ghost"
      aria-label="Delete {puzzle.name()}"
      data-tip="Delete"
      on.click={delete(id, puzzle.name())}
    >
      <Icon name={icons.trash_2}/>
    </button>
  </li>
}
