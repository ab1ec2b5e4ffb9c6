// The open puzzle's title and stars, and what can be done with it besides playing.
import icons { Icon }
import ./navigation
import ./puzzle { Puzzle }
import ./sharing { ShareButton }
import ./stars { StarRow }

pub view PuzzleBar(puzzle: Puzzle) {
  <section class="panel puzzle-bar">
    <header><h2>{puzzle.name()}</h2><StarRow earned={puzzle.stars}/></header>
    if puzzle.par() is some(par) {
      <p class="par">"The third star asks for {par.with_noun("change", "changes")}."</p>
    }
    <div class="actions">
      <button on.click={navigation.go_to(:puzzle_list)}>
        <Icon name={icons.arrow_left}/>"All puzzles"
      </button>
      if not navigation.is_editing {
        <button on.click={navigation.edit_puzzle()}><Icon name={icons.pencil}/>"Edit"</button>
      }
      <ShareButton puzzle={puzzle}/>
    </div>
  </section>
}
