// The panel that says how the shift is going, explains each jam, and says what to try next.
import icons { Icon }
import ./attempt { Attempt }
import ./game
import ./levels
import ./ring_diagram { RingDiagram }
import ./rings { Ring }
import ./robot { name_of }
import ./sentences
import ./stars { StarRow }
import ./traffic { Traffic }

pub view Report() {
  live is_jammed = not game.jams.is_empty()
  live is_finished = game.shift.is_finished()

  <section
    class="panel report"
    class.jam={@is_jammed}
    class.finished={@is_finished}
    aria-live="polite"
    tabindex="-1"
  >
    if @is_finished {
      <Result attempt={Attempt.of(game.level, game.shift)}/>
    } else {
      if @is_jammed { <Jams/> } else { <Story/> }
      if game.shift.was_helped { <ReplayButton class="primary"/> }
      <details key={game.level.id}>
        <summary>"Need a hint?"</summary><p>{game.level.hint}</p>
      </details>
    }
  </section>
}

view ReplayButton(...button) {
  <button on.click={game.replay()} ...>
    <Icon name={icons.rotate_ccw}/>"Replay the same orders"
  </button>
}

view Story() {
  <h2>"Level {game.level_number + 1}: {game.level.title}"</h2>
  <p>{game.level.story}</p>
  <p class="next">
    if game.shift.was_helped {
      "There's no jam right now. Would the robots manage by themselves, from the very start?"
    } else if game.shift.steps > 0 {
      "A robot claims the square ahead with a flag before it moves. If that square is taken, it waits."
    } else if game.changes > 0 {
      "Press Play to test your fix. The orders are the same every time."
    } else {
      "The dotted lines show where each robot will go. Press Play, and watch what happens!"
    }
  </p>
  <p class="target">
    <StarRow earned={3}/>
    "Fix it with {game.level.par.with_noun("change", "changes")}. You've made {game.changes}."
  </p>
}

view Result(attempt: Attempt) {
  live earned = attempt.stars(game.level.par)

  <StarRow earned={@earned}/>
  <h2>"Every box is delivered!"</h2>
  <p class="verdict">
    match @earned {
      1 => "You helped along the way. For more stars, fix the floor so that a replay needs no help."
      2 => "Your fix works, with {attempt.changes} changes. For the last star, use only {game.level.par}."
      else => "Your fix works, with only {attempt.changes.with_noun("change", "changes")}. Brilliant!"
    }
  </p>
  <ReplayButton class.primary={@earned == 1}/>
  if game.level_number + 1 < levels.all.size {
    <button class.primary={@earned > 1} on.click={game.open_level(game.level_number + 1)}>
      "Next level"<Icon name={icons.arrow_right}/>
    </button>
  }
}

view Jams() {
  <h2>
    if game.jams.size == 1 { "Traffic jam!" } else { "{game.jams.size} traffic jams!" }
  </h2>
  for ring in game.jams key ring[0] { <Jam ring={ring} traffic={game.shift.traffic}/> }
  for sentence in sentences.bystanders(game.shift.traffic, game.jams) {
    <p class="bystander">{sentence}</p>
  }
  <p class="next">
    if game.shift.was_helped and game.changes > 0 {
      "Still stuck? Some fixes only work from the start, so replay to test yours."
    } else {
      "Paint an arrow, add a passing place or tell a robot to back up."
    }
  </p>
}

view Jam(ring: Ring, traffic: Traffic) {
  <RingDiagram ring={ring}/>
  <ol class="members">
    for member in ring {
      <li class="robot-{member}">
        <span>{sentences.waiting(traffic, member) else ""}</span>
        <button
          class="small"
          aria-label="Back up {name_of(member)}"
          on.click={game.back_up(member)}
        >
          "Back up"
        </button>
      </li>
    }
  </ol>
  <p class="why">{sentences.why_stuck(ring)}</p>
}
