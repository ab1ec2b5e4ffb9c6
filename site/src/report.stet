// The panel that says how the shift is going, explains each jam, and says what to try next.
import icons { Icon }
import ./attempt { Attempt }
import ./current
import ./game
import ./levels
import ./navigation
import ./ring_diagram { RingDiagram }
import ./rings { Ring }
import ./robot { name_of }
import ./sentences
import ./stars { StarRow }
import ./traffic { Traffic }

pub view Report() {
  live is_jammed = not game.jams.is_empty()
  live is_finished = game.shift.is_finished()

  <section
    class="panel report"
    class.jam={@is_jammed}
    class.finished={@is_finished}
    aria-live="polite"
    tabindex="-1"
  >
    if @is_finished {
      <Result attempt={Attempt.of(game.level, game.shift)}/>
    } else {
      if game.is_out_of_time { <TooLong/> }
      if @is_jammed { <Jams/> } else if not game.is_out_of_time { <Story/> }
      if game.shift.was_helped { <ReplayButton class="primary"/> }
      if game.level.hint is some(hint) {
        <details key={game.level.id}><summary>"Need a hint?"</summary><p>{hint}</p></details>
      }
    }
    if game.has_surprise_orders {
      <button on.click={game.use_usual_orders()}>"Go back to the usual orders"</button>
    }
  </section>
}

view ReplayButton(...button) {
  <button on.click={game.replay()} ...>
    <Icon name={icons.rotate_ccw}/>"Replay the same orders"
  </button>
}

view TooLong() {
  <h2>"That took too long!"</h2>
  <p>
    "The robots were still going at step {game.shift.steps.with_commas()}, so the shift has stopped."
    if game.jams.is_empty() { " That's neither a jam nor a fix." }
  </p>
}

view Story() {
  <h2>
    if current.screen is :level(number) {
      "Level {number + 1}: {game.level.title}"
    } else if current.puzzle?.is_maker == false {
      "A friend's puzzle"
    } else {
      "Your puzzle"
    }
  </h2>
  if game.has_surprise_orders {
    <p>"Surprise orders! These are just for fun. Does your fix work for them too?"</p>
  } else {
    <p>{game.level.story}</p>
    if game.level.par is some(par) {
      <p class="target">
        <StarRow earned={3}/>
        "Fix it with {par.with_noun("change", "changes")}. You've made {game.changes}."
      </p>
    }
  }
  <p class="next">
    if game.shift.was_helped {
      "There's no jam right now. Would the robots manage by themselves, from the very start?"
    } else if game.shift.steps > 0 {
      "A robot claims the square ahead with a flag before it moves. If that square is taken, it waits."
    } else if game.changes > 0 and game.level.jams_untouched {
      "Press Play to test your fix."
    } else {
      "The dotted lines show where each robot will go. Press Play, and watch what happens!"
    }
  </p>
}

view Result(attempt: Attempt) {
  live earned = attempt.stars(game.level)

  if game.level.jams_untouched and not attempt.is_surprise { <StarRow earned={@earned}/> }
  <h2>"Every box is delivered!"</h2>
  <p>
    if not game.level.jams_untouched and not attempt.is_surprise {
      {game.level.story}
    } else if attempt.was_helped {
      "You helped along the way. Can the robots get through a replay with no help?"
    } else if attempt.is_surprise {
      "Your floor works for these surprise orders too."
    } else if @earned < 3 and game.level.par is some(par) {
      "Your fix works, with {attempt.changes} changes. For the last star, use only {par}."
    } else {
      "Your fix works, with only {attempt.changes.with_noun("change", "changes")}. Brilliant!"
    }
  </p>
  match current.screen {
    :level(number) if number + 1 < levels.all.size => <button
      class.primary={not attempt.was_helped}
      on.click={navigation.go_to(:level(number + 1))}
    >
      "Next level"<Icon name={icons.arrow_right}/>
    </button>
    :level(_) => <p>"That was the last level. Can you build a floor that no orders can jam?"</p>
    else => {}
  }
  <ReplayButton class.primary={attempt.was_helped}/>
  if not game.can_surprise {
    <p>"There's only one shelf, so there are no surprise orders to try."</p>
  } else if not attempt.was_helped {
    <button on.click={game.deal_surprise_orders()}>
      <Icon name={icons.dices}/>"Try surprise orders"
    </button>
  }
}

view Jams() {
  <h2>
    if game.jams.size == 1 { "Traffic jam!" } else { "{game.jams.size} traffic jams!" }
  </h2>
  for ring in game.jams key ring[0] { <Jam ring={ring} traffic={game.shift.traffic}/> }
  for sentence in sentences.bystanders(game.shift.traffic, game.jams) {
    <p class="bystander">{sentence}</p>
  }
  <p class="next">
    if game.shift.was_helped and game.changes > 0 {
      "Still stuck? Some fixes only work from the start, so replay to test yours."
    } else if game.offers_passing_place {
      "Paint an arrow, add a passing place or tell a robot to back up."
    } else {
      "Paint an arrow, or tell a robot to back up."
    }
  </p>
}

view Jam(ring: Ring, traffic: Traffic) {
  <RingDiagram ring={ring}/>
  <ol class="members">
    for member in ring {
      <li class="robot-{member}">
        <span>{sentences.waiting(traffic, member) else ""}</span>
        <button
          class="small"
          aria-label="Back up {name_of(member)}"
          on.click={game.back_up(member)}
        >
          "Back up"
        </button>
      </li>
    }
  </ol>
  <p class="why">{sentences.why_stuck(ring)}</p>
}
