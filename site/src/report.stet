// The panel that says how the shift is going, and explains each jam.
import ./game
import ./ring_diagram { RingDiagram }
import ./rings { Ring }
import ./robot { name_of }
import ./sentences
import ./traffic { Traffic }

pub view Report() {
  <section
    class="panel report"
    class.jam={not game.jams.is_empty()}
    aria-live="polite"
    tabindex="-1"
  >
    if game.jams.is_empty() { <Story/> } else { <Jams/> }
    <details key={game.level.id}><summary>"Need a hint?"</summary><p>{game.level.hint}</p></details>
  </section>
}

view Story() {
  <h2>"Level {game.level_number + 1}: {game.level.title}"</h2>
  <p>{game.level.story}</p>
  <p>
    "A robot claims the square ahead with a flag before it moves. If that square is taken, it waits."
  </p>
}

view Jams() {
  <h2>
    if game.jams.size == 1 { "Traffic jam!" } else { "{game.jams.size} traffic jams!" }
  </h2>
  for ring in game.jams key ring[0] { <Jam ring={ring} traffic={game.shift.traffic}/> }
  for sentence in sentences.bystanders(game.shift.traffic, game.jams) {
    <p class="bystander">{sentence}</p>
  }
}

view Jam(ring: Ring, traffic: Traffic) {
  <RingDiagram ring={ring}/>
  <ol class="members">
    for member in ring {
      <li class="robot-{member}">
        <span>{sentences.waiting(traffic, member) else ""}</span>
        <button
          class="small"
          aria-label="Back up {name_of(member)}"
          on.click={game.back_up(member)}
        >
          "Back up"
        </button>
      </li>
    }
  </ol>
  <p class="why">{sentences.why_stuck(ring)}</p>
}
