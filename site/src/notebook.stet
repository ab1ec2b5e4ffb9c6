// A list of the tries at this level, so that a child can see whether a fix did any better.
import ./attempts
import ./game
import ./stars { StarRow }

pub view Notebook() {
  if attempts.all.is_empty() { return }

  <section class="panel">
    <h2>"Your tries"</h2>
    <ol class="tries">
      for index, attempt in attempts.all key index {
        <li>
          <b>"{index + 1}"</b>
          <span class={if attempt.is_finished { "done" } else { "stuck" }}>
            {attempt.summary()}
          </span>
          <small>{attempt.changes.with_noun("change", "changes")}</small>
          if attempt.is_surprise {
            <span class="surprise" role="img" aria-label="surprise orders">"🎲"</span>
          } else {
            <StarRow earned={attempt.stars(game.level)}/>
          }
        </li>
      }
    </ol>
  </section>
}
