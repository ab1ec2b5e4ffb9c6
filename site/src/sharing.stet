// The Share button, and the dialog that gives a puzzle's link for a friend.
import browser
import icons { Icon }
import widgets/dialog
import ./challenge { Challenge }
import ./game
import ./link
import ./puzzle { Puzzle }
import ./refusals

pub view ShareButton(puzzle: Puzzle, ...button) {
  var is_open = false

  fn open() {
    game.pause()
    @is_open = true
  }

  <button on.click={open()} ...><Icon name={icons.share_2}/>"Share"</button>
  if @is_open {
    <ShareDialog challenge={Challenge.of(puzzle)} on.close={@is_open = false}/>
  }
}

// A link is only given for what would pass the check that the friend's page makes.
view ShareDialog(challenge: Challenge, on.close) {
  <dialog.Dialog class="sharing" aria-label="Share this puzzle" on.close={on.close()}>
    <h2>"Share this puzzle"</h2>
    match challenge.flaw() {
      none => <Link code={link.write(challenge)}/>
      some(:unplayable) => <p>
        "It has to be finished first. "
        if challenge.design.fault() is some(fault) {
          {refusals.explain_fault(challenge.design.floor(), fault)}
        }
      </p>
      some(:no_jam) => <p>
        "It doesn't jam, so your friend would have nothing to fix. Edit it until it does."
      </p>
      some(:no_fix) => <p>
        "It needs a fix first. Change the floor as you play, until the robots get from start to finish with no help."
      </p>
    }
    <footer><button on.click={on.close()}>"Close"</button></footer>
  </dialog.Dialog>
}

view Link(code: Str) {
  var status = ""
  live address = "{window.origin}{link.address(code)}"

  action copy_link() {
    skip if running

    was_copied = await Clipboard.write(@address)
    @status = if was_copied {
      "Copied!"
    } else {
      "This browser wouldn't copy it. Select the link, and copy it yourself."
    }
  }

  <p>"Send this link to a friend. Can they fix it too?"</p>
  <textarea aria-label="Link" readonly value={@address}></textarea>
  <div class="row">
    <button class="primary" autofocus on.click={copy_link()}>
      <Icon name={icons.link}/>"Copy link"
    </button>
    <span role="status">{@status}</span>
  </div>
}
