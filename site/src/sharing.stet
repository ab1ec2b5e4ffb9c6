// Giving a puzzle's link to a friend, and opening a friend's.
import browser
import icons { Icon }
import router
import widgets/dialog
import ./challenge { Challenge }
import ./game
import ./library { NotReceived }
import ./link
import ./my_puzzles
import ./puzzle { Puzzle }
import ./refusals

// The puzzle comes after the #, so it's never sent to the site's host.
const marker = "puzzle="

// Why the last link didn't open.
var message: Text? = none

// The last link that opened, and its puzzle's id.
data Opened { code: Text, id: Int }

var opened: Opened? = none

// The title of a good link's puzzle that couldn't be kept in the list. The link stays in the
// address.
var waiting: Text? = none

// If that link found the list full, how many puzzles had ever been deleted then.
var deletions_when_full: Int? = none

task follow_address {
  restart on router.fragment()

  open_link()
}

// Following the waiting link again doesn't change the address.
task follow_same_link {
  run while @waiting is not none

  loop {
    await Window.wait_for(["popstate"])
    open_link()
  }
}

// The full list may have been a save that another tab's then replaced. Room that the child makes is
// left for the link that they choose.
task follow_full_list {
  restart on my_puzzles.all

  if @message is not none and @deletions_when_full == my_puzzles.deletions { open_link() }
}

fn open_link() {
  @waiting = none
  @deletions_when_full = none
  fragment = router.fragment()
  if fragment.is_empty() { return }

  receive(fragment.strip_prefix(marker) else "")

  // Otherwise a reload would bring back a puzzle that has since been edited or deleted.
  if @waiting is none { forget_link() }
}

pub fn forget_link() { router.replace("/") }

// Another tab's save may have taken the last place in the list, or brought in the same puzzle.
task reopen_lost_link {
  run while @opened is some(last) and my_puzzles.is_lost(last.id)

  lost = @opened.take() else return
  router.replace("/#puzzle={lost.code}")
}

fn receive(code: Str) {
  challenge = link.read(code) else return refuse(
    "It's damaged, or part of it is missing. Ask your friend for the whole link."
  )

  id = my_puzzles.receive(challenge) catch reason {
    if reason == :full {
      @waiting = challenge.puzzle().name()
      @deletions_when_full = my_puzzles.deletions
    }

    return refuse(explain(reason))
  }

  @message = none
  @opened = Opened { code, id }
  game.open(:puzzle(id))
  game.play_puzzle()
  if not my_puzzles.is_saved {
    @waiting = challenge.puzzle().name()
    refuse(
      "This browser couldn't save its puzzle. You can play it for now, but it won't stay in your list."
    )
  }
}

fn refuse(reason: Str) {
  game.pause()
  @message = reason
}

table explain(reason: NotReceived) -> Str {
  :flawed(:unplayable) => "Its puzzle isn't finished, so it can't be played."
  :flawed(:no_jam)     => "Its puzzle doesn't jam, so there's nothing to fix."
  :flawed(:no_fix)     => "Its puzzle doesn't come with a fix that works."
  :full                => "You have twelve puzzles already. Delete one first, and then press Try again in My puzzles."
}

pub view LinkRefusal() {
  reason = @message else return

  <dialog.AlertDialog class="sharing" aria-label="That link didn't open" on.close={@message = none}>
    <h2>"That link didn't open"</h2>
    <p>{reason}</p>
    <footer>
      if @waiting is not none { <button on.click={open_link()}>"Try again"</button> }
      <button class="primary" autofocus on.click={@message = none}>"OK"</button>
    </footer>
  </dialog.AlertDialog>
}

pub view WaitingLink() {
  if @waiting is some(title) and @message is none {
    <div class="waiting">
      <p>"The link to “{title}” is waiting for room in your list."</p>
      <button class="primary" on.click={open_link()}>"Try again"</button>
      <button on.click={forget_link()}>"Never mind"</button>
    </div>
  }
}

pub view ShareButton(puzzle: Puzzle, ...button) {
  var is_open = false

  fn open() {
    game.pause()
    @is_open = true
  }

  <button on.click={open()} ...><Icon name={icons.share_2}/>"Share"</button>
  if @is_open {
    <ShareDialog challenge={Challenge.of(puzzle)} on.close={@is_open = false}/>
  }
}

// A link is only given for what would pass the check that the friend's page makes.
view ShareDialog(challenge: Challenge, on.close) {
  <dialog.Dialog class="sharing" aria-label="Share this puzzle" on.close={on.close()}>
    <h2>"Share this puzzle"</h2>
    match challenge.flaw() {
      none => <Link code={link.write(challenge)}/>
      some(:unplayable) => <p>
        "It has to be finished first. "
        if challenge.design.fault() is some(fault) {
          {refusals.explain_fault(challenge.design.floor(), fault)}
        }
      </p>
      some(:no_jam) => <p>
        "It doesn't jam, so your friend would have nothing to fix. Edit it until it does."
      </p>
      some(:no_fix) => <p>
        "It needs a fix first. Change the floor as you play, until the robots get from start to finish with no help."
      </p>
    }
    <footer><button on.click={on.close()}>"Close"</button></footer>
  </dialog.Dialog>
}

view Link(code: Str) {
  var status = ""
  live address = "{window.origin}/#{marker}{code}"

  action copy_link() {
    skip if running

    was_copied = await Clipboard.write(@address)
    @status = if was_copied {
      "Copied!"
    } else {
      "This browser wouldn't copy it. Select the link, and copy it yourself."
    }
  }

  <p>"Send this link to a friend. Can they fix it too?"</p>
  <textarea aria-label="Link" readonly value={@address}></textarea>
  <div class="row">
    <button class="primary" autofocus on.click={copy_link()}>
      <Icon name={icons.link}/>"Copy link"
    </button>
    <span role="status">{@status}</span>
  </div>
}
