// Opening a friend's link. Every try reads the link from the address, where it stays only while
// it's waiting, so that a reload tries it again.
import router
import widgets/dialog
import ./challenge { Flaw }
import ./game
import ./link
import ./my_puzzles
import ./navigation

// What has become of the latest link. In each of the last three, it's waiting.
type Status =
  // There's no link, or it has opened, or the child has finished with it.
  | settled
  // It's no longer in the address, but a message still says why it didn't open.
  | dropped(reason: Text)
  // A message says that the list is full. `deletions` counts the puzzles ever deleted by then.
  | no_room(title: Text, deletions: Int)
  // Its puzzle is open, but a message says that the browser couldn't save it.
  | not_saved(title: Text)
  // The child has closed one of those two messages, so only My puzzles offers it.
  | put_off(title: Text)

var status = Status.settled

live waiting_title: Text? = match @status {
  :settled | :dropped(_) => none
  :no_room(title, _) | :not_saved(title) | :put_off(title) => title
}

live message: Text? = match @status {
  :settled | :put_off(_) => none
  :dropped(reason) => reason
  :no_room(_, _) =>
    "You have twelve puzzles already. Delete one first, and then press Try again in My puzzles."
  :not_saved(_) => "This browser couldn't save its puzzle. You can play it for now, but it won't stay in your list."
}

// The last link that opened. It's watched in every status, since its puzzle may be lost even after
// a later link has been refused.
data Opened { code: Text, id: Int }

var last_opened: Opened? = none

task follow_address {
  restart on router.fragment()

  try_address()

  // Following a waiting link again doesn't change the address.
  while @waiting_title is not none {
    await Window.wait_for(["popstate"])
    try_address()
  }
}

// The full list may have been a save that another tab's then replaced. Room that the child makes is
// left for the link that they choose.
task follow_full_list {
  restart on my_puzzles.all

  if @status is :no_room(_, deletions) and deletions == my_puzzles.deletions { try_address() }
}

// Another tab's save may have filled the list first, or brought in the same puzzle. The link then
// goes back in the address, and `follow_address` tries it as it would a new one.
task follow_lost_puzzle {
  run while @last_opened is some(opened) and my_puzzles.is_lost(opened.id)

  lost = @last_opened.take() else return
  router.replace(link.address(lost.code))
}

fn try_address() {
  fragment = router.fragment()
  if fragment.is_empty() {
    @status = if @message is some(reason) { :dropped(reason) } else { :settled }
    return
  }

  @status = receive(link.code_in(fragment) else "")

  // The robots stop, so that there's time to read the message.
  if @message is not none { game.pause() }

  // Otherwise a reload would bring back a puzzle that has since been edited or deleted.
  if @waiting_title is none { clear_address() }
}

// This drops a waiting link, since `follow_address` then finds none.
pub fn clear_address() { router.replace("/") }

fn receive(code: Str) -> Status {
  challenge = link.read(code) else return :dropped(
    "It's damaged, or part of it is missing. Ask your friend for the whole link."
  )

  id = my_puzzles.receive(challenge) catch reason {
    return match reason {
      :flawed(flaw) => :dropped(explain(flaw))
      :full => :no_room(challenge.puzzle().name(), my_puzzles.deletions)
    }
  }

  @last_opened = Opened { code, id }
  navigation.go_to(:puzzle(id))
  navigation.play_puzzle()
  if my_puzzles.is_saved { :settled } else { :not_saved(challenge.puzzle().name()) }
}

table explain(flaw: Flaw) -> Str {
  :unplayable => "Its puzzle isn't finished, so it can't be played."
  :no_jam     => "Its puzzle doesn't jam, so there's nothing to fix."
  :no_fix     => "Its puzzle doesn't come with a fix that works."
}

fn close_message() {
  @status = if @waiting_title is some(title) { :put_off(title) } else { :settled }
}

pub view LinkMessage() {
  reason = @message else return

  <dialog.AlertDialog
    class="link-message"
    aria-label="That link didn't open"
    on.close={close_message()}
  >
    <h2>"That link didn't open"</h2>
    <p>{reason}</p>
    <footer>
      if @waiting_title is not none { <button on.click={try_address()}>"Try again"</button> }
      <button class="primary" autofocus on.click={close_message()}>"OK"</button>
    </footer>
  </dialog.AlertDialog>
}

pub view WaitingLink() {
  if @status is :put_off(title) {
    <div class="waiting">
      <p>"The link to “{title}” is waiting for room in your list."</p>
      <button class="primary" on.click={try_address()}>"Try again"</button>
      <button on.click={clear_address()}>"Never mind"</button>
    </div>
  }
}
