// How to play, and the keyboard's shortcuts.
import icons { Icon }
import widgets/dialog
import widgets/shortcuts { Command }
import ./current
import ./floor_changes
import ./game
import ./incoming_link
import ./navigation
import ./ring_diagram { RingDiagram }
import ./workshop

type Shortcut = play | step | step_back | replay | undo | help

live commands = [
  Command { id: Shortcut.play, label: "Play or pause", keys: "p" },
  Command { id: Shortcut.step, label: "Take one step", keys: "s" },
  Command { id: Shortcut.step_back, label: "Step back", keys: "b" },
  Command { id: Shortcut.replay, label: "Replay from the start", keys: "r" },
  Command { id: Shortcut.undo, label: "Undo a change", keys: "mod+z" },
  Command { id: Shortcut.help, label: "Show this help", keys: "?" },
]

var listener = shortcuts.Listener()
var is_open = false

pub fn press_shortcut(event: KeyEvent) {
  match @listener.press(event, @commands) else return {
    :help => open()
    :undo if navigation.is_editing => workshop.undo_edit()
    _ if navigation.is_editing or current.is_on_list => {}
    :play => game.play_or_pause()
    :step => game.step_once()
    :step_back => game.step_back()
    :replay => game.replay()
    :undo => floor_changes.undo_last()
  }
}

fn open() {
  game.pause()
  @is_open = true
}

// A club's computers are shared, so the next child can start from nothing.
action offer_new_player() {
  skip if running

  if await dialog.confirm(
    "Start over for a new player?",
    detail: "The stars and the changes on every level will be lost, and so will all your puzzles.",
    accept: "Start over",
    is_destructive: true,
  ) {
    navigation.erase_for_new_player()
    incoming_link.clear_address()
    @is_open = false
  }
}

pub view HelpButton(...button) {
  <button aria-label="How to play" on.click={open()} ...>
    <Icon name={icons.book_open}/><span class="wide-only">"How to play"</span>
  </button>
}

pub view HelpDialog() {
  if @is_open {
    <dialog.Dialog class="help" aria-label="How the robots work" on.close={@is_open = false}>
      <header>
        <h2>"How the robots work"</h2>
        <button class="primary" on.click={@is_open = false}>"Got it"</button>
      </header>
      <Rules/>
      <h3>"Keys"</h3>
      <p>"On the floor, the arrow keys choose a square, and Enter uses your tool."</p>
      <shortcuts.Sheet commands={@commands}/>
      <button on.click={offer_new_player()}>"New player…"</button>
    </dialog.Dialog>
  }
  <dialog.ConfirmDialog/>
}

view Rules() {
  <ol>
    <li>"A robot takes the shortest way to a shelf, and brings the box home."</li>
    <li>"Before each move, it claims the square ahead with a flag."</li>
    <li>"If another robot is on that square, or has claimed it, the robot waits."</li>
  </ol>
  <div class="example">
    <RingDiagram ring={[0, 1]}/>
    <p>
      "So robots never crash. But when a ring of them all wait for each other, nobody can ever move. Programmers call that a "
      <b>"deadlock"</b> "."
    </p>
  </div>
  <h3>"Stars"</h3>
  <ol>
    <li>"Get every box delivered. You can pause and help as much as you like."</li>
    <li>"Fix the floor, so that the robots get from start to finish with no help."</li>
    <li>"Do that with no more changes than the level asks for."</li>
  </ol>
  <h3>"Your own puzzles"</h3>
  <p>"Build a jam in My puzzles, and fix it yourself. Then Share gives you a link for a friend."</p>
}
