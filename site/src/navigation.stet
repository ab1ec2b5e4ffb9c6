// Going from one screen to another, and between playing a puzzle and editing it. The tasks keep the
// shift in step with the save, which the editor or another tab may change.
import ./attempts
import ./current
import ./floor_changes
import ./game
import ./my_puzzles
import ./progress
import ./saves
import ./screen { Screen }

var wants_to_play = true

pub live is_editing = current.puzzle is not none and (not @wants_to_play or saves.latest is none)

// A puzzle that has needed mending, or has gone from the list, isn't played again until Try it out.
task follow_nothing_to_play {
  run while saves.latest is none
  restart on current.screen

  @wants_to_play = false
  restart_from_save()
}

// A puzzle that's only been renamed or fixed keeps its shift.
task follow_saved_level {
  restart on saves.latest?.level

  latest = copy saves.latest?.level else return
  is_redesigned = latest.sketch != game.level.sketch or latest.orders != game.level.orders
  if is_redesigned { restart_from_save() } else { game.set_level(latest) }
}

// A floor is saved whole, so this tab has to take up another's changes before it makes its own.
task follow_saved_floor {
  restart on saves.latest

  if saves.latest is some(saved) and saved.storeroom != game.shift.storeroom {
    floor_changes.forget_undo()
    game.start_shift(saved.storeroom, game.shift.orders())
  }
}

pub fn go_to(screen: Screen) {
  if screen != current.screen { go_afresh_to(screen) }
}

// Unlike `go_to`, this also restarts the screen that's on show already.
fn go_afresh_to(screen: Screen) {
  current.switch_to(screen)
  @wants_to_play = true
  restart_from_save()
}

// All that isn't saved is forgotten: the tries, Undo, the shift and any surprise orders.
fn restart_from_save() {
  attempts.forget()
  floor_changes.forget_undo()
  saved = copy saves.latest else return game.use_usual_orders()
  game.set_level(saved.level)
  game.start_shift(saved.storeroom, saved.level.orders)
}

pub fn edit_puzzle() {
  game.pause()
  game.clear_refusal()
  @wants_to_play = false
}

pub fn play_puzzle() { @wants_to_play = true }

pub fn erase_for_new_player() {
  progress.forget_all()
  my_puzzles.forget_all()
  go_afresh_to(:level(0))
}
