// Reads and writes the save of whatever is open. Levels and puzzles are saved apart, and this file
// tells which it is, so that the rest of the page can play both alike.
import ./attempt { Attempt }
import ./current
import ./level { Level }
import ./levels
import ./my_puzzles
import ./progress
import ./shift { Shift }
import ./storeroom { Storeroom }

// `storeroom` has the child's changes on it.
pub data Saved { level: Level, storeroom: Storeroom }

// This is none if there's nothing to play: on the list, or for a puzzle that needs mending.
pub live latest: Saved? = read()

fn read() -> Saved? {
  if current.screen is :level(number) {
    return Saved { level: levels.all[number], storeroom: progress.storeroom(levels.all[number]) }
  }

  puzzle = try current.puzzle
  level = try puzzle.level(current.screen.id())
  Saved { storeroom: puzzle.storeroom(level), level }
}

pub type Work = changed_floor(Storeroom) | ended(Shift, Attempt)

pub fn write(played: Level, work: Work) {
  match (current.screen, work) {
    (:puzzle(id), :changed_floor(floor)) => my_puzzles.change(id, it => it.keep_work(played, floor))
    (:puzzle(id), :ended(shift, _)) => my_puzzles.change(id, it => it.record(played, shift))
    (_, :changed_floor(floor)) => progress.save_storeroom(played, floor)
    (_, :ended(_, attempt)) => progress.save_stars(played, attempt.stars(played))
  }
}
