// The tries at the level or the puzzle that's open.
import ./attempt { Attempt }
import ./level { Level }
import ./saves
import ./shift { Shift }

pub var all: List<Attempt> = []

// Lists how a shift has ended, and saves any stars or fix that it has earned.
pub fn record(level: Level, shift: Shift) {
  attempt = Attempt.of(level, shift)
  @all.push(attempt)
  saves.write(level, :ended(shift, attempt))
}

pub fn forget() { @all.clear() }
