// How one run through the orders went, and the stars that it earns.
import ./level { Level }
import ./shift { Shift }

pub type Stars = Int where 0 <= it <= 3

// An attempt that isn't finished ended in a jam, unless it took too long.
pub data Attempt {
  is_finished: Bool,
  took_too_long: Bool,
  was_helped: Bool,
  is_surprise: Bool,
  steps: Int,
  changes: Int,
}

pub fn Attempt.of(level: Level, shift: Shift) -> Attempt {
  Attempt {
    is_finished: shift.is_finished(),
    took_too_long: level.is_out_of_time(shift),
    was_helped: shift.was_helped,
    is_surprise: shift.orders() != level.orders,
    steps: shift.steps,
    changes: level.changes_in(shift.storeroom),
  }
}

// Surprise orders earn nothing, since they may be so easy that they need no fix. Nor does a
// puzzle that needs none.
pub fn Attempt.stars(self, level: Level) -> Stars {
  claim (result >= 1) == (@is_finished and not @is_surprise and level.jams_untouched)
  claim (result >= 2) == (result >= 1 and not @was_helped)
  claim (result == 3) == (result >= 2 and level.par is some(par) and @changes <= par)

  if not @is_finished or @is_surprise or not level.jams_untouched { return 0 }
  if @was_helped { return 1 }
  if level.par is some(par) and @changes <= par { 3 } else { 2 }
}

pub fn Attempt.summary(self) -> Text {
  if @took_too_long { return "Took too long" }
  if not @is_finished { return "Jammed at step {@steps}" }
  "Done in {@steps} steps{if @was_helped { ", with help" } else { "" }}"
}
