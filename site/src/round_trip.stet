// The proof that stepping back and then forward again changes nothing. The page runs none of this.
import ./timeline { Timeline }

// Any number of steps back, and as many forward, come to the same shift with the same ones ahead.
pub proof fn back_and_forth(start: Timeline, steps: Size) {
  decreases steps
  claim if there_and_back(start, steps) is some(end) {
    end.shown == start.shown
      and end.shifts.size == start.shifts.size
      and every step in start.shown..start.shifts.size {
        identical(end.shifts[step], start.shifts[step])
      }
  }

  if steps > 0 and gone_back(start) is some(earlier) { back_and_forth(earlier, steps - 1) }
}

// It's none if a step back is refused.
spec fn there_and_back(start: Timeline, steps: Size) -> Timeline? {
  decreases steps

  if steps == 0 { return start }
  gone_forward(try there_and_back(try gone_back(start), steps - 1))
}

// These two are ordinary functions only because the prover asks for one around a call that edits.
fn gone_back(take timeline: Timeline) -> Timeline? {
  timeline.step_back() catch _ { return none }
  timeline
}

fn gone_forward(take timeline: Timeline) -> Timeline {
  timeline.step()
  timeline
}
