// One try at a shift, with every step that it has taken, so that a child can look back through it.
import ./misfit { Misfit }
import ./shift { Shift }
import ./storeroom { Storeroom }

pub type Refusal = at_start | was_helped | misfit(Misfit)

// There's a shift for each step, as the child last left it. Those after `shown` have been stepped
// back from.
pub type Timeline { shifts: List<Shift>, shown: Int = 0 }
  claim 0 <= @shown < @shifts.size

pub fn Timeline.new(take start: Shift) -> Timeline {
  require start.steps == 0

  Timeline { shifts: [start] }
}

pub fn Timeline.now(self) -> read Shift { @shifts[@shown] }

pub fn Timeline.is_looking_back(self) -> Bool { @shown < @shifts.size - 1 }

// A step that was taken before is shown again, since working it out afresh would lose any help.
pub fn Timeline.step(edit self) {
  if not @is_looking_back() {
    var next = copy @now()
    next.step()
    @shifts.push(next)
  }

  @shown += 1
}

pub fn Timeline.step_back(edit self) fails Refusal {
  if @shown == 0 { fail Refusal.at_start }

  // From step 0, Play has to go as Replay does, so it couldn't show the help again.
  if @shown == 1 and @shifts[@shifts.size - 1].was_helped { fail Refusal.was_helped }

  earlier = @shown - 1
  if @shifts[earlier].storeroom != @now().storeroom {
    moved = @shifts[earlier].on_later_floor(@now().storeroom) catch found {
      fail Refusal.misfit(found)
    }

    @shifts[earlier] = moved
  }

  @shown = earlier
}

// This and `back_up` do what a Shift's do, to the step that's on show.
pub fn Timeline.move_to(edit self, storeroom: Storeroom) -> Bool {
  var changed = copy @now()
  if not changed.move_to(storeroom) { return false }
  @go_on_from(changed)
  true
}

pub fn Timeline.back_up(edit self, number: Int) -> Bool {
  var changed = copy @now()
  if not changed.back_up(number) { return false }

  // Telling a robot that's backing up already changes nothing, so the later steps still stand.
  if changed != @now() { @go_on_from(changed) }
  true
}

fn Timeline.go_on_from(edit self, take changed: Shift) {
  @shifts.truncate(@shown)
  @shifts.push(changed)
}
