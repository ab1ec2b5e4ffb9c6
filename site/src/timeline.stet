// One try at a shift, with every step that it has taken, so that a child can look back through it.
import ./conduct { all_behave }
import ./floor { is_against_arrow }
import ./misfit { Misfit }
import ./shift { Shift }
import ./storeroom { Storeroom }
import ./traffic { is_safe_move, nobody_moved }

pub type BadStepBack = at_start | was_helped | misfit(Misfit)

// There's a shift for each step, as the child last left it. Those after `shown` have been stepped
// back from.
pub type Timeline { pub readonly shifts: List<Shift>, pub readonly shown: Int = 0 }
  claim 0 <= @shown < @shifts.size
  claim every steps, shift in @shifts {
    shift.steps == steps and shift.orders() == @shifts[0].orders()
  }
  // The steps that are still to be shown again are all on the floor as it is now.
  claim every steps in @shown..@shifts.size {
    @shifts[steps].storeroom == @shifts[@shown].storeroom
  }
  claim every steps in 1..@shifts.size { follows(@shifts[steps - 1], @shifts[steps]) }
  // A try that ends with no help had none at any step, and was all on one floor.
  claim @shifts[@shifts.size - 1].was_helped or every shift in @shifts {
    not shift.was_helped and identical(shift.storeroom, @shifts[0].storeroom)
  }
  claim @shown > 0 or not @shifts[@shifts.size - 1].was_helped

// Each robot drove to the square that it had claimed, and with no help it's just what a step gives.
spec fn follows(before: Shift, after: Shift) -> Bool {
  is_safe_move(before.traffic, after.traffic)
    and (every number, spot in before.traffic.spots {
      after.traffic.spots[number].square == spot.destination()
    })
    and (after.was_helped or identical(after.storeroom, before.storeroom))
    and (after.was_helped or identical(after, before.stepped()))
}

pub fn Timeline.new(take start: Shift) -> Timeline {
  require start.steps == 0
  claim identical(result.now(), start) and not result.is_looking_back()

  Timeline { shifts: [start] }
}

pub fn Timeline.now(self) -> read Shift { @shifts[@shown] }

pub fn Timeline.is_looking_back(self) -> Bool { @shown < @shifts.size - 1 }

// Whether there was help at any step, even one that has been stepped back from.
fn Timeline.was_helped(self) -> Bool { @shifts[@shifts.size - 1].was_helped }

// A step that was taken before is shown again, since working it out afresh would lose any help.
pub fn Timeline.step(edit self) {
  claim @shown == old @shown + 1 and follows(old @now(), @now())
  claim @now().storeroom == old @now().storeroom and @was_helped() == old @was_helped()
  claim if old @is_looking_back() {
    identical(@shifts, old @shifts)
  } else {
    identical(@now(), (old @now()).stepped()) and identical(@shifts[..@shown], old @shifts[..])
  }

  // Even a step that was first taken on another floor obeys the arrows on this one.
  claim every number, before in old @now().traffic.spots {
    (old @now().robots)[number].activity == :backing_up
      or not is_against_arrow(
        old @now().storeroom.floor,
        before.square,
        @now().traffic.spots[number].square,
      )
  }

  proof next_moves_obey_arrows(@now())
  if not @is_looking_back() { @shifts.push(@now().stepped()) }
  @shown += 1
}

proof fn next_moves_obey_arrows(shift: Shift) {
  claim every number, spot in shift.traffic.spots {
    shift.robots[number].activity == :backing_up
      or not is_against_arrow(shift.storeroom.floor, spot.square, spot.destination())
  }
}

pub fn Timeline.step_back(edit self) fails BadStepBack {
  claim succeeds
    == (old @shown > 0
      and not (old @shown == 1 and old @was_helped())
      and (old @shifts).get(old @shown - 1) is some(before)
      and all_behave(old @now().storeroom.floor, before.traffic, before.robots))
  claim if fails { identical(self, old self) } else { @shown == old @shown - 1 }

  // The floor and the orders stay, and looking back neither counts as help nor wipes any out.
  claim @now().storeroom == old @now().storeroom and @now().orders() == old @now().orders()
  claim @was_helped() == old @was_helped()

  // The robots are as they were at every step, and the steps ahead aren't touched at all.
  claim @shifts.size == old @shifts.size and every steps, before in old @shifts {
    @shifts[steps].robots == before.robots
      and @shifts[steps].traffic == before.traffic
      and (steps < old @shown or identical(@shifts[steps], before))
  }

  if @shown == 0 { fail BadStepBack.at_start }

  // From step 0, Play has to go as Replay does, so it couldn't show the help again.
  if @shown == 1 and @was_helped() { fail BadStepBack.was_helped }

  earlier = @shown - 1
  if @shifts[earlier].storeroom != @now().storeroom {
    moved = @shifts[earlier].on_later_floor(@now().storeroom) catch found {
      fail BadStepBack.misfit(found)
    }

    @shifts[earlier] = moved
  } else {
    proof conduct.behave_on_equal_floor(
      @shifts[earlier].storeroom.floor,
      @now().storeroom.floor,
      @shifts[earlier].traffic,
      @shifts[earlier].robots,
    )
  }

  @shown = earlier
}

// This and `back_up` do what a Shift's do, to the step that's on show.
pub fn Timeline.change_floor(edit self, storeroom: Storeroom) -> Bool {
  claim result or identical(self, old self)
  claim if result {
    @now().storeroom == storeroom and @was_helped() == (@shown > 0)
  }

  claim @shown == old @shown and not (result and @is_looking_back())

  var changed = copy @now()
  if not changed.change_floor(storeroom) { return false }
  @go_on_from(changed)
  true
}

pub fn Timeline.back_up(edit self, number: Int) -> Bool {
  claim if result { @now().was_helped } else { identical(self, old self) }
  claim @shown == old @shown and (identical(self, old self) or not @is_looking_back())

  var changed = copy @now()
  if not changed.back_up(number) { return false }

  // Telling a robot that's backing up already changes nothing, so the later steps still stand.
  if changed != @now() { @go_on_from(changed) }
  true
}

fn Timeline.go_on_from(edit self, take changed: Shift) {
  proved require changed.steps == @shown and changed.orders() == @now().orders()
  proved require nobody_moved(@now().traffic, changed.traffic)
    and changed.was_helped == (@shown > 0)

  @shifts.truncate(@shown)
  @shifts.push(changed)
}
