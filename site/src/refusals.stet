// The reason that's given when something a child tried can't be done.
import ./drafting { BadArrow, Fault }
import ./floor { Floor }
import ./robot { name_of }
import ./shift { Shift }
import ./square { Square }
import ./storeroom { BadChange, Change, CutOff }
import ./timeline { BadStepBack }

// The board shows `cut_off` by striping the stranded squares and circling the goal.
pub data Refusal { text: Text, cut_off: CutOff? = none }

pub const passing_place_in_use = Refusal {
  text: "A robot is using that passing place. Let it drive out, or press Rewind first.",
}

pub const no_robot = Refusal { text: "There's no robot there. Tap the robot that should back up." }

pub const out_of_time = Refusal { text: "This shift has stopped. Press Rewind first." }

pub fn for_bad_change(floor: Floor, square: Square, change: Change, reason: BadChange) -> Refusal {
  text = match reason {
    :cuts_off(_) if change == :add_passing_place =>
      "A robot couldn't get there. Tap some crates that are beside an aisle."
    :cuts_off(cut_off) => return Refusal { text: explain_cut_off(floor, square, cut_off), cut_off }
    :not_an_aisle => "Arrows can only go on the aisles."
    :points_nowhere => "That arrow wouldn't lead anywhere. Pick one that points along the aisle."
    :not_crates => "There's no room there. Tap some crates to clear them away."
    :nothing_to_rub_out => "There's no arrow or passing place there to rub out."
  }

  Refusal { text }
}

pub fn for_bad_arrow(floor: Floor, square: Square, reason: BadArrow) -> Refusal {
  match reason {
    :takes_way(cut_off) => Refusal { text: explain_cut_off(floor, square, cut_off), cut_off }
    :covers_goal => Refusal { text: "An arrow can't go on a shelf or a home." }
  }
}

// What to mend next in a draft.
pub fn explain_fault(floor: Floor, fault: Fault) -> Text {
  match fault {
    :no_home(robot) => "{name_of(robot)} needs a home."
    :no_shelf(toy) => "The {toy.name} is on order, so it needs a shelf."
    :stray_arrows(squares) => "The arrow on {squares[0].name()} has to point at an aisle or a home."
    :out_of_reach(cut_off) => {
      goal = match floor.tile(cut_off.goal) {
        :shelf(toy) => "The {toy.name} shelf"
        :home(robot) => "{name_of(robot)}'s home"
        else => panic("a goal is a shelf or a home")
      }

      "{goal} is out of reach from {cut_off.stranded[0].name()}. Make a way to it from every striped square."
    }
  }
}

fn explain_cut_off(floor: Floor, arrow: Square, cut_off: CutOff) -> Text {
  from = cut_off.stranded.min_by(
    square => (square.column - arrow.column).abs() + (square.row - arrow.row).abs()
  ) else panic("nobody is stranded")
  match floor.tile(cut_off.goal) {
    :shelf(toy) =>
      "Not that arrow! A robot on {from.name()} could never get to the {toy.name} shelf."
    :home(robot) => "Not that arrow! {name_of(robot)} could never get home from {from.name()}."
    else => panic("a goal is a shelf or a home")
  }
}

pub fn cannot_back_up(shift: Shift, number: Int) -> Refusal {
  reason = if shift.steps == 0 {
    "hasn't set off yet. Press Play first."
  } else if shift.robots[number].activity == :finished {
    "has finished, and isn't in anyone's way."
  } else {
    "has no room to back up. Try another robot."
  }

  Refusal { text: "{name_of(number)} {reason}" }
}

pub fn cannot_step_back(floor: Floor, reason: BadStepBack) -> Refusal {
  text = match reason {
    :at_start => "This is the start, so there's no step to go back to."
    :was_helped =>
      "You helped in this try, so it only goes back to step 1. Press Rewind for a new try."
    :misfit(found) if floor.tile(found.square).is_open() => "A step ago, {name_of(found.robot)}'s route went against the new arrow on {found.square.name()}. Try Undo or Rewind."
    :misfit(found) => "A step ago, {name_of(found.robot)} needed a passing place on {found.square.name()}. Put it back, or press Rewind."
  }

  Refusal { text }
}
