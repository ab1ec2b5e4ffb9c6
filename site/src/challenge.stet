// A puzzle as it's passed to a friend. Anyone could have written one, so it's played through, with
// its fix and without, before it's believed.
import json { Json }
import ./design { Design }
import ./drafting { is_playable, is_stray }
import ./floor { Floor }
import ./puzzle { Puzzle, Title }
import ./shift { Shift }
import ./sketch
import ./square { Square }
import ./storeroom { Storeroom }
import ./trial { finishes_within, is_start, jams_within }

// It has no number of changes, since that's counted from the fix.
pub data Challenge { title: Title, design: Design, fix: Text? }

// A link may be opened long after it was made.
Challenge is Json { is_saved = true }

pub type Flaw = unplayable | no_jam | no_fix

pub fn Challenge.of(puzzle: Puzzle) -> Challenge {
  Challenge { title: puzzle.title, design: puzzle.design, fix: puzzle.fix }
}

// The puzzle as a friend gets it.
pub fn Challenge.puzzle(self) -> Puzzle {
  claim Challenge.of(result) == self
  claim result.work is none and result.stars == 0 and not result.is_maker

  Puzzle { title: @title, design: @design, is_maker: false, fix: @fix }
}

// Why it can be neither shared nor opened, or none if it's a fair challenge.
pub fn Challenge.flaw(self) -> Flaw? {
  // Untouched, it's playable and really jams.
  claim if result is none {
    is_playable(@design.floor(), @design.orders) and any start: Shift {
      is_start(start, @design.floor(), @design.orders) and jams_within(start, 1000)
    }
  }

  // Its fix has only what the tools can make, and gets every box delivered with no help.
  claim if result is none {
    @fix is some(text)
      and sketch.read(text) is some(fixed)
      and is_made_with_tools(@design.floor(), fixed)
      and any start: Shift {
        is_start(start, fixed, @design.orders) and finishes_within(start, 1000)
      }
  }

  floor = @design.floor()
  untouched = drafting.finish(floor, @design.orders) catch _ { return :unplayable }
  if trial.run(Shift(untouched, @design.orders)) != :jammed { return :no_jam }

  text = @fix else return :no_fix
  fixed = sketch.read(text) else return :no_fix
  if sketch.write(fixed) != text or not could_tools_make(floor, fixed) { return :no_fix }
  mended = Storeroom.of(fixed) catch _ { return :no_fix }
  if trial.run(Shift(mended, @design.orders)) != :finished { return :no_fix }
  none
}

fn could_tools_make(floor: Floor, fixed: Floor) -> Bool {
  claim result == is_made_with_tools(floor, fixed)

  drafting.stray_arrows(fixed).is_empty() and floor.could_become(fixed)
}

spec fn is_made_with_tools(floor: Floor, fixed: Floor) -> Bool {
  every square: Square {
    not is_stray(fixed, square) and match floor.tile(square) {
      :aisle | :arrow(_) => fixed.tile(square) is :aisle | :arrow(_)
      :crates => fixed.tile(square) is :crates | :passing_place
      else => fixed.tile(square) == floor.tile(square)
    }
  }
}
