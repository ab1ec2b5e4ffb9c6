// A puzzle in a child's list: its design, its maker's fix, and the work that's been done on it.
import json { Json }
import ./attempt { Attempt, Stars }
import ./design { Design }
import ./drafting
import ./level { Level }
import ./shift { Shift }
import ./sketch
import ./square { Square }
import ./storeroom { Storeroom }
import ./trial

pub const max_title_size = 30

pub type Title = Text where it.char_count() <= max_title_size

pub data Puzzle {
  title: Title,
  design: Design,
  // It's false for a friend's puzzle, until that's edited.
  is_maker: Bool = true,
  // A sketch of the floor with the maker's smallest fix on it.
  fix: Text? = none,
  // A sketch of the floor with the changes that have been made in play.
  work: Text? = none,
  stars: Stars = 0,
}

Puzzle is Json

pub fn Puzzle.name(self) -> Text {
  if @title.is_blank() { "Untitled" } else { @title }
}

// The squares that the maker's fix changes.
fn Puzzle.fixed_squares(self) -> List<Square>? {
  fixed = try sketch.read(try @fix)
  @design.floor().differences(fixed)
}

// The number of changes for the third star.
pub fn Puzzle.par(self) -> Int? {
  claim if @fix is some(text) and sketch.read(text) is some(fixed) {
    result == @design.floor().differences(fixed).size
  } else {
    result is none
  }

  (try @fixed_squares()).size
}

// The level that it plays as, or none while there's something to mend.
pub fn Puzzle.level(self, id: Str) -> Level? {
  claim (result is none) == (@design.fault() is not none)
  claim if result is some(made) { @is_played_as(made) and made.par == @par() }

  storeroom = drafting.finish(@design.floor(), @design.orders) catch _ { return none }
  jams_untouched = trial.run(Shift(storeroom, @design.orders)) == :jammed
  Level {
    id,
    title: @name(),
    story: story(jams_untouched, @is_maker, @par() is not none),
    hint: if @fixed_squares()?.first() is some(square) {
      "The maker's fix changes {square.name()}."
    } else {
      none
    },
    sketch: @design.sketch,
    orders: @design.orders,
    par: @par(),
    jams_untouched,
    step_limit: trial.step_limit,
  }
}

table story(jams: Bool, is_maker: Bool, has_fix: Bool) -> Str {
  false | _     | _     => "This puzzle doesn't jam, so it earns no stars. Edit it, and get the robots in each other's way."
  true  | true  | false => "Now fix your own jam. Your smallest fix that needs no help sets the number of changes for the third star."
  true  | true  | true  => "You've fixed your own jam. Look for a smaller fix, or challenge a friend to match this one."
  true  | false | _     => "Can you match the maker's fix?"
}

// A tab may still be playing a design that another has edited since.
pub fn Puzzle.is_played_as(self, level: Level) -> Bool {
  level.sketch == @design.sketch and level.orders == @design.orders
}

// The floor to play on, with the changes that have been made so far.
pub fn Puzzle.storeroom(self, level: Level) -> Storeroom {
  level.restore(@work else "") else level.storeroom()
}

// A title that's too long is cut short.
pub fn Puzzle.rename(edit self, typed: Str) {
  claim identical(self, Puzzle { ..old self, title: @title })

  var kept = ""
  for character in typed.chars {
    if kept.char_count() == max_title_size { break }
    kept.push_char(character)
  }

  @title = kept
}

pub fn Puzzle.redesign(edit self, design: Design) {
  claim @design == design and @title == old @title
  claim if design == old @design {
    identical(self, old self)
  } else {
    @is_maker and @fix is none and @work is none and @stars == 0
  }

  if design != @design { self = Puzzle { title: @title, design } }
}

// Whether it has changes, stars or a fix, which an edit would clear.
pub fn Puzzle.has_progress(self) -> Bool {
  @stars > 0 or @fix is not none or (@work is some(played) and played != @design.sketch)
}

pub fn Puzzle.go_back_to(edit self, earlier: Puzzle) {
  // The stars and the fix only come back along with the design that they belong to.
  claim @design == earlier.design and @stars == earlier.stars and @fix == earlier.fix
  claim @work == earlier.work and @is_maker == earlier.is_maker and @title == old @title

  self = Puzzle { ..earlier, title: @title }
}

pub fn Puzzle.keep_work(edit self, played: Level, storeroom: Storeroom) {
  // Changes made in play stay apart from the puzzle.
  claim identical(self, Puzzle { ..old self, work: @work })

  if @is_played_as(played) { @work = sketch.write(storeroom.floor) }
}

// Takes note of a shift that has ended, which may earn stars or become the maker's fix.
pub fn Puzzle.record(edit self, played: Level, shift: Shift) {
  claim identical(self, Puzzle { ..old self, fix: @fix, stars: @stars }) and @stars >= old @stars
  claim played.jams_untouched or identical(self, old self)
  claim @fix == old @fix
    or (@is_maker
      and shift.is_finished()
      and not shift.was_helped
      and shift.orders() == @design.orders
      and @fix == sketch.write(shift.storeroom.floor))
  claim if old @par() is some(best) { @par() is some(now) and now <= best }

  if not @is_played_as(played) or not played.jams_untouched { return }

  attempt = Attempt.of(played, shift)
  if @is_maker and attempt.is_finished and not attempt.was_helped and not attempt.is_surprise {
    improved = Puzzle { ..self, fix: sketch.write(shift.storeroom.floor) }
    match (improved.par(), @par()) {
      (some(_), none) => self = improved
      (some(changes), some(best)) if changes < best => self = improved
      else => {}
    }
  }

  @stars = max(@stars, attempt.stars(Level { ..played, par: @par() }))
}
