// A level is a storeroom and a set of orders that jam in it. A child's puzzle is played as one too,
// though it may not jam.
import random
import ./floor { Toy }
import ./shift { Shift }
import ./sketch
import ./storeroom { Storeroom }

pub data Level {
  key id: Text,
  title: Text,
  story: Text,
  hint: Text?,
  sketch: Text,
  orders: List<List<Toy>>,
  // The third star is for a fix with no more changes than this. A puzzle has no par, and no
  // hint, until its maker has fixed it.
  par: Int?,
  jams_untouched: Bool = true,
  step_limit: Int? = none,
}

pub fn Level.storeroom(self) -> Storeroom {
  floor = sketch.read(@sketch) else panic("a level's sketch can't be read")
  Storeroom.of(floor) catch _ { panic("a level has something out of reach") }
}

// How many squares are different from how the level began.
pub fn Level.changes_in(self, storeroom: Storeroom) -> Int {
  @storeroom().floor.differences(storeroom.floor).size
}

// Whether the shift has come to its limit with robots that could still move.
pub fn Level.is_out_of_time(self, shift: Shift) -> Bool {
  @step_limit is some(limit) and shift.steps >= limit and not shift.is_at_standstill()
}

pub fn Level.stocked_toys(self) -> List<Toy> {
  floor = @storeroom().floor
  Toy.all.filter(toy => floor.find(:shelf(toy)) is not none)
}

// As many orders for each robot as usual, but from any of the level's shelves.
pub fn Level.surprise_orders(self, edit rng: random.Rng) -> List<List<Toy>> {
  stocked = @stocked_toys()
  var orders = @orders
  for edit toys in orders {
    for edit toy in toys { toy = stocked[rng.below(stocked.size)] }
  }

  orders
}

// Reads a saved floor, which may come from another version of the page, or have been edited by
// hand. It's none unless it's whole, keeps everything in reach, and differs from this level's own
// only in its arrows and passing places.
pub fn Level.restore(self, saved: Str) -> Storeroom? {
  floor = try sketch.read(saved)
  own = @storeroom().floor
  if floor.tiles.size != own.tiles.size or not own.could_become(floor) { return none }
  Storeroom.of(floor) catch _ { return none }
}
