// A level is a storeroom and a set of orders that jam in it. A child's puzzle is played as one too,
// though it may not jam.
import random
import ./floor { Tile, Toy }
import ./sketch
import ./storeroom { Storeroom }

pub data Level {
  key id: Text,
  title: Text,
  story: Text,
  hint: Text?,
  sketch: Text,
  orders: List<List<Toy>>,
  // The third star is for a fix with no more changes than this. A puzzle has no par, and no
  // hint, until its maker has fixed it.
  par: Int?,
  jams_untouched: Bool = true,
  step_limit: Int? = none,
}

pub fn Level.storeroom(self) -> Storeroom {
  floor = sketch.read(@sketch) else panic("a level's sketch can't be read")
  Storeroom.of(floor) catch _ { panic("a level has something out of reach") }
}

// How many squares are different from how the level began.
pub fn Level.changes_in(self, storeroom: Storeroom) -> Int {
  @storeroom().floor.differences(storeroom.floor).size
}

// As many orders for each robot as usual, but from any of the level's shelves.
pub fn Level.surprise_orders(self, edit rng: random.Rng) -> List<List<Toy>> {
  floor = @storeroom().floor
  stocked = Toy.all.filter(toy => floor.find(:shelf(toy)) is not none)
  var orders = @orders
  for edit toys in orders {
    for edit toy in toys { toy = stocked[rng.below(stocked.size)] }
  }

  orders
}

// Reads a saved floor, which may come from another version of the page, or have been edited by
// hand. It's none unless it keeps everything in reach, and differs from this level's own only in
// its arrows and passing places.
pub fn Level.restore(self, saved: Str) -> Storeroom? {
  floor = try sketch.read(saved)
  if floor.tiles.values().map(bare) != @storeroom().floor.tiles.values().map(bare) { return none }
  Storeroom.of(floor) catch _ { return none }
}

fn bare(tile: Tile) -> Tile {
  match tile {
    :arrow(_) => :aisle
    :passing_place => :crates
    else => tile
  }
}
