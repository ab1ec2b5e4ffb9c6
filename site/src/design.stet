// What a child makes in the editor: a floor, and each robot's orders. It may be incomplete.
import json { Json }
import ./drafting { BadArrow, Fault }
import ./floor { Floor, Tile, Toy }
import ./level { Level }
import ./robot { max_robots }
import ./sketch
import ./square { Square, columns, rows }

pub const min_robots = 2
pub const max_orders = 3

// Saves and links are held to these limits as they're read, so neither can bring in a design that
// the editor couldn't have made.
pub data Design { sketch: Text, orders: List<List<Toy>> }
  where is_layout(sketch)
    and min_robots <= orders.size <= max_robots
    and orders.all(toys => 1 <= toys.size <= max_orders)

Design is Json

// It fills the room, and has no passing place, and no shelf or home twice.
fn is_layout(text: Str) -> Bool {
  lines = text.split('\n').list()
  lines.size == rows
    and lines.all(line => line.size == columns)
    and text.bytes.all(symbol => symbol == '\n' or may_have(text, symbol))
}

fn may_have(layout: Str, symbol: u8) -> Bool {
  tile = sketch.read_tile(Char(symbol)) else return false
  if tile.is_goal() { layout.bytes.count(it => it == symbol) == 1 } else { tile != :passing_place }
}

pub fn Design.solid_wall() -> Design {
  Design { sketch: sketch.write(Floor { tiles: Map() }), orders: [[:teddy], [:ball]] }
}

pub fn Design.copy_of(level: Level) -> Design {
  Design { sketch: level.sketch, orders: level.orders }
}

pub fn Design.floor(self) -> Floor { sketch.read(@sketch) else panic("a layout can be read") }

// The next thing to mend, or none if it can be played.
pub fn Design.fault(self) -> Fault? {
  claim (result is none) == drafting.is_playable(@floor(), @orders)

  _ = drafting.finish(@floor(), @orders) catch fault { return fault }
  none
}

pub fn Design.with_tile(self, square: Square, tile: Tile) -> Design fails BadArrow {
  Design { ..self, sketch: sketch.write(drafting.put_tile(@floor(), square, tile)) }
}

// A new robot orders what Pip does first, which is likely to have a shelf.
pub fn Design.with_robots(self, count: Int) -> Design {
  require min_robots <= count <= max_robots

  Design { ..self, orders: List.filled_by(count, robot => @orders.get(robot) else [@orders[0][0]]) }
}

// Sets one of a robot's orders, adds one after its last, or with no toy takes one away.
pub fn Design.with_order(self, robot: Int, index: Int, toy: Toy?) -> Design {
  var orders = @orders
  edit toys = orders[robot]
  if index < toys.size { _ = toys.remove(index) }
  if toy is some(chosen) { toys.insert(index, chosen) }
  Design { ..self, orders }
}
