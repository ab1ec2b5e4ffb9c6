import random
import ./helpers { at, corridor, design_of, names }
import ./levels
import ./square { Direction }
import ./storeroom { CutOff }

fn cut_off(found: CutOff) -> Text {
  "{found.goal.name()} from {names(found.stranded.sorted_by(square => square.name()))}"
}

test "every level can be copied, and played as it is" {
  level = levels.all[each(0..levels.all.size)]
  design = Design.copy_of(level)
  expect design.fault() is none and design.floor() == level.storeroom().floor
}

test "solid wall needs homes, then shelves, and then aisles" {
  var design = Design.solid_wall()
  expect design.fault() == :no_home(0)
  design = design.with_tile(at("A3"), :home(0))
  expect design.fault() == :no_home(1)
  design = design.with_tile(at("C3"), :home(1))
  expect design.fault() == :no_shelf(:teddy)
  design = design.with_tile(at("B2"), :shelf(:teddy))
  expect design.fault() == :no_shelf(:ball)
  design = design.with_tile(at("B4"), :shelf(:ball))
  expect design.fault() is some(:out_of_reach(found)) and cut_off(found) == "B2 from A3 C3"
  expect design.with_tile(at("B3"), :aisle).fault() is none
}

test "placing a shelf or a home again moves it" {
  moved = corridor().with_tile(at("C2"), :shelf(:ball)).with_tile(at("B4"), :home(0))
  expect moved == design_of(["#", "##B##x###T#", "#.........2", "#1###x"], moved.orders)
  expect moved.with_tile(at("B4"), :home(0)) == moved
}

test "an arrow that would take away a way is refused, in a playable draft or not" {
  design = corridor().with_robots(each(2, 3))
  expect design.with_tile(at("F3"), :arrow(:right)) fails BadArrow.takes_way(found)
    and cut_off(found) == "B2 from F3 G3 H3 I3 J3 K3"
  expect design.with_tile(at(each("A3", "B2")), :arrow(:right)) fails BadArrow.covers_goal
}

test "an arrow isn't blamed for a way that was gone already" {
  walled = corridor().with_tile(at("E3"), :wall)
  expect walled.fault() is some(:out_of_reach(found))
    and cut_off(found) == "B2 from F3 G3 H3 I3 J3 K3"
  expect walled.with_tile(at("F3"), :arrow(:right)) succeeds
  expect walled.with_tile(at("E3"), :arrow(:right)).fault() is some(:out_of_reach(_))
  expect walled.with_tile(at("H3"), :arrow(:left)) fails BadArrow.takes_way(lost)
    and cut_off(lost) == "J2 from F3 G3 H3"
}

test "an arrow that points at a wall, crates or a shelf is accepted, and has to be mended" {
  square = at(each("E3", "F3", "J3"))
  expect corridor().with_tile(square, :arrow(:up)).fault() == :stray_arrows([square])
}

test "robots are added and taken away at the end, and orders anywhere" {
  three = corridor().with_robots(3)
  expect three.orders == [[:teddy], [:ball], [:teddy]] and three.fault() == :no_home(2)
  expect three.with_robots(2) == corridor()

  busy = corridor().with_order(1, 1, :duck).with_order(1, 2, :paint).with_order(1, 0, :teddy)
  expect busy.orders == [[:teddy], [:teddy, :duck, :paint]] and busy.fault() == :no_shelf(:duck)
  expect busy.with_order(1, 1, none).orders == [[:teddy], [:teddy, :paint]]
}

test "whatever is placed, the design can be saved and read back" {
  var rng = random.new(each(0..20))
  var design = Design.copy_of(levels.all[rng.below(levels.all.size)])
  for _ in 0..30 {
    square = Square { column: rng.below(columns), row: rng.below(rows) }
    tiles: List<Tile> = [
      :wall,
      :aisle,
      :crates,
      :arrow(Direction.all[rng.below(4)]),
      :shelf(Toy.all[rng.below(8)]),
      :home(rng.below(8)),
    ]
    tile = tiles[rng.below(tiles.size)]
    design = design.with_tile(square, tile) catch _ { continue }
    expect design.floor().tile(square) == tile
    expect json.try_decode<Design>(json.encode(design)) == design
  }
}

test "a design that the editor couldn't make isn't read" {
  (good, bad) = each(
    ("#x#", "#o#"),
    ("#x#", "#T#"),
    ("#x#", "#1#"),
    ("#x#", "#9#"),
    ("#x#", "##"),
    ("#x#", "#x##"),
    (`#"`, `#\n"`),
    (`["teddy"],`, ""),
    (`["teddy"]`, "[]"),
    (`["teddy"]`, `["teddy","teddy","teddy","teddy"]`),
    (`["teddy"],`, `["teddy"],`.repeat(8)),
  )
  text = json.encode(corridor())
  expect text.contains(good) and json.try_decode<Design>(text.replace(good, bad)) is none
}

test "a layout may have any tile but a passing place, and only a shelf or a home just once" {
  symbol = Char(u8(each(0..128)))
  wall = Design.solid_wall().sketch
  expect is_layout("{symbol}{wall[1..]}") == "#x.<>^v12345678TBRDGJSP".contains("{symbol}")
  expect is_layout("{symbol}{symbol}{wall[2..]}") == "#x.<>^v".contains("{symbol}")
  expect not is_layout("é{wall[2..]}")
}
