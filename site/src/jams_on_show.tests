// No claim covers a view, so these tests read jams of many shapes back from the page. What it
// should show is worked out here from the robots' squares, without the code that finds or words a
// jam.
import random
import test_tabs { BoundingBox, BrowserTab, css }
import ./helpers { at }
import ./levels
import ./page_helpers { build, drawn_on, open_level, play, use_tool }
import ./shift { Shift }
import ./square { Direction, Square }
import ./storeroom { Change }
import ./traffic { Spot }

const names: List<Text> = ["Pip", "Bolt", "Moss", "Zizi", "Dot", "Kiki", "Tock", "Rusty"]

fn label(square: Square) -> Text { "{Char("ABCDEFGHIJK"[square.column])}{square.row + 1}" }

fn awaited_by(spots: [Spot], number: Int) -> Int? {
  :waiting_for(square) = spots[number].ahead else return none
  spots.find_where(spot => spot.square == square or spot.ahead == :claimed(square))
}

fn plain_rings(spots: [Spot]) -> List<List<Int>> {
  var found = List<List<Int>>()
  for first in 0..spots.size {
    var chain: List<Int> = [first]
    while awaited_by(spots, chain[chain.size - 1]) is some(next) {
      if next == first and chain.min() == first { found.push(chain) }
      if chain.has(next) { break }
      chain.push(next)
    }
  }

  found
}

type Move = step | back_up(Int) | change(Square, Change)

// The size of each ring, and how many robots are waiting in all.
data Shape { sizes: List<Int>, waiting: Int }

data Game { moves: List<Move> = [], shapes: List<Shape> = [] }

fn make_move(edit shift: Shift, move: Move) -> Bool {
  match move {
    :step => shift.step()
    :back_up(number) => return shift.back_up(number)
    :change(square, change) => {
      changed = shift.storeroom.changed(square, change) catch _ { return false }
      return shift.change_floor(changed)
    }
  }

  true
}

fn random_change(shift: Shift, edit rng: random.Rng) -> Move {
  floor = shift.storeroom.floor
  square = floor.tiles.keys()[rng.below(floor.tiles.size)]
  arrow = Change.paint(Direction.all[rng.below(4)])
  :change(square, if floor.tile(square) == :crates { :add_passing_place } else { arrow })
}

// A move that's refused is left out.
fn Game.add(edit self, edit shift: Shift, move: Move) {
  if not make_move(edit shift, move) { return }

  spots = shift.traffic.spots
  @moves.push(move)
  @shapes.push(Shape {
    sizes: plain_rings(spots).map(ring => ring.size),
    waiting: spots.count(spot => spot.is_waiting()),
  })
}

fn random_game(take shift: Shift, edit rng: random.Rng) -> Game {
  var game = Game {}
  for _ in 0..rng.below(40) { game.add(edit shift, random_change(shift, edit rng)) }
  while shift.steps < 25 and not shift.is_at_standstill() {
    move: Move = match rng.below(8) {
      0 => :back_up(rng.below(shift.robots.size))
      1 => random_change(shift, edit rng)
      else => :step
    }

    game.add(edit shift, move)
  }

  game
}

// Arrows that lead to jams which random games seldom find: a ring of two beside a ring of four, and
// three rings at once.
const rare_floors: List<(Int, List<(Text, Direction)>)> = [
  (5, [("G3", :left), ("K3", :down), ("C4", :down), ("E4", :left), ("E7", :left)]),
  (6, [("I2", :left), ("E4", :left), ("J6", :up)]),
]

fn painted_game(take shift: Shift, arrows: [(Text, Direction)]) -> Game {
  var game = Game {}
  for (square, direction) in arrows { game.add(edit shift, :change(at(square), :paint(direction))) }
  while not shift.is_at_standstill() { game.add(edit shift, :step) }
  game
}

// Robots that are told to back up, each at a certain step, so that the last of them closes a ring.
const rare_back_ups: List<(Int, List<(Int, Int)>)> = [
  (4, [(1, 0), (2, 2), (9, 3)]),
  (6, [(6, 4), (13, 5), (19, 0)]),
]

fn backed_up_game(take shift: Shift, calls: [(Int, Int)]) -> Game {
  var game = Game {}
  for (step, robot) in calls {
    while shift.steps < step { game.add(edit shift, :step) }
    game.add(edit shift, :back_up(robot))
  }

  game
}

fn start_of(number: Int) -> Shift {
  Shift(levels.all[number].storeroom(), levels.all[number].orders)
}

// A step on the page is slow, so of many games this keeps only those that show a jam of a new
// shape.
fn varied_games(number: Int) -> List<Game> {
  start = start_of(number)
  var rng = random.new(number)
  var kept = rare_floors.filter(rare => rare.0 == number).map(rare => painted_game(start, rare.1))
  for (level, calls) in rare_back_ups {
    if level == number { kept.push(backed_up_game(start, calls)) }
  }

  for _ in 0..150 {
    game = random_game(start, edit rng)
    if game.shapes.any(
      shape => not shape.sizes.is_empty() and not kept.any(other => other.shapes.has(shape))
    ) {
      kept.push(game)
    }
  }

  kept
}

fn expect_report(tab: BrowserTab, spots: [Spot]) {
  jams = plain_rings(spots)
  members = jams.flat_map(ring => ring)
  heading = match jams.size {
    0 => ""
    1 => "Traffic jam!"
    else => "{jams.size} traffic jams!"
  }

  expect tab.texts(css(".report h2", showing: "jam")).join("") == heading
  expect tab.texts(css(".ring-diagram .name")) == members.map(member => names[member])
  expect tab.count(css(".ring-diagram")) == jams.size and tab.count(css(".why")) == jams.size
  for index, ring in jams {
    diagram = ".ring-diagram:nth-of-type({index + 1})"
    expect tab.attribute(css(diagram), "aria-label")
      == "A ring of {ring.map(member => names[member]).join(", ")}"
    expect_arrows_go_round(tab, diagram, ring.size)
    expect tab.texts(css(".why"))[index]
      .starts_with(if ring.size == 2 { "Neither" } else { "That makes a ring of {ring.size} " })
  }

  expect tab.texts(css(".members span")) == members.map(member => {
    next = awaited_by(spots, member) else panic("a member waits")
    "{names[member]} is waiting for {names[next]} to leave {label(spots[next].square)}."
  })

  for member in members {
    expect tab.attribute(css(".members .robot-{member} button"), "aria-label")
      == "Back up {names[member]}"
  }

  doing = tab.texts(css(".doing"))
  var bystanders = List<Text>()
  for number in 0..spots.size {
    next = awaited_by(spots, number) else continue
    expect doing[number] == "Waiting for {names[next]}"
    if not jams.is_empty() and not members.has(number) {
      bystanders.push("{names[number]} is waiting for {names[next]}, but isn't in a ring.")
    }
  }

  expect tab.texts(css(".bystander")) == bystanders
}

// The robots are evenly spaced, and each one's arrow ends more than halfway to the next.
fn expect_arrows_go_round(tab: BrowserTab, diagram: Str, members: Int) {
  gap = 360.0 / F64(members)
  for index in 0..members {
    seat = "{diagram} > g:nth-of-type({index + 1})"
    expect rotation(tab, seat) == 180.0 + gap * F64(index)
    expect gap / 2.0 < rotation(tab, "{seat} .arc[transform]") < gap
  }
}

fn rotation(tab: BrowserTab, selector: Str) -> F64 {
  text = tab.attribute(css(selector), "transform") else ""
  text.replace("rotate(", "").replace(")", "").to_float() else panic("it isn't rotated")
}

fn expect_board(tab: BrowserTab, spots: [Spot]) {
  members = plain_rings(spots).flat_map(ring => ring).sorted()
  expect tab.texts(css(".board .mood-worried .name")) == members.map(member => names[member])
  expect tab.count(css(".jammed")) == members.size and tab.count(css(".in-ring")) == members.size
  for index, member in members {
    expect drawn_on(tab, ".jammed:nth-of-type({index + 1})") == label(spots[member].square)
  }

  expect tab.count(css(".waiting")) == spots.count(spot => spot.is_waiting())
  for number, spot in spots {
    :waiting_for(wanted) = spot.ahead else continue
    (column, row) = (spot.square.column, spot.square.row)
    degrees = match (wanted.column - column, wanted.row - row) {
      (1, 0) => 0
      (0, 1) => 90
      (-1, 0) => 180
      else => 270
    }

    kind = if members.has(number) { ".in-ring" } else { ".waiting" }
    arrow = tab.attribute(css("{kind}[data-waiting='{number}']"), "transform") else ""
    expect arrow.starts_with("translate({column * 100 + 50} {row * 100 + 50}) rotate({degrees})")
  }
}

test "after every move, the page shows each ring and each of its members, and no others"
    with test_tabs {
  set_time_limit(480s)
  number = each(0..levels.all.size)
  for game in varied_games(number) {
    tab = open_level(number + 1)
    if not tab.is_disabled("Clear my changes") { tab.click("Clear my changes") }
    var shift = start_of(number)
    for move in game.moves {
      match move {
        :step => tab.click("One step")
        :back_up(robot) => use_tool(tab, "Back up", label(shift.traffic.spots[robot].square))
        :change(square, change) => build(tab, label(square), change)
      }

      known = plain_rings(shift.traffic.spots)
      expect make_move(edit shift, move)

      // Whatever made a new jam, the robots stop for it.
      if plain_rings(shift.traffic.spots).any(ring => not known.has(ring)) {
        expect tab.is_visible("Play")
      }

      expect_report(tab, shift.traffic.spots)
      expect_board(tab, shift.traffic.spots)
    }

    tab.close()
  }
}

test "those games have rings of two, four and eight, several at once, and queues behind them" {
  set_time_limit(120s)
  games = List.filled_by(levels.all.size, varied_games).flat_map(kept => kept)
  shapes = games.flat_map(game => game.shapes)
  for size in [2, 4, 8] { expect shapes.any(shape => shape.sizes.has(size)) }
  expect shapes.any(shape => shape.sizes.size >= 3)
  expect shapes.any(shape => shape.sizes.min() != shape.sizes.max())
  expect shapes.any(shape => shape.sizes.size > 1 and shape.waiting > shape.sizes.sum())
}

test "on a phone and a laptop, no member of a jam is hidden, cut off or under another"
    with test_tabs {
  set_time_limit(120s)
  (number, arrows, members) =
    each((5, List<(Text, Direction)>(), 8), (5, rare_floors[0].1, 6), (6, rare_floors[1].1, 6))
  tab = open_level(number + 1)
  for (square, direction) in arrows { build(tab, square, :paint(direction)) }
  while not tab.is_disabled("Play") { play(tab) }
  for (width, height) in [(360, 740), (1366, 650)] {
    tab.resize(width, height)
    for mark in [".jammed", ".in-ring", ".members span", ".ring-diagram .robot"] {
      expect tab.bounding_boxes(css(mark)).size == members
    }

    frames = tab.bounding_boxes(css(".ring-diagram"))
    robots = tab.bounding_boxes(css(".ring-diagram .robot"))
    expect frames.all(frame => frame.x >= 0.0 and frame.x + frame.width <= F64(width))
    for robot in robots {
      expect frames.any(frame => is_inside(robot, frame))
      expect robots.count(other => other.overlaps(robot)) == 1
    }
  }
}

fn is_inside(inner: BoundingBox, outer: BoundingBox) -> Bool {
  outer.x <= inner.x
    and inner.x + inner.width <= outer.x + outer.width
    and outer.y <= inner.y
    and inner.y + inner.height <= outer.y + outer.height
}
