// Whatever is done before the first step, Play and One step go just as Replay does.
import random
import test_tabs { BrowserTab, css }
import ./helpers { fixes }
import ./levels
import ./page_helpers {
  build, click_times, counters, dotted_lines, open_level, play, stars_on_tab, tries, use_tool,
}
import ./square { Direction }
import ./storeroom { Change }

with test_tabs

test "a fix that's painted before the start works on the first try, as it does in a replay" {
  tab = open_level(6)
  use_tool(tab, "Arrow left", "D5")
  play(tab)
  expect tries(tab) == "Done in 35 steps; 1 change" and stars_on_tab(tab, 6) == 3
  play(tab, button: "Replay")
  expect tries(tab) == "Done in 35 steps; 1 change; Done in 35 steps; 1 change"
  expect tab.count(css(".tries .earned")) == 6
}

test "a fix that's painted after Rewind works on the next try" {
  tab = open_level(6)
  play(tab)
  tab.click("Rewind")
  use_tool(tab, "Arrow right", "H3")
  play(tab)
  expect tries(tab) == "Jammed at step 5; 0 changes; Done in 35 steps; 1 change"
}

test "an arrow that's undone before the start fixes nothing, and earns nothing" {
  tab = open_level(3)
  use_tool(tab, "Arrow up", "E5")
  tab.click("Undo")
  play(tab)
  expect tries(tab) == "Jammed at step 5; 0 changes" and stars_on_tab(tab, 3) == 0
  expect tab.texts(css(".members span")).map(sentence => sentence.cut(' ').0)
    == ["Pip", "Zizi", "Moss", "Bolt"]
}

test "an arrow that's rubbed out before the start leaves the jam where it was" {
  tab = open_level(2)
  use_tool(tab, "Arrow right", "F5")
  use_tool(tab, "Rub out", "F5")
  play(tab)
  expect tries(tab) == "Jammed at step 9; 0 changes"
}

test "clearing the changes before the start puts back the dotted lines and the jam" {
  tab = open_level(2)
  untouched = dotted_lines(tab)
  use_tool(tab, "Arrow right", "F5")
  expect dotted_lines(tab) != untouched
  tab.click("Clear my changes")
  expect dotted_lines(tab) == untouched
  click_times(tab, "One step", 9)
  expect tries(tab) == "Jammed at step 9; 0 changes"
}

test "every level's hinted fix earns three stars, by Play and by Replay" {
  set_time_limit(120s)
  number = each(0..levels.all.size)
  tab = open_level(number + 1)
  for (square, change) in fixes[number] { build(tab, square, change) }
  play(tab)
  expect tab.count(css(".tries .earned")) == 3
  play(tab, button: "Replay")
  expect tab.count(css(".tries .earned")) == 6
}

type Start = newly_opened | rewound | finished | surprise_orders

fn open_at(number: Int, start: Start) -> BrowserTab {
  tab = open_level(number + 1)
  if start == :newly_opened { return tab }

  // Nothing of a shift that was helped may outlast Rewind.
  if start == :rewound { play(tab) }
  for (square, change) in fixes[number] { build(tab, square, change) }
  if start == :rewound { tab.click("Rewind") } else { play(tab) }
  if start == :surprise_orders { tab.click("Try surprise orders") }
  tab
}

fn tinker(tab: BrowserTab, number: Int, edit rng: random.Rng) {
  floor = levels.all[number].storeroom().floor
  squares = floor.tiles.keys().filter(square => floor.tile(square) is :aisle | :arrow(_) | :crates)
  for _ in 0..12 {
    square = squares[rng.below(squares.size)]
    arrow = Change.paint(Direction.all[rng.below(4)])
    build(
      tab,
      square.name(),
      if floor.tile(square) == :crates { :add_passing_place } else { arrow },
    )
    match rng.below(8) {
      0 | 1 => build(tab, square.name(), :rub_out)
      2 | 3 if not tab.is_disabled("Undo") => tab.click("Undo")
      4 if not tab.is_disabled("Clear my changes") => tab.click("Clear my changes")
      else => {}
    }
  }
}

// The dotted lines, the jams and the stars that are on show at each step, from here to the end.
fn watch(tab: BrowserTab) -> List<(List<Text>, List<Text>, Int)> {
  var seen: List<(List<Text>, List<Text>, Int)> = []
  loop {
    seen.push(
      (dotted_lines(tab), tab.texts(css(".members span")), tab.count(css(".finished .earned")))
    )
    if tab.is_disabled("One step") { return seen }
    tab.click("One step")
  }
}

// Levels 2 and 3 are quick to play, and have routes that tie. meddling.tests tries all seven.
test "after any tinkering before the start, every step is as it is in a replay" {
  set_time_limit(120s)
  (number, start) = (each(1, 2), Start.all[each(0..Start.all.size)])
  var rng = random.new(u64(number * Start.all.size + Int(start)))
  tab = open_at(number, start)
  tinker(tab, number, edit rng)
  expect counters(tab).starts_with("Step 0,")
  first_try = watch(tab)
  tab.click("Replay")
  tab.click("Pause")
  expect watch(tab) == first_try
}
