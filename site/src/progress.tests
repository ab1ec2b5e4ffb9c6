import random
import test_tabs { BrowserTab }
import ./levels
import ./page_helpers { choose_level, label_of, open_level, play, stars_on_tab, use_tool }

with test_tabs

test "each level's floor, and which level was open, outlast a reload" {
  tab = open_level(1)
  use_tool(tab, "Passing place", "F2")
  use_tool(tab, "Passing place", "F4")
  tab.click("Undo")
  choose_level(tab, 2)
  use_tool(tab, "Arrow left", "F5")
  tab.reload()
  expect label_of(tab, "F5") == "F5: arrow left"
  choose_level(tab, 1)
  expect label_of(tab, "F2") == "F2: passing place" and label_of(tab, "F4") == "F4: crates"
}

test "a level keeps its best stars" {
  tab = open_level(1)
  tab.click("Fast")
  use_tool(tab, "Passing place", "F2")
  play(tab)
  use_tool(tab, "Passing place", "F4")
  play(tab)
  tab.reload()
  expect stars_on_tab(tab, 1) == 3 and stars_on_tab(tab, 2) == 0
}

test "two tabs that work on different levels both keep their work" {
  (first, second) = (open_level(1), open_level(2))
  use_tool(first, "Passing place", "F2")
  use_tool(second, "Arrow left", "F5")
  choose_level(first, 2)
  choose_level(second, 1)
  expect label_of(first, "F5") == "F5: arrow left" and label_of(second, "F2") == "F2: passing place"
}

test "two tabs that work on the same level both keep their work" {
  (first, second) = (open_level(1), open_level(1))
  use_tool(first, "Passing place", "F2")
  use_tool(second, "Passing place", "H4")
  first.reload()
  expect label_of(first, "F2") == "F2: passing place"
  expect label_of(first, "H4") == "H4: passing place"
}

test "a tab that was left open doesn't bring back the last player's floor" {
  (first, second) = (open_level(1), open_level(1))
  use_tool(first, "Passing place", "F2")
  for button in ["How to play", "New player…", "Start over"] { second.click(button) }
  use_tool(first, "Passing place", "H4")
  second.reload()
  expect label_of(second, "F2") == "F2: crates" and label_of(second, "H4") == "H4: passing place"
}

fn floor_on_show(tab: BrowserTab) -> List<Text> {
  crates.map(square => (label_of(tab, square) else "").cut(',').0)
}

// Some of level 1's crates.
const crates: List<Text> = ["D2", "F2", "H4"]

fn do_something(tab: BrowserTab, edit rng: random.Rng) {
  match rng.below(10) {
    0..=3 => use_tool(tab, "Passing place", crates[rng.below(crates.size)])
    4 => use_tool(tab, "Rub out", crates[rng.below(crates.size)])
    5 | 6 if not tab.is_disabled("Undo") => tab.click("Undo")
    7 if not tab.is_disabled("Clear my changes") => tab.click("Clear my changes")
    8 => for button in ["How to play", "New player…", "Start over"] { tab.click(button) }
    else => if not tab.is_disabled("One step") { tab.click("One step") }
  }
}

test "whatever two tabs do in turn, they show the same floor, and it's the one that's saved" {
  set_time_limit(120s)
  var rng = random.new(each(0..3))
  tabs = [open_level(1), open_level(1)]
  for _ in 0..20 {
    busy = rng.below(2)
    before = floor_on_show(tabs[busy])
    do_something(tabs[busy], edit rng)
    expect floor_on_show(tabs[1 - busy]) == floor_on_show(tabs[busy])

    // Undo would take away the other tab's work too.
    if floor_on_show(tabs[busy]) != before { expect tabs[1 - busy].is_disabled("Undo") }
  }

  expect floor_on_show(open_level(1)) == floor_on_show(tabs[0])
}

test "a tab goes on playing, and can still undo, while another works on another level" {
  (first, second) = (open_level(1), open_level(2))
  use_tool(first, "Passing place", "F2")
  first.click("Play")
  use_tool(second, "Arrow left", "F5")
  expect first.is_visible("Pause") and not first.is_disabled("Undo")
}

test "changes stay on the floor when the browser has no room to save them" {
  tab = open_level(1)
  tab.set_storage_full(true)
  for square in ["F2", "H4", "D2"] { use_tool(tab, "Passing place", square) }
  tab.click("Undo")
  tab.hide()
  tab.show()
  expect floor_on_show(tab) == ["D2: crates", "F2: passing place", "H4: passing place"]
}

test "a saved floor is used only if it keeps every shelf in reach" {
  (row, shown) = each(("#....<....#", "F3: aisle"), ("#....>....#", "F3: arrow right"))
  level = levels.all[1]
  var lines = level.sketch.lines()
  (lines[2], lines[4]) = (row, "#....<....#")
  var edited = Progress { open_level: level.id }
  edited.sketches[level.id] = lines.join("\n")

  tab = open_level(1)
  tab.store(:local, "robot-traffic-jam", json.encode(edited))
  tab.reload()
  expect tab.is_visible("Level 2: The long way round") and label_of(tab, "F3") == shown
}

test "the page starts afresh if what's saved is nonsense" {
  tab = open_level(2)
  tab.store(:local, "robot-traffic-jam", each("[", `{"open_level":"gone"}`))
  tab.reload()
  expect tab.is_visible("Level 1: Nose to nose")
}
