import test_tabs { BrowserTab, css, wait }
import ./levels
import ./page_helpers {
  choose_level, counters, drawn_on, label_of, open_level, play, refusal, use_tool,
}
import ./robot { name_of }
import ./shift { Shift }

with test_tabs

test "an arrow is painted, and a robot's route goes round it straight away" {
  tab = open_level(2)
  use_tool(tab, "Arrow left", "F5")
  expect label_of(tab, "F5") == "F5: arrow left"
  route = tab.attribute(css(".robot-0 .route"), "points") else ""
  expect route.starts_with("144,44 144,144 144,244 244,244")
}

test "an arrow that would cut off a shelf is refused, and the board shows why" {
  tab = open_level(1)
  use_tool(tab, "Arrow right", "H3")
  expect refusal(tab) == "Not that arrow! A robot on H3 could never get to the duck shelf."
  expect label_of(tab, "H3") == "H3: aisle" and tab.is_disabled("Undo")

  // Those are H3, I3, J3, J2 and Bolt's home.
  expect tab.count(css(".stranded")) == 5 and drawn_on(tab, ".lost-goal") == "A3"
  tab.click(each("Rub out", "One step"))
  expect refusal(tab) == "" and tab.count(css(".stranded")) == 0
}

test "each other mistake gets a reason, and changes nothing" {
  (tool, square, reason) = each(
    ("Arrow down", "J2", "Not that arrow! Bolt could never get home from J2."),
    ("Arrow up", "F3", "That arrow wouldn't lead anywhere."),
    ("Arrow up", "F4", "Arrows can only go on the aisles."),
    ("Passing place", "F3", "There's no room there."),
    ("Rub out", "F3", "There's no arrow or passing place there"),
    ("Back up", "F3", "There's no robot there."),
    ("Back up", "B1", "Pip hasn't set off yet."),
  )
  tab = open_level(1)
  use_tool(tab, tool, square)
  expect refusal(tab).starts_with(reason) and tab.is_disabled("Clear my changes")
}

test "a passing place beside a jam gets every box delivered" {
  tab = open_level(1)
  play(tab)
  use_tool(tab, "Passing place", "F2")
  expect not tab.is_visible("Traffic jam!")
    and label_of(tab, "F2") == "F2: passing place, claimed by Pip"
  tab.click("One step")
  expect tab.is_visible("Letting Bolt go by")
  play(tab)
  expect counters(tab).ends_with("2 of 2 boxes") and tab.texts(css(".delivered")) == ["🧸", "⚽"]
}

test "a passing place with a robot in it can't be taken away, by any means" {
  tab = open_level(1)
  play(tab)
  use_tool(tab, "Passing place", "F2")
  tab.click("One step")
  tab.click("Rub out")
  tab.click(each("Undo", "Clear my changes", css("#square-F2")))
  expect refusal(tab).starts_with("A robot is using that passing place.")
  expect label_of(tab, "F2") == "F2: passing place, with Pip"
  tab.click("Rewind")
  tab.click("Undo")
  expect label_of(tab, "F2") == "F2: crates" and tab.is_disabled("Undo")
}

test "a robot backs up when it's tapped, or from its sentence" {
  tab = open_level(1)
  play(tab)
  tab.click("Back up")
  tab.click(each("Back up Bolt", css("#square-G3")))
  expect tab.texts(css(".doing")) == ["Waiting for Bolt", "Backing up"]
  expect tab.is_visible("Pause") and not tab.is_visible("Traffic jam!")
}

test "a robot that's tapped twice goes on backing up" {
  tab = open_level(1)
  play(tab)
  tab.click("Back up")
  tab.double_click(css("#square-F3"))
  expect refusal(tab) == "" and tab.is_visible("Pause")
  expect tab.texts(css(".doing")) == ["Backing up", "Waiting for Pip"]
}

test "a moving robot can be tapped on the square that it's sliding off" {
  tab = open_level(1)
  tab.click("Back up")
  tab.click("Play")

  // Pip has only just begun to slide from B2 to B3.
  wait(910ms)
  expect counters(tab).starts_with("Step 3,")
  tab.click(css("#square-B2"))
  expect refusal(tab) == "" and tab.texts(css(".doing")) == ["Backing up", "Fetching the ball"]
}

// Either the robot backs up, or it's named in the reason why it can't.
fn was_told(tab: BrowserTab, number: Int) -> Bool {
  tab.texts(css(".doing"))[number] == "Backing up" or refusal(tab).starts_with(name_of(number))
}

// In these levels, robots follow each other closely, and some wait while others move.
test "during play, a tap on any square that a robot is drawn on is for that robot" {
  set_time_limit(120s)
  (level_number, step) = (each(4, 5), each(2..=4))
  level = levels.all[level_number - 1]
  var shift = Shift(level.storeroom(), level.orders)
  for _ in 1..step { shift.step() }
  tab = open_level(level_number)
  for button in ["Back up", "One step"] { tab.click(button) }
  for number, spot in shift.traffic.spots {
    for square in [spot.square, spot.destination()] {
      tab.click("Replay")
      wait(Duration.from_ms(400 * step - 100))
      expect counters(tab).starts_with("Step {step},") and tab.is_visible("Pause")
      tab.click(css("#square-{square.name()}"))
      expect was_told(tab, number)
    }
  }
}

test "a robot that's boxed in says that it has no room" {
  tab = open_level(5)
  play(tab)
  tab.click("Back up Pip")
  expect refusal(tab) == "Pip has no room to back up. Try another robot."
  expect tab.is_visible("Traffic jam!")
}

test "building while the robots are moving pauses them" {
  tab = open_level(1)
  tab.click("Play")
  wait(600ms)
  use_tool(tab, "Passing place", "F2")
  wait(5s)
  expect counters(tab) == "Step 2, 0 of 2 boxes"
}

test "a change made twice is undone once, and clearing can be undone too" {
  tab = open_level(3)
  use_tool(tab, "Arrow left", "C5")
  use_tool(tab, "Arrow left", "C5")
  use_tool(tab, "Rub out", "E2")
  tab.click("Clear my changes")
  expect label_of(tab, "C5") == "C5: arrow right" and label_of(tab, "E2") == "E2: arrow down"
  tab.click("Undo")
  expect label_of(tab, "C5") == "C5: arrow left" and label_of(tab, "E2") == "E2: aisle"
  tab.click("Undo")
  tab.click("Undo")
  expect label_of(tab, "C5") == "C5: arrow right" and tab.is_disabled("Undo")
}

test "Undo doesn't reach back into another level" {
  tab = open_level(1)
  use_tool(tab, "Passing place", "F2")
  choose_level(tab, 2)
  expect tab.is_disabled("Undo")
}

test "a passing place is offered only on a floor that has room for one" {
  (number, has_crates) = each((1, true), (2, false), (3, false), (6, false))
  tab = open_level(number)
  expect tab.is_visible("Passing place") == has_crates
  expect tab.has_text(css(".advice"), "crates") == has_crates
  expect tab.attribute("Arrow right", "aria-pressed") == "{not has_crates}"
  tab.click("Rub out")
  expect tab.has_text(css(".advice"), "passing place") == has_crates
  play(tab)
  expect tab.has_text(css(".next"), "passing place") == has_crates
}

test "the arrow that stands in for a passing place paints, until there are crates again" {
  tab = open_level(2)
  tab.click(css("#square-F5"))
  expect label_of(tab, "F5") == "F5: arrow right"
  choose_level(tab, 1)
  tab.click(css("#square-F2"))
  expect label_of(tab, "F2") == "F2: passing place"
}
