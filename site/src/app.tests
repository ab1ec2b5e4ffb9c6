import test_tabs { css, open_tab, wait }
import ./design { Design }
import ./helpers { corridor_challenge }
import ./page_helpers {
  choose_level, counters, drawn_on, open_level, open_puzzles, play, robot_squares, stars_on_tab,
  tries, use_tool,
}
import ./puzzle { Puzzle }

with test_tabs

test "the board shows the level's homes, shelves, crates and arrows" {
  tab = open_level(1)
  expect robot_squares(tab) == "B1 J1" and counters(tab) == "Step 0, 0 of 2 boxes"
  expect tab.texts(css("[data-tile=K3]")) == ["🧸"] and drawn_on(tab, "[data-tile=K3]") == "K3"
  expect tab.texts(css("[data-tile=J1]")) == ["Bolt"] and tab.count(css(".board .crates")) == 10
  choose_level(tab, 3)
  turns = ["C5", "E2", "C4", "F2"].map(
    name => tab.attribute(css("[data-tile={name}] .arrow"), "transform") else ""
  )
  expect turns == ["rotate(0)", "rotate(90)", "rotate(180)", "rotate(270)"]
}

test "README.md's first game goes as it says" {
  tab = open_tab("/")
  play(tab)
  expect tab.is_visible("Step 7") and tab.is_visible("Pip is waiting for Bolt to leave G3.")
  tab.click("Rewind")
  use_tool(tab, "Passing place", "F2")
  play(tab)
  expect tries(tab) == "Jammed at step 7; 0 changes; Done in 43 steps; 1 change"
  expect stars_on_tab(tab, 1) == 3
}

test "a robot's claim is drawn one step before it moves there" {
  tab = open_level(1)
  tab.click("One step")
  expect robot_squares(tab) == "B1 J1"
  expect drawn_on(tab, ".robot-0 .claim") == "B2" and drawn_on(tab, ".robot-1 .claim") == "J2"
  tab.click("One step")
  expect robot_squares(tab) == "B2 J2" and drawn_on(tab, ".robot-0 .claim") == "B3"
}

test "play stops at a jam, where each robot's line shows the rest of its route" {
  tab = open_level(1)
  play(tab)
  expect robot_squares(tab) == "F3 G3" and counters(tab) == "Step 7, 0 of 2 boxes"
  expect tab.attribute(css(".robot-0 .route"), "points")
    == "544,244 644,244 744,244 844,244 944,244"
  expect tab.is_disabled("Play") and tab.is_disabled("One step")
  tab.click("Rewind")
  expect robot_squares(tab) == "B1 J1" and not tab.is_disabled("Play")
}

test "Pause, Rewind and another level each stop the robots" {
  tab = open_level(1)
  tab.click("Play")
  wait(1s)
  tab.click(each("Pause", "Rewind", css("[role=tab]:nth-child(2)")))
  stopped_at = counters(tab)
  wait(5s)
  expect counters(tab) == stopped_at and tab.is_visible("Play")
}

test "the speed sets how soon the next step comes" {
  (speed, steps) = each(("Slow", 1), ("Medium", 2), ("Fast", 5))
  tab = open_level(1)
  tab.click(speed)
  tab.click("Play")
  wait(720ms)
  expect counters(tab) == "Step {steps}, 0 of 2 boxes"
}

test "the page fits a phone, a tablet and a laptop, and Play is on the first screen" {
  (width, height) = each((360, 740), (768, 1024), (1024, 768), (1366, 650))
  tab = open_level(6)
  tab.resize(width, height)
  button = tab.bounding_box("Play")
  expect button.y + button.height <= F64(height)
  play(tab)
  expect not tab.overflows_horizontally(css("html"))
}

test "the five buttons share a row, with their words inside them, and the counters are in view" {
  set_time_limit(120s)
  tab = open_level(7)
  for (width, height) in [
    (360, 740), (680, 900), (1000, 650), (1280, 650), (1366, 650), (1920, 1000),
  ] {
    tab.resize(width, height)
    buttons = tab.bounding_boxes(css(".controls > button"))
    expect buttons.size == 5 and buttons.all(button => button.y == buttons[0].y)
    for index in 1..=5 {
      expect not tab.overflows_horizontally(css(".controls > button:nth-child({index})"))
    }

    shown = tab.bounding_box(css(".counters"))
    expect shown.y + shown.height <= F64(height)
  }
}

test "Replay while playing starts again at once, and no faster" {
  tab = open_level(1)
  tab.click("Slow")
  tab.click("Play")
  wait(200ms)
  tab.click("Replay")
  wait(1100ms)
  expect counters(tab) == "Step 2, 0 of 2 boxes"
}

test "pressing things at random never breaks the page" {
  set_time_limit(120s)
  tab = open_level(each(1, 6, 7))
  play(tab)
  tab.run_random_steps(60)
}

test "every screen of the largest puzzle fits a phone and a laptop" {
  set_time_limit(120s)
  (width, height) = each((360, 740), (1024, 768))
  design = Design {
    ..Design.copy_of(levels.all[5]),
    orders: List.filled(8, [:duck, :ball, :rocket]),
  }

  tab = open_puzzles([Puzzle { title: "W".repeat(30), design }])
  tab.resize(width, height)
  for button in ["One step", "Edit", "All puzzles"] {
    tab.click(button)
    expect not tab.overflows_horizontally(css("html"))
  }
}

test "pressing things at random never breaks a puzzle's screens" {
  set_time_limit(120s)
  tab = open_puzzles([corridor_challenge(["F2"]).puzzle()])
  tab.click(each("Edit", "Share", "All puzzles"))
  tab.run_random_steps(30)
}
