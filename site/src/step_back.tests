// Step back, on the page.
import test_tabs { BrowserTab, css, open_tab, wait }
import ./page_helpers {
  all_saved, click_times, counters, dotted_lines, drawn_on, label_of, open_level, play,
  play_copy_of_level, refusal, robot_squares, stars_on_tab, tries, use_tool,
}

with test_tabs

fn shows_jam(tab: BrowserTab) -> Bool {
  tab.is_visible("Traffic jam!") or tab.count(css(".jammed, .in-ring, .members")) > 0
}

fn level_one_fixed() -> BrowserTab {
  tab = open_level(1)
  tab.click("Fast")
  use_tool(tab, "Passing place", "F2")
  tab
}

test "stepping back from a jam shows how it formed, and it's listed once until Replay" {
  tab = open_level(1)
  expect tab.is_disabled("Step back")
  play(tab)
  tab.click("Step back")
  expect counters(tab) == "Step 6, 0 of 2 boxes" and not shows_jam(tab)
  expect robot_squares(tab) == "E3 G3" and drawn_on(tab, ".robot-0 .claim") == "F3"
  expect tab.texts(css(".doing"))[1] == "Waiting for Pip"
  tab.click("Step back")
  expect counters(tab) == "Step 5, 0 of 2 boxes" and robot_squares(tab) == "D3 H3"

  play(tab)
  expect counters(tab) == "Step 7, 0 of 2 boxes" and shows_jam(tab)
  expect tries(tab) == "Jammed at step 7; 0 changes"
  play(tab, button: "Replay")
  expect tries(tab) == "Jammed at step 7; 0 changes; Jammed at step 7; 0 changes"
}

test "B opens the ring of eight, and One step closes it again" {
  tab = open_level(6)
  play(tab)
  sentences = tab.texts(css(".members span"))
  expect sentences.size == 8 and counters(tab) == "Step 5, 0 of 8 boxes"
  tab.press("b")
  expect counters(tab) == "Step 4, 0 of 8 boxes" and not shows_jam(tab)
  expect robot_squares(tab).starts_with("E2 ") and drawn_on(tab, ".robot-0 .claim") == "E3"
  expect tab.texts(css(".doing")).map(doing => doing.starts_with("Waiting"))
    == [false, false, false, false, true, true, true, true]
  expect tab.count(css(".waiting")) == 4
  tab.click("One step")
  expect tab.texts(css(".members span")) == sentences
}

test "stepping back from a finish hides it, and keeps its stars and its one try" {
  set_time_limit(120s)
  tab = level_one_fixed()
  play(tab)
  expect tries(tab) == "Done in 43 steps; 1 change" and tab.is_visible("Every box is delivered!")
  tab.click("Step back")
  expect counters(tab) == "Step 42, 1 of 2 boxes" and robot_squares(tab).ends_with(" J1")
  expect tab.texts(css(".doing"))[1] == "Putting down the ball"
  expect not tab.is_visible("Every box is delivered!") and stars_on_tab(tab, 1) == 3
  tab.click("One step")
  expect tab.is_visible("Every box is delivered!") and tries(tab) == "Done in 43 steps; 1 change"
}

test "stepping back to the start keeps the floor, and isn't help" {
  set_time_limit(120s)
  tab = level_one_fixed()
  click_times(tab, "One step", 5)
  click_times(tab, "Step back", 5)
  expect counters(tab) == "Step 0, 0 of 2 boxes" and robot_squares(tab) == "B1 J1"
  expect label_of(tab, "F2") == "F2: passing place" and tab.is_disabled("Step back")
  play(tab)
  expect tries(tab) == "Done in 43 steps; 1 change" and stars_on_tab(tab, 1) == 3
}

test "Step back stops the robots while they're playing" {
  tab = open_level(3)
  tab.click("Play")
  wait(1s)
  expect counters(tab) == "Step 3, 0 of 4 boxes"
  tab.click("Step back")
  wait(5s)
  expect counters(tab) == "Step 2, 0 of 4 boxes" and robot_squares(tab) == "E1 I4 G7 B5"
  play(tab)
  expect tries(tab) == "Jammed at step 5; 0 changes"
}

test "a change that's made after stepping back is help" {
  tab = open_level(1)
  play(tab)
  click_times(tab, "Step back", 2)
  use_tool(tab, "Passing place", "F2")
  play(tab)
  expect tries(tab) == "Jammed at step 7; 0 changes; Done in 43 steps, with help; 1 change"
  expect stars_on_tab(tab, 1) == 1
}

test "looking back doesn't spoil a maker's fix, and B is only a letter in the editor" {
  set_time_limit(120s)
  tab = open_tab("/")
  play_copy_of_level(tab, 1)
  use_tool(tab, "Passing place", "F2")
  click_times(tab, "One step", 6)
  click_times(tab, "Step back", 2)
  expect counters(tab) == "Step 4, 0 of 2 boxes"
  play(tab)
  expect tries(tab) == "Done in 43 steps; 1 change"
  expect tab.is_visible("The third star asks for 1 change.")
  tab.click("Share")
  expect tab.value("Link").contains("/#puzzle=")
  for button in ["Close", "Edit"] { tab.click(button) }

  tab.press("b")
  tab.type("Title", "Jo")
  tab.press_in("Title", "b")
  expect tab.value("Title") == "Job"
  tab.click("Try it out")
  expect counters(tab) == "Step 43, 2 of 2 boxes"
}

test "surprise orders stay as they were dealt" {
  set_time_limit(120s)
  tab = level_one_fixed()
  play(tab)
  for button in ["Step back", "One step", "Try surprise orders"] { tab.click(button) }
  dealt = tab.texts(css(".order"))
  click_times(tab, "One step", 3)
  tab.click("Step back")
  expect counters(tab) == "Step 2, 0 of 2 boxes" and robot_squares(tab) == "B2 J2"
  expect tab.texts(css(".order")) == dealt and dealt != ["🧸", "⚽"]
}

test "the help lists B, which gives a reason at step 0" {
  tab = open_level(1)
  tab.press("b")
  expect refusal(tab) == "This is the start, so there's no step to go back to."
  tab.click("How to play")
  expect tab.has_text(css(".help dl"), "Step back") and tab.texts(css(".help kbd")).has("B")
}

// Each line begins on its robot's square, and a square's label says who has claimed it.
fn on_show(tab: BrowserTab) -> (Text, List<Text>, List<Text>) {
  (counters(tab), dotted_lines(tab), tab.texts(css(".doing, .members span, .board .box")))
}

test "going back past help and forward again shows the same steps, and saves and lists nothing" {
  set_time_limit(240s)
  tab = open_level(1)
  play(tab)
  (tool, square) = each(("Back up", "F3"), ("Passing place", "F2"))
  use_tool(tab, tool, square)
  if tab.is_visible("Pause") { tab.click("Pause") }
  var seen = List.filled(1, on_show(tab))
  while not tab.is_disabled("One step") {
    tab.click("One step")
    seen.push(on_show(tab))
  }

  kept = (tries(tab), label_of(tab, "F2"), all_saved(tab))
  expect kept.0.contains("with help") and stars_on_tab(tab, 1) == 1
  for shown in reverse seen {
    expect on_show(tab) == shown
    tab.click("Step back")
  }

  click_times(tab, "Step back", 6)
  expect counters(tab) == "Step 1, 0 of 2 boxes"
  expect refusal(tab)
    == "You helped in this try, so it only goes back to step 1. Press Rewind for a new try."
  expect (tries(tab), label_of(tab, "F2"), all_saved(tab)) == kept

  click_times(tab, "One step", 5)
  for shown in seen {
    tab.click("One step")
    expect on_show(tab) == shown
  }

  expect (tries(tab), label_of(tab, "F2"), all_saved(tab)) == kept and refusal(tab) == ""
}

test "Step back won't show a route against a new arrow, until that's undone" {
  tab = open_level(2)
  play(tab)
  use_tool(tab, "Arrow left", "H5")
  before = on_show(tab)
  tab.click("Step back")
  expect refusal(tab)
    == "A step ago, Pip's route went against the new arrow on H5. Try Undo or Rewind."
  expect on_show(tab) == before and label_of(tab, "H5") == "H5: arrow left"
  for button in ["Undo", "Step back"] { tab.click(button) }
  expect counters(tab) == "Step 8, 0 of 4 boxes" and refusal(tab) == ""
}

test "Step back won't put a robot on crates, until they're a passing place again" {
  set_time_limit(120s)
  tab = level_one_fixed()
  click_times(tab, "One step", 14)
  use_tool(tab, "Rub out", "F2")
  click_times(tab, "Step back", 8)
  expect refusal(tab)
    == "A step ago, Pip needed a passing place on F2. Put it back, or press Rewind."
  expect label_of(tab, "F2") == "F2: crates"
  use_tool(tab, "Passing place", "F2")
  tab.click("Step back")
  expect label_of(tab, "F2") == "F2: passing place, with Pip"
}

test "a change at step 0 starts a fair try, and Rewind forgets the steps that were taken" {
  set_time_limit(120s)
  tab = open_level(1)
  tab.click("Fast")
  play(tab)
  for button in ["Step back", "Rewind"] { tab.click(button) }
  play(tab)
  click_times(tab, "Step back", 7)
  use_tool(tab, "Passing place", "F2")
  play(tab)
  expect tab.texts(css(".tries .done, .tries .stuck"))
    == ["Jammed at step 7", "Jammed at step 7", "Done in 43 steps"]
}

test "a jam that hadn't been reached is listed when it comes, and Play stops for it each time" {
  tab = open_level(5)
  click_times(tab, "One step", 3)
  click_times(tab, "Step back", 2)
  play(tab)
  tab.click("One step")
  click_times(tab, "Step back", 3)
  play(tab)
  expect counters(tab) == "Step 5, 0 of 4 boxes" and tries(tab) == "Jammed at step 5; 0 changes"
}

test "another tab's change to the floor forgets the steps that were stepped back from" {
  (first, second) = (open_level(1), open_level(1))
  play(first)
  first.click("Step back")
  use_tool(second, "Passing place", "F2")
  expect first.is_disabled("Step back")
  click_times(first, "One step", 7)
  expect not shows_jam(first) and label_of(first, "F2") == "F2: passing place, claimed by Pip"
}
