// Whatever is done before the first step, Play and One step go just as Replay does.
import test_tabs { BrowserTab, css }
import ./page_helpers { open_level, play, stars_on_tab, tries, use_tool }

with test_tabs

fn dotted_lines(tab: BrowserTab) -> List<Text> {
  List.filled_by(
    tab.count(css("[data-robot]")),
    number => tab.attribute(css(".robot-{number} .route"), "points") else panic("it has no line"),
  )
}

test "a fix that's painted before the start works on the first try, as it does in a replay" {
  tab = open_level(6)
  use_tool(tab, "Arrow left", "D5")
  play(tab)
  expect tries(tab) == "Done in 35 steps; 1 change" and stars_on_tab(tab, 6) == 3
  play(tab, button: "Replay")
  expect tries(tab) == "Done in 35 steps; 1 change; Done in 35 steps; 1 change"
  expect tab.count(css(".tries .earned")) == 6
}

test "a fix that's painted after Rewind works on the next try" {
  tab = open_level(6)
  play(tab)
  tab.click("Rewind")
  use_tool(tab, "Arrow right", "H3")
  play(tab)
  expect tries(tab) == "Jammed at step 5; 0 changes; Done in 35 steps; 1 change"
}

test "an arrow that's undone before the start fixes nothing, and earns nothing" {
  tab = open_level(3)
  use_tool(tab, "Arrow up", "E5")
  tab.click("Undo")
  play(tab)
  expect tries(tab) == "Jammed at step 5; 0 changes" and stars_on_tab(tab, 3) == 0
  expect tab.texts(css(".members span")).map(sentence => sentence.cut(' ').0)
    == ["Pip", "Zizi", "Moss", "Bolt"]
}

test "an arrow that's rubbed out before the start leaves the jam where it was" {
  tab = open_level(2)
  use_tool(tab, "Arrow right", "F5")
  use_tool(tab, "Rub out", "F5")
  play(tab)
  expect tries(tab) == "Jammed at step 9; 0 changes"
}

test "clearing the changes before the start puts back the dotted lines and the jam" {
  tab = open_level(2)
  untouched = dotted_lines(tab)
  use_tool(tab, "Arrow right", "F5")
  expect dotted_lines(tab) != untouched
  tab.click("Clear my changes")
  expect dotted_lines(tab) == untouched
  for _ in 0..9 { tab.click("One step") }
  expect tries(tab) == "Jammed at step 9; 0 changes"
}
