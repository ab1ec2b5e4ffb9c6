import test_tabs { css, wait }
import ./page_helpers { choose_level, counters, label_of, open_level, play, use_tool }

with test_tabs

test "the keys do what the help says" {
  tab = open_level(1)
  use_tool(tab, "Passing place", "F2")
  for key in ["ctrl+z", "s", "s"] { tab.press(key) }
  expect label_of(tab, "F2") == "F2: crates" and counters(tab) == "Step 2, 0 of 2 boxes"
  tab.press("r")
  wait(200ms)
  tab.press("p")
  wait(2s)
  expect counters(tab) == "Step 1, 0 of 2 boxes"
  tab.press("?")
  expect tab.is_visible("Got it")
}

test "the robots stand still while the help is open" {
  tab = open_level(1)
  tab.click("Play")
  tab.click("How to play")
  tab.press("s")
  wait(2s)
  tab.click("Got it")
  expect counters(tab) == "Step 0, 0 of 2 boxes"
}

test "a new player starts from nothing, but only after saying so" {
  set_time_limit(120s)
  (answer, stars, label) = each(("Start over", 0, "F2: crates"), ("Cancel", 3, "F2: passing place"))
  tab = open_level(1)
  use_tool(tab, "Passing place", "F2")
  play(tab)
  choose_level(tab, each(1, 2))
  for button in ["How to play", "New player…", answer] { tab.click(button) }
  if answer == "Cancel" { tab.click("Got it") }
  choose_level(tab, 1)
  expect tab.count(css("[role=tab] .earned")) == stars and label_of(tab, "F2") == label
}
