import test_tabs { BrowserTab, css }
import ./page_helpers { counters, open_level, play, tries, use_tool }

with test_tabs

fn stars_won(tab: BrowserTab) -> Int { tab.count(css(".finished .earned")) }

test "a fix made at the jam earns one star, and three once a replay has tested it" {
  tab = open_level(1)
  play(tab)
  use_tool(tab, "Passing place", "F2")
  play(tab)
  expect stars_won(tab) == 1

  play(tab, button: "Replay the same orders")
  expect stars_won(tab) == 3 and counters(tab) == "Step 43, 2 of 2 boxes"
  expect tries(tab)
    == "Jammed at step 7; 0 changes; Done in 43 steps, with help; 1 change; Done in 43 steps; 1 change"

  tab.click("Next level")
  expect tab.is_visible("Level 2: The long way round") and tries(tab) == ""
}

test "backing up gets the boxes through, but a replay jams just as before" {
  tab = open_level(1)
  play(tab)
  play(tab, button: "Back up Pip")
  expect stars_won(tab) == 1
  play(tab, button: "Replay the same orders")
  expect tab.texts(css(".tries .stuck")) == ["Jammed at step 7", "Jammed at step 7"]
}

test "a fix with a change too many earns two stars, and undoing it afterward earns no more" {
  tab = open_level(1)
  use_tool(tab, "Passing place", "F2")
  use_tool(tab, "Passing place", "F4")
  expect tab.has_text(css(".target"), "Fix it with 1 change. You've made 2.")
  play(tab)
  expect stars_won(tab) == 2
  expect tab.is_visible("Your fix works, with 2 changes. For the last star, use only 1.")

  tab.click("Undo")
  expect stars_won(tab) == 0 and counters(tab) == "Step 0, 0 of 2 boxes"
}

test "playing on after a jam doesn't count as another try" {
  tab = open_level(5)
  play(tab)
  play(tab)
  expect tries(tab) == "Jammed at step 5; 0 changes"
}

test "surprise orders stay for a replay, earn no stars, and can be put away" {
  set_time_limit(120s)
  tab = open_level(1)
  tab.click("Fast")
  use_tool(tab, "Passing place", "F2")
  use_tool(tab, "Passing place", "F4")
  play(tab)
  tab.click("Try surprise orders")
  dealt = tab.texts(css(".order"))
  expect dealt.size == 2 and dealt != ["🧸", "⚽"]

  tab.click("Undo")
  play(tab)
  play(tab, button: "Replay")
  results = tab.texts(css(".tries .done, .tries .stuck"))
  expect tab.texts(css(".order")) == dealt and results[1] == results[2]
  expect tab.count(css(".tries .surprise")) == 2 and tab.count(css("[role=tab] .earned")) == 2

  tab.click("Go back to the usual orders")
  expect tab.texts(css(".order")) == ["🧸", "⚽"] and counters(tab) == "Step 0, 0 of 2 boxes"
}
