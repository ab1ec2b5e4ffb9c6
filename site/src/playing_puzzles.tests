// Playing a child's puzzle, which may be unlike any of the levels.
import test_tabs { BrowserTab, css, wait }
import ./design { Design }
import ./helpers { at, corridor, corridor_without_jam, design_of }
import ./page_helpers {
  click_times, counters, label_of, open_puzzles, play, puzzle_stars, refusal, tries, use_tool,
}
import ./puzzle { Puzzle }

with test_tabs

fn open_design(design: Design) -> BrowserTab {
  tab = open_puzzles([Puzzle { title: "Corridor", design }])
  tab.click("Fast")
  tab
}

test "the maker's smallest fix sets the third star and the hint, once it has needed no help" {
  tab = open_design(corridor())
  play(tab)
  for square in ["F2", "F4"] { use_tool(tab, "Passing place", square) }
  play(tab)
  expect puzzle_stars(tab) == 1
  tab.click("Rewind")
  expect tab.count(css(".target, .report details")) == 0

  play(tab)
  expect puzzle_stars(tab) == 3 and tab.count(css(".finished .earned")) == 3
  use_tool(tab, "Rub out", "F2")
  expect tab.texts(css(".target")) == ["Fix it with 2 changes. You've made 1."]
  play(tab)
  tab.reload()
  tab.click(css(".report summary"))
  expect tab.texts(css(".target")) == ["Fix it with 1 change. You've made 1."]
  expect tab.is_visible("The maker's fix changes F4.")
}

test "a puzzle that doesn't jam says so, and earns no stars" {
  tab = open_design(corridor_without_jam())
  expect tab.has_text(css(".report"), "This puzzle doesn't jam")
  play(tab)
  expect tries(tab) == "Done in 5 steps; 0 changes" and tab.count(css(".earned")) == 0
  expect tab.has_text(css(".finished"), "This puzzle doesn't jam")
}

test "a ring of six is wholly shown, with no word of a passing place" {
  tab = open_design(
    design_of(
      ["#", "###123", "##T...B", "##D...R", "###654"],
      [[:ball], [:ball], [:rocket], [:duck], [:duck], [:teddy]],
    )
  )
  play(tab)
  expect tries(tab) == "Jammed at step 2; 0 changes"
  expect tab.count(css(".in-ring")) == 6 and tab.count(css(".jammed")) == 6
  expect tab.texts(css(".ring-diagram .name")) == ["Pip", "Bolt", "Moss", "Zizi", "Dot", "Kiki"]
  expect tab.texts(css(".members span")) == [
    "Pip is waiting for Bolt to leave E3.",
    "Bolt is waiting for Moss to leave F3.",
    "Moss is waiting for Zizi to leave F4.",
    "Zizi is waiting for Dot to leave E4.",
    "Dot is waiting for Kiki to leave D4.",
    "Kiki is waiting for Pip to leave D3.",
  ]
  expect not tab.screen().lower_ascii().contains("passing place")
}

test "there are surprise orders unless there's only one shelf" {
  design = design_of(["#T###B", "1.....2"], [[:teddy], [:ball]])
  tab = open_design(design)
  play(tab)
  tab.click("Try surprise orders")
  expect tab.texts(css(".order")) != ["🧸", "⚽"]

  lone = open_puzzles(
    [Puzzle { title: "", design: design_of(["1.T.2", "#...#"], [[:teddy], [:teddy]]) }],
    browser: "other",
  )
  play(lone)
  expect not lone.is_visible("Try surprise orders")
  expect lone.has_text(css(".finished"), "no surprise orders")
}

test "crates that no aisle touches can't become a passing place, and the reason isn't about arrows" {
  tab = open_design(corridor().with_tile(at("F6"), :crates))
  use_tool(tab, "Passing place", "F6")
  expect refusal(tab) == "A robot couldn't get there. Tap some crates that are beside an aisle."
  expect label_of(tab, "F6") == "F6: crates"
}

// No puzzle is known that runs this long by itself, so Pip is sent back again and again.
test "a shift that's still running at step 1,000 stops, as neither a jam nor a fix" {
  set_time_limit(300s)
  tab = open_design(design_of(["#####T#", "1.....2"], [[:teddy], [:teddy]]))
  tab.click("Back up")
  click_times(tab, "One step", 3)
  for _ in 0..499 {
    tab.click(css("#square-C2"))
    wait(if counters(tab).starts_with("Step 3,") { 250ms } else { 280ms })
  }

  wait(5s)
  expect counters(tab) == "Step 1000, 1 of 2 boxes" and tries(tab) == "Took too long; 0 changes"
  expect tab.is_visible("That took too long!") and not tab.is_visible("Traffic jam!")
  expect tab.is_disabled("Play") and tab.is_disabled("One step") and puzzle_stars(tab) == 0
  tab.click(css("#square-B2"))
  expect refusal(tab) == "This shift has stopped. Press Rewind first."
  tab.click("Step back")
  expect counters(tab) == "Step 999, 1 of 2 boxes" and not tab.is_visible("That took too long!")
  tab.click("One step")
  expect tab.is_disabled("One step") and tries(tab) == "Took too long; 0 changes"
  play(tab, button: "Replay")
  expect tab.is_visible("Every box is delivered!")
}
