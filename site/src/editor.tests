import test_tabs { BrowserTab, css, open_tab, wait }
import ./helpers { at, corridor }
import ./page_helpers {
  build_corridor, choose_level, counters, drawn_on, edit_copy_of_level, label_of, open_corridor,
  open_level, open_puzzles, use_tool_on_each, play, puzzle_stars, puzzles_key, refusal, save_of,
  stars_on_tab, start_from_wall, to_mend, tries, use_tool,
}

with test_tabs

fn edit_corridor() -> BrowserTab {
  tab = open_corridor()
  tab.click("Edit")
  tab
}

fn striped(tab: BrowserTab) -> Text {
  List
    .filled_by(tab.count(css(".stranded")), n => drawn_on(tab, ".stranded:nth-of-type({n + 1})"))
    .sorted()
    .join(" ")
}

test "a draft says what to mend next, and can't be played until that's nothing" {
  tab = start_from_wall()
  for (sentence, tool, square) in [
    ("Pip needs a home.", "Pip's home", "A3"),
    ("Bolt needs a home.", "Bolt's home", "C3"),
    ("The teddy is on order, so it needs a shelf.", "The teddy shelf", "B2"),
    ("The ball is on order, so it needs a shelf.", "The ball shelf", "B4"),
    ("The teddy shelf is out of reach from A3.", "Aisle", "B3"),
  ] {
    expect to_mend(tab).starts_with(sentence) and tab.is_disabled("Try it out")
    use_tool(tab, tool, square)
  }

  expect to_mend(tab) == "It's ready to play!"
  tab.click("Try it out")
  expect counters(tab) == "Step 0, 0 of 2 boxes"
}

test "an arrow that cuts off a shelf is refused, and a wall that does is kept, to be mended" {
  tab = build_corridor()
  use_tool(tab, "Arrow right", "F3")
  expect refusal(tab) == "Not that arrow! A robot on F3 could never get to the ball shelf."
  expect label_of(tab, "F3") == "F3: aisle" and striped(tab) == "F3 G3 H3 I3 J3 K3"

  use_tool(tab, "Wall", "E3")
  tab.reload()
  expect to_mend(tab).starts_with("The ball shelf is out of reach")
    and tab.is_disabled("Try it out")
  expect striped(tab) == "F3 G3 H3 I3 J3 K3" and drawn_on(tab, ".lost-goal") == "B2"
  use_tool(tab, "Aisle", "E3")
  expect not tab.is_disabled("Try it out") and striped(tab) == ""
}

test "every arrow that points nowhere is marked" {
  tab = edit_corridor()
  use_tool_on_each(tab, "Arrow up", "F3 D3")
  expect to_mend(tab) == "The arrow on D3 has to point at an aisle or a home."
  expect tab.count(css(".stray-arrow")) == 2
  tab.click("Undo")
  expect drawn_on(tab, ".stray-arrow") == "F3"
}

test "the keys build and undo, and don't play a puzzle that's being edited" {
  tab = edit_corridor()
  tab.focus("Pip's home")
  tab.press("enter")
  tab.focus(css("#square-B3"))
  for key in ["down", "enter"] { tab.press(key) }
  expect label_of(tab, "B4") == "B4: Pip's home" and label_of(tab, "A3") == "A3: wall"
  for key in ["ctrl+z", "s", "p", "r"] { tab.press(key) }
  wait(2s)
  expect label_of(tab, "A3") == "A3: Pip's home" and tab.is_disabled("Undo")
  tab.click("Try it out")
  expect counters(tab) == "Step 0, 0 of 2 boxes"
}

test "an edit clears the changes, tries and stars, and a look at the editor doesn't" {
  tab = open_corridor()
  use_tool(tab, "Passing place", "F2")
  play(tab)
  tab.click("Edit")
  expect label_of(tab, "F2") == "F2: crates" and tab.has_text(css(".caution"), "clears")
  use_tool(tab, "Wall", "A1")
  tab.click("Try it out")
  expect tries(tab) == "Done in 27 steps; 1 change" and puzzle_stars(tab) == 3

  tab.click("Edit")
  use_tool(tab, "Wall", each("F4", "E3"))
  use_tool(tab, "Aisle", "E3")
  tab.click("Try it out")
  expect tries(tab) == "" and puzzle_stars(tab) == 0 and label_of(tab, "F2") == "F2: crates"
  expect counters(tab) == "Step 0, 0 of 2 boxes" and tab.is_disabled("Undo")
}

test "editing a copy of a level leaves the level as it was" {
  tab = open_level(1)
  use_tool(tab, "Passing place", "F2")
  play(tab)
  edit_copy_of_level(tab, 1)
  expect label_of(tab, "F2") == "F2: crates"
  play_from_editor(tab)
  expect tries(tab) == "Jammed at step 7; 0 changes"
  tab.click("Edit")
  use_tool(tab, "Wall", "F2")

  choose_level(tab, 1)
  expect label_of(tab, "F2") == "F2: passing place" and stars_on_tab(tab, 1) == 3
  play(tab, button: "Replay")
  expect tries(tab) == "Done in 43 steps; 1 change"
}

fn play_from_editor(tab: BrowserTab) {
  tab.click("Try it out")
  play(tab)
}

test "Undo doesn't reach into another puzzle, even one that's just the same" {
  tab = open_puzzles([
    Puzzle { title: "One", design: corridor() },
    Puzzle { title: "Two", design: corridor().with_tile(at("A1"), :crates) },
  ])
  tab.click("Edit")
  use_tool(tab, "Crates", "A1")
  for button in ["All puzzles", "Open Two", "Edit"] { tab.click(button) }
  expect tab.is_disabled("Undo")
}

test "two tabs can edit one puzzle, and neither can undo the other's work" {
  first = edit_corridor()
  second = open_tab("/")
  second.click("Edit")
  use_tool(first, "Crates", "C2")
  use_tool(second, "Crates", "D2")
  expect first.is_disabled("Undo") and label_of(first, "D2") == "D2: crates"
  second.click("Undo")
  expect label_of(first, "C2") == "C2: crates" and second.is_disabled("Undo")
}

test "a tab that hasn't heard of another's edit doesn't wipe it out" {
  tab = edit_corridor()
  use_tool(tab, "Crates", "C2")
  edited = Puzzle { title: "Corridor", design: corridor().with_tile(at("D2"), :crates) }
  tab.store(:local, puzzles_key, save_of([edited]), is_heard: false)
  tab.click(each("Undo", css("#square-E2")))
  expect label_of(tab, "D2") == "D2: crates" and tab.is_disabled("Undo")
}

test "a tab that's playing a puzzle starts afresh when another edits it" {
  first = open_corridor()
  play(first)
  second = open_tab("/")
  second.click("Edit")
  use_tool(second, "Wall", "F2")
  expect label_of(first, "F2") == "F2: wall" and tries(first) == ""
  expect counters(first) == "Step 0, 0 of 2 boxes"
  use_tool(second, "Wall", "K3")
  expect to_mend(first) == "Bolt needs a home."
}
