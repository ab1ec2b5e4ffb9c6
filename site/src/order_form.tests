import test_tabs { BrowserTab, css }
import ./helpers { corridor }
import ./page_helpers {
  label_of, open_corridor, open_puzzles, play, puzzle_stars, titles, to_mend, tries, use_tool,
}

with test_tabs

// It's been fixed, so that there's something to clear.
fn edit_fixed_corridor() -> BrowserTab {
  tab = open_corridor()
  use_tool(tab, "Passing place", "F2")
  play(tab)
  tab.click("Edit")
  tab
}

test "a third robot needs a home, and its tool goes when it does" {
  tab = edit_fixed_corridor()
  expect not tab.is_visible("Moss's home")
  tab.type("Robots", "3")
  expect to_mend(tab) == "Moss needs a home." and puzzle_stars(tab) == 0
  tab.click("Moss's home")
  tab.click("Undo")
  expect tab.value("Robots") == "2" and to_mend(tab) == "It's ready to play!"
  tab.click(css("#square-C2"))
  expect label_of(tab, "C2") == "C2: aisle"
}

test "a robot has from one to three orders" {
  tab = edit_fixed_corridor()
  expect tab.count(css("[aria-label=\"Bolt's order 1\"] option")) == 8
  tab.type("Bolt's order 2", "duck")
  tab.type("Bolt's order 3", "teddy")
  expect tab.count(css(".orders select")) == 5
  expect to_mend(tab) == "The duck is on order, so it needs a shelf."
  tab.type("Bolt's order 2", "none")
  expect tab.value("Bolt's order 2") == "teddy" and tab.value("Bolt's order 3") == ""
  tab.click("Try it out")
  expect tab.texts(css(".order")) == ["🧸", "⚽", "🧸"] and tries(tab) == ""
}

test "renaming clears nothing, and typing a title presses no shortcuts" {
  tab = edit_fixed_corridor()
  tab.type("Title", "Tight spot")
  tab.press_in("Title", "?")
  expect not tab.is_visible("Got it")
  tab.type("Title", "Tight spot")
  tab.click("Try it out")
  expect tries(tab) == "Done in 27 steps; 1 change" and puzzle_stars(tab) == 3
  expect label_of(tab, "F2") == "F2: passing place" and titles(tab) == ["Tight spot"]
}

test "a title stops at 30 characters, and a blank one is listed as Untitled" {
  letter = each("W", "🤖")
  tab = open_puzzles([Puzzle { title: "", design: corridor() }])
  expect tab.texts(css(".puzzle-bar h2")) == ["Untitled"]
  tab.click("Edit")
  tab.type("Title", "")
  for _ in 0..28 { tab.paste("Title", letter) }
  for key in ["a", "b", "c"] { tab.press_in("Title", key) }
  expect tab.value("Title") == "{letter.repeat(28)}ab"
  tab.reload()
  expect titles(tab) == ["{letter.repeat(28)}ab"]
}
