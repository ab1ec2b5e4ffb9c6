import test_tabs { BrowserTab, css, open_tab }
import ./helpers { corridor_challenge, corridor_link, link_to }
import ./page_helpers {
  build_corridor, hint, label_of, make_wide, open_puzzles, play, puzzle_stars, share, show_list,
  start_from_wall, titles, tries, use_tool,
}

with test_tabs

fn built_and_named() -> BrowserTab {
  tab = build_corridor()
  tab.type("Title", "Corridor")
  for button in ["Try it out", "Fast"] { tab.click(button) }
  tab
}

test "a puzzle can be shared once its maker has fixed it with no help" {
  set_time_limit(120s)
  tab = built_and_named()
  play(tab)
  expect tries(tab) == "Jammed at step 6; 0 changes"
  expect tab.texts(css(".members span"))
    == ["Pip is waiting for Bolt to leave G3.", "Bolt is waiting for Pip to leave F3."]
  expect share(tab).starts_with("It needs a fix")

  use_tool(tab, "Passing place", "F2")
  play(tab)
  expect puzzle_stars(tab) == 1 and share(tab).starts_with("It needs a fix")
  play(tab, button: "Replay")
  expect tries(tab).ends_with("; Done in 27 steps; 1 change") and puzzle_stars(tab) == 3
  expect share(tab) == corridor_link
}

test "a smaller fix lowers the target, renaming keeps it, and another order clears it" {
  set_time_limit(120s)
  tab = built_and_named()
  for square in ["F2", "F4"] { use_tool(tab, "Passing place", square) }
  play(tab)
  expect tries(tab) == "Done in 27 steps; 2 changes"
  expect tab.is_visible("The third star asks for 2 changes.")
  use_tool(tab, "Rub out", "F4")
  play(tab, button: "Replay")
  expect tab.is_visible("The third star asks for 1 change.")

  tab.click("Edit")
  tab.type("Title", "Squeeze")
  expect share(tab) == link_to(Challenge { ..corridor_challenge(["F2"]), title: "Squeeze" })
  tab.type("Pip's order 2", "teddy")
  tab.click("Try it out")
  expect label_of(tab, "F2") == "F2: crates" and tries(tab) == "" and puzzle_stars(tab) == 0
  expect share(tab).starts_with("It needs a fix")
  use_tool(tab, "Passing place", "F2")
  play(tab)
  expect tries(tab) == "Done in 45 steps; 1 change" and share(tab).starts_with("/#puzzle=")
}

test "a friend gets the puzzle unfixed, and keeps their work when they open the link again" {
  set_time_limit(120s)
  tab = open_tab(corridor_link)
  expect tab.texts(css(".puzzle-bar h2")) == ["Corridor"] and tab.is_visible("A friend's puzzle")
  expect label_of(tab, "F2") == "F2: crates" and puzzle_stars(tab) == 0
  expect tab.texts(css(".target")) == ["Fix it with 1 change. You've made 0."]
  tab.click(css(".report summary"))
  expect tab.is_visible("The maker's fix changes F2.")
  play(tab)
  use_tool(tab, "Passing place", "F4")
  play(tab, button: "Replay")
  expect tries(tab) == "Jammed at step 6; 0 changes; Done in 27 steps; 1 change"
  expect share(tab) == corridor_link

  show_list(tab)
  again = if each(true, false) { open_tab("/") } else { tab }
  again.visit(corridor_link)
  expect label_of(again, "F4") == "F4: passing place" and puzzle_stars(again) == 3
  expect titles(again) == ["Corridor"]
}

test "a friend who edits a puzzle becomes its maker, and the link then adds the first one afresh" {
  tab = open_tab(corridor_link)
  tab.click("Edit")
  use_tool(tab, "Wall", "F2")
  tab.reload()
  expect tab.is_visible("Your puzzle") and share(tab).starts_with("It needs a fix")
  use_tool(tab, "Passing place", "F4")
  play(tab)
  expect share(tab).starts_with("/#puzzle=") and titles(tab).size == 1

  tab.visit(corridor_link)
  expect label_of(tab, "F2") == "F2: crates" and label_of(tab, "F4") == "F4: crates"
  show_list(tab)
  tab.click(css(".puzzles li:first-child .open"))
  expect label_of(tab, "F2") == "F2: wall" and label_of(tab, "F4") == "F4: passing place"
}

test "a friend who beats the maker's number earns three stars, and passes on the same link" {
  set_time_limit(120s)
  maker = open_tab("/", browser: "maker")
  make_wide(maker)
  given = share(maker)
  tab = open_tab(given)
  expect tab.is_visible("Can you match the maker's fix?")
  use_tool(tab, "Passing place", "H4")
  play(tab)
  expect tries(tab) == "Done in 47 steps; 1 change" and puzzle_stars(tab) == 3
  expect tab.is_visible("The third star asks for 2 changes.") and share(tab) == given
  tab.click("Rewind")
  expect hint(tab) == "The maker's fix changes F2."
}

test "Share says what a draft is missing, and that a puzzle doesn't jam" {
  expect share(start_from_wall(browser: "other"))
    == "It has to be finished first. Pip needs a home."

  tab = open_puzzles([corridor_challenge(["F2"]).puzzle()])
  tab.click("Edit")
  tab.type("Pip's order 1", "ball")
  tab.type("Bolt's order 1", "teddy")
  tab.click("Try it out")
  play(tab)
  expect tries(tab) == "Done in 5 steps; 0 changes" and puzzle_stars(tab) == 0
  expect share(tab).starts_with("It doesn't jam")
}
