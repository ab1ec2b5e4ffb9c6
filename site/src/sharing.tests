import test_tabs { BrowserTab, css, open_tab }
import ./helpers { at, corridor, corridor_challenge, corridor_without_jam, numbered }
import ./page_helpers {
  all_saved, build_corridor, hint, label_of, make_wide, open_puzzles, play, puzzle_stars, share,
  show_list, start_from_wall, titles, tries, use_tool,
}

with test_tabs

// This is written out, so that a link that a child has kept goes on working.
const corridor_link = "/#puzzle=9qDvQ3sidGl0bGUiOiJDb3JyaWRvciIsImRlc2lnbiI6eyJza2V0Y2giOiIjIyMjIyMjIyMjI1xuI0IjIyN4IyMjVCNcbjEuLi4uLi4uLi4yXG4jIyMjI3gjIyMjI1xuIyMjIyMjIyMjIyNcbiMjIyMjIyMjIyMjXG4jIyMjIyMjIyMjIyIsIm9yZGVycyI6W1sidGVkZHkiXSxbImJhbGwiXV19LCJmaXgiOiIjIyMjIyMjIyMjI1xuI0IjIyNvIyMjVCNcbjEuLi4uLi4uLi4yXG4jIyMjI3gjIyMjI1xuIyMjIyMjIyMjIyNcbiMjIyMjIyMjIyMjXG4jIyMjIyMjIyMjIyJ9"

fn link_to(challenge: Challenge) -> Text { "/#puzzle={link.write(challenge)}" }

fn refusal_shown(tab: BrowserTab) -> Text { tab.texts(css(".sharing p")).join("") }

fn built_and_named() -> BrowserTab {
  tab = build_corridor()
  tab.type("Title", "Corridor")
  for button in ["Try it out", "Fast"] { tab.click(button) }
  tab
}

test "a puzzle can be shared once its maker has fixed it with no help" {
  set_time_limit(120s)
  tab = built_and_named()
  play(tab)
  expect tries(tab) == "Jammed at step 6; 0 changes"
  expect tab.texts(css(".members span"))
    == ["Pip is waiting for Bolt to leave G3.", "Bolt is waiting for Pip to leave F3."]
  expect share(tab).starts_with("It needs a fix")

  use_tool(tab, "Passing place", "F2")
  play(tab)
  expect puzzle_stars(tab) == 1 and share(tab).starts_with("It needs a fix")
  play(tab, button: "Replay")
  expect tries(tab).ends_with("; Done in 27 steps; 1 change") and puzzle_stars(tab) == 3
  expect share(tab) == corridor_link
}

test "a smaller fix lowers the target, renaming keeps it, and another order clears it" {
  set_time_limit(120s)
  tab = built_and_named()
  for square in ["F2", "F4"] { use_tool(tab, "Passing place", square) }
  play(tab)
  expect tries(tab) == "Done in 27 steps; 2 changes"
  expect tab.is_visible("The third star asks for 2 changes.")
  use_tool(tab, "Rub out", "F4")
  play(tab, button: "Replay")
  expect tab.is_visible("The third star asks for 1 change.")

  tab.click("Edit")
  tab.type("Title", "Squeeze")
  expect share(tab) == link_to(Challenge { ..corridor_challenge(["F2"]), title: "Squeeze" })
  tab.type("Pip's order 2", "teddy")
  tab.click("Try it out")
  expect label_of(tab, "F2") == "F2: crates" and tries(tab) == "" and puzzle_stars(tab) == 0
  expect share(tab).starts_with("It needs a fix")
  use_tool(tab, "Passing place", "F2")
  play(tab)
  expect tries(tab) == "Done in 45 steps; 1 change" and share(tab).starts_with("/#puzzle=")
}

test "a friend gets the puzzle unfixed, and keeps their work when they open the link again" {
  set_time_limit(120s)
  tab = open_tab(corridor_link)
  expect tab.texts(css(".puzzle-bar h2")) == ["Corridor"] and tab.is_visible("A friend's puzzle")
  expect label_of(tab, "F2") == "F2: crates" and puzzle_stars(tab) == 0
  expect tab.texts(css(".target")) == ["Fix it with 1 change. You've made 0."]
  tab.click(css(".report summary"))
  expect tab.is_visible("The maker's fix changes F2.")
  play(tab)
  use_tool(tab, "Passing place", "F4")
  play(tab, button: "Replay")
  expect tries(tab) == "Jammed at step 6; 0 changes; Done in 27 steps; 1 change"
  expect share(tab) == corridor_link

  show_list(tab)
  again = if each(true, false) { open_tab("/") } else { tab }
  again.visit(corridor_link)
  expect label_of(again, "F4") == "F4: passing place" and puzzle_stars(again) == 3
  expect titles(again) == ["Corridor"]
}

test "a friend who edits a puzzle becomes its maker, and the link then adds the first one afresh" {
  tab = open_tab(corridor_link)
  tab.click("Edit")
  use_tool(tab, "Wall", "F2")
  tab.reload()
  expect tab.is_visible("Your puzzle") and share(tab).starts_with("It needs a fix")
  use_tool(tab, "Passing place", "F4")
  play(tab)
  expect share(tab).starts_with("/#puzzle=") and titles(tab).size == 1

  tab.visit(corridor_link)
  expect label_of(tab, "F2") == "F2: crates" and label_of(tab, "F4") == "F4: crates"
  show_list(tab)
  tab.click(css(".puzzles li:first-child .open"))
  expect label_of(tab, "F2") == "F2: wall" and label_of(tab, "F4") == "F4: passing place"
}

test "a friend who beats the maker's number earns three stars, and passes on the same link" {
  set_time_limit(120s)
  maker = open_tab("/", browser: "maker")
  make_wide(maker)
  given = share(maker)
  tab = open_tab(given)
  expect tab.is_visible("Can you match the maker's fix?")
  use_tool(tab, "Passing place", "H4")
  play(tab)
  expect tries(tab) == "Done in 47 steps; 1 change" and puzzle_stars(tab) == 3
  expect tab.is_visible("The third star asks for 2 changes.") and share(tab) == given
  tab.click("Rewind")
  expect hint(tab) == "The maker's fix changes F2."
}

test "Share says what a draft is missing, and that a puzzle doesn't jam" {
  expect share(start_from_wall(browser: "other"))
    == "It has to be finished first. Pip needs a home."

  tab = open_puzzles([corridor_challenge(["F2"]).puzzle()])
  tab.click("Edit")
  tab.type("Pip's order 1", "ball")
  tab.type("Bolt's order 1", "teddy")
  tab.click("Try it out")
  play(tab)
  expect tries(tab) == "Done in 5 steps; 0 changes" and puzzle_stars(tab) == 0
  expect share(tab).starts_with("It doesn't jam")
}

test "a bad link is refused with its reason, and changes nothing" {
  set_time_limit(120s)
  fair = corridor_challenge(["F2"])
  (address, reason) = each(
    ("{corridor_link[..corridor_link.size - 5]}", "It's damaged"),
    ("/#puz", "It's damaged"),
    ("/#puzzle=%E0%A4%A", "It's damaged"),
    (link_to(Challenge { ..fair, design: corridor().with_robots(3) }), "Its puzzle isn't finished"),
    (link_to(Challenge { ..fair, design: corridor_without_jam() }), "Its puzzle doesn't jam"),
    (link_to(corridor_challenge([])), "Its puzzle doesn't come with a fix"),
  )
  first = open_puzzles([Puzzle { title: "Mine", design: corridor() }])
  use_tool(first, "Passing place", "F4")
  before = all_saved(first)
  tab = open_tab(address)
  expect refusal_shown(tab).starts_with(reason) and not tab.is_visible("Try again")
  tab.click("OK")
  expect all_saved(tab) == before and label_of(tab, "F4") == "F4: passing place"
}

test "a link is refused while the list is full, and opens once there's room" {
  tab = open_puzzles(numbered(12))
  before = all_saved(tab)
  tab.visit(corridor_link)
  expect refusal_shown(tab).contains("Delete one first") and all_saved(tab) == before
  for button in ["OK", "All puzzles", "Delete Jam 1", "Delete"] { tab.click(button) }
  tab.visit(corridor_link)
  expect titles(tab)[10..] == ["Jam 12", "Corridor"]
}

fn refused_for_room() -> BrowserTab {
  tab = open_puzzles(numbered(12))
  tab.visit(corridor_link)
  expect tab.is_visible("That link didn't open")
  tab
}

test "a link that had no room can be tried again, without finding it anew" {
  tab = refused_for_room()
  tab.click("Try again")
  expect refusal_shown(tab).contains("Delete one first")
  way = each("dialog", "list", "reload")
  deleter = if way == "dialog" { open_tab("/") } else { tab }
  if way != "dialog" { tab.click("OK") }
  for button in ["All puzzles", "Delete Jam 1", "Delete"] { deleter.click(button) }
  expect titles(deleter).size == 11
  if way == "reload" { tab.reload() } else { tab.click("Try again") }
  expect tab.is_visible("A friend's puzzle") and tab.address() == "/" and refusal_shown(tab) == ""
  expect titles(tab)[10..] == ["Jam 12", "Corridor"] and not tab.is_visible("Try again")
}

test "a tab whose link is refused doesn't show the puzzle of the link before" {
  _ = open_puzzles(numbered(11))
  expect open_tab(corridor_link).is_visible("A friend's puzzle")
  tab = open_tab(each(link_to(corridor_challenge(["F2", "F4"])), "/#puz"))
  tab.click("OK")
  expect tab.is_visible("My puzzles: 12 of 12") and open_tab("/").is_visible("A friend's puzzle")
}

test "a waiting link is dropped by Never mind, a new player or another link" {
  tab = refused_for_room()
  for button in ["OK", "All puzzles", "Delete Jam 1", "Delete"] { tab.click(button) }
  expect tab.has_text(css(".waiting"), "Corridor")
  match each("Never mind", "New player", "link") {
    "Never mind" => tab.click("Never mind")
    "New player" => for button in ["How to play", "New player…", "Start over"] { tab.click(button) }
    else => {
      tab.visit(link_to(Challenge { ..corridor_challenge(["F2", "F4"]), title: "Easier" }))
      expect tab.texts(css(".puzzle-bar h2")) == ["Easier"]
    }
  }

  expect not titles(tab).has("Corridor") and tab.count(css(".waiting")) == 0
  expect tab.address() == "/"
}

test "a link whose puzzle can't be saved says so, and Try again saves it once there's room" {
  tab = open_tab("/")
  tab.set_storage_full(true)
  tab.visit(corridor_link)
  expect refusal_shown(tab).starts_with("This browser couldn't save")
  expect tab.texts(css(".puzzle-bar h2")) == ["Corridor"]
  tab.click("Try again")
  expect refusal_shown(tab).starts_with("This browser couldn't save")
  tab.set_storage_full(false)
  tab.click("Try again")
  expect refusal_shown(tab) == ""
  tab.reload()
  expect titles(tab) == ["Corridor"]
}

test "links that are opened in several tabs each add their puzzle once" {
  other = link_to(Challenge { ..corridor_challenge(["F2", "F4"]), title: "Easier" })
  tabs = [open_tab(corridor_link), open_tab(other), open_tab(corridor_link)]
  expect tabs.map(tab => tab.texts(css(".puzzle-bar h2"))[0]) == ["Corridor", "Easier", "Corridor"]
  expect titles(tabs[0]) == ["Corridor", "Easier"]
}
