import test_tabs { css, open_blank_tab, open_tab, wait }
import ./helpers { numbered }
import ./page_helpers {
  choose_level, edit_copy_of_level, label_of, open_level, open_puzzles, play, play_copy_of_level,
  puzzle_stars, puzzles_key, share, show_list, stars_on_tab, titles, use_tool,
}

with test_tabs

test "a copy of a level is untouched, and playing it changes neither the level nor another copy" {
  tab = open_level(1)
  use_tool(tab, "Passing place", "F2")
  for _ in 0..2 { play_copy_of_level(tab, 1) }
  expect label_of(tab, "F2") == "F2: crates"
  use_tool(tab, "Passing place", "D4")
  play(tab)
  tab.reload()
  expect label_of(tab, "D4") == "D4: passing place" and puzzle_stars(tab) == 3

  show_list(tab)
  tab.click(css(".puzzles li:first-child .open"))
  expect label_of(tab, "D4") == "D4: crates" and puzzle_stars(tab) == 0
  choose_level(tab, 1)
  expect label_of(tab, "F2") == "F2: passing place" and label_of(tab, "D4") == "D4: crates"
  expect stars_on_tab(tab, 1) == 0
}

test "a full list has no way to start another, until one is deleted after asking" {
  tab = open_puzzles(numbered(12))
  tab.click("All puzzles")
  expect tab.count(css(".starts button")) == 0 and tab.has_text(css(".starts"), "is full")
  for button in ["Delete Jam 2", "Cancel"] { tab.click(button) }
  expect titles(tab).size == 12
  for button in ["Delete Jam 2", "Delete"] { tab.click(button) }
  play_copy_of_level(tab, 5)
  expect titles(tab)[..2] == ["Jam 1", "Jam 3"] and titles(tab)[11] == "Copy of Follow the leader"
}

test "two tabs don't lose each other's puzzles, or work" {
  (first, second) = (open_level(1), open_level(1))
  play_copy_of_level(first, 1)
  play_copy_of_level(second, 3)
  use_tool(first, "Passing place", "F2")
  use_tool(second, "Arrow left", "C5")
  expect titles(first) == ["Copy of Nose to nose", "Copy of Crossroads"]
  expect titles(second) == titles(first)
  first.click("Open Copy of Crossroads")
  second.click("Open Copy of Nose to nose")
  expect label_of(first, "C5") == "C5: arrow left" and label_of(second, "F2") == "F2: passing place"
}

test "a puzzle that's deleted while another tab plays it stays deleted" {
  first = open_puzzles(numbered(1))
  use_tool(first, "Passing place", "F2")
  first.click("Play")
  second = open_tab("/")
  for button in ["All puzzles", "Delete Jam 1", "Delete"] { second.click(button) }
  play_copy_of_level(second, 1)
  first.press("r")
  wait(1m)
  expect first.is_visible("My puzzles: 1 of 12")
  expect label_of(second, "F2") == "F2: crates" and puzzle_stars(second) == 0
}

test "New player warns that it clears the puzzles, and does" {
  tab = open_puzzles(numbered(2))
  for button in ["How to play", "New player…"] { tab.click(button) }
  expect tab.has_text(css("dialog.confirm"), "all your puzzles")
  tab.click("Start over")
  expect tab.is_visible("Level 1: Nose to nose") and titles(tab).is_empty()
}

test "floors and stars that were saved before there were puzzles are kept" {
  tab = open_tab("/")
  saved = `{"open_level":"dead_end","stars":{"dead_end":2},"sketches":{"dead_end":"#####T#####\n####x.x####\n####o.x####\n1.........2\n3.#JGSP##.#\nB.........R\n#######D###"}}`
  tab.store(:local, "robot-traffic-jam", saved)
  tab.reload()
  expect label_of(tab, "E3") == "E3: passing place"
  play_copy_of_level(tab, 4)
  choose_level(tab, 4)
  expect label_of(tab, "E3") == "E3: passing place" and stars_on_tab(tab, 4) == 2
}

test "a damaged list starts empty, and the levels keep their stars" {
  tab = open_level(1)
  use_tool(tab, "Passing place", "F2")
  play(tab)
  edit_copy_of_level(tab, 1)
  saved = tab.stored(:local, puzzles_key) else panic("nothing was saved")
  tab.store(:local, puzzles_key, saved[..saved.size - 10], is_heard: false)
  tab.reload()
  expect tab.is_visible("My puzzles: 0 of 12") and stars_on_tab(tab, 1) == 3
  tab.click("Start from solid wall")
  tab.reload()
  expect titles(tab) == ["My puzzle"]
}

// These are written out as the page once gave them, so that what a child has kept goes on working.
const kept_progress = `{"open_level":"puzzle_1118999270","stars":{"nose_to_nose":3},"sketches":{"nose_to_nose":"#1#######2#\n#.#xxoxx#.#\nD.........T\n#.#xxxxx###\nR.#########\n#.......B##\n##J#G#S####"}}`
const kept_puzzles = `{"puzzles":[[330359801,{"title":"Copy of Nose to nose","design":{"sketch":"#1#######2#\n#.#xxxxx#.#\nD.........T\n#.#xxxxx###\nR.#########\n#.......B##\n##J#G#S####","orders":[["teddy"],["ball"]]},"is_maker":true,"fix":"#1#######2#\n#.#xxxxx#.#\nD.........T\n#.#xxoxx###\nR.#########\n#.......B##\n##J#G#S####","work":"#1#######2#\n#.#xxxxx#.#\nD.........T\n#.#xxoxx###\nR.#########\n#.......B##\n##J#G#S####","stars":3}],[1118999270,{"title":"My puzzle","design":{"sketch":"###########\n###########\n##.########\n###########\n###########\n###########\n###########","orders":[["teddy"],["ball"]]},"is_maker":true,"stars":0}]],"next_id":1118999271,"deleted":[]}`
const kept_link = "/#puzzle=RnlFr3sidGl0bGUiOiJDb3B5IG9mIE5vc2UgdG8gbm9zZSIsImRlc2lnbiI6eyJza2V0Y2giOiIjMSMjIyMjIyMyI1xuIy4jeHh4eHgjLiNcbkQuLi4uLi4uLi5UXG4jLiN4eHh4eCMjI1xuUi4jIyMjIyMjIyNcbiMuLi4uLi4uQiMjXG4jI0ojRyNTIyMjIyIsIm9yZGVycyI6W1sidGVkZHkiXSxbImJhbGwiXV19LCJmaXgiOiIjMSMjIyMjIyMyI1xuIy4jeHh4eHgjLiNcbkQuLi4uLi4uLi5UXG4jLiN4eG94eCMjI1xuUi4jIyMjIyMjIyNcbiMuLi4uLi4uQiMjXG4jI0ojRyNTIyMjIyJ9"

test "a save that a child has kept opens where it was left, with its stars, fix and link" {
  tab = open_blank_tab()
  tab.store(:local, "robot-traffic-jam", kept_progress)
  tab.store(:local, puzzles_key, kept_puzzles)
  tab.visit("/")
  expect tab.value("Title") == "My puzzle" and label_of(tab, "C3") == "C3: aisle"
  expect stars_on_tab(tab, 1) == 3
  for button in ["All puzzles", "Open Copy of Nose to nose"] { tab.click(button) }
  expect puzzle_stars(tab) == 3 and label_of(tab, "F4") == "F4: passing place"
  expect share(tab) == kept_link
}
