import random
import test_tabs { BrowserTab, css, open_tab }
import ./design { Design }
import ./levels
import ./helpers { corridor, corridor_challenge }
import ./puzzle { Puzzle }
import ./page_helpers {
  drag_through, hint, is_on_screen, label_of, make_nose, make_wide, open_on_phone, open_puzzles,
  use_tool_on_each, play, puzzle_stars, puzzles_key, refusal, save_of, saved_puzzles, scroll_to,
  share, tries, use_tool,
}

with test_tabs

fn says_cleared(tab: BrowserTab) -> Bool {
  tab.texts(css(".cleared")).any(text => text.ends_with("Undo brings them back."))
}

test "a stray swipe says that it cleared the stars, and one Undo brings everything back" {
  set_time_limit(120s)
  tab = open_on_phone()
  make_nose(tab)
  link = share(tab)
  tab.click("Edit")
  tab.click("Aisle")
  drag_through(tab, ["F5", "F3"], by_finger: true)
  expect label_of(tab, "F5") == "F5: aisle" and label_of(tab, "F4") == "F4: aisle"
  expect puzzle_stars(tab) == 0
  expect says_cleared(tab) and is_on_screen(tab, css(".cleared"), 390, 844)

  tab.click("Undo")
  expect not says_cleared(tab)
  for _ in 0..2 {
    expect label_of(tab, "F5") == "F5: wall" and label_of(tab, "F4") == "F4: crates"
    expect puzzle_stars(tab) == 3 and tab.is_visible("The third star asks for 1 change.")
    expect share(tab) == link
    tab.reload()
  }

  expect label_of(tab, "F2") == "F2: passing place"
}

test "undoing every edit makes it a friend's puzzle again, and keeps its new title" {
  set_time_limit(120s)
  maker = open_tab("/", browser: "maker")
  make_nose(maker)
  tab = open_tab(share(maker))
  use_tool_on_each(tab, "Passing place", "F2 F4")
  play(tab)
  expect tries(tab) == "Done in 43 steps; 2 changes" and puzzle_stars(tab) == 2

  tab.click("Edit")
  tab.type("Pip's order 2", "duck")
  use_tool(tab, "Wall", "D2")
  tab.type("Title", "Ours")
  tab.click("Undo")
  expect label_of(tab, "D2") == "D2: crates" and puzzle_stars(tab) == 0
  tab.click("Undo")
  expect puzzle_stars(tab) == 2 and tab.is_visible("The third star asks for 1 change.")
  expect tab.value("Title") == "Ours"

  tab.click("Try it out")
  expect ["F2", "F4"].all(name => label_of(tab, name) == "{name}: passing place")
  expect tab.is_visible("Step 0") and tab.is_visible("A friend's puzzle")
}

test "Undo brings back the earlier floor's own fix, and not one that was found since" {
  set_time_limit(120s)
  tab = open_tab("/")
  make_nose(tab)
  tab.click("Edit")
  use_tool(tab, "Wall", "F2")
  tab.click("Try it out")
  use_tool(tab, "Passing place", "F4")
  play(tab)
  expect tries(tab) == "Done in 43 steps; 1 change"
  tab.click("Rewind")
  expect hint(tab) == "The maker's fix changes F4."

  for button in ["Edit", "Undo", "Try it out"] { tab.click(button) }
  expect label_of(tab, "F2") == "F2: passing place" and label_of(tab, "F4") == "F4: crates"
  expect puzzle_stars(tab) == 3 and hint(tab) == "The maker's fix changes F2."
}

test "an edit that has nothing to clear doesn't say that it did" {
  tab = open_puzzles([Puzzle { title: "", design: corridor() }])
  use_tool(tab, "Passing place", "F2")
  keeps_change = each(true, false)
  if not keeps_change { tab.click("Undo") }
  tab.click("Edit")
  use_tool(tab, "Wall", "F4")
  expect says_cleared(tab) == keeps_change
  for button in ["Try it out", "Edit"] { tab.click(button) }
  expect not says_cleared(tab)
}

test "a drag that clears the stars and is then refused says both, and one Undo takes it back" {
  won = Puzzle { title: "", design: Design.copy_of(levels.all[1]), stars: 1 }
  tab = open_puzzles([won])
  tab.resize(320, 480)
  for button in ["Edit", "Arrow up"] { tab.click(button) }
  scroll_to(tab, css(".board"), 100.0)
  drag_through(tab, ["B4", "B3", "B2", "B1", "B2", "B3"])
  expect says_cleared(tab) and refusal(tab).starts_with("Not that arrow!")
  expect is_on_screen(tab, css("[role=alert].advice"), 320, 480)
  tab.click("Undo")
  expect saved_puzzles(tab) == [won]
}

test "Undo brings back stars that another tab had won unheard, just before the edit" {
  tab = open_puzzles([Puzzle { title: "", design: corridor() }])
  tab.click("Edit")
  won = Puzzle { ..corridor_challenge(["F2"]).puzzle(), stars: 3 }
  tab.store(:local, puzzles_key, save_of([won]), is_heard: false)
  use_tool(tab, "Wall", "F4")
  expect says_cleared(tab)
  tab.click("Undo")
  expect saved_puzzles(tab) == [won]
}

test "an edit that's refused clears nothing, and its reason stays in the editor" {
  set_time_limit(120s)
  tab = open_tab("/")
  make_wide(tab)
  tab.click("Edit")
  use_tool(tab, "Arrow up", "K3")
  expect refusal(tab) == "An arrow can't go on a shelf or a home."
  expect tab.is_disabled("Undo") and puzzle_stars(tab) == 3
  tab.click("Try it out")
  expect tab.count(css(".advice[role=alert]")) == 0
}

test "choosing a tool puts away the message about cleared stars, and Undo still brings them back" {
  set_time_limit(120s)
  tab = open_tab("/")
  make_wide(tab)
  tab.click("Edit")
  use_tool(tab, "Wall", "D2")
  expect says_cleared(tab)
  tab.click("Crates")
  expect not says_cleared(tab) and puzzle_stars(tab) == 0
  tab.press("ctrl+z")
  expect label_of(tab, "D2") == "D2: crates" and puzzle_stars(tab) == 3
  expect tab.is_visible("The third star asks for 2 changes.")
}

// Some of these change nothing, and some leave a draft that can't be played.
fn edit_at_random(tab: BrowserTab, edit rng: random.Rng) {
  match rng.below(6) {
    0 => use_tool(tab, ["Wall", "Crates"][rng.below(2)], ["A1", "F2", "F4"][rng.below(3)])
    1 => use_tool(tab, ["Wall", "Aisle"][rng.below(2)], "E3")
    2 => tab.type("Pip's order 2", ["none", "teddy"][rng.below(2)])
    3 => tab.type("Robots", ["2", "3"][rng.below(2)])
    4 => use_tool(tab, "The ball shelf", ["B2", "B4"][rng.below(2)])
    else => {
      tab.click(["Wall", "Crates"][rng.below(2)])
      drag_through(tab, ["A6", "D6"])
    }
  }
}

fn play_a_little(tab: BrowserTab, edit rng: random.Rng) {
  if tab.is_disabled("Try it out") { return }

  for button in ["Try it out", "Fast"] { tab.click(button) }
  puzzle = saved_puzzles(tab)[0]
  expect tab.count(css(".pad [aria-label$='passing place']"))
    == (puzzle.work else "").bytes.count(symbol => symbol == 'o')
  if tab.is_visible("Passing place") { use_tool(tab, "Passing place", ["F2", "F4"][rng.below(2)]) }
  if rng.below(2) == 0 { play(tab, button: "Replay") }
  tab.click("Edit")
}

// The model is a plain list of the puzzle as it was saved before each edit.
test "among any edits and play, Undo gives back the whole puzzle, and each loss is announced" {
  set_time_limit(240s)
  var rng = random.new(each(0..4))
  friends = corridor_challenge(["F2"]).puzzle()
  tab = open_puzzles([Puzzle { ..friends, work: corridor_challenge(["F2", "F4"]).fix, stars: 2 }])
  tab.resize(375, 553)
  tab.click("Edit")
  var earlier = List<Puzzle>()
  for turn in 0..40 {
    before = saved_puzzles(tab)[0]
    match if turn < 25 { rng.below(8) } else { 0 } {
      0..=2 => if earlier.pop() is some(wanted) {
        tab.click("Undo")
        expect saved_puzzles(tab) == [Puzzle { ..wanted, title: before.title }]
      }
      3 => tab.type("Title", "{turn}")
      4 => play_a_little(tab, edit rng)
      else => {
        edit_at_random(tab, edit rng)
        after = saved_puzzles(tab)[0]
        if after.design == before.design {
          expect after == before
        } else {
          expect after == Puzzle { title: before.title, design: after.design }
          if before.stars > 0 or before.fix is not none or (before.work else "").contains("o") {
            expect says_cleared(tab) and is_on_screen(tab, css(".cleared"), 375, 553)
          }

          earlier.push(before)
        }
      }
    }

    expect tab.is_disabled("Undo") == earlier.is_empty()
  }
}
