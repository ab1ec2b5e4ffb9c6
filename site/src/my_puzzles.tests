// Tabs that save at the same moment. Each is in a browser of its own here, so that the test can say
// when it hears of another's save, and which of two saves wins.
import json
import random
import test_tabs { BrowserTab, css, open_blank_tab, open_tab }
import ./helpers { at, corridor, link_to, numbered }
import ./page_helpers {
  edit_copy_of_level, label_of, open_puzzles, puzzles_key, save_of, saved_puzzles, show_list,
  titles, use_tool,
}
import ./sketch

with test_tabs

// Each has crates in another far corner, so they're different puzzles.
fn link_number(number: Int) -> Text {
  design = corridor().with_tile(at("A{number + 5}"), :crates)
  fix = sketch.write(design.floor().with_tile(at("F2"), :passing_place))
  link_to(Challenge { title: "Link {number}", design, fix })
}

fn shown_title(tab: BrowserTab) -> Text { tab.texts(css(".puzzle-bar h2")).join("") }

fn pass_on_save(from: BrowserTab, to: BrowserTab) {
  to.store(:local, puzzles_key, from.stored(:local, puzzles_key))
}

test "two links that are opened at once each show their own puzzle, and the list has both" {
  (first, second) = (open_tab(link_number(0), browser: "0"), open_tab(link_number(1), browser: "1"))
  pass_on_save(second, first)
  pass_on_save(first, second)
  expect shown_title(first) == "Link 0" and shown_title(second) == "Link 1"
  expect saved_puzzles(second).map(it => it.name()).sorted() == ["Link 0", "Link 1"]
}

test "of two links that race for the last place, one says that it didn't open, and can try again" {
  jams = numbered(11)
  (first, second) = (open_puzzles(jams, browser: "0"), open_puzzles(jams, browser: "1"))
  first.visit(link_number(0))
  second.visit(link_number(1))
  pass_on_save(second, first)
  expect is_refused(first) and shown_title(first) == "" and shown_title(second) == "Link 1"
  expect saved_puzzles(first)[..11] == jams and saved_puzzles(first).size == 12
  for button in ["OK", "Delete Jam 1", "Delete", "Try again"] { first.click(button) }
  expect shown_title(first) == "Link 0" and titles(first)[10..] == ["Link 1", "Link 0"]
}

// Ten puzzles, and then those links' puzzles.
fn save_with_links(numbers: [Int]) -> Text {
  tab = open_puzzles(numbered(10), browser: "{numbers.map(it => "{it}").join(" ")} saved")
  for number in numbers { tab.visit(link_number(number)) }
  tab.stored(:local, puzzles_key) else panic("nothing was saved")
}

test "a link that lost the last place opens after all, if the save that wins has its puzzle or room" {
  winner = save_with_links(if each("its puzzle", "room") == "room" { [1] } else { [1, 0] })
  tab = open_blank_tab()
  tab.store(:local, puzzles_key, save_with_links([]))
  tab.visit(link_number(0))
  tab.store(:local, puzzles_key, save_with_links([1, 2]))
  expect is_refused(tab)
  tab.store(:local, puzzles_key, winner)
  expect not is_refused(tab) and shown_title(tab) == "Link 0" and tab.address() == "/"
  expect titles(tab)[10..] == ["Link 1", "Link 0"]
}

test "a link is refused by a save that it hasn't heard of, and opens once that's replaced" {
  tab = open_tab("/")
  roomy = save_with_links([1])
  tab.store(:local, puzzles_key, roomy)
  tab.store(:local, puzzles_key, save_with_links([1, 2]), is_heard: false)
  tab.visit(link_number(0))
  expect is_refused(tab)
  tab.store(:local, puzzles_key, roomy)
  expect not is_refused(tab) and titles(tab)[10..] == ["Link 1", "Link 0"]
}

test "a refused link doesn't open by itself once the child has gone on to something else" {
  tab = open_tab("/")
  tab.store(:local, puzzles_key, save_with_links([1, 2]))
  tab.visit(link_number(0))
  tab.click("OK")
  tab.store(:local, puzzles_key, save_with_links([1]))
  expect shown_title(tab) == "" and titles(tab)[10..] == ["Link 1"]
  tab.click("Try again")
  expect shown_title(tab) == "Link 0"
}

test "a puzzle that another tab's save missed comes back with its work, and its shift goes on" {
  (first, second) = (open_tab(link_number(0), browser: "0"), open_tab(link_number(1), browser: "1"))
  use_tool(first, "Passing place", "F4")
  first.click("One step")
  pass_on_save(second, first)
  expect label_of(first, "F4") == "F4: passing place" and first.is_visible("Step 1")
  first.reload()
  expect label_of(first, "F4") == "F4: passing place" and titles(first) == ["Link 1", "Link 0"]
}

test "a link's puzzle doesn't come back if another tab deletes it, or the save is erased" {
  (first, second) = (open_tab(link_number(0)), open_tab("/"))
  show_list(second)
  match each("Delete", "New player", "erased") {
    "Delete" => for button in ["Delete Link 0", "Delete"] { second.click(button) }
    "New player" => for button in ["How to play", "New player…", "Start over"] {
      second.click(button)
    }
    else => first.store(:local, puzzles_key, none)
  }

  expect first.is_visible("My puzzles: 0 of 12") and saved_puzzles(first).is_empty()
}

test "a list that was saved before deletions were noted still opens, and takes a link" {
  tab = open_blank_tab()
  earlier = json.encode(Puzzle { title: "Old", design: corridor(), stars: 2 })
  tab.store(:local, puzzles_key, "\{\"puzzles\":[[3,{earlier}]],\"next_id\":4}")
  tab.visit(link_number(0))
  expect titles(tab) == ["Old", "Link 0"] and tab.count(css(".puzzles .earned")) == 2
}

// A tab, the title of the puzzle that it's to add, and how many of the saves it has heard of.
data Racer { tab: BrowserTab, title: Text, link: Text?, heard: Int = 1, has_begun: Bool = false }

fn is_refused(tab: BrowserTab) -> Bool { tab.is_visible("That link didn't open") }

// As in a browser, the saves are put in one order, and a tab hears of those after its own, late.
fn take_turn(edit racer: Racer, edit saves: List<Text>, begins: Bool) {
  var known = racer.tab.stored(:local, puzzles_key)
  if begins and not racer.has_begun {
    racer.has_begun = true
    racer.tab.visit(racer.link else "/")
    if racer.link is none and saved_puzzles(racer.tab).size < 12 {
      edit_copy_of_level(racer.tab, 3)
    }
  } else if racer.heard < saves.size {
    known = saves[racer.heard]
    racer.heard += 1
    racer.tab.store(:local, puzzles_key, known)
  }

  if racer.tab.stored(:local, puzzles_key) is some(saved) and saved != known {
    saves.push(saved)
    racer.heard = saves.size
  }
}

test "however their saves cross, tabs show only their own puzzles, and the list loses none" {
  set_time_limit(240s)
  listed = each(0, 9, 10, 11)
  var rng = random.new(each(0..6))
  var saves = List.filled(1, save_of(numbered(listed)))

  // Two tabs open the same link, and one starts a puzzle of its own.
  var racers = List<Racer>()
  for index, number in [some(0), some(1), some(2), some(0), none] {
    tab = open_blank_tab(browser: "{index}")
    tab.store(:local, puzzles_key, saves[0])
    title = number.map(it => "Link {it}") else "Copy of Crossroads"
    racers.push(Racer { tab, title, link: number.map(link_number) })
  }

  var turns = 0
  while racers.any(racer => not racer.has_begun or racer.heard < saves.size) {
    edit racer = racers[rng.below(5)]
    take_turn(edit racer, edit saves, begins: rng.below(3) > 0)
    if racer.has_begun and racer.link is not none {
      expect shown_title(racer.tab) == racer.title or is_refused(racer.tab)
    }

    turns += 1
    expect turns < 1000
  }

  kept = saved_puzzles(racers[0].tab).map(it => it.name())
  expect kept.size == min(12, listed + 4) and Set.of(kept).size == kept.size
  expect kept[..listed] == numbered(listed).map(it => it.name())
  for racer in racers {
    if racer.link is none {
      expect shown_title(racer.tab) == if kept.has(racer.title) { racer.title } else { "" }
    } else {
      expect is_refused(racer.tab) == not kept.has(racer.title)
      expect kept.has(racer.title) or kept.size == 12
    }
  }
}
