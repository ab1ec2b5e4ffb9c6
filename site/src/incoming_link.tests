import test_tabs { BrowserTab, css, open_tab }
import ./challenge { Challenge }
import ./helpers {
  corridor, corridor_challenge, corridor_link, corridor_without_jam, link_to, numbered,
}
import ./page_helpers { all_saved, label_of, open_puzzles, titles, use_tool }
import ./puzzle { Puzzle }

with test_tabs

fn refusal_shown(tab: BrowserTab) -> Text { tab.texts(css(".link-message p")).join("") }

test "a bad link is refused with its reason, and changes nothing" {
  set_time_limit(120s)
  fair = corridor_challenge(["F2"])
  (address, reason) = each(
    ("{corridor_link[..corridor_link.size - 5]}", "It's damaged"),
    ("/#puz", "It's damaged"),
    ("/#puzzle=%E0%A4%A", "It's damaged"),
    (link_to(Challenge { ..fair, design: corridor().with_robots(3) }), "Its puzzle isn't finished"),
    (link_to(Challenge { ..fair, design: corridor_without_jam() }), "Its puzzle doesn't jam"),
    (link_to(corridor_challenge([])), "Its puzzle doesn't come with a fix"),
  )
  first = open_puzzles([Puzzle { title: "Mine", design: corridor() }])
  use_tool(first, "Passing place", "F4")
  before = all_saved(first)
  tab = open_tab(address)
  expect refusal_shown(tab).starts_with(reason) and not tab.is_visible("Try again")
  tab.click("OK")
  expect all_saved(tab) == before and label_of(tab, "F4") == "F4: passing place"
}

test "a link is refused while the list is full, and opens once there's room" {
  tab = open_puzzles(numbered(12))
  before = all_saved(tab)
  tab.visit(corridor_link)
  expect refusal_shown(tab).contains("Delete one first") and all_saved(tab) == before
  for button in ["OK", "All puzzles", "Delete Jam 1", "Delete"] { tab.click(button) }
  tab.visit(corridor_link)
  expect titles(tab)[10..] == ["Jam 12", "Corridor"]
}

fn refused_for_room() -> BrowserTab {
  tab = open_puzzles(numbered(12))
  tab.visit(corridor_link)
  expect tab.is_visible("That link didn't open")
  tab
}

test "a link that had no room can be tried again, without finding it anew" {
  tab = refused_for_room()
  tab.click("Try again")
  expect refusal_shown(tab).contains("Delete one first")
  way = each("dialog", "list", "reload")
  deleter = if way == "dialog" { open_tab("/") } else { tab }
  if way != "dialog" { tab.click("OK") }
  for button in ["All puzzles", "Delete Jam 1", "Delete"] { deleter.click(button) }
  expect titles(deleter).size == 11
  if way == "reload" { tab.reload() } else { tab.click("Try again") }
  expect tab.is_visible("A friend's puzzle") and tab.address() == "/" and refusal_shown(tab) == ""
  expect titles(tab)[10..] == ["Jam 12", "Corridor"] and not tab.is_visible("Try again")
}

test "a tab whose link is refused doesn't show the puzzle of the link before" {
  _ = open_puzzles(numbered(11))
  expect open_tab(corridor_link).is_visible("A friend's puzzle")
  tab = open_tab(each(link_to(corridor_challenge(["F2", "F4"])), "/#puz"))
  tab.click("OK")
  expect tab.is_visible("My puzzles: 12 of 12") and open_tab("/").is_visible("A friend's puzzle")
}

test "a waiting link is dropped by Never mind, a new player or another link" {
  tab = refused_for_room()
  for button in ["OK", "All puzzles", "Delete Jam 1", "Delete"] { tab.click(button) }
  expect tab.has_text(css(".waiting"), "Corridor")
  match each("Never mind", "New player", "link") {
    "Never mind" => tab.click("Never mind")
    "New player" => for button in ["How to play", "New player…", "Start over"] { tab.click(button) }
    else => {
      tab.visit(link_to(Challenge { ..corridor_challenge(["F2", "F4"]), title: "Easier" }))
      expect tab.texts(css(".puzzle-bar h2")) == ["Easier"]
    }
  }

  expect not titles(tab).has("Corridor") and tab.count(css(".waiting")) == 0
  expect tab.address() == "/"
}

test "if a waiting link leaves the address, its message stays, but has no Try again" {
  tab = refused_for_room()
  tab.visit("/#")
  expect refusal_shown(tab).contains("Delete one first")
  expect tab.texts(css(".link-message button")) == ["OK"]
  for button in ["OK", "All puzzles"] { tab.click(button) }
  expect tab.count(css(".waiting")) == 0
}

test "a link whose puzzle can't be saved says so, and Try again saves it once there's room" {
  tab = open_tab("/")
  tab.set_storage_full(true)
  tab.visit(corridor_link)
  expect refusal_shown(tab).starts_with("This browser couldn't save")
  expect tab.texts(css(".puzzle-bar h2")) == ["Corridor"]
  tab.click("Try again")
  expect refusal_shown(tab).starts_with("This browser couldn't save")
  tab.set_storage_full(false)
  tab.click("Try again")
  expect refusal_shown(tab) == ""
  tab.reload()
  expect titles(tab) == ["Corridor"]
}

test "links that are opened in several tabs each add their puzzle once" {
  other = link_to(Challenge { ..corridor_challenge(["F2", "F4"]), title: "Easier" })
  tabs = [open_tab(corridor_link), open_tab(other), open_tab(corridor_link)]
  expect tabs.map(tab => tab.texts(css(".puzzle-bar h2"))[0]) == ["Corridor", "Easier", "Corridor"]
  expect titles(tabs[0]) == ["Corridor", "Easier"]
}
