// Tabs that save at the same moment. Each is in a browser of its own here, so that the test can say
// when it hears of another's save, and which of two saves wins.
import test_tabs { BrowserTab, css, open_tab }
import ./helpers { at, corridor }
import ./link
import ./page_helpers { puzzles_key, saved_puzzles }
import ./sketch

with test_tabs

// Each has crates in another far corner, so they're different puzzles.
fn link_number(number: Int) -> Text {
  design = corridor().with_tile(at("A{number + 5}"), :crates)
  fix = sketch.write(design.floor().with_tile(at("F2"), :passing_place))
  "/#puzzle={link.write(Challenge { title: "Link {number}", design, fix })}"
}

fn shown_title(tab: BrowserTab) -> Text { tab.texts(css(".puzzle-bar h2")).join("") }

fn pass_on_save(from: BrowserTab, to: BrowserTab) {
  to.store(:local, puzzles_key, from.stored(:local, puzzles_key))
}

test "two links that are opened at once each show their own puzzle, and the list has both" {
  (first, second) = (open_tab(link_number(0), browser: "0"), open_tab(link_number(1), browser: "1"))
  pass_on_save(second, first)
  pass_on_save(first, second)
  expect shown_title(first) == "Link 0" and shown_title(second) == "Link 1"
  expect saved_puzzles(second).map(it => it.name()).sorted() == ["Link 0", "Link 1"]
}
