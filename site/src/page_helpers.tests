// Ways for the page tests to work the page, and to read back what it draws.
import json
import test_tabs { BrowserTab, becomes_true, css, open_blank_tab, open_tab }
import ./helpers { at, corridor }
import ./library { Library }
import ./puzzle { Puzzle }
import ./storeroom { Change }

pub fn open_level(number: Int) -> BrowserTab {
  tab = open_tab("/")
  choose_level(tab, number)
  tab
}

pub fn choose_level(tab: BrowserTab, number: Int) {
  tab.click(css("[role=tab]:nth-child({number})"))
}

pub fn click_times(tab: BrowserTab, button: Str, times: Int) {
  for _ in 0..times { tab.click(button) }
}

// Presses a button that sets the robots going, and waits until they stop.
pub fn play(tab: BrowserTab, button: Str = "Play") {
  tab.click(button)
  expect tab.is_visible("Pause")
  expect becomes_true(2m, () => tab.is_visible("Play"))
}

pub fn counters(tab: BrowserTab) -> Text { tab.texts(css(".counters span")).join(", ") }

// The name of the square that an element is drawn on, worked out from its `translate`.
pub fn drawn_on(tab: BrowserTab, selector: Str, attribute: Str = "transform") -> Text {
  text = tab.attribute(css(selector), attribute) else panic("it has no such attribute")
  (_, some(rest)) = text.cut_text("translate(") else panic("it isn't translated")
  numbers = rest.cut(')').0.replace("px", "").replace(",", "")
  cell = numbers.split(' ').map(word => (word.to_int() else panic("that isn't a number")) / 100)
  "{Char("ABCDEFGHIJK"[cell[0]])}{cell[1] + 1}"
}

pub fn robot_squares(tab: BrowserTab) -> Text {
  List
    .filled_by(
      tab.count(css("[data-robot]")),
      number => drawn_on(tab, "[data-robot='{number}']", attribute: "style"),
    )
    .join(" ")
}

pub fn use_tool(tab: BrowserTab, tool: Str, square: Str) {
  tab.click(tool)
  tab.click(css("#square-{square}"))
}

pub fn build(tab: BrowserTab, square: Str, change: Change) {
  match change {
    :paint(direction) => use_tool(tab, "Arrow {direction.name}", square)
    :add_passing_place => use_tool(tab, "Passing place", square)
    :rub_out => use_tool(tab, "Rub out", square)
  }
}

pub fn label_of(tab: BrowserTab, square: Str) -> Text? {
  tab.attribute(css("#square-{square}"), "aria-label")
}

pub fn refusal(tab: BrowserTab) -> Text { tab.texts(css(".refused[role=alert]")).join("") }

pub fn tries(tab: BrowserTab) -> Text {
  tab.texts(css(".tries .done, .tries .stuck, .tries small")).join("; ")
}

pub fn stars_on_tab(tab: BrowserTab, number: Int) -> Int {
  tab.count(css("[role=tab]:nth-child({number}) .earned"))
}

// Each line begins on its robot's square.
pub fn dotted_lines(tab: BrowserTab) -> List<Text> {
  List.filled_by(
    tab.count(css("[data-robot]")),
    number => tab.attribute(css(".robot-{number} .route"), "points") else panic("it has no line"),
  )
}

pub fn show_list(tab: BrowserTab) { tab.click(css(".my-puzzles")) }

pub fn titles(tab: BrowserTab) -> List<Text> {
  show_list(tab)
  tab.texts(css(".puzzles b"))
}

pub fn all_saved(tab: BrowserTab) -> List<(Text, Text?)> {
  tab.stored_keys(:local).map(key => (key, tab.stored(:local, key)))
}

pub const puzzles_key = "robot-traffic-jam-puzzles"

// What a browser keeps under that key, if it has these puzzles.
pub fn save_of(puzzles: [Puzzle]) -> Text {
  var library = Library()
  for puzzle in puzzles { _ = library.add(puzzle) }
  json.encode(library)
}

// A tab on the first of these, in a browser that has them all.
pub fn open_puzzles(puzzles: [Puzzle], browser: Str = "tab") -> BrowserTab {
  tab = open_tab("/", browser: browser)
  tab.store(:local, puzzles_key, save_of(puzzles))
  show_list(tab)
  tab.click(css(".puzzles li:first-child .open"))
  tab
}

pub fn open_corridor() -> BrowserTab {
  open_puzzles([Puzzle { title: "Corridor", design: corridor() }])
}

pub fn puzzle_stars(tab: BrowserTab) -> Int { tab.count(css(".puzzle-bar .earned")) }

pub fn to_mend(tab: BrowserTab) -> Text { tab.texts(css(".to-mend")).join("") }

pub fn start_from_wall(browser: Str = "tab") -> BrowserTab {
  tab = open_tab("/", browser: browser)
  show_list(tab)
  tab.click("Start from solid wall")
  tab
}

pub fn use_tool_on_each(tab: BrowserTab, tool: Str, squares: Str) {
  tab.click(tool)
  for square in squares.split(' ') { tab.click(css("#square-{square}")) }
}

// Builds Corridor's floor with the tools, and leaves it in the editor.
pub fn build_corridor() -> BrowserTab {
  tab = start_from_wall()
  use_tool_on_each(tab, "Aisle", "B3 C3 D3 E3 F3 G3 H3 I3 J3")
  use_tool_on_each(tab, "Pip's home", "A3")
  use_tool_on_each(tab, "Bolt's home", "K3")
  use_tool_on_each(tab, "The ball shelf", "B2")
  use_tool_on_each(tab, "The teddy shelf", "J2")
  use_tool_on_each(tab, "Crates", "F2 F4")
  tab
}

pub fn edit_copy_of_level(tab: BrowserTab, number: Int) {
  show_list(tab)
  tab.click(css(".starts button", showing: "Copy level {number}"))
}

pub fn play_copy_of_level(tab: BrowserTab, number: Int) {
  edit_copy_of_level(tab, number)
  tab.click("Try it out")
}

// Scrolls until the target's top is that far down the window, or as near as the page allows.
pub fn scroll_to(tab: BrowserTab, target: Str, y: F64) {
  tab.scroll_by(css("html"), 0.0, tab.bounding_box(target).y - y)
}

pub fn is_on_screen(tab: BrowserTab, target: Str, width: Int, height: Int) -> Bool {
  tab.bounding_boxes(target).all(
    box => 0.0 <= box.x
      and box.x + box.width <= F64(width)
      and 0.0 <= box.y
      and box.y + box.height <= F64(height)
  )
}

// The middle of a square as it's drawn, in pixels from the corner of the board.
pub fn middle_of(tab: BrowserTab, name: Str) -> (F64, F64) {
  scale = tab.bounding_box(css(".board")).width / 1160.0
  (F64(at(name).column * 100 + 90) * scale, F64(at(name).row * 100 + 90) * scale)
}

pub fn open_on_touch_screen() -> BrowserTab {
  tab = open_blank_tab()
  tab.add_touch_screen()
  tab.visit("/")
  tab
}

pub fn open_on_phone() -> BrowserTab {
  tab = open_on_touch_screen()
  tab.resize(390, 844)
  tab
}

// Presses on the first point, moves through the others and lets go. They're in pixels from the
// corner of the board.
pub fn slide(tab: BrowserTab, points: [(F64, F64)], by_finger: Bool) {
  board = css(".board")
  if by_finger {
    tab.finger_down(board, points[0].0, points[0].1)
    for (x, y) in points[1..] { tab.finger_move(board, x, y) }
    tab.finger_up()
  } else {
    tab.point_at(board, points[0].0, points[0].1)
    tab.pointer_down()
    for (x, y) in points[1..] { tab.point_at(board, x, y) }
    tab.pointer_up()
  }
}

// Slides through the middles of these squares.
pub fn drag_through(tab: BrowserTab, names: [Str], by_finger: Bool = false) {
  slide(tab, names.map(name => middle_of(tab, name)), by_finger)
}

// What Share gives: the link from its path on, or else what's missing.
pub fn share(tab: BrowserTab) -> Text {
  tab.click("Share")
  given = if tab.is_visible("Copy link") {
    tab.click("Copy link")
    whole = tab.value("Link")
    expect tab.copied() == whole and whole.starts_with("http") and tab.is_visible("Copied!")
    "/#{whole.cut_text("/#").1 else ""}"
  } else {
    tab.texts(css(".sharing p")).join("")
  }

  tab.click("Close")
  given
}

// A copy of level 1, fixed with a passing place on F2.
pub fn make_nose(tab: BrowserTab) {
  play_copy_of_level(tab, 1)
  tab.click("Fast")
  use_tool(tab, "Passing place", "F2")
  play(tab)
  expect tries(tab) == "Done in 43 steps; 1 change" and puzzle_stars(tab) == 3
}

// A copy of level 1, fixed with one more passing place than it needs.
pub fn make_wide(tab: BrowserTab) {
  play_copy_of_level(tab, 1)
  tab.click("Fast")
  use_tool_on_each(tab, "Passing place", "F2 F4")
  play(tab)
  expect tries(tab) == "Done in 43 steps; 2 changes" and puzzle_stars(tab) == 3
  expect tab.is_visible("The third star asks for 2 changes.")
}

pub fn hint(tab: BrowserTab) -> Text {
  if tab.count(css(".report details[open]")) == 0 { tab.click(css(".report summary")) }
  tab.texts(css(".report details p")).join("")
}

pub fn saved_puzzles(tab: BrowserTab) -> List<Puzzle> {
  saved = tab.stored(:local, puzzles_key) else return []
  (json.try_decode<Library>(saved) else panic("the save can't be read")).puzzles.values()
}
