import random
import test_tabs { BrowserTab, css }
import ./design { Design }
import ./helpers { at, names }
import ./page_helpers {
  choose_level, click_times, dotted_lines, drag_through, edit_copy_of_level, label_of, middle_of,
  open_level, open_on_phone, open_on_touch_screen, refusal, show_list, slide, start_from_wall,
}

with test_tabs

fn arrow_count(tab: BrowserTab) -> Int { tab.count(css(".board .arrow")) }

test "a drag paints the way that it goes, round a corner too, and stops when it's let go" {
  tab = open_level(7)
  tab.click("Arrow left")
  drag_through(tab, ["G2", "J2", "J4"])
  (x, y) = middle_of(tab, "F4")
  tab.point_at(css(".board"), x, y)
  expect ["G2", "H2", "I2", "J2", "J3"].map(name => label_of(tab, name) else "")
    == ["G2: arrow right", "H2: arrow right", "I2: arrow right", "J2: arrow down", "J3: arrow down"]
  expect arrow_count(tab) == 5

  drag_through(tab, ["F4"])
  expect label_of(tab, "F4") == "F4: arrow left"
}

test "a drag stops at the first arrow that's refused" {
  tab = open_level(2)
  tab.click("Arrow left")
  drag_through(tab, ["B2", "B3", "F3"])
  expect refusal(tab) == "Not that arrow! A robot on B3 could never get to the duck shelf."
  expect arrow_count(tab) == 0
}

test "a drag that's undone before the start leaves the dotted lines as they were" {
  tab = open_level(2)
  untouched = dotted_lines(tab)
  tab.click("Arrow left")
  drag_through(tab, ["E5", "G5"])
  expect dotted_lines(tab) != untouched
  tab.click("Undo")
  expect dotted_lines(tab) == untouched
}

test "a drag with another tool paints nothing" {
  tab = open_level(1)
  tab.click(each("Passing place", "Rub out"))
  drag_through(tab, ["B5", "B3"])
  expect arrow_count(tab) == 0 and refusal(tab).starts_with("There's no")
}

test "a finger can drag, and then tap" {
  tab = open_on_touch_screen()
  choose_level(tab, 2)
  tab.tap("Arrow left")
  drag_through(tab, ["D3", "F3"], by_finger: true)
  tab.tap(css("#square-F5"))
  expect label_of(tab, "D3") == "D3: arrow right" and label_of(tab, "F5") == "F5: arrow left"
  expect arrow_count(tab) == 3
}

test "the arrow keys move over the floor and stop at its edge, and Enter uses the tool" {
  tab = open_level(1)
  tab.focus(css("#square-F2"))
  for key in ["up", "up", "left", "down", "enter"] { tab.press(key) }
  expect tab.is_focused("E2: passing place") and tab.count(css(".pad [tabindex='0']")) == 1
}

test "in the editor, a drag lays aisle, and then paints arrows along it" {
  tab = start_from_wall()
  drag_through(tab, ["B2", "E2", "E4", "F5"])
  expect ["B2", "D2", "E3", "E4", "F5"].all(name => label_of(tab, name) == "{name}: aisle")
  expect tab.count(css(".board .ground")) == 7
  tab.click("Arrow up")
  drag_through(tab, ["D2", "B2", "B1"])
  expect label_of(tab, "C2") == "C2: arrow left" and arrow_count(tab) == 2

  tab.click("Pip's home")
  drag_through(tab, ["H2", "H4"])
  expect label_of(tab, "H3") == "H3: wall"
}

test "a puzzle can be built by finger" {
  tab = open_on_touch_screen()
  for target in [css(".my-puzzles"), "Start from solid wall", "Crates"] { tab.tap(target) }
  drag_through(tab, ["D3", "D5"], by_finger: true)
  for target in ["Pip's home", css("#square-F5")] { tab.tap(target) }
  expect tab.count(css(".board .crates")) == 3 and label_of(tab, "F5") == "F5: Pip's home"
}

fn open_for(by_finger: Bool) -> BrowserTab {
  if by_finger { return open_on_phone() }
  tab = open_level(1)
  tab.resize(1366, 768)
  tab
}

// Presses 2 pixels inside F3's right edge, and lets go 4 pixels further right.
fn slip_off_f3(tab: BrowserTab, by_finger: Bool) {
  (f3, g3) = (middle_of(tab, "F3"), middle_of(tab, "G3"))
  edge = (f3.0 + g3.0) / 2.0
  slide(tab, [(edge - 2.0, f3.1), (edge + 2.0, f3.1)], by_finger)
}

test "a tap that slips into the next square paints the chosen arrow, and a drag paints its own" {
  by_finger = each(true, false)
  tab = open_for(by_finger)
  choose_level(tab, 2)
  tab.click("Arrow left")
  slip_off_f3(tab, by_finger)
  expect label_of(tab, "F3") == "F3: arrow left" and arrow_count(tab) == 1
  drag_through(tab, ["F3", "G3"], by_finger: by_finger)
  expect label_of(tab, "F3") == "F3: arrow right" and arrow_count(tab) == 1
}

test "in the editor, a tap that slips lays one square of aisle" {
  by_finger = each(true, false)
  tab = open_for(by_finger)
  show_list(tab)
  tab.click("Start from solid wall")
  slip_off_f3(tab, by_finger)
  expect label_of(tab, "F3") == "F3: aisle" and tab.count(css(".board .ground")) == 1
}

// The squares whose labels end like that, as they're read.
fn squares_with(tab: BrowserTab, tile: Str) -> List<Square> {
  List.filled_by(
    tab.count(css(".pad [aria-label$=': {tile}']")),
    number => at(
      (tab.attribute(css(".pad :nth-child({number + 1} of [aria-label$=': {tile}'])"), "aria-label")
        else "")[..2]
    ),
  )
}

// A point that's up to `reach` pixels from `center`, across and down.
fn near(center: (F64, F64), reach: F64, edit rng: random.Rng) -> (F64, F64) {
  (center.0 + (rng.float() * 2.0 - 1.0) * reach, center.1 + (rng.float() * 2.0 - 1.0) * reach)
}

// On a tablet, a finger can slip far enough that the browser sends no click.
test "wherever a press begins, if it wobbles by under half a square, it's a tap on that square" {
  set_time_limit(240s)
  by_finger = each(true, false)
  (is_editing, tool, tile) = each(
    (false, "Arrow left", "arrow left"),
    (true, "Arrow left", "arrow left"),
    (true, "Crates", "crates"),
  )
  tab = open_for(by_finger)
  if is_editing { edit_copy_of_level(tab, 2) } else { choose_level(tab, 2) }
  tab.click(tool)
  var rng = random.new(1)
  for (width, height) in [(390, 844), (820, 1180)] {
    tab.resize(width, height)
    size = tab.bounding_box(css("#square-A1")).width
    for name in ["D3", "F3", "H3", "D5", "F5", "H5"] {
      middle = middle_of(tab, name)
      corner = (middle.0 + size / 2.0 - 1.0, middle.1 - size / 2.0 + 1.0)
      var points =
        List.filled(1, if name == "D3" { corner } else { near(middle, size / 2.0 - 1.0, edit rng) })
      for _ in 0..3 {
        (angle, distance) = (rng.float() * 6.3, (0.3 + rng.float() * 0.18) * size)
        points.push((points[0].0 + distance * angle.cos(), points[0].1 + distance * angle.sin()))
      }

      slide(tab, points, by_finger)
      expect names(squares_with(tab, tile)) == name
      tab.click("Undo")
      expect tab.is_disabled("Undo")
    }
  }
}

test "a drag that leaves the floor and comes back changes nothing in between" {
  tab = open_level(1)
  edit_copy_of_level(tab, 7)
  tab.click("Wall")
  (b1, j1) = (middle_of(tab, "B1"), middle_of(tab, "J1"))
  slide(tab, [b1, (b1.0, -20.0), (j1.0, -20.0), j1], each(true, false))
  expect ["C1", "E1", "G1", "I1"].all(name => (label_of(tab, name) else "").ends_with(" shelf"))
  expect tab.is_disabled("Undo")
}

test "in the editor, a quick drag leaves no gaps, and one Undo takes it all back" {
  tab = start_from_wall()
  (end, laid) = each(("J3", "B3 C3 D3 E3 F3 G3 H3 I3 J3"), ("F4", "B3 C3 D3 D4 E4 F4"))
  drag_through(tab, ["B3", end])
  expect names(squares_with(tab, "aisle")) == laid
  tab.click("Undo")
  expect squares_with(tab, "aisle").is_empty() and tab.is_disabled("Undo")
}

test "in play, one Undo takes back a whole drag, and not the one before" {
  tab = open_level(2)
  drag_through(tab, ["H5", "G5"])
  drag_through(tab, ["D3", "G3"])
  expect names(squares_with(tab, "arrow right")) == "D3 E3 F3"
  tab.click("Undo")
  expect label_of(tab, "H5") == "H5: arrow left" and arrow_count(tab) == 1
  tab.click("Undo")
  expect arrow_count(tab) == 0 and tab.is_disabled("Undo")
}

test "a right click paints nothing, and undoing a drag during a shift leaves its step alone" {
  tab = open_level(2)
  tab.click("Arrow left")
  tab.right_click(css("#square-F3"))
  expect arrow_count(tab) == 0
  click_times(tab, "One step", 3)
  drag_through(tab, ["G5", "D5"])
  expect ["G5", "F5", "E5"].all(name => label_of(tab, name) == "{name}: arrow left")
  expect arrow_count(tab) == 3
  tab.press("ctrl+z")
  expect arrow_count(tab) == 0 and tab.is_disabled("Undo") and tab.is_visible("Step 3")
  expect tab.is_visible(
    "There's no jam right now. Would the robots manage by themselves, from the very start?"
  )
}

// Whether the path comes within `reach` pixels of the point, across and down. It's tried in steps
// of under a pixel.
fn comes_near(path: [(F64, F64)], point: (F64, F64), reach: F64) -> Bool {
  for leg in 1..path.size {
    (from, to) = (path[leg - 1], path[leg])
    for step in 0..=1000 {
      share = F64(step) / 1000.0
      (x, y) = (from.0 + (to.0 - from.0) * share, from.1 + (to.1 - from.1) * share)
      if (x - point.0).abs() <= reach and (y - point.1).abs() <= reach { return true }
    }
  }

  false
}

// Two pixels at a square's edge could go either way.
test "any drag changes just the squares that it passes over, and one Undo takes it back" {
  set_time_limit(240s)
  by_finger = each(true, false)
  is_editing = each(true, false)
  tab = open_for(by_finger)
  tab.resize(390, 844)
  if is_editing {
    show_list(tab)
    tab.click("Start from solid wall")
  } else {
    choose_level(tab, 7)
  }

  size = tab.bounding_box(css("#square-A1")).width
  corner = middle_of(tab, "A1")
  middle = middle_of(tab, "F4")
  var rng = random.new(2)
  for _ in 0..8 {
    // Its turns may be well off the floor.
    var path = List.filled(1, near(middle, 3.0 * size, edit rng))
    for _ in 0..1 + rng.below(4) { path.push(near(middle, 5.8 * size, edit rng)) }
    slide(tab, path, by_finger)
    changed = if is_editing {
      squares_with(tab, "aisle")
    } else {
      Direction.all.flat_map(direction => squares_with(tab, "arrow {direction.name}"))
    }

    for square in Design.solid_wall().floor().tiles.keys() {
      center = (corner.0 + F64(square.column) * size, corner.1 + F64(square.row) * size)
      if changed.has(square) {
        expect comes_near(path, center, size / 2.0 + 2.0)
      } else if is_editing {
        expect not comes_near(path, center, size / 2.0 - 2.0)
      }
    }

    if not changed.is_empty() { tab.click("Undo") }
    expect tab.is_disabled("Undo") and arrow_count(tab) == 0
  }
}
