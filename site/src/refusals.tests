// Where a refusal's reason is shown.
import test_tabs { css, wait }
import ./page_helpers {
  edit_copy_of_level, is_on_screen, open_level, open_on_phone, play, refusal, scroll_to, use_tool,
}

with test_tabs

test "on a small phone, Back up's refusal is on the screen, and the button stays where it was" {
  tab = open_level(4)
  tab.resize(375, 553)
  play(tab)
  scroll_to(tab, css(".members"), 400.0)
  before = tab.bounding_box("Back up Pip")
  tab.click("Back up Pip")
  expect refusal(tab).starts_with("Pip has no room to back up")
  expect is_on_screen(tab, css(".refused"), 375, 553) and tab.bounding_box("Back up Pip") == before
}

test "on a phone held sideways, Step back's refusal is on the screen" {
  tab = open_level(6)
  tab.resize(844, 390)
  play(tab)
  use_tool(tab, "Arrow left", "D5")
  scroll_to(tab, "Step back", 335.0)
  before = tab.bounding_box("Step back")
  tab.click("Step back")
  expect refusal(tab).starts_with("A step ago, Zizi's route went against the new arrow on D5")
  expect is_on_screen(tab, css(".refused"), 844, 390) and tab.bounding_box("Step back") == before
}

// The square keeps the focus, so Enter is refused wherever the page has been scrolled to.
test "on any screen, scrolled anywhere, a refusal is wholly in view and moves nothing" {
  set_time_limit(240s)

  // There's a short reason and a long one, in play and in the editor.
  (is_editing, square) = each((false, "A1"), (false, "G1"), (true, "D1"), (true, "G3"))

  // Level 6 has the most robots, and so the longest page.
  tab = open_level(6)
  if is_editing { edit_copy_of_level(tab, 6) }
  for (width, height) in [
    (320, 480), (375, 553), (568, 200), (700, 900), (844, 390), (1000, 400), (1000, 610),
  ] {
    tab.resize(width, height)
    for top in [0.0, -250.0, -600.0, -5000.0] {
      tab.press_in("Arrow up", "enter")
      tab.focus(css("#square-{square}"))
      scroll_to(tab, css("html"), top)
      before = tab.bounding_boxes(css(".toolbar, .board, .controls, .panel"))
      expect refusal(tab) == ""
      tab.press("enter")
      expect is_on_screen(tab, css(".refused"), width, height)
      expect tab.bounding_boxes(css(".toolbar, .board, .controls, .panel")) == before
    }
  }
}

test "on a phone that's been pinched larger, a refusal is in the part that's on the screen" {
  tab = open_on_phone()

  // Chromium's zoom for a small pinch varies from run to run, so this one goes as far as it can.
  tab.finger_down(css(".board"), 60.0, 200.0)
  tab.finger_down(css(".board"), 190.0, 200.0, finger: 2)
  tab.finger_move(css(".board"), 360.0, 200.0, finger: 2)

  // The page hears of the zoom at its next frame.
  wait(500ms)
  tab.press("b")
  expect tab.bounding_box(css(".board")).width > 500.0
  expect is_on_screen(tab, css(".refused"), 390, 844)
}
