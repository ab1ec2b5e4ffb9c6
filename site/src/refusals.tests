// Where a refusal's reason is shown.
import test_tabs { css }
import ./page_helpers { is_on_screen, open_level, play, refusal, scroll_to, use_tool }

with test_tabs

test "on a small phone, Back up's refusal is on the screen, and the button stays where it was" {
  tab = open_level(4)
  tab.resize(375, 553)
  play(tab)
  scroll_to(tab, css(".members"), 400.0)
  before = tab.bounding_box("Back up Pip")
  tab.click("Back up Pip")
  expect refusal(tab).starts_with("Pip has no room to back up")
  expect is_on_screen(tab, css(".refused"), 375, 553) and tab.bounding_box("Back up Pip") == before
}

test "on a phone held sideways, Step back's refusal is on the screen" {
  tab = open_level(6)
  tab.resize(844, 390)
  play(tab)
  use_tool(tab, "Arrow left", "D5")
  scroll_to(tab, "Step back", 335.0)
  before = tab.bounding_box("Step back")
  tab.click("Step back")
  expect refusal(tab).starts_with("A step ago, Zizi's route went against the new arrow on D5")
  expect is_on_screen(tab, css(".refused"), 844, 390) and tab.bounding_box("Step back") == before
}
