import test_tabs { css }
import ./page_helpers { click_times, counters, drawn_on, open_level, play, use_tool }

with test_tabs

test "a box rides on its robot from the shelf, and is ticked off when it gets home" {
  tab = open_level(1)
  use_tool(tab, "Passing place", "H2")

  // Bolt gives way, so Pip takes a step to claim, ten to drive, one to load, and eleven to deliver.
  click_times(tab, "One step", 11)
  expect tab.is_visible("Picking up the teddy") and tab.count(css(".board .box")) == 0
  click_times(tab, "One step", 1)
  expect tab.texts(css("[data-robot='0'] .box")) == ["🧸"]
  click_times(tab, "One step", 10)
  expect tab.is_visible("Putting down the teddy") and tab.count(css(".delivered")) == 0
  click_times(tab, "One step", 1)
  expect tab.texts(css(".delivered")) == ["🧸"] and counters(tab) == "Step 23, 1 of 2 boxes"
  expect tab.count(css("[data-robot='0'] .box")) == 0
}

test "the squares of a jam are the ones that are colored" {
  tab = open_level(1)
  play(tab)
  expect [1, 2].map(index => drawn_on(tab, ".jammed:nth-of-type({index})")) == ["F3", "G3"]
}

test "a robot wears a badge for the arrow that it's hiding" {
  tab = open_level(3)
  click_times(tab, "One step", 3)
  badge = tab.attribute(css("[data-robot='0'] .arrow-badge"), "transform") else ""
  expect badge.ends_with("rotate(90)")
}
