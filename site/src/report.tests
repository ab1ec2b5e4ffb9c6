import test_tabs { css }
import ./page_helpers {
  click_times, open_level, use_tool_on_each, play, refusal, robot_squares, stars_on_tab, tries,
  use_tool,
}

with test_tabs

test "a jam isn't announced while a robot can still move, and is as soon as the ring closes" {
  tab = open_level(1)
  expect tab.texts(css(".doing")) == ["Fetching the teddy", "Fetching the ball"]
  click_times(tab, "One step", 6)
  expect tab.texts(css(".doing")) == ["Fetching the teddy", "Waiting for Pip"]
  expect tab.count(css(".waiting")) == 1 and tab.count(css(".in-ring, .jammed")) == 0
  expect not tab.is_visible("Traffic jam!")

  tab.click("One step")
  expect tab.is_visible("Traffic jam!")
  expect tab.texts(css(".members span"))
    == ["Pip is waiting for Bolt to leave G3.", "Bolt is waiting for Pip to leave F3."]
  expect tab.is_visible("Neither can go first, so they would wait forever.")
}

test "each arrow of a ring starts at a member, points at the next and bulges outward" {
  tab = open_level(3)
  play(tab)
  expect robot_squares(tab) == "E4 F4 F5 E5"
  arrows = [0, 1, 2, 3].map(
    number => tab.attribute(css(".in-ring[data-waiting='{number}']"), "transform") else ""
  )
  expect arrows == [
    "translate(450 350) rotate(90) scale(1 -1)",
    "translate(550 350) rotate(180) scale(1 -1)",
    "translate(550 450) rotate(270) scale(1 -1)",
    "translate(450 450) rotate(0) scale(1 -1)",
  ]
  expect tab.texts(css(".ring-diagram .name")) == ["Pip", "Zizi", "Moss", "Bolt"]
}

test "every member of a ring of eight is on the board, in the diagram and in a sentence" {
  tab = open_level(6)
  play(tab)
  members: List<Text> = ["Pip", "Dot", "Bolt", "Kiki", "Moss", "Tock", "Zizi", "Rusty"]
  expect tab.count(css(".in-ring")) == 8 and tab.count(css(".jammed")) == 8
  expect tab.texts(css(".ring-diagram .name")) == members
  expect tab.texts(css(".members span")).map(sentence => "{sentence.cut(' ').0}") == members
  expect tab.is_visible("Rusty is waiting for Pip to leave E3.")
  expect tab.has_text(css(".why"), "a ring of 8 robots.")
}

test "robots that queue behind a ring are told apart from its members" {
  tab = open_level(5)
  play(tab)
  play(tab)
  expect tab.count(css(".waiting")) == 4 and tab.count(css(".in-ring")) == 2
  expect tab.count(css(".jammed")) == 2
  expect tab.texts(css(".bystander")) == [
    "Moss is waiting for Pip, but isn't in a ring.",
    "Zizi is waiting for Bolt, but isn't in a ring.",
  ]
}

test "two jams at once are both shown" {
  tab = open_level(7)
  play(tab)
  expect tab.is_visible("2 traffic jams!")
  expect tab.texts(css(".ring-diagram .name")) == ["Pip", "Bolt", "Dot", "Kiki"]
}

test "a fix that comes too late for this jam works on a replay, as the page suggests" {
  tab = open_level(1)
  play(tab)
  use_tool(tab, "Passing place", "D2")
  expect tab.is_visible("Traffic jam!") and tab.has_text(css(".next"), "replay to test yours")
  play(tab, button: "Replay")
  expect tab.is_visible("Every box is delivered!")
}

test "in the diagram, each robot's arrow runs clockwise to just short of the next" {
  tab = open_level(3)
  play(tab)
  turns = [1, 2, 3, 4].map(
    index => tab.attribute(css(".ring-diagram > g:nth-of-type({index})"), "transform") else ""
  )
  expect turns == ["rotate(180)", "rotate(270)", "rotate(360)", "rotate(450)"]
  head = tab.attribute(css(".ring-diagram > g:first-of-type .arc[transform]"), "transform") else ""
  expect head.starts_with("rotate(60.")
}

test "Play stops again for each later jam, and can't go on once everyone is stuck" {
  tab = open_level(7)
  for (tool, square) in [("Arrow left", "I2"), ("Arrow left", "E4"), ("Arrow up", "J6")] {
    use_tool(tab, tool, square)
  }

  var stops = List<Text>()
  while not tab.is_disabled("Play") {
    play(tab)
    stops.extend(tab.texts(css(".report h2")))
  }

  expect stops == ["Traffic jam!", "2 traffic jams!", "3 traffic jams!"]
}

test "Play doesn't run on past a jam that comes of backing up" {
  tab = open_level(4)
  for (steps, square) in [(2, "B4"), (6, "F4"), (3, "J6")] {
    for _ in 0..steps { tab.click("One step") }
    expect not tab.is_visible("Traffic jam!")
    use_tool(tab, "Back up", square)
    expect refusal(tab) == ""
  }

  expect tab.is_visible("Traffic jam!")
  expect tab.is_visible("Play") and not tab.is_disabled("Play")
}

test "the button beside a sentence backs up the robot that it's about" {
  (number, name) = each((4, "Dot"), (5, "Kiki"))
  tab = open_level(7)
  play(tab)
  tab.click("Back up {name}")
  expect tab.texts(css(".doing")).find("Backing up") == number
}

test "the last level's fix earns three stars, and there's no next level" {
  set_time_limit(120s)
  tab = open_level(7)
  use_tool(tab, "Passing place", "E5")
  use_tool_on_each(tab, "Arrow right", "F2 C6")
  use_tool(tab, "Arrow left", "D4")
  expect tab.is_visible("Press Play to test your fix.")
  play(tab)
  expect tries(tab) == "Done in 62 steps; 4 changes" and stars_on_tab(tab, 7) == 3
  expect tab.is_visible("That was the last level. Can you build a floor that no orders can jam?")
  expect not tab.is_visible("Next level")
}

test "a finish with help asks for a replay, and a robot that has finished can't back up" {
  tab = open_level(1)
  play(tab)
  play(tab, button: "Back up Pip")
  expect tab.texts(css(".tries .done")) == ["Done in 45 steps, with help"]
  expect tab.is_visible(
    "You helped along the way. Can the robots get through a replay with no help?"
  )
  expect not tab.is_visible("Try surprise orders")
  use_tool(tab, "Back up", "B1")
  expect refusal(tab) == "Pip has finished, and isn't in anyone's way."
}
