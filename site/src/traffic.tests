import ./helpers { at, squares_of, traffic_of }

test "two robots can't start on one square" {
  expect Traffic.starting_at([at("A1"), at("B1"), at("A1")]) is none
}

test "when two robots want one square, the first to ask gets it" {
  var traffic = traffic_of([("A1", "B1"), ("C1", "B1")])
  expect traffic.blocker(0) is none and traffic.blocker(1) == 0
  traffic.drive()
  expect squares_of(traffic) == "B1 C1"
}

test "robots that meet nose to nose don't swap squares" {
  var traffic = traffic_of([("A1", "B1"), ("B1", "A1")])
  traffic.drive()
  expect squares_of(traffic) == "A1 B1"
}

test "a square that's let go can be claimed by another robot" {
  var traffic = traffic_of([("A1", "B1"), ("C1", "B1")])
  traffic.let_go(0)
  traffic.ask(1, at("B1"))
  traffic.drive()
  expect squares_of(traffic) == "A1 B1"
}
