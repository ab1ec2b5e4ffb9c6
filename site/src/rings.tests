import ./helpers { traffic_of }

test "two robots nose to nose are a ring" {
  expect find(traffic_of([("A1", "B1"), ("B1", "A1")])) == [[0, 1]]
}

test "a ring is listed in the order in which its robots wait" {
  traffic = traffic_of([("A1", "B1"), ("A2", "A1"), ("B1", "B2"), ("B2", "A2")])
  expect find(traffic) == [[0, 2, 3, 1]]
}

test "a queue isn't a ring, whether its first robot is moving or resting" {
  expect find(traffic_of([("A1", "B1"), ("B1", "C1"), ("C1", each("D1", ""))])).is_empty()
}

test "robots that face each other aren't a ring while one of them can still move" {
  expect find(traffic_of([("A1", "B1"), ("C1", "B1")])).is_empty()
}

test "a robot that's queuing behind a ring isn't in it" {
  expect find(traffic_of([("A1", "B1"), ("B1", "C1"), ("C1", "B1")])) == [[1, 2]]
}

test "two rings at once are both found" {
  traffic = traffic_of([("A1", "B1"), ("A3", "B3"), ("B3", "A3"), ("B1", "A1")])
  expect find(traffic) == [[0, 3], [1, 2]]
}
