// The first edit is the one that holds a puzzle's stars.
test "the first step can still be undone after thousands more" {
  var steps = UndoSteps<Int>.new()
  for before in 0..5000 { steps.record(before, drag: none) }
  var value = 5000
  while steps.undo(edit value) {}
  expect value == 0
}
