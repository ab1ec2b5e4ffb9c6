import ./helpers { play_out }
import ./levels

test "easy surprise orders don't win a level's stars" {
  var shift = Shift(levels.all[0].storeroom(), [[:duck], [:teddy]])
  play_out(edit shift)
  attempt = Attempt.of(levels.all[0], shift)
  expect attempt.is_finished and attempt.stars(levels.all[0]) == 0
}
