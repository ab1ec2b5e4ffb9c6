import ./helpers { at, fixes, play_out }
import ./rings
import ./shift { Shift }
import ./sketch
import ./storeroom { Change }

fn played(level: Level, changes: [(Text, Change)]) -> Shift {
  var storeroom = level.storeroom()
  for (square, change) in changes { storeroom = storeroom.changed(at(square), change) }
  var shift = Shift(storeroom, level.orders)
  play_out(edit shift)
  shift
}

test "every level jams if it's left alone, in rings of the sizes that it's meant to show" {
  sizes = all.map(level => rings.find(played(level, []).traffic).map(ring => ring.size))
  expect sizes == [[2], [2], [4], [2], [2], [8], [2, 2]]
}

test "every level's hint leads to a fix within its par" {
  number = each(0..all.size)
  shift = played(all[number], fixes[number])
  expect shift.boxes_delivered() == shift.boxes_ordered()
  expect all[number].changes_in(shift.storeroom) == all[number].par
}

test "any of the first level's crates will do, as its hint says" {
  square = "{each("D", "E", "F", "G", "H")}{each(2, 4)}"
  expect played(all[0], [(square, :add_passing_place)]).is_finished()
}

test "every level fills the room, and is restored from its own saved floor but from no other" {
  (level, other) = (all[each(0..all.size)], all[each(0..all.size)])
  saved = sketch.write(other.storeroom().floor)
  expect saved == other.sketch
  expect level.restore(saved) == if level.id == other.id { some(level.storeroom()) } else { none }
}

test "rubbing out one of a level's own arrows counts as a change, until it's painted back" {
  level = all[2]
  rubbed = level.storeroom().changed(at("C5"), :rub_out)
  expect level.changes_in(rubbed) == 1
  expect level.changes_in(rubbed.changed(at("C5"), :paint(:right))) == 0
}
