import ./helpers { at, fixes, play_out }
import ./rings
import ./shift { Shift }
import ./sketch
import ./storeroom { Change }

fn played(level: Level, changes: [(Text, Change)]) -> Shift {
  var storeroom = level.storeroom()
  for (square, change) in changes { storeroom = storeroom.changed(at(square), change) }
  var shift = Shift(storeroom, level.orders)
  play_out(edit shift)
  shift
}

test "every level jams if it's left alone, in rings of the sizes that it's meant to show" {
  sizes = all.map(level => rings.find(played(level, []).traffic).map(ring => ring.size))
  expect sizes == [[2], [2], [4], [2], [2], [8], [2, 2]]
}

test "every level's hint leads to a fix within its par" {
  number = each(0..all.size)
  shift = played(all[number], fixes[number])
  expect shift.boxes_delivered() == shift.boxes_ordered()
  expect all[number].changes_in(shift.storeroom) == all[number].par
}

test "level 4's hint works in either order, whenever each of its changes is made" {
  level = all[3]
  expect (level.hint else "").ends_with("Put one on G3, and paint an arrow that points left on C6.")

  // Left alone, the robots have all stopped by step 23.
  moments = [each(0..=24), each(0..=24)]
  var shift = Shift(level.storeroom(), level.orders)
  for step in 0..=24 {
    for index, (square, change) in fixes[3] {
      if moments[index] == step {
        expect shift.change_floor(shift.storeroom.changed(at(square), change))
      }
    }

    shift.step()
  }

  play_out(edit shift)
  expect shift.is_finished()
}

test "a robot that's already in a ring doesn't pull in when a passing place comes free" {
  var shift = played(all[6], [("G5", :add_passing_place)])
  expect shift.traffic.holder(at("G5")) == 3 and rings.find(shift.traffic).has([4, 5])
  while not shift.is_at_standstill() { shift.step() }
  expect shift.traffic.holder(at("G5")) is none and shift.traffic.spots[5].square == at("G6")
  expect rings.find(shift.traffic).has([4, 5])

  // Any change gives the robots a fresh turn, however far away it is.
  expect shift.change_floor(shift.storeroom.changed(at("C3"), :add_passing_place))
  expect shift.traffic.spots[5].ahead == :claimed(at("G5"))
}

test "any of the first level's crates will do, as its hint says" {
  square = "{each("D", "E", "F", "G", "H")}{each(2, 4)}"
  expect played(all[0], [(square, :add_passing_place)]).is_finished()
}

test "every level fills the room, and is restored from its own saved floor but from no other" {
  (level, other) = (all[each(0..all.size)], all[each(0..all.size)])
  saved = sketch.write(other.storeroom().floor)
  expect saved == other.sketch
  expect level.restore(saved) == if level.id == other.id { some(level.storeroom()) } else { none }
}

test "a saved floor that's cut short isn't restored, even if only wall is missing" {
  level = all[0]
  expect level.sketch.ends_with("##")
  expect level.restore(level.sketch[..level.sketch.size - 1]) is none
}

test "a damaged floor is only restored if it has the level's own walls, shelves and homes" (
  damage: List<(u8, u8)>,
) {
  level = all[each(0..all.size)]
  symbols = "#x.o<>^v19TZ\n"
  var saved = level.sketch.into_bytes()
  for (index, symbol) in damage[..min(damage.size, 2)] {
    saved[Int(index) % saved.size] = symbols[Int(symbol) % symbols.size]
  }

  restored = level.restore(saved.utf8_lossy()) else return
  for square, tile in level.storeroom().floor.tiles {
    match tile {
      :aisle | :arrow(_) => expect restored.floor.tile(square) is :aisle | :arrow(_)
      :crates => expect restored.floor.tile(square) is :crates | :passing_place
      else => expect restored.floor.tile(square) == tile
    }
  }

  var shift = Shift(restored, level.orders)
  play_out(edit shift)
}

test "rubbing out one of a level's own arrows counts as a change, until it's painted back" {
  level = all[2]
  rubbed = level.storeroom().changed(at("C5"), :rub_out)
  expect level.changes_in(rubbed) == 1
  expect level.changes_in(rubbed.changed(at("C5"), :paint(:right))) == 0
}
