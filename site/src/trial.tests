import ./helpers { corridor, corridor_without_jam }
import ./storeroom { Storeroom }

test "a jam or a finish on the very last step counts, and one a step later is too long" {
  (design, steps, ending) =
    each((corridor(), 6, Ending.jammed), (corridor_without_jam(), 5, Ending.finished))
  start = Shift(Storeroom.of(design.floor()), design.orders)
  expect run(start) == ending and run(start, limit: steps) == ending
  expect run(start, limit: steps - 1) == :too_long
}
