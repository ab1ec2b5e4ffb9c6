// Plays a puzzle's shift out of sight and with no help, to see how it ends.
import ./floor { Floor, Toy }
import ./rings { Ring, is_ring }
import ./shift { Shift }

// A puzzle's shift stops here. Nothing proves that every shift would stop by itself.
pub const step_limit = 1000

pub type Ending = finished | jammed | too_long

pub fn run(start: Shift, limit: Size = step_limit) -> Ending {
  claim if result == :finished { finishes_within(start, limit) }
  claim if result == :jammed { jams_within(start, limit) }

  var shift = start
  for taken in 0..=limit {
    invariant identical(shift, after(start, taken))

    if shift.is_finished() { return :finished }
    if not rings.find(shift.traffic).is_empty() { return :jammed }
    shift = shift.stepped()
  }

  :too_long
}

// The shift as it is after that many presses of One step.
spec fn after(start: Shift, steps: Int) -> Shift {
  decreases max(steps, 0)

  if steps <= 0 { start } else { after(start, steps - 1).stepped() }
}

// There's at most one such shift, as `shift.start_alike` shows.
pub spec fn is_start(start: Shift, floor: Floor, orders: [List<Toy>]) -> Bool {
  start.steps == 0 and identical(start.storeroom.floor, floor) and start.orders() == orders
}

pub spec fn finishes_within(start: Shift, limit: Int) -> Bool {
  any steps in 0..=limit {
    every robot in after(start, steps).robots { robot.delivered == robot.orders.size }
  }
}

pub spec fn jams_within(start: Shift, limit: Int) -> Bool {
  any steps in 0..=limit {
    any ring: Ring { is_ring(after(start, steps).traffic, ring) }
  }
}
