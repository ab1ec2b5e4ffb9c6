// Shows on the board who is waiting for whom. The arrows of a ring are red, and the rest are amber.
import ./geometry { onto }
import ./rings { Ring }
import ./square { Square }
import ./traffic { Traffic }

pub view JammedSquares(traffic: Traffic, jams: List<Ring>) {
  for number, spot in traffic.spots key number {
    if jams.any(ring => ring.has(number)) {
      <rect
        class="jammed"
        transform={onto(spot.square)}
        x="-49"
        y="-49"
        width="98"
        height="98"
        rx="9"
      />
    }
  }
}

pub view WaitingArrows(traffic: Traffic, jams: List<Ring>) {
  for number, spot in traffic.spots key number {
    :waiting_for(wanted) = spot.ahead else continue
    direction = spot.square.direction_to(wanted) else continue
    ring = jams.first_where(jam => jam.has(number)) else []
    squares = ring.map(member => traffic.spots[member].square)
    side = if is_mostly_on_left(squares, spot.square, wanted) { -1 } else { 1 }
    <g
      class="waiting"
      class.in-ring={not ring.is_empty()}
      data-waiting={number}
      transform="{onto(spot.square)} rotate({direction.degrees}) scale(1 {side})"
    >
      <path class="outline" d={curved_arrow}/>
      <path class="line" d={curved_arrow}/>
    </g>
  }
}

// This points at the next square on the right, and bulges to the left of its own direction.
const curved_arrow = "M 16 -44 Q 48 -82 80 -46 M 81 -64 L 82 -44 L 62 -46"

// An arrow bulges away from the rest of its ring, so that together the arrows go round the outside.
fn is_mostly_on_left(squares: [Square], from: Square, to: Square) -> Bool {
  (across, down) = (to.column - from.column, to.row - from.row)
  squares.sum(square => down * (square.column - from.column) - across * (square.row - from.row)) > 0
}
