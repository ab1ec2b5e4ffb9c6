// Shows on the board who is waiting for whom. The arrows of a ring are red, and the rest are amber.
import ./geometry { onto }
import ./square { Square }
import ./traffic { Traffic }
import ./waits

pub view JammedSquares(traffic: Traffic) {
  for wait in waits.find(traffic) {
    if wait.ring is not none {
      <rect
        class="jammed"
        transform={onto(wait.square)}
        x="-49"
        y="-49"
        width="98"
        height="98"
        rx="9"
      />
    }
  }
}

pub view WaitingArrows(traffic: Traffic) {
  for wait in waits.find(traffic) {
    squares = (wait.ring else []).map(member => traffic.spots[member].square)
    side = if is_mostly_on_left(squares, wait.square, wait.wanted) { -1 } else { 1 }
    <g
      class="waiting"
      class.in-ring={wait.ring is not none}
      data-waiting={wait.robot}
      transform="{onto(wait.square)} rotate({wait.direction.degrees}) scale(1 {side})"
    >
      <path class="outline" d={curved_arrow}/>
      <path class="line" d={curved_arrow}/>
    </g>
  }
}

// This points at the next square on the right, and bulges to the left of its own direction.
const curved_arrow = "M 16 -44 Q 48 -82 80 -46 M 81 -64 L 82 -44 L 62 -46"

// An arrow bulges away from the rest of its ring, so that together the arrows go round the outside.
fn is_mostly_on_left(squares: [Square], from: Square, to: Square) -> Bool {
  (across, down) = (to.column - from.column, to.row - from.row)
  squares.sum(square => down * (square.column - from.column) - across * (square.row - from.row)) > 0
}
