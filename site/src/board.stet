// The picture of the storeroom, with its robots, their routes and their claims.
import ./confetti { Confetti }
import ./drafting { Fault }
import ./floor { Floor }
import ./game
import ./geometry { center_x, center_y, onto }
import ./pad { Pad }
import ./robot { Robot }
import ./robot_picture { Mood, RobotPicture }
import ./scenery { Scenery }
import ./storeroom { CutOff }
import ./traffic { Spot }
import ./waiting_arrows { JammedSquares, WaitingArrows }
import ./workshop

pub view Board() {
  live robots = game.shift.robots
  live spots = game.shift.traffic.spots

  <div class="board">
    <svg viewBox="-40 -40 1160 760" aria-hidden="true">
      <Scenery floor={game.shift.storeroom.floor}/>
      <JammedSquares traffic={game.shift.traffic}/>
      for robot in @robots { <Plans robot={robot} spot={@spots[robot.number]}/> }
      for robot in @robots { <MovingRobot robot={robot} spot={@spots[robot.number]}/> }
      <WaitingArrows traffic={game.shift.traffic}/>
      if game.refusal?.cut_off is some(cut_off) { <CutOffSquares cut_off={cut_off}/> }
      if game.shift.is_finished() { <Confetti/> }
    </svg>
    <Pad floor={game.shift.storeroom.floor} traffic={game.shift.traffic}/>
  </div>
}

// A refusal's marks come before a fault's, since they explain what has just happened.
pub view DraftBoard(floor: Floor, fault: Fault?) {
  <div class="board">
    <svg viewBox="-40 -40 1160 760" aria-hidden="true">
      <Scenery floor={floor}/>
      if workshop.refusal?.cut_off is some(cut_off) {
        <CutOffSquares cut_off={cut_off}/>
      } else if fault is some(:out_of_reach(cut_off)) {
        <CutOffSquares cut_off={cut_off}/>
      } else if fault is some(:stray_arrows(squares)) {
        for square in squares key square.name() {
          <circle class="stray-arrow" transform={onto(square)} r="56"/>
        }
      }
    </svg>
    <Pad floor={floor}/>
  </div>
}

view Plans(robot: Robot, spot: Spot) {
  <g class="robot-{robot.number}">
    <polyline class="route" points={route_points(robot, spot)}/>
    if spot.ahead is :claimed(square) {
      <g class="claim" key={square.name()} transform={onto(square)}>
        <rect x="-42" y="-42" width="84" height="84" rx="12"/>
        <path d="M -28 4 V -34 L -1 -23 L -28 -12"/>
      </g>
    }
  </g>
}

// Each robot's line is a little off center, so that routes along one aisle don't hide each other.
fn route_points(robot: Robot, spot: Spot) -> Text {
  offset = [-6, 6, -17, 17, -28, 28, -38, 38][robot.number]
  ([spot.square] + robot.route)
    .map(square => "{center_x(square) + offset},{center_y(square) + offset}")
    .join(" ")
}

view CutOffSquares(cut_off: CutOff) {
  for square in cut_off.stranded key square.name() {
    <path
      class="stranded"
      transform={onto(square)}
      d="M -48 -2 L -2 -48 M -48 48 L 48 -48 M 2 48 L 48 2"
    />
  }
  <circle class="lost-goal" transform={onto(cut_off.goal)} r="56"/>
}

// Each move slides afresh from the last square. A CSS transition would start from wherever the
// picture had got to, so quick steps would take it through walls and other robots.
view MovingRobot(robot: Robot, spot: Spot) {
  live behind = spot.square.direction_to(game.came_from.get(robot.number) else spot.square)

  <g
    class="moving from-{@behind?.name else "here"}"
    key={spot.square.name()}
    data-robot={robot.number}
    style.transform="translate({center_x(spot.square)}px, {center_y(spot.square)}px)"
    style.animation-duration="{game.speed.step_ms}ms"
  >
    <RobotPicture
      number={robot.number}
      mood={Mood.of(robot, spot, game.jams)}
      looking={spot.square.direction_to(robot.route.first() else spot.square)}
      box={if robot.has_box { robot.order() } else { none }}
    />
    // The robot hides the floor, so an arrow that's under it is shown on a badge.
    if game.shift.storeroom.floor.tile(spot.square) is :arrow(direction) {
      <g class="arrow-badge" transform="translate(-33 -33) rotate({direction.degrees})">
        <circle r="14"/>
        <path d="M -7 0 H 7 M 1 -6 L 7 0 L 1 6"/>
      </g>
    }
  </g>
}
