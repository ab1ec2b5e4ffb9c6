// Draws a robot, for the board and for the panels beside it.
import ./floor { Toy }
import ./rings { Ring }
import ./robot { Robot, name_of }
import ./square { Direction }
import ./traffic { Spot }

pub table Mood | mouth: Str {
  happy        | "M -7 -3 Q 0 4 7 -3"
  patient      | "M -6 -1 H 6"
  worried      | "M -7 1 Q 0 -6 7 1"
}

pub fn Mood.of(robot: Robot, spot: Spot, jams: [Ring]) -> Mood {
  if jams.any(ring => ring.has(robot.number)) { return :worried }
  if spot.is_waiting() or robot.activity is :giving_way(_) { :patient } else { :happy }
}

pub view RobotPicture(
  number: Int,
  mood: Mood = :happy,
  looking: Direction? = none,
  box: Toy? = none,
) {
  <g class="robot robot-{number} mood-{mood.name}">
    <ellipse class="shadow" cy="39" rx="36" ry="7"/>
    <path class="antenna" d="M 0 -32 V -40"/>
    <circle class="lamp" cy="-42" r="5.5"/>
    <rect class="wheel" x="-41" y="4" width="82" height="35" rx="9"/>
    <rect class="body" x="-34" y="-33" width="68" height="68" rx="17"/>
    <rect class="screen" x="-26" y="-26" width="52" height="33" rx="12"/>
    <path class="eyes looking-{looking?.name else "ahead"}" d="M -11 -16 v 3 M 11 -16 v 3"/>
    <path class="mouth" d={mood.mouth}/>
    <text class="name" y="20">{name_of(number)}</text>
    if box is some(toy) {
      <g class="box" transform="translate(29 -31) rotate(9)">
        <rect x="-19" y="-18" width="38" height="36" rx="6"/>
        <text y="1">{toy.picture}</text>
      </g>
    }
  </g>
}
