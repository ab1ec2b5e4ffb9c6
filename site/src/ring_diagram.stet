// Draws a jam as a circle of robots, with an arrow from each to the one that it's waiting for.
import math { tau }
import ./rings { Ring }
import ./robot { name_of }
import ./robot_picture { RobotPicture }

// An arrow stops this far along the circle from the middle of a robot.
const clearance = 58.0

pub view RingDiagram(ring: Ring) {
  live radius = max(72.0, 28.0 * F64(ring.size))
  live edge = @radius + 50.0

  // A ring of two is drawn side by side, which needs less height.
  live top = if ring.size == 2 { @radius + 14.0 } else { @edge }

  <svg
    class="ring-diagram"
    viewBox="{-@edge} {-@top} {2.0 * @edge} {2.0 * @top}"
    style.width="{min(@edge / 10.0, 17.0)}rem"
    role="img"
    aria-label="A ring of {ring.map(name_of).join(", ")}"
  >
    for index, member in ring key member {
      degrees = 180.0 + 360.0 * F64(index) / F64(ring.size)
      <g transform="rotate({degrees})">
        <Arc radius={@radius} angle={tau / F64(ring.size)}/>
        <g transform="translate({@radius} 0) rotate({-degrees})">
          <RobotPicture number={member} mood={:worried}/>
        </g>
      </g>
    }
  </svg>
}

// An arrow that goes clockwise from three o'clock, round most of `angle`.
view Arc(radius: F64, angle: F64) {
  live start = clearance / radius
  live end = angle - @start

  <path class="arc" d="M {point(radius, @start)} A {radius} {radius} 0 0 1 {point(radius, @end)}"/>
  <path
    class="arc"
    transform="rotate({@end * 360.0 / tau})"
    d="M {radius - 14.0} -13 l 14 13 l 11 -16"
  />
}

fn point(radius: F64, angle: F64) -> Text {
  "{(radius * angle.cos()).to_fixed(1)} {(radius * angle.sin()).to_fixed(1)}"
}
