// The list of robots, with what each is doing and the orders that it has.
import ./game
import ./robot { Robot, name_of }
import ./robot_picture { Mood, RobotPicture }
import ./sentences

pub view Crew() {
  <section class="panel">
    <h2>"Robots and their orders"</h2>
    <ul class="crew">
      for robot in game.shift.robots {
        mood = Mood.of(robot, game.shift.traffic.spots[robot.number], game.jams)
        <li>
          <svg viewBox="-50 -50 100 100" aria-hidden="true">
            <RobotPicture number={robot.number} mood={mood}/>
          </svg>
          <p>
            <b>{name_of(robot.number)}</b> <span class="doing">
              {sentences.activity(game.shift.traffic, robot)}
            </span>
          </p>
          <Orders robot={robot}/>
        </li>
      }
    </ul>
  </section>
}

view Orders(robot: Robot) {
  for index, toy in robot.orders key index {
    is_delivered = index < robot.delivered
    <span
      class="order"
      class.delivered={is_delivered}
      role="img"
      aria-label="{toy.name}{if is_delivered { ", delivered" } else { "" }}"
    >
      {toy.picture}
    </span>
  }
}
