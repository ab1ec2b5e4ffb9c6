// The editor's fields for a puzzle's title, its robots and their orders.
import ./design { Design, max_orders, min_robots }
import ./floor { Toy }
import ./puzzle { Puzzle, max_title_size }
import ./robot { max_robots, name_of }
import ./robot_picture { RobotPicture }
import ./workshop

pub view OrderForm(puzzle: Puzzle) {
  live design = puzzle.design

  // A browser counts an emoji as two characters.
  live doubles = puzzle.title.chars.list().count(character => Int(character) > 0xffff)

  <section class="panel">
    <div class="fields">
      <label>
        <span>"Title " <small>"(up to {max_title_size} characters)"</small></span>
        <input
          aria-label="Title"
          maxlength={max_title_size + @doubles}
          value={puzzle.title}
          on.input={workshop.rename(value)}
        />
      </label>
      <label>
        "Robots"
        <select
          value={@design.orders.size}
          on.change={workshop.redesign(@design.with_robots(value))}
        >
          for count in min_robots..=max_robots { <option value="{count}">"{count}"</option> }
        </select>
      </label>
    </div>
    <h2>"Their orders"</h2>
    for robot in 0..@design.orders.size { <Orders design={@design} robot={robot}/> }
  </section>
}

// There's a field for each of the robot's orders, and an empty one while it could take another.
view Orders(design: Design, robot: Int) {
  live toys = design.orders.get(robot) else []

  <div class="orders">
    <svg viewBox="-50 -50 100 100" aria-hidden="true"><RobotPicture number={robot}/></svg>
    for index in 0..min(@toys.size + 1, max_orders) {
      <select
        aria-label="{name_of(robot)}'s order {index + 1}"
        value={@toys.get(index)?.name else ""}
        on.change={workshop.redesign(design.with_order(robot, index, Toy.from_name(value)))}
      >
        if index > 0 { <option value="">"none"</option> }
        for toy in Toy.all {
          <option value={toy.name}>"{toy.picture} {toy.name}"</option>
        }
      </select>
    }
  </div>
}
