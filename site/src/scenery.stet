// Draws the parts of the storeroom that don't move.
import ./floor { Floor, Tile, Toy }
import ./geometry { onto }
import ./robot { name_of }
import ./square { column_letter, columns, rows }

pub view Scenery(floor: Floor) {
  <g class="rulers">
    for column in 0..columns {
      <text x={column * 100 + 50} y="-18">"{column_letter(column)}"</text>
    }
    for row in 0..rows { <text x="-19" y={row * 100 + 50}>"{row + 1}"</text> }
  </g>
  for square in floor.tiles.keys() key square.name() {
    <g data-tile={square.name()} transform={onto(square)}>
      <TilePicture tile={floor.tile(square)}/>
    </g>
  }
}

pub view TilePicture(tile: Tile) {
  if tile.is_open() {
    <rect class="ground" x="-49" y="-49" width="98" height="98" rx="9"/>
  }
  match tile {
    :aisle => {}
    :wall => <path class="studs" d="M -25 -25 h 0 m 50 0 h 0 m 0 50 h 0 m -50 0 h 0"/>
    :crates => <Crates/>
    :shelf(toy) => <Shelf toy={toy}/>
    :arrow(direction) => <path
      class="arrow"
      transform="rotate({direction.degrees})"
      d="M -28 -8 H 4 V -22 L 30 0 L 4 22 V 8 H -28 Z"
    />
    :passing_place => <g class="passing-place">
      <rect x="-41" y="-41" width="82" height="82" rx="12"/><text>"P"</text>
    </g>
    :home(robot) => <Home robot={robot}/>
  }
}

view Crates() {
  <g class="crates">
    <rect x="-39" y="-39" width="78" height="78" rx="7"/>
    <path d="M -26 -26 H 26 V 26 H -26 Z L 26 26 M 26 -26 L -26 26"/>
  </g>
}

view Shelf(toy: Toy) {
  <g class="shelf">
    <rect class="back" x="-43" y="-43" width="86" height="86" rx="10"/>
    <rect class="plank" x="-46" y="30" width="92" height="16" rx="5"/>
    <text y="-3">{toy.picture}</text>
  </g>
}

view Home(robot: Int) {
  <g class="home robot-{robot}">
    <rect x="-43" y="-43" width="86" height="86" rx="8"/>
    <path d="M -19 10 V -11 L 0 -28 L 19 -11 V 10 H 6 V -4 H -6 V 10 Z"/>
    <text y="27">{name_of(robot)}</text>
  </g>
}
