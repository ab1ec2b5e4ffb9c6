// A grid of clear buttons that lies over the board, so that any square can be tapped.
import ./game
import ./sentences
import ./tools

pub view Pad() {
  <div class="pad" role="group" aria-label="Floor">
    for square in game.shift.storeroom.floor.tiles.keys() key square.name() {
      <button
        class="plain"
        id="square-{square.name()}"
        aria-label={sentences.square_label(game.shift.storeroom.floor, game.shift.traffic, square)}
        on.click={tools.use_on(square)}
      ></button>
    }
  </div>
}
