// The buttons that run the shift.
import icons { Icon }
import ./game { Speed }

pub view Controls() {
  <div class="controls">
    <button class="primary play" disabled={not game.can_step} on.click={game.play_or_pause()}>
      if game.is_playing {
        <Icon name={icons.pause}/> "Pause"
      } else {
        <Icon name={icons.play}/> "Play"
      }
    </button>
    <button disabled={game.shift.steps == 0} on.click={game.step_back()}>
      <Icon name={icons.step_back}/>"Step back"
    </button>
    <button disabled={not game.can_step} on.click={game.step_once()}>
      <Icon name={icons.step_forward}/>"One step"
    </button>
    <button disabled={game.shift.steps == 0} on.click={game.rewind()}>
      <Icon name={icons.skip_back}/>"Rewind"
    </button>
    <button on.click={game.replay()}>
      <Icon name={icons.rotate_ccw}/>"Replay"
    </button>
    <div class="segmented" role="group" aria-label="Speed">
      for speed in Speed.all {
        <button
          aria-label={speed.label}
          data-tip={speed.label}
          aria-pressed={speed == game.speed}
          on.click={game.set_speed(speed)}
        >
          {speed.picture}
        </button>
      }
    </div>
    <p class="counters">
      <span>"Step {game.shift.steps}"</span>
      <span>"{game.shift.boxes_delivered()} of {game.shift.boxes_ordered()} boxes"</span>
    </p>
  </div>
}
