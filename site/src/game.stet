// The state of the control room: which level is open, and how its shift is going.
import ./levels
import ./rings
import ./shift { Shift }

pub table Speed | label: Str | picture: Str | step_ms: Int {
  slow          | "Slow"     | "🐢"         | 900
  medium        | "Medium"   | "🐇"         | 400
  fast          | "Fast"     | "🐆"         | 140
}

pub var level_number = 0
pub var shift = Shift(levels.all[0].storeroom(), levels.all[0].orders)
pub var is_playing = false
pub var speed = Speed.medium

// The robots are drawn afresh for each shift, so that they don't slide home through the walls.
pub var shifts_begun = 0

pub live level = levels.all[@level_number]
pub live jams = rings.find(@shift.traffic)
pub live can_step = not @shift.is_at_standstill()

task keep_playing {
  run while @is_playing
  restart on @shifts_begun

  // A short first wait makes Play feel quick.
  await sleep(100ms)
  loop {
    step()
    await sleep(Duration.from_ms(@speed.step_ms))
  }
}

// Play stops for each new jam. It can go on afterward, for as long as any other robot can move.
fn step() {
  if not @can_step { return }

  known = copy @jams
  @shift.step()
  if @jams.any(ring => not known.has(ring)) or not @can_step { pause() }
}

pub fn step_once() {
  pause()
  step()
}

pub fn pause() { @is_playing = false }

pub fn play_or_pause() { @is_playing = @can_step and not @is_playing }

pub fn set_speed(chosen: Speed) { @speed = chosen }

pub fn rewind() { begin(Shift(@shift.storeroom, @level.orders)) }

pub fn replay() {
  rewind()
  @is_playing = true
}

pub fn open_level(number: Int) {
  if number == @level_number { return }

  @level_number = number
  begin(Shift(@level.storeroom(), @level.orders))
}

fn begin(fresh: Shift) {
  pause()
  @shift = fresh
  @shifts_begun += 1
}
