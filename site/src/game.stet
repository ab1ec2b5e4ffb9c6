// The shift that's on show, and the buttons that play it.
import random
import ./attempts
import ./floor { Toy }
import ./level { Level }
import ./levels
import ./refusals { Refusal }
import ./rings { Ring }
import ./saves
import ./shift { Shift }
import ./square { Square }
import ./storeroom { Storeroom }
import ./timeline { Timeline }

pub table Speed | label: Str | picture: Str | step_ms: Int {
  slow          | "Slow"     | "🐢"         | 900
  medium        | "Medium"   | "🐇"         | 400
  fast          | "Fast"     | "🐆"         | 140
}

// The level or the puzzle that the shift is on. Where there's none to play, the last one stays.
pub var level = saves.latest?.level else levels.all[0]

var timeline = Timeline(Shift(saves.latest?.storeroom else @level.storeroom(), @level.orders))
pub live shift = @timeline.now()
pub var is_playing = false
pub var speed = Speed.medium
pub var refusal: Refusal? = none

// Each robot's square before the latest step, forward or back, which is where its picture slides
// from. It's empty until the first step.
pub var came_from: List<Square> = []

var shifts_started = 0

pub live jams = rings.find(@shift.traffic)
pub live changes = @level.changes_in(@shift.storeroom)
pub live has_surprise_orders = @shift.orders() != @level.orders
pub live offers_passing_place = @shift.storeroom.floor.has_room_for_passing_place()
pub live is_out_of_time = @level.is_out_of_time(@shift)

// A step that was taken before can be shown again, even if the floor would no longer lead to it.
pub live can_step =
  @timeline.is_looking_back() or (not @is_out_of_time and not @shift.is_at_standstill())

task keep_playing {
  run while @is_playing
  restart on @shifts_started

  // A short first wait makes Play feel quick.
  await sleep(100ms)
  loop {
    step()
    await sleep(Duration.from_ms(@speed.step_ms))
  }
}

// Play stops for each new jam. It can go on afterward, for as long as any other robot can move.
fn should_stop(known_jams: [Ring]) -> Bool {
  @jams.any(ring => not known_jams.has(ring)) or not @can_step
}

fn step() {
  if not @can_step { return }

  clear_refusal()
  known = copy @jams
  is_repeat = @timeline.is_looking_back()
  @came_from = present_squares()
  @timeline.step()
  if should_stop(known) { pause() }

  // Any result of this step was listed when it was first taken.
  if is_repeat { return }

  is_first_jam = known.is_empty() and not @jams.is_empty() and not @shift.was_helped
  if is_first_jam or @shift.is_finished() or @is_out_of_time { attempts.record(@level, @shift) }
}

fn present_squares() -> List<Square> { @shift.traffic.spots.map(spot => spot.square) }

pub fn step_once() {
  pause()
  step()
}

pub fn step_back() {
  claim never uses Storage

  squares = present_squares()
  @timeline.step_back() catch reason {
    return refuse(refusals.cannot_step_back(@shift.storeroom.floor, reason))
  }

  pause()
  clear_refusal()
  @came_from = squares
}

pub fn pause() { @is_playing = false }

pub fn play_or_pause() { @is_playing = @can_step and not @is_playing }

pub fn set_speed(chosen: Speed) { @speed = chosen }

pub fn rewind() { start_shift(@shift.storeroom, @shift.orders()) }

pub fn replay() {
  rewind()
  @is_playing = true
}

// With two shelves or more, there are at least four sets of orders to choose from.
pub live can_surprise = @level.stocked_toys().size > 1

pub fn deal_surprise_orders() {
  if not @can_surprise { return }

  var rng = random.new(u64(Random.below(1_000_000_000)))
  var orders = @shift.orders()
  while orders == @shift.orders() or orders == @level.orders {
    orders = @level.surprise_orders(edit rng)
  }

  start_shift(@shift.storeroom, orders)
}

pub fn use_usual_orders() { start_shift(@shift.storeroom, @level.orders) }

pub fn set_level(level: Level) { @level = level }

pub fn start_shift(storeroom: Storeroom, orders: [List<Toy>]) {
  fresh = Shift(storeroom, orders)
  pause()
  clear_refusal()
  @timeline = Timeline(fresh)
  @came_from.clear()
  @shifts_started += 1
}

pub fn clear_refusal() { @refusal = none }

// The robots stop, so that there's time to read the reason.
pub fn refuse(reason: Refusal) {
  pause()
  @refusal = reason
}

// Returns false if it's refused. Undo and saving are left to floor_changes.stet.
pub fn change_floor(changed: Storeroom) -> Bool {
  if not @timeline.change_floor(changed) {
    refuse(refusals.passing_place_in_use)
    return false
  }

  pause()
  clear_refusal()

  // The last result was for another floor, so it mustn't stay on show.
  if @shift.is_finished() or @is_out_of_time { rewind() }
  true
}

pub fn back_up(number: Int) {
  if @is_out_of_time { return refuse(refusals.out_of_time) }

  known = copy @jams
  if not @timeline.back_up(number) { return refuse(refusals.cannot_back_up(@shift, number)) }

  clear_refusal()
  @is_playing = not should_stop(known)
}
