import random
import ./helpers { at }
import ./levels
import ./random_floors { random_shift }
import ./square { Direction }
import ./storeroom { Change }

fn level_one(steps: Int) -> Timeline {
  var timeline = Timeline(Shift(levels.all[0].storeroom(), levels.all[0].orders))
  for _ in 0..steps { timeline.step() }
  timeline
}

fn build(edit timeline: Timeline, square: Str, change: Change) {
  changed = timeline.now().storeroom.changed(at(square), change)
  expect timeline.change_floor(changed)
}

test "a step back is the shift as it was, and there's none before the start" {
  var timeline = level_one(7)
  for steps in reverse 0..7 {
    timeline.step_back()
    expect timeline.now() == level_one(steps).now()
  }

  expect timeline.step_back() fails BadStepBack.at_start
}

test "a try with help goes back as far as step 1, and gets the same help again" {
  var timeline = level_one(7)
  if each(true, false) {
    expect timeline.back_up(0)
  } else {
    build(edit timeline, "F2", :add_passing_place)
  }

  helped = copy timeline.now()
  for _ in 0..6 { timeline.step_back() }
  expect timeline.step_back() fails BadStepBack.was_helped
  expect timeline.now().traffic == level_one(1).now().traffic
  for _ in 0..6 { timeline.step() }
  expect timeline.now() == helped and not timeline.is_looking_back()
}

test "help at an earlier step forgets the later ones, unless it's refused or changes nothing" {
  var timeline = level_one(7)
  expect timeline.back_up(0)
  timeline.step()
  timeline.step_back()
  expect timeline.back_up(0) and timeline.is_looking_back()
  for _ in 0..2 { timeline.step_back() }
  build(edit timeline, "F2", :add_passing_place)
  expect timeline.now().steps == 5 and not timeline.is_looking_back()

  var unhelped = level_one(1)
  unhelped.step_back()
  expect not unhelped.back_up(0) and unhelped.is_looking_back()
}

// Returns whether the shift changed.
fn meddle(edit shift: Shift, edit timeline: Timeline, edit rng: random.Rng) -> Bool {
  before = copy shift
  if rng.below(4) == 0 {
    number = rng.below(shift.robots.size)
    expect timeline.back_up(number) == shift.back_up(number)
    return shift != before
  }

  squares = shift.storeroom.floor.tiles.keys()
  changes: List<Change> = [:add_passing_place, :rub_out, :paint(Direction.all[rng.below(4)])]
  (square, change) = (squares[rng.below(squares.size)], changes[rng.below(3)])
  changed = shift.storeroom.changed(square, change) catch _ { return false }
  if changed != shift.storeroom {
    expect timeline.change_floor(changed) == shift.change_floor(changed)
  }

  shift != before
}

// The model is a diary of what was last on show at each step. Only the newest step is worked out.
test "whatever is done, each step is shown as it was last left, on the floor as it is now" {
  set_time_limit(120s)
  var rng = random.new(each(0..150))
  var timeline = Timeline(random_shift(edit rng))
  var diary: List<Shift> = [timeline.now()]
  for _ in 0..120 {
    var shift = copy timeline.now()
    (step, storeroom) = (shift.steps, copy shift.storeroom)
    match rng.below(8) {
      0 | 1 => {
        if meddle(edit shift, edit timeline, edit rng) { diary = diary[..step] + [shift] }
        expect timeline.now() == shift
        continue
      }
      2 | 3 | 4 => {
        timeline.step()
        shift.step()
        if diary.size == step + 1 { diary.push(shift) }
        expect timeline.now().steps == step + 1
      }
      else => {
        before = copy timeline
        timeline.step_back() catch reason {
          expect timeline == before
          expect match reason {
            :at_start => step == 0
            :was_helped => step == 1 and diary.any(seen => seen.was_helped)
            :misfit(found) => diary[step - 1].storeroom.floor.tile(found.square)
              != storeroom.floor.tile(found.square)
          }

          continue
        }

        expect timeline.now().steps == step - 1
      }
    }

    (now, seen) = (timeline.now(), diary[timeline.now().steps])
    expect (now.robots, now.traffic, now.storeroom) == (seen.robots, seen.traffic, storeroom)
    expect now.was_helped or not seen.was_helped
    expect not now.was_helped or diary.any(other => other.was_helped)
  }
}
