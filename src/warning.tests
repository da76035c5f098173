// The ladle turns red before it tears, and not without cause.
import ./coach
import ./cook { press_to, torn_area, wait }
import ./ladle { Pressure }
import ./orders { Dish }

type Beat = Int where 4 <= it <= 16
type Taps = Int where 0 <= it <= 16
type Delay = Int where 0 <= it <= 25

// Pours and starts a spiral, and stops just after its last tap.
fn pour_and_tap(edit kitchen: Kitchen, pressure: Pressure, delay: Delay, beat: Beat, taps: Taps) {
  press_to(edit kitchen, pressure)
  kitchen.pour()
  wait(edit kitchen, delay)
  for tap in 0..taps {
    if tap > 0 { wait(edit kitchen, beat) }
    kitchen.adjust(:widen)
  }
}

test "a ladle that lingers, on a puddle or after a good spiral, is warned for half a second" {
  var kitchen = cook.new_breakfast(), cues = List<coach.Cue?>()
  if each(true, false) {
    pour_and_tap(edit kitchen, each(Pressure.all), delay: 0, beat: cook.good_beat, taps: 0)
  } else {
    pour_and_tap(edit kitchen, :firm, delay: 8, beat: cook.good_beat, taps: 13)
    wait(edit kitchen, cook.good_beat)
  }

  while torn_area(kitchen) == 0 {
    cues.push(coach.progress(kitchen)?.cue)
    kitchen.tick()
  }

  expect cues.last_items(13).count(cue => cue == :dragging) == 13
}

// The flame is set to each of these in turn, for so many ticks.
type Warming = List<(Flame, u8)> where it.size <= 3

// The flame is set to each of these at that tick after the last tap.
type Changes = List<(Flame, Tick)> where it.size <= 8
type Tick = Int where 0 <= it < 150

// Checks each tear in so many ticks. A key can move the ladle onto new batter, so only the time
// from now on counts.
fn leave_ladle_alone(edit kitchen: Kitchen, ticks: Int, changes: Changes = []) {
  // Working out the drag is slow, so these moments are only looked at if a tear follows.
  var unchecked = Deque<Kitchen>()
  for tick in 0..ticks {
    if changes.first_where(change => change.1 == tick) is some((flame, _)) {
      kitchen.set_flame(flame)
    }

    if unchecked.size == 13 { _ = unchecked.pop_front() }
    unchecked.push_back(kitchen)
    before = torn_area(kitchen)
    kitchen.tick()
    if torn_area(kitchen) == before { continue }
    while unchecked.pop_front() is some(moment) { expect is_red(moment.drag()) }
  }
}

test "wherever a spiral stops, and whatever the flame does, the ladle is red before each tear" (
  pressure: Pressure,
  delay: Delay,
  beat: Beat,
  taps: Taps,
  is_hot: Bool,
  warming: Warming,
  changes: Changes,
) {
  set_time_limit(120s)

  // On a medium flame, a tear can be ten seconds in coming.
  var breakfast = cook.new_breakfast()
  pour_and_tap(edit breakfast, pressure, delay, beat, taps)
  leave_ladle_alone(edit breakfast, ticks: beat + 250)

  var rush = cook.new_rush()
  rush.set_flame(:high)
  if is_hot { wait(edit rush, 900) }
  for (flame, ticks) in warming {
    rush.set_flame(flame)
    wait(edit rush, ticks)
  }

  pour_and_tap(edit rush, pressure, delay, beat, taps)
  leave_ladle_alone(edit rush, ticks: 150, changes: changes)
}

test "on a medium flame, the ladle is never red in a good spiral" {
  dish = each(Dish.kal, :plain, :masala)
  var kitchen = cook.new_rush([dish])
  press_to(edit kitchen, cook.recipe(dish.width).pressure)
  kitchen.pour()
  for is_tap in cook.rhythm(dish.width, beat: 8) {
    cook.play_tick(edit kitchen, is_tap)
    expect not is_red(kitchen.drag()) and coach.progress(kitchen)?.cue is some(:widen | :lift)
  }
}
