import ./cook { dosa_in, good_beat, measures_in, new_kitchen, press_to, torn_area, wait }
import ./griddle { Flame }
import ./kitchen { Kitchen }
import ./ladle { Adjustment }

fn cue_in(kitchen: Kitchen) -> Cue? {
  :cooking(dosa) = kitchen.stage else return none
  (ladle, griddle) = (kitchen.ladle, kitchen.griddle)
  cue(
    cook.order(kitchen).dish,
    Measures.of(dosa.cells),
    ladle,
    dosa.drag(ladle, griddle),
    pressure => { dosa.drag(ladle.with_pressure(pressure), griddle) },
  )
}

fn obey_cues(edit kitchen: Kitchen) {
  while cue_in(kitchen) is some(next) {
    wait(edit kitchen, good_beat)
    match next {
      :widen | :dragging => kitchen.adjust(:widen)
      :too_light => press_to(edit kitchen, cook.order(kitchen).dish.width.pressure)
      :lift => {
        wait(edit kitchen, 3 * good_beat)
        kitchen.adjust(:lift_or_lower)
      }
      :outrun => kitchen.adjust(:narrow)
      :wait => {}
      :serve | :overdone => kitchen.serve()
    }
  }
}

test "a cook who does as the cues say gets three stars for every order" {
  var kitchen = new_kitchen()
  while not kitchen.is_finished() {
    kitchen.take_next_order()
    press_to(edit kitchen, cook.order(kitchen).dish.width.pressure)
    kitchen.pour()
    obey_cues(edit kitchen)
  }

  expect kitchen.plates.map(plate => plate.stars()) == [3, 3, 3, 3, 3, 3]
}

test "the cues alone fill any order, however much too light the pressure is at the pour" {
  dish = each(Dish.all)
  var kitchen = cook.new_rush([dish])
  press_to(edit kitchen, Pressure.all[each(0..=Int(dish.width.pressure))])
  kitchen.pour()
  obey_cues(edit kitchen)
  expect kitchen.plates[0].stars() >= 2
}

// Widens the first order's spiral at this beat, and stops as the ladle reaches the ring.
fn at_the_ring(beat: Int) -> Kitchen {
  var kitchen = new_kitchen(), ticks = 0
  kitchen.adjust(:press_harder)
  kitchen.pour()
  wait(edit kitchen, 10)
  while 2.0 * (kitchen.ladle.reach_cm() + bowl_radius) < 28.0 {
    cook.play_tick(edit kitchen, is_tap: ticks % beat == 0)
    ticks += 1
  }

  kitchen
}

test "at the ring, a held key has outrun the batter, and a good spiral needs one last turn" {
  (beat, shortfall, words) =
    each((1, 8, "You've outrun the batter."), (8, 3, "One last turn, and then lift."))
  kitchen = at_the_ring(beat)
  expect measures_in(kitchen).diameter == 28 - shortfall
  expect cue_in(kitchen) is some(shown) and shown.words.starts_with(words)
}

test "the batter is outrun from 6 cm short, and only with the ladle down at the ring" {
  var ladle = at_the_ring(8).ladle
  expect cue(:plain, Measures { diameter: 23 }, ladle, 0, _ => 0) == :lift
  short = Measures { diameter: 22 }
  expect cue(:plain, short, ladle, 0, _ => 0) == :outrun
  expect cue(:plain, short, ladle, risky_drag, _ => 0) == :dragging
  expect cue(:family, short, ladle.with_pressure(:hard), 0, _ => 0) == :widen
  ladle.adjust(:lift_or_lower)
  expect cue(:plain, short, ladle, 0, _ => 0) == :wait
}

test "too light replaces only widen and outrun, and not if the wanted pressure would be red" (
  dish: Dish,
  pressure: Pressure,
  is_lifted: Bool,
  measures: Measures,
) {
  var ladle = each(Ladle.new(), at_the_ring(8).ladle).with_pressure(pressure)
  if is_lifted { ladle.adjust(:lift_or_lower) }
  (wanted, drag, wanted_drag) = (dish.width.pressure, each(79, 80), each(79, 80))
  usual = cue(dish, measures, ladle.with_pressure(wanted), drag, _ => drag)
  shown = cue(dish, measures, ladle, drag, asked => if asked == wanted { wanted_drag } else { 0 })
  is_replaced = usual is :widen | :outrun and pressure.gap > wanted.gap and wanted_drag == 79
  expect usual != :too_light and shown == if is_replaced { Cue.too_light } else { usual }
}

test "going back for outrun batter spreads it further than staying at the ring" {
  var stayed = at_the_ring(1), returned = copy stayed
  for adjustment in [Adjustment.narrow, :widen] {
    for _ in 0..7 {
      returned.adjust(adjustment)
      wait(edit returned, good_beat)
      wait(edit stayed, good_beat)
    }
  }

  expect measures_in(returned).diameter > measures_in(stayed).diameter
}

test "a ladle that lingers is warned at least half a second before it tears" {
  var kitchen = new_kitchen(), warned_ticks = 0
  press_to(edit kitchen, each(Pressure.all))
  kitchen.pour()
  while torn_area(kitchen) == 0 {
    if cue_in(kitchen) == :dragging { warned_ticks += 1 }
    kitchen.tick()
  }

  expect warned_ticks >= 13
}

test "a ladle that's left down after a good spiral is warned before it tears" {
  var kitchen = new_kitchen(), warned_ticks = 0
  press_to(edit kitchen, :firm)
  kitchen.pour()
  wait(edit kitchen, 8)
  for _ in 0..13 {
    kitchen.adjust(:widen)
    wait(edit kitchen, good_beat)
  }

  while torn_area(kitchen) == 0 {
    if cue_in(kitchen) == :dragging { warned_ticks += 1 }
    kitchen.tick()
  }

  expect warned_ticks >= 13
}

type Beat = Int where 4 <= it <= 16
type Taps = Int where 0 <= it <= 16
type Delay = Int where 0 <= it <= 25

test "wherever a spiral stops, the ladle is red for the half second before it tears" (
  pressure: Pressure,
  delay: Delay,
  beat: Beat,
  taps: Taps,
) {
  var kitchen = new_kitchen()
  press_to(edit kitchen, pressure)
  kitchen.pour()
  wait(edit kitchen, delay)
  for _ in 0..taps {
    kitchen.adjust(:widen)
    wait(edit kitchen, beat)
  }

  // A key can move the ladle onto new batter, so only the time since the last one counts.
  tearing_tick = next_tearing_tick(kitchen) else return
  for tick in 0..=tearing_tick {
    if tearing_tick - tick < 13 { expect is_red(kitchen) }
    kitchen.tick()
  }
}

// Returns the first tick that tears anything new, if the ladle is left alone for ten seconds.
fn next_tearing_tick(take kitchen: Kitchen) -> Int? {
  before = torn_area(kitchen)
  for tick in 0..250 {
    kitchen.tick()
    if torn_area(kitchen) > before { return tick }
  }

  none
}

test "on a medium flame, the ladle is never red in a good spiral" {
  dish = each(Dish.kal, :plain, :masala)
  var kitchen = cook.new_rush([dish])
  press_to(edit kitchen, cook.recipe(dish.width).pressure)
  kitchen.pour()
  for is_tap in cook.rhythm(dish.width, beat: 8) {
    cook.play_tick(edit kitchen, is_tap)
    expect not is_red(kitchen) and cue_in(kitchen) is some(:widen | :lift)
  }
}

fn is_red(kitchen: Kitchen) -> Bool {
  dosa_in(kitchen).drag(kitchen.ladle, kitchen.griddle) >= risky_drag
}

// The flame is set to each of these in turn, for so many ticks.
type Warming = List<(Flame, u8)> where it.size <= 3

// The flame is set to each of these at that tick after the last tap.
type Turns = List<(Flame, Tick)> where it.size <= 8
type Tick = Int where 0 <= it < 150

test "whatever the flame does, a ladle that's left alone is red for the half second before it tears" (
  is_hot: Bool,
  warming: Warming,
  pressure: Pressure,
  delay: Delay,
  beat: Beat,
  taps: Taps,
  turns: Turns,
) {
  var kitchen = cook.new_rush()
  kitchen.set_flame(:high)
  if is_hot { wait(edit kitchen, 900) }
  for (flame, ticks) in warming {
    kitchen.set_flame(flame)
    wait(edit kitchen, ticks)
  }

  press_to(edit kitchen, pressure)
  kitchen.pour()
  wait(edit kitchen, delay)
  for tap in 0..taps {
    if tap > 0 { wait(edit kitchen, beat) }
    kitchen.adjust(:widen)
  }

  var reds = List<Bool>()
  for tick in 0..150 {
    if turns.first_where(turn => turn.1 == tick) is some((flame, _)) { kitchen.set_flame(flame) }
    reds.push(is_red(kitchen))
    before = torn_area(kitchen)
    kitchen.tick()
    if torn_area(kitchen) > before { expect not reds.last_items(13).has(false) }
  }
}
