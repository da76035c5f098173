import ./cook { dosa_in, good_beat, measures_in, new_breakfast, press_to, wait }
import ./ladle { Adjustment }

fn obey_cues(edit kitchen: Kitchen) {
  while progress(kitchen)?.cue is some(next) {
    wait(edit kitchen, good_beat)
    match next {
      :widen | :dragging => kitchen.adjust(:widen)
      :too_light(wanted) => press_to(edit kitchen, wanted)
      :lift => {
        wait(edit kitchen, 3 * good_beat)
        kitchen.adjust(:lift_or_lower)
      }
      :outrun => kitchen.adjust(:narrow)
      :wait => {}
      :serve | :overdone => kitchen.serve()
    }
  }
}

test "a cook who does as the cues say gets three stars for every order" {
  var kitchen = new_breakfast()
  while not kitchen.is_finished() {
    kitchen.take_next_order()
    press_to(edit kitchen, cook.order(kitchen).dish.width.pressure)
    kitchen.pour()
    obey_cues(edit kitchen)
  }

  expect kitchen.plates.map(plate => plate.stars()) == [3, 3, 3, 3, 3, 3]
}

test "the cues alone fill any order, however much too light the pressure is at the pour" {
  dish = each(Dish.all)
  var kitchen = cook.new_rush([dish])
  press_to(edit kitchen, Pressure.all[each(0..=Int(dish.width.pressure))])
  kitchen.pour()
  obey_cues(edit kitchen)
  expect kitchen.plates[0].stars() >= 2
}

// Widens the first order's spiral at this beat, and stops as the ladle reaches the ring.
fn at_the_ring(beat: Int) -> Kitchen {
  var kitchen = new_breakfast(), ticks = 0
  kitchen.adjust(:press_harder)
  kitchen.pour()
  wait(edit kitchen, 10)
  while 2.0 * (kitchen.ladle.reach_cm() + bowl_radius) < 28.0 {
    cook.play_tick(edit kitchen, is_tap: ticks % beat == 0)
    ticks += 1
  }

  kitchen
}

test "at the ring, a held key has outrun the batter, and a good spiral needs one last turn" {
  (beat, shortfall, start) =
    each((1, 8, "You've outrun the batter."), (8, 3, "One last turn, and then lift."))
  kitchen = at_the_ring(beat)
  expect measures_in(kitchen).diameter == 28 - shortfall
  expect progress(kitchen)?.cue is some(shown) and words(shown).starts_with(start)
}

test "the batter is outrun from 6 cm short, and only with the ladle down at the ring" {
  var ladle = at_the_ring(8).ladle
  expect choose_cue(:plain, Measures { diameter: 23 }, ladle, _ => 0) == :lift
  short = Measures { diameter: 22 }
  expect choose_cue(:plain, short, ladle, _ => 0) == :outrun
  expect choose_cue(:plain, short, ladle, _ => 80) == :dragging
  expect choose_cue(:family, short, ladle.with_pressure(:hard), _ => 0) == :widen
  ladle.adjust(:lift_or_lower)
  expect choose_cue(:plain, short, ladle, _ => 0) == :wait
}

test "too light replaces only widen and outrun, and not if the wanted pressure would be red" (
  dish: Dish,
  pressure: Pressure,
  is_lifted: Bool,
  measures: Measures,
) {
  var ladle = each(Ladle.new(), at_the_ring(8).ladle).with_pressure(pressure)
  if is_lifted { ladle.adjust(:lift_or_lower) }
  (wanted, drag, wanted_drag) = (dish.width.pressure, each(79, 80), each(79, 80))
  usual = choose_cue(dish, measures, ladle.with_pressure(wanted), _ => drag)
  shown = choose_cue(dish, measures, ladle, asked => {
    if asked == pressure { drag } else if asked == wanted { wanted_drag } else { 0 }
  })

  is_replaced = usual is :widen | :outrun and pressure.gap > wanted.gap and wanted_drag == 79
  expect usual is not :too_light(_)
    and shown == if is_replaced { Cue.too_light(wanted) } else { usual }
}

test "going back for outrun batter spreads it further than staying at the ring" {
  var stayed = at_the_ring(1), returned = copy stayed
  for adjustment in [Adjustment.narrow, :widen] {
    for _ in 0..7 {
      returned.adjust(adjustment)
      wait(edit returned, good_beat)
      wait(edit stayed, good_beat)
    }
  }

  expect measures_in(returned).diameter > measures_in(stayed).diameter
}
