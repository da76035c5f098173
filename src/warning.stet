// The proof that a ladle that's left alone is red for half a second before it tears anything. None
// of this runs. It shows the same thing the other way round: if the ladle isn't red now, nothing
// tears in the next half second.
//
// `Dosa.drag` looks along the ladle's path, and supposes the worst about the heat and the batter.
// The proof shows, a tick at a time, that what really happens is never worse. Each step is proved
// beside the code that it's about.
//
// 1. `Kitchen.tick` moves the ladle on, heats the iron and cooks each cell that it doesn't tear.
//    `Kitchen.is_a_tick_after` says just that much.
// 2. So the ladle is where the drag expected it to be (`ladle.steps_add_up`).
// 3. On any flame, the iron is no hotter than the drag supposed (`griddle.heating_stays_bounded`).
// 4. So the batter has cooked no further than it supposed (`batter.cooking_stays_bounded`).
// 5. If the ladle would tear that batter, it would have been red from the start
//    (`dosa.a_low_drag_spares_the_batter`). So nothing tears, and step 1 covers every cell again.
import ./batter { Cell }
import ./dosa { Dosa, a_low_drag_spares_the_batter, is_red, tears_in_a_tick }
import ./grid { Spot }
import ./griddle { Flame }
import ./kitchen { Kitchen }
import ./ladle { steps_add_up, steps_per_tick }

// This is the half second that the player is promised. It's kept apart from the drag's own
// `warning_ticks` on purpose, so that shortening that would break the proof, and not the promise.
const promised_ticks = 13

// `moments` is a kitchen tick by tick, for up to half a second in which the ladle is left alone.
// The flame may go up and down in any way. Unless the ladle starts out red, nothing tears.
pub proof fn the_ladle_is_red_before_a_tear(first: Dosa, moments: [Kitchen], flames: [Flame]) {
  require moments.size == flames.size + 1, moments.size <= promised_ticks
  require moments[0].stage == :cooking(first)
  require every tick, flame in flames { moments[tick + 1].is_a_tick_after(moments[tick], flame) }
  require not is_red(moments[0].drag())

  ticks = flames.size
  (start, end) = (moments[0], moments[ticks])
  iron = start.griddle.hottest_within(promised_ticks)
  claim every moment in moments { not is_about_to_tear(moment) }

  // These carry the proof from one tick to the next.
  claim end.ladle == start.ladle.after(ticks * steps_per_tick)
  claim end.griddle.has_heated_at_most(start.griddle, ticks)
  claim end.stage is :cooking(last) and every spot: Spot {
    last.cells[spot].has_cooked_at_most(first.cells[spot], ticks, iron)
  }

  :cooking(last) = end.stage else return
  if ticks > 0 {
    // Step 1: all of this held a tick ago, and there has been one tick since.
    the_ladle_is_red_before_a_tear(first, moments[..ticks], flames[..ticks - 1])
    before = moments[ticks - 1]
    prove end.is_a_tick_after(before, flames[ticks - 1])
    :cooking(was) = before.stage else return

    // Step 2: the ladle.
    steps_add_up(start.ladle, (ticks - 1) * steps_per_tick, steps_per_tick)

    // Step 3: the iron.
    heated = before.griddle.with_flame(flames[ticks - 1])
    prove every spot: Spot {
      end.griddle.iron[spot] <= start.griddle.hottest_within(ticks)
    } by {
      griddle.heating_stays_bounded(heated, spot, last.cells[spot], start.griddle, ticks - 1)
    }

    // Step 4: the batter.
    prove every spot: Spot {
      last.cells[spot].has_cooked_at_most(first.cells[spot], ticks, iron)
    } by {
      prove not tears_in_a_tick(before.ladle, spot, was.cells[spot])
      batter.cooking_stays_bounded(
        Cell {
          ..was.cells[spot],
          wet: last.cells[spot].depth() - was.cells[spot].set,
          scraps: last.cells[spot].scraps,
        },
        before.griddle.iron[spot],
        first.cells[spot],
        ticks - 1,
        iron,
      )
    }
  }

  // Step 5: the drag.
  prove every spot: Spot { not tears_in_a_tick(end.ladle, spot, last.cells[spot]) } by {
    a_low_drag_spares_the_batter(first, start.ladle, start.griddle, ticks, spot, last.cells[spot])
  }
}

spec fn is_about_to_tear(kitchen: Kitchen) -> Bool {
  kitchen.stage is :cooking(dosa)
    and any spot: Spot { tears_in_a_tick(kitchen.ladle, spot, dosa.cells[spot]) }
}
