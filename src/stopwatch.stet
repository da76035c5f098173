// Turns the time on the player's clock into the game's ticks.
import ./heat { tick }

// The game reads the clock at every tick, so a longer gap means that the program was held up.
const longest_gap = 1s

pub type Stopwatch {
  pub is_running: Bool = false,
  last_reading: Duration = 0s,
  // The time that it has run for, but that doesn't yet add up to a tick.
  spare: Duration = 0s,
}
  claim 0s <= @last_reading and 0s <= @spare < tick

pub fn Stopwatch.new() -> Stopwatch { Stopwatch {} }

// Returns how many ticks have fallen due since the last reading.
pub fn Stopwatch.read(edit self, now: Duration) -> Size {
  require now >= @last_reading

  spec gap = now - old @last_reading
  claim @last_reading == now and @is_running == old @is_running

  // While it runs, no time is lost or gained.
  claim if @is_running and gap <= 1s { tick * result + @spare == gap + old @spare }

  // Time for which it stood still is never made up.
  claim if not @is_running { result == 0 and @spare == old @spare }

  // However long the program was held up, at most a second passes.
  claim tick * result <= 1s and tick * result + @spare <= 1s + old @spare

  due = @spare + if @is_running { min(now - @last_reading, longest_gap) } else { 0s }
  ticks = due / tick
  @last_reading = now
  @spare = due - tick * ticks
  ticks
}
