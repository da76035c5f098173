// These tests run a view that only lists its keys, on a fake terminal.
import sim
import sockets { FakeSignals }
import system { FakeEnv, FakeLog, FakeStdin, FakeStdout }
import terminal
import unix { FakeTerminal }
import extra/tui { Event }
import ./heat

with Env = FakeEnv.new(),
  Log = FakeLog.new(),
  Signals = FakeSignals.new(),
  Stdin = FakeStdin { input: [], stays_open: true },
  Stdout, Console = FakeStdout.new(),
  Terminal = FakeTerminal.new()

// The front of a key may be read as Esc or as a letter with Alt or Ctrl, which don't count.
fn counts(event: Event) -> Bool {
  match event {
    :key(:escape, _) => false
    :key(:char(_), mods) => mods is :plain
    :key(..) => true
    else => false
  }
}

// Returns the keys that a view gets before Ctrl-C. It has a timer, as the game has.
fn keys_received() -> List<Event> {
  run_as_written()
  sim.set_max_delay(0s)
  var received = List<Event>()
  _ = terminal.full_screen(1s, screen => with ScreenIo = screen.io() {
    run(edit received, (edit draft, edit provider) => with ui.View = edit provider {
      _ = ui.every("tick", heat.tick)
      ui.intercept_keys(event => {
        if counts(event) { draft.push(event) }
        false
      })
    })
  })

  received
}

// Most of these end in one of the game's letters, or have a flame's digit in them.
table Input   | bytes: Str {
  up          | "\x1b[A"
  down        | "\x1b[B"
  right       | "\x1b[C"
  left        | "\x1b[D"
  keypad_down | "\x1bOB"
  keypad_left | "\x1bOD"
  ctrl_down   | "\x1b[1;5B"
  rxvt_down   | "\x1bOb"
  delete      | "\x1b[3~"
  f2          | "\x1bOQ"
  console_f2  | "\x1b[[B"
  click       | "\x1b[<0;12;3M"
  old_click   | "\x1b[M bb"
  paste       | "\x1b[200~b\x1b[Bq\x1b[201~"
  letter      | "b"
  space       | " "
}

// These lie on either side of term_ui's own time limits, which are 50 ms and a second.
const gaps = [1ms, 40ms, 50ms, 51ms, 80ms, 999ms, 1s, 1.5s, 2s]

// The bytes up to each cut arrive together, and the rest after its gap.
type Cuts = List<(u8, u8)> where it.size <= 8
type Inputs = List<Input> where 1 <= it.size <= 4

test "however the connection stalls, each key acts once, as it does when whole" (
  inputs: Inputs,
  cuts: Cuts,
) {
  typed = inputs.map(input => input.bytes).join("").bytes
  var time = 0s
  for at in 0..typed.size {
    Stdin.after(time, typed[at..at + 1])
    if cuts.first_where(cut => cut.0 % typed.size == at) is some((_, gap)) {
      time += gaps[gap % gaps.size]
    }
  }

  Stdin.after(time + 3s, "\x03")
  var parser = tui.InputParser.new(typed.size), whole = List<Event>()
  parser.push(typed)
  while parser.next() is some(event) { whole.push(event) }
  expect keys_received() == whole.filter(event => counts(event))
}

test "after a longer stall, or after Esc and another key, a letter is a letter again" {
  (front, gap, middle) = each(("\x1b[", 2.5s, ""), ("\x1b", 2.5s, "["), ("\x1b", 80ms, "x["))
  Stdin.after(0s, front)
  Stdin.after(gap, middle + "b")
  Stdin.after(3s, "\x03")
  expect keys_received() == (middle + "b").char_list().map(c => Event.key(:char(c), :plain))
}
