// These tests run the real main on a fake terminal. Time is simulated, so waiting takes no time.
import sim
import sockets { FakeSignals }
import system { FakeEnv, FakeLog, FakeStdin, FakeStdout }
import tasks
import unix { FakeTerminal }
import extra/tui
import ./cook
import ./heat
import ./kitchen { Kitchen }
import ./ladle { Adjustment }
import ./orders { Dish }
import ./play/player { keys_for }
import ./scenes
import ./tiles

with Env = FakeEnv.new(),
  Log = FakeLog.new(),
  Signals = FakeSignals.new(),
  Stdin = FakeStdin { input: [], stays_open: true },
  Stdout, Console = FakeStdout.new(),
  Terminal = FakeTerminal.new()

test "q pauses and then quits, and the terminal is put back" {
  // If the q were lost, the program would rightly keep running.
  run_as_written()
  Stdin.after(1s, each("s", " ", "r "))
  Stdin.after(2s, each("q", "Q"))
  Stdin.after(3s, each("q", "Q"))
  expect main() == 0 and Terminal.mode is :normal
  expect Stdout.out.contains("One Good Spiral") and Stdout.out.contains("Paused")
}

test "Ctrl-C isn't a success" {
  run_as_written()
  Stdin.after(1s, "\x03")
  expect main() == 130
}

test "the terminal is put back after SIGTERM" {
  run_as_written()  // If the signal were lost, the program would rightly keep running.
  Signals.after(1s, :term)
  _ = main()
  expect Terminal.mode is :normal and Signals.exit_signal == :term
}

test "it says so if there's no terminal" {
  Terminal.attached = false
  expect main() == 1 and Log.lines.any(line => line.contains("can't use the terminal"))
}

test "a plate is drawn in the best colors that the terminal has" {
  // Only a picture in that medium has this: one of the leaf's greens, or a puddle's symbols.
  (name, value, sign) = each(
    ("COLORTERM", "truecolor", "38;2;39;100;40"),
    ("TERM", "xterm-256color", "38;5;22;"),
    ("TERM", "xterm", "OOOOOOOO"),
    ("NO_COLOR", "1", "OOOOOOOO"),
  )

  run_as_written()
  Env.vars["TERM"] = "xterm-256color"
  Env.vars[name] = value
  Stdin.after(1s, " \r")
  Stdin.after(2s, "q")
  expect main() == 0 and Stdout.out.contains(sign)
}

test "Ctrl-L, Ctrl-Z and a resize each draw the whole screen again, even in a pause" {
  run_as_written()
  Stdin.after(1s, "p")
  if each(true, false) { Stdin.after(2s, each("\x0c", "\x1a")) } else { resize_after(2s, 120, 40) }
  Stdin.after(3s, "q")
  expect main() == 0
  (_, some(since_pause)) = Stdout.out.cut_bytes("Paused") else panic("it didn't pause")
  expect since_pause.contains("One Good Spiral") and since_pause.contains("Paused")
}

// A connection to the terminal that takes only so many bytes a second.
type SlowLine { bytes_per_second: Int }

SlowLine is Stdout {
  forward write, flush

  fn write_unbuffered(self, data: [u8], more_ms: Int) -> Stdout.write_unbuffered {
    if tasks.sleep(1s * data.size / @bytes_per_second) is not :woke { return :canceled }
    Stdout.write_unbuffered(data, more_ms)
  }
}

// Plays in true color, serves at this time, and returns what the terminal shows in the end.
fn play_and_serve(time: Duration, bytes_per_second: Int) -> tui.Frame {
  Env.vars["TERM"] = "xterm-256color"
  Env.vars["COLORTERM"] = "truecolor"
  Stdin.after(time, "\r")

  // This leaves time for the terminal to take two more frames.
  Stdin.after(time + 1s * 70_000 / bytes_per_second, "q")
  with Stdout = SlowLine { bytes_per_second } { expect main() == 0 }
  last_frame()
}

fn last_frame() -> tui.Frame {
  var pane = tui.Pane.new(80, 24, 0)
  (before_leaving, _) = Stdout.out.cut_bytes("\x1b[?1049l")
  _ = pane.push(before_leaving)
  pane.frame(0)
}

// Returns the number on this line of the score card.
fn reading(screen: Str, title: Str) -> Int {
  (_, some(rest)) = screen.cut_text(title.pad_end(9)) else panic("there's no {title} in {screen}")
  rest[..rest.skip(0, digits)].to_int() else panic("{title} has no number in {screen}")
}

const digits = ascii_set("0123456789")

// Pours at once, taps three times a second as the screen says, and lifts at 5 s.
fn type_a_spiral() {
  Stdin.after(0s, "s ")
  for tap in 0..11 { Stdin.after(400ms + 1s * tap / 3, "\x1b[C") }
  Stdin.after(5s, " ")
}

test "a spiral that's played by the clock comes out right on a slow terminal" {
  run_as_written()
  set_time_limit(120s)
  (speed, sizes, shades) = each((250_000, (26, 28), (47, 55)), (100_000, (25, 29), (45, 57)))
  type_a_spiral()
  card = play_and_serve(15s, speed).text()
  expect sizes.0 <= reading(card, "Size") <= sizes.1
  expect shades.0 <= reading(card, "Browning") <= shades.1
  expect reading(card, "Raw") <= 2
}

table key_for(adjustment: Adjustment) -> Str {
  :widen         => "d"
  :narrow        => "a"
  :press_harder  => "s"
  :ease_off      => "w"
  :lift_or_lower => " "
}

type Ticks = Int where 1 <= it <= 12
type Move = adjust(Adjustment) | tap_twice | pause(Ticks) | shrink(Ticks)

// Each move is followed by a wait.
type Moves = List<(Move, Ticks)> where it.size <= 8

fn resize_after(time: Duration, columns: Int, rows: Int) {
  Terminal.after(time, columns, rows)
  Signals.after(time, :winch)
}

// Pours, makes each move halfway through a tick, and returns the time at the end.
fn type_moves(moves: Moves) -> Duration {
  var time = heat.tick / 2
  Stdin.after(time, "ss ")
  for (move, ticks) in moves {
    match move {
      :adjust(adjustment) => Stdin.after(time, key_for(adjustment))
      :tap_twice => Stdin.after(time, "dd")
      :pause(length) => {
        Stdin.after(time, "p")
        time += heat.tick * length
        Stdin.after(time, "p")
      }
      :shrink(length) => {
        resize_after(time + 1ms, 60, 20)
        time += heat.tick * length
        resize_after(time + 1ms, 80, 24)
      }
    }

    time += heat.tick * ticks
  }

  time
}

// Makes the same dosa with no terminal and no clock.
fn count_out_moves(moves: Moves) -> Kitchen {
  var kitchen = cook.new_breakfast()
  cook.press_to(edit kitchen, :firm)
  kitchen.pour()
  for (move, ticks) in moves {
    match move {
      :adjust(adjustment) => kitchen.adjust(adjustment)
      :tap_twice => for _ in 0..2 { kitchen.adjust(:widen) }
      :pause(_) | :shrink(_) => {}
    }

    cook.wait(edit kitchen, ticks)
  }

  kitchen.serve()
  kitchen
}

fn shows_dosa(screen: tui.Frame, kitchen: Kitchen) -> Bool {
  wanted =
    tiles.of_picture(scenes.plate(kitchen.plates[0].dosa.cells), tiles.picture_size, :true_color)
  tiles.places(tiles.of_frame(screen), wanted).size == 1
}

// From 1 KB a second, which is a frame in half a minute, to 2 MB.
type Doublings = Int where 0 <= it <= 11

test "on any terminal, the dosa is exactly the one that its keys and the clock make" (
  doublings: Doublings,
  moves: Moves,
) {
  run_as_written()
  set_time_limit(120s)
  sim.set_max_delay(0s)
  expect shows_dosa(play_and_serve(type_moves(moves), 1000 << doublings), count_out_moves(moves))
}

// Plays until Ctrl-C at this time, and returns what the terminal shows then.
fn screen_at(time: Duration) -> Text {
  run_as_written()
  sim.set_max_delay(0s)
  Stdin.after(time, "\x03")
  expect main() == 130
  last_frame().text()
}

test "a ↓ that stalls presses harder, and doesn't bin the dosa" {
  (front, rest) = each(("\x1b", "[B"), ("\x1b[", "B"), ("\x1b", "OB"))
  gap = each(80ms, 300ms, 1.5s)
  Stdin.after(0s, " ")
  Stdin.after(100ms, front)
  Stdin.after(100ms + gap, rest)
  screen = screen_at(200ms + gap)
  expect screen.contains("Enter serve") and screen.contains("· steady")
}

test "an arrow that stalls acts as its last part arrives, and the game keeps time meanwhile" {
  run_as_written()
  set_time_limit(120s)
  sim.set_max_delay(0s)
  (letter, adjustment) = each(("A", Adjustment.ease_off), ("C", :widen), ("D", :narrow))
  (front, middle) = each(("\x1b", "["), ("\x1b[", ""), ("\x1b", "O"))
  Stdin.after(heat.tick / 2, "ss dd")
  gap = each(80ms, 300ms, 1.5s)
  ticks = gap / heat.tick + 1
  arrival = heat.tick / 2 + heat.tick * ticks
  Stdin.after(arrival - gap, front)
  Stdin.after(arrival, middle + letter)
  screen = play_and_serve(arrival + heat.tick * 3, bytes_per_second: 1_000_000)

  var kitchen = cook.new_breakfast()
  kitchen.pour()
  for first in [Adjustment.press_harder, :press_harder, :widen, :widen] { kitchen.adjust(first) }
  cook.wait(edit kitchen, ticks)
  kitchen.adjust(adjustment)
  cook.wait(edit kitchen, 3)
  kitchen.serve()
  expect shows_dosa(screen, kitchen)
}

test "in a rush, a Ctrl-↓ that stalls does nothing" {
  Stdin.after(0s, "r ")
  Stdin.after(100ms, "\x1b")
  Stdin.after(180ms, "[1;5B")
  screen = screen_at(300ms)
  expect screen.contains("Enter serve") and screen.contains("· light")
  expect screen.contains("medium flame")
}

test "Ctrl-C quits at once, even on the heels of Esc or the front of a key" {
  run_as_written()
  sim.set_max_delay(0s)
  start = Clock.monotonic()
  Stdin.after(0s, each("\x1b", "\x1b[", "\x1bO", "\x1b[1;", "\x1b[[", "\x1b[M"))
  gap = each(0s, 10ms, 80ms, 1.5s)
  Stdin.after(gap, "\x03")
  Stdin.after(gap + 3s, "qq")
  expect main() == 130 and Clock.monotonic() - start <= gap + 10ms
}

test "b still bins after Esc alone" {
  Stdin.after(0s, "r ")
  Stdin.after(100ms, "\x1b")
  Stdin.after(400ms, "b")
  expect screen_at(500ms).contains("Space pour")
}

// These lead to a breakfast's table.
fn six_puddles() -> Text { keys_for([:pour, :serve, :go_on]).repeat(6) }

test "Esc leaves a closer look at once, even if more follows" {
  Stdin.after(0s, six_puddles() + keys_for([:look_closer]))
  Stdin.after(100ms, "\x1b")
  if each(true, false) { Stdin.after(180ms, each("[", "[B", "x")) }
  expect screen_at(200ms).contains("Enter look closer") and Stdout.out.contains("back to the table")
}

test "a → that stalls in a closer look acts on the table, and the next table starts at the first" {
  Stdin.after(0s, six_puddles() + keys_for([:look_closer]))
  Stdin.after(100ms, "\x1b")
  Stdin.after(400ms, "[C")
  (plays_again, selected) = each((false, 1), (true, 0))
  if plays_again {
    Stdin.after(500ms, keys_for([:start_breakfast]) + six_puddles())
  }

  screen = screen_at(600ms)
  titles = Dish.all.map(dish => dish.title).filter(title => screen.contains(title))
  in_order = titles.sorted_by(title => screen.find_bytes(title) else panic("it was just there"))
  expect screen.contains("Enter look closer") and in_order.size == 6
  expect tiles.highlighted(last_frame()) == in_order[selected]
}
