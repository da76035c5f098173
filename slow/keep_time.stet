// Plays a spiral by the clock in the built program, on real terminals of several speeds. It takes
// about a minute, and needs a machine that isn't busy.
//
//     stet build && PROGRAM=tmp/main stet run slow/keep_time.stet
import exec
import net
import settings
import tasks
import extra/tui

// What happens between the lift and the serving.
type Break = no_break | pause | small_terminal | stop

data Trial {
  bytes_per_second: Int = 100_000_000,
  interruption: Break = :no_break,
  sizes: (Int, Int) = (26, 28),
  shades: (Int, Int) = (47, 55),
}

const trials = [
  Trial {},
  Trial { bytes_per_second: 250_000 },
  Trial { bytes_per_second: 100_000 },
  Trial { bytes_per_second: 10_000 },
  Trial { bytes_per_second: 2_000 },
  Trial { interruption: :pause },
  Trial { interruption: :small_terminal },
  Trial { interruption: :stop, shades: (47, 59) },
]

fn play(child: exec.Child, terminal: net.Conn, interruption: Break) {
  start = Clock.monotonic() + 1s
  press(terminal, start, "s ")
  for tap in 0..11 { press(terminal, start + 400ms + 1s * tap / 3, "\x1b[C") }
  press(terminal, start + 5s, " ")
  match interruption {
    :no_break => press(terminal, start + 15s, "\r")
    :pause => {
      press(terminal, start + 5s, "p")
      press(terminal, start + 15s, "p")
      press(terminal, start + 25s, "\r")
    }
    :small_terminal => {
      sleep_until(start + 5.1s)
      _ = Exec.resize(terminal, 20, 60)
      sleep_until(start + 15.1s)
      _ = Exec.resize(terminal, 24, 80)
      press(terminal, start + 25s, "\r")
    }
    :stop => {
      sleep_until(start + 6s)
      _ = Exec.signal(child, :stop, false)
      sleep_until(start + 36s)
      _ = Exec.signal(child, :cont, false)
      press(terminal, start + 45s, "\r")
    }
  }
}

fn sleep_until(time: MonotonicTime) { _ = tasks.sleep(time - Clock.monotonic()) }

fn press(terminal: net.Conn, time: MonotonicTime, keys: Str) {
  sleep_until(time)
  terminal.add(keys.bytes) catch e { panic("it can't be typed into: {e}") }
}

// Reads no faster than this until the whole score card is on the screen, and returns that.
fn watch(terminal: net.Conn, bytes_per_second: Int) -> Text {
  var screen = tui.Pane.new(80, 24, 0)
  while not screen.frame(0).text().contains("Tears ") {
    output = tasks.limit_waits(40s, () => terminal.next()) catch _ { none }
    bytes = output else panic("it didn't show a score card")
    _ = screen.push(bytes)
    _ = tasks.sleep(1s * bytes.size / bytes_per_second)
  }

  screen.frame(0).text()
}

const digits = ascii_set("0123456789")

fn reading(card: Str, title: Str) -> Int {
  (_, some(rest)) = card.cut_text(title.pad_end(9)) else panic("there's no {title} in {card}")
  rest[..rest.skip(0, digits)].to_int() else panic("{title} has no number in {card}")
}

fn passes(trial: Trial) -> Bool {
  program = settings.program("PROGRAM") else panic("PROGRAM isn't set")
  options = exec.Start {
    input: :terminal,
    output: :terminal,
    rows: 24,
    columns: 80,
    input_permit: exec.any_input(),
    settings: [
      exec.EnvVar { name: "TERM", value: "xterm-256color" },
      exec.EnvVar { name: "COLORTERM", value: "truecolor" },
      exec.unset("NO_COLOR"),
    ],
  }

  :started(child) = exec.start(program, options) else panic("it didn't start")
  terminal = Exec.stream(child, :input) else panic("it has no terminal")
  (_, card) = tasks.all(
    () => play(child, terminal, trial.interruption),
    () => watch(terminal, trial.bytes_per_second),
  )

  (size, shade, raw) = (reading(card, "Size"), reading(card, "Browning"), reading(card, "Raw"))
  Console.print(
    "{trial.bytes_per_second} B/s, {trial.interruption}: {size} cm, browning {shade}, {raw}% raw"
  )
  trial.sizes.0 <= size <= trial.sizes.1 and trial.shades.0 <= shade <= trial.shades.1 and raw <= 2
}

fn main() {
  if tasks.map(trials, trial => passes(trial)).has(false) { panic("the game didn't keep time") }
}
