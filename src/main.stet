// One Good Spiral
//
// Runs the game on the terminal until the player quits.
import cli
import colors { ColorSupport }
import io
import screen_io { ScreenIo }
import terminal
import extra/term_ui as ui
import ./app { App }
import ./picture { Medium }
import ./relay
import ./view

// Spread dosas for breakfast or a rush hour, each in one spiral. The keys are shown on the screen.
data Options is cli.Cli {}

// How long the program has to finish after a signal such as SIGTERM.
const time_to_stop = 5s

// Sixteen colors are too few to show browning.
table medium_for(palette: ColorSupport) -> Medium {
  :true_color                    => :true_color
  :ansi256                       => :numbered_colors
  :ansi16 or :no_color or :plain => :symbols
}

// Takes over the terminal, runs the view until it ends, and then puts the terminal back.
fn run_on_screen(edit app: App) -> ui.Ending {
  medium = medium_for(terminal.palette(:output))
  (ending, received) = terminal.full_screen(time_to_stop, screen => with ScreenIo = screen.io() {
    relay.run(edit app, (edit draft, edit provider) => with ui.View = edit provider {
      view.show(edit draft, medium)
    })
  })

  // If a signal stopped the program, it exits by that signal once main has returned.
  if received is some(signal) { Signals.exit_with_signal(signal) }
  ending
}

fn main() -> u8 {
  _ = cli.read<Options>("one-good-spiral") catch e { return cli.report(e) }
  var app = App.new(Random.below(Int.max_value()))
  ending = run_on_screen(edit app) catch e {
    return io.report(1, "one-good-spiral: can't use the terminal: {e}")
  }

  match ending {
    :quit => 0
    :interrupted => 130  // as a shell reports Ctrl-C
  }
}
