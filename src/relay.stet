// Keeps a slow terminal from holding up the game.
//
// term_ui waits for the terminal to take each frame, and reads no keys meanwhile. So it draws on a
// screen in memory instead, and another task sends the newest frame whenever the terminal is ready.
// Keys come in by way of a Keyboard, which puts together those that arrive in parts.
import screen_io { ScreenIo }
import tasks
import extra/term_ui as ui
import extra/tui { Display, Pane }
import ./keyboard { Keyboard }

shared port Inbox = Keyboard { receive, read }
shared port Outbox = UnsentScreen { put, next_update, leave }

type UnsentScreen {
  // What the terminal should show.
  wanted: Pane = Pane.new(1, 1, 0),
  // What it has been sent.
  sent: Display,
  has_changed: Bool = false,
  changes: tasks.Notify,
}

// term_ui sends this when it draws everything afresh: at the start, and after a resize, Ctrl-L or
// Ctrl-Z.
const clear_screen = "\x1b[2J"

fn UnsentScreen.put(edit self, drawing: Str, size: (Int, Int)) {
  if drawing.contains(clear_screen) {
    @wanted = Pane.new(size.0, size.1, 0)
    @sent.invalidate()
  }

  _ = @wanted.push(drawing)
  @has_changed = true
  @changes.wake_all()
}

// Returns what brings the terminal up to date, skipping any frames that it had no time for.
fn UnsentScreen.next_update(edit self) -> Text? {
  if not replace(edit @has_changed, false) { return none }
  @sent.draw(@wanted.frame(0))
}

// Returns what puts the terminal's modes back. No update follows until there's a new frame.
fn UnsentScreen.leave(edit self) -> Text {
  @has_changed = false
  @sent.restore()
}

type Relay {}

Relay is ScreenIo {
  forward size, palette, is_full_screen, hold, release, wait_for_resize

  fn read(self, max_bytes: Size) -> ScreenIo.read {
    loop {
      if Inbox.read(max_bytes) is some(bytes) { return :bytes(bytes) }
      match ScreenIo.read(max_bytes) {
        :bytes(bytes) => Inbox.receive(bytes, Clock.monotonic())
        other => return other
      }
    }
  }

  fn draw(self, text: Str) -> ScreenIo.draw {
    Outbox.put(text, ScreenIo.size())
    :done
  }

  // term_ui cleans up with this, but its own modes never reached the terminal. `leave` undoes ours.
  fn write(self, _text: Str) {}

  fn suspend(self) -> ScreenIo.suspend {
    // Draws take turns, so this also waits for a frame that's on its way.
    match ScreenIo.draw(Outbox.leave()) {
      :done => ScreenIo.suspend()
      :timed_out | :canceled | :malformed => :canceled
    }
  }
}

// Runs the view as `ui.run` does, but skips the frames that the terminal has no time for.
pub fn run<S: Copy + Owned>(
  edit state: S,
  view: concurrent fn(edit S, edit ui.ViewProvider),
) -> ui.Ending {
  changes = tasks.Notify.new()
  modes = tui.Modes { mouse: true, palette: ScreenIo.palette() }
  with Inbox = Keyboard.new(), Outbox = UnsentScreen { sent: Display.new(modes), changes } {
    ending = tasks.cancel_when(
      () => with ScreenIo = Relay {} { ui.run(edit state, view) },
      () => {
        while changes.wait_for_item(() => Outbox.next_update()) is :ok(update) {
          _ = ScreenIo.draw(update)
        }
      },
    )

    ScreenIo.write(Outbox.leave())
    ending
  }
}
