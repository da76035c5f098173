// Types into the built program, PROGRAM, on a terminal of its own, and checks what it draws.
import exec
import net
import settings
import tasks
import extra/tui

// Plays the program's output on `screen`, which is a terminal emulator, until that shows `text`.
fn wait_for(terminal: net.Conn, edit screen: tui.Pane, text: Str) {
  while not screen.frame(0).text().contains(text) {
    output = tasks.limit_waits(10s, () => terminal.next()) catch _ { none }
    _ = screen.push(output else panic("it didn't show {text}, but {screen.frame(0).text()}"))
  }
}

fn main() {
  program = settings.program("PROGRAM") else panic("PROGRAM isn't set")
  options = exec.Start {
    input: :terminal,
    output: :terminal,
    rows: 24,
    columns: 80,
    input_permit: exec.any_input(),
  }

  // To pass arguments, write "{program} ARG" in place of `program`.
  :started(child) = exec.start(program, options) else panic("it didn't start")
  terminal = Exec.stream(child, :input) else panic("it has no terminal")
  var screen = tui.Pane.new(80, 24, 0)
  wait_for(terminal, edit screen, "Space pour")
  terminal.add(" ".bytes)
  wait_for(terminal, edit screen, "Enter serve")

  // A ↓ that stalls is still a ↓.
  terminal.add("\x1b".bytes)
  _ = tasks.sleep(300ms)
  terminal.add("[B".bytes)
  wait_for(terminal, edit screen, "· steady")

  // A binned dosa makes way for another.
  terminal.add("b".bytes)
  wait_for(terminal, edit screen, "Space pour")
  terminal.add(" ".bytes)
  wait_for(terminal, edit screen, "Enter serve")

  // With the ladle lifted, only the game's own clock can start the browning.
  terminal.add(" ".bytes)
  wait_for(terminal, edit screen, "Browning █")
  terminal.add("\r".bytes)
  wait_for(terminal, edit screen, "0 points")
  terminal.add("{"  \r".repeat(5)} ".bytes)
  wait_for(terminal, edit screen, "new breakfast")

  // In a rush, the clock runs the queue.
  terminal.add("R3\t".bytes)
  wait_for(terminal, edit screen, "high flame")
  wait_for(terminal, edit screen, "38s")
  terminal.add("q".bytes)
  wait_for(terminal, edit screen, "Paused")
  terminal.add("p \r".bytes)
  wait_for(terminal, edit screen, "Payment  0 rupees")
  terminal.add("q".bytes)

  // Read to the end, since it can't end while the terminal's buffer is full.
  while tasks.limit_waits(10s, () => terminal.next()) is not none {}
  if not exec.wait_for_end(child) is :exited(0) { panic("it didn't end cleanly") }
}
