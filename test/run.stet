// Types into the built program, PROGRAM, on a terminal of its own, and checks what it draws.
import exec
import net
import settings
import tasks
import extra/tui

// Plays the program's output on `screen`, which is a terminal emulator, until that shows `text`.
fn wait_for(terminal: net.Conn, edit screen: tui.Pane, text: Str) {
  while not screen.frame(0).text().contains(text) {
    output = tasks.limit_waits(10s, () => terminal.next()) catch _ { none }
    _ = screen.push(output else panic("it didn't show {text}, but {screen.frame(0).text()}"))
  }
}

fn resize(terminal: net.Conn, edit screen: tui.Pane, columns: tui.Dimension, rows: tui.Dimension) {
  screen.resize(columns, rows)
  if Exec.resize(terminal, rows, columns) is not :done { panic("it can't be resized") }
}

fn main() {
  program = settings.program("PROGRAM") else panic("PROGRAM isn't set")
  options = exec.Start {
    input: :terminal,
    output: :terminal,
    rows: 24,
    columns: 80,
    input_permit: exec.any_input(),
  }

  :started(child) = exec.start("{program} 4294967295", options) else panic("it didn't start")
  terminal = Exec.stream(child, :input) else panic("it has no terminal")
  var screen = tui.Pane.new(80, 24, 0)
  wait_for(terminal, edit screen, "IT FIT THIS MORNING")
  terminal.add(" ".bytes)
  wait_for(terminal, edit screen, "72 squares left")
  terminal.add("\x1b[C".bytes)
  wait_for(terminal, edit screen, "71 squares left")

  // In a small window, a step isn't taken and q asks first.
  resize(terminal, edit screen, 40, 10)
  wait_for(terminal, edit screen, "Make the window 80 by 24.")
  terminal.add("\x1b[Cq".bytes)
  wait_for(terminal, edit screen, "Press q again to give up the walk.")
  resize(terminal, edit screen, 80, 24)
  wait_for(terminal, edit screen, "71 squares left")

  // A plan for all twelve things, with the two biggest wanted, has to show within a second.
  terminal.add("t+b+v".bytes)
  wait_for(terminal, edit screen, "Nothing to do.")
  asked = Clock.monotonic()
  terminal.add("e".bytes)
  wait_for(terminal, edit screen, "It would take 70 minutes.")
  if Clock.monotonic() - asked > 1s { panic("the preview took over a second") }
  terminal.add("\r".bytes)
  wait_for(terminal, edit screen, "It all goes in.")

  // Empty the pack and stuff it all back, and then wait out the rest of the walk.
  terminal.add("ex".bytes)
  wait_for(terminal, edit screen, "It fit this morning!")
  terminal.add("z".repeat(120).bytes)
  wait_for(terminal, edit screen, "Score on moor 4294967295")
  terminal.add("q".bytes)

  // Read to the end, since it can't end while the terminal's buffer is full.
  while tasks.limit_waits(10s, () => terminal.next()) is not none {}
  if not exec.wait_for_end(child) is :exited(0) { panic("it didn't end cleanly") }
}
