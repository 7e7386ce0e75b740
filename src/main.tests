// These tests run the real main on a fake terminal. Time is simulated, so waiting takes no time.
import sockets { FakeSignals }
import system { FakeEnv, FakeLog, FakeStdin, FakeStdout }
import unix { FakeTerminal }
import extra/tui
import ./legibility

with Env = FakeEnv.new(),
  Log = FakeLog.new(),
  Signals = FakeSignals.new(),
  Stdin = FakeStdin { input: [], stays_open: true },
  Stdout, Console = FakeStdout.new(),
  Terminal = FakeTerminal.new()

test "q twice quits, and the terminal is put back" {
  // If the q were lost, the program would rightly keep running.
  run_as_written()
  Stdin.after(1s, " ")
  Stdin.after(2s, "qq")
  expect main() == 0 and Terminal.mode is :normal
  expect Stdout.out.contains("Day 1 08:00")
}

test "the screen suits the colours that the terminal has" {
  run_as_written()
  Env.vars["TERM"] = "xterm"
  Stdin.after(1s, " b")
  Stdin.after(2s, "\x03")
  _ = main()
  var screen = tui.Pane.new(80, 24, 0)
  _ = screen.push(Stdout.out.cut_bytes("\x1b[?1049l").0)
  frame = screen.frame(0)
  expect frame.text().contains("▸b") and legibility.readable_text(frame, :ansi16) == frame.text()
}

test "Ctrl-C isn't a success" {
  run_as_written()
  Stdin.after(1s, "\x03")
  expect main() == 130
}

test "the terminal is put back after SIGTERM" {
  run_as_written()  // If the signal were lost, the program would rightly keep running.
  Signals.after(1s, :term)
  _ = main()
  expect Terminal.mode is :normal and Signals.exit_signal == :term
}

test "it says so if there's no terminal" {
  Terminal.attached = false
  expect main() == 1 and Log.lines.any(line => line.contains("can't use the terminal"))
}

test "a moor's number can't be over 4294967295" {
  Env.arguments = ["4294967296"]
  expect main() == 2
  expect Log.lines.any(line => line.contains("MOOR must be from 0 to 4294967295"))
}
