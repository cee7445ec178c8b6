// These tests run the real main on a fake terminal. Time is simulated, so waiting takes no time.
// HOME isn't set, so main has nowhere to save.
import sockets { FakeSignals }
import system { FakeDisk, FakeEnv, FakeLog, FakeStdin, FakeStdout }
import unix { FakeTerminal }
import ./testing/every_screen { Screen, win_and_leave }
import ./testing/typing { typed }

with Env = FakeEnv.new(),
  Fs, Disk, FileInfo, FileControl = FakeDisk.new(),
  Log = FakeLog.new(),
  Signals = FakeSignals.new(),
  Stdin = FakeStdin { input: [], stays_open: true },
  Stdout, Console = FakeStdout.new(),
  Terminal = FakeTerminal.new()

test "q quits, and the terminal is put back" {
  // If the q were lost, the program would rightly keep running.
  run_as_written()
  Stdin.after(1s, "\rq")
  Stdin.after(2s, "q")
  expect main() == 0 and Terminal.mode is :normal
  expect Stdout.out.contains("Soundcheck")
}

test "one q too many doesn't end a game that has a plan which isn't saved" {
  run_as_written()
  Stdin.after(1s, "\r1qq")
  Stdin.after(2s, "\x03")
  expect main() == 130
}

test "y quits when it's asked for, and the terminal is put back" {
  run_as_written()
  Stdin.after(1s, "\r1qqy")
  Stdin.after(2s, "\x03")
  expect main() == 0 and Terminal.mode is :normal
}

// Stays on a new game's set list, or leads to each screen with a plan to lose.
fn each_opening() -> Text {
  if each(true, false) { "" } else { typed("{win_and_leave}{each(Screen.all).keys}") }
}

test "Ctrl-C ends the game on every screen, and isn't a success" {
  run_as_written()
  Stdin.after(1s, "{each_opening()}\x03")
  expect main() == 130
}

test "the terminal is put back after SIGTERM, on every screen" {
  run_as_written()  // If the signal were lost, the program would rightly keep running.
  Stdin.after(500ms, each_opening())
  Signals.after(1s, :term)
  _ = main()
  expect Terminal.mode is :normal and Signals.exit_signal == :term
}

test "it says so if there's no terminal" {
  Terminal.attached = false
  expect main() == 1 and Log.lines.any(line => line.contains("can't use the terminal"))
}
