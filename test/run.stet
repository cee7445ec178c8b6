// Types into the built program, PROGRAM, on a terminal of its own, and checks what it draws.
import exec
import net
import settings
import tasks
import extra/tui
import /src/testing/typing { down, end, typed }

// Plays the program's output on `screen`, which is a terminal emulator, until that shows `text`.
fn wait_for(terminal: net.Conn, edit screen: tui.Pane, text: Str) {
  while not screen.frame(0).text().contains(text) {
    output = tasks.limit_waits(10s, () => terminal.next()) catch _ { none }
    _ = screen.push(output else panic("it didn't show {text}, but {screen.frame(0).text()}"))
  }
}

fn start() -> exec.Child {
  program = settings.program("PROGRAM") else panic("PROGRAM isn't set")
  options = exec.Start {
    input: :terminal,
    output: :terminal,
    error: :terminal,
    rows: 24,
    columns: 80,
    settings: [exec.EnvVar { name: "HOME", value: "." }],  // A script starts in an empty folder.
    input_permit: exec.any_input(),
  }

  :started(child) = exec.start(program, options) else panic("it didn't start")
  child
}

fn expect_refusal() {
  child = start()
  terminal = Exec.stream(child, :input) else panic("it has no terminal")
  var screen = tui.Pane.new(80, 24, 0)
  wait_for(terminal, edit screen, ".looper-save: already in use")
  if not exec.wait_for_end(child) is :exited(1) { panic("a second game didn't end with status 1") }
}

fn win_and_be_killed() {
  child = start()
  terminal = Exec.stream(child, :input) else panic("it has no terminal")
  var screen = tui.Pane.new(80, 24, 0)
  wait_for(terminal, edit screen, "0 of 12 covered")

  // Win the last song, which is the largest. A v stands for the down arrow.
  keys = "vvvvvvvvvvv\rr1,2,3,rd,1,vr2,vm1,vrb,r1,2,s,r1,vm1,2,2,3,vu3,1,d,m2,vus,3"
  terminal.add(typed(keys).replace("v", down).bytes)
  wait_for(terminal, edit screen, "That's the song!")
  expect_refusal()
  terminal.add("x".bytes)
  wait_for(terminal, edit screen, "Bar 22 is missing Sax 3")
  if Exec.signal(child, :kill, false) is not :done { panic("it couldn't be killed") }
}

fn main() {
  win_and_be_killed()

  child = start()
  terminal = Exec.stream(child, :input) else panic("it has no terminal")
  var screen = tui.Pane.new(80, 24, 0)
  wait_for(terminal, edit screen, "1 of 12 covered")
  terminal.add("{end}\r".bytes)
  wait_for(terminal, edit screen, "Bar 22 is missing Sax 3")
  terminal.add("wy".bytes)
  wait_for(terminal, edit screen, "That's the song!")

  // Erase every bar, and take it all back.
  terminal.add(typed("x,").repeat(22).bytes)
  wait_for(terminal, edit screen, "Presses 0, best 11")
  terminal.add("z".repeat(22).bytes)
  wait_for(terminal, edit screen, "That's the song!")
  terminal.add("qq".bytes)

  // Read to the end, since it can't end while the terminal's buffer is full.
  while tasks.limit_waits(10s, () => terminal.next()) is not none {}
  if not exec.wait_for_end(child) is :exited(0) { panic("it didn't end cleanly") }
}
