// These tests run the real main on a fake terminal. Time is simulated, so waiting takes no time.
import sockets { FakeSignals }
import system { FakeEnv, FakeLog, FakeStdin, FakeStdout }
import unix { FakeTerminal }
import extra/tui

with Env = FakeEnv.new(),
  Log = FakeLog.new(),
  Signals = FakeSignals.new(),
  Stdin = FakeStdin { input: [], stays_open: true },
  Stdout, Console = FakeStdout.new(),
  Terminal = FakeTerminal.new()

test "q quits, and the terminal is put back" {
  // If the q were lost, the program would rightly keep running.
  run_as_written()
  Stdin.after(1s, "\r\ri")
  Stdin.after(2s, "q")
  expect main() == 0 and Terminal.mode is :normal
  expect Stdout.out.contains("persimmons")
}

test "--class chooses the class" {
  run_as_written()
  Env.arguments = ["--class", "42"]
  Stdin.after(1s, "q")
  expect main() == 0 and Stdout.out.contains("Class 42")
}

// Runs the program, types these keys, and returns the last screen that it drew.
fn screen_after(keys: Str) -> Text {
  start = Stdout.out.size
  Stdin.after(1s, keys)
  Stdin.after(2s, "q")
  expect main() == 0

  leave_full_screen = "\x1b[?1049l"
  var pane = tui.Pane.new(80, 24, 0)
  _ = pane.push(Stdout.out[start..].cut_bytes(leave_full_screen).0)
  pane.frame(0).text()
}

test "the number that a random class shows deals the same notebooks again" {
  run_as_written()
  classroom = screen_after("\r\r")
  from_number = classroom.cut_text("Class ").1 else panic("the classroom has no number")
  Env.arguments = ["--class", from_number.cut(' ').0]
  expect screen_after("\r\r") == classroom
}

// A slow connection can deliver two keys together, which is also how a terminal sends Alt.
test "Escape and the key after it both count, even if they arrive together" {
  run_as_written()
  Env.arguments = ["--class", "42"]
  Stdin.after(1s, "\r\ri\ri\ri")  // Taro is third, and there's no room for his work.
  Stdin.after(2s, "\x1b" + each("s", "m"))
  Stdin.after(3s, "q")
  expect main() == 0 and Stdout.out.contains("Taro needs 4 panels")
  expect Stdout.out.contains("12 still to come")
}

test "a class number that's out of range is refused" {
  Env.arguments = ["--class", each("-1", "4294967296", "many")]
  expect main() == 2 and Terminal.mode is :normal
}

test "Ctrl-C isn't a success" {
  run_as_written()
  Stdin.after(1s, "\x03")
  expect main() == 130
}

test "the terminal is put back after SIGTERM" {
  run_as_written()  // If the signal were lost, the program would rightly keep running.
  Signals.after(1s, :term)
  _ = main()
  expect Terminal.mode is :normal and Signals.exit_signal == :term
}

test "it says so if there's no terminal" {
  Terminal.attached = false
  expect main() == 1 and Log.lines.any(line => line.contains("can't use the terminal"))
}
