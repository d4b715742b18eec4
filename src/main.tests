// The options, the keys as a terminal sends them, and the ways that the program ends. These tests
// run the real main on a fake terminal. Time is simulated, so waiting takes no time.
import sockets { FakeSignals }
import system { FakeDisk, FakeEnv, FakeLog, FakeStdin, FakeStdout }
import unix { FakeTerminal }

with Env = FakeEnv.new(),
  Fs, Disk, FileInfo, FileControl = FakeDisk.new(),
  Log = FakeLog.new(),
  Signals = FakeSignals.new(),
  Stdin = FakeStdin { input: [], stays_open: true },
  Stdout, Console = FakeStdout.new(),
  Terminal = FakeTerminal.new()

test "q and then y quits, and the terminal is put back" {
  // If a key were lost, the program would rightly keep running.
  run_as_written()
  Stdin.after(1s, " d")
  Stdin.after(2s, "q")
  Stdin.after(3s, "y")
  expect main() == 0 and Terminal.mode is :normal
  expect Stdout.out.contains("►") and Stdout.out.contains("Quit, and lose this night?")
}

test "q quits at once before the diner opens" {
  run_as_written()
  Stdin.after(1s, "q")
  expect main() == 0 and Terminal.mode is :normal
}

test "a slip on q doesn't end the program, and Ctrl-C still does at the question" {
  run_as_written()
  Stdin.after(1s, " ")
  Stdin.after(2s, each("q", "Q", "qqq", "\x1bq", "\x1bQ", "\x1bq\x1bq"))
  Stdin.after(5s, "\x03")
  expect main() == 130 and Terminal.mode is :normal
  expect Stdout.out.contains("Quit, and lose this night?")
}

test "Esc pauses even if another key comes right behind it" {
  run_as_written()
  Stdin.after(1s, " ")
  Stdin.after(2s, "\x1b{each("d", "s", "\x1b[C")}")
  Stdin.after(20s, "qy")
  expect main() == 0
  expect Stdout.out.contains("Paused") and not Stdout.out.contains("SILENCE!")
}

test "Alt with a letter pauses as Esc does, except for Alt-Shift-O" {
  run_as_written()
  letter = each("oABCDEFGHIJKLMNORSTUVWXYZ".char_list())  // P and Q would leave the pause.
  Stdin.after(1s, " ")
  Stdin.after(1100ms, "\x1b{letter}")
  Stdin.after(3s, "\x03")
  expect main() == 130 and Stdout.out.contains("Paused") == (letter != 'O')
}

test "F1, F2 and F4 aren't taken for P, Q and S" {
  run_as_written()
  Env.arguments = ["--night", "42"]
  Stdin.after(1s, " D")
  Stdin.after(1100ms, "\x1bOP\x1bOQ\x1bOS")
  Stdin.after(10s, "\x03")
  expect main() == 130

  // Nothing braked the arm, so it ran into the far bumper.
  expect Stdout.out.contains("CLANG!")
  expect not Stdout.out.contains("Paused") and not Stdout.out.contains("lose this night")
}

test "Ctrl-C isn't a success" {
  run_as_written()
  Stdin.after(1s, "\x03")
  expect main() == 130
}

test "the terminal is put back after SIGTERM" {
  run_as_written()  // If the signal were lost, the program would rightly keep running.
  Stdin.after(500ms, each("x", " q"))  // It's on the first screen, or at the question.
  Signals.after(1s, :term)
  _ = main()
  expect Terminal.mode is :normal and Signals.exit_signal == :term
}

test "it says so if there's no terminal" {
  Terminal.attached = false
  expect main() == 1 and Log.lines.any(line => line.contains("can't use the terminal"))
}

test "a night of nothing but braking ends in a tally of silence" {
  set_time_limit(120s)
  run_as_written()
  Env.arguments = ["--night", "4294967295"]
  Stdin.after(1s, " ")
  for press in 1..12 { Stdin.after(20s * press, "s") }
  Stdin.after(5m, "\r")
  Stdin.after(6m, "q")
  expect main() == 0
  expect Stdout.out.contains("CLOSING TIME, NIGHT 4294967295") and Stdout.out.contains("228.0s")
  expect Stdout.out.contains("Night 0")
}

test "a night's number has to be in range" {
  Env.arguments = ["--night", each("-1", "4294967296", "friday")]
  expect main() == 2 and Terminal.mode is :normal and Fs.changes_tried == 0
}

test "--week has to name a file" {
  Env.arguments = ["--week"]
  expect main() == 2 and Fs.changes_tried == 0
}
