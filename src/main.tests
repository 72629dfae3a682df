// These tests run the real main on a fake terminal. Time is simulated, so waiting takes no time.
import sockets { FakeSignals }
import system { FakeEnv, FakeLog, FakeStdin, FakeStdout }
import unix { FakeTerminal }

with Env = FakeEnv.new(),
  Log = FakeLog.new(),
  Signals = FakeSignals.new(),
  Stdin = FakeStdin { input: [], stays_open: true },
  Stdout, Console = FakeStdout.new(),
  Terminal = FakeTerminal.new()

test "space and q quit a game, and the terminal is put back" {
  // If the q were lost, the program would rightly keep running.
  run_as_written()
  Stdin.after(1s, "1")
  Stdin.after(2s, " q")
  expect main() == 0 and Terminal.mode is :normal
  expect Stdout.out.contains("the river's flow")
}

test "Ctrl-C isn't a success" {
  run_as_written()
  Stdin.after(1s, "\x03")
  expect main() == 130
}

test "Ctrl-C quits a game that q doesn't"
    with Env = FakeEnv { vars: Map(), arguments: ["--valley", "1"] } {
  set_time_limit(120s)
  run_as_written()
  Stdin.after(1s, each("1", "1q", "1qqQ", "1q "))
  Stdin.after(2s, "\x03")
  expect main() == 130 and Terminal.mode is :normal
}

test "an F2 whose bytes arrive 100 ms apart doesn't quit the menu" {
  run_as_written()
  (first, rest) = each(("\x1b", "OQ"), ("\x1bO", "Q"))
  Stdin.after(1s, first)
  Stdin.after(1100ms, rest)
  Stdin.after(2s, "\x03")
  expect main() == 130
}

test "the terminal is put back after SIGTERM" {
  run_as_written()  // If the signal were lost, the program would rightly keep running.
  Signals.after(1s, :term)
  _ = main()
  expect Terminal.mode is :normal and Signals.exit_signal == :term
}

test "it says so if there's no terminal" {
  Terminal.attached = false
  expect main() == 1 and Log.lines.any(line => line.contains("can't use the terminal"))
}

test "--valley chooses the valley"
    with Env = FakeEnv { vars: Map(), arguments: ["--valley", "42"] } {
  run_as_written()
  Stdin.after(1s, "2")
  Stdin.after(2s, " q")
  expect main() == 0 and Stdout.out.contains("valley 42")
}

test "a valley has to be a number"
    with Env = FakeEnv { vars: Map(), arguments: ["--valley", "-1"] } {
  run_as_written()
  expect main() == 2
}
