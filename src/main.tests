// These tests run the real main on a fake terminal. Time is simulated, so waiting takes no time.
import sockets { FakeSignals }
import system { FakeDisk, FakeEnv, FakeLog, FakeStdin, FakeStdout }
import unix { FakeTerminal }
import ./fixtures { sample_json }

fn disk_with_case() -> FakeDisk {
  var disk = FakeDisk.new()
  disk.files["case.json"] = copy sample_json
  disk
}

with Env = FakeEnv { vars: Map(), arguments: ["case.json"] },
  Fs, Disk = disk_with_case(),
  Log = FakeLog.new(),
  Signals = FakeSignals.new(),
  Stdin = FakeStdin { input: [], stays_open: true },
  Stdout, Console = FakeStdout.new(),
  Terminal = FakeTerminal.new()

test "q quits, and the terminal is put back" {
  // If the q were lost, the program would rightly keep running.
  run_as_written()
  Stdin.after(2s, "q")
  expect main() == 0 and Terminal.mode is :normal
  expect Stdout.out.contains("Salary")
}

test "Ctrl-C isn't a success" {
  run_as_written()
  Stdin.after(1s, "\x03")
  expect main() == 130
}

test "the terminal is put back after SIGTERM" {
  run_as_written()  // If the signal were lost, the program would rightly keep running.
  Signals.after(1s, :term)
  _ = main()
  expect Terminal.mode is :normal and Signals.exit_signal == :term
}

test "it says so if there's no terminal" {
  Terminal.attached = false
  expect main() == 1 and Log.lines.any(line => line.contains("can't use the terminal"))
}

test "it says why a case can't be loaded" {
  run_as_written()
  Fs.files["case.json"] = sample_json.replace("-966.00", "0")
  expect main() == 1 and Log.lines.any(line => line.contains("in 2021, balance was filed as 0.00"))
  Fs.files.clear()
  expect main() == 1 and Log.lines.any(line => line.contains("no such file"))
}
