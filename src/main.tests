// These tests run the real main on a fake terminal. Time is simulated, so waiting takes no time.
import clock { FakeClock }
import file_details
import sockets { FakeSignals }
import system { FakeDisk, FakeEnv, FakeLog, FakeStdin, FakeStdout }
import unix { FakeTerminal }
import extra/tui
import ./fixtures { at, interest_sample_json, sample, sample_json, squeeze }
import ./keyboard {
  back, ctrl_c, down, escape, left, no, quit, restore, restore_all, right, save_and_go_back, up,
  yes,
}
import ./statement

fn disk_with_case() -> FakeDisk {
  var disk = FakeDisk.new()
  disk.files["case.json"] = copy sample_json
  disk
}

with Env = FakeEnv { vars: Map(), arguments: ["case.json"] },
  Fs, Disk, FileInfo, FileControl = disk_with_case(),
  Log = FakeLog.new(),
  Signals = FakeSignals.new(),
  Stdin = FakeStdin { input: [], stays_open: true },
  Stdout, Console = FakeStdout.new(),
  Terminal = FakeTerminal.new()

// Only the cells that change are sent, so the output has to be played on a terminal to be read.
fn was_on_screen(text: Str) -> Bool {
  var terminal_screen = tui.Pane.new(80, 24, 0)
  for chunk in Stdout.out.chunks(16) {
    _ = terminal_screen.push(chunk)
    if terminal_screen.frame(0).text().contains(text) { return true }
  }

  false
}

const leave_full_screen = "\x1b[?1049l"

// Returns what was on the screen when she quit, with each run of spaces as one.
fn last_screen() -> Text {
  (drawn, _) = Stdout.out.cut_bytes(leave_full_screen)
  var terminal_screen = tui.Pane.new(80, 24, 0)
  _ = terminal_screen.push(drawn)
  squeeze(terminal_screen.frame(0).text())
}

test "q quits, and the terminal is put back" {
  // If the q were lost, the program would rightly keep running.
  run_as_written()
  Stdin.after(2s, quit)
  expect main() == 0 and Terminal.mode is :normal
  expect Stdout.out.contains("Salary")
}

test "Ctrl-C isn't a success" {
  run_as_written()
  Stdin.after(1s, ctrl_c)
  expect main() == 130
}

const set_2023_salary = right + right + "1000\r"

test "Ctrl-C asks before it loses her work, and n lets her go on typing" {
  run_as_written()
  Stdin.after(1s, set_2023_salary + down + "25" + ctrl_c)
  Stdin.after(2s, no + "\r")
  Stdin.after(3s, "s" + ctrl_c)
  Stdin.after(4s, each(yes, ctrl_c))
  start = Clock.monotonic()
  expect main() == 130 and Clock.monotonic() - start >= 4s and Terminal.mode is :normal
  expect was_on_screen("Quit without saving?") and was_on_screen("Interest received is now 25.00.")
  expect Fs.files.keys() == ["case.json"]
}

test "Ctrl-C quits at once if the statement is saved" {
  run_as_written()
  Stdin.after(1s, set_2023_salary + "s\r" + ctrl_c)
  expect main() == 130 and io.exists("statements/amendment-1.txt")
}

test "the exit code is 130 if Ctrl-C opened the question or answered it" {
  run_as_written()
  (keys, code) = each(
    (quit + yes, 0),
    (quit + ctrl_c, 130),
    (ctrl_c + yes, 130),
    (ctrl_c + ctrl_c, 130),
    (ctrl_c + "\r" + yes, 130),
    (ctrl_c + "qy" + quit + yes, 0),  // The first q answers no, so its y is too late.
    (ctrl_c + no + quit + yes, 0),
    (quit + no + ctrl_c + yes, 130),
    (ctrl_c + no + save_and_go_back + quit, 0),
  )
  Stdin.after(1s, set_2023_salary + keys)
  expect main() == code
}

test "a signal doesn't wait for an answer" {
  run_as_written()
  Stdin.after(1s, set_2023_salary + each("", quit, ctrl_c))
  Signals.after(2s, :int)
  _ = main()
  expect Terminal.mode is :normal and Signals.exit_signal == :int
}

test "no single key quits with unsaved corrections, on the form, a page or a box" {
  set_time_limit(120s)
  run_as_written()
  Stdin.after(1s, "1\r" + each("", "2", "2\tL", "d2", "r", "R", "w", "s", "?"))
  Stdin.after(2s, "{Char(u8(each(0..128)))}")
  Signals.after(3s, :term)
  _ = main()
  expect Signals.exit_signal == :term
}

test "the terminal is put back after SIGTERM" {
  run_as_written()  // If the signal were lost, the program would rightly keep running.
  Signals.after(1s, :term)
  _ = main()
  expect Terminal.mode is :normal and Signals.exit_signal == :term
}

test "it says so if there's no terminal" {
  Terminal.attached = false
  expect main() == 1 and Log.lines.any(line => line.contains("can't use the terminal"))
}

test "it says why a case can't be loaded" {
  run_as_written()
  Fs.files["case.json"] = sample_json.replace("-966.00", "0")
  expect main() == 1 and Log.lines.any(line => line.contains("in 2021, balance was filed as 0.00"))
  Fs.files.clear()
  expect main() == 1 and Log.lines.any(line => line.contains("no such file"))
}

test "each statement is saved in a new file, and the case is left alone" {
  run_as_written()
  Stdin.after(1s, "+1000\r" + save_and_go_back + "+1000\rs\r")
  Stdin.after(2s, back + quit)
  expect main() == 0 and was_on_screen("Saved as statements/amendment-2.txt")
  expect io.read_text("statements/amendment-1.txt").contains("$175.00 more to pay")
  expect io.read_text("statements/amendment-2.txt").contains("$350.00 more to pay")
  expect Fs.files["case.json"] == sample_json
}

test "each save takes the first number that's free" {
  run_as_written()
  io.make_folders("statements")
  for number in [1, 3] { io.save("statements/amendment-{number}.txt", "earlier") }
  Stdin.after(1s, "s\r")
  Stdin.after(2s, "\r")
  Signals.after(3s, :term)  // A key would clear the last notice.
  _ = main()
  expect was_on_screen("Saved as statements/amendment-2.txt")
  expect last_screen().contains("Saved as statements/amendment-4.txt")
  expect io.list_names("statements").size == 4
  for number in [1, 3] {
    expect io.read_text("statements/amendment-{number}.txt") == "earlier"
  }
}

test "she's asked before she quits with a saved statement that's no longer true" {
  run_as_written()
  Stdin.after(
    1s,
    "+1000\r" + save_and_go_back + each(restore, restore_all, "9200\r") + each(quit, ctrl_c),
  )
  Stdin.after(2s, no + save_and_go_back + quit)
  code = main()
  expect was_on_screen("Quit without saving?")
  expect was_on_screen("The last saved statement is out of date.") and code == 0
  expect io.read_text("statements/amendment-1.txt").contains("$175.00 more to pay")
  expect io.read_text("statements/amendment-2.txt").contains("No change to pay")
}

test "a case survives even if it has a statement's name, in the statements' folder" {
  run_as_written()
  io.make_folders("work")
  io.save("work/amendment-1.txt", sample_json)
  Env.arguments = ["work/amendment-1.txt", "--out", "work"]
  Stdin.after(1s, save_and_go_back + quit)
  expect main() == 0 and io.exists("work/amendment-2.txt")
  expect Fs.files["work/amendment-1.txt"] == sample_json
}

fn mode_of(path: Path) -> Int? {
  file_details.metadata(path, false).map(details => details.mode & 0o7777)
}

test "a statement in a shared folder is private, and the folder and earlier ones are left alone" {
  run_as_written()
  Fs.default_umask = 0o022
  io.make_folders("shared")
  file_details.chmod("shared", 0o775)
  io.save("shared/amendment-1.txt", "earlier")
  Env.arguments = ["case.json", "--out", "shared"]
  Stdin.after(1s, save_and_go_back + quit)
  expect main() == 0 and mode_of("shared") == 0o775
  expect mode_of("shared/amendment-1.txt") == 0o644
  expect io.read_text("shared/amendment-1.txt") == "earlier"
  expect mode_of("shared/amendment-2.txt") == 0o600
}

test "a save that fails is reported, and the corrections still count as unsaved" {
  run_as_written()
  Fs.free_bytes = 0
  Stdin.after(1s, "1\rs\r")
  Stdin.after(2s, back + quit)
  Stdin.after(3s, yes)
  expect main() == 0 and not io.exists("statements/amendment-1.txt")
  expect was_on_screen("Not saved") and was_on_screen("Quit without saving?")
}

test "with a long folder, she's still told the statement's name, or why it wasn't saved" {
  run_as_written()
  Env.arguments = [
    "case.json", "--out", "inland-revenue/counter-3/amendment-statements/2027/january",
  ]
  has_room = each(true, false)
  if not has_room { Fs.free_bytes = 0 }
  Stdin.after(1s, "s\r")
  Stdin.after(2s, back + quit)
  expect main() == 0 and was_on_screen(if has_room { "amendment-1.txt" } else { "is full" })
}

const enter_rent = right + down.repeat(3) + "18000\r14000\r"

test "the README's example saves the whole statement for what she typed" {
  run_as_written()
  Env.arguments = ["case.json", "--date", "2026-06-30"]
  Stdin.after(1s, enter_rent + save_and_go_back + quit)
  expect main() == 0

  var amended = sample()
  amended.correct(at(2022, :rents), 18_000)
  amended.correct(at(2022, :rental_expenses), 14_000)
  saved = io.read_text("statements/amendment-1.txt")
  expect saved == statement.write("Mere Tūhoro (made up)", amended)
  expect saved.contains("$700.00 more to pay")
}

test "the README's example with interest runs as it's shown" {
  run_as_written()
  Fs.files["case.json"] = copy interest_sample_json
  Env.arguments = ["case.json", "--date", "2026-06-30"]
  Stdin.after(1s, enter_rent)
  Stdin.after(2s, up.repeat(10) + "p")
  Stdin.after(3s, "s\r" + escape)
  Stdin.after(4s, quit)
  expect main() == 0 and was_on_screen("$874.67 more to pay")
  expect last_screen().contains("$1,014.67 more to pay")
  expect io.read_text("statements/amendment-1.txt").ends_with("→ 140.00\n")
}

test "with rates, the saved statement has the interest and the penalty as at --date" {
  run_as_written()
  Fs.files["case.json"] = copy interest_sample_json
  Env.arguments = ["case.json", "--date", "2026-06-30"]
  Stdin.after(1s, enter_rent + left + "np" + save_and_go_back + quit)
  expect main() == 0
  saved = io.read_text("statements/amendment-1.txt")
  expect saved.contains("as at 2026-06-30") and saved.contains("$1,014.67 more to pay")
  expect saved.contains("Rents received, 2022: 0.00 → 18,000.00 (+18,000.00), careless")
}

test "an unlikely --date has a warning from the start, but only in a case with rates" {
  run_as_written()
  has_rates = each(true, false)
  if has_rates { Fs.files["case.json"] = copy interest_sample_json }
  Env.arguments = ["case.json", "--date", "2062-06-30"]
  Stdin.after(1s, quit)
  expect main() == 0 and was_on_screen("(check this date)") == has_rates
}

test "a case whose rates are wrong exits with 1" {
  run_as_written()
  Fs.files["case.json"] = interest_sample_json.replace("2024-02-07", "2023-03-31")
  expect main() == 1 and Log.lines.any(line => line.contains("in 2023, due is 2023-03-31"))
}

test "after a save or any other action, r still brings back the figure that was filed" {
  run_as_written()
  action = each(
    save_and_go_back,
    "s" + back,
    "w" + back,
    "a",
    "d2027-01-01\r",
    "?" + back,
    "r" + no,
    "R" + no,
    quit + no,
    ctrl_c + no,
    "\r\tLate\r",
  )
  Stdin.after(1s, set_2023_salary + action + restore)

  // A statement that she saved is now out of date, so q asks.
  Stdin.after(2s, if action == save_and_go_back { quit + yes } else { quit })
  expect main() == 0
  expect last_screen().contains("No change to pay")
  expect last_screen().contains("Salary and wages 0.00 0.00")
}

test "a wrong command line exits with 2" {
  run_as_written()
  Env.arguments = []
  expect main() == 2
}

test "a date that isn't real, or isn't written YYYY-MM-DD, is a wrong command line" {
  run_as_written()
  date = each("30/06/2026", "2025-02-29", "2026-6-30", "20260630", "2026-06-30T00:00:00Z", "")
  Env.arguments = ["case.json", "--date", date]
  expect main() == 2
}

// The clock says 2027-03-01, at 09:00 UTC.
test "without --date, the statement is as at today's local date" with Clock = FakeClock.new() {
  run_as_written()
  (time_zone, date) = each(("UTC", "2027-03-01"), ("HST10", "2027-02-28"))
  Env.vars["TZ"] = time_zone
  Stdin.after(1s, save_and_go_back + quit)
  expect main() == 0
  expect io.read_text("statements/amendment-1.txt").contains("(made up)\nas at {date}\n\n")
}

test "an unknown time zone is refused, unless the date is given" {
  run_as_written()
  Env.vars["TZ"] = "Pacific/Atlantis"
  expect main() == 1 and Log.lines.any(line => line.contains("give --date"))
  Env.arguments = ["case.json", "--date", "2026-06-30"]
  Stdin.after(1s, quit)
  expect main() == 0
}
