// A Session runs the view with no terminal.
import ./fixtures { at, returns_of, sample }
import ./amendment { Amendment }

const down = "\x1b[B"
const right = "\x1b[C"
const left = "\x1b[D"

type Counter { app: App, session: ui.Session }

fn Counter.new(take amendment: Amendment = sample(), size: (Int, Int) = (80, 24)) -> Counter {
  Counter { app: App { taxpayer: "Mere", amendment }, session: ui.Session.new(size, theme) }
}

// Returns the text on the screen after these keys, with each run of spaces as one.
fn Counter.press(edit self, keys: Str) -> Text {
  @session.send_keys(keys)
  frame = @session.render((edit provider) => with ui.View = edit provider { show(edit @app) })
  frame.text().lines().map(line => line.words().list().join(" ")).join("\n")
}

test "the form opens on the first year's filed figures" {
  var counter = Counter()
  screen = counter.press("")
  expect screen.contains("Year to 31 March 2021") and screen.contains("No change to pay")
  expect screen.contains("Salary and wages 9,200.00 9,200.00")
}

test "the arrows move through lines and years, and stop at the ends" {
  var counter = Counter()
  _ = counter.press(left + down + right)
  expect counter.app.cursor() == at(2022, :interest)
  expect counter.press(right.repeat(9)).contains("Year to 31 March 2025")
}

test "Tab skips the schedules that aren't needed, unless they're all shown" {
  var counter = Counter()
  _ = counter.press("\t\t")
  expect counter.app.cursor().line == :net_income
  _ = counter.press("\t\t\t\t")
  expect counter.app.cursor().line == :salary
  expect counter.press("a\t\t").contains("Rental schedule not needed")
  expect counter.app.cursor().line == :rental_expenses
}

test "the strip marks each year that has changed" {
  var amended = sample(), counter = Counter()
  amended.correct(at(2021, :interest), 1_000)
  counter = Counter(amended)
  screen = counter.press("")
  expect screen.contains("2021* 2022* 2023 +175.00 2024 2025")
    and screen.contains("$175.00 more to pay")
  expect screen.contains("Interest received 0.00 1,000.00 +1,000.00")
}

test "the strip follows the chosen year through a long case" {
  var counter = Counter(Amendment(returns_of(List.filled(40, []))), (40, 24))
  expect counter.press(right.repeat(20)).contains("‹ 2038 2039 2040 2041 2042 2043 ›")
}

test "the largest figures are shown in full" {
  var counter = Counter(Amendment(returns_of(List.filled(20, [(:purchases, 99_999_999.99)]))))
  expect counter.press(right.repeat(19) + "\t\t\t\t").contains("1,999,999,999.80 1,999,999,999.80")
}
