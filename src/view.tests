import ./fixtures { Cents, amendment_of, at, interest_sample, returns_of, sample }
import ./charges
import ./keyboard { backspace, down, escape, left, right }
import ./lines { Line }
import ./model { DrawnCase, DrawnCorrection, model_shows, model_text }
import ./screen_tests/counter { Counter, expect_title, has_all_of, panel_of, panel_title }

test "the form opens on the first year's filed figures" {
  var counter = Counter()
  screen = counter.press("")
  expect screen.contains("Year to 31 March 2021") and screen.contains("No change to pay")
  expect screen.contains("Salary and wages 9,200.00 9,200.00")
}

test "the arrows move through lines and years, and stop at the ends" {
  var counter = Counter()
  _ = counter.press(left + down + right)
  expect counter.app.cursor() == at(2022, :interest)
  expect counter.press(right.repeat(9)).contains("Year to 31 March 2025")
}

test "she comes back to her line after a year that doesn't show it, and the notice has gone" {
  var counter = Counter()
  expect counter.press_at(2022, :rents, "18000\r14000\r")
    .contains("\nRental expenses is now 14,000.00.\n")
  expect counter.app.cursor() == at(2022, :rental_expenses)

  screen = counter.press(right)
  expect counter.app.notice == "" and not screen.contains("is now")
  expect panel_title(screen) == "Net income, 2023"
  expect panel_title(counter.press(left)) == "Rental expenses, 2022"
}

test "Tab skips the schedules that aren't needed, unless they're all shown" {
  var counter = Counter()
  _ = counter.press("\t\t")
  expect counter.app.cursor().line == :net_income
  _ = counter.press("\t\t\t\t")
  expect counter.app.cursor().line == :salary
  expect counter.press("a\t\t").contains("Rental schedule not needed")
  expect counter.app.cursor().line == :rental_expenses
}

test "the strip marks each year that has changed" {
  var counter = Counter()
  screen = counter.press(down + "1000\r")
  expect screen.contains("2021* 2022* 2023 +175.00 2024 2025")
    and screen.contains("$175.00 more to pay")
  expect screen.contains("Interest received 0.00 1,000.00 +1,000.00")
}

test "the strip follows the chosen year through a long case" {
  var counter = Counter(amendment_of(returns_of(List.filled(40, []))), (40, 24))
  expect counter.press(right.repeat(20)).contains("‹ 2038 2039 2040 2041 2042 2043 ›")
}

test "the largest figures are shown in full" {
  var counter = Counter(amendment_of(returns_of(List.filled(20, [(:purchases, 99_999_999.99)]))))
  expect counter.press(right.repeat(19) + "\t\t\t\t").contains("1,999,999,999.80 1,999,999,999.80")
}

test "a correction can add to a figure, and have a reason" {
  var counter = Counter()
  expect counter.press("+800\tSecond job\r").contains("9,200.00 10,000.00 +800.00")
  expect counter.app.amendment.note(at(2021, :salary)) == "Second job"
}

test "a minus, a dollar sign and a point each open the box" {
  var counter = Counter()
  for (opener, rest, salary, outcome) in [
    ("-", "200\r", "9,000.00", "$35.00 less to pay"),
    ("$", "10,200\r", "10,200.00", "$175.00 more to pay"),
    (".", "5\r", "0.50", "$1,609.83 less to pay"),
  ] {
    expect counter.press(opener).contains("Figure {opener}")
    screen = counter.press(rest)
    expect screen.contains("Salary and wages 9,200.00 {salary} ")
    expect_title(screen, outcome)
  }
}

test "a reason survives a new figure, until she erases it" {
  var counter = Counter()
  expect panel_of(counter.press("")).contains("Type the right figure, or + and what was left off.")
  var screen = counter.press("+1000\tSecond job\r")
  expect panel_of(screen).contains("Reason Second job")
  expect panel_of(screen).contains("r restores the filed figure.")

  screen = counter.press("+1000\r")
  expect panel_of(screen).contains("Reason Second job")
  expect_title(screen, "$350.00 more to pay")

  screen = counter.press("\r\t" + backspace.repeat("Second job".size) + "\r")
  expect not panel_of(screen).contains("Reason")
  expect_title(screen, "$350.00 more to pay")
  expect counter.press("w").contains("Because It was corrected │")
}

test "a figure that's refused can be mended or canceled" {
  var counter = Counter()
  expect counter.press("12q\r").contains("Type an amount") and not counter.session.has_quit()
  expect counter.press(backspace + "\r").contains("Salary and wages is now 12.00.")
  _ = counter.press("5" + escape)
  expect counter.app.mode is :browsing
    and counter.app.amendment.revised.get(at(2021, :salary)) == 12
}

test "a calculated line can't be typed over" {
  var counter = Counter()
  expect counter.press("\t\t" + each("5", "\r", "r")).contains("Net income is calculated")
  expect counter.app.mode is :browsing and counter.app.amendment == sample()
}

test "n visits every change in turn" {
  var counter = Counter()
  expect counter.press("n").contains("Nothing has changed.")
  _ = counter.press(down + "1000\r")
  changes = counter.app.amendment.changes()
  for place in changes[1..] + changes[..1] {
    _ = counter.press("n")
    expect counter.app.cursor() == place
  }
}

test "no keys, on any screen, crash the form or change what was filed" (
  choices: List<u8>,
  columns: u8,
  rows: u8,
  has_rates: Bool,
) {
  start = if has_rates { interest_sample() } else { sample() }
  var counter = Counter(start, (columns, rows % 50))
  _ = counter.press("")
  for choice in choices.first_items(40) {
    events = counter.session.active_events()

    // A text input's own events never include a digit.
    if choice >= 230 {
      counter.session.send_keys("{choice}\r")
    } else {
      counter.session.send_event(events[choice % events.size])
    }

    _ = counter.press("")
  }

  expect counter.app.amendment.filed == start.filed
}

test "on a small screen, she can scroll to every line" {
  var counter = Counter()
  var screen = counter.press("a")
  for line in Line.all {
    figure = line.format(sample().filed.get(at(2021, line)))
    expect counter.app.cursor().line == line and screen.contains("{line.title} {figure} {figure}")
    screen = counter.press(down)
  }
}

test "the title bar has the total over all the years, however long the name" (
  drawn: DrawnCase,
  corrections: List<DrawnCorrection>,
) {
  amended = drawn.amended(corrections)
  var counter = Counter(amended)
  counter.app = App("Mere ".repeat(30), amended)
  for keys in ["", right, "s"] {
    expect counter.press(keys).lines()[0].ends_with(" {charges.totals(amended).outcome()}")
  }
}

test "n visits just the changes that are on the form, in every year, and then starts again" (
  drawn: DrawnCase,
  corrections: List<DrawnCorrection>,
) {
  amended = drawn.amended(corrections)
  shown = amended.changes().filter(place => model_shows(amended, place))
  var app = App("Mere", amended)
  app.year = amended.year_count() - 1
  app.line = :balance
  for place in shown + shown {
    app.next_change()
    expect app.cursor() == place
  }
}

test "the correction box has the filed figure and the current one" {
  var counter = Counter()
  expect counter.press("12\r\r").contains("Filed 9,200.00, now 12.00")
}

// The rest of this file checks that nothing is lost on a standard terminal, of 80 by 24.

test "a correction's notice is shown whole, with her line, however many years it reaches" (
  year_count: u8,
  entries: List<(u8, Cents)>,
) {
  var counter =
    Counter(amendment_of(returns_of(List.filled(Int(year_count) + 1, [(:donations, 30)]))))
  amounts = Line.all.filter(line => line.kind is :amount)
  _ = counter.press("a")
  for (choice, cents) in entries.first_items(4) {
    counter.app.line = amounts[Int(choice) % amounts.size]
    screen = counter.press("{model_text(cents)}\r")
    expect has_all_of(screen, counter.app.notice)
    expect screen.contains("▸ {counter.app.cursor().line.title}")
  }
}
