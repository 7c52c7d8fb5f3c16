// The box in which she corrects an entry, and the notice that follows.
import ../fixtures { amendment_of, at, returns_of, sample }
import ../generated { Cents }
import ../keyboard { backspace, escape }
import ../lines { Line }
import ../model { model_text }
import ./counter { Counter, expect_title, has_all_of, panel_of }

test "the correction box has the filed figure and the current one" {
  var counter = Counter()
  expect counter.press("12\r\r").contains("Filed 9,200.00, now 12.00")
}

test "a correction can add to a figure, and have a reason" {
  var counter = Counter()
  expect counter.press("+800\tSecond job\r").contains("9,200.00 10,000.00 +800.00")
  expect counter.app.amendment.note(at(2021, :salary)) == "Second job"
}

test "a minus, a dollar sign and a point each open the box" {
  var counter = Counter()
  for (opener, rest, salary, outcome) in [
    ("-", "200\r", "9,000.00", "$35.00 less to pay"),
    ("$", "10,200\r", "10,200.00", "$175.00 more to pay"),
    (".", "5\r", "0.50", "$1,609.83 less to pay"),
  ] {
    expect counter.press(opener).contains("Figure {opener}")
    screen = counter.press(rest)
    expect screen.contains("Salary and wages 9,200.00 {salary} ")
    expect_title(screen, outcome)
  }
}

test "a reason survives a new figure, until she erases it" {
  var counter = Counter()
  expect panel_of(counter.press("")).contains("Type the right figure, or + and what was left off.")
  var screen = counter.press("+1000\tSecond job\r")
  expect panel_of(screen).contains("Reason Second job")
  expect panel_of(screen).contains("r restores the filed figure.")

  screen = counter.press("+1000\r")
  expect panel_of(screen).contains("Reason Second job")
  expect_title(screen, "$350.00 more to pay")

  screen = counter.press("\r\t" + backspace.repeat("Second job".size) + "\r")
  expect not panel_of(screen).contains("Reason")
  expect_title(screen, "$350.00 more to pay")
  expect counter.press("w").contains("Because It was corrected │")
}

test "a figure that's refused can be mended or canceled" {
  var counter = Counter()
  expect counter.press("12q\r").contains("Type an amount") and not counter.session.has_quit()
  expect counter.press(backspace + "\r").contains("Salary and wages is now 12.00.")
  _ = counter.press("5" + escape)
  expect counter.app.mode is :browsing
    and counter.app.amendment.revised.get(at(2021, :salary)) == 12
}

test "a calculated line can't be typed over" {
  var counter = Counter()
  expect counter.press("\t\t" + each("5", "\r", "r")).contains("Net income is calculated")
  expect counter.app.mode is :browsing and counter.app.amendment == sample()
}

test "a correction's notice is shown whole, with her line, however many years it reaches" (
  year_count: u8,
  entries: List<(u8, Cents)>,
) {
  var counter =
    Counter(amendment_of(returns_of(List.filled(Int(year_count) + 1, [(:donations, 30)]))))
  amounts = Line.all.filter(line => line.kind is :amount)
  _ = counter.press("a")
  for (choice, cents) in entries.first_items(4) {
    counter.app.line = amounts[Int(choice) % amounts.size]
    screen = counter.press("{model_text(cents)}\r")
    expect has_all_of(screen, counter.app.notice)
    expect screen.contains("▸ {counter.app.cursor().line.title}")
  }
}
