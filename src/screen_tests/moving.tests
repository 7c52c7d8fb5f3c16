// Moving through the form's lines, schedules, years and changes.
import ../app { App }
import ../fixtures { at, sample }
import ../generated { DrawnCase, DrawnCorrection }
import ../keyboard { down, left, right }
import ../lines { Line }
import ../model { model_shows }
import ./counter { Counter, panel_title }

test "the arrows move through lines and years, and stop at the ends" {
  var counter = Counter()
  _ = counter.press(left + down + right)
  expect counter.app.cursor() == at(2022, :interest)
  expect counter.press(right.repeat(9)).contains("Year to 31 March 2025")
}

test "she comes back to her line after a year that doesn't show it, and the notice has gone" {
  var counter = Counter()
  expect counter.press_at(2022, :rents, "18000\r14000\r")
    .contains("\nRental expenses is now 14,000.00.\n")
  expect counter.app.cursor() == at(2022, :rental_expenses)

  screen = counter.press(right)
  expect counter.app.notice == "" and not screen.contains("is now")
  expect panel_title(screen) == "Net income, 2023"
  expect panel_title(counter.press(left)) == "Rental expenses, 2022"
}

test "on a small screen, she can scroll to every line" {
  var counter = Counter()
  var screen = counter.press("a")
  for line in Line.all {
    figure = line.format(sample().filed.get(at(2021, line)))
    expect counter.app.cursor().line == line and screen.contains("{line.title} {figure} {figure}")
    screen = counter.press(down)
  }
}

test "Tab skips the schedules that aren't needed, unless they're all shown" {
  var counter = Counter()
  _ = counter.press("\t\t")
  expect counter.app.cursor().line == :net_income
  _ = counter.press("\t\t\t\t")
  expect counter.app.cursor().line == :salary
  expect counter.press("a\t\t").contains("Rental schedule not needed")
  expect counter.app.cursor().line == :rental_expenses
}

test "n visits every change in turn" {
  var counter = Counter()
  expect counter.press("n").contains("Nothing has changed.")
  _ = counter.press(down + "1000\r")
  changes = counter.app.amendment.changes()
  for place in changes[1..] + changes[..1] {
    _ = counter.press("n")
    expect counter.app.cursor() == place
  }
}

test "n visits just the changes that are on the form, in every year, and then starts again" (
  drawn: DrawnCase,
  corrections: List<DrawnCorrection>,
) {
  amended = drawn.amended(corrections)
  shown = amended.changes().filter(place => model_shows(amended, place))
  var app = App("Mere", amended)
  app.year = amended.year_count() - 1
  app.line = :balance
  for place in shown + shown {
    app.next_change()
    expect app.cursor() == place
  }
}
