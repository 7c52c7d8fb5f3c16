import ./fixtures { Cents, amendment_of, at, day, interest_sample, returns_of, sample, squeeze }
import ./amendment { Amendment }
import ./charges
import ./keyboard { back, backspace, down, end, escape, left, page_down, quit, right }
import ./lines { Line }
import ./model { DrawnAmendment, DrawnCase, DrawnCorrection, model_shows, model_text }
import ./money { Money }
import ./reasons
import ./returns { Place, Returns }
import ./screen_tests/counter {
  Counter, expect_title, has_all_of, panel_of, panel_title, quit_question,
}
import ./statement
import ./wording

test "the form opens on the first year's filed figures" {
  var counter = Counter()
  screen = counter.press("")
  expect screen.contains("Year to 31 March 2021") and screen.contains("No change to pay")
  expect screen.contains("Salary and wages 9,200.00 9,200.00")
}

test "the arrows move through lines and years, and stop at the ends" {
  var counter = Counter()
  _ = counter.press(left + down + right)
  expect counter.app.cursor() == at(2022, :interest)
  expect counter.press(right.repeat(9)).contains("Year to 31 March 2025")
}

test "she comes back to her line after a year that doesn't show it, and the notice has gone" {
  var counter = Counter()
  expect counter.press_at(2022, :rents, "18000\r14000\r")
    .contains("\nRental expenses is now 14,000.00.\n")
  expect counter.app.cursor() == at(2022, :rental_expenses)

  screen = counter.press(right)
  expect counter.app.notice == "" and not screen.contains("is now")
  expect panel_title(screen) == "Net income, 2023"
  expect panel_title(counter.press(left)) == "Rental expenses, 2022"
}

test "Tab skips the schedules that aren't needed, unless they're all shown" {
  var counter = Counter()
  _ = counter.press("\t\t")
  expect counter.app.cursor().line == :net_income
  _ = counter.press("\t\t\t\t")
  expect counter.app.cursor().line == :salary
  expect counter.press("a\t\t").contains("Rental schedule not needed")
  expect counter.app.cursor().line == :rental_expenses
}

test "the strip marks each year that has changed" {
  var counter = Counter()
  screen = counter.press(down + "1000\r")
  expect screen.contains("2021* 2022* 2023 +175.00 2024 2025")
    and screen.contains("$175.00 more to pay")
  expect screen.contains("Interest received 0.00 1,000.00 +1,000.00")
}

test "the strip follows the chosen year through a long case" {
  var counter = Counter(amendment_of(returns_of(List.filled(40, []))), (40, 24))
  expect counter.press(right.repeat(20)).contains("‹ 2038 2039 2040 2041 2042 2043 ›")
}

test "the largest figures are shown in full" {
  var counter = Counter(amendment_of(returns_of(List.filled(20, [(:purchases, 99_999_999.99)]))))
  expect counter.press(right.repeat(19) + "\t\t\t\t").contains("1,999,999,999.80 1,999,999,999.80")
}

test "a correction can add to a figure, and have a reason" {
  var counter = Counter()
  expect counter.press("+800\tSecond job\r").contains("9,200.00 10,000.00 +800.00")
  expect counter.app.amendment.note(at(2021, :salary)) == "Second job"
}

test "a minus, a dollar sign and a point each open the box" {
  var counter = Counter()
  for (opener, rest, salary, outcome) in [
    ("-", "200\r", "9,000.00", "$35.00 less to pay"),
    ("$", "10,200\r", "10,200.00", "$175.00 more to pay"),
    (".", "5\r", "0.50", "$1,609.83 less to pay"),
  ] {
    expect counter.press(opener).contains("Figure {opener}")
    screen = counter.press(rest)
    expect screen.contains("Salary and wages 9,200.00 {salary} ")
    expect_title(screen, outcome)
  }
}

test "a reason survives a new figure, until she erases it" {
  var counter = Counter()
  expect panel_of(counter.press("")).contains("Type the right figure, or + and what was left off.")
  var screen = counter.press("+1000\tSecond job\r")
  expect panel_of(screen).contains("Reason Second job")
  expect panel_of(screen).contains("r restores the filed figure.")

  screen = counter.press("+1000\r")
  expect panel_of(screen).contains("Reason Second job")
  expect_title(screen, "$350.00 more to pay")

  screen = counter.press("\r\t" + backspace.repeat("Second job".size) + "\r")
  expect not panel_of(screen).contains("Reason")
  expect_title(screen, "$350.00 more to pay")
  expect counter.press("w").contains("Because It was corrected │")
}

test "a figure that's refused can be mended or canceled" {
  var counter = Counter()
  expect counter.press("12q\r").contains("Type an amount") and not counter.session.has_quit()
  expect counter.press(backspace + "\r").contains("Salary and wages is now 12.00.")
  _ = counter.press("5" + escape)
  expect counter.app.mode is :browsing
    and counter.app.amendment.revised.get(at(2021, :salary)) == 12
}

test "a calculated line can't be typed over" {
  var counter = Counter()
  expect counter.press("\t\t" + each("5", "\r", "r")).contains("Net income is calculated")
  expect counter.app.mode is :browsing and counter.app.amendment == sample()
}

test "n visits every change in turn" {
  var counter = Counter()
  expect counter.press("n").contains("Nothing has changed.")
  _ = counter.press(down + "1000\r")
  changes = counter.app.amendment.changes()
  for place in changes[1..] + changes[..1] {
    _ = counter.press("n")
    expect counter.app.cursor() == place
  }
}

test "the selected line is explained, beside the form or below it" {
  var counter = Counter(size: each((80, 24), (150, 40)))
  screen = counter.press(down + "1000\r" + right + right + "\t\t\t\t" + down)
  expect screen.contains("Income tax, 2023") and screen.contains("17.5% × 23,472.00 → 5,577.60")
  expect screen.contains("Because Taxable income rose by 1,000.00")
  expect screen.contains("From Interest received, 2021")
}

test "an entry that the year's rules don't use feeds nothing" {
  var years = copy sample().filed.years
  years[0].rules.family_credit = none
  var counter = Counter(amendment_of(Returns(0, 0, years)))
  screen = counter.press_at(2021, :children, "1\r")
  expect panel_of(screen).contains("Feeds Nothing, under the 2021 rules")
  expect screen.lines()[1] == "2021* 2022 2023 2024 2025"
  expect_title(screen, "No change to pay")
}

test "w shows a line's whole chain, and Esc goes back to that line" {
  var counter = Counter()
  expect counter.press("w").contains("Salary and wages hasn't changed.")
  screen = counter.press(down + "1000\r" + right + right + end + "w")
  expect screen.contains("Why it changed: Balance to pay, 2023")
  expect screen.contains("[1] Interest received: 0.00 → 1,000.00")
  expect counter.press(end).contains("Balance to pay: 1,009.60 → 1,184.60 (+175.00)")
  expect counter.press(escape).contains("Balance to pay 1,009.60 1,184.60 +175.00")
}

test "the panel and w leave out a correction that had no effect on the line" {
  var counter = Counter()
  var screen = counter.press(right + right + "5000\r" + down.repeat(6) + "500\r")
  expect screen.contains("$1,101.00 more to pay")
  counter.app.line = :donations_allowed
  expect counter.press("").contains("Because Donations rose by 240.00 │\n│From Donations, 2023 │")

  screen = counter.press("w")
  expect screen.contains("[1] Donations:") and screen.contains("[2] Donations allowed:")
  expect screen.count("Because") == 2
}

test "a loss that's used up is explained by what was brought in, and not by the year's income" {
  var counter = Counter()
  expect counter.press("10200\r" + right + right + "1000\r").contains("$480.00 more to pay")
  counter.app.line = :loss_used
  screen = counter.press("")
  expect screen.contains("Loss used 9,176.95 8,176.95")
  expect screen.contains(
    "Because Loss brought in fell by 1,000.00 │\n│From Salary and wages, 2021 │"
  )

  counter.app.line = :taxable_income
  expect counter.press("")
    .contains("Because Net income rose by 1,000.00; Loss used fell by 1,000.00 │")
}

test "s shows the statement, and ? the keys" {
  var counter = Counter()
  expect counter.press("+1\rs").contains("[1] Salary and wages, 2021: 9,200.00 → 9,201.00")
  expect counter.press(back + "?").contains("Restore every entry")
    and not counter.session.has_quit()
}

test "Enter saves nothing on a line's chain or on the list of keys" {
  (key, title) = each(("w", "Why it changed: Salary and wages, 2021"), ("?", "Keys"))
  var counter = Counter()
  page = counter.press("+1000\r" + key)
  expect panel_title(page) == title and counter.press("\r") == page

  screen = counter.press(back + quit)
  expect screen.contains(quit_question)
  expect screen.contains("These corrections aren't in a saved statement yet.")
}

test "no keys, on any screen, crash the form or change what was filed" (
  choices: List<u8>,
  columns: u8,
  rows: u8,
  has_rates: Bool,
) {
  start = if has_rates { interest_sample() } else { sample() }
  var counter = Counter(start, (columns, rows % 50))
  _ = counter.press("")
  for choice in choices.first_items(40) {
    events = counter.session.active_events()

    // A text input's own events never include a digit.
    if choice >= 230 {
      counter.session.send_keys("{choice}\r")
    } else {
      counter.session.send_event(events[choice % events.size])
    }

    _ = counter.press("")
  }

  expect counter.app.amendment.filed == start.filed
}

test "on a small screen, she can scroll to every line" {
  var counter = Counter()
  var screen = counter.press("a")
  for line in Line.all {
    figure = line.format(sample().filed.get(at(2021, line)))
    expect counter.app.cursor().line == line and screen.contains("{line.title} {figure} {figure}")
    screen = counter.press(down)
  }
}

test "the title bar has the total over all the years, however long the name" (
  drawn: DrawnCase,
  corrections: List<DrawnCorrection>,
) {
  amended = drawn.amended(corrections)
  var counter = Counter(amended)
  counter.app = App("Mere ".repeat(30), amended)
  for keys in ["", right, "s"] {
    expect counter.press(keys).lines()[0].ends_with(" {charges.totals(amended).outcome()}")
  }
}

test "the panel has each changed line's own rule, workings, causes and corrections" {
  var amended = sample()
  amended.correct(at(2022, :interest), 9_000)
  amended.correct(at(2023, :children), 1)
  amended.correct(at(2023, :mortgage_interest), 400)

  // The screen is wide enough that nothing wraps.
  var counter = Counter(amended, (260, 16))
  _ = counter.press("a")
  for place in amended.changes() {
    screen = counter.press("n")
    if place.line.is_entry() { continue }
    causes = reasons.causes(amended, place).map(cause => amended.describe_change(cause, place.year))
    entries = reasons.chain(amended, place).filter(step => step.line.is_entry())
    expect screen.contains("Rule {wording.rule(amended.filed, place)} │")
    expect screen.contains("Filed {wording.working(amended.filed, place)} │")
    expect screen.contains("Revised {wording.working(amended.revised, place)} │")
    expect screen.contains("Because {causes.join("; ")} │")
    expect screen.contains("From {entries.map(entry => amended.name(entry)).join("; ")} │")
  }
}

test "n visits just the changes that are on the form, in every year, and then starts again" (
  drawn: DrawnCase,
  corrections: List<DrawnCorrection>,
) {
  amended = drawn.amended(corrections)
  shown = amended.changes().filter(place => model_shows(amended, place))
  var app = App("Mere", amended)
  app.year = amended.year_count() - 1
  app.line = :balance
  for place in shown + shown {
    app.next_change()
    expect app.cursor() == place
  }
}

test "the correction box has the filed figure and the current one" {
  var counter = Counter()
  expect counter.press("12\r\r").contains("Filed 9,200.00, now 12.00")
}

// The rest of this file checks that nothing is lost on a standard terminal, of 80 by 24.

test "a save's notice is shown whole, however deep the folder" (depth: u8, is_saved: Bool) {
  var counter = Counter()
  _ = counter.press("s")
  file = "folder/".repeat(depth % 60) + "amendment-1.txt"
  if is_saved { counter.app.mark_saved(file) } else { counter.app.mark_not_saved("{file}: why") }
  expect has_all_of(counter.press(""), counter.app.notice)
}

test "a correction's notice is shown whole, with her line, however many years it reaches" (
  year_count: u8,
  entries: List<(u8, Cents)>,
) {
  var counter =
    Counter(amendment_of(returns_of(List.filled(Int(year_count) + 1, [(:donations, 30)]))))
  amounts = Line.all.filter(line => line.kind is :amount)
  _ = counter.press("a")
  for (choice, cents) in entries.first_items(4) {
    counter.app.line = amounts[Int(choice) % amounts.size]
    screen = counter.press("{model_text(cents)}\r")
    expect has_all_of(screen, counter.app.notice)
    expect screen.contains("▸ {counter.app.cursor().line.title}")
  }
}

test "the panel has the third reason for a line" {
  var counter = Counter()
  panel = panel_of(counter.press(right.repeat(2) + "+1000\r{down}".repeat(3) + "nn"))
  expect counter.app.cursor() == at(2023, :net_income)
  expect has_all_of(panel, "Business profit rose by 1,000.00")
}

test "the panel names three of a line's corrections, and counts the others" {
  var counter = Counter()
  panel = panel_of(counter.press(right.repeat(2) + "+1000\r{down}".repeat(3) + down + "1\r" + end))
  expect has_all_of(panel, "Self-employed income, 2023; and 1 more, which w lists")
}

test "on a short screen, the panel still leaves her line in view" {
  var counter = Counter(size: (80, each(8..24)))
  screen = counter.press(right.repeat(2) + "+1000\r{down}".repeat(3) + "nn")
  expect screen.contains("Net income 45,649.90 48,649.90 +3,000.00")
}

// Visits each calculated line that has changed in the last year, where the chains are longest.
fn expect_whole_panels(amended: Amendment, size: (Int, Int)) {
  var counter = Counter(amended, size)
  counter.app.year = amended.year_count() - 1
  for place in amended.changes() {
    if place.year != counter.app.year or place.line.is_entry() { continue }
    counter.app.line = place.line
    counter.app.shows_all_schedules = not model_shows(amended, place)
    screen = counter.press("")
    panel = panel_of(screen)
    expect not panel.contains("…") and screen.contains(amended.figure_texts(place).join(" "))
    expect has_all_of(panel, wording.rule(amended.filed, place))
    expect has_all_of(panel, wording.working(amended.filed, place))
    expect has_all_of(panel, wording.working(amended.revised, place))
    for cause in reasons.causes(amended, place) {
      expect has_all_of(panel, amended.describe_change(cause, place.year))
    }
  }
}

test "the panel has all of a line's rule, workings and causes, and leaves its row in view" (
  drawn: DrawnCase,
  corrections: List<DrawnCorrection>,
  is_wide: Bool,
) {
  expect_whole_panels(drawn.amended(corrections), (if is_wide { wide_screen } else { 80 }, 24))
}

test "the panel is still whole below the row of interest and penalties" (drawn: DrawnAmendment) {
  expect_whole_panels(drawn.amended(), (80, 24))
}

test "the panel is whole even when every entry has been corrected" {
  var amended = each(sample(), interest_sample())
  for year in 0..amended.year_count() {
    for index, line in Line.all {
      if line.is_entry() {
        amended.correct(
          Place { year, line },
          if line.kind is :count { 9 } else { Money(900_000 - 20_000 * index) },
        )

        if amended.rates is not none { amended.toggle_careless(Place { year, line }) }
      }
    }
  }

  amended.set_date(day(each("2026-06-30", "2062-06-30")))
  expect_whole_panels(amended, (each(80, wide_screen), 24))
}

// Pages through the statement, and returns each row that was drawn in its frame. An indent is
// kept, as one space.
fn rows_drawn(take amended: Amendment) -> Set<Text> {
  var counter = Counter(amended), rows = Set<Text>()
  var screen = counter.press("s")
  loop {
    for row in screen.replace("┃", "").lines() {
      if row.split_text("│").get(1) is some(inside) { rows.add(inside.trim_end()) }
    }

    next = counter.press(page_down)
    if next == screen { return rows }
    screen = next
  }
}

test "the end of a rule isn't left on a row of its own, in the margin" {
  var amended = sample()
  amended.correct(at(2023, :salary), 1_000)
  expect not rows_drawn(amended).has("0")
}

test "she can page through every row of the statement, as it will be saved" (
  drawn: DrawnCase,
  corrections: List<DrawnCorrection>,
) {
  expect_whole_statement(drawn.amended(corrections.first_items(3)))
}

test "the statement still fits the reader with eleven-digit interest" {
  var amended = interest_sample()
  amended.correct(at(2021, :salary), 99_999_999.99)
  amended.toggle_careless(at(2021, :salary))
  amended.set_date(day("9999-12-31"))
  expect_whole_statement(amended)
}

fn expect_whole_statement(amended: Amendment) {
  rows = rows_drawn(amended)
  for row in statement.write("Mere", amended).lines() {
    indent = if row.starts_with(" ") { " " } else { "" }
    expect rows.has(indent + squeeze(row))
  }
}
