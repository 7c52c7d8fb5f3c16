// The panel that explains the line under the cursor.
import ../amendment { Amendment }
import ../fixtures { amendment_of, at, day, interest_sample, sample }
import ../generated { DrawnAmendment, DrawnCase, DrawnCorrection }
import ../keyboard { down, end, right }
import ../lines { Line }
import ../model { model_shows }
import ../money { Money }
import ../reasons
import ../returns { Place, Returns }
import ../view { wide_screen }
import ../wording
import ./counter { Counter, expect_title, has_all_of, panel_of }

test "the selected line is explained, beside the form or below it" {
  var counter = Counter(size: each((80, 24), (150, 40)))
  screen = counter.press(down + "1000\r" + right + right + "\t\t\t\t" + down)
  expect screen.contains("Income tax, 2023") and screen.contains("17.5% × 23,472.00 → 5,577.60")
  expect screen.contains("Because Taxable income rose by 1,000.00")
  expect screen.contains("From Interest received, 2021")
}

test "an entry that the year's rules don't use feeds nothing" {
  var years = copy sample().filed.years
  years[0].rules.family_credit = none
  var counter = Counter(amendment_of(Returns(0, 0, years)))
  screen = counter.press_at(2021, :children, "1\r")
  expect panel_of(screen).contains("Feeds Nothing, under the 2021 rules")
  expect screen.lines()[1] == "2021* 2022 2023 2024 2025"
  expect_title(screen, "No change to pay")
}

test "the panel and w leave out a correction that had no effect on the line" {
  var counter = Counter()
  var screen = counter.press(right + right + "5000\r" + down.repeat(6) + "500\r")
  expect screen.contains("$1,101.00 more to pay")
  counter.app.line = :donations_allowed
  expect counter.press("").contains("Because Donations rose by 240.00 │\n│From Donations, 2023 │")

  screen = counter.press("w")
  expect screen.contains("[1] Donations:") and screen.contains("[2] Donations allowed:")
  expect screen.count("Because") == 2
}

test "a loss that's used up is explained by what was brought in, and not by the year's income" {
  var counter = Counter()
  expect counter.press("10200\r" + right + right + "1000\r").contains("$480.00 more to pay")
  counter.app.line = :loss_used
  screen = counter.press("")
  expect screen.contains("Loss used 9,176.95 8,176.95")
  expect screen.contains(
    "Because Loss brought in fell by 1,000.00 │\n│From Salary and wages, 2021 │"
  )

  counter.app.line = :taxable_income
  expect counter.press("")
    .contains("Because Net income rose by 1,000.00; Loss used fell by 1,000.00 │")
}

test "the panel has each changed line's own rule, workings, causes and corrections" {
  var amended = sample()
  amended.correct(at(2022, :interest), 9_000)
  amended.correct(at(2023, :children), 1)
  amended.correct(at(2023, :mortgage_interest), 400)

  // The screen is wide enough that nothing wraps.
  var counter = Counter(amended, (260, 16))
  _ = counter.press("a")
  for place in amended.changes() {
    screen = counter.press("n")
    if place.line.is_entry() { continue }
    causes = reasons.causes(amended, place)
      .map(cause => wording.describe_change(amended, cause, place.year))
    entries = reasons.chain(amended, place).filter(step => step.line.is_entry())
    expect screen.contains("Rule {wording.rule(amended.filed, place)} │")
    expect screen.contains("Filed {wording.working(amended.filed, place)} │")
    expect screen.contains("Revised {wording.working(amended.revised, place)} │")
    expect screen.contains("Because {causes.join("; ")} │")
    expect screen.contains("From {entries.map(entry => wording.name(amended, entry)).join("; ")} │")
  }
}

test "the panel names three of a line's corrections, and counts the others" {
  var counter = Counter()
  panel = panel_of(counter.press(right.repeat(2) + "+1000\r{down}".repeat(3) + down + "1\r" + end))
  expect has_all_of(panel, "Self-employed income, 2023; and 1 more, which w lists")
}

// The rest of this file checks that the panel and her line both fit on the screen.

test "the panel has the third reason for a line" {
  var counter = Counter()
  panel = panel_of(counter.press(right.repeat(2) + "+1000\r{down}".repeat(3) + "nn"))
  expect counter.app.cursor() == at(2023, :net_income)
  expect has_all_of(panel, "Business profit rose by 1,000.00")
}

test "on a short screen, the panel still leaves her line in view" {
  var counter = Counter(size: (80, each(8..24)))
  screen = counter.press(right.repeat(2) + "+1000\r{down}".repeat(3) + "nn")
  expect screen.contains("Net income 45,649.90 48,649.90 +3,000.00")
}

// Visits each calculated line that has changed in the last year, where the chains are longest.
fn expect_whole_panels(amended: Amendment, size: (Int, Int)) {
  var counter = Counter(amended, size)
  counter.app.year = amended.year_count() - 1
  for place in amended.changes() {
    if place.year != counter.app.year or place.line.is_entry() { continue }
    counter.app.line = place.line
    is_hidden = not model_shows(amended, place)
    if counter.app.shows_all_schedules != is_hidden { counter.app.toggle_all_schedules() }
    screen = counter.press("")
    panel = panel_of(screen)
    figures = wording.figure_texts(amended, place)
    expect screen.contains("{figures.filed} {figures.revised} {figures.change}")
    expect not panel.contains("…")
    expect has_all_of(panel, wording.rule(amended.filed, place))
    expect has_all_of(panel, wording.working(amended.filed, place))
    expect has_all_of(panel, wording.working(amended.revised, place))
    for cause in reasons.causes(amended, place) {
      expect has_all_of(panel, wording.describe_change(amended, cause, place.year))
    }
  }
}

test "the panel has all of a line's rule, workings and causes, and leaves its row in view" (
  drawn: DrawnCase,
  corrections: List<DrawnCorrection>,
  is_wide: Bool,
) {
  expect_whole_panels(drawn.amended(corrections), (if is_wide { wide_screen } else { 80 }, 24))
}

test "the panel is still whole below the row of interest and penalties" (drawn: DrawnAmendment) {
  expect_whole_panels(drawn.amended(), (80, 24))
}

test "the panel is whole even when every entry has been corrected" {
  var amended = each(sample(), interest_sample())
  for year in 0..amended.year_count() {
    for index, line in Line.all {
      if line.is_entry() {
        amended.correct(
          Place { year, line },
          if line.kind is :count { 9 } else { Money(900_000 - 20_000 * index) },
        )

        if amended.rates is not none { amended.toggle_careless(Place { year, line }) }
      }
    }
  }

  amended.set_date(day(each("2026-06-30", "2062-06-30")))
  expect_whole_panels(amended, (each(80, wide_screen), 24))
}
