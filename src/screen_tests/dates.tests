// Changing the statement's date, and the warning about one that's unlikely.
import time { Date }
import ../amendment { Amendment }
import ../fixtures { day, interest_sample, sample, sample_rates }
import ../keyboard { backspace, down, escape }
import ../returns { Returns, Year, YearNumber }
import ../rules { Rules }
import ./counter { Counter, expect_title }

test "d changes the statement's date, and no figure" {
  var counter = Counter()
  expect counter.press("+1000\rd").contains("Now as at 2026-06-30")
  before = counter.app.amendment
  expect counter.press("2024-02-29\r").contains("The statement is as at 2024-02-29.")
  expect counter.app.amendment.revised == before.revised
  expect counter.press("s").contains("as at 2024-02-29")
}

test "a bad date stays in its box, to be mended" {
  var counter = Counter()
  typed = each("2025-02-29", "30/06/2026", "2026-6-30", "2026-06-301", "q")
  screen = counter.press("d{typed}\r")
  expect screen.contains("Date {typed}") and screen.contains("Type a real date, as YYYY-MM-DD.")
  _ = counter.press(backspace.repeat(typed.size) + "2025-02-28\r")
  expect counter.app.mode is :browsing and counter.app.amendment.date == day("2025-02-28")
}

test "Esc or an empty box leaves the date as it was" {
  var counter = Counter()
  _ = counter.press("d" + each("2025-02-29\r" + escape, "2025-02-28" + escape, "\r"))
  expect counter.app.mode is :browsing and counter.app.amendment == sample()
}

test "the interest follows the date" {
  var counter = Counter(interest_sample())
  _ = counter.enter_rent()
  for (date, interest) in [
    ("2024-02-06", "0.00"),
    ("2024-02-07", "0.00"),
    ("2024-02-08", "0.20"),
    ("2025-02-07", "76.57"),
    ("2025-05-07", "95.20"),
    ("2025-05-08", "95.39"),
  ] {
    expect counter.press("d{date}\r").contains("As at {date} Interest {interest} Penalty")
  }

  expect counter.press("d2025-02-29\r" + escape).contains("As at 2025-05-08 Interest 95.39")
}

// The rest of this file checks the warning.

const date_warning = "(check this date)"

test "a date with a mistyped year is still used, but has a warning that stays" {
  var counter = Counter(interest_sample())
  _ = counter.enter_rent()
  for (date, is_warned_of, owed) in [
    ("2062-06-30", true, "3,368.66"),
    ("0226-06-30", true, "700.00"),
    ("2021-03-30", true, "700.00"),
    ("2021-03-31", false, "700.00"),
    ("2035-03-31", false, "1,480.86"),
    ("2035-04-01", true, "1,481.05"),
  ] {
    for keys in ["d{date}\r", down] {
      screen = counter.press(keys)
      expect screen.contains("As at {date} {date_warning}") == is_warned_of
      expect_title(screen, "${owed} more to pay")
    }

    expect not counter.app.statement_text().contains(date_warning)
  }
}

// Opens a case with rates and these years, and looks for the warning. Dates are compared as
// numbers, such as 20260630, since ten years after a case may be past the last date there is.
fn expect_right_warning(first: YearNumber, last: YearNumber, date: Date) {
  var years = List<Year>(), rates = sample_rates()
  rates[0].from = day("0000-01-01")
  for number in first..=last {
    year_rules = Rules { ..fixtures.usual_rules, due: day("{number}-04-01"), penalty_percent: 20 }
    years.push(Year { number, rules: year_rules, sheet: fixtures.sheet_of([]) })
  }

  var counter = Counter(Amendment(Returns(0, 0, years), rates, date))
  digits = date.year * 10_000 + date.month * 100 + date.day
  is_likely = first * 10_000 + 331 <= digits <= (last + 10) * 10_000 + 331
  expect counter.press("").contains("As at {date} {date_warning}") == not is_likely
}

test "whatever its years, a case warns of just the dates that are far from them" (
  first: YearNumber,
  extra_years: u8,
  date: Date,
) {
  last = min(first + extra_years % 15, 9999)
  expect_right_warning(first, last, date)
  for year in [first, min(last + 10, 9999)] {
    for month_and_day in ["01-01", "03-30", "03-31", "04-01", "12-31"] {
      expect_right_warning(first, last, day("{year}-{month_and_day}"))
    }
  }
}

test "the warning is right at the ends of the calendar" {
  year = each(1000, 9989, 9990, 9999)
  expect_right_warning(year, year, day(each("0000-01-01", "9999-12-31")))
}
