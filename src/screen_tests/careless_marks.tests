// Marking an entry careless, and the interest and penalties that the form shows.
import ../app { App }
import ../fixtures { interest_sample, sample }
import ../generated { DrawnAmendment }
import ../keyboard { down, left, restore, right }
import ../lines { Line }
import ../model { model_charges, model_text }
import ./counter { Counter, expect_title, whole_form }

test "p marks a corrected entry and its year, or unmarks them" {
  var counter = Counter(interest_sample())
  expect counter.enter_rent().contains("p marks it careless")
  var screen = counter.press("p")
  expect screen.contains("!▸ Rents received (careless) 0.00 18,000.00 +18,000.00")
  expect screen.contains("2021 !2022* 2023 +700.00") and screen.contains("now marked careless")
  screen = counter.press("p")
  expect not screen.has('!') and screen.contains("Rents received is no longer marked careless.")
}

test "p on a line that's as filed or calculated, or without rates, only says why it can't" {
  (amended, line, notice) = each(
    (interest_sample(), Line.salary, "Salary and wages is as it was filed, so it can't be marked"),
    (interest_sample(), Line.net_income, "Net income is calculated, so it can't be marked"),
    (sample(), Line.rents, "This case has no interest rates, so nothing can be marked"),
  )
  var counter = Counter(amended)
  _ = counter.enter_rent()
  before = counter.app.amendment
  expect counter.press_at(2022, line, "p").contains(notice) and counter.app.amendment == before
}

test "a mark is still drawn beside the widest figures" {
  var counter = Counter(interest_sample())
  expect counter.press_at(2021, :tax_withheld, "99999999.99\rp")
    .contains("!▸ PAYE and RWT withheld")
}

// These tests check what there is to pay.

test "the rent costs interest, and a penalty while it's marked" {
  var counter = Counter(interest_sample())
  var screen = counter.enter_rent()
  expect_title(screen, "$874.67 more to pay")
  expect screen.lines()[1] == "As at 2026-06-30 Interest 174.67 Penalty 0.00"
  screen = counter.press("p")
  expect_title(screen, "$1,014.67 more to pay")
  expect screen.lines()[1] == "As at 2026-06-30 Interest 174.67 Penalty 140.00 1 careless (!)"

  _ = counter.press(restore)
  screen = counter.press_at(2022, :rental_expenses, restore)
  expect_title(screen, "No change to pay")
  expect screen.lines()[1] == "As at 2026-06-30 Interest 0.00 Penalty 0.00"
  screen = counter.enter_rent()
  expect_title(screen, "$874.67 more to pay")
  expect not screen.has('!')
}

test "without rates, the form has no interest or penalty" {
  var counter = Counter()
  screen = counter.enter_rent()
  expect_title(screen, "$700.00 more to pay")
  expect not screen.contains("As at") and not screen.contains("Penalty")
}

test "moving income a year earlier costs interest and a penalty, though the tax is the same" {
  var counter = Counter(interest_sample())
  _ = counter.press_at(2024, :sales, "90700\r")
  expect_title(counter.press(right + "62300\r"), "$145.15 more to pay")
  expect_title(counter.press("p" + left + "p"), "$316.15 more to pay")
}

test "other corrections change what a careless one costs" {
  var counter = Counter(interest_sample())
  expect_title(
    counter.press_at(2023, :salary, "5000\rp" + down + "1000\r"),
    "$1,904.56 more to pay",
  )
  _ = counter.press(restore)
  expect_title(counter.press_at(2023, :other_expenses, "4000\r"), "$442.10 more to pay")
  expect_title(counter.press("6000\r"), "$334.20 less to pay")
}

test "a correction that opens nothing still costs interest and a penalty" {
  var counter = Counter(interest_sample(), whole_form)
  expect not counter.press_at(2022, :other_income, "7000\r").contains("Opened")
  screen = counter.press("p")
  expect_title(screen, "$1,775.67 more to pay")
  expect screen.contains("Interest 305.67 Penalty 245.00") and screen.contains("2023 +1,225.00")
}

test "the largest salary, as at the last date, keeps its mark and is shown in full" {
  var counter = Counter(interest_sample())
  expect_title(counter.press("50000\rp"), "$7,999.09 more to pay")
  screen = counter.press("99999999.99\rd9999-12-31\r")
  expect_title(screen, "$26,079,708,026.86 more to pay")
  expect screen.contains("!▸ Salary and wages")
}

test "the form has the model's interest and penalties" (drawn: DrawnAmendment) {
  amended = drawn.amended()
  expected = model_charges(drawn, amended)
  var counter = Counter(amended)
  interest = model_text(expected.sum(year => year.interest))
  penalty = model_text(expected.sum(year => year.penalty))
  expect counter.press("").contains("As at {amended.date} Interest {interest} Penalty {penalty}")
}

// The rest of this file checks the notice of a mark that adds no penalty.

test "marking the rent's expenses says that it adds no penalty, and marking the rents doesn't" {
  var counter = Counter(interest_sample())
  var screen = counter.press_at(2022, :rents, "18000\r14000\rp")
  expect screen.contains("\nRental expenses is now marked careless, but that adds no penalty.\n")
  expect_title(screen, "$874.67 more to pay")
  screen = counter.press_at(2022, :rents, "p")
  expect screen.contains("\nRents received is now marked careless.\n")
  expect_title(screen, "$1,014.67 more to pay")
}

test "a mark that lowers the penalty adds none" {
  var counter = Counter(interest_sample())
  _ = counter.press_at(2023, :other_income, "4000\r" + down + "1000\r")
  expect counter.press_at(2023, :salary, "5000\rp").contains("Penalty 175.00")
  expect counter.press_at(2023, :other_expenses, "p").contains("Penalty 140.00")
  expect counter.app.notice == "Other expenses is now marked careless, but that adds no penalty."
  expect counter.press("p").contains("\nOther expenses is no longer marked careless.\n")
}

test "p warns of just the new marks that don't raise the model's penalties" (
  drawn: DrawnAmendment,
) {
  var app = App("Mere", drawn.amended())
  app.toggle_all_schedules()
  for place in app.amendment.changes().filter(place => place.line.is_entry()) {
    before = model_charges(drawn, app.amendment).sum(year => year.penalty)
    app.year = place.year
    app.line = place.line
    app.toggle_careless()
    after = model_charges(drawn, app.amendment).sum(year => year.penalty)
    expect app.notice.ends_with("but that adds no penalty.")
      == (app.amendment.careless.has(place) and after <= before)
  }
}
