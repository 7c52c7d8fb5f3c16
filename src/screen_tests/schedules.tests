// Which schedules are on the form, how one that opens is announced, and where she's led.
import ../fixtures { amendment_of, at, returns_of }
import ../generated { DrawnCase, DrawnCorrection }
import ../keyboard { down, restore, right }
import ../lines { Line }
import ../model { model_shows }
import ../returns { Place }
import ./counter { Counter, expect_title, whole_form }

test "rent opens the rental schedule and leads her to it, and a loss opens it in later years" {
  var counter = Counter()
  screen = counter.press(right + right + down.repeat(3) + "5000\r")
  expect screen.contains("Opened: Rental schedule 2023") and screen.contains("Rental schedule NEW")
  expect screen.contains("asks for Rental expenses and Mortgage interest")
  expect screen.contains("Feeds Rental profit")
  expect counter.app.cursor() == at(2023, :rental_expenses)
  expect counter.press("6000\r").contains("Opened: Rental schedule 2024, 2025")
}

test "each schedule is announced when an entry opens it, and she's led to what it asks for" {
  (line, figure, opened, next) = each(
    (Line.sales, "1", "Business schedule 2021", Line.purchases),
    (Line.rents, "1", "Rental schedule 2021", Line.rental_expenses),
    (Line.other_expenses, "1", "Loss schedule 2021, 2022", Line.other_expenses),
    (Line.children, "1", "Family credit schedule 2021", Line.family_received),
    (Line.salary, "24000", "Earner credit schedule 2021", Line.salary),
  )
  var counter = Counter(amendment_of(returns_of([[], []])))
  counter.app.line = line
  expect counter.press("{figure}\r").contains("\nOpened: {opened}\n")
  expect counter.app.cursor() == at(2021, next)
}

test "one entry can open several schedules" {
  var counter = Counter(amendment_of(returns_of([[(:donations, 30)]])))
  expect counter.press("24000\r")
    .contains("Opened: Earner credit schedule 2021; Donation credit schedule 2021")
}

test "the last of three new schedules is announced too" {
  var counter = Counter(amendment_of(returns_of([[(:donations, 30)]])))
  screen = counter.press(down.repeat(3) + "24000\r").replace("\n", " ")
  expect screen.contains("Earner credit schedule 2021; Donation credit schedule 2021")
}

test "a schedule that opens in many years is announced with their count" {
  (count, years) = each((5, "2021, 2022, 2023, 2024, 2025"), (6, "in 6 years from 2021"))
  var counter = Counter(amendment_of(returns_of(List.filled(count, []))))
  expect counter.press(down.repeat(5) + "1\r").contains("\nOpened: Loss schedule {years}\n")
}

test "restoring an entry can open a schedule" {
  var counter = Counter()
  expect not counter.press_at(2022, :other_expenses, "5000\r").contains("Opened")
  var screen = counter.press_at(2022, :other_income, "10000\r")
  expect_title(screen, "$875.00 more to pay")
  expect not screen.contains("Opened")

  screen = counter.press_at(2022, :other_expenses, restore)
  expect screen.contains("\nOpened: Earner credit schedule 2022\n")
  expect_title(screen, "$1,605.97 more to pay")
  expect counter.app.cursor() == at(2022, :other_expenses)
}

test "she stays where she is if she opens a schedule by typing in it" {
  var counter = Counter()
  expect counter.press("a\t\t" + down + "100\r").contains("Opened: Rental schedule 2021")
  expect counter.press("a").contains("Mortgage interest 0.00 100.00 +100.00")
  expect counter.app.cursor() == at(2021, :mortgage_interest)
}

test "every figure that counts is drawn on its own row, and the others only after a" (
  drawn: DrawnCase,
  corrections: List<DrawnCorrection>,
) {
  amended = drawn.amended(corrections)
  var counter = Counter(amended, whole_form)
  shows_all = each(false, true)
  if shows_all { _ = counter.press("a") }
  for year in 0..drawn.years.size {
    screen = counter.press(if year == 0 { "" } else { right })
    rows = screen.lines().map(row => row.trim_prefix("▸ "))
    for line in Line.all {
      filed = amended.filed.years[year].sheet.get(line)
      revised = amended.revised.years[year].sheet.get(line)
      if filed == 0 and revised == 0 { continue }
      var row = "{line.title} {line.format(filed)} {line.format(revised)}"
      if revised > filed { row += " +{line.format(revised - filed)}" }
      if revised < filed { row += " -{line.format(filed - revised)}" }
      expect rows.has(row) == (shows_all or model_shows(amended, Place { year, line }))
    }
  }
}
