// A credit's schedule is on the form only while that credit comes to something.
import ../case_file
import ../fixtures { amendment_of, at, returns_of, sample, sample_json }
import ../generated { DrawnCase, DrawnCorrection }
import ../keyboard { down, restore }
import ../lines { Line }
import ../returns { Returns }
import ../view { wide_screen }
import ./counter { Counter, expect_title, has_all_of, panel_of, whole_form }

test "a credit that comes to nothing opens no schedule, but the statement has its workings" {
  var counter = Counter(size: whole_form)
  screen = counter.press_at(2024, :other_income, "20000\r")
  expect_title(screen, "$10,099.12 more to pay")
  expect counter.app.notice == "Other income is now 20,000.00."
  expect not screen.contains("Earner credit schedule")
  for line in [Line.net_income, :taxable_income, :income_tax, :family_credit, :credits, :balance] {
    _ = counter.press("n")
    expect counter.app.cursor() == at(2024, line)
  }

  _ = counter.press_at(2024, :family_credit, "\t")
  expect counter.app.cursor() == at(2024, :donations_allowed)
  page = counter.app.statement_text()
  expect not page.contains("Newly needed") and page.contains("Full earner credit: 0.00 → 520.00")
}

test "a shows the schedule of a credit that comes to nothing, and then n and Tab stop there" {
  var counter = Counter(size: whole_form)
  screen = counter.press_at(2024, :other_income, "20000\ra")
  expect screen.contains("Earner credit schedule not needed\nFull earner credit 0.00 520.00")
  _ = counter.press_at(2024, :family_credit, each("n", "\t"))
  expect counter.app.cursor() == at(2024, :earner_full)
  expect not counter.press("a").contains("Earner credit schedule")
  expect counter.app.cursor() == at(2024, :donations_allowed)
}

test "the earner credit's schedule comes and goes with the credit itself" {
  var counter = Counter(size: whole_form)
  var screen = counter.press_at(2022, :other_income, "7000\r")
  expect_title(screen, "$1,225.00 more to pay")
  expect counter.app.amendment.revised.get(at(2022, :earner_abated)) == 520
  expect not screen.contains("Opened") and not screen.contains("Earner credit schedule")

  screen = counter.press("10000\r")
  expect_title(screen, "$1,605.97 more to pay")
  expect counter.app.notice == "Opened: Earner credit schedule 2022"
  expect screen.contains("Earner credit schedule NEW")
  expect screen.contains("\nEarner credit 0.00 86.42")

  screen = counter.press("29626.54\r")
  expect_title(screen, "$4,203.55 more to pay")
  expect screen.contains("\nEarner credit 0.00 1.00")

  screen = counter.press("29626.55\r")
  expect_title(screen, "$4,204.55 more to pay")
  expect not screen.contains("Earner credit schedule")
}

test "a filed credit's schedule stays, and a child opens one only if some credit is left" {
  var counter = Counter(size: whole_form)
  var screen = counter.press_at(2023, :salary, "30000\r")
  expect_title(screen, "$7,865.00 more to pay")
  expect screen.contains("\nEarner credit schedule\n")
  expect screen.contains("\nEarner credit 306.00 0.00")

  screen = counter.press_at(2023, :children, "1\r")
  expect_title(screen, "$7,865.00 more to pay")
  expect counter.app.amendment.revised.get(at(2023, :family_full)) == 6_640
  expect not screen.contains("Opened") and not screen.contains("Family credit schedule")
  expect counter.app.cursor() == at(2023, :children)

  screen = counter.press("2\r")
  expect_title(screen, "$4,711.00 more to pay")
  expect counter.app.notice == "Opened: Family credit schedule 2023"
  expect screen.contains("\nFamily credit 0.00 3,154.00")
}

test "a donation credit that rounds down to nothing opens no schedule" {
  var counter = Counter(size: whole_form)
  _ = counter.press_at(2022, :other_income, "10000\r")
  var screen = counter.press_at(2022, :donations, "3\r")
  expect_title(screen, "$1,605.97 more to pay")
  expect not screen.contains("Donation credit schedule")

  screen = counter.press("3.01\r")
  expect_title(screen, "$1,604.97 more to pay")
  expect counter.app.notice == "Opened: Donation credit schedule 2022"
  expect screen.contains("\nDonation credit 0.00 1.00")
}

test "a credit's schedule is new even if the filed return had workings there" {
  file = sample_json
    .replace("91250.00", "101250")
    .replace("36472.00", "46472")
    .replace("5402.60", "7152.60")
    .replace("1009.60", "3065.60")
  var counter = Counter(amendment_of(case_file.parse(file).filed), whole_form)
  expect counter.app.amendment.filed.get(at(2023, :earner_full)) == 520
  expect not counter.press_at(2023, :other_expenses, "").contains("Earner credit schedule")

  var screen = counter.press("10000\r")
  expect_title(screen, "$2,056.00 less to pay")
  expect screen.contains("Earner credit schedule NEW")
  expect screen.contains("\nEarner credit 0.00 306.00")
  expect counter.app.statement_text().contains("Newly needed: Earner credit schedule")

  screen = counter.press(restore)
  expect_title(screen, "No change to pay")
  expect not screen.contains("Earner credit schedule")
}

// The rest of this file is about the exception, which is family credit that was received.

test "family credit that was received keeps its schedule on the form, though none is due" {
  filed = returns_of([[(:salary, 90_000), (:children, 1), (:family_received, 500)]])
  var counter = Counter(amendment_of(filed), whole_form)
  screen = counter.press("")
  expect screen.contains("Family credit schedule\n▸ Family credit received 500.00 500.00")
  expect screen.contains("\nFamily credit 0.00 0.00")
  expect counter.press_at(2021, :family_received, "0\r")
    .contains("Family credit received 500.00 0.00 -500.00")
}

test "entering family credit received opens its schedule, though none is due" {
  var counter = Counter(size: whole_form)
  _ = counter.press("a")
  expect_title(counter.press_at(2022, :family_received, "500\r"), "$500.00 more to pay")
  expect counter.app.notice == "Opened: Family credit schedule 2022"
  expect counter.press("a")
    .contains("Family credit schedule NEW\n▸ Family credit received 0.00 500.00")
  expect not counter.press(restore).contains("Family credit schedule")
}

fn has_family_hint(screen: Str) -> Bool {
  has_all_of(panel_of(screen), "No family credit is due. If any was received, press a to enter it.")
}

test "a child's panel leads her to family credit that has to be paid back" {
  var counter = Counter(size: each((80, 24), (wide_screen, 24)))
  _ = counter.press_at(2023, :salary, "30000\r")
  expect not has_family_hint(counter.press_at(2023, :children, ""))
  screen = counter.press("1\r")
  expect has_family_hint(screen)
  expect_title(screen, "$7,865.00 more to pay")
  expect not has_family_hint(counter.press("a"))

  expect_title(counter.press_at(2023, :family_received, "3000\r"), "$10,865.00 more to pay")
  expect counter.press("a").contains("Family credit received 0.00 3,000.00")
  expect not has_family_hint(counter.press_at(2023, :children, ""))
}

test "there's no hint about family credit if some is due, or the year has none" {
  var counter = Counter()
  _ = counter.press_at(2023, :salary, "30000\r")
  _ = counter.press_at(2023, :children, "2\r")
  expect counter.app.amendment.revised.get(at(2023, :family_credit)) == 3_154
  expect not has_family_hint(counter.press_at(2023, :children, ""))

  var years = copy sample().filed.years
  years[2].rules.family_credit = none
  counter = Counter(amendment_of(Returns(0, 0, years)))
  expect not has_family_hint(counter.press_at(2023, :children, "1\r"))
}

test "wherever family credit could have been received, she sees its entry or how to reach it" (
  drawn: DrawnCase,
  corrections: List<DrawnCorrection>,
) {
  amended = drawn.amended(corrections)
  var counter = Counter(amended, whole_form)
  _ = counter.press(each("", "a"))
  for year in amended.revised.years {
    could_receive = year.sheet.get(:children) != 0 and year.rules.family_credit is not none
    screen = counter.press_at(year.number, :children, "")
    has_entry = screen.contains("▸ Family credit received")
    expect has_family_hint(screen) == (could_receive and not has_entry)
    expect not has_family_hint(counter.press(down))
  }
}
