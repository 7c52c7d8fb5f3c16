import ./fixtures { amendment_of, at, day, interest_sample, sample, sheet_of, squeeze, usual_rules }
import ./generated { DrawnAmendment, DrawnCase, DrawnCorrection, drawn_date, with_corrections }
import ./model { model_charges, model_daily_rates, model_needs, model_text }
import ./returns { Returns, Year }
import ./rules { Abatement, Band, FamilyCredit, Rules }

test "a statement has the balances, the corrections and a reason for each difference" {
  var amended = sample()
  amended.correct(at(2022, :donations), 30, "Receipt found")
  amended.correct(at(2023, :donations), 500)
  expect write("Mere", amended) == """
    AMENDMENT STATEMENT
    for Mere
    as at 2026-06-30

    Balance to pay      Filed    Revised  Change
    2021              -966.00    -966.00    0.00
    2022               -14.74     -14.74    0.00
    2023             1,009.60     929.60  -80.00
    2024              -292.36    -292.36    0.00
    2025            -1,434.96  -1,434.96    0.00
    All years       -1,698.46  -1,778.46  -80.00

    $80.00 less to pay. A negative balance is a refund.

    What was corrected
    ==================
    [1] Donations, 2022: 0.00 → 30.00 (+30.00)
    [2] Donations, 2023: 260.00 → 500.00 (+240.00)

    Year to 31 March 2022
    =====================

    [1] Donations: 0.00 → 30.00 (+30.00)
        Because  It was corrected: Receipt found

    Year to 31 March 2023
    =====================

    [2] Donations: 260.00 → 500.00 (+240.00)
        Because  It was corrected

    [3] Donations allowed: 260.00 → 500.00 (+240.00)
        Because  [2] Donations rose by 240.00
        Rule     The lesser of Donations and Taxable income, but at least 0
        Filed    lesser of 260.00 and 36,472.00 → 260.00
        Revised  lesser of 500.00 and 36,472.00 → 500.00

    [4] Donation credit: 87.00 → 167.00 (+80.00)
        Because  [3] Donations allowed rose by 240.00
        Rule     33.33% of Donations allowed, rounded to the nearest dollar
        Filed    33.33% × 260.00 → 87.00
        Revised  33.33% × 500.00 → 167.00

    [5] Credits due: 393.00 → 473.00 (+80.00)
        Because  [4] Donation credit rose by 80.00
        Rule     Family credit + Earner credit + Donation credit − Family credit
                 received
        Filed    0.00 + 306.00 + 87.00 − 0.00 → 393.00
        Revised  0.00 + 306.00 + 167.00 − 0.00 → 473.00

    [6] Balance to pay: 1,009.60 → 929.60 (-80.00)
        Because  [5] Credits due rose by 80.00
        Rule     Income tax − Credits due − Tax already paid
        Filed    5,402.60 − 393.00 − 4,000.00 → 1,009.60
        Revised  5,402.60 − 473.00 − 4,000.00 → 929.60

    """
}

test "it names new schedules, and a loss that's left for later returns" {
  var amended = sample()
  amended.correct(at(2024, :rental_expenses), 700)
  page = write("Mere", amended)
  expect page.contains("Rental loss carried on, 2025: 0.00 → 700.00 (+700.00)")
  expect page.count("Newly needed: Rental schedule") == 2
  expect page.contains("Rental loss carried on from 2024 rose by 700.00")
}

test "a tax that never limited the earner credit isn't given as a reason for it" {
  var amended = sample()
  amended.correct(at(2023, :salary), 1_000)
  page = write("Mere", amended)
  expect page.contains("$305.00 more to pay") and read_steps(page).size == 8
  expect page.contains("""
    [6] Earner credit: 306.00 → 176.00 (-130.00)
        Because  [5] Abated earner credit fell by 130.00
        Rule
    """)
  expect page.contains("""
    [8] Balance to pay: 1,009.60 → 1,314.60 (+305.00)
        Because  [4] Income tax rose by 175.00
        and      [7] Credits due fell by 130.00
        Rule
    """)
}

test "it says which corrections are careless, within the page's width" {
  var amended = interest_sample()
  amended.correct(at(2025, :salary), 99_999_999.99)
  amended.correct(at(2025, :interest), 10)
  amended.correct(at(2025, :rents), 20)
  amended.toggle_careless(at(2025, :salary))
  amended.toggle_careless(at(2025, :rents))
  expect write("Mere", amended).contains("""
    [1] Salary and wages, 2025: 31,000.00 → 99,999,999.99 (+99,968,999.99),
        careless
    [2] Interest received, 2025: 0.00 → 10.00 (+10.00)
    [3] Rents received, 2025: 0.00 → 20.00 (+20.00), careless

    """)
}

test "with rates, it has the table, and the workings of the interest and the penalty" {
  var amended = interest_sample()
  amended.correct(at(2023, :salary), 5_000)
  amended.toggle_careless(at(2023, :salary))
  amended.correct(at(2023, :interest), 1_000)
  amended.correct(at(2025, :sales), 62_300)
  page = write("Mere", amended)
  expect page.contains("""
    Year     Change  Interest  Penalty      Total
    2021       0.00      0.00     0.00       0.00
    2022       0.00      0.00     0.00       0.00
    2023  +1,356.00   +338.36   210.20  +1,904.56
    2024       0.00      0.00     0.00       0.00
    2025  -1,140.00    -14.60     0.00  -1,154.60
    All     +216.00   +323.76   210.20    +749.96

    $749.96 more to pay.
    """)
  expect page.ends_with("""

    Interest
    ========

    2023: 1,356.00 was underpaid
        Due      2024-02-07
        Days     2024-02-08 to 2025-05-07: 455 days at 10.91%
                 2025-05-08 to 2026-06-30: 419 days at 9.89%
        Rule     1,356.00 × days × percent ÷ 365, added up over the rates,
                 rounded down to the cent, and charged
        Interest +338.36

    2025: 1,140.00 was overpaid
        Due      2026-02-07
        Days     2026-02-08 to 2026-06-30: 143 days at 3.27%
        Rule     1,140.00 × days × percent ÷ 365, added up over the rates,
                 rounded to the nearest cent, and credited
        Interest -14.60

    Penalties
    =========

    2023: a shortfall of 1,051.00
        Filed    1,009.60
        Careful  1,314.60, with just the careless entries restored
        Revised  2,365.60
        Rule     Revised balance − the greater of the other two
        Penalty  20% × 1,051.00, rounded down to the cent → 210.20

    """)
}

test "a year that isn't overdue still has its due date and rounding" {
  var amended = interest_sample()
  amended.correct(at(2023, :salary), 1_000)
  amended.set_date(day("2024-02-07"))
  page = write("Mere", amended)
  expect page.contains("Due      2024-02-07\n    Days     None overdue as at 2024-02-07\n")
  expect page.ends_with("rounded down to the cent, and charged\n    Interest 0.00\n")
}

test "with nothing corrected, it says so" {
  expect write("Mere", sample()).ends_with("Every line is as it was filed.\n")
}

test "a name or a reason can't add a line of its own" {
  var amended = sample()
  amended.correct(at(2021, :salary), 1, "a\n[9] b\x1b")
  page = write("Mere\n[9]", amended)
  expect not page.contains("\n[9] b") and not page.contains("Mere\n") and not page.has('\x1b')
}

test "every difference is in the statement, with a reason" (corrections: List<DrawnCorrection>) {
  amended = with_corrections(sample(), corrections)
  page = write("Mere", amended)
  var count = 0
  for year in 0..5 {
    for line in Line.all {
      filed = amended.filed.years[year].sheet.get(line)
      revised = amended.revised.years[year].sheet.get(line)
      if filed == revised { continue }
      count += 1
      expect page.contains(
        "\n[{count}] {line.title}: {line.format(filed)} → {line.format(revised)} ("
      )
    }
  }

  expect page.count("\n    Because  ") == count
}

test "the largest income, rates and credits don't overflow" {
  largest = money.max_amount
  year_rules = Rules {
    ..usual_rules,
    bands: [Band { above: 0, percent: 100 }],
    donation_percent: 100,
    family_credit: FamilyCredit {
      first_child: largest,
      each_other_child: largest,
      abatement: Abatement { above: 0, percent: 100 },
    },
  }

  var amended =
    amendment_of(Returns(0, 0, [Year { number: 2021, rules: year_rules, sheet: sheet_of([]) }]))
  for line in [Line.salary, :interest, :sales, :rents, :other_income, :donations] {
    amended.correct(at(2021, line), largest)
  }

  amended.correct(at(2021, :children), 99)

  // The tax is 499,999,999, on whole dollars. The credits are 99 − 5 + 1 times the largest amount.
  expect write("Mere", amended).contains("$9,000,000,000.05 less to pay")
}

// The rest of this file reads a statement back, as the taxpayer would.

fn cents(run: Returns, place: Place) -> Int { run.years[place.year].sheet.get(place.line).units }

fn shown(line: Line, figure: Int) -> Text {
  if line is :children { "{figure / 100}" } else { model_text(figure) }
}

fn signed(line: Line, change: Int) -> Text {
  if change > 0 { "+{shown(line, change)}" } else { shown(line, change) }
}

fn expected_movement(amended: Amendment, place: Place) -> Text {
  line = place.line
  (filed, revised) = (cents(amended.filed, place), cents(amended.revised, place))
  "{shown(line, filed)} → {shown(line, revised)} ({signed(line, revised - filed)})"
}

fn expected_balances(filed: Int, revised: Int) -> Text {
  "{model_text(filed)} {model_text(revised)} {signed(:balance, revised - filed)}"
}

fn expected_outcome(owed: Int) -> Text {
  var outcome = "No change to pay"
  if owed > 0 { outcome = "${model_text(owed)} more to pay" }
  if owed < 0 { outcome = "${model_text(-owed)} less to pay" }
  "{outcome}. A negative balance is a refund."
}

test "the top of a statement has every balance, the total and the losses left" (
  drawn: DrawnCase,
  corrections: List<DrawnCorrection>,
) {
  amended = drawn.amended(corrections)
  paragraphs = write("Mere", amended).split_text("\n\n").list()

  var rows: List<Text> = ["Balance to pay Filed Revised Change"], all_filed = 0, all_revised = 0
  for year in 0..drawn.years.size {
    filed = cents(amended.filed, Place { year, line: :balance })
    revised = cents(amended.revised, Place { year, line: :balance })
    rows.push("{2021 + year} {expected_balances(filed, revised)}")
    all_filed += filed
    all_revised += revised
  }

  rows.push("All years {expected_balances(all_filed, all_revised)}")
  expect paragraphs[1].lines().map(row => squeeze(row)) == rows

  var below: List<Text> = [expected_outcome(all_revised - all_filed)]
  last = 2020 + drawn.years.size
  for place in [at(last, :loss_carried), at(last, :rental_loss_carried)] {
    if cents(amended.filed, place) == cents(amended.revised, place) { continue }
    below.push("{place.line.title}, {last}: {expected_movement(amended, place)}")
  }

  expect paragraphs[2] == below.join("\n")
}

fn expected_charges(change: Int, interest: Int, penalty: Int) -> Text {
  total = signed(:balance, change + interest + penalty)
  "{signed(:balance, change)} {signed(:balance, interest)} {model_text(penalty)} {total}"
}

test "with rates, a table of each year's charges comes before the one total" (
  drawn: DrawnAmendment,
) {
  amended = drawn.amended()
  page = write("Mere", amended)
  var rows: List<Text> = ["Year Change Interest Penalty Total"]
  var change = 0, interest = 0, penalty = 0
  for index, year in model_charges(drawn, amended) {
    rows.push(
      "{2021 + index} {expected_charges(year.revised - year.filed, year.interest, year.penalty)}"
    )
    change += year.revised - year.filed
    interest += year.interest
    penalty += year.penalty
  }

  rows.push("All {expected_charges(change, interest, penalty)}")
  paragraphs = page.split_text("\n\n").list()
  expect paragraphs[2].lines().map(row => squeeze(row)) == rows
  expect paragraphs[3].lines()[0] == expected_outcome(change + interest + penalty)
  expect page.count(" to pay.") == 1
}

// Reads each printed period back into the percent of each of its days, which have to run on from
// the due date.
fn read_daily_rates(working: Str, due: Date) -> List<Int> {
  var daily = List<Int>()
  for row in working.lines() {
    words = row.words().list()
    [first, "to", last, count, _, "at", percent] = words.last_items(7) else continue
    expect day(first) == due.plus_days(daily.size + 1)
    rate = money.Rate.read(percent.trim_suffix("%")) else panic("no percent: {row}")
    daily.grow_by(count.to_int() else panic("no count: {row}"), rate.units)
    expect day(last.trim_suffix(":")) == due.plus_days(daily.size)
  }

  daily
}

test "each changed year's interest can be redone from its working" (drawn: DrawnAmendment) {
  amended = drawn.amended()
  paragraphs = write("Mere", amended).split_text("\n\n").list()
  for index, year in model_charges(drawn, amended) {
    change = year.revised - year.filed
    title = "{2021 + index}: {model_text(change.abs())} was {if change > 0 { "under" } else { "over" }}paid"
    found = paragraphs.first_where(paragraph => paragraph.starts_with(title))
    expect (found is none) == (change == 0)
    working = found else continue
    due = drawn_date(drawn.dues[index])
    expect working.contains("Due      {due}\n")
    expect read_daily_rates(working, due)
      == model_daily_rates(change, drawn.rates, drawn.dues[index], drawn.date)
    expect working.contains(drawn.case.years[index].rules.tax_rounding.description)
    expect working.trim().ends_with("Interest {signed(:balance, year.interest)}")
  }
}

test "each shortfall's penalty can be redone from its working" (drawn: DrawnAmendment) {
  amended = drawn.amended()
  page = squeeze(write("Mere", amended))
  for index, year in model_charges(drawn, amended) {
    title = "{2021 + index}: a shortfall of"
    if year.shortfall == 0 {
      expect not page.contains(title)
      continue
    }

    percent = money.format_percent(money.Rate.units(drawn.penalties[index]))
    expect page.contains(
      [
        "{title} {model_text(year.shortfall)}",
        "Filed {model_text(year.filed)}",
        "Careful {model_text(year.careful)}, with just the careless entries restored",
        "Revised {model_text(year.revised)}",
        "Rule Revised balance − the greater of the other two",
        "Penalty {percent} × {model_text(year.shortfall)},",
        "{drawn.case.years[index].rules.tax_rounding.description} → {model_text(year.penalty)}",
      ].join(" ")
    )
  }
}

// `items` has each caption, such as "Because", with what follows it.
data PrintedStep { place: Place, movement: Text, items: List<(Text, Text)> }

// Step [n] is at index n - 1, and belongs to the year whose heading it's under.
fn read_steps(page: Str) -> List<PrintedStep> {
  unwrapped = page.replace("\n" + " ".repeat(caption_width), " ")
  var printed = List<PrintedStep>(), year_number: Int? = none
  for row in unwrapped.lines() {
    if row.strip_prefix("Year to 31 March ") is some(digits) { year_number = digits.to_int() }
    number = year_number else continue
    if row.starts_with("[") {
      step = row.strip_prefix("[{printed.size + 1}] ") else panic("misnumbered: {row}")
      (title, some(figures)) = step.cut_text(": ") else panic("no figures: {row}")
      line = Line.all.first_where(line => line.title == title) else panic("no such line: {row}")
      printed.push(PrintedStep { place: at(number, line), movement: figures, items: [] })
    } else if row.starts_with(" ") {
      printed[printed.size - 1].items.push((row[..caption_width].trim(), row[caption_width..]))
    }
  }

  printed
}

fn expect_steps(page: Str, amended: Amendment, places: [Place]) {
  printed = read_steps(page)
  expect printed.map(step => step.place) == places
  for step in printed {
    expect step.movement == expected_movement(amended, step.place)
    expect step.items == expected_items(amended, step.place, printed)
  }
}

fn expected_items(amended: Amendment, place: Place, printed: [PrintedStep]) -> List<(Text, Text)> {
  if place.line.is_entry() { return [("Because", "It was corrected")] }

  var items = List<(Text, Text)>()
  for cause in reasons.causes(amended, place) {
    index = printed.find_where(step => step.place == cause) else panic("a cause isn't printed")
    change = cents(amended.revised, cause) - cents(amended.filed, cause)
    var reason = "[{index + 1}] {cause.line.title}"
    if cause.year != place.year { reason += " from {2021 + cause.year}" }
    reason += " {if change < 0 { "fell" } else { "rose" }} by {shown(cause.line, change.abs())}"
    items.push((if items.is_empty() { "Because" } else { "and" }, reason))
  }

  items.push(("Rule", wording.rule(amended.filed, place)))
  items.push(("Filed", wording.working(amended.filed, place)))
  items.push(("Revised", wording.working(amended.revised, place)))
  items
}

test "each [n] in a statement names the right step" (
  drawn: DrawnCase,
  corrections: List<DrawnCorrection>,
) {
  amended = drawn.amended(corrections)
  page = write("Mere", amended)
  expect_steps(page, amended, amended.changes())

  var corrected = ""
  for index, step in read_steps(page) {
    if not step.place.line.is_entry() { continue }
    corrected += "[{index + 1}] {step.place.line.title}, {2021 + step.place.year}: {step.movement}\n"
  }

  expect page.contains("What was corrected\n==================\n{corrected}\nYear to")
    == (amended.revised != amended.filed)
}

test "each [n] in one line's chain names the right step" (
  drawn: DrawnCase,
  corrections: List<DrawnCorrection>,
  choice: u8,
) {
  amended = drawn.amended(corrections)
  changes = amended.changes().reversed()
  if changes.is_empty() { return }
  chain = reasons.chain(amended, changes[Int(choice) % changes.size])
  expect_steps(steps(amended, chain), amended, chain)
}

test "each year's heading names just the schedules that weren't needed until now" (
  drawn: DrawnCase,
  corrections: List<DrawnCorrection>,
) {
  amended = drawn.amended(corrections)
  page = write("Mere", amended)
  for year in 0..drawn.years.size {
    var expected = "Year to 31 March {2021 + year}\n=====================\n"
    for schedule in Schedule.all {
      was_needed = model_needs(amended.filed.years[year], schedule)
      if model_needs(amended.revised.years[year], schedule) and not was_needed {
        expected += "Newly needed: {schedule.title}\n"
      }
    }

    expect page.contains("{expected}\n[")
      == (amended.revised.years[year] != amended.filed.years[year])
  }
}
