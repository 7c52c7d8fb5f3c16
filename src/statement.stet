// The amendment statement, as plain text.
import printf
import time { Date }
import unicode
import unicode/wrapping
import ./amendment { Amendment }
import ./charges { Charge, Totals }
import ./interest { Period, days_in_year }
import ./lines { Line, Schedule }
import ./money
import ./reasons
import ./returns { Place }
import ./summary
import ./wording

// This is what an 80-column terminal has room for, inside the reader's frame and scrollbar.
const page_width = 77
const caption_width = 13

pub fn write(taxpayer: Str, amended: Amendment) -> Text {
  yearly = charges.by_year(amended)
  charged = charge_texts(amended, yearly)

  var page = "AMENDMENT STATEMENT\nfor {printf.replace_control_chars(taxpayer)}\n"
  page += "as at {amended.date}\n\n"
  page += balance_table(amended)
  page += charged.summary
  page += outcome(amended, charges.add_up(yearly))

  changes = amended.changes()
  if changes.is_empty() { return page + "\nEvery line is as it was filed.\n" }

  page += correction_list(amended, changes)
  page += steps(amended, changes)
  page + charged.workings
}

// Explains these changes in turn.
pub fn steps(amended: Amendment, changes: [Place]) -> Text {
  // A step cites its causes by their numbers, so they have to be there before it.
  proved require reasons.has_every_cause(amended, changes) and returns.is_in_order(changes)

  var page = "", numbers = Map<Place, Int>()
  for index, place in changes {
    if index == 0 or changes[index - 1].year != place.year {
      page += year_heading(amended, place.year)
    }

    numbers[place] = index + 1
    page += "\n[{index + 1}] {place.line.title}: {movement(amended, place)}\n"
    page += if place.line.is_entry() {
      explain_entry(amended, place)
    } else {
      explain_calculation(amended, place, numbers)
    }
  }

  page
}

fn balance_table(amended: Amendment) -> Text {
  var rows: List<List<Text>> = [["Balance to pay", "Filed", "Revised", "Change"]]
  for row in summary.balances(amended) {
    title = if row.year_number is some(number) { "{number}" } else { "All years" }
    rows.push([
      title,
      money.format(row.filed),
      money.format(row.revised),
      money.format_change(row.change),
    ])
  }

  unicode.format_table(rows, [:left, :right, :right, :right])
}

// What interest and penalties add to a statement: a table near its top, and workings at its end.
data ChargeTexts { summary: Text = "", workings: Text = "" }

fn charge_texts(amended: Amendment, yearly: [Charge]) -> ChargeTexts {
  if amended.rates is none { return ChargeTexts {} }

  var interest_workings = "", penalty_workings = ""
  for year, charge in yearly {
    if charge.change != 0 { interest_workings += interest_working(amended, year, charge) }
    if charge.shortfall > 0 { penalty_workings += penalty_working(amended, year, charge) }
  }

  ChargeTexts {
    summary: "\n" + charge_table(amended, yearly),
    workings: section("Interest", interest_workings) + section("Penalties", penalty_workings),
  }
}

// A section with nothing in it is left out.
fn section(title: Str, content: Str) -> Text {
  if content.is_empty() { "" } else { heading(title) + content }
}

fn charge_table(amended: Amendment, yearly: [Charge]) -> Text {
  var rows: List<List<Text>> = [["Year", "Change", "Interest", "Penalty", "Total"]]
  for year, charge in yearly {
    rows.push(charge_row("{amended.year_number(year)}", charges.add_up([charge])))
  }

  rows.push(charge_row("All", charges.add_up(yearly)))
  unicode.format_table(rows, [:left, :right, :right, :right, :right])
}

fn charge_row(title: Str, owed: Totals) -> List<Text> {
  [
    title,
    money.format_wide_change(owed.change),
    money.format_wide_change(owed.interest),
    money.format_wide(owed.penalty),
    money.format_wide_change(owed.to_pay()),
  ]
}

// Says what there is to pay, and how the losses that are left for later returns have changed.
fn outcome(amended: Amendment, owed: Totals) -> Text {
  var text = "\n{owed.outcome()}. A negative balance is a refund.\n"
  for place in summary.losses_left(amended) {
    text += "{wording.name(amended, place)}: {movement(amended, place)}\n"
  }

  text
}

// Lists each corrected entry, with the number of its step.
fn correction_list(amended: Amendment, changes: [Place]) -> Text {
  var text = heading("What was corrected")
  for index, place in changes {
    if place.line.is_entry() { text += correction_row(amended, place, index + 1) }
  }

  text
}

fn correction_row(amended: Amendment, place: Place, number: Int) -> Text {
  row = "[{number}] {wording.name(amended, place)}: {movement(amended, place)}"
  if not amended.careless.has(place) { return "{row}\n" }
  with_mark = "{row}, careless"
  if with_mark.char_count() <= page_width { "{with_mark}\n" } else { "{row},\n    careless\n" }
}

fn year_heading(amended: Amendment, year: Size) -> Text {
  var text = heading("Year to 31 March {amended.year_number(year)}")
  for schedule in Schedule.all {
    if amended.is_newly_needed(year, schedule) { text += "Newly needed: {schedule.title}\n" }
  }

  text
}

fn heading(title: Str) -> Text { "\n{title}\n{"=".repeat(title.size)}\n" }

fn movement(amended: Amendment, place: Place) -> Text {
  figures = wording.figure_texts(amended, place)
  "{figures.filed} → {figures.revised} ({figures.change})"
}

fn explain_entry(amended: Amendment, place: Place) -> Text {
  note = printf.replace_control_chars(amended.note(place))
  item("Because", if note.is_empty() { "It was corrected" } else { "It was corrected: {note}" })
}

fn explain_calculation(amended: Amendment, place: Place, numbers: Map<Place, Int>) -> Text {
  var text = ""
  for index, cause in reasons.causes(amended, place) {
    number = numbers.get(cause) else panic("a cause comes before its effect")
    text += item(
      if index == 0 { "Because" } else { "and" },
      "[{number}] {wording.describe_change(amended, cause, place.year)}",
    )
  }

  text += item("Rule", wording.rule(amended.revised, place))
  text += item("Filed", wording.working(amended.filed, place))
  text + item("Revised", wording.working(amended.revised, place))
}

fn interest_working(amended: Amendment, year: Size, charge: Charge) -> Text {
  size = money.format(charge.change.abs())
  rounding = amended.rules(year).tax_rounding
  (fault, effect) = if charge.change > 0 {
    ("underpaid", "charged")
  } else {
    ("overpaid", "credited")
  }

  overdue = charges.overdue_periods(amended, year).map(period => period_text(period))

  var text = "\n{amended.year_number(year)}: {size} was {fault}\n"
  text += item("Due", "{charges.due(amended, year)}")
  text += item(
    "Days",
    if overdue.is_empty() { "None overdue as at {amended.date}" } else { overdue.join("\n") },
  )
  text += item(
    "Rule",
    "{size} × days × percent ÷ {days_in_year}, added up over the rates,\n{rounding.description}, and {effect}",
  )
  text + item("Interest", money.format_change(charge.interest))
}

fn period_text(period: Period) -> Text {
  dates = "{Date.from_day_number(period.first)} to {Date.from_day_number(period.last)}"
  "{dates}: {period.days().with_noun("day")} at {money.format_percent(period.percent)}"
}

fn penalty_working(amended: Amendment, year: Size, charge: Charge) -> Text {
  shortfall = money.format(charge.shortfall)
  percent = money.format_percent(charges.penalty_percent(amended, year))
  rounding = amended.rules(year).tax_rounding

  var text = "\n{amended.year_number(year)}: a shortfall of {shortfall}\n"
  text += item("Filed", money.format(amended.filed.balance(year)))
  text += item(
    "Careful",
    "{money.format(charge.careful_balance)}, with just the careless entries restored",
  )
  text += item("Revised", money.format(amended.revised.balance(year)))
  text += item("Rule", "Revised balance − the greater of the other two")
  text + item(
    "Penalty",
    "{percent} × {shortfall}, {rounding.description} → {money.format(charge.penalty)}",
  )
}

fn item(caption: Str, content: Str) -> Text {
  rows =
    wrapping.at_spaces(content, F64(page_width - caption_width), word => F64(word.char_count()))
  "    {caption}".pad_end(caption_width) + rows.join("\n" + " ".repeat(caption_width)) + "\n"
}
