// The table of interest and penalties, and their workings.
part of statement

// What interest and penalties add to a statement: a table near its top, and workings at its end.
data ChargeTexts { summary: Text = "", workings: Text = "" }

fn charge_texts(amended: Amendment, yearly: [Charge]) -> ChargeTexts {
  if amended.rates is none { return ChargeTexts {} }

  var interest_workings = "", penalty_workings = ""
  for year, charge in yearly {
    if charge.change != 0 { interest_workings += interest_working(amended, year, charge) }
    if charge.shortfall > 0 { penalty_workings += penalty_working(amended, year, charge) }
  }

  ChargeTexts {
    summary: "\n" + charge_table(amended, yearly),
    workings: section("Interest", interest_workings) + section("Penalties", penalty_workings),
  }
}

// A section with nothing in it is left out.
fn section(title: Str, content: Str) -> Text {
  if content.is_empty() { "" } else { heading(title) + content }
}

fn charge_table(amended: Amendment, yearly: [Charge]) -> Text {
  var rows: List<List<Text>> = [["Year", "Change", "Interest", "Penalty", "Total"]]
  for year, charge in yearly {
    rows.push(charge_row("{amended.year_number(year)}", charges.add_up([charge])))
  }

  rows.push(charge_row("All", charges.add_up(yearly)))
  unicode.format_table(rows, [:left, :right, :right, :right, :right])
}

fn charge_row(title: Str, owed: Totals) -> List<Text> {
  [
    title,
    money.format_wide_change(owed.change),
    money.format_wide_change(owed.interest),
    money.format_wide(owed.penalty),
    money.format_wide_change(owed.to_pay()),
  ]
}

fn interest_working(amended: Amendment, year: Size, charge: Charge) -> Text {
  size = money.format(charge.change.abs())
  rounding = amended.rules(year).tax_rounding
  (fault, effect) = if charge.change > 0 {
    ("underpaid", "charged")
  } else {
    ("overpaid", "credited")
  }

  overdue = charges.overdue_periods(amended, year).map(period => period_text(period))

  var text = "\n{amended.year_number(year)}: {size} was {fault}\n"
  text += item("Due", "{charges.due(amended, year)}")
  text += item(
    "Days",
    if overdue.is_empty() { "None overdue as at {amended.date}" } else { overdue.join("\n") },
  )
  text += item(
    "Rule",
    "{size} × days × percent ÷ {days_in_year}, added up over the rates,\n{rounding.description}, and {effect}",
  )
  text + item("Interest", money.format_change(charge.interest))
}

fn period_text(period: Period) -> Text {
  dates = "{Date.from_day_number(period.first)} to {Date.from_day_number(period.last)}"
  "{dates}: {period.days().with_noun("day")} at {money.format_percent(period.percent)}"
}

fn penalty_working(amended: Amendment, year: Size, charge: Charge) -> Text {
  shortfall = money.format(charge.shortfall)
  percent = money.format_percent(charges.penalty_percent(amended, year))
  rounding = amended.rules(year).tax_rounding

  var text = "\n{amended.year_number(year)}: a shortfall of {shortfall}\n"
  text += item("Filed", money.format(amended.filed.balance(year)))
  text += item(
    "Careful",
    "{money.format(charge.careful_balance)}, with just the careless entries restored",
  )
  text += item("Revised", money.format(amended.revised.balance(year)))
  text += item("Rule", "Revised balance − the greater of the other two")
  text + item(
    "Penalty",
    "{percent} × {shortfall}, {rounding.description} → {money.format(charge.penalty)}",
  )
}
