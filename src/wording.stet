// Puts a line into words: its name, its figures, how it changed, its rule and its working.
import ./amendment { Amendment }
import ./formulas { Formula, formula_for }
import ./lines { Line }
import ./money { Money, format, format_percent }
import ./returns { Place, Returns }
import ./rules { Band, income_in_band }
import ./sheet { Sheet }

pub fn name(amended: Amendment, place: Place) -> Text {
  "{place.line.title}, {amended.year_number(place.year)}"
}

// `change` is blank if there's none.
pub data FigureTexts { filed: Text, revised: Text, change: Text }

pub fn figure_texts(amended: Amendment, place: Place) -> FigureTexts {
  line = place.line
  change = amended.difference(place)
  sign = if change > 0 { "+" } else { "" }
  FigureTexts {
    filed: line.format(amended.filed.get(place)),
    revised: line.format(amended.revised.get(place)),
    change: if change == 0 { "" } else { sign + line.format(change) },
  }
}

// Says how a changed line has moved. Its year is named if it isn't the one that's being read.
pub fn describe_change(amended: Amendment, place: Place, year_in_view: Size) -> Text {
  change = amended.difference(place)
  year = if place.year == year_in_view { "" } else { " from {amended.year_number(place.year)}" }
  direction = if change > 0 { "rose" } else { "fell" }
  "{place.line.title}{year} {direction} by {place.line.format(change.abs())}"
}

pub fn rule(run: Returns, place: Place) -> Text {
  year = run.years[place.year]
  match formula_for(place.line, year.rules) {
    :entered => "Entered on the return"
    :not_in_force => "Not part of the {year.number} rules"
    :brought_forward(line) => "{line.title} from {year.number - 1}"
    :total(plus, minus) => sum_text(plus, minus, line => Text(line.title))
    :shortfall(line) => "The amount by which {line.title} is below 0"
    :capped(line, cap) => "The lesser of {line.title} and {cap.title}, but at least 0"
    :rounded_excess(line, less, rounding) => {
      "{line.title} − {less.title}, at least 0, {rounding.description}"
    }
    :share(line, percent, rounding) => {
      "{format_percent(percent)} of {line.title}, {rounding.description}"
    }
    :banded(income, _, rounding) => {
      "{income.title} at the {year.number} rates, {rounding.description}"
    }
    :per_child(_, first, each_other) => {
      "{format(first)} for the first child, and {format(each_other)} for each other"
    }
    :granted(amount, income, min_income, unless) => {
      "{format(amount)} if {income.title} is at least {format(min_income)} and {unless.title} is 0"
    }
    :abated(full, income, abatement, rounding) => {
      reduction =
        "{format_percent(abatement.percent)} of {income.title} above {format(abatement.above)}"
      "{full.title} − ({reduction}, {rounding.description}), but at least 0"
    }
  }
}

pub fn working(run: Returns, place: Place) -> Text {
  year = run.years[place.year]
  figure = place.line.format(run.get(place))
  sum = arithmetic(formula_for(place.line, year.rules), year.sheet) else return figure
  "{sum} → {figure}"
}

// Returns none for a figure that's only entered or copied.
fn arithmetic(formula: Formula, now: Sheet) -> Text? {
  match formula {
    :entered | :not_in_force | :brought_forward(_) => none
    :total(plus, minus) => sum_text(plus, minus, line => operand(now, line))
    :shortfall(line) => "{line.title} of {format(now.get(line))}"
    :capped(line, cap) => "lesser of {operand(now, line)} and {operand(now, cap)}"
    :rounded_excess(line, less, _) => "{operand(now, line)} − {operand(now, less)}"
    :share(line, percent, _) => "{format_percent(percent)} × {operand(now, line)}"
    :banded(income, bands, _) => band_text(now.get(income), bands)
    :per_child(line, _, _) => now.get(line).to_int(:down).with_noun("child", "children")
    :granted(_, income, _, unless) => {
      "{income.title} of {format(now.get(income))}, {unless.title} of {format(now.get(unless))}"
    }
    :abated(full, income, abatement, _) => {
      excess = format(abatement.excess(now.get(income)))
      "{operand(now, full)} − {format_percent(abatement.percent)} × {excess}"
    }
  }
}

fn sum_text(plus: [Line], minus: [Line], term: fn(Line) -> Text) -> Text {
  var text = plus.map(line => term(line)).join(" + ")
  for line in minus { text += " − {term(line)}" }
  text
}

// The first band is always shown, and the others only if the income reaches them.
fn band_text(income: Money, bands: [Band]) -> Text {
  var terms = List<Text>()
  for index, band in bands {
    taxed = income_in_band(income, bands, index)
    if index == 0 or taxed > 0 {
      terms.push("{format_percent(band.percent)} × {format(taxed)}")
    }
  }

  terms.join(" + ")
}

fn operand(now: Sheet, line: Line) -> Text {
  figure = now.get(line)
  if figure < 0 { "({format(figure)})" } else { format(figure) }
}
