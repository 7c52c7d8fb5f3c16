// The figures at the top of the statement.
import ./amendment { Amendment }
import ./formulas { formula_for }
import ./lines { Line }
import ./money { Money }
import ./returns { Place }
import ./rules { Rules }

// `year_number` is none in the row for all the years.
pub data BalanceRow { year_number: Int?, filed: Money, revised: Money, change: Money }

spec fn BalanceRow.shows(self, filed_cents: Int, revised_cents: Int) -> Bool {
  @filed.units == filed_cents
    and @revised.units == revised_cents
    and filed_cents + @change.units == revised_cents
}

// Returns a row for each year, and then one that adds them up.
pub fn balances(amended: Amendment) -> List<BalanceRow> {
  spec count = amended.year_count()
  claim result.size == count + 1
  claim every year in 0..count { is_row_for(result[year], amended, year) }
  claim result[count].year_number is none
  claim result[count].shows(amended.filed.owed(count), amended.revised.owed(count))

  var rows = List<BalanceRow>(), all_filed: Money = 0, all_revised: Money = 0
  for year in 0..amended.year_count() {
    invariant rows.size == year and every done in 0..year { is_row_for(rows[done], amended, done) }

    filed = amended.filed.balance(year)
    revised = amended.revised.balance(year)
    rows.push(BalanceRow(amended.year_number(year), filed, revised))
    all_filed += filed
    all_revised += revised
  }

  rows.push(BalanceRow(none, all_filed, all_revised))
  rows
}

fn BalanceRow.new(year_number: Int?, filed: Money, revised: Money) -> BalanceRow {
  BalanceRow { year_number, filed, revised, change: revised - filed }
}

spec fn is_row_for(row: BalanceRow, amended: Amendment, year: Int) -> Bool {
  if not 0 <= year < amended.year_count() { return false }
  filed = amended.filed.years[year]
  revised = amended.revised.years[year]
  row.year_number is some(number)
    and number == filed.number
    and row.shows(filed.sheet.get(:balance).units, revised.sheet.get(:balance).units)
}

// A change in the losses that are left isn't in any balance yet, but will be in a later return's.
pub fn losses_left(amended: Amendment) -> List<Place> {
  require amended.year_count() > 0
  claim every place in result {
    place.year == amended.year_count() - 1
      and place.line is :loss_carried | :rental_loss_carried
      and amended.has_changed(place)
  }

  // Whatever its rules, the next return brings in no change that the taxpayer hasn't been told of.
  claim every next_rules: Rules {
    every line: Line {
      if formula_for(line, next_rules) is :brought_forward(carried) {
        left = Place { year: amended.year_count() - 1, line: carried }
        result.has(left) or not amended.has_changed(left)
      }
    }
  }

  var places = List<Place>()
  for line in [Line.loss_carried, Line.rental_loss_carried] {
    place = Place { year: amended.year_count() - 1, line }
    if amended.has_changed(place) { places.push(place) }
  }

  places
}
