// A run of consecutive years, each worked out from its own entries and the year before it.
part return_proofs

import ./formulas { follows_rules, formula_for, same_entries, work_out }
import ./lines { Line, Schedule }
import ./money { Amount, Money }
import ./rules { Rules }
import ./sheet { Sheet }

// A tax year is named for the 31 March on which it ends.
pub type YearNumber = Int where 1000 <= it <= 9999

pub data Year { number: YearNumber, rules: Rules, sheet: Sheet }

// One line of one year. `year` is a position in the run of years.
pub data Place { year: Size, line: Line }

pub fn Place.is_before(self, other: Place) -> Bool {
  @year < other.year or (@year == other.year and Int(@line) < Int(other.line))
}

// `opening` stands for the year before the first, and holds the losses that were carried out of it.
pub type Returns { pub readonly opening: Sheet, pub readonly years: List<Year> }
  // Each year is calculated under its own rules and rounding.
  claim every year in 0..@years.size { is_calculated(@years, year, @opening) }
  claim @opening.get(:loss_carried) >= 0 and @opening.get(:rental_loss_carried) >= 0

// Only the entries in each year's sheet matter, since its other lines are worked out here.
pub fn Returns.new(
  opening_loss: Amount,
  opening_rental_loss: Amount,
  take years: List<Year>,
) -> Returns {
  claim result.opening.get(:loss_carried) == opening_loss
  claim result.opening.get(:rental_loss_carried) == opening_rental_loss
  claim same_rules(result.years, old years)
  claim every year in 0..result.years.size {
    same_entries(result.years[year].sheet, (old years)[year].sheet)
  }

  var opening = sheet.blank()
  opening.set(:loss_carried, opening_loss)
  opening.set(:rental_loss_carried, opening_rental_loss)
  work_out_from(0, edit years, opening)
  Returns { opening, years }
}

pub fn Returns.get(self, place: Place) -> Money {
  require place.year < @years.size

  @years[place.year].sheet.get(place.line)
}

pub fn Returns.balance(self, year: Size) -> Money { @get(Place { year, line: :balance }) }

pub fn Returns.balances(self) -> List<Money> { @years.map(year => year.sheet.get(:balance)) }

// An optional schedule is needed once any of its figures isn't 0, apart from a credit's workings.
pub fn Returns.needs(self, year: Size, schedule: Schedule) -> Bool {
  require year < @years.size

  // No figure counts from a schedule that isn't shown.
  claim result or every line: Line {
    if line.schedule == schedule and not line.is_credit_working() {
      @years[year].sheet.get(line) == 0
    }
  }

  not schedule.is_optional or Line.all.any(line => {
    line.schedule == schedule and not line.is_credit_working() and @get(Place { year, line }) != 0
  })
}

// Changes an entry, and works out its year and the later ones again.
pub fn Returns.enter(edit self, place: Place, amount: Amount) {
  require place.year < @years.size and place.line.accepts(amount)
  claim same_rules(@years, old @years) and @opening == old @opening
  claim only_enters(old @years, @years, place, amount)

  // A correction never changes an earlier year.
  claim every year in 0..place.year { @years[year] == (old @years)[year] }

  @years[place.year].sheet.set(place.line, amount)
  work_out_from(place.year, edit @years, @opening)
}

// Works out every year again, with the other run's entries in just these places.
pub fn Returns.with_entries_from(self, other: Returns, places: Set<Place>) -> Returns {
  require other.years.size == @years.size
  claim result.mixes(self, other, places)

  var years = copy @years
  for place in places {
    invariant same_rules(years, @years)
    invariant every year in 0..years.size {
      every line: Line {
        is_done = places.has(Place { year, line }) and not _rest.has(Place { year, line })
        years[year].sheet.get(line)
          == if is_done { other.years[year].sheet.get(line) } else { @years[year].sheet.get(line) }
      }
    }

    years[place.year].sheet.set(place.line, other.get(place))
  }

  work_out_from(0, edit years, @opening)
  Returns { opening: @opening, years }
}

fn work_out_from(first: Size, edit years: [Year], opening: Sheet) {
  proved require first <= years.size
  proved require every year in 0..first { is_calculated(years, year, opening) }
  claim every year in 0..years.size { is_calculated(years, year, opening) }
  claim same_rules(years, old years)
  claim every year in 0..years.size { same_entries(years[year].sheet, (old years)[year].sheet) }
  claim every year in 0..first { years[year] == (old years)[year] }

  for index in first..years.size {
    // A year reads only the one before it, so working it out leaves the earlier ones right.
    invariant every year in 0..index { is_calculated(years, year, opening) }

    previous = if index == 0 { opening } else { years[index - 1].sheet }
    edit current = years[index]
    work_out(edit current.sheet, current.rules, previous)
  }
}
