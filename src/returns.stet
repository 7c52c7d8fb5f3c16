// A run of consecutive years, each worked out from its own entries and the year before it.
import ./formulas { work_out }
import ./lines { Line, Schedule }
import ./money { Amount, Money }
import ./rules { Rules }
import ./sheet { Sheet }

// A tax year is named for the 31 March on which it ends.
pub type YearNumber = Int where 1000 <= it <= 9999

pub data Year { number: YearNumber, rules: Rules, sheet: Sheet }

// One line of one year. `year` is a position in the run of years.
pub data Place { year: Size, line: Line }

pub fn Place.is_before(self, other: Place) -> Bool {
  @year < other.year or (@year == other.year and Int(@line) < Int(other.line))
}

// `opening` stands for the year before the first, and holds the losses that were carried out of it.
pub type Returns { pub readonly opening: Sheet, pub readonly years: List<Year> }

// Only the entries in each year's sheet matter, since its other lines are worked out here.
pub fn Returns.new(
  opening_loss: Amount,
  opening_rental_loss: Amount,
  take years: List<Year>,
) -> Returns {
  var opening = sheet.blank()
  opening.set(:loss_carried, opening_loss)
  opening.set(:rental_loss_carried, opening_rental_loss)
  work_out_from(0, edit years, opening)
  Returns { opening, years }
}

pub fn Returns.get(self, place: Place) -> Money {
  require place.year < @years.size

  @years[place.year].sheet.get(place.line)
}

// An optional schedule is needed once any of its figures isn't 0.
pub fn Returns.needs(self, year: Size, schedule: Schedule) -> Bool {
  require year < @years.size

  not schedule.is_optional
    or Line.all.any(line => line.schedule == schedule and @get(Place { year, line }) != 0)
}

// Changes an entry, and works out its year and the later ones again.
pub fn Returns.enter(edit self, place: Place, amount: Amount) {
  require place.year < @years.size and place.line.accepts(amount)

  @years[place.year].sheet.set(place.line, amount)
  work_out_from(place.year, edit @years, @opening)
}

fn work_out_from(first: Size, edit years: [Year], opening: Sheet) {
  for index in first..years.size {
    previous = if index == 0 { opening } else { years[index - 1].sheet }
    edit year = years[index]
    work_out(edit year.sheet, year.rules, previous)
  }
}
