// The filed returns, beside a revised copy that takes the officer's corrections.
import time { Date }
import ./formulas { same_entries }
import ./interest { InterestRate, Rates }
import ./lines { Line, Schedule }
import ./money { Amount, Money }
import ./returns { Place, Returns, Year, only_enters, same_rules }
import ./rules { Rules }

const max_likely_years_late = 10

pub type MarkRefusal = no_rates | calculated | as_filed

// `notes` has the officer's reason for each correction that she gave one for, and `date` is the day
// that the statement is as at. Without `rates`, there's neither interest nor a penalty.
pub type Amendment {
  pub readonly filed: Returns,
  pub readonly revised: Returns,
  pub readonly rates: Rates?,
  pub readonly date: Date,
  pub readonly careless: Set<Place> = Set(),
  notes: Map<Place, Text> = Map(),
}
  claim same_rules(@filed.years, @revised.years) and @filed.opening == @revised.opening

  claim if @rates is some(rates) { have_terms(@filed.years, rates) }

  // Only a corrected entry is ever marked.
  claim every place in @careless { @rates is not none and is_corrected(place, @filed, @revised) }

  // The filed figures are never overwritten.
  claim every method { @filed == old @filed and @rates == old @rates }

spec fn is_corrected(place: Place, filed: Returns, revised: Returns) -> Bool {
  place.year < min(filed.years.size, revised.years.size)
    and place.line.is_entry()
    and filed.years[place.year].sheet.get(place.line)
      != revised.years[place.year].sheet.get(place.line)
}

// Every year has a penalty and a due date, and a rate is in force by then.
fn have_terms(years: [Year], rates: [InterestRate]) -> Bool {
  rates.size > 0 and years.all(year => {
    year.rules.penalty_percent is not none and year.rules.due is some(due) and rates[0].from <= due
  })
}

pub fn Amendment.new(take filed: Returns, take rates: Rates?, date: Date) -> Amendment {
  require if rates is some(listed) { have_terms(filed.years, listed) }
  claim result.filed == old filed and result.revised == old filed
  claim result.rates == old rates and result.date == date and result.careless.is_empty()

  Amendment { filed, revised: filed, rates, date }
}

pub fn Amendment.year_count(self) -> Size { @filed.years.size }

pub fn Amendment.year_number(self, year: Size) -> Int { @filed.years[year].number }

// The filed and the revised returns always have the same rules.
pub fn Amendment.rules(self, year: Size) -> read Rules { @filed.years[year].rules }

// An entry that's back at its filed figure is no longer a correction, so it has no note or mark.
pub fn Amendment.correct(edit self, place: Place, amount: Amount, note: Str = "") {
  require place.year < @year_count() and place.line.accepts(amount)
  claim only_enters(old @revised.years, @revised.years, place, amount)
  claim every year in 0..place.year { @revised.years[year] == (old @revised.years)[year] }
  claim every marked: Place {
    @careless.has(marked)
      == ((old @careless).has(marked) and (marked != place or amount != @filed.get(place)))
  }

  @revised.enter(place, amount)
  if amount == @filed.get(place) { @careless.swap_remove(place) }
  if note.is_empty() or amount == @filed.get(place) {
    _ = @notes.swap_remove(place)
  } else {
    @notes[place] = note
  }
}

pub fn Amendment.restore(edit self, place: Place) {
  require place.year < @year_count()
  claim only_enters(old @revised.years, @revised.years, place, @filed.get(place))

  @correct(place, @filed.get(place))
}

pub fn Amendment.restore_all(edit self) {
  claim @revised == @filed

  @revised = @filed
  @notes.clear()
  @careless.clear()
}

pub fn Amendment.set_date(edit self, date: Date) {
  claim @date == date and @revised == old @revised

  @date = date
}

// A date that's before the first year's end, or long after the last's, may have been mistyped.
pub fn Amendment.has_unlikely_date(self) -> Bool {
  require @year_count() > 0

  // These aren't Dates, since the latest can be after the year 9999.
  earliest = (@year_number(0), 3, 31)
  latest = (@year_number(@year_count() - 1) + max_likely_years_late, 3, 31)
  date = (Int(@date.year), Int(@date.month), Int(@date.day))
  date < earliest or date > latest
}

// Says why this line can't be marked careless, or returns none if it can.
pub fn Amendment.mark_refusal(self, place: Place) -> MarkRefusal? {
  require place.year < @year_count()

  if @rates is none { return :no_rates }
  if not place.line.is_entry() { return :calculated }
  if not @has_changed(place) { return :as_filed }
  none
}

pub fn Amendment.toggle_careless(edit self, place: Place) {
  require place.year < @year_count()
  claim @revised == old @revised
  claim succeeds == (@rates is not none and is_corrected(place, @filed, @revised))
  claim every marked: Place {
    (@careless.has(marked) != (old @careless).has(marked)) == (succeeds and marked == place)
  }

  if @mark_refusal(place) is some(refusal) { fail refusal }
  if @careless.has(place) { @careless.swap_remove(place) } else { @careless.add(place) }
}

pub fn Amendment.note(self, place: Place) -> Str { @notes.get(place) else "" }

pub fn Amendment.difference(self, place: Place) -> Money {
  require place.year < @year_count()
  claim result.units
    == @revised.years[place.year].sheet.get(place.line).units
      - @filed.years[place.year].sheet.get(place.line).units

  @revised.get(place) - @filed.get(place)
}

pub fn Amendment.balance_change(self, year: Size) -> Money {
  @difference(Place { year, line: :balance })
}

pub fn Amendment.has_changed(self, place: Place) -> Bool {
  require place.year < @year_count()
  claim result
    == (@revised.years[place.year].sheet.get(place.line)
      != @filed.years[place.year].sheet.get(place.line))

  @revised.get(place) != @filed.get(place)
}

pub fn Amendment.has_corrections(self) -> Bool { @revised != @filed }

// Returns every line that has changed, in the order in which they're worked out.
pub fn Amendment.changes(self) -> List<Place> {
  claim every place: Place {
    result.has(place) == (place.year < @year_count() and @has_changed(place))
  }

  claim returns.is_in_order(result)

  var changed = List<Place>()
  for year in 0..@year_count() {
    for line in Line.all {
      if @has_changed(Place { year, line }) { changed.push(Place { year, line }) }
    }
  }

  changed
}

pub spec fn Amendment.has_figure(self, year: Size, line: Line) -> Bool {
  year < @year_count()
    and (@filed.years[year].sheet.get(line) != 0 or @revised.years[year].sheet.get(line) != 0)
}

pub spec fn Amendment.calls_for(self, year: Size, schedule: Schedule) -> Bool {
  match schedule {
    :main_return | :income | :tax | :assessment => true
    :business | :rental | :losses => any line: Line {
      line.schedule == schedule and @has_figure(year, line)
    }
    :family => @has_figure(year, :family_credit) or @has_figure(year, :family_received)
    :earner => @has_figure(year, :earner_credit)
    :donations => @has_figure(year, :donation_credit)
  }
}

// A schedule that was filed stays on the form even if it's emptied, to show its differences.
pub fn Amendment.needs(self, year: Size, schedule: Schedule) -> Bool {
  require year < @year_count()
  claim never panics
  claim result == @calls_for(year, schedule)

  // No figure counts from a schedule that's left off. No other proof relies on this claim. It's a
  // check on `calls_for`, whose list of lines could otherwise miss one.
  claim result or every line: Line {
    if line.schedule == schedule and not line.is_credit_working() {
      @filed.get(Place { year, line }) == 0 and @revised.get(Place { year, line }) == 0
    }
  }

  @filed.needs(year, schedule) or @revised.needs(year, schedule)
}

// The filed return didn't need this schedule, so the form calls it NEW.
pub fn Amendment.is_newly_needed(self, year: Size, schedule: Schedule) -> Bool {
  @revised.needs(year, schedule) and not @filed.needs(year, schedule)
}

// This schedule has come onto the form since that earlier state, as after her last correction.
pub fn Amendment.has_opened(self, year: Size, schedule: Schedule, since: Amendment) -> Bool {
  @needs(year, schedule) and not since.needs(year, schedule)
}

// Restoring the original entries brings every difference back to exactly zero, however the
// amendment got there. With a smaller `count`, it says the same of the years before a correction.
pub proof fn restored_entries_leave_no_difference(amended: Amendment, count: Size) {
  require count <= amended.year_count()
  require every year in 0..count {
    same_entries(amended.filed.years[year].sheet, amended.revised.years[year].sheet)
  }

  claim every year: Size {
    every line: Line {
      if year < count { amended.difference(Place { year, line }) == 0 }
    }
  }

  returns.same_entries_same_years(amended.filed, amended.revised, count)
}
