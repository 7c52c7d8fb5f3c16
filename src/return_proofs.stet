// What holds of every run of years.
part of returns

// The places are in the order in which they're worked out, and none is there twice.
pub spec fn is_in_order(places: [Place]) -> Bool {
  every later in 0..places.size {
    every earlier in 0..later { places[earlier].is_before(places[later]) }
  }
}

pub spec fn sheet_before(years: [Year], year: Int, opening: Sheet) -> Sheet {
  if 0 < year <= years.size { years[year - 1].sheet } else { opening }
}

pub spec fn is_calculated(years: [Year], year: Int, opening: Sheet) -> Bool {
  0 <= year < years.size
    and follows_rules(years[year].sheet, years[year].rules, sheet_before(years, year, opening))
}

// The balances of the first `count` years, in cents.
pub spec fn Returns.owed(self, count: Int) -> Int {
  if count <= 0 or count > @years.size { return 0 }
  @owed(count - 1) + @years[count - 1].sheet.get(:balance).units
}

pub spec fn same_rules(a: [Year], b: [Year]) -> Bool {
  a.size == b.size and every year in 0..a.size {
    a[year].number == b[year].number and a[year].rules == b[year].rules
  }
}

// This entry has the new amount, and every other entry is as it was.
pub spec fn only_enters(before: [Year], after: [Year], place: Place, amount: Money) -> Bool {
  before.size == after.size and every year in 0..after.size {
    every line: Line {
      is_target = year == place.year and line == place.line
      if line.is_entry() {
        after[year].sheet.get(line) == if is_target { amount } else { before[year].sheet.get(line) }
      }
    }
  }
}

// The run has `other`'s entries in these places, and otherwise `base`'s entries and rules.
pub spec fn Returns.mixes(self, base: Returns, other: Returns, places: Set<Place>) -> Bool {
  same_rules(@years, base.years)
    and @opening == base.opening
    and other.years.size == @years.size
    and every year in 0..@years.size {
      every line: Line {
        source = if places.has(Place { year, line }) {
          other.years[year].sheet
        } else {
          base.years[year].sheet
        }

        if line.is_entry() { @years[year].sheet.get(line) == source.get(line) }
      }
    }
}

pub proof fn same_entries_same_years(a: Returns, b: Returns, count: Size) {
  require same_rules(a.years, b.years) and a.opening == b.opening and count <= a.years.size
  require every year in 0..count { same_entries(a.years[year].sheet, b.years[year].sheet) }
  claim every year in 0..count {
    formulas.same_figures(a.years[year].sheet, b.years[year].sheet)
  }

  if count > 0 {
    last = count - 1
    same_entries_same_years(a, b, last)
    formulas.same_entries_same_lines(
      a.years[last].sheet,
      b.years[last].sheet,
      a.years[last].rules,
      sheet_before(a.years, last, a.opening),
      sheet_before(b.years, last, b.opening),
      Line.all.size,
    )
  }
}
