// Reads a taxpayer's filed returns from JSON, and refuses any that don't add up.
import json { Json }
import time { Date }
import ./interest { InterestRate, Rates, max_rates }
import ./lines { Line }
import ./money { Amount, Money }
import ./returns { Place, Returns, Year, YearNumber }
import ./rules { Rules }
import ./sheet { Sheet }

pub data Case { taxpayer: Text, filed: Returns, rates: Rates? }

pub data InvalidCase { message: Text }

data CaseFile is Json {
  taxpayer: Text,
  opening_loss: Amount = 0,
  opening_rental_loss: Amount = 0,
  interest_rates: List<InterestRate>? = none,
  years: List<FiledYear>,
}

// `filed` has the entries that aren't 0, the balance, and any other calculated lines.
data FiledYear { year: YearNumber, rules: Rules, filed: Map<Text, Money> }

// The returns have the file's own opening losses and years, and no year is skipped.
spec fn CaseFile.describes(self, run: Returns) -> Bool {
  run.opening.get(:loss_carried) == @opening_loss
    and run.opening.get(:rental_loss_carried) == @opening_rental_loss
    and run.years.size == @years.size
    and @years.size > 0
    and every year in 0..@years.size { @years[year].describes(run.years[year]) }
    and every year in 1..@years.size { @years[year].year == @years[year - 1].year + 1 }
}

spec fn FiledYear.describes(self, year: Year) -> Bool {
  @gives_entries(year) and @agrees_with(year.sheet)
}

spec fn FiledYear.gives_entries(self, year: Year) -> Bool {
  year.number == @year and year.rules == @rules and every line: Line {
    figure = year.sheet.get(line)
    if line.is_entry() {
      figure == (@filed.get(line.name) else 0) and line.accepts(figure)
    }
  }
}

spec fn FiledYear.agrees_with(self, worked: Sheet) -> Bool {
  @filed.has("balance") and every name, figure in @filed {
    Line.from_name(name) is some(line) and worked.get(line) == figure
  }
}

spec fn FiledYear.has_right_terms(self, rates: Rates?) -> Bool {
  listed = rates else return @rules.due is none and @rules.penalty_percent is none
  @rules.penalty_percent is not none
    and @rules.due is some(due)
    and (due.year > @year or (due.year == @year and due.month > 3))
    and listed[0].from <= due
}

pub fn parse(bytes: [u8]) -> Case {
  claim if succeeds {
    json.decode_strict<CaseFile>(bytes) returns file
      and result.taxpayer == file.taxpayer
      and file.describes(result.filed)
  }

  claim if succeeds {
    json.decode_strict<CaseFile>(bytes) returns file
      and result.rates == file.interest_rates
      and every filed in file.years { filed.has_right_terms(result.rates) }
  }

  file = json.decode_strict<CaseFile>(bytes) catch e {
    // The error's own text hides the names of the filed lines.
    fail InvalidCase { message: if e.path.is_empty() { "{e}" } else { "{e.path}: {e.reason}" } }
  }

  if file.years.is_empty() { fail InvalidCase { message: "it has no years" } }
  rates = file.checked_rates()
  for filed in file.years { filed.check_terms(rates) }

  var years = List<Year>()
  for filed in file.years {
    // A year that's left out might have used the loss that's carried across it.
    if years.last() is some(last) and filed.year != last.number + 1 {
      fail filed.invalid("expected the year after {last.number}")
    }

    years.push(filed.to_year())
  }

  worked = Returns.new(file.opening_loss, file.opening_rental_loss, years)
  for year, filed in file.years { filed.check_against(worked, year) }
  Case { taxpayer: file.taxpayer, filed: worked, rates }
}

fn CaseFile.checked_rates(self) -> Rates? {
  claim if succeeds { result == @interest_rates }

  rates = try @interest_rates
  if not 1 <= rates.size <= max_rates {
    fail InvalidCase { message: "interest_rates: must have 1 to {max_rates} rates" }
  }

  for index in 1..rates.size {
    previous = rates[index - 1].from
    if rates[index].from <= previous {
      fail InvalidCase {
        message: "interest_rates[{index}].from: must be after the rate before it, from {previous}",
      }
    }
  }

  rates
}

// Checks the year's due date and penalty.
fn FiledYear.check_terms(self, rates: Rates?) {
  claim succeeds == @has_right_terms(rates)

  if rates is not some(listed) {
    if @rules.due is not none { fail @invalid("due isn't allowed without interest_rates") }
    if @rules.penalty_percent is not none {
      fail @invalid("penalty_percent isn't allowed without interest_rates")
    }

    return
  }

  due = @rules.due else fail @invalid("due is missing, and interest_rates needs it")
  if @rules.penalty_percent is none {
    fail @invalid("penalty_percent is missing, and interest_rates needs it")
  }

  year_end = Date { year: @year, month: 3, day: 31 }
  if due <= year_end { fail @invalid("due is {due}, but must be after {year_end}") }

  // Otherwise an overdue day could have no rate.
  if due < listed[0].from {
    fail @invalid("due is {due}, which is before the first interest rate, from {listed[0].from}")
  }
}

fn FiledYear.to_year(self) -> Year {
  claim if succeeds { @gives_entries(result) }

  var entries = sheet.blank()
  for name, figure in @filed {
    invariant every done: Line {
      if done.is_entry() {
        entries.get(done) == if _rest.has(done.name) { 0 } else { @filed.get(done.name) else 0 }
      }
    }

    line = @line_named(name)
    if not line.is_entry() { continue }
    if not line.accepts(figure) { fail @invalid("{name} must be {line.range_text()}") }
    entries.set(line, figure)
  }

  Year { number: @year, rules: @rules, sheet: entries }
}

// If a filed figure didn't follow from the entries, restoring them would leave a difference.
fn FiledYear.check_against(self, worked: Returns, year: Size) {
  require year < worked.years.size
  claim succeeds == @agrees_with(worked.years[year].sheet)

  if not @filed.has("balance") { fail @invalid("the filed balance is missing") }
  for name, figure in @filed {
    expected = worked.get(Place { year, line: @line_named(name) })
    if figure != expected {
      fail @invalid("{name} was filed as {figure}, but that year's rules give {expected}")
    }
  }
}

fn FiledYear.line_named(self, name: Str) -> Line {
  claim if succeeds {
    every line: Line { (line.name == name) == (line == result) }
  }

  Line.from_name(name) else fail @invalid("there's no line named {json.quote(name)}")
}

fn FiledYear.invalid(self, problem: Str) -> InvalidCase {
  InvalidCase { message: "in {@year}, {problem}" }
}
