// Reads a taxpayer's filed returns from JSON, and refuses any that don't add up.
import json { Json }
import ./lines { Line }
import ./money { Amount, Money }
import ./returns { Place, Returns, Year, YearNumber }
import ./rules { Rules }
import ./sheet

pub data Case { taxpayer: Text, filed: Returns }

pub data InvalidCase { message: Text }

data CaseFile is Json {
  taxpayer: Text,
  opening_loss: Amount = 0,
  opening_rental_loss: Amount = 0,
  years: List<FiledYear>,
}

// `filed` has the entries that aren't 0, the balance, and any other calculated lines.
data FiledYear { year: YearNumber, rules: Rules, filed: Map<Text, Money> }

pub fn parse(bytes: [u8]) -> Case {
  file = json.decode_strict<CaseFile>(bytes) catch e {
    // The error's own text hides the names of the filed lines.
    fail InvalidCase { message: if e.path.is_empty() { "{e}" } else { "{e.path}: {e.reason}" } }
  }

  if file.years.is_empty() { fail InvalidCase { message: "it has no years" } }

  var years = List<Year>()
  for filed in file.years {
    // A year that's left out might have used the loss that's carried across it.
    if years.last() is some(last) and filed.year != last.number + 1 {
      fail filed.invalid("expected the year after {last.number}")
    }

    years.push(filed.to_year())
  }

  worked = Returns.new(file.opening_loss, file.opening_rental_loss, years)
  for year, filed in file.years { filed.check_against(worked, year) }
  Case { taxpayer: file.taxpayer, filed: worked }
}

fn FiledYear.to_year(self) -> Year {
  var entries = sheet.blank()
  for name, figure in @filed {
    line = @line_named(name)
    if not line.is_entry() { continue }
    if not line.accepts(figure) { fail @invalid("{name} must be {line.range_text()}") }
    entries.set(line, figure)
  }

  Year { number: @year, rules: @rules, sheet: entries }
}

// If a filed figure didn't follow from the entries, restoring them would leave a difference.
fn FiledYear.check_against(self, worked: Returns, year: Size) {
  if not @filed.has("balance") { fail @invalid("the filed balance is missing") }
  for name, figure in @filed {
    expected = worked.get(Place { year, line: @line_named(name) })
    if figure != expected {
      fail @invalid("{name} was filed as {figure}, but that year's rules give {expected}")
    }
  }
}

fn FiledYear.line_named(self, name: Str) -> Line {
  Line.from_name(name) else fail @invalid("there's no line named {json.quote(name)}")
}

fn FiledYear.invalid(self, problem: Str) -> InvalidCase {
  InvalidCase { message: "in {@year}, {problem}" }
}
