// Samples, rules and small helpers that several modules' tests share.
import time { Date }
import ./amendment { Amendment }
import ./case_file
import ./interest { Rates }
import ./lines { Line }
import ./money { Money }
import ./returns { Place, Returns, Year }
import ./rules { Abatement, Band, EarnerCredit, FamilyCredit, Rules }
import ./sheet { Sheet }

// The filed figures in this case were worked out by a separate program.
pub const sample_json: [u8] = embed "../cases/mere.json"
pub const interest_sample_json: [u8] = embed "../cases/mere-with-interest.json"

pub const usual_rules = Rules {
  bands: [Band { above: 0, percent: 10 }, Band { above: 20_000, percent: 30 }],
  income_rounding: :dollars_down,
  tax_rounding: :nearest_cent,
  credit_rounding: :cents_down,
  interest_allowed_percent: 50,
  ring_fences_rental_losses: true,
  donation_percent: 33.33,
  family_credit: FamilyCredit {
    first_child: 6_000,
    each_other_child: 5_000,
    abatement: Abatement { above: 40_000, percent: 25 },
  },
  earner_credit: EarnerCredit {
    amount: 520,
    min_income: 24_000,
    abatement: Abatement { above: 44_000, percent: 13 },
  },
}

pub fn sheet_of(figures: [(Line, Money)]) -> Sheet {
  var filled = sheet.blank()
  for (line, figure) in figures { filled.set(line, figure) }
  filled
}

// Returns consecutive years from 2021 that have these entries, all under the usual rules.
pub fn returns_of(entries: [List<(Line, Money)>]) -> Returns {
  var years = List<Year>()
  for index, figures in entries {
    years.push(Year { number: 2021 + index, rules: usual_rules, sheet: sheet_of(figures) })
  }

  Returns.new(0, 0, years)
}

pub fn day(text: Str) -> Date { Date.parse(text) else panic("{text} isn't a date") }

pub fn amendment_of(take filed: Returns) -> Amendment { Amendment(filed, none, day("2026-06-30")) }

pub fn sample() -> Amendment { amendment_of(case_file.parse(sample_json).filed) }

pub fn sample_rates() -> Rates {
  case_file.parse(interest_sample_json).rates else panic("the second sample has rates")
}

pub fn interest_sample() -> Amendment {
  Amendment(case_file.parse(interest_sample_json).filed, sample_rates(), day("2026-06-30"))
}

// Names a line of the sample, or of `returns_of`, by its year's number.
pub fn at(number: Int, line: Line) -> Place { Place { year: number - 2021, line } }

// Makes each run of spaces or line ends one space, and drops those at the ends.
pub fn squeeze(text: Str) -> Text { text.words().list().join(" ") }
