// Cases for tests to generate. Each "Drawn" type holds plain numbers, which the model reads as they
// are, and which are turned into the program's own types here.
import time { Date }
import ./amendment { Amendment }
import ./fixtures { amendment_of }
import ./interest { InterestRate, Rates }
import ./lines { Line }
import ./money { Money, Percent, Rounding }
import ./returns { Place, Returns, Year, YearNumber }
import ./rules { Abatement, Band, EarnerCredit, FamilyCredit, Rules }
import ./sheet

pub type Cents = Int where 0 <= it <= 9_000_000

// A rate, in hundredths of a percent.
pub type Hundredths = Int where 0 <= it <= 10_000

pub data DrawnCase { opening_loss: Cents, opening_rental_loss: Cents, years: DrawnYears }

pub type DrawnYears = List<DrawnYear> where 1 <= it.size <= 4

// The years start at 2021.
pub fn DrawnCase.filed(self) -> Returns {
  var years = List<Year>()
  for index, year in @years { years.push(year.to_year(2021 + index)) }
  Returns(Money.units(@opening_loss), Money.units(@opening_rental_loss), years)
}

// If a line is among the entries more than once, its last figure counts.
pub data DrawnYear { entries: List<(Line, Cents)>, children: u8, rules: DrawnRules }

pub fn DrawnYear.to_year(self, number: YearNumber) -> Year {
  var figures = sheet.blank()
  for (line, cents) in @entries { figures.set(line, Money.units(cents)) }
  figures.set(:children, Money(@children % 5))
  Year { number, rules: @rules.to_rules(), sheet: figures }
}

pub data DrawnRules {
  bands: DrawnBands,
  income_rounding: Rounding,
  tax_rounding: Rounding,
  credit_rounding: Rounding,
  interest_allowed_rate: Hundredths,
  ring_fences: Bool,
  donation_rate: Hundredths,

  // These aren't optionals, since far fewer generated years would then have a credit.
  has_family_credit: Bool,
  family: DrawnFamilyCredit,
  has_earner_credit: Bool,
  earner: DrawnEarnerCredit,
}

// A band is a cent wider than is drawn, so that none is empty.
pub data DrawnBands {
  low_width: Cents,
  low_rate: Hundredths,
  middle_width: Cents,
  middle_rate: Hundredths,
  top_rate: Hundredths,
}

// Returns where each band starts, and its rate.
pub fn DrawnBands.list(self) -> List<(Int, Hundredths)> {
  middle_start = @low_width + 1
  top_start = middle_start + @middle_width + 1
  [(0, @low_rate), (middle_start, @middle_rate), (top_start, @top_rate)]
}

pub data DrawnFamilyCredit {
  first_child: Cents,
  each_other_child: Cents,
  abatement: DrawnAbatement,
}

pub data DrawnEarnerCredit { amount: Cents, min_income: Cents, abatement: DrawnAbatement }
pub data DrawnAbatement { above: Cents, rate: Hundredths }

fn DrawnRules.to_rules(self) -> Rules {
  family = FamilyCredit {
    first_child: Money.units(@family.first_child),
    each_other_child: Money.units(@family.each_other_child),
    abatement: @family.abatement.to_abatement(),
  }

  earner = EarnerCredit {
    amount: Money.units(@earner.amount),
    min_income: Money.units(@earner.min_income),
    abatement: @earner.abatement.to_abatement(),
  }

  Rules {
    bands: @bands.list()
      .map(((start, rate)) => Band { above: Money.units(start), percent: to_percent(rate) }),
    income_rounding: @income_rounding,
    tax_rounding: @tax_rounding,
    credit_rounding: @credit_rounding,
    interest_allowed_percent: to_percent(@interest_allowed_rate),
    ring_fences_rental_losses: @ring_fences,
    donation_percent: to_percent(@donation_rate),
    family_credit: if @has_family_credit { family } else { none },
    earner_credit: if @has_earner_credit { earner } else { none },
  }
}

fn DrawnAbatement.to_abatement(self) -> Abatement {
  Abatement { above: Money.units(@above), percent: to_percent(@rate) }
}

fn to_percent(rate: Hundredths) -> Percent { money.Rate.units(rate) }

// Its numbers choose among the case's years and the entries, so that none is wasted.
pub data DrawnCorrection { year: u8, entry: u8, cents: Cents }

pub fn DrawnCorrection.place_in(self, amended: Amendment) -> Place {
  entries = Line.all.filter(line => line.is_entry())
  Place { year: Int(@year) % amended.year_count(), line: entries[Int(@entry) % entries.size] }
}

fn DrawnCorrection.apply(self, edit amended: Amendment) {
  place = @place_in(amended)
  amount = if place.line.kind is :count { Money(@cents % 5) } else { Money.units(@cents) }
  amended.correct(place, amount)
}

pub fn with_corrections(take amended: Amendment, corrections: [DrawnCorrection]) -> Amendment {
  for correction in corrections { correction.apply(edit amended) }
  amended
}

pub fn DrawnCase.amended(self, corrections: [DrawnCorrection]) -> Amendment {
  with_corrections(amendment_of(@filed()), corrections)
}

// Days are counted from the first rate's date.
pub type DrawnDay = Int where 0 <= it <= 800

pub data DrawnRate { extra_days: u8, underpaid: Hundredths, overpaid: Hundredths }

// Each rate lasts for one day and its extra ones, except that the last never ends.
pub type DrawnRates = List<DrawnRate> where 1 <= it.size <= 6

// This is after the last drawn year has ended, and a leap day comes soon after it.
pub fn drawn_date(day: Int) -> Date {
  Date { year: 2027, month: 12, day: 1 }.plus_days(day) else panic("it's long before 9999")
}

pub fn to_rates(drawn: DrawnRates) -> Rates {
  var rates = List<InterestRate>(), day = 0
  for rate in drawn {
    rates.push(InterestRate {
      from: drawn_date(day),
      underpaid_percent: to_percent(rate.underpaid),
      overpaid_percent: to_percent(rate.overpaid),
    })

    day += 1 + Int(rate.extra_days)
  }

  rates
}

// A case with rates. After each correction that's paired with true, she presses p.
pub data DrawnAmendment {
  case: DrawnCase,
  rates: DrawnRates,
  dues: [DrawnDay; 4],
  penalties: [Hundredths; 4],
  date: DrawnDay,
  corrections: List<(DrawnCorrection, Bool)>,
}

pub fn DrawnAmendment.amended(self) -> Amendment {
  plain = @case.filed()
  var years = copy plain.years
  for index in 0..years.size {
    years[index].rules.due = drawn_date(@dues[index])
    years[index].rules.penalty_percent = to_percent(@penalties[index])
  }

  filed = Returns(plain.opening.get(:loss_carried), plain.opening.get(:rental_loss_carried), years)
  var corrected = Amendment(filed, to_rates(@rates), drawn_date(@date))
  for (correction, presses_p) in @corrections {
    correction.apply(edit corrected)
    place = correction.place_in(corrected)
    if presses_p and corrected.has_changed(place) { corrected.toggle_careless(place) }
  }

  corrected
}
