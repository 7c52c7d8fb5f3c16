// Cases for tests to generate. Each "Drawn" type holds plain numbers, which the model reads as they
// are, and which are turned into the program's own types here.
import time { Date }
import ./amendment { Amendment }
import ./fixtures { Cents, amendment_of }
import ./interest { InterestRate, Rates }
import ./lines { Line }
import ./money { Money, Rounding }
import ./returns { Place, Returns, Year, YearNumber }
import ./rules { Abatement, Band, EarnerCredit, FamilyCredit, Rules }
import ./sheet

pub type Hundredths = Int where 0 <= it <= 10_000

pub data DrawnCase { opening_loss: Cents, opening_rental_loss: Cents, years: DrawnYears }

pub type DrawnYears = List<DrawnYear> where 1 <= it.size <= 4

// The years start at 2021.
pub fn DrawnCase.filed(self) -> Returns {
  var years = List<Year>()
  for index, year in @years { years.push(year.to_year(2021 + index)) }
  Returns(Money.units(@opening_loss), Money.units(@opening_rental_loss), years)
}

pub data DrawnYear {
  entries: List<(Line, Cents)>,
  children: u8,
  thresholds: [Cents; 5],
  credits: [Cents; 3],
  rates: [Hundredths; 7],
  roundings: [Rounding; 3],
  ring_fences: Bool,
  has_family_credit: Bool,
  has_earner_credit: Bool,
}

pub fn DrawnYear.band_starts(self) -> [Int; 3] {
  [0, 1 + @thresholds[0], 2 + @thresholds[0] + @thresholds[1]]
}

pub fn DrawnYear.to_year(self, number: YearNumber) -> Year {
  var figures = sheet.blank()
  for (line, cents) in @entries { figures.set(line, Money.units(cents)) }
  figures.set(:children, Money(@children % 5))
  rates = @rates.map(rate => money.Rate.units(rate))
  family = FamilyCredit {
    first_child: Money.units(@credits[0]),
    each_other_child: Money.units(@credits[1]),
    abatement: Abatement { above: Money.units(@thresholds[2]), percent: rates[5] },
  }

  earner = EarnerCredit {
    amount: Money.units(@credits[2]),
    min_income: Money.units(@thresholds[3]),
    abatement: Abatement { above: Money.units(@thresholds[4]), percent: rates[6] },
  }

  year_rules = Rules {
    bands: [0, 1, 2].map(i => Band { above: Money.units(@band_starts()[i]), percent: rates[i] }),
    income_rounding: @roundings[0],
    tax_rounding: @roundings[1],
    credit_rounding: @roundings[2],
    interest_allowed_percent: rates[3],
    ring_fences_rental_losses: @ring_fences,
    donation_percent: rates[4],
    family_credit: if @has_family_credit { family } else { none },
    earner_credit: if @has_earner_credit { earner } else { none },
  }

  Year { number, rules: year_rules, sheet: figures }
}

// Its numbers choose among the case's years and the entries, so that none is wasted.
pub data DrawnCorrection { year: u8, entry: u8, cents: Cents }

fn DrawnCorrection.apply(self, edit corrected: Amendment) -> Place {
  entries = Line.all.filter(line => line.is_entry())
  line = entries[Int(@entry) % entries.size]
  place = Place { year: Int(@year) % corrected.year_count(), line }
  corrected.correct(
    place,
    if line.kind is :count { Money(@cents % 5) } else { Money.units(@cents) },
  )
  place
}

pub fn DrawnCase.amended(self, corrections: [DrawnCorrection]) -> Amendment {
  var corrected = amendment_of(@filed())
  for correction in corrections { _ = correction.apply(edit corrected) }
  corrected
}

// Days are counted from the first rate's date.
pub type DrawnDay = Int where 0 <= it <= 800

pub data DrawnRate { extra_days: u8, underpaid: Hundredths, overpaid: Hundredths }

// Each rate lasts for one day and its extra ones, except that the last never ends.
pub type DrawnRates = List<DrawnRate> where 1 <= it.size <= 6

// This is after the last drawn year has ended, and a leap day comes soon after it.
pub fn drawn_date(day: Int) -> Date {
  Date { year: 2027, month: 12, day: 1 }.plus_days(day) else panic("it's long before 9999")
}

pub fn to_rates(drawn: DrawnRates) -> Rates {
  var rates = List<InterestRate>(), day = 0
  for rate in drawn {
    rates.push(InterestRate {
      from: drawn_date(day),
      underpaid_percent: money.Rate.units(rate.underpaid),
      overpaid_percent: money.Rate.units(rate.overpaid),
    })

    day += 1 + Int(rate.extra_days)
  }

  rates
}

// A case with rates. After each correction that's paired with true, she presses p.
pub data DrawnAmendment {
  case: DrawnCase,
  rates: DrawnRates,
  dues: [DrawnDay; 4],
  penalties: [Hundredths; 4],
  date: DrawnDay,
  corrections: List<(DrawnCorrection, Bool)>,
}

pub fn DrawnAmendment.amended(self) -> Amendment {
  plain = @case.filed()
  var years = copy plain.years
  for index in 0..years.size {
    years[index].rules.due = drawn_date(@dues[index])
    years[index].rules.penalty_percent = money.Rate.units(@penalties[index])
  }

  filed = Returns(plain.opening.get(:loss_carried), plain.opening.get(:rental_loss_carried), years)
  var corrected = Amendment(filed, to_rates(@rates), drawn_date(@date))
  for (correction, presses_p) in @corrections {
    place = correction.apply(edit corrected)
    if presses_p and corrected.has_changed(place) { corrected.toggle_careless(place) }
  }

  corrected
}
