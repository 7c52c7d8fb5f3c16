// Cases for tests to generate, and a plain model of the worksheets, which works in whole cents and
// calls none of the program's arithmetic.
import time { Date }
import ./amendment { Amendment }
import ./fixtures { Cents, amendment_of }
import ./interest { InterestRate, Rates }
import ./lines { Line, Schedule }
import ./money { Money, Rounding }
import ./returns { Place, Returns, Year, YearNumber }
import ./rules { Abatement, Band, EarnerCredit, FamilyCredit, Rules }
import ./sheet

pub type Hundredths = Int where 0 <= it <= 10_000

pub data DrawnCase { opening_loss: Cents, opening_rental_loss: Cents, years: DrawnYears }

pub type DrawnYears = List<DrawnYear> where 1 <= it.size <= 4

// The years start at 2021.
pub fn DrawnCase.filed(self) -> Returns {
  var years = List<Year>()
  for index, year in @years { years.push(year.to_year(2021 + index)) }
  Returns(Money.units(@opening_loss), Money.units(@opening_rental_loss), years)
}

// Its numbers choose among the case's years and the entries, so that none is wasted.
pub data DrawnCorrection { year: u8, entry: u8, cents: Cents }

fn DrawnCorrection.apply(self, edit corrected: Amendment) -> Place {
  entries = Line.all.filter(line => line.is_entry())
  line = entries[Int(@entry) % entries.size]
  place = Place { year: Int(@year) % corrected.year_count(), line }
  corrected.correct(
    place,
    if line.kind is :count { Money(@cents % 5) } else { Money.units(@cents) },
  )
  place
}

pub fn DrawnCase.amended(self, corrections: [DrawnCorrection]) -> Amendment {
  var corrected = amendment_of(@filed())
  for correction in corrections { _ = correction.apply(edit corrected) }
  corrected
}

pub data DrawnYear {
  entries: List<(Line, Cents)>,
  children: u8,
  thresholds: [Cents; 5],
  credits: [Cents; 3],
  rates: [Hundredths; 7],
  roundings: [Rounding; 3],
  ring_fences: Bool,
  has_family_credit: Bool,
  has_earner_credit: Bool,
}

fn DrawnYear.entry(self, line: Line) -> Int {
  if @entries.last_where(entry => entry.0 == line) is some(entry) { entry.1 } else { 0 }
}

fn DrawnYear.band_starts(self) -> [Int; 3] {
  [0, 1 + @thresholds[0], 2 + @thresholds[0] + @thresholds[1]]
}

pub fn DrawnYear.to_year(self, number: YearNumber) -> Year {
  var figures = sheet.blank()
  for (line, cents) in @entries { figures.set(line, Money.units(cents)) }
  figures.set(:children, Money(@children % 5))
  rates = @rates.map(rate => money.Rate.units(rate))
  family = FamilyCredit {
    first_child: Money.units(@credits[0]),
    each_other_child: Money.units(@credits[1]),
    abatement: Abatement { above: Money.units(@thresholds[2]), percent: rates[5] },
  }

  earner = EarnerCredit {
    amount: Money.units(@credits[2]),
    min_income: Money.units(@thresholds[3]),
    abatement: Abatement { above: Money.units(@thresholds[4]), percent: rates[6] },
  }

  year_rules = Rules {
    bands: [0, 1, 2].map(i => Band { above: Money.units(@band_starts()[i]), percent: rates[i] }),
    income_rounding: @roundings[0],
    tax_rounding: @roundings[1],
    credit_rounding: @roundings[2],
    interest_allowed_percent: rates[3],
    ring_fences_rental_losses: @ring_fences,
    donation_percent: rates[4],
    family_credit: if @has_family_credit { family } else { none },
    earner_credit: if @has_earner_credit { earner } else { none },
  }

  Year { number, rules: year_rules, sheet: figures }
}

// Takes cents times hundredths of a percent, and returns cents.
pub fn model_round(product: Int, rounding: Rounding) -> Int {
  match rounding {
    :cents_down => product / 10_000
    :nearest_cent => product / 10_000 + if product % 10_000 >= 5_000 { 1 } else { 0 }
    :dollars_down => product / 1_000_000 * 100
    :nearest_dollar => product / 1_000_000 * 100
      + if product % 1_000_000 >= 500_000 { 100 } else { 0 }
  }
}

// Adds a loss to the pool, or takes a profit out of it. Returns the profit that's left.
fn model_offset(profit: Int, edit pool: Int) -> Int {
  left = profit - pool
  pool = max(-left, 0)
  max(left, 0)
}

pub fn model_balance(year: DrawnYear, edit loss: Int, edit rental_loss: Int) -> Int {
  [income_rounding, tax_rounding, credit_rounding] = year.roundings
  var rent = year.entry(:rents) - year.entry(:rental_expenses)
  rent -= model_round(year.entry(:mortgage_interest) * year.rates[3], income_rounding)
  if rent > 0 or year.ring_fences { rent = model_offset(rent, edit rental_loss) }

  var net = rent + year.entry(:salary) + year.entry(:interest) + year.entry(:other_income)
  net += year.entry(:sales) - year.entry(:purchases) - year.entry(:business_expenses)
  net -= year.entry(:other_expenses)
  taxable = model_round(model_offset(net, edit loss) * 10_000, income_rounding)

  var untaxed = taxable, product = 0
  for i, start in reverse year.band_starts() {
    if untaxed <= start { continue }
    product += (untaxed - start) * year.rates[i]
    untaxed = start
  }

  tax = model_round(product, tax_rounding)
  var family = 0, earner = 0
  if year.has_family_credit {
    for child in 0..Int(year.children % 5) { family += year.credits[min(child, 1)] }
    family -= model_round(max(net - year.thresholds[2], 0) * year.rates[5], credit_rounding)
  }

  if year.has_earner_credit {
    if family <= 0 and net >= year.thresholds[3] { earner = year.credits[2] }
    earner -= model_round(max(net - year.thresholds[4], 0) * year.rates[6], credit_rounding)
  }

  gifts = model_round(min(year.entry(:donations), taxable) * year.rates[4], credit_rounding)
  paid = year.entry(:tax_withheld) + year.entry(:provisional_tax) - year.entry(:family_received)
  tax - max(family, 0) - earner.clamp(0, tax) - gifts - paid
}

pub fn model_needs(year: Year, schedule: Schedule) -> Bool {
  deciding: List<Line> = match schedule {
    :main_return | :income | :tax | :assessment => return true
    :business | :rental | :losses => Line.all.filter(line => line.schedule == schedule)
    :family => [:family_credit, :family_received]
    :earner => [:earner_credit]
    :donations => [:donation_credit]
  }

  deciding.any(line => year.sheet.get(line) != 0)
}

pub fn model_shows(amended: Amendment, place: Place) -> Bool {
  model_needs(amended.filed.years[place.year], place.line.schedule)
    or model_needs(amended.revised.years[place.year], place.line.schedule)
}

// Days are counted from the first rate's date.
pub type DrawnDay = Int where 0 <= it <= 800

pub data DrawnRate { extra_days: u8, underpaid: Hundredths, overpaid: Hundredths }

// Each rate lasts for one day and its extra ones, except that the last never ends.
pub type DrawnRates = List<DrawnRate> where 1 <= it.size <= 6

// This is after the last drawn year has ended, and a leap day comes soon after it.
pub fn drawn_date(day: Int) -> Date {
  Date { year: 2027, month: 12, day: 1 }.plus_days(day) else panic("it's long before 9999")
}

pub fn to_rates(drawn: DrawnRates) -> Rates {
  var rates = List<InterestRate>(), day = 0
  for rate in drawn {
    rates.push(InterestRate {
      from: drawn_date(day),
      underpaid_percent: money.Rate.units(rate.underpaid),
      overpaid_percent: money.Rate.units(rate.overpaid),
    })

    day += 1 + Int(rate.extra_days)
  }

  rates
}

// Goes through the calendar a day at a time, and returns the percent that each overdue day bears.
pub fn model_daily_rates(change: Int, rates: DrawnRates, due: Int, date: Int) -> List<Int> {
  var daily = List<Int>(), current = 0, age = 0
  for day in 0..=date {
    rate = rates[current]
    if day > due {
      daily.push(if change > 0 { rate.underpaid } else { rate.overpaid })
    }

    age += 1
    if age > rate.extra_days and current + 1 < rates.size {
      current += 1
      age = 0
    }
  }

  daily
}

pub fn model_interest(change: Int, daily_rates: [Int], rounding: Rounding) -> Int {
  step = if rounding is :cents_down | :nearest_cent { 1 } else { 100 }
  divisor = 365 * 10_000 * step
  product = daily_rates.sum(rate => change.abs() * rate)
  goes_up = rounding is :nearest_cent | :nearest_dollar and 2 * (product % divisor) >= divisor
  change.sign() * (product / divisor + Int(goes_up)) * step
}

// A case with rates. After each correction that's paired with true, she presses p.
pub data DrawnAmendment {
  case: DrawnCase,
  rates: DrawnRates,
  dues: [DrawnDay; 4],
  penalties: [Hundredths; 4],
  date: DrawnDay,
  corrections: List<(DrawnCorrection, Bool)>,
}

pub fn DrawnAmendment.amended(self) -> Amendment {
  plain = @case.filed()
  var years = copy plain.years
  for index in 0..years.size {
    years[index].rules.due = drawn_date(@dues[index])
    years[index].rules.penalty_percent = money.Rate.units(@penalties[index])
  }

  filed = Returns(plain.opening.get(:loss_carried), plain.opening.get(:rental_loss_carried), years)
  var corrected = Amendment(filed, to_rates(@rates), drawn_date(@date))
  for (correction, presses_p) in @corrections {
    place = correction.apply(edit corrected)
    if presses_p and corrected.has_changed(place) { corrected.toggle_careless(place) }
  }

  corrected
}

pub data ModelCharge {
  filed: Int,
  careful: Int,
  revised: Int,
  interest: Int,
  shortfall: Int,
  penalty: Int,
}

// Only the amendment's entries and marks are read.
pub fn DrawnAmendment.model_charges(self, amended: Amendment) -> List<ModelCharge> {
  all_filed = @case.model_balances(amended, _ => true)
  all_careful = @case.model_balances(amended, place => amended.careless.has(place))
  var found = List<ModelCharge>()
  for year, revised in @case.model_balances(amended, _ => false) {
    (filed, careful) = (all_filed[year], all_careful[year])
    rounding = @case.years[year].roundings[1]
    daily_rates = model_daily_rates(revised - filed, @rates, @dues[year], @date)
    shortfall = max(min(revised - filed, revised - careful), 0)
    found.push(ModelCharge {
      filed,
      careful,
      revised,
      interest: model_interest(revised - filed, daily_rates, rounding),
      shortfall,
      penalty: model_round(shortfall * @penalties[year], rounding),
    })
  }

  found
}

fn DrawnCase.model_balances(self, amended: Amendment, is_restored: fn(Place) -> Bool) -> List<Int> {
  var balances = List<Int>(), loss: Int = @opening_loss, rental_loss: Int = @opening_rental_loss
  for year in 0..@years.size {
    var entered = copy @years[year]
    for line in Line.all {
      place = Place { year, line }
      if not line.is_entry() or is_restored(place) { continue }
      cents = amended.revised.get(place).units
      if line is :children {
        entered.children = u8(cents / 100)
      } else {
        entered.entries.push((line, cents))
      }
    }

    balances.push(model_balance(entered, edit loss, edit rental_loss))
  }

  balances
}

// Writes an amount as the program should, without its formatting.
pub fn model_text(cents: Int) -> Text {
  var text = ".{(cents.abs() % 100).zero_pad(2)}", dollars = cents.abs() / 100
  while dollars >= 1_000 {
    text = ",{(dollars % 1_000).zero_pad(3)}{text}"
    dollars /= 1_000
  }

  "{if cents < 0 { "-" } else { "" }}{dollars}{text}"
}
