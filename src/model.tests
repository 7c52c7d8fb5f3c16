// A plain model of the worksheets, the interest and the penalties. It works in whole cents, and
// calls none of the program's arithmetic.
import ./amendment { Amendment }
import ./generated { DrawnAbatement, DrawnAmendment, DrawnCase, DrawnRates, DrawnRules, DrawnYear }
import ./lines { Line, Schedule }
import ./money { Rounding }
import ./returns { Place, Year }

fn DrawnYear.entry(self, line: Line) -> Int {
  if @entries.last_where(entry => entry.0 == line) is some(entry) { entry.1 } else { 0 }
}

// Takes cents times hundredths of a percent, and returns cents.
pub fn model_round(product: Int, rounding: Rounding) -> Int {
  match rounding {
    :cents_down => product / 10_000
    :nearest_cent => product / 10_000 + if product % 10_000 >= 5_000 { 1 } else { 0 }
    :dollars_down => product / 1_000_000 * 100
    :nearest_dollar => product / 1_000_000 * 100
      + if product % 1_000_000 >= 500_000 { 100 } else { 0 }
  }
}

// Adds a loss to the pool, or takes a profit out of it. Returns the profit that's left.
fn model_offset(profit: Int, edit pool: Int) -> Int {
  left = profit - pool
  pool = max(-left, 0)
  max(left, 0)
}

fn model_tax(taxable: Int, rules: DrawnRules) -> Int {
  var untaxed = taxable, product = 0
  for (start, rate) in reverse rules.bands.list() {
    if untaxed <= start { continue }
    product += (untaxed - start) * rate
    untaxed = start
  }

  model_round(product, rules.tax_rounding)
}

// Returns how much a credit shrinks by, at this net income.
fn model_reduction(net: Int, abatement: DrawnAbatement, rounding: Rounding) -> Int {
  model_round(max(net - abatement.above, 0) * abatement.rate, rounding)
}

pub fn model_balance(year: DrawnYear, edit loss: Int, edit rental_loss: Int) -> Int {
  rules = year.rules
  var rent = year.entry(:rents) - year.entry(:rental_expenses)
  rent -= model_round(
    year.entry(:mortgage_interest) * rules.interest_allowed_rate,
    rules.income_rounding,
  )
  if rent > 0 or rules.ring_fences { rent = model_offset(rent, edit rental_loss) }

  var net = rent + year.entry(:salary) + year.entry(:interest) + year.entry(:other_income)
  net += year.entry(:sales) - year.entry(:purchases) - year.entry(:business_expenses)
  net -= year.entry(:other_expenses)
  taxable = model_round(model_offset(net, edit loss) * 10_000, rules.income_rounding)
  tax = model_tax(taxable, rules)

  var family = 0, earner = 0
  if rules.has_family_credit {
    credit = rules.family
    for child in 0..Int(year.children % 5) {
      family += if child == 0 { credit.first_child } else { credit.each_other_child }
    }

    family -= model_reduction(net, credit.abatement, rules.credit_rounding)
  }

  if rules.has_earner_credit {
    credit = rules.earner
    if family <= 0 and net >= credit.min_income { earner = credit.amount }
    earner -= model_reduction(net, credit.abatement, rules.credit_rounding)
  }

  gifts =
    model_round(min(year.entry(:donations), taxable) * rules.donation_rate, rules.credit_rounding)
  paid = year.entry(:tax_withheld) + year.entry(:provisional_tax) - year.entry(:family_received)
  tax - max(family, 0) - earner.clamp(0, tax) - gifts - paid
}

pub fn model_needs(year: Year, schedule: Schedule) -> Bool {
  deciding: List<Line> = match schedule {
    :main_return | :income | :tax | :assessment => return true
    :business | :rental | :losses => Line.all.filter(line => line.schedule == schedule)
    :family => [:family_credit, :family_received]
    :earner => [:earner_credit]
    :donations => [:donation_credit]
  }

  deciding.any(line => year.sheet.get(line) != 0)
}

pub fn model_shows(amended: Amendment, place: Place) -> Bool {
  model_needs(amended.filed.years[place.year], place.line.schedule)
    or model_needs(amended.revised.years[place.year], place.line.schedule)
}

// Goes through the calendar a day at a time, and returns the percent that each overdue day bears.
pub fn model_daily_rates(change: Int, rates: DrawnRates, due: Int, date: Int) -> List<Int> {
  var daily = List<Int>(), current = 0, age = 0
  for day in 0..=date {
    rate = rates[current]
    if day > due {
      daily.push(if change > 0 { rate.underpaid } else { rate.overpaid })
    }

    age += 1
    if age > rate.extra_days and current + 1 < rates.size {
      current += 1
      age = 0
    }
  }

  daily
}

pub fn model_interest(change: Int, daily_rates: [Int], rounding: Rounding) -> Int {
  step = if rounding is :cents_down | :nearest_cent { 1 } else { 100 }
  divisor = 365 * 10_000 * step
  product = daily_rates.sum(rate => change.abs() * rate)
  goes_up = rounding is :nearest_cent | :nearest_dollar and 2 * (product % divisor) >= divisor
  change.sign() * (product / divisor + Int(goes_up)) * step
}

pub data ModelCharge {
  filed: Int,
  careful: Int,
  revised: Int,
  interest: Int,
  shortfall: Int,
  penalty: Int,
}

// Only the amendment's entries and marks are read.
pub fn model_charges(drawn: DrawnAmendment, amended: Amendment) -> List<ModelCharge> {
  all_filed = drawn.case.model_balances(amended, _ => true)
  all_careful = drawn.case.model_balances(amended, place => amended.careless.has(place))
  var found = List<ModelCharge>()
  for year, revised in drawn.case.model_balances(amended, _ => false) {
    (filed, careful) = (all_filed[year], all_careful[year])
    rounding = drawn.case.years[year].rules.tax_rounding
    daily_rates = model_daily_rates(revised - filed, drawn.rates, drawn.dues[year], drawn.date)
    shortfall = max(min(revised - filed, revised - careful), 0)
    found.push(ModelCharge {
      filed,
      careful,
      revised,
      interest: model_interest(revised - filed, daily_rates, rounding),
      shortfall,
      penalty: model_round(shortfall * drawn.penalties[year], rounding),
    })
  }

  found
}

fn DrawnCase.model_balances(self, amended: Amendment, is_restored: fn(Place) -> Bool) -> List<Int> {
  var balances = List<Int>(), loss: Int = @opening_loss, rental_loss: Int = @opening_rental_loss
  for year in 0..@years.size {
    var entered = copy @years[year]
    for line in Line.all {
      place = Place { year, line }
      if not line.is_entry() or is_restored(place) { continue }
      cents = amended.revised.get(place).units
      if line is :children {
        entered.children = u8(cents / 100)
      } else {
        entered.entries.push((line, cents))
      }
    }

    balances.push(model_balance(entered, edit loss, edit rental_loss))
  }

  balances
}

// Writes an amount as the program should, without its formatting.
pub fn model_text(cents: Int) -> Text {
  var text = ".{(cents.abs() % 100).zero_pad(2)}", dollars = cents.abs() / 100
  while dollars >= 1_000 {
    text = ",{(dollars % 1_000).zero_pad(3)}{text}"
    dollars /= 1_000
  }

  "{if cents < 0 { "-" } else { "" }}{dollars}{text}"
}
