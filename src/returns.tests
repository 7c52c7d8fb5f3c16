import ./fixtures { Cents, returns_of, usual_rules }
import ./money { Rounding }
import ./rules { Abatement, Band, EarnerCredit, FamilyCredit }

fn Returns.each_year(self, line: Line) -> List<Money> { @years.map(year => year.sheet.get(line)) }

test "a loss is used once, over as many years as it takes" {
  var run =
    returns_of([[(:purchases, 5_000)], [(:salary, 3_000)], [(:salary, 3_000)], [(:salary, 3_000)]])
  expect run.each_year(:loss_used) == [0, 3_000, 2_000, 0]

  // More income in the second year uses up the loss that the third had relied on.
  run.enter(Place { year: 1, line: :interest }, 1_500)
  expect run.each_year(:loss_used) == [0, 4_500, 500, 0]
  expect run.each_year(:taxable_income) == [0, 0, 2_500, 3_000]
}

// The rest of this file compares the worksheets with a plain model, which works in whole cents and
// calls none of the program's arithmetic.

type Hundredths = Int where 0 <= it <= 10_000

data DrawnYear {
  entries: List<(Line, Cents)>,
  children: u8,
  thresholds: [Cents; 5],
  credits: [Cents; 3],
  rates: [Hundredths; 7],
  roundings: [Rounding; 3],
  ring_fences: Bool,
  has_credits: Bool,
}

fn DrawnYear.entry(self, line: Line) -> Int {
  if @entries.last_where(entry => entry.0 == line) is some(entry) { entry.1 } else { 0 }
}

fn DrawnYear.band_starts(self) -> [Int; 3] {
  [0, 1 + @thresholds[0], 2 + @thresholds[0] + @thresholds[1]]
}

fn DrawnYear.to_year(self, number: YearNumber) -> Year {
  var figures = sheet.blank()
  for (line, cents) in @entries { figures.set(line, Money.units(cents)) }
  figures.set(:children, Money(@children % 4))
  rates = @rates.map(rate => money.Rate.units(rate))
  family = FamilyCredit {
    first_child: Money.units(@credits[0]),
    each_other_child: Money.units(@credits[1]),
    abatement: Abatement { above: Money.units(@thresholds[2]), percent: rates[5] },
  }

  earner = EarnerCredit {
    amount: Money.units(@credits[2]),
    min_income: Money.units(@thresholds[3]),
    abatement: Abatement { above: Money.units(@thresholds[4]), percent: rates[6] },
  }

  year_rules = Rules {
    bands: [0, 1, 2].map(i => Band { above: Money.units(@band_starts()[i]), percent: rates[i] }),
    income_rounding: @roundings[0],
    tax_rounding: @roundings[1],
    credit_rounding: @roundings[2],
    interest_allowed_percent: rates[3],
    ring_fences_rental_losses: @ring_fences,
    donation_percent: rates[4],
    family_credit: if @has_credits { family } else { none },
    earner_credit: if @has_credits { earner } else { none },
  }

  Year { number, rules: year_rules, sheet: figures }
}

// Takes cents times hundredths of a percent, and returns cents.
fn model_round(product: Int, rounding: Rounding) -> Int {
  match rounding {
    :cents_down => product / 10_000
    :nearest_cent => product / 10_000 + if product % 10_000 >= 5_000 { 1 } else { 0 }
    :dollars_down => product / 1_000_000 * 100
    :nearest_dollar => product / 1_000_000 * 100
      + if product % 1_000_000 >= 500_000 { 100 } else { 0 }
  }
}

// Adds a loss to the pool, or takes a profit out of it. Returns the profit that's left.
fn model_offset(profit: Int, edit pool: Int) -> Int {
  left = profit - pool
  pool = max(-left, 0)
  max(left, 0)
}

fn model_balance(year: DrawnYear, edit loss: Int, edit rental_loss: Int) -> Int {
  [income_rounding, tax_rounding, credit_rounding] = year.roundings
  var rent = year.entry(:rents) - year.entry(:rental_expenses)
  rent -= model_round(year.entry(:mortgage_interest) * year.rates[3], income_rounding)
  if rent > 0 or year.ring_fences { rent = model_offset(rent, edit rental_loss) }

  var net = rent + year.entry(:salary) + year.entry(:interest) + year.entry(:other_income)
  net += year.entry(:sales) - year.entry(:purchases) - year.entry(:business_expenses)
  net -= year.entry(:other_expenses)
  taxable = model_round(model_offset(net, edit loss) * 10_000, income_rounding)

  var untaxed = taxable, product = 0
  for i, start in reverse year.band_starts() {
    if untaxed <= start { continue }
    product += (untaxed - start) * year.rates[i]
    untaxed = start
  }

  tax = model_round(product, tax_rounding)
  var family = 0, earner = 0
  if year.has_credits {
    for child in 0..Int(year.children % 4) { family += year.credits[min(child, 1)] }
    family -= model_round(max(net - year.thresholds[2], 0) * year.rates[5], credit_rounding)
    if family <= 0 and net >= year.thresholds[3] { earner = year.credits[2] }
    earner -= model_round(max(net - year.thresholds[4], 0) * year.rates[6], credit_rounding)
  }

  gifts = model_round(min(year.entry(:donations), taxable) * year.rates[4], credit_rounding)
  paid = year.entry(:tax_withheld) + year.entry(:provisional_tax) - year.entry(:family_received)
  tax - max(family, 0) - earner.clamp(0, tax) - gifts - paid
}

test "corrected years match the model, each under its own rules" (
  filed: List<DrawnYear>,
  opening: (Cents, Cents),
  corrections: List<(u8, Line, Cents)>,
) {
  var drawn = copy filed, years = List<Year>()
  for index, year in drawn { years.push(year.to_year(2000 + index)) }
  var run = Returns.new(Money.units(opening.0), Money.units(opening.1), years)
  for (choice, line, cents) in corrections {
    if drawn.is_empty() or line.kind is not :amount { continue }
    year = Int(choice) % drawn.size
    drawn[year].entries.push((line, cents))
    run.enter(Place { year, line }, Money.units(cents))
  }

  var loss: Int = opening.0, rental_loss: Int = opening.1
  for year, entered in drawn {
    expect run.get(Place { year, line: :balance }).units
      == model_balance(entered, edit loss, edit rental_loss)
    expect run.get(Place { year, line: :loss_carried }).units == loss
    expect run.get(Place { year, line: :rental_loss_carried }).units == rental_loss
  }
}
