// The rates, thresholds and rounding of one tax year.
import json { Json }
import time { Date }
import ./money { Amount, Money, Percent, Rounding, Unrounded, percent_of }

pub data Rules {
  bands: Bands,
  income_rounding: Rounding,
  tax_rounding: Rounding,
  credit_rounding: Rounding,

  // How much of a rental's mortgage interest is an expense.
  interest_allowed_percent: Percent,

  // A ring-fenced loss can only be used against a later rental profit.
  ring_fences_rental_losses: Bool,

  donation_percent: Percent,

  // These are none in a year that has no such credit.
  family_credit: FamilyCredit? = none,
  earner_credit: EarnerCredit? = none,

  // Every year has both of these if the case has interest rates, and otherwise none has either.
  due: Date? = none,
  penalty_percent: Percent? = none,
}

pub Rules is Json

// A band taxes the income between its own threshold and the next band's.
pub data Band { above: Amount, percent: Percent }

pub type Bands = List<Band> where rises_from_zero(it), "must start at 0 and keep rising"

pub data FamilyCredit { first_child: Amount, each_other_child: Amount, abatement: Abatement }
pub data EarnerCredit { amount: Amount, min_income: Amount, abatement: Abatement }

// A credit shrinks by this percentage of the income above a threshold.
pub data Abatement { above: Amount, percent: Percent }

fn rises_from_zero(bands: [Band]) -> Bool {
  bands.size > 0
    and bands[0].above == 0
    and every i in 1..bands.size { bands[i - 1].above < bands[i].above }
}

pub fn income_in_band(income: Money, bands: [Band], index: Size) -> Money {
  require index < bands.size

  top = if bands.get(index + 1) is some(next) { min(income, next.above) } else { income }
  max(top - bands[index].above, 0)
}

// The tax in the first `count` bands, in millionths of a dollar.
pub spec fn exact_tax(income: Money, bands: [Band], count: Int) -> Int {
  if count <= 0 or count > bands.size { return 0 }
  band = bands[count - 1]
  above_band = if count < bands.size { max(income.units - bands[count].above.units, 0) } else { 0 }
  in_band = max(income.units - above_band - band.above.units, 0)
  exact_tax(income, bands, count - 1) + in_band * band.percent.units
}

// The bands' tax is added up exactly, and rounded once.
pub fn tax_on(income: Money, bands: [Band], rounding: Rounding) -> Money {
  claim result.units == rounding.cents(exact_tax(income, bands, bands.size))

  var tax: Unrounded = 0
  for index, band in bands {
    invariant tax.units == exact_tax(income, bands, index)

    tax += percent_of(income_in_band(income, bands, index), band.percent)
  }

  rounding.apply(tax)
}

pub fn Abatement.excess(self, income: Money) -> Money { max(income - @above, 0) }

// Returns what's left of a credit. It's the reduction that's rounded, so that rounding can never
// make a credit larger than the full one.
pub fn Abatement.shrink(self, full: Money, income: Money, rounding: Rounding) -> Money {
  // A shrinking credit never grows, and never turns into a charge.
  claim 0 <= result <= max(full, 0)

  reduction = rounding.apply(percent_of(@excess(income), @percent))
  max(full - reduction, 0)
}
