// Simple interest on a change in balance, at the rates in force on each overdue day.
part interest_proofs

import time { Date, DayNumber }
import ./money { Money, Percent, Rounding }

pub const max_rates = 100

// A leap year counts as this many too.
pub const days_in_year = 365

// A rate is in force from its date until the day before the next one's.
pub data InterestRate { from: Date, underpaid_percent: Percent, overpaid_percent: Percent }

pub type Rates = List<InterestRate> where 1 <= it.size <= max_rates and dates_rise(it)

fn dates_rise(rates: [InterestRate]) -> Bool {
  every i in 1..rates.size { rates[i - 1].from < rates[i].from }
}

// Overdue days that all bear one rate. It includes both its first day and its last.
pub data Period { first: DayNumber, last: DayNumber, percent: Percent }

pub fn Period.days(self) -> Int { @last - @first + 1 }

// Divides the days after `due`, up to and including `date`, among the rates. A rise in the balance
// was underpaid, and a fall was overpaid.
pub fn periods(change: Money, rates: Rates, due: Date, date: Date) -> List<Period> {
  proved require rates[0].from <= due

  // Each overdue day counts once, and no other day counts.
  claim every day: Int {
    result.count(period => period.has(day)) == Int(due.day_number() < day <= date.day_number())
  }

  // It bears the rate that was then in force.
  claim every period in result {
    every day: Int {
      if period.has(day) { period.percent.units == percent_on(day, rates, change > 0) }
    }
  }

  claim percent_days_in(result)
    == daily_total(rates, change > 0, due.day_number(), date.day_number())

  var found = List<Period>()
  for index, rate in rates {
    invariant every day: Int {
      found.count(period => period.has(day))
        == Int(due.day_number() < day <= covered(rates, index, date))
    }

    invariant percent_days_in(found)
      == daily_total(rates, change > 0, due.day_number(), covered(rates, index, date))

    first = max(rate.from.day_number(), due.day_number() + 1)
    var last: Int = date.day_number()
    if rates.get(index + 1) is some(next) { last = min(last, next.from.day_number() - 1) }
    percent = if change > 0 { rate.underpaid_percent } else { rate.overpaid_percent }
    proof days_at_one_rate(rates, index, change > 0, due.day_number(), first, last)
    if first <= last { found.push(Period { first, last, percent }) }
  }

  found
}

// The days are added up exactly. It's the size that's rounded, so a fall rounds as a rise would.
pub fn accrued(change: Money, overdue: [Period], rounding: Rounding) -> Money {
  claim result.units == rounded_interest(change.units, percent_days_in(overdue), rounding)

  percent_days = overdue.sum(period => period.days() * period.percent.units)

  // What this division drops is under a millionth of a dollar, which can't affect any rounding.
  size = rounding.apply_wide(i128(change.abs().units) * percent_days / days_in_year)
  if change < 0 { -size } else { size }
}
