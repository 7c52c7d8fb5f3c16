// Simple interest on a change in balance, at the rates in force on each overdue day.
import time { Date, DayNumber }
import ./money { Money, Percent, Rounding }

pub const max_rates = 100

// A leap year counts as this many too.
pub const days_in_year = 365

// A rate is in force from its date until the day before the next one's.
pub data InterestRate { from: Date, underpaid_percent: Percent, overpaid_percent: Percent }

pub type Rates = List<InterestRate> where 1 <= it.size <= max_rates and dates_rise(it)

fn dates_rise(rates: [InterestRate]) -> Bool {
  every i in 1..rates.size { rates[i - 1].from < rates[i].from }
}

// Overdue days that all bear one rate. It includes both its first day and its last.
pub data Period { first: DayNumber, last: DayNumber, percent: Percent }

pub fn Period.days(self) -> Int { @last - @first + 1 }

// Divides the days after `due`, up to and including `date`, among the rates. A rise in the balance
// was underpaid, and a fall was overpaid.
pub fn periods(change: Money, rates: Rates, due: Date, date: Date) -> List<Period> {
  var found = List<Period>()
  for index, rate in rates {
    first = max(rate.from.day_number(), due.day_number() + 1)
    var last: Int = date.day_number()
    if rates.get(index + 1) is some(next) { last = min(last, next.from.day_number() - 1) }
    percent = if change > 0 { rate.underpaid_percent } else { rate.overpaid_percent }
    if first <= last { found.push(Period { first, last, percent }) }
  }

  found
}

// The days are added up exactly. It's the size that's rounded, so a fall rounds as a rise would.
pub fn accrued(change: Money, overdue: [Period], rounding: Rounding) -> Money {
  percent_days = overdue.sum(period => period.days() * period.percent.units)

  // What this division drops is under a millionth of a dollar, which can't affect any rounding.
  size = rounding.apply_wide(i128(change.abs().units) * percent_days / days_in_year)
  if change < 0 { -size } else { size }
}
