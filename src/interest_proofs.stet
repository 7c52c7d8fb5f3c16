// What interest means, a day at a time. Days are day numbers, and percents are in hundredths.
part of interest

spec fn Period.has(self, day: Int) -> Bool { @first <= day <= @last }

// The percent of the latest rate that has started by this day.
spec fn percent_on(day: Int, rates: [InterestRate], is_rise: Bool) -> Int {
  latest = rates.last() else return 0
  if latest.from.day_number() > day { return percent_on(day, rates[..rates.size - 1], is_rise) }
  if is_rise { latest.underpaid_percent.units } else { latest.overpaid_percent.units }
}

// Adds up the percent of each day after `due`, up to and including `last`.
pub spec fn daily_total(rates: [InterestRate], is_rise: Bool, due: Int, last: Int) -> Int {
  decreases max(last - due, 0)

  if last <= due { return 0 }
  daily_total(rates, is_rise, due, last - 1) + percent_on(last, rates, is_rise)
}

pub spec fn percent_days_in(overdue: [Period]) -> Int {
  overdue.sum(period => (period.last - period.first + 1) * period.percent.units)
}

// In cents. A cent times a hundredth of a percent is a millionth of a dollar.
pub spec fn rounded_interest(change: Int, percent_days: Int, rounding: Rounding) -> Int {
  if change < 0 {
    -rounding.cents(-change * percent_days / 365)
  } else {
    rounding.cents(change * percent_days / 365)
  }
}

// The last day up to `date` that the first `count` rates cover.
spec fn covered(rates: [InterestRate], count: Int, date: Date) -> Int {
  if not 0 <= count < rates.size { return date.day_number() }
  min(rates[count].from.day_number() - 1, date.day_number())
}

spec fn starts_rise(rates: [InterestRate]) -> Bool {
  every i in 1..rates.size { rates[i - 1].from.day_number() < rates[i].from.day_number() }
}

spec fn is_in_force(rates: [InterestRate], index: Int, day: Int) -> Bool {
  0 <= index < rates.size
    and rates[index].from.day_number() <= day
    and (index + 1 == rates.size or day < rates[index + 1].from.day_number())
}

proof fn rate_in_force_applies(rates: [InterestRate], index: Size, is_rise: Bool, day: Int) {
  require starts_rise(rates) and is_in_force(rates, index, day)
  claim percent_on(day, rates, is_rise)
    == if is_rise {
      rates[index].underpaid_percent.units
    } else {
      rates[index].overpaid_percent.units
    }

  if index + 1 < rates.size {
    rate_in_force_applies(rates[..rates.size - 1], index, is_rise, day)
  }
}

proof fn days_at_one_rate(
  rates: [InterestRate],
  index: Size,
  is_rise: Bool,
  due: Int,
  first: Int,
  last: Int,
) {
  require starts_rise(rates) and index < rates.size and due < first
  require if first <= last {
    is_in_force(rates, index, first) and is_in_force(rates, index, last)
  }

  decreases max(last - first + 1, 0)

  spec percent = if is_rise {
    rates[index].underpaid_percent.units
  } else {
    rates[index].overpaid_percent.units
  }

  claim every day: Int {
    if first <= day <= last { percent_on(day, rates, is_rise) == percent }
  }

  claim if first <= last + 1 {
    daily_total(rates, is_rise, due, last)
      == daily_total(rates, is_rise, due, first - 1) + (last - first + 1) * percent
  }

  if first <= last {
    rate_in_force_applies(rates, index, is_rise, last)
    days_at_one_rate(rates, index, is_rise, due, first, last - 1)
  }
}
