// The rates of interest, and the days on which each is in force.
import time { Date }
import ./money { Percent }

pub const max_rates = 100

// A rate is in force from its date until the day before the next one's.
pub data InterestRate { from: Date, underpaid_percent: Percent, overpaid_percent: Percent }

pub type Rates = List<InterestRate> where 1 <= it.size <= max_rates and dates_rise(it)

fn dates_rise(rates: [InterestRate]) -> Bool {
  every i in 1..rates.size { rates[i - 1].from < rates[i].from }
}
