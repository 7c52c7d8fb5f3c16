// What an amendment costs the taxpayer: each year's change in balance, its interest and its
// penalty.
part charge_proofs

import time { Date }
import ./amendment { Amendment }
import ./formulas
import ./interest { Period, daily_total, rounded_interest }
import ./money { Money, Percent, WideCents, percent_of }
import ./returns { Place, Returns }

pub data Charge {
  change: Money,
  interest: Money = 0,

  // The year's balance with just the careless entries restored.
  careful_balance: Money,
  shortfall: Money = 0,
  penalty: Money = 0,
}

// What's owed for one year, or for all of them.
pub data Totals { change: WideCents = 0, interest: WideCents = 0, penalty: WideCents = 0 }

pub fn Totals.to_pay(self) -> WideCents { @change + @interest + @penalty }

// Says what the amendment means for the taxpayer, in the title bar and the statement.
pub fn Totals.outcome(self) -> Text {
  spec owed = @change + @interest + @penalty
  claim if owed == 0 { result == "No change to pay" }
  claim every amount: WideCents {
    if amount > 0 and owed == amount { result == "${money.format_wide(amount)} more to pay" }
  }

  claim every amount: WideCents {
    if amount > 0 and owed == -amount { result == "${money.format_wide(amount)} less to pay" }
  }

  total = @to_pay()
  if total == 0 { return "No change to pay" }
  "${money.format_wide(total.abs())} {if total > 0 { "more" } else { "less" }} to pay"
}

pub fn add_up(years: [Charge]) -> Totals {
  claim result.change == years.sum(charge => charge.change.units)
  claim result.interest == years.sum(charge => charge.interest.units)
  claim result.penalty == years.sum(charge => charge.penalty.units)

  var sums = Totals {}
  for charge in years {
    sums.change += charge.change.units
    sums.interest += charge.interest.units
    sums.penalty += charge.penalty.units
  }

  sums
}

pub fn totals(amended: Amendment) -> Totals {
  spec count = amended.year_count()
  claim result.change == amended.revised.owed(count) - amended.filed.owed(count)
  claim result.interest == by_year(amended).sum(charge => charge.interest.units)
  claim result.penalty == by_year(amended).sum(charge => charge.penalty.units)

  // Restoring the entries leaves nothing to pay, whatever the date.
  claim if has_filed_entries(amended) {
    result.change == 0 and result.interest == 0 and result.penalty == 0
  }

  yearly = by_year(amended)
  proof changes_add_up(yearly, amended, count)
  add_up(yearly)
}

pub fn by_year(amended: Amendment) -> List<Charge> {
  claim result.size == amended.year_count()
  claim every year in 0..result.size { result[year].follows_rules_for(amended, year) }
  claim every year in 0..result.size { result[year].is_fair(balance_of(amended.revised, year)) }
  claim every careful: Returns {
    if is_careful_working(careful, amended) {
      every year in 0..result.size {
        result[year].careful_balance.units == balance_of(careful, year)
      }
    }
  }

  claim if amended.careless.is_empty() {
    every charge in result { charge.penalty == 0 }
  }

  claim if has_filed_entries(amended) {
    every charge in result {
      charge.change == 0 and charge.interest == 0 and charge.penalty == 0
    }
  }

  prove if has_filed_entries(amended) {
    every year in 0..amended.year_count() {
      balance_of(amended.filed, year) == balance_of(amended.revised, year)
    }
  } by {
    returns.same_entries_same_years(amended.filed, amended.revised, amended.year_count())
  }

  var found = List<Charge>()
  for year, careful_balance in careful_balances(amended) {
    found.push(charge_for(amended, year, careful_balance))
  }

  found
}

// The whole case is worked out again, since a careless entry can raise a later year's balance.
fn careful_balances(amended: Amendment) -> List<Money> {
  claim result.size == amended.year_count()
  claim every careful: Returns {
    if is_careful_working(careful, amended) {
      every year in 0..result.size { result[year].units == balance_of(careful, year) }
    }
  }

  if amended.careless.is_empty() {
    proof only_one_careful_working(amended.revised, amended)
    return amended.revised.balances()
  }

  worked = amended.revised.with_entries_from(amended.filed, amended.careless)
  proof only_one_careful_working(worked, amended)
  worked.balances()
}

fn charge_for(amended: Amendment, year: Size, careful_balance: Money) -> Charge {
  require year < amended.year_count()
  claim result.follows_rules_for(amended, year) and result.careful_balance == careful_balance
  claim result.is_fair(balance_of(amended.revised, year))
  claim if result.change == 0 { result.interest == 0 }

  change = amended.balance_change(year)
  if amended.rates is none or change == 0 { return Charge { change, careful_balance } }

  rounding = amended.rules(year).tax_rounding
  shortfall =
    max(amended.revised.balance(year) - max(amended.filed.balance(year), careful_balance), 0)
  Charge {
    change,
    interest: interest.accrued(change, overdue_periods(amended, year), rounding),
    careful_balance,
    shortfall,
    penalty: rounding.apply(percent_of(shortfall, penalty_percent(amended, year))),
  }
}

pub fn overdue_periods(amended: Amendment, year: Size) -> List<Period> {
  rates = amended.rates else return []
  change = amended.balance_change(year)
  interest.periods(change, rates, due(amended, year), amended.date)
}

pub fn due(amended: Amendment, year: Size) -> Date {
  amended.rules(year).due else panic("with rates, every year has a due date")
}

pub fn penalty_percent(amended: Amendment, year: Size) -> Percent {
  amended.rules(year).penalty_percent else panic("with rates, every year has a penalty")
}
