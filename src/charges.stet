// What an amendment costs the taxpayer: each year's change in balance, its interest and its
// penalty.
import time { Date }
import ./amendment { Amendment }
import ./interest { Period }
import ./money { Money, Percent, WideCents, percent_of }
import ./returns { Place }

pub data Charge {
  change: Money,
  interest: Money = 0,

  // The year's balance with just the careless entries restored.
  careful_balance: Money,
  shortfall: Money = 0,
  penalty: Money = 0,
}

// What's owed for one year, or for all of them.
pub data Totals { change: WideCents = 0, interest: WideCents = 0, penalty: WideCents = 0 }

pub fn Totals.to_pay(self) -> WideCents { @change + @interest + @penalty }

// Says what the amendment means for the taxpayer, in the title bar and the statement.
pub fn Totals.outcome(self) -> Text {
  spec owed = @change + @interest + @penalty
  claim if owed == 0 { result == "No change to pay" }
  claim every amount: WideCents {
    if amount > 0 and owed == amount { result == "${money.format_wide(amount)} more to pay" }
  }

  claim every amount: WideCents {
    if amount > 0 and owed == -amount { result == "${money.format_wide(amount)} less to pay" }
  }

  total = @to_pay()
  if total == 0 { return "No change to pay" }
  "${money.format_wide(total.abs())} {if total > 0 { "more" } else { "less" }} to pay"
}

pub fn add_up(years: [Charge]) -> Totals {
  var sums = Totals {}
  for charge in years {
    sums.change += charge.change.units
    sums.interest += charge.interest.units
    sums.penalty += charge.penalty.units
  }

  sums
}

pub fn totals(amended: Amendment) -> Totals {
  spec count = amended.year_count()
  claim result.change == amended.revised.owed(count) - amended.filed.owed(count)

  add_up(by_year(amended))
}

pub fn by_year(amended: Amendment) -> List<Charge> {
  var found = List<Charge>()
  for year, careful_balance in careful_balances(amended) {
    found.push(charge_for(amended, year, careful_balance))
  }

  found
}

// The whole case is worked out again, since a careless entry can raise a later year's balance.
fn careful_balances(amended: Amendment) -> List<Money> {
  if amended.careless.is_empty() { return amended.revised.balances() }
  amended.revised.with_entries_from(amended.filed, amended.careless).balances()
}

fn charge_for(amended: Amendment, year: Size, careful_balance: Money) -> Charge {
  balance = Place { year, line: :balance }
  change = amended.difference(balance)
  if amended.rates is none or change == 0 { return Charge { change, careful_balance } }

  rounding = amended.filed.years[year].rules.tax_rounding
  shortfall =
    max(amended.revised.get(balance) - max(amended.filed.get(balance), careful_balance), 0)
  Charge {
    change,
    interest: interest.accrued(change, overdue_periods(amended, year), rounding),
    careful_balance,
    shortfall,
    penalty: rounding.apply(percent_of(shortfall, penalty_percent(amended, year))),
  }
}

pub fn overdue_periods(amended: Amendment, year: Size) -> List<Period> {
  rates = amended.rates else return []
  change = amended.difference(Place { year, line: :balance })
  interest.periods(change, rates, due(amended, year), amended.date)
}

pub fn due(amended: Amendment, year: Size) -> Date {
  amended.filed.years[year].rules.due else panic("with rates, every year has a due date")
}

pub fn penalty_percent(amended: Amendment, year: Size) -> Percent {
  amended.filed.years[year].rules.penalty_percent else panic("with rates, every year has a penalty")
}
