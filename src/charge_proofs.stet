// What each year should be charged, in cents.
part of charges

spec fn balance_of(run: Returns, year: Int) -> Int {
  if 0 <= year < run.years.size { run.years[year].sheet.get(:balance).units } else { 0 }
}

// This is the whole case, worked out with just the marked entries restored.
spec fn is_careful_working(careful: Returns, amended: Amendment) -> Bool {
  careful.mixes(amended.revised, amended.filed, amended.careless)
}

// The charge follows the rules for this year, given its careful balance.
spec fn Charge.follows_rules_for(self, amended: Amendment, year: Int) -> Bool {
  if not 0 <= year < amended.year_count() { return false }
  filed = balance_of(amended.filed, year)
  revised = balance_of(amended.revised, year)
  if @change.units != revised - filed { return false }
  rates = amended.rates else return @interest == 0 and @shortfall == 0 and @penalty == 0

  rules = amended.filed.years[year].rules
  due_date = rules.due else return false
  percent = rules.penalty_percent else return false
  percent_days =
    daily_total(rates, revised > filed, due_date.day_number(), amended.date.day_number())
  @interest.units == rounded_interest(revised - filed, percent_days, rules.tax_rounding)
    and @shortfall.units == max(revised - max(filed, @careful_balance.units), 0)
    and @penalty.units == rules.tax_rounding.cents(@shortfall.units * percent.units)
}

// She's never penalized for a fall, for an honest correction, or on more than the year's rise.
spec fn Charge.is_fair(self, revised_balance: Int) -> Bool {
  (@penalty == 0 or (@change > 0 and @careful_balance.units < revised_balance))
    and 0 <= @shortfall <= max(@change, 0)
}

spec fn has_filed_entries(amended: Amendment) -> Bool {
  every year in 0..amended.year_count() {
    formulas.same_entries(amended.filed.years[year].sheet, amended.revised.years[year].sheet)
  }
}

proof fn changes_add_up(yearly: [Charge], amended: Amendment, count: Size) {
  require count <= yearly.size and count <= amended.year_count()
  require every year in 0..count {
    yearly[year].change.units == balance_of(amended.revised, year) - balance_of(amended.filed, year)
  }

  claim yearly[..count].sum(charge => charge.change.units)
    == amended.revised.owed(count) - amended.filed.owed(count)

  if count > 0 { changes_add_up(yearly, amended, count - 1) }
}

proof fn only_one_careful_working(worked: Returns, amended: Amendment) {
  require is_careful_working(worked, amended)
  claim every careful: Returns {
    if is_careful_working(careful, amended) {
      every year in 0..amended.year_count() {
        balance_of(careful, year) == balance_of(worked, year)
      }
    }
  } by {
    if is_careful_working(careful, amended) {
      returns.same_entries_same_years(careful, worked, amended.year_count())
    }
  }
}
