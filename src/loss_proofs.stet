// A carried loss is used only once. These proofs are about the figures, and not the formulas.
import ./formulas { is_worked_out }
import ./lines { Line }
import ./returns { Returns, is_calculated, sheet_before }

// Each kind of loss has its own lines, and the profit that it can be used against.
pub table Pool | profit: Line   | brought: Line        | made: Line        | used: Line        | carried: Line {
  general      | :net_income    | :loss_brought        | :loss_made        | :loss_used        | :loss_carried
  rental       | :rental_profit | :rental_loss_brought | :rental_loss_made | :rental_loss_used | :rental_loss_carried
}

spec fn cents(run: Returns, year: Int, line: Line) -> Int {
  if 0 <= year < run.years.size { run.years[year].sheet.get(line).units } else { 0 }
}

// Adds up a line over the first `count` years.
spec fn total(run: Returns, count: Int, line: Line) -> Int {
  if count <= 0 { 0 } else { total(run, count - 1, line) + cents(run, count - 1, line) }
}

// What's carried out of the first `count` years.
spec fn left(run: Returns, count: Int, pool: Pool) -> Int {
  sheet_before(run.years, count, run.opening).get(pool.carried).units
}

// Every cent of loss has either been used or is still carried, and no more is used than was made.
pub proof fn a_loss_is_used_once(run: Returns, count: Size, pool: Pool) {
  require count <= run.years.size
  claim total(run, count, pool.used) + left(run, count, pool)
    == left(run, 0, pool) + total(run, count, pool.made)
  claim left(run, count, pool) >= 0

  if count > 0 {
    a_loss_is_used_once(run, count - 1, pool)
    one_year(run, count - 1, pool)
  }
}

// A year uses all the loss that its profit can take, and makes no more loss than it really had.
pub proof fn one_year(run: Returns, year: Size, pool: Pool) {
  require year < run.years.size

  spec profit = cents(run, year, pool.profit)
  spec made = cents(run, year, pool.made)
  spec used = cents(run, year, pool.used)
  claim used == max(min(left(run, year, pool), profit), 0)
  claim made
    == if pool is :general or run.years[year].rules.ring_fences_rental_losses {
      max(-profit, 0)
    } else {
      0
    }

  claim left(run, year + 1, pool) == left(run, year, pool) + made - used

  spec before = sheet_before(run.years, year, run.opening)
  prove is_worked_out(pool.brought, run.years[year].sheet, run.years[year].rules, before)
  prove is_worked_out(pool.made, run.years[year].sheet, run.years[year].rules, before)
  prove is_worked_out(pool.used, run.years[year].sheet, run.years[year].rules, before)
  prove is_worked_out(pool.carried, run.years[year].sheet, run.years[year].rules, before)
}

// A loss that's used comes off the income once, and a ring-fenced one isn't also deducted at once.
pub proof fn a_loss_comes_off_income_once(run: Returns, year: Size) {
  require year < run.years.size

  spec after_loss = max(cents(run, year, :net_income) - cents(run, year, :loss_used), 0)
  claim cents(run, year, :taxable_income)
    == run.years[year].rules.income_rounding.cents(after_loss * 10_000)
  claim cents(run, year, :rental_income)
    == cents(run, year, :rental_profit)
      + cents(run, year, :rental_loss_made)
      - cents(run, year, :rental_loss_used)

  spec before = sheet_before(run.years, year, run.opening)
  prove is_calculated(run.years, year, run.opening)
  prove is_worked_out(:rental_income, run.years[year].sheet, run.years[year].rules, before)
}

// A year's income less its expenses, with no loss from any other year.
spec fn earned(run: Returns, year: Int) -> Int {
  cents(run, year, :salary)
    + cents(run, year, :interest)
    + cents(run, year, :sales)
    + cents(run, year, :rents)
    + cents(run, year, :other_income)
    - cents(run, year, :purchases)
    - cents(run, year, :business_expenses)
    - cents(run, year, :rental_expenses)
    - cents(run, year, :interest_allowed)
    - cents(run, year, :other_expenses)
}

// Whatever the lines between them say, a cent that's earned goes untaxed only if a cent of carried
// loss is given up for it, and a cent that's lost is either deducted or carried, but never both.
pub proof fn income_is_taxed_or_costs_a_loss(run: Returns, year: Size) {
  require year < run.years.size

  spec brought = left(run, year, :general) + left(run, year, :rental)
  spec carried = left(run, year + 1, :general) + left(run, year + 1, :rental)
  spec taxed = earned(run, year) - brought + carried
  claim taxed >= 0
  claim cents(run, year, :taxable_income)
    == run.years[year].rules.income_rounding.cents(taxed * 10_000)

  a_loss_is_used_once(run, year, :general)
  one_year(run, year, :general)
  one_year(run, year, :rental)
  a_loss_comes_off_income_once(run, year)

  spec before = sheet_before(run.years, year, run.opening)
  prove is_worked_out(:business_profit, run.years[year].sheet, run.years[year].rules, before)
  prove is_worked_out(:rental_profit, run.years[year].sheet, run.years[year].rules, before)
  prove is_worked_out(:net_income, run.years[year].sheet, run.years[year].rules, before)
}
