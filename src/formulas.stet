// How each line is worked out. A formula is data, so that a line's figure, its working and its
// reasons all come from one definition and can't disagree.
part formula_proofs

import ./lines { Line }
import ./money { Amount, Money, Percent, Rounding, percent_of }
import ./rules { Abatement, Bands, Rules, exact_tax, tax_on }
import ./sheet { Sheet }

pub type Formula =
  | entered
  | not_in_force                    // this year's rules have no such thing
  | brought_forward(carried: Line)  // from the year before
  | total(plus: List<Line>, minus: List<Line>)
  | shortfall(Line)                             // how far it's below 0
  | capped(Line, cap: Line)                     // never below 0
  | rounded_excess(Line, less: Line, Rounding)  // never below 0
  | share(Line, Percent, Rounding)
  | banded(income: Line, Bands, Rounding)
  | per_child(children: Line, first: Amount, each_other: Amount)
  | granted(Amount, income: Line, min_income: Amount, unless: Line)
  | abated(full: Line, income: Line, Abatement, Rounding)

pub fn formula_for(line: Line, year: Rules) -> Formula {
  match line {
    :salary | :interest | :sales | :rents | :other_income | :other_expenses => :entered
    :donations | :children | :tax_withheld | :provisional_tax => :entered

    :purchases | :business_expenses => :entered
    :business_profit => :total([:sales], [:purchases, :business_expenses])

    :rental_expenses | :mortgage_interest => :entered
    :interest_allowed =>
      :share(:mortgage_interest, year.interest_allowed_percent, year.income_rounding)
    :rental_profit => :total([:rents], [:rental_expenses, :interest_allowed])
    :rental_loss_brought => :brought_forward(:rental_loss_carried)
    :rental_loss_made if year.ring_fences_rental_losses => :shortfall(:rental_profit)
    :rental_loss_made => :not_in_force
    :rental_loss_used => :capped(:rental_loss_brought, :rental_profit)
    :rental_loss_carried => :total([:rental_loss_brought, :rental_loss_made], [:rental_loss_used])
    :rental_income => :total([:rental_profit, :rental_loss_made], [:rental_loss_used])

    :net_income => :total(
      [:salary, :interest, :business_profit, :rental_income, :other_income],
      [:other_expenses],
    )

    :loss_brought => :brought_forward(:loss_carried)
    :loss_made => :shortfall(:net_income)
    :loss_used => :capped(:loss_brought, :net_income)
    :loss_carried => :total([:loss_brought, :loss_made], [:loss_used])

    :taxable_income => :rounded_excess(:net_income, :loss_used, year.income_rounding)
    :income_tax => :banded(:taxable_income, year.bands, year.tax_rounding)

    // Both credits go by net income. So an ordinary loss from an earlier year doesn't raise them,
    // but a ring-fenced one can, in the year when it comes off the rent.
    :family_received => :entered
    :family_full => {
      credit = year.family_credit else return :not_in_force
      :per_child(:children, credit.first_child, credit.each_other_child)
    }
    :family_credit => {
      credit = year.family_credit else return :not_in_force
      :abated(:family_full, :net_income, credit.abatement, year.credit_rounding)
    }

    :earner_full => {
      credit = year.earner_credit else return :not_in_force
      :granted(credit.amount, :net_income, credit.min_income, :family_credit)
    }
    :earner_abated => {
      credit = year.earner_credit else return :not_in_force
      :abated(:earner_full, :net_income, credit.abatement, year.credit_rounding)
    }
    :earner_credit => :capped(:earner_abated, :income_tax)

    :donations_allowed => :capped(:donations, :taxable_income)
    :donation_credit => :share(:donations_allowed, year.donation_percent, year.credit_rounding)

    :credits => :total([:family_credit, :earner_credit, :donation_credit], [:family_received])
    :tax_paid => :total([:tax_withheld, :provisional_tax], [])
    :balance => :total([:income_tax], [:credits, :tax_paid])
  }
}

// Returns none for a line that's entered.
pub fn Formula.evaluate(self, now: Sheet, previous: Sheet) -> Money? {
  claim (result is none) == (self is :entered)
  claim if result is some(figure) { figure.units == @cents(now, previous) }

  match self {
    :entered => none
    :not_in_force => 0
    :brought_forward(carried) => previous.get(carried)
    :total(plus, minus) => plus.sum(line => now.get(line)) - minus.sum(line => now.get(line))
    :shortfall(line) => max(-now.get(line), 0)
    :capped(line, cap) => max(min(now.get(line), now.get(cap)), 0)
    :rounded_excess(line, less, rounding) => {
      rounding.apply(percent_of(max(now.get(line) - now.get(less), 0), 100))
    }
    :share(line, percent, rounding) => rounding.apply(percent_of(now.get(line), percent))
    :banded(income, bands, rounding) => tax_on(now.get(income), bands, rounding)
    :per_child(line, first, each_other) => {
      count = now.get(line).to_int(:down)
      if count > 0 { first + each_other * (count - 1) } else { 0 }
    }
    :granted(amount, income, min_income, unless) => {
      if now.get(income) >= min_income and now.get(unless) == 0 { amount } else { 0 }
    }
    :abated(full, income, abatement, rounding) => {
      abatement.shrink(now.get(full), now.get(income), rounding)
    }
  }
}

// Returns the lines of its own year that the formula reads.
pub fn Formula.inputs(self) -> List<Line> {
  claim every input: Line { result.has(input) == @reads(input) }

  match self {
    :entered | :not_in_force | :brought_forward(_) => []
    :total(plus, minus) => plus + minus
    :shortfall(line) | :share(line, _, _) | :banded(line, _, _) | :per_child(line, _, _) => [line]
    :capped(line, other) | :rounded_excess(line, other, _) | :abated(line, other, _, _) => [
      line,
      other,
    ]
    :granted(_, income, _, unless) => [income, unless]
  }
}

// Returns the inputs that had an effect on the result, in their order.
pub fn Formula.inputs_with_effect(self, filed: Sheet, revised: Sheet) -> List<Line> {
  claim every input: Line { result.has(input) == @had_effect(input, filed, revised) }

  // Switching each one both ways keeps those that matter only together.
  @inputs()
    .filter(input => @is_moved_by(input, filed, revised) or @is_moved_by(input, revised, filed))
}

// Returns whether the result on `now` would differ if just this input had its figure from `other`.
fn Formula.is_moved_by(self, input: Line, now: Sheet, other: Sheet) -> Bool {
  claim result == (now.get(input) != other.get(input) and @switch_matters(input, now, other))

  if now.get(input) == other.get(input) { return false }
  var switched = now
  switched.set(input, other.get(input))

  // A formula that has inputs reads nothing from the year before.
  @evaluate(switched, sheet.blank()) != @evaluate(now, sheet.blank())
}

// Fills in every calculated line, from the sheet's entries and the year before's figures.
pub fn work_out(edit now: Sheet, year: Rules, previous: Sheet) {
  claim follows_rules(now, year, previous)
  claim same_entries(now, old now)

  for index, line in Line.all {
    invariant every done: Line {
      if Int(done) < index { is_worked_out(done, now, year, previous) }
    }

    spec before = now
    if formula_for(line, year).evaluate(now, previous) is some(figure) { now.set(line, figure) }
    proof formula_is_in_order(line, year)
    prove every done: Line {
      if Int(done) <= index { is_worked_out(done, now, year, previous) }
    } by {
      formula_is_in_order(done, year)
      same_inputs_same_figure(formula_for(done, year), before, now, previous, previous)
    }
  }
}
