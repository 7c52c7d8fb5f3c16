// What the formulas mean, in exact arithmetic, and the facts about them that other proofs use.
part of formulas

pub spec fn Formula.cents(self, now: Sheet, previous: Sheet) -> Int {
  match self {
    :entered | :not_in_force => 0
    :brought_forward(carried) => previous.get(carried).units
    :total(plus, minus) => total_cents(plus, now) - total_cents(minus, now)
    :shortfall(line) => max(-now.get(line).units, 0)
    :capped(line, cap) => max(min(now.get(line).units, now.get(cap).units), 0)
    :rounded_excess(line, less, rounding) => {
      rounding.cents(max(now.get(line).units - now.get(less).units, 0) * 10_000)
    }
    :share(line, percent, rounding) => rounding.cents(now.get(line).units * percent.units)
    :banded(income, bands, rounding) =>
      rounding.cents(exact_tax(now.get(income), bands, bands.size))
    :per_child(line, first, each_other) => {
      count = now.get(line).units / 100
      if count > 0 { first.units + each_other.units * (count - 1) } else { 0 }
    }
    :granted(amount, income, min_income, unless) => {
      if now.get(income) >= min_income and now.get(unless) == 0 { amount.units } else { 0 }
    }
    :abated(full, income, abatement, rounding) => {
      excess = max(now.get(income).units - abatement.above.units, 0)
      max(now.get(full).units - rounding.cents(excess * abatement.percent.units), 0)
    }
  }
}

spec fn total_cents(terms: [Line], now: Sheet) -> Int { terms.sum(line => now.get(line).units) }

pub spec fn Formula.reads(self, input: Line) -> Bool {
  match self {
    :entered | :not_in_force | :brought_forward(_) => false
    :total(plus, minus) => plus.has(input) or minus.has(input)
    :shortfall(line) | :share(line, _, _) | :banded(line, _, _) | :per_child(line, _, _) =>
      input == line
    :capped(line, other) | :rounded_excess(line, other, _) | :abated(line, other, _, _) =>
      input == line or input == other
    :granted(_, income, _, unless) => input == income or input == unless
  }
}

// The input changed, and switching it alone changes the rounded result, with the other inputs as
// filed or with them as revised.
pub spec fn Formula.had_effect(self, input: Line, filed: Sheet, revised: Sheet) -> Bool {
  opaque
  @reads(input)
    and filed.get(input) != revised.get(input)
    and (@switch_matters(input, filed, revised) or @switch_matters(input, revised, filed))
}

// A formula that reads its own year reads nothing from the one before, so that can be blank.
spec fn Formula.switch_matters(self, input: Line, now: Sheet, other: Sheet) -> Bool {
  var switched = now
  switched.figures[Int(input)] = other.get(input)
  @cents(switched, sheet.blank()) != @cents(now, sheet.blank())
}

pub spec fn is_worked_out(line: Line, now: Sheet, year: Rules, previous: Sheet) -> Bool {
  line.is_entry() or now.get(line).units == formula_for(line, year).cents(now, previous)
}

pub spec fn follows_rules(now: Sheet, year: Rules, previous: Sheet) -> Bool {
  every line: Line { is_worked_out(line, now, year, previous) }
}

pub spec fn same_entries(a: Sheet, b: Sheet) -> Bool {
  every line: Line {
    if line.is_entry() { a.get(line) == b.get(line) }
  }
}

// A line reads only the lines above it, and has a formula unless it's an entry.
pub proof fn formula_is_in_order(line: Line, year: Rules) {
  claim every input: Line {
    if formula_for(line, year).reads(input) { Int(input) < Int(line) }
  }

  claim (formula_for(line, year) is :entered) == line.is_entry()
}

// A credit's workings are used only within their own schedule, and never by the next year.
pub proof fn credit_workings_stay_inside(year: Rules) {
  claim every user: Line {
    formula = formula_for(user, year)
    every line: Line {
      if line.is_credit_working() {
        formula != :brought_forward(line)
          and (user.schedule == line.schedule or not formula.reads(line))
      }
    }
  }
}

// A formula depends on nothing but the lines that it's said to read.
pub proof fn same_inputs_same_figure(
  formula: Formula,
  a: Sheet,
  b: Sheet,
  before_a: Sheet,
  before_b: Sheet,
) {
  claim if agree_on_inputs(formula, a, b, before_a, before_b) {
    formula.cents(a, before_a) == formula.cents(b, before_b)
  }
}

pub spec fn agree_on_inputs(
  formula: Formula,
  a: Sheet,
  b: Sheet,
  before_a: Sheet,
  before_b: Sheet,
) -> Bool {
  if formula is :brought_forward(line) { return before_a.get(line) == before_b.get(line) }
  every input: Line {
    if formula.reads(input) { a.get(input) == b.get(input) }
  }
}

// Switching one input at a time never leaves a change unexplained. That's because a total moves
// with each of its terms, and no other formula has more than two inputs. With three, it could fail.
pub proof fn some_input_had_effect(
  line: Line,
  year: Rules,
  a: Sheet,
  b: Sheet,
  before_a: Sheet,
  before_b: Sheet,
) {
  spec formula = formula_for(line, year)
  claim if formula.cents(a, before_a) != formula.cents(b, before_b) {
    formula is :brought_forward(_) or any input: Line { formula.had_effect(input, a, b) }
  } by {
    cases line
  }
}

// The entries, the rules and the year before decide the first `count` lines.
pub proof fn same_entries_same_lines(
  a: Sheet,
  b: Sheet,
  year: Rules,
  before_a: Sheet,
  before_b: Sheet,
  count: Size,
) {
  require follows_rules(a, year, before_a) and follows_rules(b, year, before_b)
  require same_entries(a, b) and same_figures(before_a, before_b) and count <= Line.all.size
  claim every line: Line {
    if Int(line) < count { a.get(line) == b.get(line) }
  }

  if count > 0 {
    same_entries_same_lines(a, b, year, before_a, before_b, count - 1)
    last = Line.all[count - 1]
    formula_is_in_order(last, year)
    same_inputs_same_figure(formula_for(last, year), a, b, before_a, before_b)
  }
}

pub spec fn same_figures(a: Sheet, b: Sheet) -> Bool {
  every line: Line { a.get(line) == b.get(line) }
}
