// Traces each difference back to the corrections that it came from.
import ./amendment { Amendment }
import ./formulas { Formula, agree_on_inputs, formula_for, is_worked_out }
import ./returns { Place, is_calculated, is_in_order, sheet_before }

// Both lines have changed, the effect's formula reads the cause, and the cause had an effect. A
// figure that's brought forward is a copy, so its one input always has.
pub spec fn is_cause(amended: Amendment, cause: Place, effect: Place) -> Bool {
  opaque
  if max(cause.year, effect.year) >= amended.year_count() { return false }
  formula = formula_for(effect.line, amended.filed.years[effect.year].rules)
  had_effect = if formula is :brought_forward(carried) {
    cause.year + 1 == effect.year and cause.line == carried
  } else {
    cause.year == effect.year and formula.reads(cause.line) and matters(amended, cause, formula)
  }

  had_effect and amended.has_changed(cause) and amended.has_changed(effect)
}

// Switching this input alone changes the result, with the other inputs as filed or as revised.
spec fn matters(amended: Amendment, input: Place, formula: Formula) -> Bool {
  if input.year >= amended.year_count() { return false }
  filed = amended.filed.years[input.year].sheet
  revised = amended.revised.years[input.year].sheet
  filed_before = sheet_before(amended.filed.years, input.year, amended.filed.opening)
  revised_before = sheet_before(amended.revised.years, input.year, amended.revised.opening)
  formula.switch_matters(input.line, filed, revised, filed_before)
    or formula.switch_matters(input.line, revised, filed, revised_before)
}

pub spec fn has_every_cause(amended: Amendment, steps: [Place]) -> Bool {
  every step in steps {
    every cause: Place {
      if is_cause(amended, cause, step) { steps.has(cause) }
    }
  }
}

// Returns the changed lines that this changed line is worked out from. A correction has none.
pub fn causes(amended: Amendment, place: Place) -> List<Place> {
  require place.year < amended.year_count()

  // Every calculated line that changes has a cause. Each cause has changed too and comes earlier,
  // so following them always ends at a correction.
  claim result.is_empty() == (place.line.is_entry() or not amended.has_changed(place))
  claim every cause in result { cause.is_before(place) and amended.has_changed(cause) }

  // They're all of the line's own inputs that changed and had an effect, and nothing else.
  claim every cause: Place { result.has(cause) == is_cause(amended, cause, place) }

  if not amended.has_changed(place) { return [] }
  formula = formula_for(place.line, amended.revised.years[place.year].rules)
  proof a_change_needs_a_changed_input(amended, place)
  proof formulas.formula_is_in_order(place.line, amended.revised.years[place.year].rules)
  if formula is :brought_forward(line) and place.year > 0 {
    return [Place { year: place.year - 1, line }]
  }

  inputs = formula.inputs().map(line => Place { year: place.year, line })
  inputs.filter(input => amended.has_changed(input))
}

// Returns every change that leads to this one, from the first correction to the line itself.
pub fn chain(amended: Amendment, place: Place) -> List<Place> {
  require place.year < amended.year_count()

  // No step is missing, and each leads on toward the line.
  claim result.has(place) and is_in_order(result)
  claim has_every_cause(amended, result)
  claim every step in result {
    step == place or any effect in result { is_cause(amended, step, effect) }
  }

  var found = Set.of([place]), waiting: List<Place> = [place]

  // For each step that's found, this has the later one that it was found from.
  spec var leads_to = SpecMap<Place, Place>()
  while waiting.pop() is some(effect) {
    invariant found.has(place) and every step in waiting { found.has(step) }
    invariant every step in found { waiting.has(step) or has_causes_of(amended, step, found) }
    invariant every step in found {
      step == place or leads_on(amended, step, leads_to.get(step), found)
    }

    for cause in causes(amended, effect) {
      invariant found.has(effect)
      invariant every step in found {
        step == effect or waiting.has(step) or has_causes_of(amended, step, found)
      }

      invariant every step in found {
        step == place or leads_on(amended, step, leads_to.get(step), found)
      }

      prove is_cause(amended, cause, effect)
      if not found.has(cause) {
        found.add(cause)
        waiting.push(cause)
        spec leads_to = leads_to.with_entry(cause, effect)
      }
    }
  }

  in_order(found)
}

spec fn has_causes_of(amended: Amendment, step: Place, found: Set<Place>) -> Bool {
  every cause: Place {
    if is_cause(amended, cause, step) { found.has(cause) }
  }
}

spec fn leads_on(amended: Amendment, step: Place, next: Place?, found: Set<Place>) -> Bool {
  next is some(effect) and found.has(effect) and is_cause(amended, step, effect)
}

fn in_order(places: Set<Place>) -> List<Place> {
  claim is_in_order(result)
  claim every place: Place { result.has(place) == places.has(place) }

  places.keys().sorted_by(place => (place.year, Int(place.line)))
}

proof fn a_change_needs_a_changed_input(amended: Amendment, place: Place) {
  require place.year < amended.year_count()

  spec rules = amended.revised.years[place.year].rules
  spec formula = formula_for(place.line, rules)
  spec filed = amended.filed.years[place.year].sheet
  spec revised = amended.revised.years[place.year].sheet
  spec filed_before = sheet_before(amended.filed.years, place.year, amended.filed.opening)
  spec revised_before = sheet_before(amended.revised.years, place.year, amended.revised.opening)
  claim if not place.line.is_entry() and amended.has_changed(place) {
    not agree_on_inputs(formula, filed, revised, filed_before, revised_before)
  }

  formulas.same_inputs_same_figure(formula, filed, revised, filed_before, revised_before)
}
