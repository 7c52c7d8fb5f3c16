// Traces each difference back to the corrections that it came from.
import ./amendment { Amendment }
import ./formulas { formula_for }
import ./lines { Line }
import ./returns { Place, is_calculated, is_in_order, sheet_before }

// Both lines have changed, the effect's formula reads the cause, and the cause had an effect. A
// figure that's brought forward is a copy, so its one input always has.
pub spec fn is_cause(amended: Amendment, cause: Place, effect: Place) -> Bool {
  opaque
  if max(cause.year, effect.year) >= amended.year_count() { return false }
  filed = amended.filed.years[effect.year]
  revised = amended.revised.years[effect.year]
  formula = formula_for(effect.line, filed.rules)
  had_effect = if formula is :brought_forward(carried) {
    cause.year + 1 == effect.year and cause.line == carried
  } else {
    cause.year == effect.year and formula.had_effect(cause.line, filed.sheet, revised.sheet)
  }

  had_effect and amended.has_changed(cause) and amended.has_changed(effect)
}

pub spec fn has_every_cause(amended: Amendment, steps: [Place]) -> Bool {
  every step in steps {
    every cause: Place {
      if is_cause(amended, cause, step) { steps.has(cause) }
    }
  }
}

// Returns the changed inputs that had an effect on this changed line. A correction has none.
pub fn causes(amended: Amendment, place: Place) -> List<Place> {
  require place.year < amended.year_count()

  // Every calculated line that changes has a cause. Each cause has changed too and comes earlier,
  // so following them always ends at a correction.
  claim result.is_empty() == (place.line.is_entry() or not amended.has_changed(place))
  claim every cause in result { cause.is_before(place) and amended.has_changed(cause) }

  // They're all of the line's own inputs that changed and had an effect, and nothing else.
  claim every cause: Place { result.has(cause) == is_cause(amended, cause, place) }

  if not amended.has_changed(place) { return [] }
  filed = amended.filed.years[place.year]
  revised = amended.revised.years[place.year]
  formula = formula_for(place.line, filed.rules)
  proof a_change_has_a_cause(amended, place)
  proof formulas.formula_is_in_order(place.line, filed.rules)
  if formula is :brought_forward(line) and place.year > 0 {
    return [Place { year: place.year - 1, line }]
  }

  inputs = formula.inputs_with_effect(filed.sheet, revised.sheet)
  inputs.map(line => Place { year: place.year, line })
}

// Returns every change that leads to this one, from the first correction to the line itself.
pub fn chain(amended: Amendment, place: Place) -> List<Place> {
  require place.year < amended.year_count()

  // No step is missing, and each leads on toward the line.
  claim result.has(place) and is_in_order(result)
  claim has_every_cause(amended, result)
  claim every step in result {
    step == place or any effect in result { is_cause(amended, step, effect) }
  }

  var found = Set.of([place]), waiting: List<Place> = [place]

  // For each step that's found, this has the later one that it was found from.
  spec var leads_to = SpecMap<Place, Place>()
  while waiting.pop() is some(effect) {
    invariant found.has(place) and every step in waiting { found.has(step) }
    invariant every step in found { waiting.has(step) or has_causes_of(amended, step, found) }

    // Nothing is found that doesn't lead to the line.
    invariant every step in found {
      step == place or leads_on(amended, step, leads_to.get(step), found)
    }

    for cause in causes(amended, effect) {
      invariant found.has(effect)
      invariant every step in found {
        step == effect or waiting.has(step) or has_causes_of(amended, step, found)
      }

      invariant every step in found {
        step == place or leads_on(amended, step, leads_to.get(step), found)
      }

      prove is_cause(amended, cause, effect)
      if not found.has(cause) {
        found.add(cause)
        waiting.push(cause)
        spec leads_to = leads_to.with_entry(cause, effect)
      }
    }
  }

  in_order(found)
}

spec fn has_causes_of(amended: Amendment, step: Place, found: Set<Place>) -> Bool {
  every cause: Place {
    if is_cause(amended, cause, step) { found.has(cause) }
  }
}

spec fn leads_on(amended: Amendment, step: Place, next: Place?, found: Set<Place>) -> Bool {
  next is some(effect) and found.has(effect) and is_cause(amended, step, effect)
}

fn in_order(places: Set<Place>) -> List<Place> {
  claim is_in_order(result)
  claim every place: Place { result.has(place) == places.has(place) }

  places.keys().sorted_by(place => (place.year, Int(place.line)))
}

proof fn a_change_has_a_cause(amended: Amendment, place: Place) {
  require place.year < amended.year_count()

  spec rules = amended.filed.years[place.year].rules
  spec formula = formula_for(place.line, rules)
  spec filed = amended.filed.years[place.year].sheet
  spec revised = amended.revised.years[place.year].sheet
  spec filed_before = sheet_before(amended.filed.years, place.year, amended.filed.opening)
  spec revised_before = sheet_before(amended.revised.years, place.year, amended.revised.opening)
  claim if not place.line.is_entry() and amended.has_changed(place) {
    if formula is :brought_forward(carried) {
      filed_before.get(carried) != revised_before.get(carried)
    } else {
      any input: Line { formula.had_effect(input, filed, revised) }
    }
  }

  formulas.some_input_had_effect(place.line, rules, filed, revised, filed_before, revised_before)
}
