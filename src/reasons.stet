// Traces each difference back to the corrections that it came from.
import ./amendment { Amendment }
import ./formulas { agree_on_inputs, formula_for, is_worked_out }
import ./returns { Place, is_calculated, sheet_before }

// Returns the changed lines that this changed line is worked out from. A correction has none.
pub fn causes(amended: Amendment, place: Place) -> List<Place> {
  require place.year < amended.year_count()

  // Every calculated line that changes has a cause. Each cause has changed too and comes earlier,
  // so following them always ends at a correction.
  claim result.is_empty() == (place.line.is_entry() or not amended.has_changed(place))
  claim every cause in result { cause.is_before(place) and amended.has_changed(cause) }

  if not amended.has_changed(place) { return [] }
  formula = formula_for(place.line, amended.revised.years[place.year].rules)
  proof a_change_needs_a_changed_input(amended, place)
  proof formulas.formula_is_in_order(place.line, amended.revised.years[place.year].rules)
  if formula is :brought_forward(line) and place.year > 0 {
    return [Place { year: place.year - 1, line }]
  }

  inputs = formula.inputs().map(line => Place { year: place.year, line })
  inputs.filter(input => amended.has_changed(input))
}

// Returns every change that leads to this one, from the first correction to the line itself.
pub fn chain(amended: Amendment, place: Place) -> List<Place> {
  var found = Set.of([place]), waiting: List<Place> = [place]
  while waiting.pop() is some(effect) {
    for cause in causes(amended, effect) {
      if not found.has(cause) {
        found.add(cause)
        waiting.push(cause)
      }
    }
  }

  found.keys().sorted_by(step => (step.year, Int(step.line)))
}

proof fn a_change_needs_a_changed_input(amended: Amendment, place: Place) {
  require place.year < amended.year_count()

  spec rules = amended.revised.years[place.year].rules
  spec formula = formula_for(place.line, rules)
  spec filed = amended.filed.years[place.year].sheet
  spec revised = amended.revised.years[place.year].sheet
  spec filed_before = sheet_before(amended.filed.years, place.year, amended.filed.opening)
  spec revised_before = sheet_before(amended.revised.years, place.year, amended.revised.opening)
  claim if not place.line.is_entry() and amended.has_changed(place) {
    not agree_on_inputs(formula, filed, revised, filed_before, revised_before)
  }

  formulas.same_inputs_same_figure(formula, filed, revised, filed_before, revised_before)
}
