// Traces each difference back to the corrections that it came from.
import ./amendment { Amendment }
import ./formulas { formula_for }
import ./returns { Place }

// Returns the changed lines that this changed line is worked out from. A correction has none.
pub fn causes(amended: Amendment, place: Place) -> List<Place> {
  require place.year < amended.year_count()

  if not amended.has_changed(place) { return [] }
  formula = formula_for(place.line, amended.revised.years[place.year].rules)
  if formula is :brought_forward(line) and place.year > 0 {
    return [Place { year: place.year - 1, line }]
  }

  inputs = formula.inputs().map(line => Place { year: place.year, line })
  inputs.filter(input => amended.has_changed(input))
}

// Returns every change that leads to this one, from the first correction to the line itself.
pub fn chain(amended: Amendment, place: Place) -> List<Place> {
  var found = Set.of([place]), waiting: List<Place> = [place]
  while waiting.pop() is some(effect) {
    for cause in causes(amended, effect) {
      if not found.has(cause) {
        found.add(cause)
        waiting.push(cause)
      }
    }
  }

  found.keys().sorted_by(step => (step.year, Int(step.line)))
}
