import ./charges
import ./fixtures { at, sample }
import ./generated { DrawnCase, DrawnCorrection, with_corrections }
import ./wording { FigureTexts }

test "a chain runs from the correction, through the carried loss, to a later year's tax" {
  var amended = sample()
  amended.correct(at(2022, :interest), 1_000)
  amended.correct(at(2023, :provisional_tax), 1)
  expect chain(amended, at(2023, :income_tax)) == [
    at(2022, :interest),
    at(2022, :net_income),
    at(2022, :loss_used),
    at(2022, :loss_carried),
    at(2023, :loss_brought),
    at(2023, :loss_used),
    at(2023, :taxable_income),
    at(2023, :income_tax),
  ]
  expect causes(amended, at(2023, :balance)) == [at(2023, :income_tax), at(2023, :tax_paid)]
}

test "changes that cancel out explain nothing further" {
  var amended = sample()
  amended.correct(at(2021, :sales), 21_500)
  amended.correct(at(2021, :purchases), 31_950.40)
  expect amended.changes().size == 2 and causes(amended, at(2021, :business_profit)).is_empty()
}

test "inputs that matter only together are both causes" {
  var amended = sample()
  amended.correct(at(2022, :salary), 20_000)
  amended.correct(at(2022, :donations), 500)
  expect charges.totals(amended).outcome() == "$2,056.39 more to pay"
  expect wording.figure_texts(amended, at(2022, :donations_allowed))
    == FigureTexts { filed: "0.00", revised: "500.00", change: "+500.00" }
  expect causes(amended, at(2022, :donations_allowed))
    == [at(2022, :donations), at(2022, :taxable_income)]
  expect wording.figure_texts(amended, at(2022, :earner_credit))
    == FigureTexts { filed: "0.00", revised: "520.00", change: "+520.00" }
  expect causes(amended, at(2022, :earner_credit))
    == [at(2022, :earner_abated), at(2022, :income_tax)]
  expect causes(amended, at(2022, :earner_abated)) == [at(2022, :earner_full)]
}

test "every chain starts at a correction, and has only changed lines" (
  corrections: List<DrawnCorrection>,
) {
  amended = with_corrections(sample(), corrections)
  for place in amended.changes() {
    steps = chain(amended, place)
    expect steps[0].line.is_entry() and steps.last() == place
    expect steps.all(step => amended.has_changed(step))
  }
}

test "a chain has just the changes that lead to its line, each once" (
  drawn: DrawnCase,
  corrections: List<DrawnCorrection>,
) {
  amended = drawn.amended(corrections)
  changes = amended.changes()
  for place in changes {
    var expected = List<Place>(), wanted = Set.of([place])
    for step in reverse changes {
      if not wanted.has(step) { continue }
      expected.insert(0, step)
      wanted.extend(causes(amended, step))
    }

    expect chain(amended, place) == expected
  }
}

test "a line's causes are in the order of its formula" (
  drawn: DrawnCase,
  corrections: List<DrawnCorrection>,
) {
  amended = drawn.amended(corrections)
  for place in amended.changes() {
    inputs = formula_for(place.line, amended.filed.years[place.year].rules).inputs()
    given =
      causes(amended, place).filter(cause => cause.year == place.year).map(cause => cause.line)
    expect given == inputs.filter(line => given.has(line))
  }
}

// This goes by what the taxpayer can see in the workings, and switches no inputs.
test "a limit that was never in reach isn't blamed" (
  drawn: DrawnCase,
  corrections: List<DrawnCorrection>,
) {
  amended = drawn.amended(corrections)
  for place in amended.changes() {
    year = place.year
    (filed, revised) = (amended.filed.years[year].sheet, amended.revised.years[year].sheet)
    formula = formula_for(place.line, amended.filed.years[year].rules)
    for cause in causes(amended, place) {
      (was, now) = (filed.get(cause.line), revised.get(cause.line))
      if formula is :capped(first, second) {
        other = if cause.line == first { second } else { first }
        expect min(was, now) < max(filed.get(other), revised.get(other))
      }

      if formula is :abated(_, income, abatement, _) and cause.line == income {
        expect max(was, now) > abatement.above and abatement.percent > 0
      }

      if formula is :granted(_, income, min_income, _) and cause.line == income {
        expect min(was, now) < min_income <= max(was, now)
      }
    }
  }
}
