import ./fixtures { returns_of }
import ./generated { Cents, DrawnYear }
import ./model { model_balance }

fn Returns.each_year(self, line: Line) -> List<Money> { @years.map(year => year.sheet.get(line)) }

test "a loss is used once, over as many years as it takes" {
  var run =
    returns_of([[(:purchases, 5_000)], [(:salary, 3_000)], [(:salary, 3_000)], [(:salary, 3_000)]])
  expect run.each_year(:loss_used) == [0, 3_000, 2_000, 0]

  // More income in the second year uses up the loss that the third had relied on.
  run.enter(Place { year: 1, line: :interest }, 1_500)
  expect run.each_year(:loss_used) == [0, 4_500, 500, 0]
  expect run.each_year(:taxable_income) == [0, 0, 2_500, 3_000]
}

test "corrected years match the model, each under its own rules" (
  filed: List<DrawnYear>,
  opening: (Cents, Cents),
  corrections: List<(u8, Line, Cents)>,
) {
  var drawn = copy filed, years = List<Year>()
  for index, year in drawn { years.push(year.to_year(2000 + index)) }
  var run = Returns.new(Money.units(opening.0), Money.units(opening.1), years)
  for (choice, line, cents) in corrections {
    if drawn.is_empty() or line.kind is not :amount { continue }
    year = Int(choice) % drawn.size
    drawn[year].entries.push((line, cents))
    run.enter(Place { year, line }, Money.units(cents))
  }

  var loss: Int = opening.0, rental_loss: Int = opening.1
  for year, entered in drawn {
    expect run.get(Place { year, line: :balance }).units
      == model_balance(entered, edit loss, edit rental_loss)
    expect run.get(Place { year, line: :loss_carried }).units == loss
    expect run.get(Place { year, line: :rental_loss_carried }).units == rental_loss
  }
}
