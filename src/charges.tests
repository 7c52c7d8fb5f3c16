import ./fixtures { at, day, interest_sample, sample }
import ./generated { DrawnAmendment }
import ./lines { Line }
import ./model { model_charges }

fn Amendment.correct_carelessly(edit self, number: Int, line: Line, amount: Money) {
  @correct(at(number, line), amount)
  @toggle_careless(at(number, line))
}

fn each_year(amended: Amendment, figure: fn(Charge) -> Money) -> List<Money> {
  by_year(amended).map(charge => figure(charge))
}

test "a careless entry causes a shortfall in the later year whose loss it used up" {
  var amended = interest_sample()
  amended.correct(at(2022, :rents), 18_000)
  amended.correct(at(2022, :rental_expenses), 14_000)
  expect by_year(amended)[2] == Charge { change: 700, interest: 174.67, careful_balance: 1_709.60 }

  amended.toggle_careless(at(2022, :rents))
  expect each_year(amended, charge => charge.shortfall) == [0, 0, 700, 0, 0]
  expect each_year(amended, charge => charge.penalty) == [0, 0, 140, 0, 0]
  expect each_year(amended, charge => charge.interest) == [0, 0, 174.67, 0, 0]
}

test "years aren't netted first" {
  var amended = interest_sample()
  amended.correct_carelessly(2024, :sales, 90_700)
  amended.correct_carelessly(2025, :sales, 62_300)
  expect each_year(amended, charge => charge.change) == [0, 0, 0, 1_140, -1_140]
  expect each_year(amended, charge => charge.interest) == [0, 0, 0, 159.75, -14.60]
  expect each_year(amended, charge => charge.penalty) == [0, 0, 0, 171, 0]
}

test "a shortfall is only the part of a rise that the careless entries caused" {
  var amended = interest_sample()
  amended.correct_carelessly(2023, :salary, 5_000)
  amended.correct(at(2023, :interest), 1_000)
  expect by_year(amended)[2] == Charge {
    change: 1_356,
    interest: 338.36,
    careful_balance: 1_314.60,
    shortfall: 1_051,
    penalty: 210.20,
  }

  amended.restore(at(2023, :interest))
  amended.correct(at(2023, :other_expenses), 4_000)
  expect by_year(amended)[2]
    == Charge { change: 305, interest: 76.10, careful_balance: 95.60, shortfall: 305, penalty: 61 }

  amended.correct(at(2023, :other_expenses), 6_000)
  charge = by_year(amended)[2]
  expect charge.change == -305 and charge.interest == -29.20 and charge.penalty == 0
}

test "each year has its own due date and rounding" {
  var amended = interest_sample()
  amended.correct_carelessly(2021, :salary, 50_000)
  expect each_year(amended, charge => charge.change) == [1_391.15, 2_235.28, 1_605.97, 0, 0]
  expect each_year(amended, charge => charge.interest) == [566.19, 753.28, 400.74, 0, 0]
  expect each_year(amended, charge => charge.penalty) == [278.23, 447.06, 321.19, 0, 0]

  amended.correct(at(2021, :salary), 99_999_999.99)
  amended.set_date(day("9999-12-31"))
  expect by_year(amended)[0].interest == 26_037_096_569.61
}

test "without rates, there's only the change" {
  var amended = sample()
  amended.correct(at(2023, :salary), 1_000)
  expect by_year(amended)[2] == Charge { change: 305, careful_balance: 1_314.60 }
}

test "each year's charge matches the model" (drawn: DrawnAmendment) {
  amended = drawn.amended()
  expected = model_charges(drawn, amended).map(year => Charge {
    change: Money.units(year.revised - year.filed),
    interest: Money.units(year.interest),
    careful_balance: Money.units(year.careful),
    shortfall: Money.units(year.shortfall),
    penalty: Money.units(year.penalty),
  })

  expect by_year(amended) == expected
}

test "interest can add up to more than Money holds" {
  charge = Charge { change: 1, interest: 90_000_000_000_000, careful_balance: 0 }
  expect add_up(List.filled(9_000, charge)).outcome() == "$810,000,000,000,009,000.00 more to pay"
}
