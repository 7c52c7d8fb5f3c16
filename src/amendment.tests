import ./charges
import ./fixtures { at, interest_sample, sample }
import ./generated { DrawnCorrection, with_corrections }

test "income that was left off one year is taxed two years later, when the loss runs out" {
  var amended = sample()
  amended.correct(at(2021, :interest), 1_000)
  expect amended.difference(at(2021, :balance)) == 0 and amended.difference(at(2022, :balance)) == 0
  expect amended.difference(at(2023, :loss_used)) == -1_000
  expect charges.totals(amended).to_pay() == 175_00
  expect amended.changes().last() == at(2023, :balance)
}

test "a schedule opens when it's needed, in later years too" {
  var amended = sample()
  expect not amended.needs(2, :rental) and not amended.needs(3, :rental)
  amended.correct(at(2023, :rents), 5_000)
  expect amended.is_newly_needed(2, :rental) and not amended.needs(3, :rental)
  amended.correct(at(2023, :rental_expenses), 6_000)
  expect amended.is_newly_needed(3, :rental) and not amended.needs(1, :rental)

  // The expenses still count, so their schedule mustn't close.
  amended.restore(at(2023, :rents))
  expect amended.needs(2, :rental)
}

test "a filed schedule stays open after it's emptied" {
  var amended = sample()
  amended.correct(at(2023, :donations), 0)
  expect amended.needs(2, :donations) and not amended.is_newly_needed(2, :donations)
}

test "a note lasts as long as its correction" {
  var amended = sample()
  amended.correct(at(2022, :interest), 900, "Term deposit")
  expect amended.note(at(2022, :interest)) == "Term deposit"
  amended.correct(at(2022, :interest), 84.20, "Term deposit")
  expect amended.note(at(2022, :interest)) == ""
}

test "a mark survives a new figure, but not the filed one" {
  var amended = interest_sample()
  place = at(2022, :interest)
  amended.correct(place, 900)
  amended.toggle_careless(place)
  amended.correct(place, 0)
  expect amended.careless.keys() == [place]
  match each(0..3) {
    0 => amended.correct(place, 84.20)
    1 => amended.restore(place)
    else => amended.restore_all()
  }

  expect amended == interest_sample()
}

test "restoring the entries, one by one or all at once, leaves no difference" (
  corrections: List<DrawnCorrection>,
) {
  var one_by_one = with_corrections(sample(), corrections), all_at_once = copy one_by_one
  expect one_by_one.filed == sample().filed
  for correction in corrections { one_by_one.restore(correction.place_in(one_by_one)) }
  all_at_once.restore_all()
  expect one_by_one == sample() and all_at_once == sample()
  expect one_by_one.changes().is_empty() and charges.totals(one_by_one).to_pay() == 0
}
