import ./fixtures { day, sample_rates }
import ./generated { DrawnDay, DrawnRates, drawn_date, to_rates }
import ./model { model_daily_rates, model_interest }

fn period(first: Str, last: Str, percent: Percent) -> Period {
  Period { first: day(first).day_number(), last: day(last).day_number(), percent }
}

test "the overdue days are divided where the rate changes" {
  overdue = periods(700, sample_rates(), day("2024-02-07"), day("2026-06-30"))
  expect overdue
    == [period("2024-02-08", "2025-05-07", 10.91), period("2025-05-08", "2026-06-30", 9.89)]
  expect overdue.map(each_period => each_period.days()) == [455, 419]
  expect accrued(700, overdue, :cents_down) == 174.67
}

test "interest starts on the day after the due date, and includes the statement's date" {
  (date, cents) = each(
    ("0000-01-01", 0),
    ("2024-02-06", 0),
    ("2024-02-07", 0),
    ("2024-02-08", 20),
    ("2025-02-07", 76_57),
    ("2025-05-07", 95_20),
    ("2025-05-08", 95_39),
  )
  overdue = periods(700, sample_rates(), day("2024-02-07"), day(date))
  expect accrued(700, overdue, :cents_down).units == cents
}

test "a fall is credited at the overpaid rate" {
  overdue = periods(-1_140, sample_rates(), day("2026-02-07"), day("2026-06-30"))
  expect overdue == [period("2026-02-08", "2026-06-30", 3.27)]
  expect accrued(-1_140, overdue, :nearest_cent) == -14.60
}

test "the size is rounded once, whichever its sign" {
  sign = each(1, -1)
  two_days = [period("2024-01-01", "2024-01-01", 50), period("2024-01-02", "2024-01-02", 50)]
  expect accrued(Money(365) * sign, two_days, :dollars_down) == Money(sign)
  expect accrued(Money(365) * sign, two_days[..1], :nearest_dollar) == Money(sign)
  expect accrued(Money.units(364_99 * sign), two_days, :dollars_down) == 0
  expect accrued(Money.units(364_99 * sign), two_days[..1], :nearest_dollar) == 0
}

test "the largest change, at the highest rate for the longest time, doesn't overflow" {
  overdue = [period("1000-04-02", "9999-12-31", 100)]
  expect overdue[0].days() == 3_287_091
  expect accrued(-36_500_000_000, overdue, :cents_down) == -328_709_100_000_000
}

test "interest matches a model that counts one day at a time" (
  change: i32,
  rates: DrawnRates,
  due: DrawnDay,
  date: DrawnDay,
  rounding: Rounding,
) {
  overdue = periods(Money.units(change), to_rates(rates), drawn_date(due), drawn_date(date))
  daily = model_daily_rates(change, rates, due, date)
  expect overdue.flat_map(run => List.filled(run.days(), run.percent.units)) == daily
  expect accrued(Money.units(change), overdue, rounding).units
    == model_interest(change, daily, rounding)
}
