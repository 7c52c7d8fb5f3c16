import ./model { model_text }

test "each way of rounding treats a half as it says" {
  expect Rounding.cents_down.apply(12.349_999) == 12.34
  expect Rounding.nearest_cent.apply(12.344_999) == 12.34
  expect Rounding.nearest_cent.apply(12.345) == 12.35
  expect Rounding.dollars_down.apply(12.999_999) == 12
  expect Rounding.nearest_dollar.apply(12.499_999) == 12
  expect Rounding.nearest_dollar.apply(12.5) == 13
}

expect percent_of(0.01, 33.33) == 0.003_333
expect format(-1_234_567.8) == "-1,234,567.80"
expect format_percent(10.5) == "10.5%" and format_percent(30) == "30%"

test "an amount is written in full, with its sign" (high: i32, low: u16) {
  cents = Int(high) * 65_536 + low
  expect format(Money.units(cents)) == model_text(cents)
  expect format(Money.units(-cents)) == model_text(-cents)
  expect format_wide(cents) == model_text(cents) and format_wide(-cents) == model_text(-cents)
}

expect format_wide(-5) == "-0.05" and format_wide_change(0) == "0.00"
expect format_wide_change(45_000_000_000_000_000_001) == "+450,000,000,000,000,000.01"

expect format_change(0.01) == "+0.01" and format_change(-0.01) == "-0.01"
