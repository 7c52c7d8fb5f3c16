// Amounts, rates and rounding. Everything is exact until `Rounding.apply` rounds it.

pub type Money = Decimal(2)

// An amount that someone has typed or put in a case file. The limit leaves room to add up and
// multiply the longest case's amounts without an overflow.
pub const max_amount: Money = 99_999_999.99
pub type Amount = Money where 0 <= it <= max_amount

// A total in cents. Interest on every year of the longest case can add up to more than Money holds.
pub type WideCents = i128

pub type Rate = Decimal(2)
pub type Percent = Rate where 0 <= it <= 100

// An amount times a percentage, before it's rounded.
pub type Unrounded = Decimal(6)

// A step is counted in millionths of a dollar, as an Unrounded is.
pub table Rounding | step: Int | is_nearest: Bool | description: Str {
  cents_down       | 10_000    | false            | "rounded down to the cent"
  nearest_cent     | 10_000    | true             | "rounded to the nearest cent"
  dollars_down     | 1_000_000 | false            | "rounded down to the dollar"
  nearest_dollar   | 1_000_000 | true             | "rounded to the nearest dollar"
}

// What each rounding means, from millionths of a dollar to cents.
pub spec fn Rounding.cents(self, millionths: Int) -> Int {
  match self {
    :cents_down => millionths / 10_000
    :nearest_cent => (millionths + 5_000) / 10_000
    :dollars_down => millionths / 1_000_000 * 100
    :nearest_dollar => (millionths + 500_000) / 1_000_000 * 100
  }
}

// A half goes up.
pub fn Rounding.apply(self, exact: Unrounded) -> Money {
  require exact >= 0
  claim result.units == @cents(exact.units)

  // The result is a whole number of steps, and is as close as this rounding promises.
  claim result.units * 10_000 % @step == 0
  claim if @is_nearest {
    -@step < 2 * (result.units * 10_000 - exact.units) <= @step
  } else {
    0 <= exact.units - result.units * 10_000 < @step
  }

  nudge = if @is_nearest { @step / 2 } else { 0 }
  Money.units((exact.units + nudge) / @step * (@step / 10_000))
}

// Rounds a number of millionths of a dollar that may be too large for an Unrounded.
pub fn Rounding.apply_wide(self, millionths: i128) -> Money {
  require millionths >= 0
  claim result.units == @cents(millionths)

  Money(Int(millionths / 1_000_000)) + @apply(Unrounded.units(Int(millionths % 1_000_000)))
}

pub fn percent_of(amount: Money, percent: Percent) -> Unrounded {
  Unrounded.units(amount.units * percent.units)
}

pub fn format(amount: Money) -> Text { amount.text().with_commas() }

pub fn format_change(change: Money) -> Text {
  if change > 0 { "+{format(change)}" } else { format(change) }
}

pub fn format_wide(cents: WideCents) -> Text {
  size = cents.abs()
  "{if cents < 0 { "-" } else { "" }}{size / 100}.{Int(size % 100).zero_pad(2)}".with_commas()
}

pub fn format_wide_change(cents: WideCents) -> Text {
  if cents > 0 { "+{format_wide(cents)}" } else { format_wide(cents) }
}

pub fn format_percent(percent: Percent) -> Text { "{percent.text().without_trailing_zeros()}%" }
