import ./fixtures { at, sample }

fn explained(number: Int, line: Line) -> Text {
  filed = sample().filed
  "{rule(filed, at(number, line))}: {working(filed, at(number, line))}"
}

test "a line is explained with its own year's rates and rounding" {
  expect explained(2023, :income_tax)
    == "Taxable income at the 2023 rates, rounded down to the cent: 10.5% × 14,000.00 + 17.5% × 22,472.00 → 5,402.60"
  expect explained(2023, :donation_credit)
    == "33.33% of Donations allowed, rounded to the nearest dollar: 33.33% × 260.00 → 87.00"
  expect explained(2024, :donation_credit)
    == "33.33% of Donations allowed, rounded to the nearest cent: 33.33% × 260.00 → 86.66"
  expect explained(2021, :rental_loss_made) == "Not part of the 2021 rules: 0.00"
}

test "a loss is explained" {
  expect explained(2021, :loss_made)
    == "The amount by which Net income is below 0: Net income of -27,550.40 → 27,550.40"
  expect explained(2021, :taxable_income)
    == "Net income − Loss used, at least 0, rounded down to the dollar: (-27,550.40) − 0.00 → 0.00"
  expect explained(2022, :loss_brought) == "Loss carried on from 2021: 27,550.40"
}

test "a shrinking credit is explained" {
  expect explained(2025, :family_full)
    == "7,520.00 for the first child, and 6,130.00 for each other: 2 children → 13,650.00"
  expect explained(2025, :family_credit).ends_with(": 13,650.00 − 27% × 18,209.70 → 8,733.38")
}
