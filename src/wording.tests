import ./fixtures { at, returns_of, sample }
import ./generated { DrawnCase, DrawnCorrection }
import ./model { model_round }
import ./money { Rate, Rounding }
import ./returns { Year }
import ./rules { Abatement }

fn explained(number: Int, line: Line) -> Text {
  filed = sample().filed
  "{rule(filed, at(number, line))}: {working(filed, at(number, line))}"
}

test "a line is explained with its own year's rates and rounding" {
  expect explained(2023, :income_tax)
    == "Taxable income at the 2023 rates, rounded down to the cent: 10.5% × 14,000.00 + 17.5% × 22,472.00 → 5,402.60"
  expect explained(2023, :donation_credit)
    == "33.33% of Donations allowed, rounded to the nearest dollar: 33.33% × 260.00 → 87.00"
  expect explained(2024, :donation_credit)
    == "33.33% of Donations allowed, rounded to the nearest cent: 33.33% × 260.00 → 86.66"
  expect explained(2021, :rental_loss_made) == "Not part of the 2021 rules: 0.00"
}

test "a loss is explained" {
  expect explained(2021, :loss_made)
    == "The amount by which Net income is below 0: Net income of -27,550.40 → 27,550.40"
  expect explained(2021, :taxable_income)
    == "Net income − Loss used, at least 0, rounded down to the dollar: (-27,550.40) − 0.00 → 0.00"
  expect explained(2022, :loss_brought) == "Loss carried on from 2021: 27,550.40"
}

test "a shrinking credit is explained" {
  expect explained(2025, :family_full)
    == "7,520.00 for the first child, and 6,130.00 for each other: 2 children → 13,650.00"
  expect explained(2025, :family_credit).ends_with(": 13,650.00 − 27% × 18,209.70 → 8,733.38")
}

test "the earner credit is explained on each side of its threshold" {
  run = returns_of([
    [(:salary, 23_999.99)],
    [(:salary, 24_000)],
    [(:salary, 24_000), (:children, 1)],
  ])
  expect rule(run, at(2021, :earner_full))
    == "520.00 if Net income is at least 24,000.00 and Family credit is 0"
  expect [2021, 2022, 2023].map(number => working(run, at(number, :earner_full))) == [
    "Net income of 23,999.99, Family credit of 0.00 → 0.00",
    "Net income of 24,000.00, Family credit of 0.00 → 520.00",
    "Net income of 24,000.00, Family credit of 6,000.00 → 0.00",
  ]
}

// The rest of this file reads the printed words back, and checks them against the figures.

// In `shape`, each line's title is replaced by L, each number by N and a rounding by R. The numbers
// are in hundredths.
data Reading {
  shape: Text = "",
  named: List<Line> = [],
  numbers: List<Int> = [],
  roundings: List<Rounding> = [],
}

const rounding_words: List<(Text, Rounding)> = [
  ("rounded down to the cent", :cents_down),
  ("rounded to the nearest cent", :nearest_cent),
  ("rounded down to the dollar", :dollars_down),
  ("rounded to the nearest dollar", :nearest_dollar),
]

const number_chars = ascii_set("-0123456789,.")

fn read_back(text: Str) -> Reading {
  var reading = Reading {}, rest = text
  while rest.char_list().first() is some(next) {
    digits = rest[..rest.skip(0, number_chars)].trim_suffix(",")
    titled = Line.all.filter(line => rest.starts_with(line.title))
    if not digits.is_empty() {
      number = Money.read(digits.replace(",", "")) else panic("{digits} isn't a number")
      reading.numbers.push(number.units)
      reading.shape += "N"
      rest = rest[digits.size..]
    } else if titled.max_by(line => line.title.size) is some(line) {
      reading.named.push(line)
      reading.shape += "L"
      rest = rest[line.title.size..]
    } else if rounding_words.first_where(pair => rest.starts_with(pair.0))
        is some((words, rounding)) {
      reading.roundings.push(rounding)
      reading.shape += "R"
      rest = rest[words.size..]
    } else {
      reading.shape.push_char(next)
      rest = rest[next.utf8_size()..]
    }
  }

  reading
}

// Returns the formula that someone would follow if they had only these words.
fn stated_formula(text: Str, year: Year) -> Formula {
  Reading { shape, named, numbers, roundings } = read_back(text)
  amounts = numbers.map(number => Money.units(number))
  rates = numbers.map(number => Rate.units(number))
  match shape[..] {
    "Entered on the return" => :entered
    "Not part of the N rules" if numbers[0] == year.number * 100 => :not_in_force
    "L from N" if numbers[0] == (year.number - 1) * 100 => :brought_forward(named[0])
    "The amount by which L is below N" if numbers[0] == 0 => :shortfall(named[0])
    "The lesser of L and L, but at least N" if numbers[0] == 0 => :capped(named[0], named[1])
    "L − L, at least N, R" if numbers[0] == 0 => :rounded_excess(named[0], named[1], roundings[0])
    "N% of L, R" => :share(named[0], rates[0], roundings[0])
    "L at the N rates, R" if numbers[0] == year.number * 100 => {
      :banded(named[0], year.rules.bands, roundings[0])
    }
    "N for the first child, and N for each other" => :per_child(:children, amounts[0], amounts[1])
    "N if L is at least N and L is N" if numbers[2] == 0 => {
      :granted(amounts[0], named[0], amounts[1], named[1])
    }
    "L − (N% of L above N, R), but at least N" if numbers[2] == 0 => {
      :abated(named[0], named[1], Abatement { above: amounts[1], percent: rates[0] }, roundings[0])
    }
    else => {
      added = added_terms(shape, "L")
      :total(named[..added], named[added..])
    }
  }
}

// The shape has to be a sum such as "L + L − L". Returns how many terms come before the first
// minus.
fn added_terms(shape: Str, term: Str) -> Size {
  expect shape == term + " + {term}".repeat(shape.count("+")) + " − {term}".repeat(shape.count("−"))
  shape.count("+") + 1
}

test "every printed rule states the formula that's used" (drawn: DrawnCase) {
  run = drawn.filed()
  for index, year in run.years {
    for line in Line.all {
      expect stated_formula(rule(run, Place { year: index, line }), year)
        == formula_for(line, year.rules)
    }
  }
}

test "a line's inputs are just those that its rule names, each once" (drawn: DrawnCase) {
  run = drawn.filed()
  for line in Line.all {
    formula = formula_for(line, run.years[0].rules)
    named: List<Line> = match formula {
      :brought_forward(_) => []           // The line that it names is in the year before.
      :per_child(_, _, _) => [:children]  // It speaks of children, but not by the line's title.
      else => read_back(rule(run, at(2021, line))).named
    }

    expect formula.inputs() == named and Set.of(named).size == named.size
  }
}

// Checks that a working quotes the sheet's own figures. Returns the cents that it comes to by hand.
fn by_hand(text: Str, formula: Formula, now: Sheet) -> Int {
  reading = read_back(text)
  shape = reading.shape.replace("(N)", "N")
  numbers = reading.numbers
  inputs = formula.inputs().map(line => now.get(line).units)
  expect reading.named.is_empty() or reading.named == formula.inputs()
  match formula {
    :entered | :not_in_force | :brought_forward(_) => panic("there's nothing to work out")
    :total(_, _) => {
      expect numbers == inputs
      added = added_terms(shape, "N")
      numbers[..added].sum() - numbers[added..].sum()
    }
    :shortfall(_) => {
      expect shape == "L of N" and numbers == inputs
      max(-numbers[0], 0)
    }
    :capped(_, _) => {
      expect shape == "lesser of N and N" and numbers == inputs
      max(min(numbers[0], numbers[1]), 0)
    }
    :rounded_excess(_, _, rounding) => {
      expect shape == "N − N" and numbers == inputs
      model_round(max(numbers[0] - numbers[1], 0) * 10_000, rounding)
    }
    :share(_, percent, rounding) => {
      expect shape == "N% × N" and numbers == [percent.units, inputs[0]]
      model_round(numbers[0] * numbers[1], rounding)
    }
    :banded(_, bands, rounding) => model_round(bands_by_hand(text, inputs[0], bands), rounding)
    :per_child(_, first, each_other) => {
      expect numbers == inputs and shape == if inputs[0] == 100 { "N child" } else { "N children" }
      if numbers[0] == 0 { 0 } else { first.units + (numbers[0] / 100 - 1) * each_other.units }
    }
    :granted(amount, _, min_income, _) => {
      expect shape == "L of N, L of N" and numbers == inputs
      if numbers[0] < min_income.units or numbers[1] != 0 { 0 } else { amount.units }
    }
    :abated(_, _, abatement, rounding) => {
      excess = max(inputs[1] - abatement.above.units, 0)
      expect shape == "N − N% × N" and numbers == [inputs[0], abatement.percent.units, excess]
      max(numbers[0] - model_round(numbers[1] * numbers[2], rounding), 0)
    }
  }
}

// The terms have to take the bands in turn, and share out the whole income among them.
fn bands_by_hand(text: Str, income: Int, bands: [Band]) -> Int {
  var taxed = 0, product = 0
  for index, term in text.split_text(" + ").map(words => read_back(words)) {
    expect term.shape == "N% × N" and term.numbers[0] == bands[index].percent.units
    expect taxed == bands[index].above.units
    taxed += term.numbers[1]
    product += term.numbers[0] * term.numbers[1]
  }

  expect taxed == income
  product
}

test "every printed working has the sheet's figures, and comes to the line's own" (
  drawn: DrawnCase,
  corrections: List<DrawnCorrection>,
) {
  run = drawn.amended(corrections).revised
  for index, year in run.years {
    for line in Line.all {
      formula = formula_for(line, year.rules)
      figure = year.sheet.get(line)
      text = working(run, Place { year: index, line })
      if formula is :entered | :not_in_force | :brought_forward(_) {
        expect text == line.format(figure)
        continue
      }

      (sum, answer) = text.cut_text(" → ")
      expect answer == format(figure) and by_hand(sum, formula, year.sheet) == figure.units
    }
  }
}
