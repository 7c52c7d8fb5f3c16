import ./fixtures { day, interest_sample_json, sample_json }
import ./generated { DrawnCase }
import ./model { model_balance }

const accepted = "it was accepted"

fn verdict(file: [u8]) -> Text {
  _ = parse(file) catch e { return e.message }
  accepted
}

// Returns why the sample is refused once this part of it is replaced.
fn refusal(part: Str, replacement: Str, sample: [u8] = sample_json) -> Text {
  expect sample.contains(part)
  verdict(sample.replace(part, replacement))
}

test "the sample loads, with the figures that were filed" {
  loaded = parse(sample_json)
  expect loaded.filed.years.map(year => Int(year.number)) == [2021, 2022, 2023, 2024, 2025]
  expect loaded.filed.get(Place { year: 0, line: :loss_carried }) == 27_550.40
  expect loaded.filed.get(Place { year: 0, line: :balance }) == -966
}

test "filed figures have to follow from the entries, the rules and the opening loss" {
  expect refusal(`"balance": -966.00`, `"balance": -966.01`)
    == "in 2021, balance was filed as -966.01, but that year's rules give -966.00"
  expect refusal(`"balance": -966.00`, `"credits": 0`) == "in 2021, the filed balance is missing"
  expect refusal(`"years"`, `"opening_loss": 1, "years"`).ends_with("rules give 27551.40")
}

test "years have to be consecutive" {
  expect refusal("2023,", "2024,") == "in 2024, expected the year after 2022"
  expect refusal("2023,", "2022,") == "in 2022, expected the year after 2022"
  expect parse(`{"taxpayer": "A", "years": []}`) fails InvalidCase { message: "it has no years" }
}

test "an entry has to be a known line, given once and in range" {
  expect refusal(`"salary"`, `"wages"`) == `in 2021, there's no line named "wages"`
  expect refusal("9200.00", each("-1", "100000000"))
    == "in 2021, salary must be from 0 to 99,999,999.99"
  expect refusal(`"children": 1`, `"children": 1.5`)
    == "in 2024, children must be a whole number from 0 to 99"
  expect refusal("9200.00", "9200.001").contains("salary")
  expect refusal(`"salary": 9200.00`, `"salary": 1, "salary": 9200.00`).contains("salary")
}

test "rules have to make sense" {
  expect refusal(`"above": 48000`, `"above": 100`).contains("must start at 0 and keep rising")
  expect refusal(`"percent": 33 `, `"percent": 133 `).contains("bands[3].percent")
  expect refusal(`"family_credit"`, `"famly_credit"`).contains("famly_credit")
}

test "a file that isn't a case is refused" {
  expect parse(each("", "[]", "\{", "null")) fails InvalidCase { .. }
  expect refusal(`"years"`, `"opening_rental_loss": -1, "years"`).contains("opening_rental_loss")
}

test "each opening loss is brought into its own schedule, though no filed figure depends on it" {
  loaded = parse("""
    \{
      "taxpayer": "Hemi", "opening_loss": 1200.50, "opening_rental_loss": 3400.25,
      "years": [\{
        "year": 2021,
        "rules": \{
          "bands": [\{ "above": 0, "percent": 10 }],
          "income_rounding": "cents_down", "tax_rounding": "cents_down",
          "credit_rounding": "cents_down", "interest_allowed_percent": 100,
          "ring_fences_rental_losses": true, "donation_percent": 0
        },
        "filed": \{ "balance": 0 }
      }]
    }
    """)
  expect loaded.filed.get(Place { year: 0, line: :loss_brought }) == 1_200.50
  expect loaded.filed.get(Place { year: 0, line: :rental_loss_brought }) == 3_400.25
}

// The file's balances and carried losses come from the model, and its zero entries are left out.
fn file_of(drawn: DrawnCase) -> CaseFile {
  var years = List<FiledYear>()
  var loss: Int = drawn.opening_loss, rental_loss: Int = drawn.opening_rental_loss
  for index, entered in drawn.years {
    year = entered.to_year(2021 + index)
    var filed = Map<Text, Money>()
    for line in Line.all {
      if line.is_entry() and year.sheet.get(line) != 0 { filed[line.name] = year.sheet.get(line) }
    }

    filed["balance"] = Money.units(model_balance(entered, edit loss, edit rental_loss))
    filed["loss_carried"] = Money.units(loss)
    filed["rental_loss_carried"] = Money.units(rental_loss)
    years.push(FiledYear { year: year.number, rules: year.rules, filed })
  }

  CaseFile {
    taxpayer: "Hemi",
    opening_loss: Money.units(drawn.opening_loss),
    opening_rental_loss: Money.units(drawn.opening_rental_loss),
    years,
  }
}

test "a case that adds up is accepted, and read as it was written" (drawn: DrawnCase) {
  expect parse(json.encode(file_of(drawn)))
    == Case { taxpayer: "Hemi", filed: drawn.filed(), rates: none }
}

test "a case that's a cent out, in any year, is refused" (
  drawn: DrawnCase,
  choice: u8,
  is_over: Bool,
) {
  year = Int(choice) % drawn.years.size
  for name in ["balance", "loss_carried", "rental_loss_carried"] {
    var file = file_of(drawn)
    file.years[year].filed[name] += if is_over { 0.01 } else { -0.01 }
    expect parse(json.encode(file)) fails InvalidCase { .. }
  }
}

// The rest of this file changes the second sample, which has interest rates.

fn interest_file() -> CaseFile { json.decode_strict<CaseFile>(interest_sample_json) }

fn verdict_with_rates(take interest_rates: List<InterestRate>?) -> Text {
  verdict(json.encode(CaseFile { ..interest_file(), interest_rates }))
}

test "the second sample is the first, with rates, due dates and penalties" {
  loaded = parse(interest_sample_json)
  expect loaded.rates == [
    InterestRate { from: day("2020-05-08"), underpaid_percent: 7, overpaid_percent: 0 },
    InterestRate { from: day("2023-08-29"), underpaid_percent: 10.91, overpaid_percent: 4.67 },
    InterestRate { from: day("2025-05-08"), underpaid_percent: 9.89, overpaid_percent: 3.27 },
  ]

  for index, year in parse(sample_json).filed.years {
    year_rules = Rules {
      ..year.rules,
      due: day("{year.number + 1}-02-07"),
      penalty_percent: if year.number <= 2023 { 20 } else { 15 },
    }

    expect loaded.filed.years[index] == Year { ..year, rules: year_rules }
  }
}

test "a case has 1 to 100 rates" {
  count = each(0, 1, 100, 101)
  dates = day("2020-01-01").through(day("2020-12-31"))
  rates =
    dates[..count].map(from => InterestRate { from, underpaid_percent: 1, overpaid_percent: 1 })
  expect verdict_with_rates(rates)
    == if count is 1 | 100 { accepted } else { "interest_rates: must have 1 to 100 rates" }
}

test "the rates' dates have to rise" {
  expect refusal("2025-05-08", each("2023-08-29", "2023-08-28"), interest_sample_json)
    == "interest_rates[2].from: must be after the rate before it, from 2023-08-29"
  expect refusal("2025-05-08", "2023-08-30", interest_sample_json) == accepted
}

test "with rates, every year needs a due date and a penalty" {
  var no_due = interest_file(), no_penalty = interest_file()
  no_due.years[2].rules.due = none
  no_penalty.years[2].rules.penalty_percent = none
  expect verdict(json.encode(no_due)) == "in 2023, due is missing, and interest_rates needs it"
  expect verdict(json.encode(no_penalty))
    == "in 2023, penalty_percent is missing, and interest_rates needs it"
}

test "without rates, no year may have either" {
  expect verdict_with_rates(none) == "in 2021, due isn't allowed without interest_rates"
  expect refusal(
    `"interest_allowed_percent": 50`,
    `"interest_allowed_percent": 50, "penalty_percent": 0`,
  ) == "in 2024, penalty_percent isn't allowed without interest_rates"
}

test "a year is due after its 31 March, and not before the first rate" {
  expect refusal("2024-02-07", "2023-03-31", interest_sample_json)
    == "in 2023, due is 2023-03-31, but must be after 2023-03-31"
  expect refusal("2024-02-07", "2023-04-01", interest_sample_json) == accepted
  expect refusal("2020-05-08", "2022-02-08", interest_sample_json)
    == "in 2021, due is 2022-02-07, which is before the first interest rate, from 2022-02-08"
  expect refusal("2020-05-08", "2022-02-07", interest_sample_json) == accepted
}

test "a bad date or percent is refused, with where it is" {
  (part, replacement, path) = each(
    ("2024-02-07", "2025-02-29", "years[2].rules.due"),
    ("2024-02-07", "2024-2-7", "years[2].rules.due"),
    ("2024-02-07", "2024-02-07T00:00:00Z", "years[2].rules.due"),
    (`"2024-02-07"`, "19760", "years[2].rules.due"),
    ("2023-08-29", "29/08/2023", "interest_rates[1].from"),
    ("10.91", "-1", "interest_rates[1].underpaid_percent"),
    ("4.67", "4.675", "interest_rates[1].overpaid_percent"),
    (`, "overpaid_percent": 4.67`, "", "interest_rates[1]"),
    (`"penalty_percent": 15`, `"penalty_percent": 101`, "years[3].rules.penalty_percent"),
  )
  expect refusal(part, replacement, interest_sample_json).starts_with(path)
}
