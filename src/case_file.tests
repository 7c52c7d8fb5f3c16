import ./fixtures { sample_json }
import ./model { DrawnCase, model_balance }

// Returns why the sample is refused once this part of it is replaced.
fn refusal(part: Str, replacement: Str) -> Text {
  expect sample_json.contains(part)
  _ = parse(sample_json.replace(part, replacement)) catch e { return e.message }
  "it was accepted"
}

test "the sample loads, with the figures that were filed" {
  loaded = parse(sample_json)
  expect loaded.filed.years.map(year => Int(year.number)) == [2021, 2022, 2023, 2024, 2025]
  expect loaded.filed.get(Place { year: 0, line: :loss_carried }) == 27_550.40
  expect loaded.filed.get(Place { year: 0, line: :balance }) == -966
}

test "filed figures have to follow from the entries, the rules and the opening loss" {
  expect refusal(`"balance": -966.00`, `"balance": -966.01`)
    == "in 2021, balance was filed as -966.01, but that year's rules give -966.00"
  expect refusal(`"balance": -966.00`, `"credits": 0`) == "in 2021, the filed balance is missing"
  expect refusal(`"years"`, `"opening_loss": 1, "years"`).ends_with("rules give 27551.40")
}

test "years have to be consecutive" {
  expect refusal("2023,", "2024,") == "in 2024, expected the year after 2022"
  expect refusal("2023,", "2022,") == "in 2022, expected the year after 2022"
  expect parse(`{"taxpayer": "A", "years": []}`) fails InvalidCase { message: "it has no years" }
}

test "an entry has to be a known line, given once and in range" {
  expect refusal(`"salary"`, `"wages"`) == `in 2021, there's no line named "wages"`
  expect refusal("9200.00", each("-1", "100000000"))
    == "in 2021, salary must be from 0 to 99,999,999.99"
  expect refusal(`"children": 1`, `"children": 1.5`)
    == "in 2024, children must be a whole number from 0 to 99"
  expect refusal("9200.00", "9200.001").contains("salary")
  expect refusal(`"salary": 9200.00`, `"salary": 1, "salary": 9200.00`).contains("salary")
}

test "rules have to make sense" {
  expect refusal(`"above": 48000`, `"above": 100`).contains("must start at 0 and keep rising")
  expect refusal(`"percent": 33 `, `"percent": 133 `).contains("bands[3].percent")
  expect refusal(`"family_credit"`, `"famly_credit"`).contains("famly_credit")
}

test "a file that isn't a case is refused" {
  expect parse(each("", "[]", "\{", "null")) fails InvalidCase { .. }
  expect refusal(`"years"`, `"opening_rental_loss": -1, "years"`).contains("opening_rental_loss")
}

test "each opening loss is brought into its own schedule, though no filed figure depends on it" {
  loaded = parse("""
    \{
      "taxpayer": "Hemi", "opening_loss": 1200.50, "opening_rental_loss": 3400.25,
      "years": [\{
        "year": 2021,
        "rules": \{
          "bands": [\{ "above": 0, "percent": 10 }],
          "income_rounding": "cents_down", "tax_rounding": "cents_down",
          "credit_rounding": "cents_down", "interest_allowed_percent": 100,
          "ring_fences_rental_losses": true, "donation_percent": 0
        },
        "filed": \{ "balance": 0 }
      }]
    }
    """)
  expect loaded.filed.get(Place { year: 0, line: :loss_brought }) == 1_200.50
  expect loaded.filed.get(Place { year: 0, line: :rental_loss_brought }) == 3_400.25
}

// The file's balances and carried losses come from the model, and its zero entries are left out.
fn file_of(drawn: DrawnCase) -> CaseFile {
  var years = List<FiledYear>()
  var loss: Int = drawn.opening_loss, rental_loss: Int = drawn.opening_rental_loss
  for index, entered in drawn.years {
    year = entered.to_year(2021 + index)
    var filed = Map<Text, Money>()
    for line in Line.all {
      if line.is_entry() and year.sheet.get(line) != 0 { filed[line.name] = year.sheet.get(line) }
    }

    filed["balance"] = Money.units(model_balance(entered, edit loss, edit rental_loss))
    filed["loss_carried"] = Money.units(loss)
    filed["rental_loss_carried"] = Money.units(rental_loss)
    years.push(FiledYear { year: year.number, rules: year.rules, filed })
  }

  CaseFile {
    taxpayer: "Hemi",
    opening_loss: Money.units(drawn.opening_loss),
    opening_rental_loss: Money.units(drawn.opening_rental_loss),
    years,
  }
}

test "a case that adds up is accepted, and read as it was written" (drawn: DrawnCase) {
  expect parse(json.encode(file_of(drawn))) == Case { taxpayer: "Hemi", filed: drawn.filed() }
}

test "a case that's a cent out, in any year, is refused" (
  drawn: DrawnCase,
  choice: u8,
  is_over: Bool,
) {
  year = Int(choice) % drawn.years.size
  for name in ["balance", "loss_carried", "rental_loss_carried"] {
    var file = file_of(drawn)
    file.years[year].filed[name] += if is_over { 0.01 } else { -0.01 }
    expect parse(json.encode(file)) fails InvalidCase { .. }
  }
}
