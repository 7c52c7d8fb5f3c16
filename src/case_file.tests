import ./fixtures { sample_json }

// Returns why the sample is refused once this part of it is replaced.
fn refusal(part: Str, replacement: Str) -> Text {
  expect sample_json.contains(part)
  _ = parse(sample_json.replace(part, replacement)) catch e { return e.message }
  "it was accepted"
}

test "the sample loads, with the figures that were filed" {
  loaded = parse(sample_json)
  expect loaded.filed.years.map(year => Int(year.number)) == [2021, 2022, 2023, 2024, 2025]
  expect loaded.filed.get(Place { year: 0, line: :loss_carried }) == 27_550.40
  expect loaded.filed.get(Place { year: 0, line: :balance }) == -966
}

test "filed figures have to follow from the entries, the rules and the opening loss" {
  expect refusal(`"balance": -966.00`, `"balance": -966.01`)
    == "in 2021, balance was filed as -966.01, but that year's rules give -966.00"
  expect refusal(`"balance": -966.00`, `"credits": 0`) == "in 2021, the filed balance is missing"
  expect refusal(`"years"`, `"opening_loss": 1, "years"`).ends_with("rules give 27551.40")
}

test "years have to be consecutive" {
  expect refusal("2023,", "2024,") == "in 2024, expected the year after 2022"
  expect refusal("2023,", "2022,") == "in 2022, expected the year after 2022"
  expect parse(`{"taxpayer": "A", "years": []}`) fails InvalidCase { message: "it has no years" }
}

test "an entry has to be a known line, given once and in range" {
  expect refusal(`"salary"`, `"wages"`) == `in 2021, there's no line named "wages"`
  expect refusal("9200.00", each("-1", "100000000"))
    == "in 2021, salary must be from 0 to 99,999,999.99"
  expect refusal(`"children": 1`, `"children": 1.5`)
    == "in 2024, children must be a whole number from 0 to 99"
  expect refusal("9200.00", "9200.001").contains("salary")
  expect refusal(`"salary": 9200.00`, `"salary": 1, "salary": 9200.00`).contains("salary")
}

test "rules have to make sense" {
  expect refusal(`"above": 48000`, `"above": 100`).contains("must start at 0 and keep rising")
  expect refusal(`"percent": 33 `, `"percent": 133 `).contains("bands[3].percent")
  expect refusal(`"family_credit"`, `"famly_credit"`).contains("famly_credit")
}
