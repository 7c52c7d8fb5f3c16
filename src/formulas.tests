import ./fixtures { sheet_of, usual_rules }

fn worked(
  entries: [(Line, Money)],
  year: Rules = usual_rules,
  carried: [(Line, Money)] = [],
) -> Sheet {
  var now = sheet_of(entries)
  work_out(edit now, year, sheet_of(carried))
  now
}

test "the lines that are entered are just those that have no formula" {
  line = each(Line.all)
  expect (formula_for(line, usual_rules) is :entered) == line.is_entry()
}

test "a wage earner's return, worked by hand" {
  now = worked([(:salary, 45_000), (:interest, 100.99), (:donations, 100), (:tax_withheld, 9_000)])
  expect now.get(:taxable_income) == 45_100
  expect now.get(:income_tax) == 9_530
  expect now.get(:earner_credit) == 376.88
  expect now.get(:donation_credit) == 33.33
  expect now.get(:balance) == 119.79
}

test "a rental loss is held back only in a year that ring-fences it" {
  entries: List<(Line, Money)> = [(:salary, 30_000), (:rents, 1_000), (:mortgage_interest, 8_000)]
  fenced = worked(entries)
  expect fenced.get(:net_income) == 30_000 and fenced.get(:rental_loss_carried) == 3_000

  open = worked(entries, Rules { ..usual_rules, ring_fences_rental_losses: false })
  expect open.get(:net_income) == 27_000 and open.get(:rental_loss_carried) == 0
}

test "a ring-fenced loss is used against rent, and never against wages" {
  now = worked([(:salary, 30_000), (:rents, 1_000)], carried: [(:rental_loss_carried, 3_000)])
  expect now.get(:taxable_income) == 30_000 and now.get(:rental_loss_carried) == 2_000
}

test "a loss is used as far as the income goes, and the rest is carried on" {
  now = worked([(:salary, 3_000.50)], carried: [(:loss_carried, 5_000)])
  expect now.get(:taxable_income) == 0 and now.get(:loss_carried) == 1_999.50
  expect worked([(:purchases, 70)], carried: [(:loss_carried, 5)]).get(:loss_carried) == 75
}

test "the family credit is refunded, and rules out the earner credit" {
  now = worked([(:salary, 42_000), (:children, 2), (:family_received, 500)])
  expect now.get(:family_credit) == 10_500 and now.get(:earner_credit) == 0
  expect now.get(:balance) == -1_400
}

test "the earner credit starts at its threshold, and is never more than the tax" {
  expect worked([(:salary, 23_999.99)]).get(:earner_credit) == 0
  expect worked([(:salary, 24_000)]).get(:earner_credit) == 520
  expect worked([(:salary, 24_000)], carried: [(:loss_carried, 23_000)]).get(:earner_credit) == 100
}

test "a carried rental loss raises a shrinking credit, but an ordinary one doesn't" {
  entries: List<(Line, Money)> = [(:salary, 40_000), (:rents, 10_000), (:children, 1)]
  expect worked(entries).get(:family_credit) == 3_500
  expect worked(entries, carried: [(:loss_carried, 10_000)]).get(:family_credit) == 3_500
  expect worked(entries, carried: [(:rental_loss_carried, 10_000)]).get(:family_credit) == 6_000
}

test "donations count only up to the taxable income" {
  expect worked([(:salary, 300), (:donations, 900)]).get(:donation_credit) == 99.99
}

test "a year that has no credits gives none" {
  year = Rules { ..usual_rules, family_credit: none, earner_credit: none }
  expect worked([(:salary, 30_000), (:children, 2)], year).get(:credits) == 0
}

test "a year can have either credit without the other" {
  entries: List<(Line, Money)> = [(:salary, 30_000), (:children, 1)]
  expect worked(entries, Rules { ..usual_rules, family_credit: none }).get(:credits) == 520
  expect worked(entries, Rules { ..usual_rules, earner_credit: none }).get(:credits) == 6_000
}
