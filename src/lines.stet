// The lines of a year's worksheets. They're listed in the order in which they're worked out, which
// is also their order on the form and in the statement.
import ./money { Money, max_amount }

const max_count = 99

pub table Schedule | is_optional: Bool | title: Str {
  main_return      | false             | "Main return"
  business         | true              | "Business schedule"
  rental           | true              | "Rental schedule"
  income           | false             | "Income"
  losses           | true              | "Loss schedule"
  tax              | false             | "Tax"
  family           | true              | "Family credit schedule"
  earner           | true              | "Earner credit schedule"
  donations        | true              | "Donation credit schedule"
  assessment       | false             | "Assessment"
}

// The officer enters amounts and counts, and the rest are calculated.
pub type Kind = amount | count | calculated

pub table Line        | schedule: Schedule | kind: Kind  | title: Str {
  salary              | :main_return       | :amount     | "Salary and wages"
  interest            | :main_return       | :amount     | "Interest received"
  sales               | :main_return       | :amount     | "Self-employed income"
  rents               | :main_return       | :amount     | "Rents received"
  other_income        | :main_return       | :amount     | "Other income"
  other_expenses      | :main_return       | :amount     | "Other expenses"
  donations           | :main_return       | :amount     | "Donations"
  children            | :main_return       | :count      | "Dependent children"
  tax_withheld        | :main_return       | :amount     | "PAYE and RWT withheld"
  provisional_tax     | :main_return       | :amount     | "Provisional tax paid"

  purchases           | :business          | :amount     | "Business purchases"
  business_expenses   | :business          | :amount     | "Business expenses"
  business_profit     | :business          | :calculated | "Business profit"

  rental_expenses     | :rental            | :amount     | "Rental expenses"
  mortgage_interest   | :rental            | :amount     | "Mortgage interest"
  interest_allowed    | :rental            | :calculated | "Interest allowed"
  rental_profit       | :rental            | :calculated | "Rental profit"
  rental_loss_brought | :rental            | :calculated | "Rental loss brought in"
  rental_loss_made    | :rental            | :calculated | "Rental loss ring-fenced"
  rental_loss_used    | :rental            | :calculated | "Rental loss used"
  rental_loss_carried | :rental            | :calculated | "Rental loss carried on"
  rental_income       | :rental            | :calculated | "Net rental income"

  net_income          | :income            | :calculated | "Net income"

  loss_brought        | :losses            | :calculated | "Loss brought in"
  loss_made           | :losses            | :calculated | "Loss made"
  loss_used           | :losses            | :calculated | "Loss used"
  loss_carried        | :losses            | :calculated | "Loss carried on"

  taxable_income      | :tax               | :calculated | "Taxable income"
  income_tax          | :tax               | :calculated | "Income tax"

  family_received     | :family            | :amount     | "Family credit received"
  family_full         | :family            | :calculated | "Full family credit"
  family_credit       | :family            | :calculated | "Family credit"

  earner_full         | :earner            | :calculated | "Full earner credit"
  earner_abated       | :earner            | :calculated | "Abated earner credit"
  earner_credit       | :earner            | :calculated | "Earner credit"

  donations_allowed   | :donations         | :calculated | "Donations allowed"
  donation_credit     | :donations         | :calculated | "Donation credit"

  credits             | :assessment        | :calculated | "Credits due"
  tax_paid            | :assessment        | :calculated | "Tax already paid"
  balance             | :assessment        | :calculated | "Balance to pay"
}

pub fn Line.is_entry(self) -> Bool { @kind is not :calculated }

// These are only steps toward a credit, so they count for nothing unless that comes to something.
// The family credit that was received isn't one, since it's paid back whatever the credit is.
pub fn Line.is_credit_working(self) -> Bool {
  self is :family_full | :earner_full | :earner_abated | :donations_allowed
}

// Returns whether this figure may be entered on the line.
pub fn Line.accepts(self, figure: Money) -> Bool {
  match @kind {
    :amount => 0 <= figure <= max_amount
    :count => 0 <= figure <= Money(max_count) and figure.units % 100 == 0
    :calculated => false
  }
}

pub fn Line.format(self, figure: Money) -> Text {
  if @kind is :count { figure.text().without_trailing_zeros() } else { money.format(figure) }
}

// Says what an entry accepts.
pub fn Line.range_text(self) -> Text {
  if @kind is :count { return "a whole number from 0 to {max_count}" }
  "from 0 to {money.format(max_amount)}"
}

test "each schedule's lines are together, and no two have the same title" {
  expect Line.all.map(line => Int(line.schedule)).is_sorted()
  expect Set.of(Line.all.map(line => Text(line.title))).size == Line.all.size
}
