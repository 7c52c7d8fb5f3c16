// The top of the statement: the balances, what there is to pay and the list of corrections.
part of statement

fn balance_table(amended: Amendment) -> Text {
  var rows: List<List<Text>> = [["Balance to pay", "Filed", "Revised", "Change"]]
  for row in summary.balances(amended) {
    title = if row.year_number is some(number) { "{number}" } else { "All years" }
    rows.push([
      title,
      money.format(row.filed),
      money.format(row.revised),
      money.format_change(row.change),
    ])
  }

  unicode.format_table(rows, [:left, :right, :right, :right])
}

// Says what there is to pay, and how the losses that are left for later returns have changed.
fn outcome(amended: Amendment, owed: Totals) -> Text {
  var text = "\n{owed.outcome()}. A negative balance is a refund.\n"
  for place in summary.losses_left(amended) {
    text += "{wording.name(amended, place)}: {movement(amended, place)}\n"
  }

  text
}

// Lists each corrected entry, with the number of its step.
fn correction_list(amended: Amendment, changes: [Place]) -> Text {
  var text = heading("What was corrected")
  for index, place in changes {
    if place.line.is_entry() { text += correction_row(amended, place, index + 1) }
  }

  text
}

fn correction_row(amended: Amendment, place: Place, number: Int) -> Text {
  row = "[{number}] {wording.name(amended, place)}: {movement(amended, place)}"
  if not amended.careless.has(place) { return "{row}\n" }
  with_mark = "{row}, careless"
  if with_mark.char_count() <= page_width { "{with_mark}\n" } else { "{row},\n    careless\n" }
}
