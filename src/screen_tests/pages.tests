// The pages that she reads in place of the form: a line's chain, the statement and the keys.
import ../amendment { Amendment }
import ../fixtures { at, day, interest_sample, sample, squeeze }
import ../generated { DrawnCase, DrawnCorrection }
import ../keyboard { back, down, end, escape, page_down, quit, right }
import ../statement
import ./counter { Counter, has_all_of, panel_title, quit_question }

test "w shows a line's whole chain, and Esc goes back to that line" {
  var counter = Counter()
  expect counter.press("w").contains("Salary and wages hasn't changed.")
  screen = counter.press(down + "1000\r" + right + right + end + "w")
  expect screen.contains("Why it changed: Balance to pay, 2023")
  expect screen.contains("[1] Interest received: 0.00 → 1,000.00")
  expect counter.press(end).contains("Balance to pay: 1,009.60 → 1,184.60 (+175.00)")
  expect counter.press(escape).contains("Balance to pay 1,009.60 1,184.60 +175.00")
}

test "s shows the statement, and ? the keys" {
  var counter = Counter()
  expect counter.press("+1\rs").contains("[1] Salary and wages, 2021: 9,200.00 → 9,201.00")
  expect counter.press(back + "?").contains("Restore every entry")
    and not counter.session.has_quit()
}

test "Enter saves nothing on a line's chain or on the list of keys" {
  (key, title) = each(("w", "Why it changed: Salary and wages, 2021"), ("?", "Keys"))
  var counter = Counter()
  page = counter.press("+1000\r" + key)
  expect panel_title(page) == title and counter.press("\r") == page

  screen = counter.press(back + quit)
  expect screen.contains(quit_question)
  expect screen.contains("These corrections aren't in a saved statement yet.")
}

// The rest of this file checks that nothing is lost on a standard terminal, of 80 by 24.

test "a save's notice is shown whole, however deep the folder" (depth: u8, is_saved: Bool) {
  var counter = Counter()
  _ = counter.press("s")
  file = "folder/".repeat(depth % 60) + "amendment-1.txt"
  if is_saved {
    counter.app.record_save(file)
  } else {
    counter.app.report_failed_save("{file}: why")
  }

  expect has_all_of(counter.press(""), counter.app.notice)
}

// Pages through the statement, and returns each row that was drawn in its frame. An indent is
// kept, as one space.
fn rows_drawn(take amended: Amendment) -> Set<Text> {
  var counter = Counter(amended), rows = Set<Text>()
  var screen = counter.press("s")
  loop {
    for row in screen.replace("┃", "").lines() {
      if row.split_text("│").get(1) is some(inside) { rows.add(inside.trim_end()) }
    }

    next = counter.press(page_down)
    if next == screen { return rows }
    screen = next
  }
}

fn expect_whole_statement(amended: Amendment) {
  rows = rows_drawn(amended)
  for row in statement.write("Mere", amended).lines() {
    indent = if row.starts_with(" ") { " " } else { "" }
    expect rows.has(indent + squeeze(row))
  }
}

test "the end of a rule isn't left on a row of its own, in the margin" {
  var amended = sample()
  amended.correct(at(2023, :salary), 1_000)
  expect not rows_drawn(amended).has("0")
}

test "she can page through every row of the statement, as it will be saved" (
  drawn: DrawnCase,
  corrections: List<DrawnCorrection>,
) {
  expect_whole_statement(drawn.amended(corrections.first_items(3)))
}

test "the statement still fits the reader with eleven-digit interest" {
  var amended = interest_sample()
  amended.correct(at(2021, :salary), 99_999_999.99)
  amended.toggle_careless(at(2021, :salary))
  amended.set_date(day("9999-12-31"))
  expect_whole_statement(amended)
}
