// The form's title, strip of years and columns, on a screen of any size.
import ../app { App }
import ../charges
import ../fixtures { amendment_of, interest_sample, returns_of, sample }
import ../generated { DrawnCase, DrawnCorrection }
import ../keyboard { down, right }
import ./counter { Counter }

test "the form opens on the first year's filed figures" {
  var counter = Counter()
  screen = counter.press("")
  expect screen.contains("Year to 31 March 2021") and screen.contains("No change to pay")
  expect screen.contains("Salary and wages 9,200.00 9,200.00")
}

test "the title bar has the total over all the years, however long the name" (
  drawn: DrawnCase,
  corrections: List<DrawnCorrection>,
) {
  amended = drawn.amended(corrections)
  var counter = Counter(amended)
  counter.app = App("Mere ".repeat(30), amended)
  for keys in ["", right, "s"] {
    expect counter.press(keys).lines()[0].ends_with(" {charges.totals(amended).outcome()}")
  }
}

test "the strip shows each year that has changed" {
  var counter = Counter()
  screen = counter.press(down + "1000\r")
  expect screen.contains("2021* 2022* 2023 +175.00 2024 2025")
    and screen.contains("$175.00 more to pay")
  expect screen.contains("Interest received 0.00 1,000.00 +1,000.00")
}

test "the strip follows the chosen year through a long case" {
  var counter = Counter(amendment_of(returns_of(List.filled(40, []))), (40, 24))
  expect counter.press(right.repeat(20)).contains("‹ 2038 2039 2040 2041 2042 2043 ›")
}

test "the largest figures are shown in full" {
  var counter = Counter(amendment_of(returns_of(List.filled(20, [(:purchases, 99_999_999.99)]))))
  expect counter.press(right.repeat(19) + "\t\t\t\t").contains("1,999,999,999.80 1,999,999,999.80")
}

test "no keys, on any screen, crash the form or change what was filed" (
  choices: List<u8>,
  columns: u8,
  rows: u8,
  has_rates: Bool,
) {
  start = if has_rates { interest_sample() } else { sample() }
  var counter = Counter(start, (columns, rows % 50))
  _ = counter.press("")
  for choice in choices.first_items(40) {
    // A question takes Esc by `on_event`, whose keys aren't listed.
    var events = counter.session.active_events()
    events.push_unique(:key(:escape, :plain))

    // A text input's own events never include a digit.
    if choice >= 230 {
      counter.session.send_keys("{choice}\r")
    } else {
      counter.session.send_event(events[choice % events.size])
    }

    _ = counter.press("")
  }

  expect counter.app.amendment.filed == start.filed
}
