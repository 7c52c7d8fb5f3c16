// The amendment statement, as plain text.
import printf
import unicode
import unicode/wrapping
import ./amendment { Amendment }
import ./lines { Line, Schedule }
import ./money { Money }
import ./reasons
import ./returns { Place }
import ./wording

const page_width = 78
const caption_width = 13

pub fn write(taxpayer: Str, amended: Amendment) -> Text {
  var page = "AMENDMENT STATEMENT\nfor {printf.replace_control_chars(taxpayer)}\n\n"
  page += balances(amended)
  page += "\n{money.format_outcome(amended.total_difference())}. A negative balance is a refund.\n"
  page += losses_left(amended)

  changes = amended.changes()
  if changes.is_empty() { return page + "\nEvery line is as it was filed.\n" }

  page += heading("What was corrected")
  for index, place in changes {
    if place.line.is_entry() {
      page += "[{index + 1}] {amended.name(place)}: {movement(amended, place)}\n"
    }
  }

  page + steps(amended, changes)
}

// Explains these changes in turn.
pub fn steps(amended: Amendment, changes: [Place]) -> Text {
  // A step cites its causes by their numbers, so they have to be there before it.
  proved require reasons.has_every_cause(amended, changes) and returns.is_in_order(changes)

  var page = "", numbers = Map<Place, Int>()
  for index, place in changes {
    if index == 0 or changes[index - 1].year != place.year {
      page += year_heading(amended, place.year)
    }

    numbers[place] = index + 1
    page += "\n[{index + 1}] {place.line.title}: {movement(amended, place)}\n"
    page += if place.line.is_entry() {
      correction(amended, place)
    } else {
      calculation(amended, place, numbers)
    }
  }

  page
}

fn balances(amended: Amendment) -> Text {
  var rows: List<List<Text>> = [["Balance to pay", "Filed", "Revised", "Change"]]
  var filed: Money = 0, revised: Money = 0
  for year in 0..amended.year_count() {
    place = Place { year, line: :balance }
    rows.push(
      balance_row(
        "{amended.year_number(year)}",
        amended.filed.get(place),
        amended.revised.get(place),
      )
    )
    filed += amended.filed.get(place)
    revised += amended.revised.get(place)
  }

  rows.push(balance_row("All years", filed, revised))
  unicode.format_table(rows, [:left, :right, :right, :right])
}

fn balance_row(title: Str, filed: Money, revised: Money) -> List<Text> {
  [title, money.format(filed), money.format(revised), money.format_change(revised - filed)]
}

// A change in the losses that are left isn't in any balance yet, but will be in a later return's.
fn losses_left(amended: Amendment) -> Text {
  var text = ""
  for line in [Line.loss_carried, Line.rental_loss_carried] {
    place = Place { year: amended.year_count() - 1, line }
    if amended.has_changed(place) {
      text += "{amended.name(place)}: {movement(amended, place)}\n"
    }
  }

  text
}

fn year_heading(amended: Amendment, year: Size) -> Text {
  var text = heading("Year to 31 March {amended.year_number(year)}")
  for schedule in Schedule.all {
    if amended.is_newly_needed(year, schedule) { text += "Newly needed: {schedule.title}\n" }
  }

  text
}

fn heading(title: Str) -> Text { "\n{title}\n{"=".repeat(title.size)}\n" }

fn movement(amended: Amendment, place: Place) -> Text {
  figures = amended.figure_texts(place)
  "{figures[0]} → {figures[1]} ({figures[2]})"
}

fn correction(amended: Amendment, place: Place) -> Text {
  note = printf.replace_control_chars(amended.note(place))
  item("Because", if note.is_empty() { "It was corrected" } else { "It was corrected: {note}" })
}

fn calculation(amended: Amendment, place: Place, numbers: Map<Place, Int>) -> Text {
  var text = ""
  for index, cause in reasons.causes(amended, place) {
    number = numbers.get(cause) else panic("a cause comes before its effect")
    text += item(
      if index == 0 { "Because" } else { "and" },
      "[{number}] {amended.describe_change(cause, place.year)}",
    )
  }

  text += item("Rule", wording.rule(amended.revised, place))
  text += item("Filed", wording.working(amended.filed, place))
  text + item("Revised", wording.working(amended.revised, place))
}

fn item(caption: Str, content: Str) -> Text {
  rows =
    wrapping.at_spaces(content, F64(page_width - caption_width), word => F64(word.char_count()))
  "    {caption}".pad_end(caption_width) + rows.join("\n" + " ".repeat(caption_width)) + "\n"
}
