// The numbered steps that explain each change, in the statement and in one line's chain.
part of statement

// Explains these changes in turn.
pub fn steps(amended: Amendment, changes: [Place]) -> Text {
  // A step cites its causes by their numbers, so they have to be there before it.
  proved require reasons.has_every_cause(amended, changes) and returns.is_in_order(changes)

  var page = "", numbers = Map<Place, Int>()
  for index, place in changes {
    if index == 0 or changes[index - 1].year != place.year {
      page += year_heading(amended, place.year)
    }

    numbers[place] = index + 1
    page += "\n[{index + 1}] {place.line.title}: {movement(amended, place)}\n"
    page += if place.line.is_entry() {
      explain_entry(amended, place)
    } else {
      explain_calculation(amended, place, numbers)
    }
  }

  page
}

fn year_heading(amended: Amendment, year: Size) -> Text {
  var text = heading("Year to 31 March {amended.year_number(year)}")
  for schedule in Schedule.all {
    if amended.is_newly_needed(year, schedule) { text += "Newly needed: {schedule.title}\n" }
  }

  text
}

fn explain_entry(amended: Amendment, place: Place) -> Text {
  note = printf.replace_control_chars(amended.note(place))
  item("Because", if note.is_empty() { "It was corrected" } else { "It was corrected: {note}" })
}

fn explain_calculation(amended: Amendment, place: Place, numbers: Map<Place, Int>) -> Text {
  var text = ""
  for index, cause in reasons.causes(amended, place) {
    number = numbers.get(cause) else panic("a cause comes before its effect")
    text += item(
      if index == 0 { "Because" } else { "and" },
      "[{number}] {wording.describe_change(amended, cause, place.year)}",
    )
  }

  text += item("Rule", wording.rule(amended.revised, place))
  text += item("Filed", wording.working(amended.filed, place))
  text + item("Revised", wording.working(amended.revised, place))
}
