// The amendment statement, as plain text: the order of its parts, and the layout that they share.
part statement_top, statement_steps, statement_charges

import printf
import time { Date }
import unicode
import unicode/wrapping
import ./amendment { Amendment }
import ./charges { Charge, Totals }
import ./interest { Period, days_in_year }
import ./lines { Line, Schedule }
import ./money
import ./reasons
import ./returns { Place }
import ./summary
import ./wording

// This is what an 80-column terminal has room for, inside the reader's frame and scrollbar.
const page_width = 77
const caption_width = 13

pub fn write(taxpayer: Str, amended: Amendment) -> Text {
  yearly = charges.by_year(amended)
  charged = charge_texts(amended, yearly)

  var page = "AMENDMENT STATEMENT\nfor {printf.replace_control_chars(taxpayer)}\n"
  page += "as at {amended.date}\n\n"
  page += balance_table(amended)
  page += charged.summary
  page += outcome(amended, charges.add_up(yearly))

  changes = amended.changes()
  if changes.is_empty() { return page + "\nEvery line is as it was filed.\n" }

  page += correction_list(amended, changes)
  page += steps(amended, changes)
  page + charged.workings
}

fn heading(title: Str) -> Text { "\n{title}\n{"=".repeat(title.size)}\n" }

fn movement(amended: Amendment, place: Place) -> Text {
  figures = wording.figure_texts(amended, place)
  "{figures.filed} → {figures.revised} ({figures.change})"
}

fn item(caption: Str, content: Str) -> Text {
  rows =
    wrapping.at_spaces(content, F64(page_width - caption_width), word => F64(word.char_count()))
  "    {caption}".pad_end(caption_width) + rows.join("\n" + " ".repeat(caption_width)) + "\n"
}
