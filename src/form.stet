// Draws the strip of years, and the chosen year's lines with their filed and revised figures.
import extra/term_ui as ui
import extra/tui { Run, Style }
import ./amendment { Amendment }
import ./app { App }
import ./charges { Totals }
import ./lines { Line, Schedule }
import ./money
import ./returns { Place }
import ./wording { FigureTexts }

const min_figure_width = 11
const careless_mark = "!"

// This wraps if it has to, since a figure that's cut short would be misread.
pub fn charges_row(amended: Amendment, totals: Totals) {
  var runs: List<Run> = [Run { text: "As at {amended.date}" }]
  if amended.has_unlikely_date() {
    runs.push(Run { text: " (check this date)", style: Style { color: :red, bold: true } })
  }

  var parts: List<Text> = [
    "Interest {money.format_wide(totals.interest)}",
    "Penalty {money.format_wide(totals.penalty)}",
  ]
  if not amended.careless.is_empty() {
    parts.push("{amended.careless.size.with_commas()} careless ({careless_mark})")
  }

  for part in parts { runs.push(Run { text: "   {part}" }) }
  ui.column(padding: (1, 0), () => ui.styled_text(runs))
}

pub fn year_strip(app: App) {
  ui.with_size(height: :fixed(1), (columns, _) => {
    (first, end) = years_that_fit(app, columns - 2)
    var runs: List<Run> = [Run { text: if first > 0 { "‹" } else { " " } }]
    for year in first..end {
      is_changed = Line.all.any(line => app.amendment.has_changed(Place { year, line }))
      style = Style { color: change_color(is_changed), reverse: year == app.year, bold: true }
      runs.push(Run { text: year_tab(app.amendment, year), style })
    }

    if end < app.amendment.year_count() { runs.push(Run { text: "›" }) }
    ui.styled_text(runs, wraps: false)
  })
}

// A year's tab has the change in its balance, or a star if only other lines have changed. It has
// the careless mark if one of its entries does, since her view has only one year's entries.
fn year_tab(amended: Amendment, year: Size) -> Text {
  has_careless = Line.all.any(line => amended.careless.has(Place { year, line }))
  number = "{if has_careless { careless_mark } else { "" }}{amended.year_number(year)}"
  change = amended.balance_change(year)
  if change != 0 { return " {number} {money.format_change(change)} " }
  if Line.all.any(line => amended.has_changed(Place { year, line })) { return " {number}* " }
  " {number} "
}

// Returns the widest range of years around the chosen one whose tabs fit in this many columns.
fn years_that_fit(app: App, columns: Int) -> (Size, Size) {
  var first = app.year, end = app.year + 1
  var room = columns - year_tab(app.amendment, app.year).size
  loop {
    has_later = end < app.amendment.year_count()
    if first == 0 and not has_later { break }
    goes_back = first > 0 and (app.year - first < end - app.year or not has_later)
    room -= year_tab(app.amendment, if goes_back { first - 1 } else { end }).size
    if room < 0 { break }
    if goes_back { first -= 1 } else { end += 1 }
  }

  (first, end)
}

pub fn line_table(edit app: App) {
  visible = app.visible_lines()
  cursor = app.cursor()
  selected = visible.find(cursor.line) else panic("the cursor is on a visible line")
  width = figure_width(app)

  // The last column leaves room for the list's scrollbar.
  ui.row(style: Style { dim: true }, () => {
    cells(
      " Year to 31 March {app.amendment.year_number(app.year)}",
      FigureTexts { filed: "Filed", revised: "Revised", change: "Change" },
      width,
    )
    ui.label(" ")
  })

  chosen = ui.list("lines", visible.size, selected, row => {
    line = visible[row]
    if row == 0 or visible[row - 1].schedule != line.schedule { heading(app, line.schedule) }
    line_row(app.amendment, Place { year: app.year, line }, row == selected, width)
  })

  if chosen != selected { app.line = visible[chosen] }
}

fn heading(app: App, schedule: Schedule) {
  var runs: List<Run> = [
    Run { text: " {schedule.title}", style: Style { color: :cyan, bold: true } },
  ]
  if app.amendment.is_newly_needed(app.year, schedule) {
    runs.push(Run { text: "  NEW", style: Style { color: :green, bold: true } })
  } else if not app.amendment.needs(app.year, schedule) {
    runs.push(Run { text: "  not needed", style: Style { dim: true } })
  }

  ui.styled_text(runs, wraps: false)
}

fn line_row(amended: Amendment, place: Place, is_selected: Bool, width: Size) {
  is_changed = amended.has_changed(place)
  bullet = if place.line.is_entry() { "▸" } else { " " }

  // Wide figures can crowd out the word, but never the mark in the margin.
  title = if amended.careless.has(place) {
    "{careless_mark}{bullet} {place.line.title} (careless)"
  } else {
    " {bullet} {place.line.title}"
  }

  ui.row(style: Style { color: change_color(is_changed), reverse: is_selected }, () => {
    cells(title, wording.figure_texts(amended, place), width)
  })
}

fn cells(title: Str, figures: FigureTexts, width: Size) {
  ui.label(title, width: :fill)
  for figure in in_columns(figures) {
    ui.label("{figure} ", align: :right, width: :fixed(width + 2))
  }
}

fn in_columns(figures: FigureTexts) -> [Str; 3] { [figures.filed, figures.revised, figures.change] }

// The columns grow to fit, since a figure that's cut short would be misread.
fn figure_width(app: App) -> Size {
  var width: Size = min_figure_width
  for line in Line.all {
    figures = wording.figure_texts(app.amendment, Place { year: app.year, line })
    for figure in in_columns(figures) { width = max(width, figure.size) }
  }

  width
}

fn change_color(is_changed: Bool) -> tui.Color {
  if is_changed { :yellow } else { :usual }
}
