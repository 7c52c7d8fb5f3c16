// Draws the rule, the working and the reasons for the line under the cursor.
import extra/term_ui as ui
import extra/tui { Style }
import ./amendment { Amendment }
import ./app { App }
import ./formulas { formula_for }
import ./lines { Line }
import ./reasons
import ./returns { Place }
import ./wording

// Most lines need no more rows than this, so the form seldom shifts as she moves through it.
const min_rows = 6

// Any number of corrections can lead to a line, and naming them all could crowd out its causes.
const max_corrections_named = 3

pub fn show(app: App, height: ui.Length) {
  place = app.cursor()
  ui.panel(wording.name(app.amendment, place), width: :fill, height: height, () => ui.row(() => {
    // This empty column holds the panel open to its least height.
    ui.column(width: :fixed(0), height: :fixed(min_rows), () => {})
    ui.column(width: :fill, () => {
      if place.line.is_entry() { entry(app, place) } else { calculation(app.amendment, place) }
    })
  }))
}

fn entry(app: App, place: Place) {
  amended = app.amendment
  if place.line is :children and app.could_miss_family_credit() {
    item("Check", "No family credit is due. If any was received, press a to enter it.")
  }

  // A new schedule's other entries may be below the edge of the form.
  schedule = place.line.schedule
  if amended.is_newly_needed(place.year, schedule) {
    item(
      "New",
      "The {schedule.title} asks for {titles(line => line.schedule == schedule and line.is_entry())}.",
    )
  }

  year = amended.revised.years[place.year]
  fed = titles(line => formula_for(line, year.rules).inputs().has(place.line))
  item("Feeds", if fed.is_empty() { "Nothing, under the {year.number} rules" } else { fed })
  if not amended.note(place).is_empty() { item("Reason", amended.note(place)) }
  item(
    "Keys",
    if amended.mark_refusal(place) is none {
      "r restores the filed figure, and p marks it careless or unmarks it."
    } else if amended.has_changed(place) {
      "r restores the filed figure."
    } else {
      "Type the right figure, or + and what was left off."
    },
  )
}

fn calculation(amended: Amendment, place: Place) {
  item("Rule", wording.rule(amended.revised, place))
  filed = wording.working(amended.filed, place)
  revised = wording.working(amended.revised, place)
  item("Filed", filed)
  if revised != filed { item("Revised", revised) }
  if not amended.has_changed(place) { return }

  causes = reasons.causes(amended, place)
  item(
    "Because",
    causes.map(cause => wording.describe_change(amended, cause, place.year)).join("; "),
  )
  corrections = reasons.chain(amended, place).filter(step => step.line.is_entry())
  var names =
    corrections.first_items(max_corrections_named).map(step => wording.name(amended, step))
  others = corrections.size - names.size
  if others > 0 { names.push("and {others.with_commas()} more, which w lists") }
  item("From", names.join("; "))
}

fn titles(is_wanted: fn(Line) -> Bool) -> Text {
  Line.all.filter(line => is_wanted(line)).map(line => line.title).join(" and ")
}

fn item(title: Str, content: Str) {
  ui.row(() => {
    ui.label(title, style: Style { dim: true }, width: :fixed(8))
    ui.text(content, width: :fill)
  })
}
