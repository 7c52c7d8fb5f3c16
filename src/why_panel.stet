// Draws the rule, the working and the reasons for the line under the cursor.
import extra/term_ui as ui
import extra/tui { Style }
import ./amendment { Amendment }
import ./reasons
import ./returns { Place }
import ./wording

pub fn show(amended: Amendment, place: Place, width: ui.Length, height: ui.Length) {
  ui.panel(amended.name(place), width: width, height: height, () => {
    if place.line.is_entry() { entry(amended, place) } else { calculation(amended, place) }
  })
}

fn entry(amended: Amendment, place: Place) {
  if not amended.has_changed(place) {
    return ui.text("Type the right figure, or +50 to add 50.00 that was left off.")
  }

  item("Filed", wording.working(amended.filed, place))
  item("Revised", wording.working(amended.revised, place))
  if not amended.note(place).is_empty() { item("Reason", amended.note(place)) }
}

fn calculation(amended: Amendment, place: Place) {
  item("Rule", wording.rule(amended.revised, place))
  filed = wording.working(amended.filed, place)
  revised = wording.working(amended.revised, place)
  item("Filed", filed)
  if revised != filed { item("Revised", revised) }
  if not amended.has_changed(place) { return }

  causes = reasons.causes(amended, place)
  item("Because", causes.map(cause => amended.describe_change(cause, place.year)).join("; "))
  corrections = reasons.chain(amended, place).filter(step => step.line.is_entry())
  item("From", corrections.map(step => amended.name(step)).join("; "))
}

fn item(title: Str, content: Str) {
  ui.row(() => {
    ui.label(title, style: Style { dim: true }, width: :fixed(8))
    ui.text(content, width: :fill)
  })
}
