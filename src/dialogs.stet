// The boxes that open over the form.
import extra/term_ui as ui
import extra/tui { Style }
import ./app { App, DateDraft, Draft, QuitKey, QuitWarning }
import ./returns { Place }
import ./wording

pub fn correction(edit app: App, take draft: Draft) {
  place = draft.place
  ui.dialog("correction", wording.name(app.amendment, place), width: :fixed(66), () => {
    figures = wording.figure_texts(app.amendment, place)
    ui.label("Filed {figures.filed}, now {figures.revised}")
    ui.label("")
    is_figure_entered =
      field("Figure", edit draft.figure, "the right one, or +50 to add what was left off")
    is_note_entered = field("Reason", edit draft.note, "optional, for the statement")
    ui.label(draft.problem, style: Style { color: :red, bold: true })
    ui.label("enter apply  tab next field  esc cancel", style: Style { dim: true })

    app.update_correction(draft)
    if is_figure_entered or is_note_entered { app.apply_correction(draft) }
    if ui.is_pressed(:escape) { app.back_to_form() }
  })
}

pub fn date(edit app: App, take draft: DateDraft) {
  ui.dialog("date", "The statement's date", width: :fixed(44), () => {
    ui.label("Now as at {app.amendment.date}")
    ui.label("")
    is_entered = field("Date", edit draft.text, "YYYY-MM-DD")
    ui.label(draft.problem, style: Style { color: :red, bold: true })
    ui.label("enter apply  esc cancel", style: Style { dim: true })

    app.update_date_change(draft)
    if is_entered { app.apply_date_change(draft) }
    if ui.is_pressed(:escape) { app.back_to_form() }
  })
}

// Returns true when Enter is pressed in it.
fn field(title: Str, edit value: Text, placeholder: Str) -> Bool {
  var is_entered = false
  ui.row(gap: 2, () => {
    ui.label(title, style: Style { bold: true })
    is_entered = ui.text_input(title, edit value, placeholder: placeholder)
  })

  is_entered
}

pub fn confirm_restore(edit app: App, place: Place) {
  consequence = "{wording.name(app.amendment, place)} goes back to what was filed, and loses any reason or mark."
  is_yes = ask("Restore this entry?", consequence) else return
  app.answer_restore(place, is_yes)
}

pub fn confirm_restore_all(edit app: App) {
  consequence = "All the corrections and their reasons are dropped."
  is_yes = ask("Restore every entry?", consequence) else return
  app.answer_restore_all(is_yes)
}

pub fn confirm_quit(edit app: App, key: QuitKey, warning: QuitWarning) {
  consequence = match warning {
    :unsaved_corrections => "These corrections aren't in a saved statement yet."
    :outdated_statement => "The last saved statement is out of date."
  }

  is_yes = ask("Quit without saving?", consequence) else return
  app.answer_quit(key, is_yes)
}

// Returns none until she answers.
fn ask(question: Str, consequence: Str) -> Bool? {
  var answer: Bool? = none
  ui.dialog(question, question, width: :fixed(58), gap: 1, () => {
    ui.text(consequence)
    ui.label("y yes  n no", style: Style { dim: true })

    // A key goes only to the first handler that takes it, so the one below never sees a plain y.
    if ui.is_pressed(:char('y')) { answer = true }

    // Any other character is a no, since she may be typing words and mustn't answer yes with a
    // later y. Alt counts too, since Esc and a quick second key arrive that way.
    ui.on_event(event => {
      is_no = event is :key(:char(_) | :escape, mods) and not mods.has_ctrl
      if is_no { answer = false }
      is_no
    })
  })

  answer
}
