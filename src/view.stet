// What the screen shows, and which of App's actions each key calls.
import extra/term_ui as ui
import extra/tui { Style }
import ./app { App }
import ./charges { Totals }
import ./dialogs
import ./form
import ./reader
import ./why_panel

// On a screen this wide, the reasons go beside the form and not below it.
pub const wide_screen = 130

// Below the form, the reasons grow to fit, but leave it this many rows.
const min_form_rows = 4

// The form highlights the selected line itself, since the list would highlight its heading too.
pub const theme = ui.Theme { selection: Style {}, inactive_selection: Style {} }

const help: Str = embed "help.txt"

// `save` is called when she asks for the statement to be saved.
pub fn show(edit app: App, save: fn(edit App)) {
  // A notice lasts until the next key.
  ui.intercept_keys(_ => {
    app.clear_notice()
    false
  })

  // Ctrl-C works everywhere. If it were passed on, the library would quit without asking.
  ui.intercept_keys(event => {
    if event is not :key(:char('c'), :ctrl) { return false }
    app.ask_or_quit(:ctrl_c)
    true
  })

  totals = charges.totals(app.amendment)
  title_bar(app, totals)
  if app.mode is :reading(page) {
    reader.show(page)
    footer(app, "↑↓ scroll  esc back")
  } else if app.mode is :reading_statement(page) {
    reader.show(page)
    footer(app, "↑↓ scroll  enter save  esc back")
  } else {
    if app.amendment.rates is not none { form.charges_row(app.amendment, totals) }
    form.year_strip(app)
    form_and_reasons(edit app)
    footer(app, "←→ year  enter correct  r restore  w why  s statement  ? all keys  q quit")
  }

  match copy app.mode {
    :browsing => form_keys(edit app)
    :correcting(draft) => dialogs.correction(edit app, draft)
    :changing_date(draft) => dialogs.date(edit app, draft)
    :reading(_) => reader_keys(edit app)
    :reading_statement(_) => {
      if ui.is_pressed(:enter) { save(edit app) }
      reader_keys(edit app)
    }
    :confirming_restore(place) => dialogs.confirm_restore(edit app, place)
    :confirming_restore_all => dialogs.confirm_restore_all(edit app)
  }

  // What's under the question is still drawn, so that it keeps its focus, cursor and scrolling.
  if app.exit is :asking(key, warning) { dialogs.confirm_quit(edit app, key, warning) }
  if app.exit is :quitting(_) { ui.quit() }
}

fn footer(app: App, keys: Str) {
  color: tui.Color = if app.is_notice_a_failure { :red } else { :green }
  ui.column(padding: (1, 0), () => ui.text(app.notice, style: Style { color, bold: true }))
  ui.label(" {keys}", style: Style { dim: true })
}

fn title_bar(app: App, totals: Totals) {
  ui.row(style: Style { reverse: true, bold: true }, () => {
    ui.label(" Amendment for {app.taxpayer}", width: :fill)
    ui.label(" {totals.outcome()} ")
  })
}

fn form_and_reasons(edit app: App) {
  ui.with_size((columns, rows) => {
    if columns >= wide_screen {
      ui.row(height: :fill, () => {
        ui.column(width: :fixed(78), () => form.line_table(edit app))
        why_panel.show(app, :fill)
      })
    } else {
      form.line_table(edit app)
      why_panel.show(app, :at_most(max(rows - min_form_rows, 0)))
    }
  })
}

fn form_keys(edit app: App) {
  // A stray key on the form changes no entry. That takes a box or a question.
  claim app.amendment.revised == old app.amendment.revised

  if ui.is_pressed(:left) { app.previous_year() }
  if ui.is_pressed(:right) { app.next_year() }
  if ui.is_pressed(:tab) { app.next_schedule() }
  if ui.is_pressed(:char('n')) { app.next_change() }
  if ui.is_pressed(:enter) { app.start_correction("") }
  for key in "0123456789.+-$".chars {
    if ui.is_pressed(:char(key)) { app.start_correction("{key}") }
  }

  if ui.is_pressed(:char('r')) { app.ask_to_restore() }
  if ui.is_pressed(:char('R')) { app.ask_to_restore_all() }
  if ui.is_pressed(:char('p')) { app.toggle_careless() }
  if ui.is_pressed(:char('d')) { app.start_date_change() }
  if ui.is_pressed(:char('a')) { app.toggle_all_schedules() }
  if ui.is_pressed(:char('w')) { app.read_chain() }
  if ui.is_pressed(:char('s')) { app.read_statement() }
  if ui.is_pressed(:char('?')) { app.read_help(help) }
  if ui.is_pressed(:char('q')) { app.ask_or_quit(:q) }
}

fn reader_keys(edit app: App) {
  if ui.is_pressed(:escape) or ui.is_pressed(:char('q')) { app.back_to_form() }
}
