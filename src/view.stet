// What the screen shows, and what each key does.
import extra/term_ui as ui
import ./app { App }
import ./lines { Line }

pub fn show(edit app: App) {
  app.selected = ui.list("lines", Line.all.size, app.selected, row => ui.label(Line.all[row].title))
  if ui.is_pressed(:char('q'), help: "quit") { ui.quit() }
  ui.key_help()
}
