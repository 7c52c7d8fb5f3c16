// Shows a long text, such as the statement, in place of the form.
import extra/term_ui as ui
import extra/tui { Style }
import ./app { Page }

pub fn show(page: Page) {
  ui.panel(page.title, height: :fill, () => {
    ui.scroll_list("page", page.lines.size, index => {
      line = page.lines[index]
      ui.text(line, style: if line.starts_with("[") { Style { color: :yellow } } else { Style {} })
    })
  })
}
