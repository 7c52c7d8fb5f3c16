// What the tests in this folder share: pressing keys, and reading the screen that they lead to.
import extra/term_ui as ui
import ../amendment { Amendment }
import ../app { App }
import ../fixtures { at, sample, squeeze }
import ../lines { Line }
import ../view

// On a screen this tall, a schedule that isn't drawn isn't on the form.
pub const whole_form = (80, 66)

pub const restore_question = "Restore this entry?"
const restore_all_question = "Restore every entry?"
pub const quit_question = "Quit without saving?"

// An officer's form, on a screen that needs no terminal.
pub data Counter { app: App, session: ui.Session }

pub fn Counter.new(take amendment: Amendment = sample(), size: (Int, Int) = (80, 24)) -> Counter {
  Counter { app: App("Mere", amendment), session: ui.Session.new(size, view.theme) }
}

// Returns the text on the screen after these keys, with each run of spaces as one.
pub fn Counter.press(edit self, keys: Str) -> Text {
  @session.send_keys(keys)
  frame = @session.render((edit provider) => with ui.View = edit provider {
    view.show(edit @app, (edit current) => current.record_save("a file"))
  })

  frame.text().lines().map(line => squeeze(line)).join("\n")
}

// Goes to this line of a sample, and presses the keys there.
pub fn Counter.press_at(edit self, number: Int, line: Line, keys: Str) -> Text {
  @app.year = at(number, line).year
  @app.line = line
  @press(keys)
}

// Enters the README's rent, and leaves her on the rents.
pub fn Counter.enter_rent(edit self) -> Text {
  _ = @press_at(2022, :rents, "18000\r14000\r")
  @press_at(2022, :rents, "")
}

pub fn expect_title(screen: Str, outcome: Str) {
  expect screen.lines()[0] == "Amendment for Mere {outcome}"
}

pub fn has_question(screen: Str) -> Bool {
  [restore_question, restore_all_question, quit_question].any(question => screen.contains(question))
}

// A text may be wrapped anywhere, so spaces and line ends are ignored.
pub fn has_all_of(screen: Str, text: Str) -> Bool {
  squeeze(screen).replace(" ", "").contains(squeeze(text).replace(" ", ""))
}

// Returns the text inside the panel of reasons, whether it's beside the form or below it.
pub fn panel_of(screen: Str) -> Text {
  screen.lines().filter_map(row => row.split_text("│").get(1)).join(" ")
}

// Returns the title of the panel, or of the page that she's reading.
pub fn panel_title(screen: Str) -> Text {
  (_, some(rest)) = screen.cut_text("╭ ") else panic("there's no panel")
  rest.cut_text(" ─").0
}
