// amend CASE [--out FOLDER] [--date YYYY-MM-DD]
//
// Opens a taxpayer's filed returns in a form, where an officer corrects them.
import cli
import io
import screen_io { ScreenIo }
import system
import terminal
import time { Date }
import zone
import extra/term_ui as ui
import ./amendment { Amendment }
import ./app { App }
import ./archive
import ./case_file { Case, InvalidCase }
import ./dialogs
import ./view

// No file is ever replaced, changed or removed, so the filed figures are safe on disk too.
claim never uses files except [files.read, io.make_folders, io.save_new_private]

// An amendment keeps its filed figures, and no key can swap it for one that has others.
claim before Amendment.new(filed, _, _) {
  any case_file.parse(_) returned loaded { filed == loaded.filed }
}

claim before App.new(_, amended) {
  any case_file.parse(_) returned loaded { amended.filed == loaded.filed }
}

// Amends a tax return, and the years after it.
data Options {
  case: cli.File,  // the filed returns, as JSON
  out: cli.File?,  // where to save statements, in place of ./statements
  date: Date?,     // the statement's date, in place of today's
}

Options is cli.Cli {
  case as "CASE", out as "--out FOLDER", date as "--date YYYY-MM-DD"
}

// How long the program has to finish after a signal such as SIGTERM.
const time_to_stop = 5s

fn save(edit app: App, folder: Path) {
  // Corrections only count as saved once their statement's file has been written.
  claim before App.record_save(_, _) { io.save_new_private returned _ }

  file = archive.save_statement(folder, app.statement_text()) catch e {
    return app.report_failed_save("{e.unquoted()}")
  }

  app.record_save("{file.display()}")
}

// Draws the screen, and handles every key.
fn show(edit app: App, folder: Path) {
  // No action changes the filed figures. App's own claim covers its methods, but no free function.
  claim app.amendment.filed == old app.amendment.filed

  // Nothing is restored unless she has just answered yes to a question.
  claim before Amendment.restore(_, _) { last dialogs.ask(_, _) returned some(true) }
  claim before Amendment.restore_all(_) { last dialogs.ask(_, _) returned some(true) }

  view.show(edit app, (edit current) => save(edit current, folder))
}

// Takes over the terminal, runs the view until it ends, and then puts the terminal back.
fn run_on_screen(edit app: App, folder: Path) -> ui.Ending {
  (ending, received) = terminal.full_screen(time_to_stop, screen => with ScreenIo = screen.io() {
    ui.run(
      edit app,
      ui.Options { theme: view.theme },
      (edit draft, edit provider) => with ui.View = edit provider { show(edit draft, folder) },
    )
  })

  // If a signal stopped the program, it exits by that signal once main has returned.
  if received is some(signal) { Signals.exit_with_signal(signal) }
  ending
}

fn load(path: Path) -> Case {
  case_file.parse(io.read(path) catch e { fail InvalidCase { message: "{e}" } })
}

fn today() -> Date { zone.local(system.time_zone()).to_local(Clock.now()).date }

fn main() -> u8 {
  options = cli.read<Options>("amend") catch e { return cli.report(e) }
  loaded = load(options.case.path()) catch e {
    return io.report(1, "amend: can't load the case: {system.unquoted_line(e.message)}")
  }

  date = (options.date else today()) catch e {
    return io.report(1, "amend: can't tell today's date, so give --date: {e}")
  }

  var app = App(loaded.taxpayer, Amendment(loaded.filed, loaded.rates, date))
  folder: Path = if options.out is some(out) { out.path() } else { "statements" }
  ending = run_on_screen(edit app, folder) catch e {
    return io.report(1, "amend: can't use the terminal: {e}")
  }

  // 130 is how a shell reports Ctrl-C.
  if ending is :interrupted or app.exit is :quitting(:ctrl_c) { 130 } else { 0 }
}
