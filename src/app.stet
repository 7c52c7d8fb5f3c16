// The state of the form, and what the officer can do to it. It knows nothing about the screen.
part questions

import time { Date }
import ./amendment { Amendment }
import ./charges
import ./formulas { formula_for }
import ./lines { Line, Schedule }
import ./reasons
import ./returns { Place, Returns }
import ./statement
import ./typed
import ./wording

// With more years than this, a notice could push the form off the screen.
const max_years_named = 5

// A correction that's still being typed.
pub data Draft { place: Place, figure: Text, note: Text, problem: Text = "" }

pub data DateDraft { text: Text = "", problem: Text = "" }

// The lines are shared, since the state is copied for each key.
pub data Page { title: Text, lines: Frozen<List<Text>> }

fn Page.new(title: Str, text: Str) -> Page {
  Page { title, lines: Frozen.of(text.trim().lines().map(line => Text(line))) }
}

pub type Mode =
  | browsing
  | correcting(Draft)
  | changing_date(DateDraft)
  | reading(Page)
  | reading_statement(Page)
  | confirming_restore(Place)
  | confirming_restore_all

pub type App {
  pub readonly taxpayer: Text,
  pub readonly amendment: Amendment,
  pub year: Size = 0,

  // The line that she last chose. It's kept as she moves through years that don't show it.
  pub line: Line = :salary,

  pub readonly shows_all_schedules: Bool = false,
  pub readonly mode: Mode = :browsing,
  pub readonly exit: Exit = :staying,

  // What her last action did.
  pub readonly notice: Text = "",
  pub readonly is_notice_a_failure: Bool = false,

  // What the last statement that was saved describes.
  saved: Frozen<Amendment>? = none,
}
  // Nothing that she does changes the filed figures.
  claim every method { @amendment.filed == old @amendment.filed }

pub fn App.new(take taxpayer: Text, take amendment: Amendment) -> App {
  claim result.amendment == old amendment

  App { taxpayer, amendment }
}

pub fn App.visible_lines(self) -> List<Line> {
  require @year < @amendment.year_count()

  // No figure counts from a line that she can't see. One that's hidden wasn't entered, and isn't
  // used by a line that's shown or by the next year.
  claim every line: Line {
    if @amendment.has_figure(@year, line) and not result.has(line) {
      not line.is_entry() and every user: Line {
        formula = formula_for(user, @amendment.filed.years[@year].rules)
        formula != :brought_forward(line) and not (formula.reads(line) and result.has(user))
      }
    }
  } by {
    formulas.credit_workings_stay_inside(@amendment.filed.years[@year].rules)
  }

  // A schedule is shown whole, and only if the returns call for it or she asked for it.
  claim every line: Line {
    result.has(line) == (@amendment.calls_for(@year, line.schedule) or @shows_all_schedules)
  }

  prove every line: Line { Line.all[Int(line)] == line and Line.all.has(line) }

  Line.all.filter(line => @shows(Place { year: @year, line }))
}

fn App.shows(self, place: Place) -> Bool {
  @shows_all_schedules or @amendment.needs(place.year, place.line.schedule)
}

pub fn App.toggle_all_schedules(edit self) { @shows_all_schedules = not @shows_all_schedules }

// Someone with a child may have received family credit, though none is due and its entry is hidden.
pub fn App.could_miss_family_credit(self) -> Bool {
  year = @amendment.revised.years[@year]
  year.sheet.get(:children) > 0
    and year.rules.family_credit is not none
    and not @shows(Place { year: @year, line: :family_received })
}

// Returns the chosen line, or the next one that's on the form.
pub fn App.cursor(self) -> Place {
  visible = @visible_lines()
  line = visible.first_where(line => Int(line) >= Int(@line))
    else panic("the assessment comes last, and is always shown")
  Place { year: @year, line }
}

pub fn App.previous_year(edit self) {
  if @year > 0 { @year -= 1 }
}

pub fn App.next_year(edit self) {
  if @year + 1 < @amendment.year_count() { @year += 1 }
}

// Moves to the top of the next schedule, or from the last one to the first.
pub fn App.next_schedule(edit self) {
  current = Int(@cursor().line.schedule)
  visible = @visible_lines()
  @line = visible.first_where(line => Int(line.schedule) > current) else visible[0]
}

// Moves to the next change that's on the form, in any year, or from the last one to the first.
pub fn App.next_change(edit self) {
  cursor = @cursor()
  changes = @amendment.changes()
  next = changes.first_where(place => cursor.is_before(place) and @shows(place))
    else changes.first_where(place => @shows(place))
  if next is some(place) { @go_to(place) } else { @notice = "Nothing has changed." }
}

fn App.go_to(edit self, place: Place) {
  @year = place.year
  @line = place.line
}

// Leaves a page, or closes a box and drops what she typed in it.
pub fn App.back_to_form(edit self) { @mode = :browsing }

// Returns the entry under the cursor, or tells her that it isn't one.
fn App.entry_at_cursor(edit self) -> Place? {
  place = @cursor()
  if place.line.is_entry() {
    @go_to(place)
    return place
  }

  @notice = "{place.line.title} is calculated. Correct a line that's marked ▸."
  none
}

pub fn App.start_correction(edit self, first_keys: Str) {
  place = @entry_at_cursor() else return
  @mode = :correcting(Draft { place, figure: first_keys, note: @amendment.note(place) })
}

pub fn App.update_correction(edit self, take draft: Draft) { @mode = :correcting(draft) }

// A figure that's refused stays in its box, to be mended.
pub fn App.apply_correction(edit self, draft: Draft) {
  place = draft.place
  figure = typed.read_figure(draft.figure, place.line, @amendment.revised.get(place)) catch e {
    @mode = :correcting(Draft { ..draft, problem: e.message })
    return
  }

  before = @amendment
  @amendment.correct(place, figure, draft.note.trim())
  @mode = :browsing
  @notice = "{place.line.title} is now {place.line.format(figure)}."
  @announce_opened_schedules(before)
  @go_to_opened_schedule(before)
}

pub fn App.toggle_careless(edit self) {
  claim @amendment.revised == old @amendment.revised

  place = @cursor()
  title = place.line.title
  penalty_before = charges.totals(@amendment).penalty
  @amendment.toggle_careless(place) catch refusal {
    @notice = match refusal {
      :no_rates => "This case has no interest rates, so nothing can be marked careless."
      :calculated => "{title} is calculated, so it can't be marked careless."
      :as_filed => "{title} is as it was filed, so it can't be marked careless."
    }

    return
  }

  @notice = if not @amendment.careless.has(place) {
    "{title} is no longer marked careless."
  } else if charges.totals(@amendment).penalty > penalty_before {
    "{title} is now marked careless."
  } else {
    "{title} is now marked careless, but that adds no penalty."
  }
}

pub fn App.start_date_change(edit self) { @mode = :changing_date(DateDraft {}) }

pub fn App.update_date_change(edit self, take draft: DateDraft) { @mode = :changing_date(draft) }

// A date that's refused stays in its box, to be mended. A blank keeps the one that it has.
pub fn App.apply_date_change(edit self, draft: DateDraft) {
  claim @amendment.revised == old @amendment.revised

  text = draft.text.trim()
  if not text.is_empty() {
    date = Date.parse(text) else {
      @mode = :changing_date(DateDraft { ..draft, problem: "Type a real date, as YYYY-MM-DD." })
      return
    }

    @amendment.set_date(date)
  }

  @mode = :browsing
  @notice = "The statement is as at {@amendment.date}."
}

pub fn App.read_chain(edit self) {
  place = @cursor()
  if not @amendment.has_changed(place) {
    @notice = "{place.line.title} hasn't changed."
    return
  }

  steps = statement.steps(@amendment, reasons.chain(@amendment, place))
  @mode = :reading(Page("Why it changed: {wording.name(@amendment, place)}", steps))
}

pub fn App.read_help(edit self, help: Str) { @mode = :reading(Page("Keys", help)) }

pub fn App.statement_text(self) -> Text { statement.write(@taxpayer, @amendment) }

pub fn App.read_statement(edit self) {
  @mode = :reading_statement(Page("Statement", @statement_text()))
}

pub fn App.record_save(edit self, file_name: Str) {
  @saved = Frozen.of(@amendment)
  @notice = "Saved as {file_name}"
}

pub fn App.report_failed_save(edit self, reason: Str) {
  @notice = "Not saved: {reason}"
  @is_notice_a_failure = true
}

pub fn App.clear_notice(edit self) {
  @notice.clear()
  @is_notice_a_failure = false
}

// Names the schedules that have just opened, in any year.
fn App.announce_opened_schedules(edit self, before: Amendment) {
  var opened = List<Text>()
  for schedule in Schedule.all {
    var numbers = List<Int>()
    for year in 0..@amendment.year_count() {
      if @amendment.has_opened(year, schedule, before) {
        numbers.push(@amendment.year_number(year))
      }
    }

    if numbers.is_empty() { continue }
    opened.push("{schedule.title} {years_text(numbers)}")
  }

  if not opened.is_empty() { @notice = "Opened: {opened.join("; ")}" }
}

fn years_text(numbers: [Int]) -> Text {
  if numbers.size > max_years_named {
    return "in {numbers.size.with_commas()} years from {numbers[0]}"
  }

  numbers.map(number => "{number}").join(", ")
}

// Moves to this year's first entry in a schedule that has just opened.
fn App.go_to_opened_schedule(edit self, before: Amendment) {
  // If she has just typed in the schedule that opened, she's already there.
  if @amendment.has_opened(@year, @line.schedule, before) { return }
  entry = Line.all.first_where(line => {
    line.is_entry() and @amendment.has_opened(@year, line.schedule, before)
  })

  if entry is some(line) { @line = line }
}
