// Restoring and quitting, which can lose her work: when she's asked first, and what her answer
// does.
part of app

pub type QuitKey = q | ctrl_c

// Why she's asked before she quits.
pub type QuitWarning = unsaved_corrections | outdated_statement

// This isn't a Mode, since the question opens over any of those and leaves it as it is.
pub type Exit = staying | asking(QuitKey, QuitWarning) | quitting(QuitKey)

pub fn App.ask_to_restore(edit self) {
  place = @entry_at_cursor() else return
  if @amendment.has_changed(place) {
    @mode = :confirming_restore(place)
  } else {
    @notice = as_filed_notice(place.line)
  }
}

pub fn App.answer_restore(edit self, place: Place, is_yes: Bool) {
  @mode = :browsing
  if not is_yes { return }

  before = @amendment
  @amendment.restore(place)
  @notice = as_filed_notice(place.line)
  @announce_opened_schedules(before)
  @go_to_opened_schedule(before)
}

fn as_filed_notice(line: Line) -> Text { "{line.title} is as it was filed." }

pub fn App.ask_to_restore_all(edit self) { @mode = :confirming_restore_all }

pub fn App.answer_restore_all(edit self, is_yes: Bool) {
  @mode = :browsing
  if not is_yes { return }

  @amendment.restore_all()
  @notice = "Every entry is as it was filed."
}

// If she's already being asked, this quits, which is how Ctrl-C answers yes.
pub fn App.ask_or_quit(edit self, key: QuitKey) {
  // One key never leaves other figures on record than those on the form.
  claim if old @exit is :staying and @exit is :quitting(_) {
    @figures_on_record() == @amendment.revised
  }

  @exit = if @exit is :staying and @quit_warning() is some(warning) {
    :asking(key, warning)
  } else {
    :quitting(key)
  }
}

pub fn App.answer_quit(edit self, key: QuitKey, is_yes: Bool) {
  @exit = if is_yes { :quitting(key) } else { :staying }
}

// The figures that stand if she quits now.
spec fn App.figures_on_record(self) -> Returns {
  if @saved is some(saved) { saved.revised } else { @amendment.filed }
}

// Returns none if she can quit without being asked.
fn App.quit_warning(self) -> QuitWarning? {
  if @amendment.has_corrections() {
    // The last statement has to have the same figures, reasons, marks and date.
    is_saved = @saved is some(saved) and saved.value == @amendment
    if is_saved { none } else { :unsaved_corrections }
  } else {
    // Nothing is owed at any date, so a statement is wrong only if it has corrected figures.
    is_outdated = @saved is some(saved) and saved.revised != @amendment.revised
    if is_outdated { :outdated_statement } else { none }
  }
}
