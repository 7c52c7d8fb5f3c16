// The state of the form, and what the officer can do to it. It knows nothing about the screen.
import ./amendment { Amendment }
import ./lines { Line }
import ./returns { Place }

pub data App {
  taxpayer: Text,
  amendment: Amendment,
  year: Size = 0,

  // The line that she last chose. It's kept as she moves through years that don't show it.
  line: Line = :salary,
  shows_all_schedules: Bool = false,
}

pub fn App.visible_lines(self) -> List<Line> {
  Line.all.filter(line => @shows_all_schedules or @amendment.needs(@year, line.schedule))
}

// Returns the chosen line, or the next one that's on the form.
pub fn App.cursor(self) -> Place {
  visible = @visible_lines()
  line = visible.first_where(line => Int(line) >= Int(@line))
    else panic("the assessment comes last, and is always shown")
  Place { year: @year, line }
}

pub fn App.previous_year(edit self) {
  if @year > 0 { @year -= 1 }
}

pub fn App.next_year(edit self) {
  if @year + 1 < @amendment.year_count() { @year += 1 }
}

// Moves to the top of the next schedule, or from the last one to the first.
pub fn App.next_schedule(edit self) {
  current = Int(@cursor().line.schedule)
  visible = @visible_lines()
  @line = visible.first_where(line => Int(line.schedule) > current) else visible[0]
}
