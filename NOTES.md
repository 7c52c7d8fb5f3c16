# Notes

## Open questions about the spec
None.

## Rules that must always hold
1. Each year is calculated under its own rules and rounding.
2. The filed figures are never overwritten, on the form or on disk.
3. A carried loss is used only once, and none of it goes missing.
4. Dates and careless marks change no worksheet figure, and restoring the original entries brings every difference, the interest and the penalties back to exactly zero.
5. A correction never changes an earlier year.
6. Every calculated line that changes has at least one reason, every reason given had an effect, and following them always ends at a correction.
7. No figure counts from a schedule that the officer can't see, so a schedule is on the form while the filed or the revised return needs it.
   - A return needs the business, rental or loss schedule when any of its figures isn't 0.
   - It needs a credit's schedule just when that credit isn't 0, or for the family credit, when some was received. The workings of a credit that comes to nothing don't count, since nothing outside their schedule uses them.
   - Leaving a schedule off changes no figure, total or reason, and the statement still explains every line that changed.
   - A schedule that isn't needed is never announced, and she isn't led to it. Tab and `n` pass over it, unless `a` is showing it, with its figures, as "not needed".
   - A schedule is new if only the revised return needs it, even if the filed one had workings there.
8. No single key quits while her work differs from the last statement that she saved in this run. `q` on the form and Ctrl-C anywhere first ask "Quit without saving?".
   - While there are corrections, they ask if she has saved no statement, or if the corrections, their reasons, their marks or the date differ from the last one.
   - With no corrections, they ask just when the last statement had some, and say that it's out of date.
   - A half-typed figure or date alone doesn't count. A no returns her to where she was, with anything half-typed, and `y` or Ctrl-C quits.
9. The total is exactly the changes in balance plus the interest and penalties, and each overdue day counts once, at one rate.
10. A year has a penalty only if the careless entries raised its balance, and its shortfall never exceeds its rise.
11. `r` and `R` drop a correction only when `y` is the first character typed at their question.

## Other rules
### The worksheets
- A line's reasons are those of its changed inputs that had an effect, in the order of its formula. An input had no effect if switching it alone, between its filed and revised figures, leaves the line's rounded figure the same both times: with the line's other inputs as filed, and with them as revised. That goes by the year's own rules. So inputs that matter only together are both given.
- A loss is used as early as it can be. It comes off net income, and then the rest is rounded.
- A ring-fenced rental loss is only ever used against rental profit, even in a later year that has no ring fence.
- Tax is rounded once, after the bands are added up. A half rounds up. For a shrinking credit, it's the reduction that's rounded.
- The family and earner credits go by net income, which is after a carried rental loss but before an ordinary one. So a carried rental loss raises the credits in the year that it's used, since it didn't in the year that it was made.
- The family and donation credits can be refunded. The earner credit is capped at the tax, and isn't given with a family credit.
- Donations count only up to the taxable income.

### Dates, interest and penalties
- A statement's date is a real one, written YYYY-MM-DD, and may be before a due date or in the future. Enter in an empty date box keeps the date. Without `--date`, a time zone that the machine doesn't know is refused, and not taken as UTC.
- An interest rate is in force from its date until the day before the next one's. Like every percent in a case, a rate or a penalty is from 0 to 100, with up to two decimal places.
- Each year's change in balance bears simple interest, at the underpaid rate for a rise and the overpaid rate for a fall. Years aren't netted first, and a day is 1/365 of a leap year too. It's the size of the interest that's rounded, and it then takes the change's sign.
- A year's shortfall is its revised balance, less the greater of its filed balance and its balance with just the marked entries restored, and at least 0. So a careless entry can cause one in a later year. The penalty is that year's percent of it, by its tax rounding. It bears no interest, and doesn't depend on the date.

### The form and its files
- A figure with a third decimal place or a misplaced comma, as in 12,50 or 0,500, is refused, and never rounded.
- The reason for a correction survives a new figure, and is dropped when its entry is back at the filed one.
- With rates, the form shows the date, the total interest and the total penalty, and puts a ! on the tab of a year that has a marked entry. Without rates, the date is shown only on the statement and in its box.
- The panel names three of the corrections that lead to a line, and counts the others. A notice names up to five years for a schedule, and otherwise counts them.
- At a question, Alt with a character answers no, since a terminal sends the same for Esc and then that character. Enter, the arrows, a paste and other keys that aren't characters leave it open. `r` on an entry that's as filed only says so, and doesn't ask.
- A new statement's file has mode 600 from the moment it exists, unless her umask denies even her. Folders and earlier statements keep their permissions.
- The exit code is 0 after `q`, or `q` and then `y`. It's 130 if Ctrl-C quit at once, opened the question or answered it, 1 if the case, the terminal or the time zone can't be used, and 2 for a wrong command line.
