Correcting
  0-9 or enter   Type the right figure for a line that's marked ▸
  + or -         Add to the figure, or take from it
  r              Restore this entry to what was filed
  R              Restore every entry
  p              Mark this correction careless (!), or unmark it

Moving
  ↑ ↓            Choose a line
  ← →            Choose a year. A star marks one whose lines have changed,
                 though its balance hasn't
  tab            Go to the next schedule
  n              Go to the next line that has changed
  a              Show or hide the schedules that aren't needed

Explaining
  w              Read why this line changed, from the correction onward
  d              Change the date that the statement is as at
  s              Read the amendment statement, and then enter to save it

  q or ctrl-c    Quit
