# Reviews

## 2027-01-08, at dc52f41
**No bug found.**

### What was tried
All of it was on the built program, through a terminal.
- **Figures.** 600 random cases, with their own rules, roundings, losses and rates, and up to ten corrections each, with restores, marks and a date. Every changed line and total in the saved statements matched a separate model in exact fractions. The 9,000-year case took about half a second at most for a step.
- **Keys.** README.md's example, the ticket's second case, twenty odd figures, pasting, long and Japanese reasons, the mouse, resizing, Ctrl-Z and `fg`, Ctrl-C over the statement and over `R`, and restoring and then redoing a saved correction.
- **Cases.** Files that were empty, cut short, doubled, linked, or replaced while open, and ones with repeated or misspelt keys, extreme numbers, or control characters in the name. Ten settings of the time zone.
- **Saving.** Linked, dangling and deleted folders, names already taken by a link or a folder, and a write that fails partway, which left no file and still counted as unsaved. Three counters saving into one folder at once kept all 180 statements.

Disks that ignore modes, and network folders, weren't tried, since there were none. README.md warns of both.

One blemish: a careless correction near $100 million can make its row of "What was corrected" 78 columns wide, one more than the page. No figure is lost.

### For the owner to decide
Each of these is as README.md or NOTES.md describes, but could hurt someone.
1. **Should the form ask about family credit received when a child is added and no credit is due?** In cases/mere.json, set 2023's salary to 30000 and its children to 1. It's $7,865.00 more to pay, and nothing mentions family credit. If $3,000 was received and never filed, it should be $10,865.00, but the officer finds that entry only by pressing `a`.
2. **Should an unlikely date be questioned?** In cases/mere-with-interest.json, README.md's rent costs $874.67 as at 2026-06-30. The slip 2062-06-30 makes it $3,368.66. The slip 0226-06-30, which is before any year of the case, makes it $700.00, with no interest. The form shows the date, but gives no warning.
3. **Should quitting warn that the last saved statement is out of date?** Add 1000 to 2021's salary in cases/mere.json, save, go back, and press `r` and `q`. It quits without asking. The form said "No change to pay", but the only statement says "$175.00 more to pay".
4. **Should corrections survive a closed terminal?** After a hang-up signal, the unsaved ones are gone. Even saved ones have to be typed again to go on with them, since a statement can't be loaded.

## 2027-01-08, at 6a9bcb3
**No bug found.** The code is the same as above, so this review looked where that one didn't.

### What was tried
All of it was on the built program, through a terminal.
- **The screen after each action.** About 40,000 random actions in 200 sessions, on both samples and on cases with random entries, from 80 by 24 to 200 by 60. The totals, year tabs, rows, cursor and notice matched a separate model each time. That covers which schedules open, are announced and are NEW, where she's led, where Tab and `n` stop, and asking before she quits.
- **What one box or page leaves for the next.** Focus, undo and scrolling, keys sent in one burst, keys under the quit question, the mouse under a box, saving twice, and changing only a reason after a save. Paging through a statement showed every line of its file.
- **Text.** Reasons that look like a statement's steps, or have line breaks, joiners, direction marks or bad UTF-8. Figures pasted as two cells or rows, and ten odd dates. Cases with a byte-order mark, CR LF or UTF-16, a third decimal place, or a key repeated by an escape.
- **Terminals and paths.** Sizes from 0 by 0 to 500 by 200, tmux, a dumb terminal, redirected input and output, a case from a pipe, and `--out` as the case file itself, a device or a path 400 folders deep.
- **Size.** A 9,000-year case with 100 rates, where one correction changes every year's balance. No step took over a second, even saving its 44 MB statement, and it used about 220 MB.

One blemish: an Enter that arrives as a line feed is ignored, and tmux 3.3a sends its keypad Enter (`send-keys KPEnter`) that way. The box stays open with its figure, and the main Enter works.

### For the owner to decide
Questions 1 to 4 are still open. These two are also as README.md or NOTES.md describes, but could hurt someone.

5. **Should `r` ask first, or be possible to undo?** Enter after a figure closes its box, so a reason that's typed next is taken as commands. In cases/mere-with-interest.json as at 2026-06-30, type `5000` and Enter on 2023's salary, and it's $1,475.69 more to pay. Now type `from a job`. Its `r` drops the correction, and its `o` clears the notice that said so. The title says "No change to pay", and `q` quits without asking. Among several corrections, the loss would be easy to miss.
6. **Should `p` say when a mark brings no penalty?** After README.md's rent, the cursor is on Rental expenses, where the form led her. `p` there says "Rental expenses is now marked careless", but it's still $874.67 more to pay, where marking the rents makes it $1,014.67. The only sign is that "Penalty 0.00" doesn't change.
