# Guided tax return amendment

This is a counter form for the terminal. A tax officer uses it to help someone who left income or an expense off an earlier return. She corrects an entry, and the form opens any schedules that are now needed, recalculates that year and the later ones, and explains every line that changes.

The result is an amendment statement, which has the filed figures, the revised figures and the chain of reasons for each difference. The worksheets are made up, in a New Zealand style.

## Amending a return
Build the program, and open a case, which is a file of one taxpayer's filed returns.

    stet build
    tmp/main cases/mere.json

Mere left a year's rent off her 2022 return. These keys amend it.

1. Press → once and ↓ three times, to reach Rents received in 2022.
2. Type `18000` and press Enter. The rental schedule opens, and the form moves to Rental expenses.
3. Type `14000` and press Enter. The title now says "$700.00 more to pay". Mere owes nothing more for 2022, since a loss from 2021 covers the rent, but that leaves less of the loss for 2023.
4. Press `s` to read the statement, and Enter to save it. The first one is saved as statements/amendment-1.txt.
5. Press Esc to go back to the form, and then `q` to quit.

### With interest and a penalty
If a case has interest rates, the program adds interest up to the statement's date, and a penalty for the entries that the officer marks careless. This is the same case with rates.

    tmp/main cases/mere-with-interest.json --date 2026-06-30

1. Follow steps 1 to 3 above. This time the title says "$874.67 more to pay".
2. Press ↑ ten times, to go back to Rents received, and `p` to mark it careless. The title says "$1,014.67 more to pay".
3. Follow steps 4 and 5 above. The statement ends with the workings of the interest and the penalty.

## Keys
| Key | What it does |
|-|-|
| ↑ ↓, ← →, Tab | Choose a line, a year or the next schedule. |
| A digit or Enter | Correct an entry, which is a line with a ▸. `+50` adds to it, and `-50` takes from it. To give a reason, press Tab in the entry's box and type it before Enter. |
| `r`, `R` | Restore this entry to what was filed, or all of them. Both ask before they drop a correction. |
| `p` | Mark a corrected entry careless, or unmark it, in a case with interest rates. The form shows it with a `!`, and says so if a new mark doesn't raise the total penalty of all the years. |
| `n`, `w` | Go to the next change on the form, or read a line's whole chain of reasons. |
| `a` | Show every schedule, as for an expense that had no income, or for family credit that was received when none was due. |
| `d` | Change the date that the statement is as at. It starts as `--date YYYY-MM-DD`, or else today's local date. |
| `s` | Read the statement. Enter saves it as a new file that only you can read, in statements/ or in `--out FOLDER`. |
| `?` | List the keys. |
| Esc | Close a box, or go back from a page. On a page, `q` goes back too. |
| `q`, Ctrl-C | Quit. Both ask first if corrections are unsaved, or the last saved statement is out of date, as rule 8 in [NOTES.md](NOTES.md) defines that. Ctrl-C works from any page or box. |

At a question, `y` answers yes. Esc or any other character answers no, and does nothing else.

## Case files
Start from [cases/mere.json](cases/mere.json). It has a `taxpayer` and consecutive `years`, and may have an `opening_loss` and an `opening_rental_loss` that are brought into the first. Each year has three parts.
- `year` is the four-digit year in which it ends.
- `rules` are as in [src/rules.stet](src/rules.stet). Leave out `family_credit` or `earner_credit` if the year has none. A rounding is `cents_down`, `nearest_cent`, `dollars_down` or `nearest_dollar`.
- `filed` has figures under their names in [src/lines.stet](src/lines.stet). An entry that's left out is 0. `balance` is required. The case is refused unless that and any other calculated lines match the rules, since restoring the entries could otherwise never bring the differences back to zero.

For interest and penalties, start from [cases/mere-with-interest.json](cases/mere-with-interest.json). Its `interest_rates` is a list of 1 to 100, each with `from`, `underpaid_percent` and `overpaid_percent`, whose dates strictly rise. Every year's `rules` then need `due` and `penalty_percent`, and without rates neither is allowed. `due` is after that year's 31 March, and not before the first rate's date.

## Limits
### The worksheets
- The worksheets are simplified. They have no levies, no partner's income and no time limit on amending.
- An entry is from 0 to 99,999,999.99, or 0 to 99 children.
- The schedule of a credit that's 0.00, both as filed and as revised, is left off the form, though the statement still explains any of its lines that changed.
- The family credit schedule stays if some of that credit was received, since it has to be paid back. But if none was due and none was filed, its entry is hidden. In a year that has a family credit and a child on the revised return, the panel for Dependent children then says to press `a` and enter any that was received.

### Typing
- Once an entry's box has closed, the words of a reason are taken as keys, and the questions don't stop all of them. A word with `ry` in it, such as "February", can still restore the entry, and one with `Ry`, such as "Ryan", restores them all. Digits, and letters such as `p`, still do what the table of keys says.
- A mistyped date is questioned only if it's far out. In a case with rates, the form shows "(check this date)" while the date is before 31 March of the first year, or more than ten years after 31 March of the last. The date is still used, and the statement has no warning. A slip inside that range, such as 2029 for 2026, isn't caught.
- An Enter that arrives as a line feed is ignored, and tmux 3.3a sends its keypad Enter that way. The box stays open with its figure, and the main Enter works.

### The screen and the page
- The screen is laid out for 80 by 24 or more. On a smaller one, some text is cut short.
- A careless correction near $100 million can make its row of "What was corrected" 78 columns wide, which is one more than the statement's page. A filed figure that's as large makes it wider still. No figure is lost.
- With totals of about a hundred billion dollars, the table of interest and penalties is wider than the page, and the screen wraps it. The statement's tables never cut a figure short.

### Saving
- Corrections aren't kept between runs, and a signal, such as from closing the terminal, ends the program without asking.
- A saved statement never changes, even if the entries are later restored. It can't be loaded either, so to go on with one, type its corrections again.
- A statement is private only where its folder can keep it so. On a disk that ignores modes, such as FAT or many SMB mounts, it's still saved, with that disk's permissions, and the form gives no warning. On a Mac, the save is refused if the folder's access list would let others in.
- On some shared folders, two counters that save at the same instant could both take the same name.

## What's proved, and what's only tested
`stet prove --thorough` proves the rules in the lists below, for every case and any series of corrections. The proofs don't rule out a crash or a hang. Overflow, indexes and the range of each entry are checked as the program runs.

Two things are only tested, for every rule. One is that each key, and each figure or date that the officer types, leads to the right action. The other is that the screen and the statement print the right figures, workings and "[n]" numbers. Any other gap is named below its list.

### What was filed is safe
- A case that loads has the file's own taxpayer, years, rules, entries, opening losses and interest rates. Its years are consecutive, and its balances, other filed figures, due dates and penalties meet the conditions under "Case files".
- The form starts with the filed figures that were loaded, and no key changes them.
- The program never removes a file. It writes only new, private files, and reports a save only after writing one.

**Only tested.** Tests check that the file and its JSON are read rightly, and that every good case is accepted. They check that the filed figures also stay the same between keys, and that the form gets and keeps the case's own interest rates and taxpayer. They also check what's in a saved file, and that the disk keeps it private. The limits under "Saving" still apply.

### Each year's figures follow from its entries
- Every calculated line, filed or revised, equals what its formula gives for that year.
- A correction changes no other entry and no earlier year.
- A carried loss, ordinary or ring-fenced, is used only once. What's been used plus what's still carried equals the opening loss plus the losses made, and what's carried is never negative.
- A loss comes off income only once. Before rounding, taxable income is the year's income, less its allowed expenses and the losses brought in, plus the losses carried on.
- Whenever the entries are back at what was filed, every difference is exactly zero, and so are the interest and the penalties.

**Only tested.** Apart from those two rules on losses, only tests check that each formula is right, and uses the right one of that year's rates and roundings. That includes what a loss does to the credits, and the share of mortgage interest that's allowed.

### She asks for the right amount
- The total to pay is the revised balances less the filed ones, plus each year's interest and penalty, and rightly says "more", "less" or "No change".
- The statement's table of balances has each year's figures and their sums, and no change in a loss that's left for later returns is missed.
- Interest counts each day after the due date once, up to and including the statement's date, at 1/365 of the rate then in force. The days are added up exactly, and rounded once by that year's tax rounding.
- A year's shortfall and penalty are as NOTES.md defines them. There's a penalty only if the careless entries raised that year's balance, and a shortfall is never more than the year's rise.
- Only a corrected entry can be marked careless, and only in a case with rates. The mark survives a new figure, and goes when the entry is back as filed. Neither a mark nor the date changes a worksheet figure.

**Only tested.** Tests check the statement's table of interest and penalties, and how today's date is found.

### She can explain every change
- The list of changes has just the lines that differ, in order and once each.
- Each calculated line that changed has a reason, and its reasons are exactly its changed inputs that had an effect, as NOTES.md defines that. Following them always ends at a correction.
- The chain that `w` shows has the line and just the changes that lead to it, in order and once each. There and in the statement, a step's reasons always come before it.

**Only tested.** Tests check the order of a line's reasons.

### She sees every figure that counts
- The form lists a credit's schedule just when that credit isn't 0.00, as filed or as revised. The family credit's is also listed if some was received.
- A business, rental or loss schedule is listed just when it has a figure other than 0. Each schedule is listed whole, and `a` lists them all.
- Nothing that's left off the form counts toward the balance. A hidden figure other than 0 is never an entry, and isn't used by a listed line or carried to the next year.

**Only tested.** Tests check when a schedule is announced or called new, and where Tab and `n` stop.

### One stray key doesn't lose her figures
- No letter or digit on the form changes a worksheet figure by itself, and `r` and `R` restore nothing until a question is answered yes.
- `q` and Ctrl-C quit without asking only if the worksheet figures are as they were at her last save, or as filed if she hasn't saved.

**Only tested.** Tests check which keys answer yes or no, and that the question names the right entry. They check that the form remembers her last save, that it asks about an unsaved reason, mark or date, that it doesn't ask needlessly, and that no other key quits.

## How it's tested
`stet test --thorough --scripts` runs all the tests.
- The formulas are compared with hand-worked returns, and with a separate plain model, on generated rules and corrections. The model also has the penalties, and counts interest a day at a time, and the printed workings of both are checked against it.
- Generated cases are written as files and loaded, drawn on the form, and printed as statements that are read back figure by figure. Each printed rule is read back into a formula, and each printed working is worked out again from its own numbers.
- Generated notices, reasons and statements are checked to be drawn whole at 80 by 24. The hint about family credit, the notice of a mark that adds no penalty and the warning about a date are checked on generated cases too.
- Every ASCII key is tried on the form, each page and each box, to see that none quits without asking. Every printable one is tried at each question, to see that only `y` answers yes.
- The keys, the dialogs and saving have examples. The largest case, of 9,000 years, runs through the built program, both without rates and with 100 of them.

## The source
| In src/ | What it has |
|-|-|
| money, rules, lines, sheet | Amounts and rounding, a year's rules, and the lines of its worksheets |
| formulas, returns, amendment | Each line's formula, the linked years, and the filed and revised pair |
| interest, charges | Interest over changing rates, and each year's interest, shortfall and penalty, with their totals |
| formula_proofs, return_proofs, loss_proofs, interest_proofs, charge_proofs | The proofs about those |
| reasons, wording | Why a line changed, and its name, figures, rule and working in words |
| summary | The figures at the top of the statement |
| statement, statement_top, statement_steps, statement_charges | The statement's text |
| app, questions, typed | The form's state and what the officer can do, asking before she restores or quits, and reading a figure that she types |
| view, form, why_panel, dialogs, reader | The screen and its keys |
| main, case_file, archive | Starting, loading and saving |

A module's own tests are beside it, in a .tests file of the same name. These are the other files of tests.

| Where | What it has |
|-|-|
| src/screen_tests/ | The tests that press keys and read the screen, with a file for each subject, and their helpers in counter.tests |
| src/fixtures.tests, src/keyboard.tests | The samples, and the names of the keys that tests press |
| src/generated.tests, src/model.tests | The generated cases, and the plain model that works out their answers |
| test/ | The scripts that run the built program |
