# Guided tax return amendment

A counter form for the terminal. A tax officer corrects an entry on a filed return, and the form opens any schedules that are now needed, recalculates that year and the later ones, and explains every line that changes. The result is an amendment statement with the filed figures, the revised figures and the chain of reasons for each difference. If the case has interest rates, it adds interest up to the statement's date, and a penalty for the entries that she marks careless. The worksheets are made up, in a New Zealand style.

## Running it

    stet build
    tmp/main cases/mere.json

Mere left a year's rent off her 2022 return. Press → once and ↓ three times, and type `18000` and Enter. The rental schedule opens at its expenses, so type `14000` and Enter. She owes nothing more for 2022, since a loss from 2021 covers it, but that leaves less of the loss for 2023, where she owes $700.00. Press `s` for the statement, and Enter to save it.

    tmp/main cases/mere-with-interest.json --date 2026-06-30

This is the same case with interest rates, where that rent costs $874.67. Go back to the rents and press `p` to mark them careless, and it's $1,014.67. The statement ends with the workings of the interest and the penalty.

In a case with rates, the form shows "(check this date)" while the date is before 31 March of the first year, or more than ten years after 31 March of the last. The date is still used, and the statement has no warning. A slip inside that range, such as 2029 for 2026, isn't caught.

The schedule of a credit that's 0.00, both as filed and as revised, is left off the form, though the statement still explains any of its lines that changed. The family credit schedule stays if some of that credit was received, since it has to be paid back. When that schedule is left off, in a year that has a family credit and a child on the revised return, the panel for Dependent children says to press `a` and enter any that was received.

| Key | What it does |
|-|-|
| ↑ ↓, ← →, Tab | Choose a line, a year or the next schedule |
| A digit or Enter | Correct an entry, with a reason if you like. `+50` adds to it, and `-50` takes from it |
| `r`, `R` | Restore this entry, or all of them. Both ask before they drop a correction |
| `p` | Mark a corrected entry careless, or unmark it, in a case with interest rates. The form shows it with a `!`, and says so if a new mark doesn't raise the total penalty of all the years |
| `n`, `w` | Go to the next change on the form, or read a line's whole chain of reasons |
| `a` | Show every schedule, as for an expense that had no income, or for family credit that was received when none was due |
| `d` | Change the date that the statement is as at. It starts as `--date YYYY-MM-DD`, or else today's local date |
| `s` | Read the statement. Enter saves it as a new file in statements/, or in `--out FOLDER`, that only you can read |
| `?` | List the keys |
| `q`, Ctrl-C | Quit. Both ask first if there are corrections and they, their marks or the date are unsaved, or if she has restored the corrections that she last saved. Ctrl-C works from any page or box |

At a question, `y` answers yes. Esc or any other character answers no, and does nothing else.

Type a reason before Enter, by pressing Tab in the entry's box. Once the box has closed, her words are taken as keys, and the questions don't stop all of them. A word with `ry` in it, such as "February", can still restore the entry, and one with `Ry`, such as "Ryan", restores them all. Digits, and letters such as `p`, still do what the table says.

Corrections aren't kept between runs. A saved statement can't be loaded, so to go on with one, type its corrections again.

A statement is private only where its folder can keep it so. On a disk that ignores modes, such as FAT or many SMB mounts, it's still saved, with that disk's permissions, and the form gives no warning. On a Mac, the save is refused if the folder's access list would let others in.

## Case files
Start from [cases/mere.json](cases/mere.json). It has a `taxpayer` and consecutive `years`, and may have an `opening_loss` and an `opening_rental_loss` that are brought into the first. Each year has:
- `year`, the four-digit year in which it ends.
- `rules`, as in [src/rules.stet](src/rules.stet). Leave out `family_credit` or `earner_credit` if the year has none. A rounding is `cents_down`, `nearest_cent`, `dollars_down` or `nearest_dollar`.
- `filed`, with figures under their names in [src/lines.stet](src/lines.stet). An entry that's left out is 0. `balance` is required, and it and any other calculated lines have to match the rules.

For interest and penalties, start from [cases/mere-with-interest.json](cases/mere-with-interest.json). Its `interest_rates` is a list of 1 to 100, each with `from`, `underpaid_percent` and `overpaid_percent`, whose dates strictly rise. Every year's `rules` then need `due` and `penalty_percent`, and without rates neither is allowed. `due` is after that year's 31 March, and not before the first rate's date.

## What's proved
These rules hold for every case and any series of corrections. The proofs don't rule out a crash or a hang.

Two things are only tested, for every rule. One is that each key, and each figure or date that she types, leads to the right action. The other is that the screen and the statement print the right figures, workings and "[n]" numbers. Any other gap is beside its rule.

| Proved | Only tested |
|-|-|
| A case that loads has the file's own taxpayer, years, rules, entries, opening losses and interest rates. Its years are consecutive, and its balances, other filed figures, due dates and penalties meet the conditions under "Case files". | Reading the file and its JSON, and that every good case is accepted |
| Every calculated line, filed or revised, equals what its formula gives for that year. | That each formula is right, and uses the right one of that year's rates and roundings. The rules on losses below are the exception |
| The form starts with the filed figures that were loaded, and no key changes them. A correction changes no other entry and no earlier year. | That the filed figures also stay the same between keys, and that the form gets and keeps the case's own interest rates and taxpayer |
| The program never removes a file. It writes only new, private files, and reports a save only after writing one. On some shared folders, though, two counters that save at the same instant could both take the same name. | What's in the file, and that the disk keeps it private |
| No letter or digit on the form changes a worksheet figure by itself, and `r` and `R` restore nothing until a question is answered yes. | Which keys answer yes or no, and that the question names the right entry |
| `q` and Ctrl-C quit without asking only if the worksheet figures are as they were at her last save, or as filed if she hasn't saved. | That the form remembers her last save, asking about an unsaved reason, mark or date, not asking needlessly, and that no other key quits |
| A carried loss, ordinary or ring-fenced, is used only once. What's been used plus what's still carried equals the opening loss plus the losses made, and what's carried is never negative. | What a loss does to the credits |
| A loss comes off income only once. Before rounding, taxable income is the year's income, less its allowed expenses and the losses brought in, plus the losses carried on. | The share of mortgage interest that's allowed |
| Whenever the entries are back at what was filed, every difference is exactly zero, and so are the interest and the penalties. | |
| The list of changes has just the lines that differ, in order and once each. Each calculated one has a reason, and its reasons are exactly its changed inputs that had an effect, as NOTES.md defines that. Following them always ends at a correction. | The order of a line's reasons |
| The chain that `w` shows has the line and just the changes that lead to it, in order and once each. There and in the statement, a step's reasons always come before it. | |
| The total to pay is the revised balances less the filed ones, plus each year's interest and penalty, and rightly says "more", "less" or "No change". The statement's table of balances has each year's figures and their sums, and no change in a loss that's left for later returns is missed. | The statement's table of interest and penalties |
| Interest counts each day after the due date once, up to and including the statement's date, at 1/365 of the rate then in force. The days are added up exactly, and rounded once by that year's tax rounding. | Finding today's date |
| A year's shortfall and penalty follow the rule in NOTES.md. There's a penalty only if the careless entries raised that year's balance, and a shortfall is never more than the year's rise. | |
| Only a corrected entry can be marked careless, and only in a case with rates. The mark survives a new figure, and goes when the entry is back as filed. Neither a mark nor the date changes a worksheet figure. | |
| The form lists a credit's schedule just when that credit isn't 0.00, as filed or as revised. The family credit's is also listed if some was received. A business, rental or loss schedule is listed just when it has a figure other than 0. Each is listed whole, and `a` lists them all. | Announcing a schedule, calling it new, and where Tab and `n` stop |
| Nothing that's left off the form counts toward the balance. A hidden figure other than 0 is never an entry, and isn't used by a listed line or carried to the next year. | |

## How the rest is tested
The formulas are compared with hand-worked returns, and with a separate plain model in src/model.tests, on generated rules and corrections. The model also has the penalties, and counts interest a day at a time, and the printed workings of both are checked against it. Generated cases are also written as files and loaded, drawn on the form, and printed as statements that are read back figure by figure. Each printed rule is read back into a formula, and each printed working is worked out again from its own numbers. Generated notices, reasons and statements are checked to be drawn whole at 80 by 24. Every ASCII key is tried on the form, each page and each box, to see that none quits without asking, and every printable one at each question, to see that only `y` answers yes. The hint about family credit, the notice of a mark that adds no penalty and the warning about a date are checked on generated cases. The keys, the dialogs and saving have examples, and the largest case, of 9,000 years, runs through the built program, both without rates and with 100 of them.

Overflow, indexes and the range of each entry are checked as the program runs.

## The source
| In src/ | What it has |
|-|-|
| money, rules, lines, sheet | Amounts and rounding, a year's rules, and the lines of its worksheets |
| formulas, returns, amendment | Each line's formula, the linked years, and the filed and revised pair |
| interest, charges | Interest over changing rates, and each year's interest, shortfall and penalty, with their totals |
| formula_proofs, return_proofs, loss_proofs, interest_proofs, charge_proofs | The proofs about those |
| reasons, wording | Why a line changed, and its rule and working in words |
| summary, statement | The figures at the top of the statement, and its text |
| app, typed | The form's state, and what the officer can do |
| view, form, why_panel, dialogs, reader | The screen and its keys |
| main, case_file, archive | Starting, loading and saving |
