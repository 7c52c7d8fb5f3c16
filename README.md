# Guided tax return amendment

A counter form for the terminal. A tax officer corrects an entry on a filed return, and the form opens any schedules that are now needed, recalculates that year and the later ones, and explains every line that changes. The result is an amendment statement with the filed figures, the revised figures and the chain of reasons for each difference. If the case has interest rates, it adds interest up to the statement's date, and a penalty for the entries that she marks careless. The worksheets are made up, in a New Zealand style.

## Running it

    stet build
    tmp/main cases/mere.json

Mere left a year's rent off her 2022 return. Press → once and ↓ three times, and type `18000` and Enter. The rental schedule opens at its expenses, so type `14000` and Enter. She owes nothing more for 2022, since a loss from 2021 covers it, but that leaves less of the loss for 2023, where she owes $700.00. Press `s` for the statement, and Enter to save it.

    tmp/main cases/mere-with-interest.json --date 2026-06-30

This is the same case with interest rates, where that rent costs $874.67. Go back to the rents and press `p` to mark them careless, and it's $1,014.67. The statement ends with the workings of the interest and the penalty.

The schedule of a credit that's 0.00, both as filed and as revised, is left off the form, though the statement still explains any of its lines that changed. The family credit schedule stays if some of that credit was received, since it has to be paid back.

| Key | What it does |
|-|-|
| ↑ ↓, ← →, Tab | Choose a line, a year or the next schedule |
| A digit or Enter | Correct an entry, with a reason if you like. `+50` adds to it, and `-50` takes from it |
| `r`, `R` | Restore this entry, or all of them |
| `p` | Mark a corrected entry careless, or unmark it, in a case with interest rates. The form shows it with a `!` |
| `n`, `w` | Go to the next change on the form, or read a line's whole chain of reasons |
| `a` | Show every schedule, as for an expense that had no income, or for family credit that was received when none was due |
| `d` | Change the date that the statement is as at. It starts as `--date YYYY-MM-DD`, or else today's local date |
| `s` | Read the statement. Enter saves it as a new file in statements/, or in `--out FOLDER`, that only you can read |
| `?` | List the keys |
| `q`, Ctrl-C | Quit. Both ask first if there are corrections and they, their marks or the date are unsaved, and Ctrl-C works from any page or box |

A statement is private only where its folder can keep it so. On a disk that ignores modes, such as FAT or many SMB mounts, it's still saved, with that disk's permissions, and the form gives no warning. On a Mac, the save is refused if the folder's access list would let others in.

## Case files
Start from [cases/mere.json](cases/mere.json). It has a `taxpayer` and consecutive `years`, and may have an `opening_loss` and an `opening_rental_loss` that are brought into the first. Each year has:
- `year`, the four-digit year in which it ends.
- `rules`, as in [src/rules.stet](src/rules.stet). Leave out `family_credit` or `earner_credit` if the year has none. A rounding is `cents_down`, `nearest_cent`, `dollars_down` or `nearest_dollar`.
- `filed`, with figures under their names in [src/lines.stet](src/lines.stet). An entry that's left out is 0. `balance` is required, and it and any other calculated lines have to match the rules.

For interest and penalties, start from [cases/mere-with-interest.json](cases/mere-with-interest.json). Its `interest_rates` is a list of 1 to 100, each with `from`, `underpaid_percent` and `overpaid_percent`, whose dates strictly rise. Every year's `rules` then need `due` and `penalty_percent`, and without rates neither is allowed. `due` is after that year's 31 March, and not before the first rate's date.

## What's proved
These hold for every case and any series of corrections, in calls that return. Beside each is where its proof stops.

| Proved | Only tested |
|-|-|
| A case that loads has the file's own taxpayer, years, rules, entries, interest rates and opening losses. Its years are consecutive, each has a balance, and every figure that the file gives is the one that's worked out. With rates, each year has a penalty, and a due date that's after its 31 March and not before the first rate. Without them, none has either. | Reading the file and decoding its JSON, what a refusal says, and that every case that adds up is accepted |
| Every calculated line, filed or revised, equals its formula under that year's own rates and rounding. | That the formulas are the right ones, apart from the losses below |
| The form starts with the filed figures that were loaded, and no key changes them, whichever functions it calls. A correction changes no other entry and no earlier year. | Turning what she types into a correction. The proof covers each call of `show` in src/main.stet, so carrying the form from one call to the next, in `main`, `run_on_screen` and the library's loop, is only tested |
| The program never removes a file, and writes one only as a private file, under a name that's free. On some shared folders, two counters that save at the same instant could both find a name free. Saving reports success only after a file has been written. | What's in that file, that the disk gives it mode 600, and asking before she quits |
| A carried loss is used only once. For ordinary and for ring-fenced losses, the amount used plus the amount still carried equals the opening loss plus the losses made, and what's carried is never negative. Before rounding, a year's taxable income is its income, less its allowed expenses and the losses brought in, plus the losses carried on. | The share of mortgage interest that's allowed, and what a loss does to the credits |
| Whenever the entries are back at what was filed, every difference is exactly zero, and so are the interest and the penalties. | The keys that restore them |
| The list of changes has just the lines that differ, in order and once each. Each calculated one has a cause. Its causes are exactly those inputs of its formula that changed and had an effect, as NOTES.md defines that. They come earlier, so they lead back to a correction. | The order of a line's causes, and that the printed rule and working agree with the formula and the figure |
| A line's chain has that line and just the changes that lead to it, in order and once each. In a chain or a statement, every step's causes are among the steps before it. | Printing the steps, and that each "[n]" names the right one |
| The total to pay is all the revised balances less all the filed ones, plus each year's interest and penalty, and rightly says "more", "less" or "No change". The statement's table of balances has each year's own and their change, and then their sums. Its losses left are just those carried out of the last year that changed. | Writing an amount in digits, the table of interest and penalties, and putting these in the title bar, on the form and on the page |
| Each day after a year's due date, up to and including the statement's date, counts once, at the rate then in force, and no other day counts. The year's interest is the exact sum of those days at 1/365 each, with its size rounded once by that year's tax rounding. | Finding today's date, reading one that she gives, and printing the days and rates |
| A year's shortfall and penalty follow the rule in NOTES.md, from the whole case worked out with just the marked entries restored. There's a penalty only if those entries raised that year's balance, and a shortfall never exceeds the year's rise. | Printing the three balances and the percent |
| Only a corrected entry is ever marked, and only in a case with rates. A mark survives a new figure, and goes at the filed one. Setting the date, or marking or unmarking an entry, changes no filed or revised figure. | That `d` and `p` do just those things, drawing the marks, and counting a date or a mark as unsaved |
| The form lists a credit's schedule just when that credit isn't 0.00, as filed or as revised, or when some family credit was received. It lists a business, rental or loss schedule just when that has a figure other than 0. Each is listed whole, and all of them are if she asks. A figure other than 0 that's left off is never an entry, and isn't used by a listed line or carried to the next year. | Drawing the list and scrolling it, announcing a new schedule and calling it new, and where Tab and `n` stop |

## How the rest is tested
The formulas are compared with hand-worked returns, and with a separate plain model in src/model.tests, on generated rules and corrections. The model also has the penalties, and counts interest a day at a time, and the printed workings of both are checked against it. Generated cases are also written as files and loaded, drawn on the form, and printed as statements that are read back figure by figure. Each printed rule is read back into a formula, and each printed working is worked out again from its own numbers. Generated notices, reasons and statements are checked to be drawn whole at 80 by 24. Every ASCII key is tried on the form, each page and each box, to see that none quits without asking. The keys, the dialogs and saving have examples, and the largest case, of 9,000 years, runs through the built program, both without rates and with 100 of them.

Overflow, indexes and the range of each entry are checked as the program runs.

## The source
| In src/ | What it has |
|-|-|
| money, rules, lines, sheet | Amounts and rounding, a year's rules, and the lines of its worksheets |
| formulas, returns, amendment | Each line's formula, the linked years, and the filed and revised pair |
| interest, charges | Interest over changing rates, and each year's interest, shortfall and penalty, with their totals |
| formula_proofs, return_proofs, loss_proofs, interest_proofs, charge_proofs | The proofs about those |
| reasons, wording | Why a line changed, and its rule and working in words |
| summary, statement | The figures at the top of the statement, and its text |
| app, typed | The form's state, and what the officer can do |
| view, form, why_panel, dialogs, reader | The screen and its keys |
| main, case_file, archive | Starting, loading and saving |
