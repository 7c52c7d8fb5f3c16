# Guided tax return amendment

A counter form for the terminal. A tax officer corrects an entry on a filed return, and the form opens any schedules that are now needed, recalculates that year and the later ones, and explains every line that changes. The result is an amendment statement with the filed figures, the revised figures and the chain of reasons for each difference. The worksheets are made up, in a New Zealand style.

## Running it

    stet build
    tmp/main cases/mere.json

Mere left a year's rent off her 2022 return. Press → once and ↓ three times, and type `18000` and Enter. The rental schedule opens at its expenses, so type `14000` and Enter. She owes nothing more for 2022, since a loss from 2021 covers it, but that leaves less of the loss for 2023, where she owes $700.00. Press `s` for the statement, and Enter to save it.

| Key | What it does |
|-|-|
| ↑ ↓, ← →, Tab | Choose a line, a year or the next schedule |
| A digit or Enter | Correct an entry, with a reason if you like. `+50` adds to it, and `-50` takes from it |
| `r`, `R` | Restore this entry, or all of them |
| `n`, `w` | Go to the next change, or read a line's whole chain of reasons |
| `a` | Show every schedule, as for an expense that had no income |
| `s` | Read the statement. Enter saves it as a new file in statements/, or in `--out FOLDER` |
| `?`, `q` | List the keys, or quit |

## Case files
Start from [cases/mere.json](cases/mere.json). It has a `taxpayer` and consecutive `years`, and may have an `opening_loss` and an `opening_rental_loss` that are brought into the first. Each year has:
- `year`, the four-digit year in which it ends.
- `rules`, as in [src/rules.stet](src/rules.stet). Leave out `family_credit` or `earner_credit` if the year has none. A rounding is `cents_down`, `nearest_cent`, `dollars_down` or `nearest_dollar`.
- `filed`, with figures under their names in [src/lines.stet](src/lines.stet). An entry that's left out is 0. `balance` is required, and it and any other calculated lines have to match the rules.

## What's proved
These hold for every case and any series of corrections.
- Every calculated line, filed or revised, equals its formula under that year's own rates and rounding. That the formulas are the right ones is only tested, apart from the losses below.
- A correction changes no filed figure, no other entry and no earlier year. The program never replaces or removes a file.
- A carried loss is used only once. For ordinary and for ring-fenced losses, the amount used plus the amount still carried equals the opening loss plus the losses made, and what's carried is never negative.
- Whenever the entries are back at what was filed, every difference is exactly zero.
- The list of changes has every line that differs. Each calculated one has a cause, which changed too and comes earlier, so its reasons lead back to a correction.
- A schedule that's left off as not needed has only zeros.

## What's only tested
The formulas are compared with hand-worked returns, and with a separate plain model on generated rules and corrections. Reading case files and typed amounts, gathering causes into a chain, the wording, the statement's text, the screen and saving are tested. So is the largest case, of 9,000 years. Overflow and indexes are checked as the program runs.

## The source
| In src/ | What it has |
|-|-|
| money, rules, lines, sheet | Amounts and rounding, a year's rules, and the lines of its worksheets |
| formulas, returns, amendment | Each line's formula, the linked years, and the filed and revised pair |
| formula_proofs, return_proofs, loss_proofs | The proofs about those |
| reasons, wording, statement | Why a line changed, and how that's written |
| app, typed | The form's state, and what the officer can do |
| view, form, why_panel, dialogs, reader | The screen and its keys |
| main, case_file, archive | Starting, loading and saving |
