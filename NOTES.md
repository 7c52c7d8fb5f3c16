# Notes

## Open questions about the spec
- **Are the filed figures given, or worked out?** A case file has to give each year's entries and its filed `balance`, and may give any other line. If one isn't what that year's rules give, the file is refused, since restoring the entries could then never bring the differences back to zero.
- **Which worksheets?** They borrow New Zealand's vocabulary, but are simplified and made up. There are no penalties, interest, levies, partner's income or time limit on amending.
- **Should a carried rental loss raise the family and earner credits?** Today it does, and an ordinary carried loss doesn't. A $10,000 rental loss that's used against rent can add $2,500 to a family credit that shrinks by 25%. The alternative is to add it back for the credits, and then a case whose balance was filed the present way would be refused.
- **Should a reason that had no effect be listed?** Today a line's reasons are all of its inputs that changed, and the working shows which mattered. Add $1,000 to Mere's 2023 salary, and her statement gives "Income tax rose by 175.00" as a second reason for the smaller earner credit, though that cap was never reached. The alternative is to drop or mark such a reason, which needs a rule for inputs that only matter together.
- **Should Ctrl-C ask first?** Corrections aren't kept between runs. `q` asks if they aren't in a saved statement, but Ctrl-C and signals end the program at once, even in the middle of typing, and lose them. Ctrl-C could ask as `q` does.
- **Who may read a statement, and which one counts?** It's saved with the system's usual permissions, so others on the machine can often read it. It has no date, and stays as it is if she later changes or restores the entries. It could be private to the officer, and dated.

## Rules that must always hold
1. Each year is calculated under its own rules and rounding.
2. The filed figures are never overwritten, on the form or on disk.
3. A carried loss is used only once, and none of it goes missing.
4. Restoring the original entries brings every difference back to exactly zero.
5. A correction never changes an earlier year.
6. Every line that changes is explained, by a chain of reasons that ends at a correction.
7. No figure counts from a schedule that the officer can't see.

## Other rules
- An optional schedule is on the form when any of its filed or revised figures isn't 0.
- A loss is used as early as it can be. It comes off net income, and then the rest is rounded.
- A ring-fenced rental loss is only ever used against rental profit, even in a later year that has no ring fence.
- Tax is rounded once, after the bands are added up. A half rounds up. For a shrinking credit, it's the reduction that's rounded.
- The family and earner credits go by net income, which is after a carried rental loss but before an ordinary one.
- The family and donation credits can be refunded. The earner credit is capped at the tax, and isn't given with a family credit.
- Donations count only up to the taxable income.
- An entry is from 0 to 99,999,999.99, or 0 to 99 children. A third decimal place or a misplaced comma, as in 12,50 or 0,500, is refused, and never rounded.
- A reason is dropped when its entry is back at the filed figure.
- The screen is laid out for 80 by 24 or more, and on a smaller one some text is cut short. The panel names three of the corrections that lead to a line, and counts the others. A notice names up to five years for a schedule, and otherwise counts them.
- The exit code is 0 after `q`, 130 after Ctrl-C, 1 if the case or the terminal can't be used, and 2 for a wrong command line.
