# Notes

## Open questions about the spec
- **Are the filed figures given, or worked out?** A case file has to give each year's entries and its filed `balance`, and may give any other line. If one isn't what that year's rules give, the file is refused, since restoring the entries could then never bring the differences back to zero.
- **Which worksheets?** They borrow New Zealand's vocabulary, but are simplified and made up. There are no penalties, interest, levies, partner's income or time limit on amending.

## Rules that must always hold
1. Each year is calculated under its own rules and rounding.
2. The filed figures are never overwritten, on the form or on disk.
3. A carried loss is used only once, and none of it goes missing.
4. Restoring the original entries brings every difference back to exactly zero.
5. A correction never changes an earlier year.
6. Every line that changes is explained, by a chain of reasons that ends at a correction.
7. No figure counts from a schedule that the officer can't see.
