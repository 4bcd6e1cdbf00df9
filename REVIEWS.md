# Reviews
The owner has decided the points below. 2 and 6 are fixed, 3, 4 and 14 now bring a warning, and the commas of 11 are refused. The rest need no change.

## 2027-01-09, of c6e13ce
**No bug found.** All of this was tried on the built program, through a terminal:
- 450 random bills, with grants, plans, `--from`, `--until` and `--recent`, and up to 25 keys each. Every row of every table of projects, services or grants, and the heading's unused credit, agreed with a separate model that goes a day at a time. Lists of charges were only checked by hand.
- Files with a byte-order mark, CRLF, other encodings, stray quotes, odd amounts and dates from 0000 to 9999. Files that were empty, cut short, joined, replaced while in use, or reached through a link or a named pipe.
- Names with line breaks, escape codes, wide letters, and "Total" or "Cash". Screens from 40 by 16 with every warning showing, and resizing down to nothing.
- Keys typed in one burst, the mouse, pasting, keys during help, Ctrl-C, SIGTERM and a closed terminal.
- Size. A million charges load in under a second, 500 grants with 2,000 uses in 2 seconds, and 10,000 projects with 5 services each in 6.

### For the owner to decide
Each of these follows README.md or NOTES.md, but could mislead a treasurer. Those likeliest to hurt come first. Unless it says otherwise, the bill is Site, web, 10.00 on each day of November and December 2026, and Gift is 1,000.00 for web from 2026-12-01 to 2027-11-30.

1. **Use that isn't billed daily is projected badly, with no warning.** Add Db, 300.00 on 1 November and 1 December: it says "no recent use" and ~0.00, for about 3,600.00 a year. A bill of just 300.00 on 1 January, 1 February and 1 March 2027 projects ~7,320.00. A project that began on 29 December at 10.00 a day projects ~365.00, a tenth of its cost.
2. **A financial year that has ended can't be shown alone.** `--from 2025-12-01 --until 2026-11-30` is refused. Leaving out `--until`, as README.md advises, gives Site an actual credit of 310.00, all of it from the next year. Only the heading's "to 2026-12-31" shows that.
3. **Overlapping exports count twice.** With December's rows there twice, Site's actual credit is 620.00 and its cash date moves from ~2027-03-11 to ~2027-01-20. Nothing says that 31 rows are repeats.
4. **One mistyped year moves the whole report.** Add a charge dated 2027-12-31. That becomes the bill's last day, 690.00 of Gift is said to have expired unused as a fact, and projected cash falls from ~2,960.00 to ~122.00.
5. **`--from` doesn't give back credit that was spent before it,** though the ticket says "as if the file began with them". This is the open question in NOTES.md. With a gift of 500.00 from 2026-11-01 and `--from 2026-12-01`, Site has 200.00 of credit and 110.00 of cash. The ticket's words would give 310.00 and 0.00, and spend 300.00 twice, so the program's reading looks the safer one.
6. **"Credit expired unused" ignores `--from`.** Add a grant of 900.00 for web from 2026-11-01 to 2026-11-10. Under "Actual 2026-12-01 to 2026-12-31", the heading gives its 800.00, which was lost before that year began.
7. **A `close` that the bill contradicts still applies.** With `close,Site,,,2026-06-01,` Site says "none planned" and projects ~0.00, though it was charged on every day up to 2026-12-31.
8. **A fee that was billed lately is projected many times over.** Add Site, domain, 120.00 on 2026-12-15, and plan it `yearly` from that day. Its year costs ~1,580.00, not 120.00. README.md warns of this, but the screen doesn't.
9. **"Since" can hide the date that matters, or outlive the cost.** If Gift starts on 2027-01-02, Site says "since 2026-11-01", and its row never says when that credit runs out. A project with one cash charge on 2026-11-02 and a planned fee in 2029 says "since 2026-11-02", beside a projected cash of ~0.00.
10. **With `--from`, a use that has always cost cash can look covered.** Add Map, maps, 2.00 a day up to 2026-12-30. With `--from 2026-12-31` it says "~2027-01-01", which the help explains as "credit covers the row until the day before". No grant lists maps.
11. **Wrong files that can't be told from right ones.** A file cut inside its last amount loads 125.00 as 12.00. A `used_before` that's out of date gives no warning. Services written as `"web, db"` are one service, so Gift pays nothing, and its description reads "It may pay for web, db (no charges)", as if only db had none.
12. **A refund stops the load,** so an export that has one must be edited by hand.

## 2027-01-09, second review, of 6563b45
**No bug found.** This looked where the first review didn't, again on the built program, through a terminal:
- 300 random bills, with grants, plans, `--from`, `--until` and `--recent`, and 30 keys each. About 62,000 listed charges, each list's totals, the description below the table and "Date moves" agreed with a separate model that goes a day at a time. "Later" never came up, so it was tried by hand.
- The same keys on a second screen, of 40 to 80 columns by 16 to 26 rows. The chosen row was always in view, and no amount or date was cut short or lost its `~`.
- Files edited by hand: CR line endings, ditto marks, short blank rows, invisible characters in names, and amounts with exponents.
- The largest amounts across the whole calendar, and a bill that ends on 9999-12-31.
- Ctrl-Z and `fg`, `NO_COLOR`, `TERM=dumb`, and redirected input or output, which is refused.
- Other kinds of size: 3,650 grants, grants that list 3,000 services, and a plan of 60,000 rows for 20,000 uses. Loading, and each key, took under a second.

### For the owner to decide
These add to the list above, and use its bill and its Gift. None breaks README.md or NOTES.md. Those likeliest to hurt come first.

13. **A small planned fee can hide the day that credit runs out, and what a preview does to it.** Run the samples with `--plan samples/plan.csv`, and exclude Donations. Website says "~2027-06-01" and "same", because of its 18.00 domain fee. Yet its compute is now covered 65 days longer, and its projected cash falls from ~920.23 to ~692.15.
14. **Days that are missing from the export count as free.** Take out 2 to 21 December. Site's cash date moves from ~2027-03-11 to ~2027-09-25, and its projected cash falls from ~2,960.00 to ~326.66. Nothing says that 20 of the last 30 days have no rows at all.
15. **A misspelled service in a plan adds to the cost that it was meant to replace.** With `daily,Site,wbe,12.00,2027-01-01,` Site's projected cash is ~7,340.00, where `web` would give ~3,690.00. The first page has no warning, since "only in the plan" is said only once that service's row is chosen.
16. **One stray early charge ends the warning about earlier use.** Start Gift on 2026-06-01, with no `used_before`, and every page warns that credit may be overstated. Add a charge of 0.00 dated 2025-12-31, and the warning goes, though June to October are still unknown.
17. **Ditto marks in an ignored column swallow rows.** Give the charges a `note` column, with a word in the first row and a lone `"` in each of the others. CSV reads each pair of marks as one quoted cell, so 30 of the 61 charges are lost with no warning, and Site's actual credit and cash are 150.00 and 160.00. A whole grant can be lost in the same way. It takes a file that was typed by hand, since a spreadsheet would escape the marks.
18. **A project can't reopen after a `close`, and the plan doesn't say so.** With `close,Site,,,2027-02-01,` and `daily,Site,web,10.00,2027-04-01,` the second row loads and does nothing. Site says "~never", with a projected cash of ~0.00.
19. **Some amounts and names aren't read as they were meant.** A gift of `1.000`, as a thousand is written in much of Europe, loads as 1.00. A spreadsheet's rounded `1.23E+03` loads as 1,230.00. If the bill's `web` ends in a zero-width space, Gift pays nothing, and says "web (no charges)" of a bill that shows web.
20. **Columns are dropped with no sign.** With the samples at 80 by 24, a preview loses "Projected credit". At 40 by 16, the list of projects has no amounts, and a grant's list of charges loses "Its share" and both totals, so it shows only whole charges.
