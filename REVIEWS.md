# Reviews

## 2027-01-09, of c6e13ce
**No bug found.** All of this was tried on the built program, through a terminal:
- 450 random bills, with grants, plans, `--from`, `--until` and `--recent`, and up to 25 keys each. Every row of every table of projects, services or grants, and the heading's unused credit, agreed with a separate model that goes a day at a time. Lists of charges were only checked by hand.
- Files with a byte-order mark, CRLF, other encodings, stray quotes, odd amounts and dates from 0000 to 9999. Files that were empty, cut short, joined, replaced while in use, or reached through a link or a named pipe.
- Names with line breaks, escape codes, wide letters, and "Total" or "Cash". Screens from 40 by 16 with every warning showing, and resizing down to nothing.
- Keys typed in one burst, the mouse, pasting, keys during help, Ctrl-C, SIGTERM and a closed terminal.
- Size. A million charges load in under a second, 500 grants with 2,000 uses in 2 seconds, and 10,000 projects with 5 services each in 6.

### For the owner to decide
Each of these follows README.md or NOTES.md, but could mislead a treasurer. Those likeliest to hurt come first. Unless it says otherwise, the bill is Site, web, 10.00 on each day of November and December 2026, and Gift is 1,000.00 for web from 2026-12-01 to 2027-11-30.

1. **Use that isn't billed daily is projected badly, with no warning.** Add Db, 300.00 on 1 November and 1 December: it says "no recent use" and ~0.00, for about 3,600.00 a year. A bill of just 300.00 on 1 January, 1 February and 1 March 2027 projects ~7,320.00. A project that began on 29 December at 10.00 a day projects ~365.00, a tenth of its cost.
2. **A financial year that has ended can't be shown alone.** `--from 2025-12-01 --until 2026-11-30` is refused. Leaving out `--until`, as README.md advises, gives Site an actual credit of 310.00, all of it from the next year. Only the heading's "to 2026-12-31" shows that.
3. **Overlapping exports count twice.** With December's rows there twice, Site's actual credit is 620.00 and its cash date moves from ~2027-03-11 to ~2027-01-20. Nothing says that 31 rows are repeats.
4. **One mistyped year moves the whole report.** Add a charge dated 2027-12-31. That becomes the bill's last day, 690.00 of Gift is said to have expired unused as a fact, and projected cash falls from ~2,960.00 to ~122.00.
5. **`--from` doesn't give back credit that was spent before it,** though the ticket says "as if the file began with them". This is the open question in NOTES.md. With a gift of 500.00 from 2026-11-01 and `--from 2026-12-01`, Site has 200.00 of credit and 110.00 of cash. The ticket's words would give 310.00 and 0.00, and spend 300.00 twice, so the program's reading looks the safer one.
6. **"Credit expired unused" ignores `--from`.** Add a grant of 900.00 for web from 2026-11-01 to 2026-11-10. Under "Actual 2026-12-01 to 2026-12-31", the heading gives its 800.00, which was lost before that year began.
7. **A `close` that the bill contradicts still applies.** With `close,Site,,,2026-06-01,` Site says "none planned" and projects ~0.00, though it was charged on every day up to 2026-12-31.
8. **A fee that was billed lately is projected many times over.** Add Site, domain, 120.00 on 2026-12-15, and plan it `yearly` from that day. Its year costs ~1,580.00, not 120.00. README.md warns of this, but the screen doesn't.
9. **"Since" can hide the date that matters, or outlive the cost.** If Gift starts on 2027-01-02, Site says "since 2026-11-01", and its row never says when that credit runs out. A project with one cash charge on 2026-11-02 and a planned fee in 2029 says "since 2026-11-02", beside a projected cash of ~0.00.
10. **With `--from`, a use that has always cost cash can look covered.** Add Map, maps, 2.00 a day up to 2026-12-30. With `--from 2026-12-31` it says "~2027-01-01", which the help explains as "credit covers the row until the day before". No grant lists maps.
11. **Wrong files that can't be told from right ones.** A file cut inside its last amount loads 125.00 as 12.00. A `used_before` that's out of date gives no warning. Services written as `"web, db"` are one service, so Gift pays nothing, and its description reads "It may pay for web, db (no charges)", as if only db had none.
12. **A refund stops the load,** so an export that has one must be edited by hand.
