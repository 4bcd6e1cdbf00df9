# When the Credits Run Out

This is a terminal program for the treasurer of a charity that runs on donated computing credits. It opens the bill by project, service or grant, and shows which credit covers each charge, which credit will expire unused, and when each row will begin costing cash. It only reads its files.

## Running it
Build it, and then give it a file of grants and a file of daily charges:

    stet build
    tmp/main samples/grants.csv samples/charges.csv

The first page has these rows. Enter opens the chosen one, and `q` quits.

```
                 Actual  Actual  Projected  Projected  Costs cash
Project          credit    cash     credit       cash  from
Donations        440.74    0.00  ~1,397.26  ~1,286.94  ~2027-07-10
Food bank map    159.62   27.66    ~498.87    ~632.01  ~2027-07-10, some now
Oral history     759.08    0.00  ~2,351.42  ~2,218.13  ~2027-07-01
Website          289.17    0.00    ~877.67    ~835.87  ~2027-07-01
```

`~` marks what's projected, from the average use of the bill's last 30 days. Add `--recent 7` for a different number of days. "Some now" means that part of the row costs cash already, as the map's `maps` service does, which no grant lists.

| Key | What it does |
|-|-|
| Up, Down, Page Up, Page Down, Home, End | Choose a row |
| Enter or Right | Open the row |
| Esc, Left or Backspace | Go back |
| `p`, `s`, `g` | Group by project, service or grant |
| `c` | List each charge, and what paid it |
| `x` | Preview without the selected project, or put it back |
| `u` | Put every project back |
| `w` | Set the plan aside, or bring it back |
| `?`, `q` | Help, quit |

## Choosing the period
Projected amounts and charges cover the year after the bill's last day. Add `--until 2027-03-31` to end that period on another day, which is included. Cash dates, the day that a grant is used up and what expires unused may lie beyond it.

To see one financial year, give its first day and its last. The first of these years is still running, and the second is finished:

    tmp/main samples/grants.csv samples/charges.csv --from 2026-12-01 --until 2027-11-30
    tmp/main samples/grants.csv samples/charges.csv --from 2025-12-01 --until 2026-11-30

`--from` leaves the charges before that day out of every row and list, and the heading gives it. It can't be after the bill's last day. Projected amounts stay as they were, since recent use is still averaged over the same days. **Credit that paid an earlier charge stays spent,** and the grant's description says how much.

If the bill reaches `--until`, the charges after that day are left out too, and every projected credit, cash and paid is ~0.00. The heading gives that day as the last actual one, and says when the bill ends. Cash dates and what becomes of each grant still follow the whole bill, and a grant's description says what it paid after the year. `--until` can't be before `--from`, or before the oldest charge.

"Credit expired unused" counts only the grants whose last day is within the heading's actual dates. Each grant's own row gives what it left unused, whenever it expired.

## The files
All the files are CSV in UTF-8. Columns may be in any order, and extra ones are ignored. A column that's read can't be there twice.

    grant,order,amount,starts,expires,services
    Open archives,3,2500.00,2026-12-01,2027-06-30,storage;cdn

The grant with the lowest `order` is used first. It pays for the services listed, which are separated by semicolons, from `starts` to `expires`, including both days.

A service with a comma in it, such as `"web, db"`, is refused, unless the charges or the plan have a service of just that name. Other mistakes in a list, such as `web db` or a misspelling, still load, and the grant's description says "(no charges)" of that name.

    date,project,service,amount
    2026-12-31,Website,cdn,1.21

If a grant started before the oldest charge, add a column `used_before` to the grants file, with what the grant had paid before the bill's first day. Only the rest of it can then pay charges or expire unused.

    grant,order,amount,starts,expires,services,used_before
    Winter gift,4,1000.00,2026-06-01,2027-05-31,cdn,600.00

A blank cell, or no column, means that it isn't known. Such a grant counts as whole, and every page warns of that until it has an amount, even 0.00.

**Bring `used_before` up to date whenever the bill's first day changes,** as when you download a different range of charges. The program can't tell that it's out of date, and would count some use twice or not at all. `--from` doesn't change the bill's first day, so leave `used_before` as it is for that.

## A wrong export
The program can't tell a wrong export from a right one, so it keeps the figures and warns on every page. It looks at the whole file, whatever `--from` and `--until` say.

- **A day with no row counts as free,** which lowers the average and puts cash dates off. The warning says how many of the days that are averaged have no row at all. If a day really was free, give it a row of 0.00. There's no warning for an earlier gap, or for a day that has lost only some of its rows.
- **Rows that are there twice count twice,** as when two exports overlap. The warning says how many rows repeat an earlier row's date, project, service and amount, and gives the earliest date that has one. Rows of 0.00 are never repeats. If equal charges are real, the warning stays until you add them up in one row. There's no warning for an overlap whose amounts differ, even by a cent.

If the screen is too small for all the warnings, it says how many there are. Enlarge it to read them.

## A plan
If you know of changes to come, put them in a third file, and add `--plan samples/plan.csv`.

    change,project,service,amount,from,to
    daily,Volunteer app,compute,4.00,2027-03-01,
    once,Oral history,storage,150.00,2027-02-15,
    monthly,Donations,email,12.00,2027-01-31,2027-12-31
    yearly,Website,domain,18.00,2027-06-01,2031-06-01
    close,Food bank map,,,2027-05-01,

| Change | What it does to that project's use of that service |
|-|-|
| `daily` | It costs `amount` each day, in place of its recent average. A blank `to` means no end |
| `once` | It has a fee of `amount` on `from`. `to` is blank |
| `monthly`, `yearly` | It has a fee on `from`, and on the same date each month or year up to `to`. A month without that date takes its last day |
| `close` | The whole project is charged nothing from `from` on, whatever other rows say. `service`, `amount` and `to` are blank |

Both dates are included, and the rows may be in any order. Fees come on top of daily use and of each other. The plan counts only after the bill's last day, so an old one still loads.

**A fee that was billed within the recent days stays in the average too,** so planning it again counts it twice. Add a `daily` row with what that use costs without the fee, even 0.00, to replace the average.

Projected amounts, cash dates and what becomes of each grant all follow the plan. "~never" means that a row's charges end before any costs cash, and "none planned" that the plan leaves its recent use with no charge. If a description says "only in the plan" of a name that you expected in the bill, check its spelling.

A plan is refused unless it follows these rules:
- A `monthly` or `yearly` row needs a `to`, and may give 120 fees at most.
- Two `daily` rows for one project and service can't share a day.
- A project can be closed once, and only if the bill or another row has it. To stop just one service, or to pause it, give it a `daily` amount of 0.00.
- No amount can be negative, and as in the other files, they may add up to 10,000,000,000.00. Each row's counts once.

## Limits
- **A flat average projects monthly or newly begun use badly.** A monthly charge may fall outside the recent days, or within them twice, and a project that's three days old gets a tenth of its cost. A plan is the way round that.
- **A row has one date.** A short gap between grants, or one small fee that no grant covers, can hide the day that its credit runs out. So can "since".
- **A plan isn't checked against the bill.** A `close` applies even if the bill has later charges, rows that begin after a `close` do nothing, and a misspelled service adds to the cost that it was meant to replace.
- **A wrong file may load as something that wasn't meant.** A file that's cut short loses rows or digits, `1.000` is read as 1.00, an invisible character makes a different name, and a lone `"` in an ignored column can swallow the rows up to the next one. Refunds are refused, so you have to edit them out.
- **With `--from`, a use with no charge since then gets a projected date,** even if it always cost cash. A "use" is one project's use of one service.
- **One stray early charge ends the warning about `used_before`,** since it becomes the bill's first day.
- **Columns that don't fit are dropped with no sign.** Widen the terminal to see them.

## What's proved
The proofs start from the rows that were read from the files, and end at the figures that a page is drawn from. They cover every run that doesn't stop with an error. `stet prove --list-claims` gives each claim in full.

- **The bill** has each charge once, and each grant with the terms in its file. Charges are paid oldest first.
- **Every charge,** actual or projected, divides exactly between credits and cash. Grants pay in the donor's order, and only for their own services and days. Cash pays only when no grant can. No grant pays more than was donated, if a blank `used_before` is taken as 0.00.
- **The projection** carries each use forward at its recent average, except where the plan changes it. It skips no day that costs anything, and charges none twice.
- **A plan** changes nothing that's charged before its earliest date. Each of its fees above 0.00 in the projected period is charged once, unless its project is closed or excluded, and a closed project has no projected charge from the day that it closes.
- **A preview** changes no actual amount, and never makes another use cost cash sooner.
- **`--from` and `--until`** leave out just the charges outside them, and the credit that paid those stays spent. `--from` changes no projected amount, `--until` changes no cash date, and neither changes what becomes of a grant.
- **A page** has each of its payments in exactly one row, with actual and projected totals kept apart. Its cash dates and unused credit follow from the bill and the projection. A table's cell for a projected amount starts with `~`.
- **The counts** of missing days and of repeated rows are exact.

## What's only tested
- Reading the files and the command line is only tested, as are nearly all of the refusals, and working out what a plan's row asks for.
- So is what each key does.
- So is nearly all of the drawing: which figure goes under which heading, how it's written, and that no number is cut short. That includes the warnings, the lines above and below the table, "Date moves", "none planned" and "only in the plan".
- So is size. A million charges for 100 projects load in about a second, and take about 300 MB. Thousands of projects, or millions of planned fees, take several seconds.

Reports on generated bills and plans are also compared with a model that pays one cent at a time. Sums are checked for overflow as the program runs, so a bug there would stop it with an error and not show a wrong figure.

To check all of this, run `stet prove --thorough` and then `stet test --thorough --scripts`.
