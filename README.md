# When the Credits Run Out

A terminal program for a charity's treasurer. It opens the computing bill by project, service or grant, and shows which donated credit covers each charge, which credit will expire unused, and when each row will begin costing cash. It only reads its files.

    stet build
    tmp/main samples/grants.csv samples/charges.csv

```
                 Actual  Actual  Projected  Projected  Costs cash
Project          credit    cash     credit       cash  from
Donations        440.74    0.00  ~1,397.26  ~1,286.94  ~2027-07-10
Food bank map    159.62   27.66    ~498.87    ~632.01  ~2027-07-10, some now
Oral history     759.08    0.00  ~2,351.42  ~2,218.13  ~2027-07-01
Website          289.17    0.00    ~877.67    ~835.87  ~2027-07-01
```

`~` marks what's projected, from the average use of the bill's last 30 days. Add `--recent 7` for a different number of days. "Some now" means that part of the row costs cash already, as the map's `maps` service does, which no grant lists.

Projected amounts and charges cover the year after the bill's last day. Add `--until 2027-03-31` to end that period on another day, which is included. Cash dates, the day that a grant is used up and what expires unused may lie beyond it.

To see one financial year, give its first day and its last. The first of these years is still running, and the second is finished:

    tmp/main samples/grants.csv samples/charges.csv --from 2026-12-01 --until 2027-11-30
    tmp/main samples/grants.csv samples/charges.csv --from 2025-12-01 --until 2026-11-30

`--from` leaves the charges before that day out of every row and list, and the heading gives it. It can't be after the bill's last day. Projected amounts stay as they were, since recent use is still averaged over the same days. **Credit that paid an earlier charge stays spent,** and the grant's description says how much.

If the bill reaches `--until`, the charges after that day are left out too, and every projected credit, cash and paid is ~0.00. The heading gives that day as the last actual one, and says when the bill ends. Cash dates and what becomes of each grant still follow the whole bill, and a grant's description says what it paid after the year. `--until` can't be before `--from`, or before the oldest charge.

"Credit expired unused" counts only the grants whose last day is within the heading's actual dates. Each grant's own row gives what it left unused, whenever it expired.

| Key | What it does |
|-|-|
| Up, Down, Page Up, Page Down, Home, End | Choose a row |
| Enter or Right | Open the row |
| Esc, Left or Backspace | Go back |
| `p`, `s`, `g` | Group by project, service or grant |
| `c` | List each charge, and what paid it |
| `x` | Preview without the selected project, or put it back |
| `u` | Put every project back |
| `w` | Set the plan aside, or bring it back |
| `?`, `q` | Help, quit |

## The files
All are CSV in UTF-8. Columns may be in any order, and extra ones are ignored. A column that's read can't be there twice.

    grant,order,amount,starts,expires,services
    Open archives,3,2500.00,2026-12-01,2027-06-30,storage;cdn

The grant with the lowest `order` is used first. It pays for the services listed, which are separated by semicolons, from `starts` to `expires`, including both days.

A service with a comma in it, such as `"web, db"`, is refused, unless the charges or the plan have a service of just that name. Other mistakes in a list, such as `web db` or a misspelling, still load, and the grant's description says "(no charges)" of that name.

    date,project,service,amount
    2026-12-31,Website,cdn,1.21

If a grant started before the oldest charge, add a column `used_before` to the grants file, with what the grant had paid before the bill's first day. Only the rest of it can then pay charges or expire unused.

    grant,order,amount,starts,expires,services,used_before
    Winter gift,4,1000.00,2026-06-01,2027-05-31,cdn,600.00

A blank cell, or no column, means that it isn't known. Such a grant counts as whole, and every page warns of that until it has an amount, even 0.00.

**Bring `used_before` up to date whenever the bill's first day changes,** as when you download a different range of charges. The program can't tell that it's out of date, and would count some use twice or not at all. `--from` doesn't change the bill's first day, so leave `used_before` as it is for that.

## A wrong export
The program can't tell a wrong export from a right one, so it keeps the figures and warns on every page. It looks at the whole file, whatever `--from` and `--until` say.

- **A day with no row counts as free,** which lowers the average and puts cash dates off. The warning says how many of the days that are averaged have no row at all. If a day really was free, give it a row of 0.00. There's no warning for an earlier gap, or for a day that has lost only some of its rows.
- **Rows that are there twice count twice,** as when two exports overlap. The warning says how many rows repeat an earlier row's date, project, service and amount, and gives the earliest date that has one. Rows of 0.00 are never repeats. If equal charges are real, the warning stays until you add them up in one row. There's no warning for an overlap whose amounts differ, even by a cent.

If the screen is too small for all the warnings, it says how many there are. Enlarge it to read them.

## A plan
If you know of changes to come, put them in a third file, and add `--plan samples/plan.csv`.

    change,project,service,amount,from,to
    daily,Volunteer app,compute,4.00,2027-03-01,
    once,Oral history,storage,150.00,2027-02-15,
    monthly,Donations,email,12.00,2027-01-31,2027-12-31
    yearly,Website,domain,18.00,2027-06-01,2031-06-01
    close,Food bank map,,,2027-05-01,

| Change | What it does to that project's use of that service |
|-|-|
| `daily` | It costs `amount` each day, in place of its recent average. A blank `to` means no end |
| `once` | It has a fee of `amount` on `from`. `to` is blank |
| `monthly`, `yearly` | It has a fee on `from`, and on the same date each month or year up to `to`. A month without that date takes its last day |
| `close` | The whole project is charged nothing from `from` on, whatever other rows say. `service`, `amount` and `to` are blank |

Both dates are included, and the rows may be in any order. Fees come on top of daily use and of each other. The plan counts only after the bill's last day, so an old one still loads.

**A fee that was billed within the recent days stays in the average too,** so planning it again counts it twice. Add a `daily` row with what that use costs without the fee, even 0.00, to replace the average.

Projected amounts, cash dates and what becomes of each grant all follow the plan. "~never" means that a row's charges end before any costs cash, and "none planned" that the plan leaves its recent use with no charge. If a description says "only in the plan" of a name that you expected in the bill, check its spelling.

A plan's limits:
- A `monthly` or `yearly` row needs a `to`, and may give 120 fees at most.
- Two `daily` rows for one project and service can't share a day.
- A project can be closed once, and only if the bill or another row has it. To stop just one service, or to pause it, give it a `daily` amount of 0.00.
- No amount can be negative, and as in the other files, they may add up to 10,000,000,000.00. Each row's counts once.

## What's proved
The proofs start from the rows that were read from the files, and end at the figures that a page is drawn from. Reading the files, what each key does and nearly all of the drawing are only tested, as the next section says. The proofs cover every run that doesn't stop with an error.

A "use" is one project's use of one service. The "period" ends on the date of `--until`, or else a year after the bill's last day.

**The bill**
- It has each row of the charges file once, with that row's day, project, service and amount, and no other charge. Names are matched whatever their case.
- Its grants have the amounts, earlier use, dates and services that the grants file gives them. They go from the lowest `order` up, and by row where they tie.
- Charges are paid oldest first, and those of one day by project name and then service name.
- All of that holds whatever the plan says, and no key changes the bill.

**Each charge, actual or projected**
- It divides exactly between credits and cash.
- No credit pays for a service that isn't on its list, or for a day outside its dates.
- A grant's `used_before`, what it has paid and what it will pay never add up to more than was donated. A blank `used_before` counts as 0.00 here, so such a grant may really have less left.
- A grant pays only when every earlier one that could pay that charge is empty. Cash pays only when no grant can.

**The projection**
- From the day after the bill's last, each use goes on at its average over the recent days, except where a plan changes it.
- No day that costs anything is skipped or charged twice. A charge for several days is paid as those days would be one by one.
- Projected amounts and charges stop at the period's end, so there are none if the bill reaches it.
- To find cash dates and what becomes of each grant, it goes on until every grant is empty or has expired. Under a plan, it goes on to 9999-12-31. So the period changes none of those. It changes an actual total only if it ends before the bill does.
- A preview leaves out just the excluded projects. It never makes any other use cost cash sooner, and it doesn't change the actual bill.

**A plan**
- Each row that was read applies once, to that row's project and service.
- A repeating fee keeps its date of the month, or takes a shorter month's last day, and misses none up to `to`. That `monthly` repeats every month, and `yearly` every twelve, is only tested.
- On each day after the bill, a use costs its `daily` amount, or else what it would with no plan. That day's fees come on top.
- Each fee in the period is charged exactly once, in a charge for just that day, unless its project is closed by then or excluded. A fee of 0.00 may have no charge.
- A closed project has no projected charge from the day that it closes.
- A charge for several days has one daily rate, and no fee.
- Before the plan's earliest date, each use costs what it would with no plan, and is paid in the same way.
- While the plan is set aside, none of its changes is projected, and the period is the same.

**`--from` and `--until`**
- They leave out just the actual charges dated before the one or after the other, and no key changes them. Neither changes who paid a charge.
- No "since" date is before `--from`.
- `--from` changes no projected charge or amount, no day that a grant is used up, and no grant's unused amount. On or before the oldest charge, it changes no row's figures.
- "Credit expired unused" is exactly what was left of the grants whose last day is from `--from` to the last actual day, both included. "Still to expire unused" is what will be left of those that expire after the bill's last day.
- Credit that paid a charge which is left out is never spent again. The amounts that a grant is said to have used before `--from`, and paid after `--until`, are exactly what it paid of those charges.

**Warnings**
- The count of missing days is exactly how many of the averaged days have no charge in the bill.
- The count of repeated rows is exactly how many charges above 0.00 have an earlier one's day, project, service and amount. Its date is the earliest that has one.
- Both come from the whole bill, whatever `--from`, `--until`, the plan and the keys say. That they're then shown is only tested.

**A page**
- A row's actual totals have each of its actual payments once, under the grant or cash that paid it, and nothing else. Its projected totals have each of its projected payments in the period in the same way, and follow any preview.
- Apart from what `--from` and `--until` leave out, each payment that belongs on a page is in exactly one of its rows. A list of charges has each charge once, actual before projected, and each kind in order of date.
- A row's "since" date and its projected cash date are each the earliest among its uses, by the rules in NOTES.md. A preview can take a "since" date away, but never changes it.
- It's worked out correctly whether each grant is used up, and when, or else how much of it expires unused. Where that's given as actual, no projected charge has a part in it.
- The figures always belong to the page that's open, the current preview, and the plan as it now applies or is set aside.
- In a table of projects, services or grants, the cells for actual credit, cash and paid are made from the row's actual totals. In any table, a projected amount starts with `~`, and so does the date of a projected charge or of projected cash.

## What's only tested
- Reading the files and the command line, refusing a service with a comma, or a wrong `used_before`, `--from`, `--until` or row of a plan, working out what a plan's row asks for, and handing what was read to the bill.
- Everything between a cell and the screen: how an amount or a date is written, which heading it's under, and fitting the columns. So is which name goes on a row, which date goes under "Costs cash from", and which amount goes in a projected column, in "Unused at expiry" or in a list of charges. Generated key presses check the amounts paid against their headings, and that no number is cut short.
- The lines above and below the table, and the "Date moves" column, including their `~` marks and the warnings. Generated key presses check that a different projection changes no unmarked amount on the screen, and that the description has the chosen row's name in full.
- Which rows say "none planned" or "only in the plan", what a charge's description says of the plan, and whether the heading says that it applies.
- That runs with and without `--plan` have the same actual charges, name by name, and the same projected ones once the plan is set aside.
- That with `--from` the heading has both dates, the rows and warnings are the same, and the charges that stay are paid as they would be if the file began with them and `used_before` were brought up to date.
- That with an `--until` that the bill reaches, the heading gives that day and the bill's last.
- What each key does: where it leads, which project `x` excludes, and that `w` sets the plan aside or brings it back, and keeps the page and any preview.
- That a preview never adds to a row's projected cash, and that with no plan, each row in use gets a date.
- Size. A million charges for 100 projects load in about a second and take about 300 MB. Thousands of projects are slower: with 2,000, the list of them takes about two seconds to appear, and with 10,000 about nine. A plan with a quarter of a million fees adds about half a second, to loading and to `w`. One with twelve million takes about three seconds and 1.2 GB.

Reports on generated bills and plans are also compared with a model that pays one cent at a time.

## What's checked as it runs
Sums are checked for overflow, and positions for range, so a bug there would stop with an error and not show a wrong figure. That the limit on a file's total rules out overflow is only tested, with the largest charge and the largest plan carried across the whole calendar. That a use's `daily` rows share no day is checked again before they're projected.
