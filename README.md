# When the Credits Run Out

A terminal program for a charity's treasurer. It opens the computing bill by project, service or grant, and shows which donated credit covers each charge, which credit will expire unused, and when each row will begin costing cash. It only reads its two files.

    stet build
    tmp/main samples/grants.csv samples/charges.csv

```
                 Actual  Actual  Projected  Projected  Costs cash
Project          credit    cash     credit       cash  from
Donations        440.74    0.00  ~1,397.26  ~1,286.94  ~2027-07-10
Food bank map    159.62   27.66    ~498.87    ~632.01  ~2027-07-10, some now
Oral history     759.08    0.00  ~2,351.42  ~2,218.13  ~2027-07-01
Website          289.17    0.00    ~877.67    ~835.87  ~2027-07-01
```

`~` marks what's projected, from the average use of the bill's last 30 days. Add `--recent 7` for a different number of days. "Some now" means that part of the row costs cash already, as the map's `maps` service does, which no grant lists.

Projected amounts and charges cover the year after the bill's last day. Add `--until 2027-03-31` to end that period on another day, which is included. Cash dates, the day that a grant is used up and what expires unused may lie beyond it.

| Key | What it does |
|-|-|
| Up, Down, Page Up, Page Down, Home, End | Choose a row |
| Enter or Right | Open the row |
| Esc, Left or Backspace | Go back |
| `p`, `s`, `g` | Group by project, service or grant |
| `c` | List each charge, and what paid it |
| `x` | Preview without the selected project, or put it back |
| `u` | Put every project back |
| `?`, `q` | Help, quit |

## The files
Both are CSV in UTF-8. Columns may be in any order, and extra ones are ignored. A column that's read can't be there twice.

    grant,order,amount,starts,expires,services
    Open archives,3,2500.00,2026-12-01,2027-06-30,storage;cdn

The grant with the lowest `order` is used first. It pays for the services listed, which are separated by semicolons, from `starts` to `expires`, including both days.

    date,project,service,amount
    2026-12-31,Website,cdn,1.21

If a grant started before the oldest charge, add a column `used_before` to the grants file, with what the grant had paid before the bill's first day. Only the rest of it can then pay charges or expire unused.

    grant,order,amount,starts,expires,services,used_before
    Winter gift,4,1000.00,2026-06-01,2027-05-31,cdn,600.00

A blank cell, or no column, means that it isn't known. Such a grant counts as whole, and every page warns of that until it has an amount, even 0.00.

**Bring `used_before` up to date whenever the bill's first day changes,** as when you download a different range of charges. The program can't tell that it's out of date, and would count some use twice or not at all.

## What's proved
The proofs start from the rows that were read from the two files, and end at a page's figures and its table's cells. They cover every run that doesn't stop at one of the checks below.

**The bill**
- It has each row of the charges file once, with that row's day, project, service and amount, and no other charge. Names are matched whatever their case.
- Its grants have the amounts, earlier use, dates and services that the grants file gives them. They go from the lowest `order` up, and by row where they tie.
- Charges are paid oldest first, and those of one day by project name and then service name.

**Each charge, actual or projected**
- It divides exactly between credits and cash.
- No credit pays for a service that isn't on its list, or for a day outside its dates.
- A grant opens with its gift less its `used_before`, and a projection spends only what the actual charges left. So what it used before, has paid and will pay never adds up to more than was donated.
- A grant pays only when each one before it that could pay that charge is empty, and cash is paid only when all of those are.

**The projection**
- Each project's use of each service goes on at the rate of the bill's recent days. It starts the day after the bill's last.
- For amounts and the list of charges, it ends on the period's last day, which is the one that was asked for, or else a year after the bill's. For cash dates and what becomes of a grant, it outlasts every grant that has credit left, unless the calendar ends first.
- The period changes no actual total, no cash date, no day that a grant is used up, and no amount that expires unused.
- It skips no day that costs anything, and repeats none. A stretch of days is paid as those days would be one by one.
- A preview leaves out just the excluded projects. It never makes any other use cost cash sooner, and it doesn't change the actual bill.

**A page**
- A row's actual totals have each of its actual payments once, under the right payer, and nothing else. Its projected totals have the same of the period, with any preview.
- No payment of the bill is in two of a page's rows, or left out of them. A list of charges has each of its charges once, the actual ones first, and then by date.
- A row's cash dates are the earliest of its use, by the rules in NOTES.md. A preview can end a row's cash, but never changes the day since which it has been paid.
- Whether a grant is used up, on what day or before the bill, and how much of it expires unused. Where that's given as actual, only actual charges decide it.
- The page is never left over from another place or another preview.
- In a table of projects, services or grants, the cells for actual credit, cash and paid are made from the row's actual totals. In any table, a cell with a projected amount starts with `~`, and so does the date of a projected charge or of projected cash.

## What's only tested
- Reading the files and the command line, refusing a wrong `used_before` or `--until`, and handing what was read to the bill.
- Everything between a cell and the screen: how an amount or a date is written, which heading it's under, and fitting the columns. So is which name goes on a row, which date goes under "Costs cash from", and which amount goes in a projected column, in "Unused at expiry" or in a list of charges. Generated key presses check the amounts paid against their headings, and that no number is cut short.
- The lines above and below the table, and the "Date moves" column, including their `~` marks and the warnings about earlier use. Generated key presses check that a different projection changes no unmarked amount on the screen, and that the description has the chosen row's name in full.
- Where each key leads, and which project `x` excludes.
- That a preview never adds to a row's projected cash, and that each row in use gets a date.
- Size. A million charges for 100 projects load in about a second and take about 300 MB. Thousands of projects are slower: with 2,000, the list of them takes about two seconds to appear, and with 10,000 about nine.

Reports on generated bills are also compared with a model that pays one cent at a time.

## What's checked as it runs
Sums are checked for overflow, and positions for range, so a bug there would stop with an error and not show a wrong figure. That the limit on a file's total rules out overflow is only tested, with the largest charge carried across the whole calendar.
