# When the Credits Run Out

A terminal program for a charity's treasurer. It opens the computing bill by project, service or grant, and shows which donated credit covers each charge, which credit will expire unused, and when each row will begin costing cash. It only reads its two files.

    stet build
    tmp/main samples/grants.csv samples/charges.csv

```
                 Actual  Actual  Projected  Projected  Costs cash
Project          credit    cash     credit       cash  from
Donations        440.74    0.00  ~1,397.26  ~1,058.97  ~2027-07-10
Food bank map    159.62   27.66    ~498.87    ~535.97  ~2027-07-10, some now
Oral history     759.08    0.00  ~2,351.42  ~1,830.03  ~2027-07-01
Website          289.17    0.00    ~877.67    ~690.34  ~2027-07-01
```

`~` marks what's projected, from the average use of the bill's last 30 days. Add `--recent 7` for a different number of days. "Some now" means that part of the row costs cash already, as the map's `maps` service does, which no grant lists.

| Key | What it does |
|-|-|
| Up, Down, Page Up, Page Down, Home, End | Choose a row |
| Enter or Right | Open the row |
| Esc, Left or Backspace | Go back |
| `p`, `s`, `g` | Group by project, service or grant |
| `c` | List each charge, and what paid it |
| `x` | Preview without the selected project, or put it back |
| `u` | Put every project back |
| `?`, `q` | Help, quit |

## The files
Both are CSV in UTF-8. Columns may be in any order, and extra ones are ignored.

    grant,order,amount,starts,expires,services
    Open archives,3,2500.00,2026-12-01,2027-06-30,storage;cdn

The grant with the lowest `order` is used first. It pays for the services listed, which are separated by semicolons, from `starts` to `expires`, including both days.

    date,project,service,amount
    2026-12-31,Website,cdn,1.21

Load the charges from the day that the oldest grant started, since any earlier use of it can't be counted.

## What's proved
- Every charge, actual or projected, divides exactly between credits and cash.
- No credit pays for a service that isn't on its list, or for a day outside its dates.
- No grant pays more than was donated, and a projection spends only what the actual charges left.
- A grant pays only when each one before it that could pay that charge is empty, and cash is paid only when all of those are.
- The actual bill has as many charges as were loaded, with the same total. Projected charges are kept separately, all fall after the bill's last day, and leave out the excluded projects.
- A preview doesn't change the actual bill.

## What's only tested
- Reading the files, matching names between them, and sorting grants and charges into order.
- The size of projected charges, each row's totals and cash date, and what becomes of each grant. These are compared on generated bills with a model that pays one cent at a time.
- That excluding a project never makes the others pay more cash, or pay it sooner.
- The screens, including that they mark every projected figure and keep it out of actual totals.
- Size. A million charges load in about a second and take about 300 MB.
