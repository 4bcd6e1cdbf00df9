# Notes

## Open questions
None.

## Rules that must always hold
1. Every charge divides exactly, in cents, between credits and cash.
2. No credit pays for a service that isn't on its list, or for a day outside its dates.
3. What a grant used before the bill, has paid and will pay never adds up to more than was donated.
4. Credits are used in the donor's order, and we never pay cash while a credit could pay.
5. Projected charges are always marked, and never mixed into actual totals.
6. Excluding a project is only a preview: it changes no actual figure, and never makes another project pay cash sooner.
7. Every actual charge from `--from` to `--until` is in the rows and lists exactly once, and no other is.
8. Neither of those dates changes who pays a charge, or what becomes of a grant. `--from` changes no projected amount, and `--until` no cash date.
9. A plan changes no actual amount, and nothing that's charged before its earliest date.
10. Each planned fee is charged exactly once on each of its days, after the bill and before its project closes.
11. Missing recent days and repeated rows never pass without a warning, and no warning changes a figure.

## Other rules
A "use" is one project's use of one service. "The bill" is the whole file of charges, whatever `--from` and `--until` say. It decides the refusals, which rows there are, "only in the plan" and "no charges".

### Loading
- A row that's wrong stops the load, with its file and line, and exit code 1. So does a file with no charges, but there may be no grants. A wrong `--from` or `--until` is refused with the reason and exit code 2.
- Only the first mistake is reported. The order is the grants' rows, the charges' rows, `used_before` against the bill, the plan, commas in services, and then `--from` and `--until` against the bill.
- Names that differ only in case, or in spaces around them, are the same. A name is spelled as the charges or the grants have it, or else as it first is in the plan. Two grants can't share a name.
- Amounts are in one currency, with no symbol or commas, and a fraction of a cent or a negative amount is refused. `used_before` doesn't add to its file's total.
- `used_before` is wrong if it's more than the grant, or if it's above zero for a grant that starts on or after the bill's first day.
- A plan's row is also wrong if its change is unknown, a cell is missing or should be blank, or `to` is before `from`. A change may be written in any case. Rows and fees that are already past are still checked, and count toward the limits.

### Paying and projecting
- "Actual" ends on the date of the latest charge, or of `--until` if that's earlier. Today's date plays no part.
- Grants with the same `order` are used in the order of their rows. Charges of one day are paid in order of project name and then service name, which decides who gets a grant's last cents.
- If the bill is shorter than the recent days, all of it is averaged.
- A year after the bill is the same date, or 28 February for 29 February, and 9999-12-31 at most.
- On days with no `daily` row, the average charges just the cents that it would with no plan.
- Projected charges are listed after the actual ones, by stretches of days in order of their first day, each with one payer and one daily rate. A day that has a fee, even of 0.00, or is divided between payers, is one charge by itself. A plan's row cuts only the stretches of the use that it names.

### Cash dates and previews
- A use "costs cash already" if both its latest charge and its next projected one do, even if a grant will soon cover it. Its row then says "since", which looks only at the charges from `--from` on. A row's projected date is the first on which anything else in it costs cash.
- A row that's still covered on 9999-12-31 says "never", and one with nothing to project says "no recent use".
- A grant's row has the date for all the use that it lists, whoever pays for that.
- An excluded project has no projected charges, not even planned ones. A row that still costs cash keeps its "since" date, even if it was the excluded project that began paying then.
- "Date moves" compares with and without the exclusion, both under the plan or both with it set aside. "Later" means that some of a row which cost cash already is now covered until the date shown, and "gone" that nothing more in it will begin to cost cash. A date is never said to move earlier.

### Grants
- A grant's "unused" amount is for the whole grant, even within one project, and what's "left" is what it has at the bill's end. A gift of 0.00 is never called used up.
- `used_before` is in no row's amounts. A grant's description gives it beside the gift, says if it used the grant up, and names the column if it's needed. What the whole grant paid before `--from` or after `--until` goes there too, unless it's 0.00.
- The warning that credit may be overstated says for how many grants.
- A grant's description lists first the services that have no charges. A planned charge doesn't count.
- "Credit expired unused" starts at `--from` even if that's before the oldest charge, and otherwise has no first day. "Still to expire unused" starts after the bill's last day. So a grant that expired after `--until`, and by the bill's last day, is in neither.

### The plan on the screen
- With `--plan`, every page says whether the plan applies, even if it has no rows. Without it, no page does, and `w` does nothing.
- `w` keeps the page and any preview. While the plan is aside, figures are as with no plan.
- A use that the plan names always has rows. A project's or a service's description says "only in the plan" if the bill has no charge for it, within the project or service that's open.
- A charge's description says if the plan set it or added to it.

### Room on the screen
- A narrow screen shortens names before it drops columns. The heading wraps, and a description that's too long ends in "…" between words. So from 40 columns by 16 rows up, no number is cut short.
- A screen of under 21 rows has no description. In a table of projects, services or grants, the description names the chosen row, and at 80 by 24 a name of up to 60 columns is whole.
- With `--from`, a narrow screen gives the actual dates a line of their own. If there's no description, the rule below the table makes way for it.
- Warnings are whole, and wrap, if that leaves room for one row of the table. Otherwise they share one line, which begins with how many there are.
