# Notes

## Open questions
None.

## Rules that must always hold
1. Every charge divides exactly, in cents, between credits and cash.
2. No credit pays for a service that isn't on its list, or for a day outside its dates.
3. What a grant used before the bill, has paid and will pay never adds up to more than was donated.
4. Credits are used in the donor's order, and we never pay cash while a credit could pay.
5. Projected charges are always marked, and never mixed into actual totals.
6. Excluding a project is only a preview: it changes no actual figure, and never makes another project pay cash sooner.
7. `--until` changes no cash date, no grant's unused amount, and nothing about who pays a charge.
8. A plan changes no actual amount, and nothing that's charged before its earliest date.
9. Each planned fee is charged exactly once on each of its days, after the bill and before its project closes.
10. Every actual charge from `--from` to `--until` is in the rows and lists exactly once, and no other is.
11. What a project is projected to cost, in credit and cash together, is the same with `--from` as without it.
12. Missing recent days and repeated rows never pass without a warning, and no warning changes a figure.

## Other rules
- "Actual" ends on the date of the latest charge, or of `--until` if that's earlier. Today's date plays no part.
- Grants with the same `order` are used in the order of their rows.
- Charges of one day are paid in order of project name and then service name, which decides who gets a grant's last cents.
- Names that differ only in case, or in spaces around them, are the same. Two grants can't share a name.
- Two rows for the same day, project and service are two charges.
- Amounts are in one currency, with no symbol or commas, and a fraction of a cent is refused. A file's amounts may add up to 10,000,000,000.00, so that no projection can overflow. `used_before` is part of a gift, and doesn't add to that.
- A refund, or any other negative amount, is refused.
- A row that's wrong stops the load, with its file and line, and exit code 1. So does a file with no charges. There may be no grants.
- A grant's row is wrong if one of its services has a comma, and neither the charges nor the plan have that name. Another grant's list doesn't count, but a charge that `--from` or `--until` leaves out does.
- `used_before` is wrong if it's malformed, negative or more than the grant, or if it's above zero for a grant that starts on or after the bill's first day. The column can't be there twice.
- Only the rest of a grant can pay charges or expire unused. `used_before` is in no row's credit, cash or paid. The grant's description gives it beside the gift, and says if it used the grant up. A gift of 0.00 is never called used up.
- A grant that starts before the bill, with no `used_before`, counts as whole. Every page then warns that credit may be overstated, and for how many grants, and their descriptions name the column. Any amount, even 0.00, ends both warnings for that grant.
- Recent use is a flat average of each project's use of each service, so a service that's billed monthly can fall outside those days and show "no recent use". A day with no charge counts as no use. If the bill is shorter than the recent days, all of it is used.
- Projected credit, cash and paid, and the projected charges that are listed, cover just the days of the period that are after the bill's last. The period ends a year after the bill does, on the same date (28 February for 29 February, and 9999-12-31 at most), or on the date of `--until`. The heading gives that day.
- An `--until` that isn't a date, or is before `--from` or the oldest charge, is refused with the reason and exit code 2.
- Cash dates, "Date moves", the day that a grant is used up and what expires unused look beyond the period, as far as the grants and the plan need. A row says "never" if its projected charges end before any costs cash, or it's still covered on 9999-12-31.
- Projected charges are listed by stretches of days, in order of their first day, each with one payer and one daily rate. A day that has a fee, or is divided between payers, is listed alone, and a stretch stops at the period's end. A plan's row cuts only the stretches of the use that it names.
- A project's use of a service "costs cash already" if both its latest charge and its next projected one do. A row's projected date is the first on which anything else in it does.
- A row that pays cash now says "since", even if a grant will soon cover it.
- Excluding a project changes only the future. It stops being charged after the bill's last day, and the credit that it has used stays used.
- In a preview, a row that still costs cash keeps its "since" date, even if it was an excluded project that began paying then.
- "Credit expired unused" counts the grants whose last day is within the heading's actual dates, both included, even if `--from` is before the oldest charge. Without `--from` there's no first day. So a grant that expired after `--until`, and by the bill's last day, is in neither of the heading's figures.
- A grant's row has the date for all the use that it lists, whoever pays for that. Its "unused" amount is for the whole grant, even within one project.
- In a preview, "later" means that some of a row which cost cash already is now covered until the date shown, and "gone" that nothing more in it will begin to cost cash. A date is never said to move earlier.
- In a table of projects, services or grants, the description names the chosen row. At 80 by 24, a name of up to 60 columns is whole.
- A grant's description lists first the services that have no charges.
- A narrow screen shortens names and then drops whole columns. The heading wraps, and a description that's too long ends in "…" between words. So from 40 columns by 16 rows up, no number is cut short. A screen of under 21 rows has no description below the table.
- Warnings are whole, and wrap, if that leaves room for one row of the table. Otherwise they share one line, which begins with how many there are.

### The first day of the accounts
- `--from` leaves out the charges dated before it, and keeps those of that day. On or before the oldest charge, it changes no row's figures. One that isn't a date, or is after the bill's last day, is refused with the reason and exit code 2.
- "The bill" is still the whole file: for refusals and warnings, `used_before`, recent use, which rows there are, "only in the plan" and "no charges".
- Credit that paid a charge which is left out can't pay another, or expire unused. A grant's description gives that amount beside the gift, unless it's 0.00. The day that a grant was used up may be before `--from`.
- "Since" looks only at the charges from `--from` on, so it's never before `--from`. A use that has none of them doesn't cost cash already, and gets the date of its first projected cash.
- Every page gives the date of `--from` as it was asked for, beside the last actual day. On a narrow screen they have a line of their own, and if there's no description, the rule below the table makes way for it.

### A year that has ended
- An `--until` on or before the bill's last day leaves out the charges dated after it, and keeps those of that day. No projected charge is listed, and projected credit, cash and paid are ~0.00.
- Cash dates, "Date moves", warnings, which rows there are, and what becomes of each grant are as without `--until`. So a "since" date, or the day that a grant was used up, may be after it.
- Every page gives it as the last actual day, and says when the bill ends, even if that's the same day.
- A grant's description gives what the whole grant actually paid after it, beside the gift, unless that's 0.00. What's "left" is still what it has at the bill's end.

### The plan
A "use" is one project's use of one service.
- A `daily` row replaces a use's recent average on its days. On other days the average charges just the cents that it would with no plan.
- Fees come on top of daily use and of each other, and all that a use costs on one day is one charge. A day with a fee of 0.00 is still listed alone.
- A `close` ends all of a project's charges from its day on, whatever other rows say.
- The plan counts only after the bill's last day. Earlier rows are still checked, and their fees count toward a row's 120.
- A plan's row is wrong if its change is unknown, a cell is missing or should be blank, `to` is before `from`, it gives over 120 fees, it shares a day with an earlier `daily` row for that use, it closes a project again, or it closes one that neither the bill nor another row has.
- A change may be written in any case. A row's amount counts once toward the file's total, however many days it's for.
- A name is spelled as the charges or the grants have it, or else as it first is in the plan.
- A use that the plan names has rows whether or not it's ever charged. A project's or a service's description says "only in the plan" if the bill has no charge for it, within the project or service that's open. A grant's description still says "no charges" of a service that the bill has none for.
- A row says "none planned" if it would have a projected charge with no plan, and has none with it.
- A charge's description says if the plan set it or added to it.
- Excluding a project also drops its planned charges. "Date moves" compares with and without the exclusion, both under the plan, or both with it set aside.
- `w` sets the plan aside or brings it back, and keeps the page and any preview. While it's aside, figures are as with no plan, and rows that only the plan names say "no recent use".
- With `--plan`, every page says whether the plan applies, even if it has no rows. Without it, no page does, and `w` does nothing.
