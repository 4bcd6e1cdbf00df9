# Notes

## Open questions
- **Does excluding a project rewrite the past?** We assume not. The project stops being charged after the bill's last day, and the credit that it has used stays used.
- **How should a refund be handled?** The spec doesn't say whether it goes back to a grant or to cash, so a negative charge is refused, with its line.
- **Who gets a grant's last cents?** Charges of one day are paid in order of project name and then service name. A donor who shares them out differently will differ from us on that one day.
- **What is "recent usage"?** We take each project's use of each service over the bill's last 30 days, spread evenly. So a project that began last week is underestimated, and a yearly fee in that month is overestimated. A service that's billed monthly can fall outside those days and show "no recent use", and one row with a mistyped year moves them for every project. `--recent` changes the number of days.
- **How far should projected cash be added up?** We go past the last expiry of a grant with credit left, even if that credit runs out long before. So 100.00 that's dated 9999 turns 20.00 a day into ~58 million of projected cash. The dates are still right. A fixed period, such as a year, would be easier to budget from.
- **What if a grant began before the bill?** We count it as whole on the bill's first day. That can overstate what's left and what "expired unused", and make cash dates too late. Only that grant's description warns of it. We could warn on every page, or ask for an opening balance.
- **Which date matters for a row that pays cash now, when a grant will soon cover it?** It says "since", and not when that grant will begin or run out. A preview then says "same", even if the grant would last longer. Its list of charges has those dates.
- **Should there be a way to read what doesn't fit?** At 80 columns, projects whose names differ only near the end can look alike until one is opened. A long description is cut, and with it the "(no charges)" that points out a misspelled service in a grant. The only remedy is a larger window.

## Rules that must always hold
1. Every charge divides exactly, in cents, between credits and cash.
2. No credit pays for a service that isn't on its list, or for a day outside its dates.
3. No grant pays out more than was donated.
4. Credits are used in the donor's order, and we never pay cash while a credit could pay.
5. Projected charges are always marked, and never mixed into actual totals.
6. Excluding a project is only a preview: it changes no actual figure, and never makes another project pay cash sooner.

## Other rules
- "Actual" ends on the date of the latest charge. Today's date plays no part.
- Grants with the same `order` are used in the order of their rows.
- Names that differ only in case, or in spaces around them, are the same. Two grants can't share a name.
- Two rows for the same day, project and service are two charges.
- Amounts are in one currency, with no symbol or commas, and a fraction of a cent is refused. A file's amounts may add up to 10,000,000,000.00, so that no projection can overflow.
- A row that's wrong stops the load, with its file and line, and exit code 1. So does a file with no charges. There may be no grants.
- A day with no charge counts as no use. If the bill is shorter than the recent days, all of it is used.
- The projection runs past the last expiry of a grant with credit left, by as many days as were averaged, so that each row in use gets a date. It stops at 9999-12-31, and a row that's still covered then says "never".
- Projected charges are listed by stretches of days, in order of their first day, each with one payer. A day that's divided between payers is listed alone.
- A project's use of a service "costs cash already" if both its latest charge and its next projected one do. A row's projected date is the first on which anything else in it does.
- In a preview, a row that still costs cash keeps its "since" date, even if it was an excluded project that began paying then.
- A grant's row has the date for all the use that it lists, whoever pays for that. Its "unused" amount is for the whole grant, even within one project.
- In a preview, "later" means that some of a row which cost cash already is now covered until the date shown, and "gone" that nothing more in it will begin to cost cash. A date is never said to move earlier.
- A narrow screen shortens names and then drops whole columns. The heading wraps, and a description that's too long ends in "…" between words. So from 40 columns by 16 rows up, no number is cut short. A screen of under 21 rows has no description below the table.
