# Notes

## Open questions
- **Does excluding a project rewrite the past?** We assume not. The project stops being charged after the bill's last day, and the credit that it has used stays used.
- **How should a refund be handled?** The spec doesn't say whether it goes back to a grant or to cash, so a negative charge is refused, with its line.
- **Who gets a grant's last cents?** Charges of one day are paid in order of project name and then service name. A donor who shares them out differently will differ from us on that one day.
- **What is "recent usage"?** We take each project's use of each service over the bill's last 30 days, spread evenly. So a project that began last week is underestimated, and a yearly fee in that month is overestimated. `--recent` changes the number of days.

## Rules that must always hold
1. Every charge divides exactly, in cents, between credits and cash.
2. No credit pays for a service that isn't on its list, or for a day outside its dates.
3. No grant pays out more than was donated.
4. Credits are used in the donor's order, and we never pay cash while a credit could pay.
5. Projected charges are always marked, and never mixed into actual totals.
6. Excluding a project is only a preview: it changes no actual figure, and never makes another project pay cash sooner.
