// Bills, and rows for them, that the tests of several subjects draw.
import /src/bill { Bill }
import /src/fixtures { bill_of, daily_charges, gift, two_months }
import /src/load

pub const lasting_gift = "Gift,1,1000,2026-12-01,9999-12-31,web"

pub const june_gift = "Gift,1,1000,2026-06-01,2027-05-31,web"

pub const expired_gift = "Gift,1,500,2026-01-01,2026-06-30,web"

pub const launch = "daily,App,web,20.00,2027-02-01,"

pub fn usual_bill(plan: [Text]? = none) -> Bill { bill_of([gift], two_months, plan: plan) }

// Old expires with 2,860.00 unused, and New runs out on 2026-10-27.
pub fn three_year_bill() -> Bill {
  bill_of(
    ["Old,1,5000,2025-06-01,2025-12-31,web", "New,2,3000,2026-01-01,2027-05-31,web"],
    daily_charges("Site,web,10", "2025-06-01", "2027-01-09"),
  )
}

// Its amounts are long, and a row has more payers than its description has room for.
pub fn wordy_bill(has_plan: Bool) -> Bill {
  plan: List<Text> = [
    "daily,Shop,web,12345.67,2027-01-01,",
    "monthly,Shop,web,23456.78,2027-01-18,2027-12-31",
    "once,Launch,video,34567.89,2027-03-01,",
    "close,Blog,,,2027-01-01,",
  ]
  bill_of(
    [
      "Past,0,15555.55,2026-01-01,2027-01-01,mail",
      "Community fund,1,1111.13,2027-01-01,2027-03-01,web",
      "Open archives,2,2222.17,2027-01-01,2027-03-01,web;mail",
      "Spring appeal,3,3333.19,2027-01-01,2027-03-01,web",
      "Nonprofit program,4,907123.51,2027-01-02,2027-05-01,web;mail",
    ],
    [
      "2027-01-01,Blog,web,10123.07",
      "2027-01-01,Shop,mail,1234.83",
      "2027-01-17,Blog,web,4123.01",
      "2027-01-17,Shop,web,6123.47",
      "2027-01-17,Shop,dns,1123.61",
    ],
    plan: if has_plan { plan } else { none },
  )
}

const sample_grants: [u8] = embed "../../samples/grants.csv"
const sample_charges: [u8] = embed "../../samples/charges.csv"

pub fn sample_bill() -> Bill {
  load.read_bill(false, file => {
    if file is :grants { sample_grants.utf8_lossy() } else { sample_charges.utf8_lossy() }
  })
}
