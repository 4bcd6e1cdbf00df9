// Bills, and the parts to write one from, that several modules' tests share.
import time
import ./bill { Bill }
import ./ledger { Day }
import ./load
import ./period { Period }

pub fn day(date: Str) -> Day {
  (time.Date.parse(date) else panic("that's no date")).day_number()
}

pub fn date_text(number: Day) -> Text { "{time.Date.from_day_number(number)}" }

// Writes an amount as a file has it.
pub fn money_text(cents: Int) -> Text { "{cents / 100}.{(cents % 100).zero_pad(2)}" }

const usual_columns = "grant,order,amount,starts,expires,services"
pub const with_used_before = "grant,order,amount,starts,expires,services,used_before"
pub const charge_columns = "date,project,service,amount"
pub const plan_columns = "change,project,service,amount,from,to"

// Makes a bill from the rows of the files, without their headers.
pub fn bill_of(
  grants: [Text],
  charges: [Text],
  grant_columns: Str = usual_columns,
  plan: [Text]? = none,
) -> Bill {
  load.read_bill(plan is not none, file => match file {
    :grants => "{grant_columns}\n{grants.join("\n")}"
    :charges => "{charge_columns}\n{charges.join("\n")}"
    :plan => "{plan_columns}\n{(plan else []).join("\n")}"
  }) catch mistake {
    panic("{mistake.file.name}, line {mistake.line}: {mistake.problem.message()}")
  }
}

pub fn period_of(bill: Bill, from: Day? = none, until: Day? = none) -> Period {
  Period.new(bill, from, until) catch refusal { panic("{refusal.message()}") }
}

// Writes a charge such as "Site,web,10" for each day, by default of November and December 2026.
pub fn daily_charges(charge: Str, from: Str = "2026-11-01", to: Str = "2026-12-31") -> List<Text> {
  List.filled_by(day(to) - day(from) + 1, at => "{date_text(day(from) + at)},{charge}")
}

// Most tests of whole screens start from this grant, and from one of these two lists of charges.
pub const gift = "Gift,1,1000.00,2026-12-01,2027-11-30,web"
pub const two_months: List<Text> = daily_charges("Site,web,10.00")
pub const december: List<Text> = daily_charges("Site,web,10.00", from: "2026-12-01")

// Two projects use 3.00 of hosting a day between them, and Shop has a domain that no grant lists.
// Seed runs out on the second day, Main has 29.00 left after the third, and nothing uses Spare.
pub fn small_bill() -> Bill {
  bill_of(
    [
      "Main,2,34.00,2027-01-01,2027-01-31,hosting",
      "Seed,1,4.00,2027-01-01,2027-12-31,hosting",
      "Spare,3,50.00,2027-01-01,2027-01-20,video",
    ],
    [
      "2027-01-01,Blog,hosting,2.00",
      "2027-01-01,Shop,hosting,1.00",
      "2027-01-01,Shop,domain,0.10",
      "2027-01-02,Blog,hosting,2.00",
      "2027-01-02,Shop,hosting,1.00",
      "2027-01-02,Shop,domain,0.10",
      "2027-01-03,Blog,hosting,2.00",
      "2027-01-03,Shop,hosting,1.00",
      "2027-01-03,Shop,domain,0.10",
    ],
  )
}

// The positions of the names in `small_bill`.
pub const blog = 0
pub const shop = 1
pub const domain = 0
pub const hosting = 1
pub const seed = 0
pub const main_grant = 1
pub const spare = 2
