// Bills that several modules' tests share.
import time
import ./bill { Bill }
import ./input
import ./ledger { Day }

pub fn day(date: Str) -> Day {
  (time.Date.parse(date) else panic("that's no date")).day_number()
}

// Makes a bill from the rows of the two files, without their headers.
pub fn bill_of(grants: [Str], charges: [Str]) -> Bill {
  {
    Bill.new(
      input.read_grants("grant,order,amount,starts,expires,services\n{grants.join("\n")}"),
      input.read_charges("date,project,service,amount\n{charges.join("\n")}"),
    )
  } catch mistake {
    panic("line {mistake.line}: {mistake.problem.message()}")
  }
}
