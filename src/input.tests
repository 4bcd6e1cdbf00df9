import ./fixtures { date_text, money_text }

const grants_header = "grant,order,amount,starts,expires,services\n"
const charges_header = "date,project,service,amount\n"

fn describe(mistake: Mistake) -> Text { "{mistake.line}: {mistake.problem.message()}" }

fn grants_mistake(rows: Str) -> Text {
  _ = read_grants(grants_header + rows) catch mistake { return describe(mistake) }
  "none"
}

fn charges_mistake(rows: Str) -> Text {
  _ = read_charges(charges_header + rows) catch mistake { return describe(mistake) }
  "none"
}

test "a grant is read with its list of services" {
  expect read_grants(grants_header + "Seed,2,1500.5,1970-01-02,1970-02-01, compute ;DNS;\n") == [
    GrantRow {
      line: 2,
      name: "Seed",
      order: 2,
      amount: 150_050,
      starts: 1,
      expires: 31,
      services: ["compute", "DNS"],
    },
  ]
}

test "a spreadsheet's export is read, whatever its columns' order and case" {
  text = "\u{feff}Amount, Date ,Note,SERVICE,Project\r\n0.07,1970-01-03,,dns,\"A, B\"\r\n,,,,\r\n"
  expect read_charges(text) == [ChargeRow { day: 2, project: "A, B", service: "dns", amount: 7 }]
}

test "extra columns are ignored, even if they share a name" {
  text = "date,Tag,project,service,amount,tag\n1970-01-03,x,Blog,dns,0.07,y\n"
  expect read_charges(text) == [ChargeRow { day: 2, project: "Blog", service: "dns", amount: 7 }]
}

test "a missing column is reported on the line of the header" {
  expect read_charges("\n\ndate,project,amount\n") fails Mistake {
    file: :charges,
    line: 3,
    problem: :no_column("service"),
  }
}

test "an amount is never rounded or guessed at" {
  amount = each("0.001", "\"1,200.00\"", "$5", "five", "99999999999999999999")
  expect charges_mistake("2027-01-01,a,b,{amount}")
    == "2: the amount isn't a whole number of cents, written like 1234.50"
}

test "a charge that's wrong is refused, with its line" {
  expect charges_mistake("2027-01-01,a,b,1\n\n2027-01-01,a,b,-1") == "4: the amount is negative"
  expect charges_mistake("2027-02-29,a,b,1") == "2: the date cell isn't a date such as 2027-01-31"
  expect charges_mistake("2027-01-01, ,b,1") == "2: the project cell is blank"
  expect read_charges(
    charges_header + each("2027-01-01,a,b,1,200.00", "2027-01-01,a,b")
  ) fails Mistake { file: :charges, line: 2, problem: :not_csv(:wrong_cell_count) }
}

test "a grant that's wrong is refused, with its line" {
  expect grants_mistake("A,first,1,2027-01-01,2027-01-01,b") == "2: the order isn't a whole number"
  expect grants_mistake("A,1,1,2027-01-02,2027-01-01,b") == "2: the grant expires before it starts"
  expect grants_mistake("A,1,1,2027-01-01,2027-01-01,;") == "2: the services cell is blank"
  expect grants_mistake("A,1,1,2027-01-01,2027-01-01,b\na,2,1,2027-01-01,2027-01-01,b")
    == "3: an earlier grant has the same name"
}

const used_header = "grant,order,amount,starts,expires,services, Used_Before\n"

fn used_before(gift: Str, used: Str) -> Text {
  grants = read_grants(used_header + "A,1,{gift},2027-01-01,2027-01-01,b,{used}") catch mistake {
    return describe(mistake)
  }

  if grants[0].used_before is some(cents) { "{cents}" } else { "unknown" }
}

test "a grant may say what it used before the bill, up to the whole gift" {
  expect used_before("500", each("", " ", "\u{a0}")) == "unknown"
  expect used_before("500", "0.00") == "0" and used_before("500", " 450.5 ") == "45050"
  expect used_before("500", "500.00") == "50000"
}

test "earlier use is refused if it's malformed, negative or more than the grant" {
  expect used_before("500", "500.01") == "2: the used_before is more than the grant's amount"
  expect used_before("500", "-1.00") == "2: the used_before is negative"
  expect used_before("500", each("half", "0.001", "$5", "99999999999999999999"))
    == "2: the used_before isn't a whole number of cents, written like 1234.50"
}

test "earlier use doesn't count toward the limit on a file's total" {
  expect used_before("10000000000", "10000000000") == "1000000000000"
}

test "used_before can't be there twice, though it's only an extra column among charges" {
  expect read_grants("used_before," + used_header) fails Mistake {
    file: :grants,
    line: 1,
    problem: :not_csv(:duplicate_column),
  }

  expect read_charges("used_before,used_before,{charges_header}x,y,1970-01-03,a,b,1").size == 1
}

test "a file's total has a limit" {
  largest = "2027-01-01,a,b,10000000000.00\n"
  expect charges_mistake(largest) == "none"
  expect charges_mistake(largest + "2027-01-01,a,b,0.01")
    == "3: the amounts add up to more than 10,000,000,000.00"
}

test "there may be no grants, but there has to be a charge" {
  expect grants_mistake("") == "none"
  expect charges_mistake("") == "1: there are no charges"
}

test "a file that's empty or of the wrong kind lacks a column" {
  expect read_grants(each("", charges_header)) fails Mistake {
    file: :grants,
    line: 1,
    problem: :no_column("grant"),
  }
}

test "no text makes a reader panic" (rows: Text) {
  _ = grants_mistake(rows)
  _ = charges_mistake(rows)
  _ = used_before("500", rows)
  _ = plan_mistake([rows])
}

type Amount = Int where 0 <= it <= 100_000_000_000

// Each has a character that CSV quotes, or that isn't ASCII.
const names: List<Text> = ["Web", "A, B", "The \"Map\"", "Café", "two\nlines"]

fn quoted(text: Str) -> Text { "\" {text.replace("\"", "\"\"")} \"" }

// Writes a file whose columns have been rotated by `turn` places.
fn file_of(rows: [List<Text>], turn: u8) -> Text {
  rows.map(row => (row[turn % row.size..] + row[..turn % row.size]).join(",")).join("\r\n")
}

test "charges are read back as they were written, in order" (
  drawn: [(Day, u8, u8, Amount); 6],
  turn: u8,
) {
  charges = drawn[..].map(((day, project, service, amount)) => ChargeRow {
    day,
    project: names[project % names.size],
    service: names[service % names.size],
    amount,
  })

  var rows: List<List<Text>> = [["date", "project", "service", "amount"]]
  for row in charges {
    rows.push([
      date_text(row.day),
      quoted(row.project),
      quoted(row.service),
      money_text(row.amount),
    ])
  }

  expect read_charges(file_of(rows, turn)) == charges
}

test "grants are read back as they were written, in order" (
  drawn: [(Int, Amount, Amount?, Day, Day, [u8; 3]); 5],
  turn: u8,
) {
  var grants = List<GrantRow>()
  var rows: List<List<Text>> = [
    ["grant", "order", "amount", "starts", "expires", "services", "used_before"],
  ]
  for at, (order, amount, spent, one_day, other_day, listed) in drawn {
    (starts, expires) = (min(one_day, other_day), max(one_day, other_day))
    services = listed[..1 + listed[0] % 3].map(service => names[service % names.size])
    used = spent.map(cents => cents % (amount + 1))
    line = file_of(rows, turn).count("\n") + 2
    grants.push(GrantRow {
      line,
      name: names[at],
      order,
      amount,
      used_before: used,
      starts,
      expires,
      services,
    })

    rows.push([
      quoted(names[at]),
      "{order}",
      money_text(amount),
      date_text(starts),
      date_text(expires),
      quoted(services.join(" ; ")),
      used.map(cents => money_text(cents)) else "",
    ])
  }

  expect read_grants(file_of(rows, turn)) == grants
}

// Some are alike, and some resemble a column that's needed.
const extra_columns: List<Text> = ["", "note", " NOTE", "amount due", "grant", "dates"]

test "whatever columns and blank lines are added, the same charges are read" (
  extras: [(u8, u8, Text); 4],
  blank_lines: u8,
  repeated: u8?,
) {
  var rows: List<List<Text>> = [
    ["date", "project", "service", "amount"],
    ["1970-01-03", "Blog", "dns", "0.07"],
  ]
  if repeated is some(at) {
    rows[0].push(rows[0][at % 4].upper_ascii())
    rows[1].push(rows[1][at % 4])
  }

  for (place, name, value) in extras {
    at = place % (rows[0].size + 1)
    rows[0].insert(at, extra_columns[name % extra_columns.size])
    rows[1].insert(at, quoted(value))
  }

  text = "\n".repeat(blank_lines) + file_of(rows, 0)
  if repeated is none {
    expect read_charges(text) == [ChargeRow { day: 2, project: "Blog", service: "dns", amount: 7 }]
  } else {
    // There's no telling which of the two was meant.
    expect read_charges(text) fails Mistake {
      file: :charges,
      line,
      problem: :not_csv(:duplicate_column),
    } and line == Int(blank_lines) + 1
  }
}

const plan_header = "change,project,service,amount,from,to\n"

fn plan_mistake(rows: [Str]) -> Text {
  _ = read_plan(plan_header + rows.join("\n")) catch mistake { return describe(mistake) }
  "none"
}

test "a plan is read, whatever its columns' order and case" {
  rows = read_plan("""
    To,From,Amount,Note,Service,Project,Change
    ,1970-01-02,1.50,,web, Site ,Daily
    1970-01-01,1970-01-01,0,,web,Site,daily
    ,1970-01-03,2,,dns,Site,once
    ,,,,,,
    1970-02-01,1970-01-01,3,,dns,Site,monthly
    1971-12-31,1970-01-01,4,,dns,Site,YEARLY
    ,1970-01-04,,ended,,Site,close
    """)
  expect rows.all(row => row.project == "Site")
  expect rows.map(row => (row.line, row.service, row.changes)) == [
    (2, "web", [:daily(Daily { amount: 150, first_day: 1, last_day: last_calendar_day })]),
    (3, "web", [:daily(Daily { amount: 0, first_day: 0, last_day: 0 })]),
    (4, "dns", [:fee(200, 2)]),
    (6, "dns", [:fee(300, 0), :fee(300, 31)]),
    (7, "dns", [:fee(400, 0), :fee(400, 365)]),
    (8, none, [:close(3)]),
  ]
}

test "a plan may have no rows, but it needs all of its columns" {
  expect plan_mistake([]) == "none"
  expect read_plan("change,project,service,amount,from") fails Mistake {
    file: :plan,
    line: 1,
    problem: :no_column("to"),
  }
}

test "a plan's row is refused if a cell is wrong, is missing or should be blank" {
  (row, message) = each(
    ("weekly,Site,web,1,2027-01-01,", "the change isn't daily, once, monthly, yearly or close"),
    (",Site,web,1,2027-01-01,", "the change cell is blank"),
    ("close,,,,2027-01-01,", "the project cell is blank"),
    ("daily,Site,,1,2027-01-01,", "the service cell is blank"),
    ("once,Site,web,,2027-01-01,", "the amount cell is blank"),
    ("daily,Site,web,1,,", "the from cell is blank"),
    ("yearly,Site,web,1,2027-01-01,", "the to cell is blank"),
    ("daily,Site,web,-1,2027-01-01,", "the amount is negative"),
    ("daily,Site,web,1,2027-01-01,never", "the to cell isn't a date such as 2027-01-31"),
    ("daily,Site,web,1,2027-02-01,2027-01-31", "the to date is before the from date"),
    ("monthly,Site,web,1,2027-02-01,2027-01-31", "the to date is before the from date"),
    ("once,Site,web,1,2027-01-01,2027-01-01", "the to cell should be blank for this change"),
    ("close,Site,web,,2027-01-01,", "the service cell should be blank for this change"),
    ("close,Site,,0,2027-01-01,", "the amount cell should be blank for this change"),
    ("close,Site,,,2027-01-01,2027-01-01", "the to cell should be blank for this change"),
  )
  expect plan_mistake([row]) == "2: {message}"
}

test "a row may give 120 fees, and no more" {
  (kind, most, too_many) =
    each(("monthly", "2036-12-31", "2037-01-01"), ("yearly", "2146-12-31", "2147-01-01"))
  expect plan_mistake(["{kind},Site,web,1,2027-01-01,{most}"]) == "none"
  expect plan_mistake(["{kind},Site,web,1,2027-01-01,{each(too_many, "9999-12-31")}"])
    == "2: the row gives more than 120 fees"
}

test "each row's amount counts once toward a plan's total" {
  largest = "monthly,Site,web,10000000000,2027-01-01,2027-12-31"
  expect plan_mistake([largest]) == "none"
  expect plan_mistake([largest, "daily,Site,web,0.01,2027-01-01,"])
    == "3: the amounts add up to more than 10,000,000,000.00"
}

type EarlyDay = Int where 0 <= it <= 15

test "the first daily row that shares a day with an earlier one for its use is refused" (
  drawn: [(Bool, EarlyDay, EarlyDay?); 4],
) {
  var rows = List<Text>(), taken = Set<(Bool, Int)>(), expected: Text = "none"
  for at, (is_web, from, length) in drawn {
    service = if not is_web { "dns" } else if at % 2 == 0 { "web" } else { "WEB" }
    to = length.map(days => from + days / 4)
    rows.push("daily,Site,{service},1,{date_text(from)},{to.map(day => date_text(day)) else ""}")
    for day in from..=(to else 20) {
      if not taken.add((is_web, day)) and expected == "none" {
        expected =
          "{at + 2}: an earlier daily row for this project and service has one of the same days"
      }
    }
  }

  expect plan_mistake(rows) == expected
}

test "a project can be closed only once" {
  expect plan_mistake(["close,Site,,,2027-01-01,", "close,site,,,2026-01-01,"])
    == "3: an earlier row closes the same project"
}
