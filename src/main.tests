// These tests run the real main on a fake terminal. Time is simulated, so waiting takes no time.
import sockets { FakeSignals }
import system { FakeDisk, FakeEnv, FakeLog, FakeStdin, FakeStdout }
import unix { FakeTerminal }
import ./fixtures {
  charge_columns, daily_charges, december, gift, plan_columns, two_months, with_used_before,
}

fn disk_with_bill() -> FakeDisk {
  var disk = FakeDisk.new()
  disk.files["grants.csv"] = copy """
    grant,order,amount,starts,expires,services
    Gift,1,10.00,2027-01-01,2027-12-31,hosting
    """.bytes
  disk.files["charges.csv"] = copy """
    date,project,service,amount
    2027-01-01,Blog,hosting,3.00
    2027-01-02,Blog,hosting,1.00
    """.bytes
  disk
}

with Env = FakeEnv { vars: Map(), arguments: ["grants.csv", "charges.csv"] },
  Fs, Disk = disk_with_bill(),
  Log = FakeLog.new(),
  Signals = FakeSignals.new(),
  Stdin = FakeStdin { input: [], stays_open: true },
  Stdout, Console = FakeStdout.new(),
  Terminal = FakeTerminal.new()

// Each row of grants ends with its `used_before`.
fn write_bill(grants: Text = "{gift},", charges: [Text] = two_months) {
  Fs.files["grants.csv"] = concat([with_used_before, "\n", grants])
  Fs.files["charges.csv"] = concat([charge_columns, "\n", charges.join("\n")])
}

// Writes a plan, and asks for it.
fn write_plan(rows: Str) {
  Fs.files["plan.csv"] = concat([plan_columns, "\n", rows])
  Env.arguments.extend(["--plan", "plan.csv"])
}

fn gift_for(services: Str) -> Text { "Gift,1,1000.00,2026-12-01,2027-11-30,\"{services}\"," }

test "q quits, and the terminal is put back" {
  // If the q were lost, the program would rightly keep running.
  run_as_written()
  Stdin.after(2s, "q")
  expect main() == 0 and Terminal.mode is :normal
  expect Stdout.out.contains("Blog")
}

test "Ctrl-C isn't a success" {
  run_as_written()
  Stdin.after(1s, "\x03")
  expect main() == 130
}

test "the terminal is put back after SIGTERM" {
  run_as_written()  // If the signal were lost, the program would rightly keep running.
  Signals.after(1s, :term)
  _ = main()
  expect Terminal.mode is :normal and Signals.exit_signal == :term
}

test "it says so if there's no terminal" {
  Terminal.attached = false
  expect main() == 1 and Log.lines.any(line => line.contains("can't use the terminal"))
}

test "a mistake is reported with its file and line, and no bill is shown" {
  run_as_written()
  Fs.files["charges.csv"] = copy "date,project,service,amount\n2027-01-01,Blog,hosting,-3".bytes
  expect main() == 1 and Stdout.out.is_empty()
  expect Log.lines == [`credits: "charges.csv", line 2: the amount is negative`]
}

test "a wrong used_before is reported with the grants file and its line" {
  run_as_written()
  write_bill("Gift,1,500,2026-01-01,2026-06-30,web,{each("500.01", "-1.00", "half")}", december)
  expect main() == 1 and Stdout.out.is_empty()
  expect Log.lines[0].starts_with(`credits: "grants.csv", line 2: the used_before`)
}

test "a grant that starts with the bill can't have been used before it" {
  run_as_written()
  write_bill("Gift,1,500,2026-12-01,2027-11-30,web,0.01", december)
  expect main() == 1 and Stdout.out.is_empty()
  expect Log.lines == [
    `credits: "grants.csv", line 2: the used_before is above zero, but the grant doesn't start `
      + "before the bill's first day, 2026-12-01",
  ]

  write_bill("Gift,1,500,2026-12-01,2027-11-30,web,0.00", december)
  Stdin.after(1s, "q")
  expect main() == 0
}

test "a file that's missing is named" {
  run_as_written()
  _ = Fs.files.swap_remove("grants.csv")
  expect main() == 1 and Log.lines == [`credits: "grants.csv": no such file or folder`]
}

test "--recent chooses the days whose use is carried forward" {
  run_as_written()
  (days, cash_from) = each(("2", "~2027-01-06"), ("1", "~2027-01-09"))
  Env.arguments.extend(["--recent", days])
  Stdin.after(1s, "q")
  expect main() == 0 and Stdout.out.contains(cash_from)
}

test "--recent needs at least a day" {
  Env.arguments.extend(["--recent", "0"])
  expect main() == 2
}

test "--until chooses the period's last day, which may be the day after the bill's" {
  run_as_written()
  (until, credit) = each(("2027-01-03", "~2.00"), ("2027-01-04", "~4.00"))
  Env.arguments.extend(["--until", until])
  Stdin.after(1s, "q")
  expect main() == 0 and Stdout.out.contains(until) and Stdout.out.contains(credit)
}

test "--until is refused unless it's a date" {
  run_as_written()
  Env.arguments.extend(["--until", each("2027-02-30", "2027-02", "10000-01-01", "soon", "")])
  expect main() == 2 and Stdout.out.is_empty()
  expect Log.lines.any(line => line.contains("--until") and line.contains("date"))
}

test "--plan changes the forecast" {
  run_as_written()
  write_bill(charges: december)
  write_plan("daily,App,web,20.00,2027-02-01,")
  Stdin.after(1s, "q")
  expect main() == 0 and Stdout.out.contains("~2027-02-14")
}

test "a wrong row of the plan is reported with its file and line" {
  run_as_written()
  write_bill(charges: december)
  write_plan(
    each(
      "weekly,Site,web,1.00,2027-01-01,2027-06-30",
      "daily,Site,,1.00,2027-01-01,",
      "daily,Site,web,-1.00,2027-01-01,",
      "daily,Site,web,1.00,2027-02-01,2027-01-31",
      "once,Site,web,1.00,2027-01-01,2027-01-02",
      "monthly,Site,web,1.00,2027-01-01,",
      "monthly,Site,web,1.00,2027-01-01,2037-01-01",
      "close,Site,web,,2027-01-01,",
      "close,Stie,,,2027-01-01,",
    )
  )
  expect main() == 1 and Stdout.out.is_empty()
  expect Log.lines[0].starts_with(`credits: "plan.csv", line 2: `)
}

const january = "daily,Site,web,1.00,2027-01-01,2027-01-31"

test "of two daily rows that share a day, the later is reported" {
  run_as_written()
  write_bill(charges: december)
  write_plan("{january}\ndaily,SITE,web,2.00,2027-01-31,")
  expect main() == 1 and Log.lines[0].starts_with(`credits: "plan.csv", line 3: an earlier daily`)
}

test "a plan loads with no rows, with 120 fees, and with daily rows that only touch" {
  run_as_written()
  write_bill(charges: december)
  write_plan(
    each<Text>(
      "",
      "monthly,Site,web,1.00,2027-01-01,2036-12-31",
      "{january}\ndaily,SITE,web,2.00,2027-02-01,",
    )
  )
  Stdin.after(1s, "q")
  expect main() == 0
}

test "a plan that's missing is named" {
  run_as_written()
  Env.arguments.extend(["--plan", "plan.csv"])
  expect main() == 1 and Log.lines == [`credits: "plan.csv": no such file or folder`]
}

test "--from chooses the first day of the accounts, which may be the bill's last" {
  run_as_written()
  write_bill()
  (from, credit) =
    each(("2026-12-08", "240.00"), ("2026-12-31", " 10.00"), ("0000-01-01", "310.00"))
  Env.arguments.extend(["--from", from])
  Stdin.after(1s, "q")
  expect main() == 0 and Stdout.out.contains(from) and Stdout.out.contains(credit)
}

test "--from is refused if it's after the bill's last day" {
  run_as_written()
  write_bill()
  Env.arguments.extend(["--from", each("2027-01-01", "9999-12-31")])
  expect main() == 2 and Stdout.out.is_empty()
  expect Log.lines.any(line => line.contains("--from is after the bill's last day, 2026-12-31"))
}

test "--from is refused unless it's a date" {
  run_as_written()
  Env.arguments.extend(["--from", each("2026-02-30", "2026-12", "soon", "")])
  expect main() == 2 and Stdout.out.is_empty()
  expect Log.lines.any(line => line.contains("--from") and line.contains("date"))
}

test "a charge that --from leaves out is still checked" {
  run_as_written()
  var charges = copy two_months
  charges[0] = "2026-11-01,Site,web,-10.00"
  write_bill(charges: charges)
  Env.arguments.extend(["--from", "2026-12-01"])
  expect main() == 1 and Stdout.out.is_empty()
  expect Log.lines == [`credits: "charges.csv", line 2: the amount is negative`]
}

test "with --from, used_before is still checked against the file's first day" {
  run_as_written()
  write_bill("Gift,1,500,2026-11-15,2027-11-30,web,0.01")
  Env.arguments.extend(["--from", "2026-12-01"])
  expect main() == 1 and Log.lines[0].ends_with("the bill's first day, 2026-11-01")
}

test "--until may end the accounts on any day of the bill" {
  run_as_written()
  write_bill()
  (until, total) =
    each(("2026-11-01", " 10.00"), ("2026-12-10", "100.00"), ("2026-12-31", "310.00"))
  Env.arguments.extend(["--from", each("2025-12-01", "2026-11-01"), "--until", until])
  Stdin.after(1s, "q")
  expect main() == 0 and Stdout.out.contains(until) and Stdout.out.contains(total)
}

test "--until is refused if it's before --from" {
  run_as_written()
  write_bill()
  Env.arguments.extend(["--from", "2026-12-02", "--until", "2026-12-01"])
  expect main() == 2 and Stdout.out.is_empty()
  expect Log.lines.any(line => line.contains("--until is before --from"))
}

test "--until is refused if it's before the oldest charge" {
  run_as_written()
  write_bill()
  Env.arguments.extend(["--until", each("2026-10-31", "0000-01-01")])
  if each(false, true) { Env.arguments.extend(["--from", "0000-01-01"]) }
  expect main() == 2 and Stdout.out.is_empty()
  expect Log.lines.any(line => line.contains("--until is before the oldest charge, 2026-11-01"))
}

test "services that are separated by commas are refused, with the grants file and its line" {
  run_as_written()
  write_bill(gift_for(each("web, db", "web;db, mail")))
  if each(false, true) { write_plan("once,Site,db,1,2027-01-01,") }

  Stdin.after(1s, "q")
  expect main() == 1 and Stdout.out.is_empty()
  expect Log.lines[0].starts_with(`credits: "grants.csv", line 2: `)
  expect Log.lines[0].contains("semicolons separate services")
}

test "semicolons separate services, and one that's billed may have a comma" {
  run_as_written()
  (listed, billed) = each(("web; db", "web"), ("Web, EU", "web, eu"))
  write_bill(gift_for(listed), daily_charges("Site,\"{billed}\",10.00"))
  Stdin.after(1s, "q")
  expect main() == 0 and Stdout.out.contains("310.00")
}

// Some are the same name, and some are part of another.
table Spelling | written: Str | meant: Str {
  web          | "web"        | "web"
  db           | "db"         | "db"
  both         | "web, db"    | "web, db"
  shouted      | " WEB, DB "  | "web, db"
  unspaced     | "web,db"     | "web,db"
  three        | "web, db, x" | "web, db, x"
  trailing     | "web,"       | "web,"
}

test "a grant loads just if each of its services with a comma is billed or planned" (
  grants: [(Spelling, Spelling?); 2],
  billed: [Spelling; 2],
  planned: Spelling?,
) {
  run_as_written()
  lists = grants[..].map(((first, second)) => [first, second else first])
  rows = List.filled_by(lists.size, at => {
    "G{at},{-at},5,2026-12-01,2027-11-30,\"{lists[at].map(name => name.written).join(";")}\","
  })

  write_bill(rows.join("\n"), billed[..].map(name => "2026-12-01,Site,\"{name.written}\",0"))
  if planned is some(name) { write_plan("once,App,\"{name.written}\",1,2027-01-01,") }

  known = [billed[0], billed[1], planned else billed[0]].map(name => name.meant)
  wrong = lists.find_where(names => {
    names.any(name => name.meant.contains(",") and not known.has(name.meant))
  })

  Stdin.after(1s, "q")
  expect main() == if wrong is none { 0 } else { 1 }
  if wrong is some(at) {
    expect Log.lines[0].starts_with("credits: \"grants.csv\", line {at + 2}: ")
  }
}

test "a service with a comma is billed, even if --from leaves its charge out" {
  run_as_written()
  charges = two_months + [`2026-11-10,Site,"db, eu",5.00`]
  write_bill(gift_for("web;db, eu"), charges)
  Env.arguments.extend(["--from", "2026-12-01"])
  Stdin.after(1s, "q")
  expect main() == 0 and Stdout.out.contains("310.00")
}

test "of several mistakes in the files only the first is reported, and none in the dates" {
  run_as_written()
  (used, closed, message) = each(
    ("0.01", "Stie", `"grants.csv", line 2: the used_before is above zero`),
    ("", "Stie", `"plan.csv", line 2: it closes a project`),
    ("", "Site", `"grants.csv", line 2: "web, db" isn't a service`),
  )
  write_bill(gift_for("web, db") + used)
  write_plan("close,{closed},,,2027-01-01,")
  Env.arguments.extend(["--from", "2027-01-02", "--until", "2026-10-01"])
  expect main() == 1 and Stdout.out.is_empty()
  expect Log.lines is [only] and only.starts_with("credits: {message}")
}

test "a wrong used_before is reported before the plan is even opened" {
  run_as_written()
  write_bill(gift_for("web") + "0.01")
  Env.arguments.extend(["--plan", "missing.csv"])
  expect main() == 1 and Log.lines is [only] and only.contains("the used_before")
}

test "if both dates are wrong, only --from is reported" {
  run_as_written()
  write_bill()
  write_plan("close,Site,,,2027-01-01,")
  Env.arguments.extend(["--from", "2027-01-02", "--until", "2026-10-01"])
  expect main() == 2 and Stdout.out.is_empty()
  expect Log.lines.any(line => line.contains("--from is after the bill's last day, 2026-12-31"))
  expect not Log.lines.any(line => line.contains("--until is"))
}

test "q quits from the help" {
  run_as_written()
  write_bill()
  Stdin.after(1s, "\x1b[Cc\x1b[H\x1b[6~\x1b[5~?")  // Right, c, Home, Page Down, Page Up and ?
  Stdin.after(2s, "q")
  expect main() == 0 and Stdout.out.contains("Help")
}
