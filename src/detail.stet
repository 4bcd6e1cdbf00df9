// Describes the selected row in sentences, with what its columns have no room for.
import extra/tui { Run, Style }
import ./bill { Bill }
import ./columns
import ./fates { Fate }
import ./figures { date, money, plain }
import ./ledger { Basis, Cents, Grant }
import ./prose { Sentence, on_one_line }
import ./report { Entry, Report, Row }
import ./schedule { Terms }
import ./scope { Grouping, Payer }
import ./summary { Totals }

// It begins with the row's name, which the table may have had to shorten.
pub fn of_chosen_row(row: Row, grouping: Grouping, report: Report) -> List<Sentence> {
  bill = report.bill
  sentences = of_row(row, report)

  // A grant's terms begin with its name already.
  if grouping is :grant and row.scope.grant() is not none { return sentences }
  name = row.scope.name(grouping, bill) else panic("a row is one of its grouping")
  var title: Sentence = [Run { text: on_one_line(name), style: Style { bold: true } }]

  // It shares the name's line, since a grant's description has none to spare.
  if grouping is not :grant and not row.scope.is_billed(bill) {
    title.push(figures.warning(": only in the plan"))
  }

  [title] + sentences
}

pub fn of_row(row: Row, report: Report) -> List<Sentence> {
  if row.scope.grant() is some(at) and row.fate is some(fate) { return of_grant(at, fate, report) }

  [
    [plain("Actual:    ")] + payers(row.actual, report.bill),
    [plain("Projected: ")] + payers(row.projected, report.bill),
  ] + about_cash_date(row)
}

pub fn of_charge(entry: Entry, report: Report) -> List<Sentence> {
  split = report.split(entry)
  charge = split.charge
  var days: Sentence = [date(entry.basis, charge.first_day)]
  if charge.last_day > charge.first_day {
    days.extend([plain(" to "), date(entry.basis, charge.last_day)])
  }

  project = report.bill.projects[charge.item.project]
  service = report.bill.services[charge.item.service]
  cash_from =
    columns.cash_from(report.cash_date_of(charge.item), report.is_item_ended_by_plan(charge.item))
  [
    [plain("{project} › {service}: {entry.basis.name} charge for ")] + days,
    [money(entry.basis, charge.amount), plain(" = ")]
      + payments(entry.basis, Payer.of_split(split), " + ", report.bill),
    [plain("Costs cash: "), cash_from],
  ] + if entry.basis is :projected { about_plan(report.terms_of(charge)) } else { [] }
}

fn about_plan(terms: Terms) -> List<Sentence> {
  daily = terms.daily.map(amount => "sets {money(:projected, amount).text} a day")
  fees = terms.fees.map(amount => "adds {money(:projected, amount).text} in fees")
  changes = [daily, fees].filter_map(change => change)
  if changes.is_empty() { [] } else { [[plain("The plan {changes.join(" and ")}.")]] }
}

fn payers(totals: Totals, bill: Bill) -> Sentence {
  var paid = List<(Payer, Cents)>()
  for at, amount in totals.by_grant { paid.push((:grant(at), amount)) }
  paid.push((:cash, totals.cash))
  payments(totals.basis, paid.filter(((_, amount)) => amount > 0), " · ", bill)
}

fn payments(basis: Basis, paid: [(Payer, Cents)], separator: Str, bill: Bill) -> Sentence {
  if paid.is_empty() { return [plain("nothing")] }
  var runs = List<Run>()
  for at, (payer, amount) in paid {
    if at > 0 { runs.push(plain(separator)) }
    runs.extend([plain("{payer.name(bill)} "), money(basis, amount)])
  }

  runs
}

fn about_cash_date(row: Row) -> List<Sentence> {
  if row.cash_date != row.baseline {
    cash_from = columns.cash_from(row.baseline, row.is_ended_by_plan)
    return [[plain("Costs cash, without the preview: "), cash_from]]
  }

  since = row.baseline.since else return []
  begins = row.baseline.begins else return []
  [
    [
      plain("Part has cost cash since "),
      date(:actual, since),
      plain(". More of it will from "),
      date(:projected, begins),
      plain("."),
    ],
  ]
}

fn of_grant(at: Size, fate: Fate, report: Report) -> List<Sentence> {
  bill = report.bill
  grant = bill.actual.grants[at]
  var sentences: List<Sentence> = [
    terms(grant, other_use(at, report)),
    balance(bill.actual.left[at], fate),
    services(grant, bill),
  ]
  if bill.may_overstate(grant) {
    sentences.push([
      figures.warning(
        "Fill in used_before. It began before the bill, so earlier use isn't counted."
      ),
    ])
  }

  sentences
}

// What the grant has spent outside the period.
fn other_use(at: Size, report: Report) -> List<Text> {
  var parts = List<Text>()
  if report.bill.actual.grants[at].used_before is some(used) {
    parts.push("{money(:actual, used).text} used before the bill")
  }

  earlier = report.credit_before_period(at)
  if earlier > 0 and report.period.from is some(day) {
    word = if parts.is_empty() { "used" } else { "more" }
    parts.push("{money(:actual, earlier).text} {word} before {date(:actual, day).text}")
  }

  later = report.credit_after_period(at)
  if later > 0 {
    parts.push("{money(:actual, later).text} paid after {date(:actual, report.period.until).text}")
  }

  parts
}

fn terms(grant: Grant, spent: [Text]) -> Sentence {
  var text = "{on_one_line(grant.name)} gave {money(:actual, grant.amount).text} "
  if not spent.is_empty() { text.add("({spent.join(", ")}) ") }
  text.add("for {date(:actual, grant.starts).text} to {date(:actual, grant.expires).text}.")
  [plain(text)]
}

fn balance(left: Cents, fate: Fate) -> Sentence {
  match fate {
    :used_up_before_bill => [plain("It was used up before the bill.")]
    :used_up(:actual, day) => [plain("It was used up on "), date(:actual, day), plain(".")]
    :unused(:actual, amount) => [money(:actual, amount), plain(" of it went unused.")]
    :used_up(:projected, day) => [
      money(:actual, left),
      plain(" is left, and will be used up on "),
      date(:projected, day),
      plain("."),
    ]
    :unused(:projected, amount) => [
      money(:actual, left),
      plain(" is left, of which "),
      money(:projected, amount),
      plain(" will expire unused."),
    ]
  }
}

// A service with no charges may be spelled differently in the two files, so point it out. Those
// come first, since a long list is cut short.
fn services(grant: Grant, bill: Bill) -> Sentence {
  var uncharged = List<Text>(), charged = List<Text>()
  for service in grant.services {
    if bill.charged.any(item => item.service == service) {
      charged.push(bill.services[service])
    } else {
      uncharged.push("{bill.services[service]} (no charges)")
    }
  }

  [plain("It may pay for {(uncharged + charged).join(", ")}.")]
}
