// The columns of a list of charges, and what each says about a charge.
import extra/tui { Run }
import ./bill { Bill }
import ./cash_dates { CashDate }
import ./columns { cash_from }
import ./figures { date, is_marked, marked, money, plain }
import ./grid { Column }
import ./ledger { Basis, Cents, Split }
import ./report { Entry, Report, Row }
import ./scope { Payer, Scope }

// `share` is the part that the scope's one payer paid.
pub table Field | title: (Str, Str)      | content: grid.Content | priority: Int {
  date          | ("", "Date")           | :words                | 9
  days          | ("", "Days")           | :number               | 4
  project       | ("", "Project")        | :name                 | 6
  service       | ("", "Service")        | :name                 | 5
  charge        | ("Whole", "charge")    | :number               | 8
  credit        | ("", "Credit")         | :number               | 2
  cash          | ("", "Cash")           | :number               | 3
  share         | ("Its", "share")       | :number               | 7
  paid_by       | ("", "Paid by")        | :name                 | 7
  cash_from     | ("Costs cash", "from") | :words                | 1
}

pub fn fields(scope: Scope) -> List<Field> {
  Field.all.filter(field => match field {
    :project => scope.project is none
    :service => scope.service is none
    :credit | :cash => scope.payer is none
    :share => scope.payer is not none
    :date | :days | :charge | :paid_by | :cash_from => true
  })
}

pub fn column(field: Field) -> Column {
  Column { title: (field.title.0, field.title.1), content: field.content, priority: field.priority }
}

pub fn cell(field: Field, entry: Entry, scope: Scope, report: Report) -> Run {
  claim if entry.basis == :projected and field is :date | :charge | :credit | :cash | :share {
    is_marked(result)
  }

  claim if field is :cash_from
      and report.cash_date_of(report.split(entry).charge.item) is some(shown) {
    shown.begins is none or is_marked(result)
  }

  split = report.split(entry)
  charge = split.charge
  style = figures.style_of(entry.basis)
  match field {
    :date => date(entry.basis, charge.first_day)
    :days => Run { text: "{charge.last_day - charge.first_day + 1}", style }
    :project => Run { text: report.bill.projects[charge.item.project], style }
    :service => Run { text: report.bill.services[charge.item.service], style }
    :charge => money(entry.basis, charge.amount)
    :credit => money(entry.basis, charge.amount - split.cash)
    :cash => money(entry.basis, split.cash)
    :share => money(entry.basis, share(split, scope))
    :paid_by => Run { text: payer_names(split, report.bill), style }
    :cash_from =>
      cash_from(report.cash_date_of(charge.item), report.is_item_ended_by_plan(charge.item))
  }
}

fn share(split: Split, scope: Scope) -> Cents {
  Payer.of_split(split).sum(((payer, amount)) => if scope.has_payer(payer) { amount } else { 0 })
}

fn payer_names(split: Split, bill: Bill) -> Text {
  Payer.of_split(split).map(((payer, _)) => payer.name(bill)).join(" + ")
}

// The list has two totals, one for each basis.
pub fn total_cell(field: Field, basis: Basis, total: Row) -> Run {
  claim if basis == :projected { result.text.is_empty() or is_marked(result) }

  totals = total.totals(basis)
  match field {
    :date => marked(basis, if basis is :actual { "Actual" } else { "Projected" })
    :charge if total.scope.payer is none => money(basis, totals.credit() + totals.cash)
    :share => money(basis, totals.credit() + totals.cash)
    :credit => money(basis, totals.credit())
    :cash => money(basis, totals.cash)
    else => plain("")
  }
}

// No projection can change the actual total.
pub proof fn actual_total_ignores_the_projection(field: Field, a: Row, b: Row) {
  require a.scope == b.scope, a.actual == b.actual
  claim total_cell(field, :actual, a) == total_cell(field, :actual, b)
}

// A list may be too long to measure, so this stands in for the widest cell of each column,
// among the charges that have one payer.
pub fn widest_cell(field: Field, largest_charge: Cents, report: Report) -> Run {
  bill = report.bill
  match field {
    :date => date(:projected, bill.last_day)
    :days => plain("{report.period.until - report.last_actual_day()}")
    :project => longest(bill.projects)
    :service => longest(bill.services)
    :charge | :credit | :cash | :share => money(:projected, largest_charge)
    :paid_by => longest(List.filled_by(bill.actual.grants.size, at => Payer.grant(at).name(bill)))
    :cash_from => cash_from(CashDate { since: bill.last_day, begins: bill.last_day })
  }
}

fn longest(names: [Text]) -> Run { plain(names.max_by(name => grid.cell_width(name)) else "") }
