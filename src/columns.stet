// The columns of a page, and what each says about a row.
import extra/tui { Run }
import ./bill { Bill }
import ./cash_dates { CashDate }
import ./figures { date, is_marked, money, plain }
import ./grid { Column }
import ./ledger { Basis }
import ./report { Row }
import ./scope { Grouping, Scope }

pub type Field =
  | name(Grouping)
  | credit(Basis)
  | cash(Basis)
  | paid(Basis)
  | expires
  | unused
  | cash_from
  | moves

// A row that has one payer needs only one amount for each basis.
pub fn fields(scope: Scope, grouping: Grouping, is_preview: Bool) -> List<Field> {
  var shown: List<Field> = [:name(grouping)]
  for basis in Basis.all {
    if grouping is :grant or scope.payer is not none {
      shown.push(:paid(basis))
    } else {
      shown.extend([:credit(basis), :cash(basis)])
    }
  }

  if grouping is :grant { shown.extend([:unused, :expires]) }
  shown.push(:cash_from)
  if is_preview { shown.push(:moves) }
  shown
}

table title_of(grouping: Grouping) -> Str {
  :project => "Project"
  :service => "Service"
  :grant   => "Grant"
}

pub fn column(field: Field) -> Column {
  match field {
    :name(grouping) => Column { title: ("", title_of(grouping)), content: :name, priority: 9 }
    :credit(basis) => amount_column(basis, "credit", if basis is :actual { 4 } else { 1 })
    :cash(basis) => amount_column(basis, "cash", if basis is :actual { 5 } else { 2 })
    :paid(basis) => amount_column(basis, "paid", if basis is :actual { 5 } else { 2 })
    :expires => Column { title: ("", "Expires"), content: :words, priority: 3 }
    :unused => Column { title: ("Unused", "at expiry"), content: :number, priority: 6 }
    :cash_from => Column { title: ("Costs cash", "from"), content: :words, priority: 8 }
    :moves => Column { title: ("Date", "moves"), content: :number, priority: 7 }
  }
}

fn amount_column(basis: Basis, title: Str, priority: Int) -> Column {
  Column {
    title: (if basis is :actual { "Actual" } else { "Projected" }, title),
    content: :number,
    priority,
    style: figures.style_of(basis),
  }
}

pub fn cell(field: Field, row: Row, bill: Bill) -> Run {
  // An actual column has the row's actual totals, and nothing else.
  claim if field is :credit(:actual) { result == money(:actual, row.actual.by_grant.sum()) }
  claim if field is :cash(:actual) { result == money(:actual, row.actual.cash) }
  claim if field is :paid(:actual) {
    result == money(:actual, row.actual.by_grant.sum() + row.actual.cash)
  }

  // Whatever is projected is marked.
  claim if field is :credit(:projected) | :cash(:projected) | :paid(:projected) {
    is_marked(result)
  }

  claim if field is :unused and row.fate is some(:unused(:projected, _) | :used_up(:projected, _)) {
    is_marked(result)
  }

  claim if field is :cash_from and row.cash_date is some(shown) and shown.begins is not none {
    is_marked(result)
  }

  match field {
    :name(grouping) => plain(row.scope.name(grouping, bill) else "Total")
    :credit(basis) => money(basis, row.totals(basis).credit())
    :cash(basis) => money(basis, row.totals(basis).cash)
    :paid(basis) => money(basis, row.totals(basis).credit() + row.totals(basis).cash)
    :expires => match row.scope.grant() {
      some(at) => date(:actual, bill.actual.grants[at].expires)
      none => plain("")
    }
    :unused => match row.fate {
      some(:unused(basis, amount)) => figures.warning(money(basis, amount).text)
      some(:used_up(basis, _)) => money(basis, 0)
      some(:used_up_before_bill) => money(:actual, 0)
      none => plain("")
    }
    :cash_from => cash_from(row.cash_date, row.is_ended_by_plan)
    :moves => if row.cash_date is some(previewed) {
      movement(row.baseline, previewed)
    } else {
      plain("")
    }
  }
}

pub fn cash_from(unless_excluded: CashDate?, is_ended_by_plan: Bool = false) -> Run {
  cash_date = unless_excluded else return figures.preview("excluded")
  match (cash_date.since, cash_date.begins) {
    (none, some(day)) => date(:projected, day)
    (some(_), some(day)) => figures.warning("{date(:projected, day).text}, some now")
    (some(day), none) => figures.warning("since {date(:actual, day).text}")
    _ if cash_date.is_in_use => figures.marked(:projected, "never")
    _ if is_ended_by_plan => figures.aside("none planned")
    else => figures.aside("no recent use")
  }
}

fn movement(baseline: CashDate, previewed: CashDate) -> Run {
  if (baseline.begins else baseline.since) == (previewed.begins else previewed.since) {
    return figures.aside("same")
  }

  text = match (baseline.begins, previewed.begins) {
    (some(before), some(after)) if after > before => "+{(after - before).with_noun("day", "days")}"
    (_, none) => "gone"
    // Nothing costs cash sooner in a preview, so a new or an earlier date is that of something
    // which was costing cash already.
    else => "later"
  }

  figures.preview(figures.marked(:projected, text).text)
}
