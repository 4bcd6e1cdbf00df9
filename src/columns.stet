// The columns of a page, and what each says about a row.
import extra/tui { Run }
import ./bill { Bill }
import ./figures { money }
import ./grid { Column }
import ./report { Row }
import ./scope { Grouping, Scope }

pub type Field = name(Grouping) | credit | cash | paid

// A row that has one payer needs only one amount.
pub fn fields(scope: Scope, grouping: Grouping) -> List<Field> {
  if grouping is :grant or scope.payer is not none {
    [:name(grouping), :paid]
  } else {
    [:name(grouping), :credit, :cash]
  }
}

table title_of(grouping: Grouping) -> Str {
  :project => "Project"
  :service => "Service"
  :grant   => "Grant"
}

pub fn column(field: Field) -> Column {
  match field {
    :name(grouping) => Column { title: ("", title_of(grouping)), content: :name, priority: 9 }
    :credit => Column { title: ("Actual", "credit"), content: :number, priority: 4 }
    :cash => Column { title: ("Actual", "cash"), content: :number, priority: 5 }
    :paid => Column { title: ("Actual", "paid"), content: :number, priority: 5 }
  }
}

pub fn cell(field: Field, row: Row, bill: Bill) -> Run {
  match field {
    :name(grouping) => Run { text: row.scope.name(grouping, bill) else "Total" }
    :credit => money(row.actual.basis, row.actual.credit())
    :cash => money(row.actual.basis, row.actual.cash)
    :paid => money(row.actual.basis, row.actual.credit() + row.actual.cash)
  }
}
