// The columns of a page, and what each says about a row.
import extra/tui { Run }
import ./app { Row }
import ./bill { Bill }
import ./figures { money }
import ./grid { Column }

pub type Field = name | credit | cash

pub fn column(field: Field) -> Column {
  match field {
    :name => Column { title: ("", "Project"), content: :name, priority: 9 }
    :credit => Column { title: ("Actual", "credit"), content: :number, priority: 4 }
    :cash => Column { title: ("Actual", "cash"), content: :number, priority: 5 }
  }
}

pub fn cell(field: Field, row: Row, bill: Bill) -> Run {
  match field {
    :name => Run { text: if row.scope.project is some(at) { bill.projects[at] } else { "Total" } }
    :credit => money(row.actual.basis, row.actual.credit())
    :cash => money(row.actual.basis, row.actual.cash)
  }
}
