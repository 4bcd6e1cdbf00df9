// What has actually happened: the loaded charges, each divided between the grants and cash.
import unicode
import ./input { ChargeRow, GrantRow }
import ./ledger { Charge, Day, Grant, Item, Ledger }

// Other modules can only read a bill, so nothing is added to its ledger once it's made.
pub type Bill {
  // Both are in order of name. The services include any that only a grant mentions.
  pub readonly projects: List<Text>,
  pub readonly services: List<Text>,
  // Each item that has a charge, in order of project and then service.
  pub readonly items: List<Item>,
  pub readonly first_day: Day,
  pub readonly last_day: Day,
  pub readonly actual: Ledger,
}
  claim @actual.basis == :actual
  claim every split in @actual.splits { split.charge.last_day <= @last_day }

pub fn Bill.new(grant_rows: [GrantRow], charge_rows: [ChargeRow]) -> Bill {
  require not charge_rows.is_empty()

  // The actual ledger has as many charges as were loaded, and they come to the same total.
  claim result.actual.splits.size == charge_rows.size
  claim result.actual.splits.sum(split => split.charge.amount) == charge_rows.sum(row => row.amount)

  var project_spellings = Set<Text>(), service_spellings = Set<Text>()
  for row in charge_rows {
    project_spellings.add(row.project)
    service_spellings.add(row.service)
  }

  for row in grant_rows { service_spellings.extend(row.services) }
  projects = Names.new(project_spellings)
  services = Names.new(service_spellings)

  // The sort is stable, so grants with the same order stay as the file has them.
  grants = grant_rows.sorted_by(row => row.order).map(row => grant_from(row, services))
  charges = charge_rows.map(row => charge_from(row, projects, services))
  prove every at, row in charge_rows { charges[at].amount == row.amount }
  prove charges.map(charge => charge.amount) == charge_rows.map(row => row.amount)
  prove charges.sum(charge => charge.amount) == charge_rows.sum(row => row.amount)
  Bill {
    projects: projects.shown,
    services: services.shown,
    items: items_of(charges),
    first_day: charges.map(charge => charge.first_day).min() else panic("there's a charge"),
    last_day: charges.map(charge => charge.last_day).max() else panic("there's a charge"),
    actual: pay_in_order(grants, charges),
  }
}

// The key covers all of a charge, so the order of the file's rows makes no difference.
fn pay_in_order(take grants: List<Grant>, charges: [Charge]) -> Ledger {
  claim result.splits.sum(split => split.charge.amount) == charges.sum(charge => charge.amount)

  in_order = charges.sorted_by(charge => {
    (charge.first_day, charge.item.project, charge.item.service, charge.amount)
  })

  var actual = Ledger.new(grants)
  for at, charge in in_order {
    invariant actual.splits.sum(split => split.charge.amount)
      == in_order[..at].sum(paid => paid.amount)

    actual.pay(charge)
  }

  actual
}

fn grant_from(row: GrantRow, services: Names) -> Grant {
  var listed = List<Size>()
  for service in row.services { listed.push_unique(services.position(service)) }
  Grant {
    name: row.name,
    amount: row.amount,
    starts: row.starts,
    expires: row.expires,
    services: listed,
  }
}

fn charge_from(row: ChargeRow, projects: Names, services: Names) -> Charge {
  item = Item { project: projects.position(row.project), service: services.position(row.service) }
  Charge { item, first_day: row.day, last_day: row.day, amount: row.amount }
}

fn items_of(charges: [Charge]) -> List<Item> {
  var items = Set<Item>()
  for charge in charges { items.add(charge.item) }
  items.keys().sorted_by(item => (item.project, item.service))
}

// Spellings that differ only in case are one name, which is shown as it was first spelled.
type Names { shown: List<Text>, positions: Map<Text, Size> }

fn Names.new(spellings: Set<Text>) -> Names {
  groups = spellings.keys().group_by(spelling => unicode.name_key(spelling))
  var names = Names { shown: [], positions: Map() }
  for key in groups.keys().sorted() {
    alike = groups.get(key) else panic("that's one of its keys")
    for spelling in alike { names.positions[spelling] = names.shown.size }
    names.shown.push(alike[0])
  }

  names
}

fn Names.position(self, spelling: Str) -> Size {
  @positions.get(spelling) else panic("the names were made from every spelling")
}
