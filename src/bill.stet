// What has actually happened: the loaded charges, each divided between the grants and cash.
import unicode
import ./input { ChargeRow, GrantRow }
import ./ledger { Charge, Day, Grant, Item, Ledger }

// Other modules can only read a bill, so nothing is added to its ledger once it's made.
pub type Bill {
  // Both are in order of name. The services include any that only a grant mentions.
  pub readonly projects: List<Text>,
  pub readonly services: List<Text>,
  // Each item that has a charge, in order of project and then service.
  pub readonly items: List<Item>,
  pub readonly first_day: Day,
  pub readonly last_day: Day,
  pub readonly actual: Ledger,
}
  claim @actual.basis == :actual
  claim every at, grant in @actual.grants { @actual.opening[at] == grant.amount }

  // Each charge is for one day, and the bill runs from the first of those to the last.
  claim every split in @actual.splits {
    split.charge.first_day == split.charge.last_day
      and @first_day <= split.charge.first_day <= @last_day
  }

  claim any split in @actual.splits { split.charge.first_day == @first_day }
  claim any split in @actual.splits { split.charge.first_day == @last_day }
  claim is_oldest_first(@actual.splits.map(split => split.charge))

  // The items are those that have a charge, once each.
  claim every split in @actual.splits { @items.has(split.charge.item) }
  claim every item in @items {
    any split in @actual.splits { split.charge.item == item }
  }

  claim @items.strictly_sorted((a, b) => comes_before(a, b))

pub spec fn comes_before(a: Item, b: Item) -> Bool {
  a.project < b.project or (a.project == b.project and a.service < b.service)
}

// Those of one day go by project and then by service.
pub spec fn is_oldest_first(charges: [Charge]) -> Bool {
  every at, later in charges {
    every earlier in charges[..at] {
      earlier.first_day < later.first_day
        or (earlier.first_day == later.first_day and not comes_before(later.item, earlier.item))
    }
  }
}

pub fn Bill.new(grant_rows: [GrantRow], charge_rows: [ChargeRow]) -> Bill {
  require not charge_rows.is_empty()

  // The actual ledger has as many charges as were loaded, and they come to the same total.
  claim result.actual.splits.size == charge_rows.size
  claim result.actual.splits.sum(split => split.charge.amount) == charge_rows.sum(row => row.amount)

  var project_spellings = Set<Text>(), service_spellings = Set<Text>()
  for row in charge_rows {
    project_spellings.add(row.project)
    service_spellings.add(row.service)
  }

  for row in grant_rows { service_spellings.extend(row.services) }
  projects = Names.new(project_spellings)
  services = Names.new(service_spellings)

  // The sort is stable, so grants with the same order stay as the file has them.
  grants = grant_rows.sorted_by(row => row.order).map(row => grant_from(row, services))
  charges = charge_rows.map(row => charge_from(row, projects, services))
  prove every at, row in charge_rows { charges[at].amount == row.amount }
  prove charges.map(charge => charge.amount) == charge_rows.map(row => row.amount)
  prove charges.sum(charge => charge.amount) == charge_rows.sum(row => row.amount)
  Bill {
    projects: projects.shown,
    services: services.shown,
    items: items_of(charges),
    first_day: charges.map(charge => charge.first_day).min() else panic("there's a charge"),
    last_day: charges.map(charge => charge.last_day).max() else panic("there's a charge"),
    actual: pay_in_order(grants, charges),
  }
}

// The key covers all of a charge, so the order of the file's rows makes no difference.
fn pay_in_order(take grants: List<Grant>, charges: [Charge]) -> Ledger {
  claim result.splits.sum(split => split.charge.amount) == charges.sum(charge => charge.amount)
  claim is_permutation(result.splits.map(split => split.charge), charges)
  claim is_oldest_first(result.splits.map(split => split.charge))
  claim result.basis == :actual and result.grants == old grants
  claim every at, grant in result.grants { result.opening[at] == grant.amount }

  in_order = charges.sorted_by(charge => {
    (charge.first_day, charge.item.project, charge.item.service, charge.amount)
  })

  var actual = Ledger.new(grants)
  for at, charge in in_order {
    invariant actual.splits.sum(split => split.charge.amount)
      == in_order[..at].sum(paid => paid.amount)
    invariant actual.splits.map(split => split.charge) == in_order[..at]

    actual.pay(charge)
  }

  actual
}

fn grant_from(row: GrantRow, services: Names) -> Grant {
  var listed = List<Size>()
  for service in row.services { listed.push_unique(services.position(service)) }
  Grant {
    name: row.name,
    amount: row.amount,
    starts: row.starts,
    expires: row.expires,
    services: listed,
  }
}

fn charge_from(row: ChargeRow, projects: Names, services: Names) -> Charge {
  item = Item { project: projects.position(row.project), service: services.position(row.service) }
  Charge { item, first_day: row.day, last_day: row.day, amount: row.amount }
}

fn items_of(charges: [Charge]) -> List<Item> {
  claim every charge in charges { result.has(charge.item) }
  claim every item in result {
    any charge in charges { charge.item == item }
  }

  claim result.strictly_sorted((a, b) => comes_before(a, b))

  var items = Set<Item>()
  for charge in charges { items.add(charge.item) }
  items.keys().sorted_by(item => (item.project, item.service))
}

// Spellings that differ only in case are one name, which is shown as it was first spelled.
type Names { shown: List<Text>, positions: Map<Text, Size> }

fn Names.new(spellings: Set<Text>) -> Names {
  groups = spellings.keys().group_by(spelling => unicode.name_key(spelling))
  var names = Names { shown: [], positions: Map() }
  for key in groups.keys().sorted() {
    alike = groups.get(key) else panic("that's one of its keys")
    for spelling in alike { names.positions[spelling] = names.shown.size }
    names.shown.push(alike[0])
  }

  names
}

fn Names.position(self, spelling: Str) -> Size {
  @positions.get(spelling) else panic("the names were made from every spelling")
}
