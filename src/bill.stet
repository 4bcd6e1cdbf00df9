// What has actually happened: the loaded charges, each divided between the grants and cash. It
// also holds the plan's rows, which share its names.
import unicode { name_key }
import ./input { ChargeRow, GrantRow, PlanRow }
import ./ledger { Cents, Charge, Day, Grant, Item, Ledger, is_opening_of }
import ./plan { Planned }

// Other modules can only read a bill, so nothing is added to its ledger once it's made.
pub type Bill {
  // Both are in order of name. They include any that only a grant or the plan mentions.
  pub readonly projects: List<Text>,
  pub readonly services: List<Text>,
  // Each item that has a charge or is in the plan, in order of project and then service.
  pub readonly items: List<Item>,
  // Just those that have a charge.
  pub readonly charged: List<Item>,
  pub readonly first_day: Day,
  pub readonly last_day: Day,
  pub readonly actual: Ledger,
  // Whether there's a plan at all. It may have no rows.
  pub readonly has_plan: Bool,
  pub readonly plan: List<Planned>,
}
  claim @actual.basis == :actual
  claim is_opening_of(@actual.opening, @actual.grants)

  // Each charge is for one day, and the bill runs from the first of those to the last.
  claim every split in @actual.splits {
    split.charge.first_day == split.charge.last_day
      and @first_day <= split.charge.first_day <= @last_day
  }

  claim any split in @actual.splits { split.charge.first_day == @first_day }
  claim any split in @actual.splits { split.charge.first_day == @last_day }
  claim is_oldest_first(@actual.splits.map(split => split.charge))

  // The items are those that have a charge or are in the plan, once each.
  claim every split in @actual.splits { @charged.has(split.charge.item) }
  claim every item in @charged {
    any split in @actual.splits { split.charge.item == item }
  }

  claim every item: Item {
    @items.has(item) == (@charged.has(item) or any row in @plan { row.item() == item })
  }

  claim @items.strictly_sorted((a, b) => comes_before(a, b))

  // No name is there twice, and the order of positions is the order of names.
  claim is_by_name(@projects) and is_by_name(@services)

pub spec fn comes_before(a: Item, b: Item) -> Bool {
  a.project < b.project or (a.project == b.project and a.service < b.service)
}

// Those of one day go by project, then by service and then by amount.
pub spec fn is_oldest_first(charges: [Charge]) -> Bool {
  every at, later in charges {
    every earlier in charges[..at] {
      earlier.first_day < later.first_day
        or (earlier.first_day == later.first_day
          and (comes_before(earlier.item, later.item)
            or (earlier.item == later.item and earlier.amount <= later.amount)))
    }
  }
}

spec fn is_by_name(names: [Text]) -> Bool {
  every at, later in names {
    every earlier in names[..at] { name_key(earlier) < name_key(later) }
  }
}

spec fn key_at(names: [Text], at: Size) -> Text? { name_key(try names.get(at)) }

spec fn is_grant_of(grant: Grant, row: GrantRow, services: [Text]) -> Bool {
  grant.name == row.name
    and grant.amount == row.amount
    and grant.used_before == row.used_before
    and grant.starts == row.starts
    and grant.expires == row.expires
    and every at in 0..services.size {
      grant.services.has(at)
        == any listed in row.services { key_at(services, at) == name_key(listed) }
    }
}

spec fn is_planned_by(planned: Planned, row: PlanRow, projects: [Text], services: [Text]) -> Bool {
  planned.changes == row.changes
    and key_at(projects, planned.project) == name_key(row.project)
    and match row.service {
      some(name) => planned.service is some(at) and key_at(services, at) == name_key(name)
      none => planned.service is none
    }
}

// What a row or a charge says, however its names are spelled.
spec data Facts { day: Day, project: Text?, service: Text?, amount: Cents }

spec fn row_facts(row: ChargeRow) -> Facts {
  Facts {
    day: row.day,
    project: name_key(row.project),
    service: name_key(row.service),
    amount: row.amount,
  }
}

spec fn charge_facts(charge: Charge, projects: [Text], services: [Text]) -> Facts {
  Facts {
    day: charge.first_day,
    project: key_at(projects, charge.item.project),
    service: key_at(services, charge.item.service),
    amount: charge.amount,
  }
}

pub fn Bill.new(grant_rows: [GrantRow], charge_rows: [ChargeRow], plan_file: [PlanRow]?) -> Bill {
  require not charge_rows.is_empty()

  // The actual ledger has as many charges as were loaded, and they come to the same total.
  claim result.actual.splits.size == charge_rows.size
  claim result.actual.splits.sum(split => split.charge.amount) == charge_rows.sum(row => row.amount)

  // It has each row once, with that row's day, project, service and amount.
  claim is_permutation(
    result.actual.splits.map(split => charge_facts(split.charge, result.projects, result.services)),
    charge_rows.map(row => row_facts(row)),
  )

  // Its grants are the file's, with the same terms, and in the donor's order.
  claim result.actual.grants.size == grant_rows.size
  claim every at, row in in_donors_order(grant_rows) {
    is_grant_of(result.actual.grants[at], row, result.services)
  }

  // Its plan has each of the file's rows once, with that row's project, service and changes.
  claim result.has_plan == (plan_file is not none)
  claim result.plan.size == (plan_file else []).size
  claim every at, row in (plan_file else []) {
    is_planned_by(result.plan[at], row, result.projects, result.services)
  }

  plan_rows = plan_file else []
  var project_spellings = Set<Text>(), service_spellings = Set<Text>()
  for row in charge_rows {
    project_spellings.add(row.project)
    service_spellings.add(row.service)
  }

  for row in grant_rows { service_spellings.extend(row.services) }
  for row in plan_rows {
    project_spellings.add(row.project)
    if row.service is some(service) { service_spellings.add(service) }
  }

  projects = Names.new(project_spellings)
  services = Names.new(service_spellings)

  grants = in_donors_order(grant_rows).map(row => grant_from(row, services))
  prove every at, row in in_donors_order(grant_rows) {
    is_grant_of(grants[at], row, services.shown)
  }

  charges = charge_rows.map(row => charge_from(row, projects, services))
  prove every at, row in charge_rows { charges[at].amount == row.amount }
  prove charges.map(charge => charge.amount) == charge_rows.map(row => row.amount)
  prove charges.sum(charge => charge.amount) == charge_rows.sum(row => row.amount)
  actual = pay_in_order(grants, charges)

  // Paying only reorders the charges, so what they say is only reordered too.
  spec paid = actual.splits.map(split => split.charge)
  prove every at, split in actual.splits { charges.has(split.charge) } by {
    permutation_has_same_items(paid, charges)
    prove paid[at] == split.charge
  }

  spec facts = charges.map(charge => charge_facts(charge, projects.shown, services.shown))
  spec paid_facts = paid.map(charge => charge_facts(charge, projects.shown, services.shown))
  prove facts == charge_rows.map(row => row_facts(row))
  prove paid_facts
    == actual.splits.map(split => charge_facts(split.charge, projects.shown, services.shown))
  prove is_permutation(paid_facts, facts) by {
    permutation_map(paid, charges, charge => charge_facts(charge, projects.shown, services.shown))
  }

  planned = plan_rows.map(row => planned_from(row, projects, services))
  charged = items_of(charges)
  Bill {
    projects: projects.shown,
    services: services.shown,
    items: in_paying_order(Set.of(charged + planned.filter_map(row => row.item()))),
    charged,
    first_day: charges.map(charge => charge.first_day).min() else panic("there's a charge"),
    last_day: charges.map(charge => charge.last_day).max() else panic("there's a charge"),
    actual,
    has_plan: plan_file is not none,
    plan: planned,
  }
}

// Such a grant counts as whole, though some of it may have been spent.
pub fn Bill.may_overstate(self, grant: Grant) -> Bool {
  claim result
    == (grant.used_before is none
      and every split in @actual.splits { grant.starts < split.charge.first_day })

  grant.starts < @first_day and grant.used_before is none
}

// Returns how many charges are dated before `day`. They're the first in the ledger.
pub fn Bill.count_before(self, day: Int) -> Size {
  claim result <= @actual.splits.size
  claim every at, split in @actual.splits { (at < result) == (split.charge.first_day < day) }

  @actual.splits.partition_point(split => split.charge.first_day < day)
}

fn in_donors_order(rows: [GrantRow]) -> List<GrantRow> {
  // It has each row once, from the lowest order up, and those that tie stay as the file has them.
  claim result.sorted((a, b) => a.order < b.order)
  claim keeps_ties(result, rows, (a, b) => a.order < b.order)

  rows.sorted_by(row => row.order)
}

// The key covers all of a charge, so the order of the file's rows makes no difference.
fn pay_in_order(take grants: List<Grant>, charges: [Charge]) -> Ledger {
  claim result.splits.sum(split => split.charge.amount) == charges.sum(charge => charge.amount)
  claim is_permutation(result.splits.map(split => split.charge), charges)
  claim is_oldest_first(result.splits.map(split => split.charge))
  claim result.basis == :actual and result.grants == old grants
  claim is_opening_of(result.opening, result.grants)

  in_order = charges.sorted_by(charge => {
    (charge.first_day, charge.item.project, charge.item.service, charge.amount)
  })

  var actual = Ledger.new(grants)
  for at, charge in in_order {
    invariant actual.splits.sum(split => split.charge.amount)
      == in_order[..at].sum(paid => paid.amount)
    invariant actual.splits.map(split => split.charge) == in_order[..at]

    actual.pay(charge)
  }

  actual
}

fn grant_from(row: GrantRow, services: Names) -> Grant {
  claim is_grant_of(result, row, services.shown)

  var listed = List<Size>()
  for service in row.services { listed.push_unique(services.position(service)) }
  Grant {
    name: row.name,
    amount: row.amount,
    used_before: row.used_before,
    starts: row.starts,
    expires: row.expires,
    services: listed,
  }
}

fn charge_from(row: ChargeRow, projects: Names, services: Names) -> Charge {
  claim charge_facts(result, projects.shown, services.shown) == row_facts(row)
  claim result.last_day == result.first_day

  item = Item { project: projects.position(row.project), service: services.position(row.service) }
  Charge { item, first_day: row.day, last_day: row.day, amount: row.amount }
}

fn planned_from(row: PlanRow, projects: Names, services: Names) -> Planned {
  claim is_planned_by(result, row, projects.shown, services.shown)

  Planned {
    project: projects.position(row.project),
    service: row.service.map(service => services.position(service)),
    changes: row.changes,
  }
}

fn items_of(charges: [Charge]) -> List<Item> {
  claim every charge in charges { result.has(charge.item) }
  claim every item in result {
    any charge in charges { charge.item == item }
  }

  var items = Set<Item>()
  for charge in charges { items.add(charge.item) }
  items.keys()
}

fn in_paying_order(items: Set<Item>) -> List<Item> {
  claim every item: Item { result.has(item) == items.has(item) }
  claim result.strictly_sorted((a, b) => comes_before(a, b))

  items.keys().sorted_by(item => (item.project, item.service))
}

// Spellings that differ only in case are one name, which is shown as it was first spelled.
type Names { shown: List<Text>, positions: Map<Text, Size> }
  claim is_by_name(@shown)
  claim every spelling, at in @positions { key_at(@shown, at) == name_key(spelling) }

fn Names.new(spellings: Set<Text>) -> Names {
  groups = spellings.keys().group_by(spelling => name_key(spelling))
  keys = groups.keys().sorted()
  var shown = List<Text>(), positions = Map<Text, Size>()
  for at, key in keys {
    invariant shown.size == at
    invariant every done, name in shown { name_key(name) == keys[done] }
    invariant every spelling, done in positions { done < at and name_key(spelling) == keys[done] }

    alike = groups.get(key) else panic("that's one of its keys")
    prove every spelling in alike { name_key(spelling) == key }
    for spelling in alike {
      invariant every each, done in positions { done <= at and name_key(each) == keys[done] }

      positions[spelling] = at
    }

    shown.push(alike[0])
  }

  Names { shown, positions }
}

fn Names.position(self, spelling: Str) -> Size {
  @positions.get(spelling) else panic("the names were made from every spelling")
}
