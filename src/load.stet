// Makes a bill from the treasurer's files, and refuses what it takes more than one of them to see.
import unicode { name_key }
import ./bill { Bill }
import ./input { ChargeRow, File, GrantRow, Mistake, PlanRow }

// Fails with the first Mistake. It asks for each file only when it gets there, so that one which
// can't be read doesn't hide a mistake in an earlier one.
pub fn read_bill<E>(has_plan: Bool, text_of: fn(File) -> Text fails E) -> Bill {
  grants = input.read_grants(text_of(:grants))
  charges = input.read_charges(text_of(:charges))
  check_used_before(grants, charges)
  plan: List<PlanRow>? = if has_plan { input.read_plan(text_of(:plan)) } else { none }
  if plan is some(rows) { check_closes(rows, charges) }
  check_commas(grants, charges, plan else [])
  Bill.new(grants, charges, plan)
}

// A grant can't have paid anything before it started.
fn check_used_before(grants: [GrantRow], charges: [ChargeRow]) {
  require not charges.is_empty()
  claim fails == any grant in grants {
    grant.used_before is some(used)
      and used > 0
      and any charge in charges { charge.day <= grant.starts }
  }

  first_day = charges.map(charge => charge.day).min() else panic("there's a charge")
  for grant in grants {
    if grant.used_before is some(used) and used > 0 and grant.starts >= first_day {
      fail Mistake { file: :grants, line: grant.line, problem: :used_before_start(first_day) }
    }
  }
}

// A close of a misspelled project would change nothing, and have no row to show it.
fn check_closes(plan: [PlanRow], charges: [ChargeRow]) {
  projects = known_names(:project, charges, plan)
  for row in plan {
    if not projects.has(name_key(row.project)) {
      fail Mistake { file: :plan, line: row.line, problem: :unknown_project }
    }
  }
}

// A list that's separated by commas would be read as one service, and so pay for nothing.
fn check_commas(grants: [GrantRow], charges: [ChargeRow], plan: [PlanRow]) {
  services = known_names(:service, charges, plan)
  for grant in grants {
    for service in grant.services {
      if service.contains(",") and not services.has(name_key(service)) {
        fail Mistake { file: :grants, line: grant.line, problem: :comma_in_service(service) }
      }
    }
  }
}

type NameKind = project | service

// Returns the keys of the names that are billed or planned. A close doesn't make a name known.
fn known_names(kind: NameKind, charges: [ChargeRow], plan: [PlanRow]) -> Set<Text> {
  var spellings = Set<Text>()
  for row in charges {
    spellings.add(if kind is :project { row.project } else { row.service })
  }

  for row in plan {
    service = row.service else continue
    spellings.add(if kind is :project { row.project } else { service })
  }

  Set.of(spellings.map(spelling => name_key(spelling)))
}
