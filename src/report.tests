// Compares reports on small, generated bills with a model that pays one cent at a time, and
// projects one day at a time. The model calls none of the program's code.
import time
import ./fixtures { bill_of, date_text, money_text, period_of, with_used_before }
import ./ledger
import ./scope { Payer }

type Name = a | b | c  // With only three, projects often compete for a grant.
type Small = Int where 0 <= it <= 12

data Gift { order: Name, cents: u8, spent: u8?, starts: Small, length: Small, services: [Name; 2] }
data Use { day: Small, project: Name, service: Name, cents: Small }

// The period may end within the bill, before any grant does, or after them all.
type DaysAhead = Int where -12 <= it <= 60

// A plan's row may begin before the bill, or after every grant has expired.
type PlanDay = Int where 0 <= it <= 45
type Kind = daily(length: Small?) | once | monthly(length: u8) | close
data Step { kind: Kind, project: Name, service: Name, cents: Small, from: PlanDay }

data World {
  gifts: [Gift; 3],
  first: Use,
  rest: [Use?; 10],
  recent: Small,
  from: Small?,
  period: DaysAhead,
  excluded: [Name?; 2],
  plan: [Step?; 6]?,
  is_aside: Bool,
}

fn Gift.expires(self) -> Int { @starts + 2 * @length }

fn World.uses(self) -> List<Use> { @rest.filter_map(use => use) + [@first] }

// The program refuses a day that's after the bill's last.
fn World.first_day(self) -> Day? { min(try @from, try @uses().map(use => use.day).max()) }

// The program refuses a day that's before the first, or before the oldest charge.
fn World.period_end(self) -> Day {
  days = @uses().map(use => use.day).sorted()
  max(days[days.size - 1] + @period, max(days[0], @first_day() else days[0]))
}

// Only a gift that starts before the bill can have been used by then.
fn World.used_before(self, gift: Gift) -> Int? {
  spent = try gift.spent
  if @uses().all(use => gift.starts < use.day) { min(spent, gift.cents) } else { 0 }
}

fn Step.to(self) -> Int? {
  match @kind {
    :daily(length) => @from + try length
    :monthly(length) => @from + length / 4
    :once | :close => none
  }
}

fn Step.is_daily_on(self, day: Int) -> Bool {
  @kind is :daily(_) and @from <= day <= (@to() else day)
}

fn Step.is_fee_on(self, day: Int) -> Bool {
  if @kind is :once { return day == @from }
  if @kind is not :monthly(_) or not @from <= day <= (@to() else day) { return false }
  (date, first) = (time.Date.from_day_number(day), time.Date.from_day_number(@from))
  date.day == first.day or (date.day < first.day and time.Date.from_day_number(day + 1).day == 1)
}

// The plan's rows, without those that the program refuses.
fn World.steps(self) -> List<Step> {
  drawn = @plan else return []
  var steps = List<Step>()
  for step in drawn.filter_map(each => each) {
    others = steps.filter(other => other.project == step.project)
    is_refused = if step.kind is :close {
      others.any(other => other.kind is :close)
        or (others.is_empty() and not @uses().any(use => use.project == step.project))
    } else {
      others.any(other => {
        day = max(other.from, step.from)
        other.service == step.service and other.is_daily_on(day) and step.is_daily_on(day)
      })
    }

    if not is_refused { steps.push(step) }
  }

  steps
}

fn Step.text(self) -> Text {
  change = match @kind {
    :daily(_) => "daily"
    :once => "once"
    :monthly(_) => "monthly"
    :close => return "close,{@project.name},,,{date_text(@from)},"
  }

  dates = "{date_text(@from)},{@to().map(day => date_text(day)) else ""}"
  "{change},{@project.name},{@service.name},{money_text(@cents)},{dates}"
}

// A gift is named for its position in the file.
fn World.report(self) -> Report {
  grants = List.filled_by(@gifts.size, at => {
    gift = @gifts[at]
    dates = "{date_text(gift.starts)},{date_text(gift.expires())}"
    services = "{gift.services[0].name};{gift.services[1].name}"
    used = @used_before(gift).map(cents => money_text(cents)) else ""
    "{at},{Int(gift.order)},{money_text(gift.cents)},{dates},{services},{used}"
  })

  charges = @uses().map(use => {
    "{date_text(use.day)},{use.project.name},{use.service.name},{money_text(use.cents)}"
  })

  steps = @steps().map(step => step.text())
  bill = bill_of(grants, charges, with_used_before, if @plan is none { none } else { steps })
  var whole = Report.new(bill, @recent + 1, period_of(bill, @first_day(), @period_end()))
  if @is_aside { whole.toggle_plan() }
  whole
}

fn World.preview(self) -> Report {
  var shown = @report()
  names = @excluded.filter_map(name => name)
  shown.preview_without(Set.of(names.filter_map(name => shown.bill.projects.find(name.name))))
  shown
}

// `gift` is none for cash. `charge` numbers the charges in the order that they're paid.
data Cent { basis: Basis, charge: Int, day: Int, project: Name, service: Name, gift: Size? }

type Model {
  gifts: [Gift; 3],
  left: List<Int>,
  cents: List<Cent> = [],
  first_day: Int,
  last_day: Int,
  period_end: Int,
}

fn Model.pay(edit self, basis: Basis, day: Int, project: Name, service: Name, cents: Int) {
  charge = @cents.size
  for _ in 0..cents {
    able = [0, 1, 2].filter(at => {
      gift = @gifts[at]
      @left[at] > 0 and gift.services.has(service) and gift.starts <= day <= gift.expires()
    })

    gift = able.min_by(at => (Int(@gifts[at].order), at))
    if gift is some(at) { @left[at] -= 1 }
    @cents.push(Cent { basis, charge, day, project, service, gift })
  }
}

fn Model.new(world: World) -> Model {
  uses = world.uses().sorted_by(use => (use.day, Int(use.project), Int(use.service), use.cents))
  last_day = uses[uses.size - 1].day
  var model = Model {
    gifts: world.gifts,
    left: world.gifts.map(gift => gift.cents - (world.used_before(gift) else 0)),
    first_day: world.first_day() else uses[0].day,
    last_day,
    period_end: world.period_end(),
  }

  for use in uses {
    model.pay(:actual, use.day, use.project, use.service, use.cents)
  }

  days = min(world.recent + 1, last_day - uses[0].day + 1)
  expiries = [0, 1, 2].filter(at => model.left[at] > 0).map(at => world.gifts[at].expires())
  steps = if world.is_aside { [] } else { world.steps() }
  end = ([last_day] + expiries + steps.map(step => (step.to() else step.from) + 1)).max() else 0
  var owed = Map<(Name, Name), Int>()  // This is in cents times `days`.
  for day in last_day + 1..=max(end + days, model.period_end) {
    for project in Name.all.filter(name => not world.excluded.has(name)) {
      own = steps.filter(step => step.project == project)
      if own.any(step => step.kind is :close and step.from <= day) { continue }
      for service in Name.all {
        edit due = owed.get_or_insert((project, service), 0)
        due += uses
          .filter(
            use => use.day > last_day - days and (use.project, use.service) == (project, service)
          )
          .sum(use => use.cents)
        daily = own.first_where(step => step.service == service and step.is_daily_on(day))
        fees = own.filter(step => step.service == service and step.is_fee_on(day))
        cents = (daily?.cents else due / days) + fees.sum(fee => fee.cents)
        model.pay(:projected, day, project, service, cents)
        due %= days
      }
    }
  }

  model
}

fn gift_of(grant: Size, bill: Bill) -> Size {
  bill.actual.grants[grant].name.to_int() else panic("it's named for its position")
}

// The cents of the items in a scope from the first day on, whoever paid them.
fn Model.cents_in(self, scope: Scope, bill: Bill) -> List<Cent> {
  @cents.filter(cent => {
    cent.day >= @first_day
      and (scope.project is not some(project) or bill.projects[project] == cent.project.name)
      and (scope.service is not some(service) or bill.services[service] == cent.service.name)
      and (scope.payer is not some(:grant(grant))
        or @gifts[gift_of(grant, bill)].services.has(cent.service))
  })
}

fn Model.paid(self, basis: Basis, scope: Scope, payer: Payer, bill: Bill) -> Int {
  if scope.payer is some(only) and only != payer { return 0 }
  gift: Size? = if payer is :grant(grant) { gift_of(grant, bill) } else { none }
  @cents_in(scope, bill)
    .count(cent => cent.basis == basis and cent.gift == gift and cent.day <= @period_end)
}

fn cash_date_of(cents: [Cent]) -> CashDate {
  var since = List<Int>(), begins = List<Int>()
  for _, item in cents.group_by(cent => (cent.project, cent.service)) {
    in_cash = item.filter(cent => cent.gift is none)
    charges_in_cash = Set.of(in_cash.map(cent => cent.charge))
    next = item.find_where(cent => cent.basis is :projected) else continue
    var start = next
    while start > 0 and charges_in_cash.has(item[start - 1].charge) { start -= 1 }
    if start < next and charges_in_cash.has(item[next].charge) {
      since.push(item[start].day)
    } else if in_cash.first_where(cent => cent.basis is :projected) is some(cent) {
      begins.push(cent.day)
    }
  }

  CashDate {
    is_in_use: cents.any(cent => cent.basis is :projected),
    since: since.min(),
    begins: begins.min(),
  }
}

fn Model.fate(self, gift: Size) -> Fate {
  if @left[gift] == 0 and @cents.last_where(cent => cent.gift == gift) is some(last) {
    return :used_up(last.basis, last.day)
  }

  if @left[gift] == 0 and @gifts[gift].cents > 0 { return :used_up_before_bill }
  is_over = @gifts[gift].expires() <= @last_day or @gifts[gift].cents == 0
  :unused(if is_over { :actual } else { :projected }, @left[gift])
}

// The rows of the top pages, and of the pages one step below them.
fn Report.rows(self) -> List<Row> {
  top = Grouping.all.flat_map(grouping => @page(Scope {}, :by(grouping)).rows)
  top + top.flat_map(row => {
    Grouping.all
      .filter(grouping => not row.scope.is_within_one(grouping))
      .flat_map(grouping => @page(row.scope, :by(grouping)).rows)
  })
}

test "every row agrees with the model" (world: World) {
  shown = world.preview()
  model = Model.new(world)
  whole = Model.new(World { ..world, excluded: [none, none] })
  unplanned = Model.new(World { ..world, excluded: [none, none], plan: none })
  for row in shown.rows() {
    for basis in Basis.all {
      totals = row.totals(basis)
      expect totals.basis == basis
      expect totals.cash == model.paid(basis, row.scope, :cash, shown.bill)
      for at, paid in totals.by_grant {
        expect paid == model.paid(basis, row.scope, :grant(at), shown.bill)
      }
    }

    baseline = cash_date_of(whole.cents_in(row.scope, shown.bill))
    var date = cash_date_of(model.cents_in(row.scope, shown.bill))
    if date.since is not none { date.since = baseline.since }
    expect row.baseline == baseline and (row.cash_date else CashDate {}) == date
    expect row.is_ended_by_plan
      == (cash_date_of(unplanned.cents_in(row.scope, shown.bill)).is_in_use
        and not baseline.is_in_use)
    expect row.fate == row.scope.grant().map(grant => model.fate(gift_of(grant, shown.bill)))
  }
}

fn Totals.all(self) -> Int { @credit() + @cash }

test "a page's rows add up to its total, and so do its charges" (world: World) {
  shown = world.preview()
  for above in shown.page(Scope {}, :by(each(Grouping.all))).rows + [shown.row(Scope {})] {
    for basis in Basis.all {
      for grouping in Grouping.all.filter(next => not above.scope.is_within_one(next)) {
        rows = shown.page(above.scope, :by(grouping)).rows
        expect rows.sum(row => row.totals(basis).all()) == above.totals(basis).all()
      }

      entries = shown.page(above.scope, :charges).entries.filter(entry => entry.basis == basis)
      payments = entries.flat_map(entry => Payer.of_split(shown.split(entry)))
      expect payments.sum(((payer, cents)) => if above.scope.has_payer(payer) { cents } else { 0 })
        == above.totals(basis).all()
    }
  }
}

test "a list of charges never goes back in time" (world: World) {
  shown = world.preview()
  for above in shown.page(Scope {}, :by(each(Grouping.all))).rows + [shown.row(Scope {})] {
    entries = shown.page(above.scope, :charges).entries
    expect entries.map(entry => shown.split(entry).charge.first_day).is_sorted()
  }
}

test "a preview changes no actual figure, and costs the others no more, and no sooner" (
  world: World,
) {
  before = world.report()
  after = world.preview()
  previewed = after.rows()
  for at, row in before.rows() {
    expect previewed[at].scope == row.scope and previewed[at].actual == row.actual
    if previewed[at].cash_date?.since is some(day) { expect row.baseline.since == day }
    expect previewed[at].projected.cash <= row.projected.cash
    if previewed[at].cash_date is some(date) and (date.since else date.begins) is some(first) {
      expect (row.baseline.since else row.baseline.begins) is some(was) and was <= first
    }
  }
}

test "what a grant used before, has paid and will pay is never more than was donated" (
  world: World,
) {
  shown = world.preview()
  total = shown.row(Scope {})
  for at, paid in total.actual.by_grant {
    gift = world.gifts[gift_of(at, shown.bill)]
    earlier = (world.used_before(gift) else 0) + shown.credit_before_period(at)
    later = shown.credit_after_period(at) + total.projected.by_grant[at]
    expect earlier + paid + later <= gift.cents
  }
}

test "no listed charge runs past the period" (world: World) {
  shown = world.preview()
  for entry in shown.page(Scope {}, :charges).entries {
    expect shown.split(entry).charge.last_day <= world.period_end()
  }
}

test "the period changes no cash date or fate, nor any actual figure if it has the whole bill" (
  world: World,
  period: DaysAhead,
) {
  one = world.preview()
  other = World { ..world, period }.preview()
  has_whole_bill = min(world.period, period) >= 0
  (rows, other_rows) = (one.rows(), other.rows())
  expect other_rows.size == rows.size
  for at, row in rows {
    actual = if has_whole_bill { row.actual } else { other_rows[at].actual }
    expect other_rows[at] == Row { ..row, actual, projected: other_rows[at].projected }
  }

  expect one.still_to_expire() == other.still_to_expire()
  if has_whole_bill { expect one.expired_unused() == other.expired_unused() }

  expect one.still_to_expire_without_preview() == other.still_to_expire_without_preview()
}

test "unless a plan applies, whatever is in use is given a date" (world: World) {
  for row in World { ..world, is_aside: true }.preview().rows() {
    if row.cash_date is some(date) {
      expect date.is_in_use == ((date.since else date.begins) is not none)
    }
  }
}

// Describes a report's charges by their names, since a plan's names move the others' positions.
fn Report.charges(self, basis: Basis) -> List<(Text, Text, Day, Day, Cents, List<ledger.Credit>)> {
  @ledger(basis).splits.map(split => {
    charge = split.charge
    names = (@bill.projects[charge.item.project], @bill.services[charge.item.service])
    (names.0, names.1, charge.first_day, charge.last_day, split.cash, split.credits)
  })
}

test "a plan changes no actual charge, and none that's projected before its earliest date" (
  world: World,
  steps: [Step?; 6],
) {
  planned = World { ..world, plan: steps, is_aside: false }
  unplanned = World { ..world, plan: none }
  expect planned.preview().charges(:actual) == unplanned.preview().charges(:actual)
  earliest = planned.steps().map(step => step.from).min() else return
  period = DaysAhead.of(earliest - 1 - planned.report().bill.last_day) else return
  expect World { ..planned, period }.preview().charges(:projected)
    == World { ..unplanned, period }.preview().charges(:projected)
}

test "setting the plan aside gives the charges of no plan, and bringing it back undoes that" (
  world: World,
  steps: [Step?; 6],
) {
  planned = World { ..world, plan: steps, is_aside: false }.preview()
  var shown = copy planned
  shown.toggle_plan()
  unplanned = World { ..world, plan: none }.preview()
  expect shown.charges(:projected) == unplanned.charges(:projected)
  expect shown.still_to_expire_without_preview() == unplanned.still_to_expire_without_preview()
  shown.toggle_plan()
  expect shown.rows() == planned.rows()
}

test "a stretch has one daily rate, and a day with a fee stands alone" (
  world: World,
  drawn: [Step?; 6],
) {
  planned = World { ..world, plan: drawn, is_aside: false }
  for (project, service, first_day, last_day, _, _) in planned.preview().charges(:projected) {
    for step in planned.steps() {
      if step.project.name != project or step.service.name != service { continue }
      for day in first_day..=last_day {
        expect step.is_daily_on(day) == step.is_daily_on(first_day)
        if step.is_fee_on(day) { expect first_day == last_day }
      }
    }
  }
}

fn Report.listed(self, basis: Basis) -> List<Split> {
  @page(Scope {}, :charges).entries
    .filter(entry => entry.basis == basis)
    .map(entry => copy @split(entry))
}

test "the list has each of the file's charges from the first day to the last, once, and no other" (
  world: World,
) {
  shown = world.preview()
  listed = shown.listed(:actual).map(split => {
    charge = split.charge
    names = (shown.bill.projects[charge.item.project], shown.bill.services[charge.item.service])
    "{charge.first_day} {names.0} {names.1} {charge.amount}"
  })

  kept = world.uses().filter(use => (world.first_day() else 0) <= use.day <= world.period_end())
  expect listed.sorted()
    == kept.map(use => "{use.day} {use.project.name} {use.service.name} {use.cents}").sorted()
}

test "the period changes nothing about who pays an actual charge" (world: World) {
  whole = World { ..world, period: 1 }.preview().listed(:actual)
  expect world.preview().listed(:actual)
    == whole.filter(split => split.charge.first_day <= world.period_end())
}

test "the first day changes no projected amount, no fate and no row's place" (
  world: World,
  from: Small,
) {
  later = World { ..world, from }.preview()
  whole = World { ..world, from: none }.preview()
  expect later.rows().map(row => (row.scope, row.projected, row.fate))
    == whole.rows().map(row => (row.scope, row.projected, row.fate))
  expect later.listed(:projected) == whole.listed(:projected)
}

test "a first day on or before the oldest charge changes nothing" (world: World, from: Small) {
  oldest = world.report().bill.first_day
  expect World { ..world, from: min(from, oldest) }.preview().rows()
    == World { ..world, from: none }.preview().rows()
}

fn Model.paid_earlier(self, gift: Size) -> Int {
  @cents.count(cent => cent.gift == gift and cent.day < @first_day)
}

test "what each grant paid outside the period agrees with the model" (world: World) {
  shown = world.preview()
  model = Model.new(world)
  for at in 0..world.gifts.size {
    gift = gift_of(at, shown.bill)
    expect shown.credit_before_period(at) == model.paid_earlier(gift)
    expect shown.credit_after_period(at) == model.cents.count(cent => {
      cent.gift == gift and cent.basis is :actual and cent.day > model.period_end
    })
  }
}

test "credit that has expired unused is in just one of two years that follow each other" (
  world: World,
  cut: Small,
) {
  whole = World { ..world, from: none, period: 0 }.report()
  bill = whole.bill
  if not bill.first_day <= cut < bill.last_day { return }
  earlier = Report.new(bill, 1, period_of(bill, until: cut))
  later = Report.new(bill, 1, period_of(bill, from: cut + 1))
  expect earlier.expired_unused() + later.expired_unused() == whole.expired_unused()
}

test "the credit that expires unused agrees with the model" (world: World) {
  shown = world.preview()
  model = Model.new(world)
  var expired = 0, to_expire = 0
  for at, gift in world.gifts {
    if gift.expires() > model.last_day {
      to_expire += model.left[at]
    } else if (world.first_day() else 0) <= gift.expires() <= model.period_end {
      expired += model.left[at]
    }
  }

  expect shown.expired_unused() == expired and shown.still_to_expire() == to_expire
}

// The file begins on the first day, and each gift's earlier use is brought up to date.
fn World.cut(self) -> World {
  whole = Model.new(self)
  kept = @uses().filter(use => use.day >= whole.first_day)
  var cut = World { ..self, from: none, first: kept[0] }
  for at, edit use in cut.rest { use = kept.get(at + 1).map(each => each) }
  for at, edit gift in cut.gifts {
    gift.spent = u8((@used_before(gift) else 0) + whole.paid_earlier(at))
  }

  cut
}

test "the charges that stay are paid as if the file began with them, and used_before were right" (
  world: World,
) {
  // A period that ends within the bill may end before the oldest charge that stays.
  whole = World { ..world, period: max(world.period, 0) }
  expect whole.report().listed(:actual).map(split => (split.credits, split.cash))
    == whole.cut().report().listed(:actual).map(split => (split.credits, split.cash))
}

test "no row has cost cash since before the first day" (world: World, from: Small) {
  later = World { ..world, from }
  for row in later.preview().rows() {
    for since in [row.baseline.since, row.cash_date?.since].filter_map(day => day) {
      expect later.first_day() is some(first) and since >= first
    }
  }
}
