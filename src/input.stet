// Reads the treasurer's CSV files. A row that's wrong stops the load, since a bill with a row left
// out would still look complete.
import csv
import sorted { SortedMap }
import time
import unicode
import ./ledger { Cents, Day, last_calendar_day }
import ./plan { Change, Daily }

pub data GrantRow {
  line: Size,
  name: Text,
  order: Int,
  amount: Cents,
  // What it paid before the bill's first day, if that's known.
  used_before: Cents? = none,
  starts: Day,
  expires: Day,
  services: List<Text>,
} where (used_before else 0) <= amount

pub data ChargeRow { day: Day, project: Text, service: Text, amount: Cents }

// A row of fees has a change for each. A close has no service, since it's for them all.
pub data PlanRow { line: Size, project: Text, service: Text?, changes: List<Change> }

pub type File = grants | charges | plan

pub data Mistake { file: File, line: Size, problem: Problem }

pub type Problem =
  | not_csv(csv.ErrorKind)
  | no_column(Text)
  | blank(Text)
  | bad_date(Text)
  | bad_amount(Text)
  | negative_amount(Text)
  | used_more_than_given
  | used_before_start(first_billed: Day)
  | too_much
  | bad_order
  | expires_before_start
  | repeated_grant
  | comma_in_service(Text)
  | no_charges
  | unknown_change
  | not_blank(Text)
  | to_before_from
  | too_many_fees
  | shared_day
  | repeated_close
  | unknown_project

pub fn Problem.message(self) -> LogLine {
  match self {
    :not_csv(kind) => "{kind.message()}"
    :no_column(column) => "there's no {column} column"
    :blank(column) => "the {column} cell is blank"
    :bad_date(column) => "the {column} cell isn't a date such as 2027-01-31"
    :bad_amount(column) => "the {column} isn't a whole number of cents, written like 1234.50"
    :negative_amount(column) => "the {column} is negative"
    :used_more_than_given => "the used_before is more than the grant's amount"
    :used_before_start(day) => {
      date = time.Date.from_day_number(day)
      "the used_before is above zero, but the grant doesn't start before the bill's first day, {date}"
    }
    :too_much => "the amounts add up to more than 10,000,000,000.00"
    :bad_order => "the order isn't a whole number"
    :expires_before_start => "the grant expires before it starts"
    :repeated_grant => "an earlier grant has the same name"
    :comma_in_service(name) => {
      "{name} isn't a service that's billed or planned, and semicolons separate services, not commas"
    }
    :no_charges => "there are no charges"
    :unknown_change => "the change isn't daily, once, monthly, yearly or close"
    :not_blank(column) => "the {column} cell should be blank for this change"
    :to_before_from => "the to date is before the from date"
    :too_many_fees => "the row gives more than {max_fees} fees"
    :shared_day => "an earlier daily row for this project and service has one of the same days"
    :repeated_close => "an earlier row closes the same project"
    :unknown_project => "it closes a project that neither the bill nor another row has"
  }
}

// The most that a file's amounts may add up to. This much on every day of the calendar, from both
// the charges and the plan, still fits in an Int, so no projection can overflow.
const max_total = 1_000_000_000_000

// The most that one row of a plan may give.
const max_fees = 120

type Money = Decimal(2)

pub fn read_grants(text: Str) -> List<GrantRow> {
  var grants = List<GrantRow>(), names = Set<Text>(), total = 0
  needed = ["grant", "order", "amount", "starts", "expires", "services"]
  each_row(:grants, text, needed, ["used_before"], row => {
    name = cell(row, "grant")
    order = cell(row, "order").to_int() else fail Problem.bad_order
    amount = read_amount(row, edit total)
    grant = GrantRow {
      line: row.line,
      name,
      order,
      amount,
      used_before: read_used_before(row, amount),
      starts: read_day(row, "starts"),
      expires: read_day(row, "expires"),
      services: read_services(row),
    }

    if grant.expires < grant.starts { fail Problem.expires_before_start }
    if not names.add(unicode.name_key(grant.name)) { fail Problem.repeated_grant }
    grants.push(grant)
  })

  grants
}

pub fn read_charges(text: Str) -> List<ChargeRow> {
  var charges = List<ChargeRow>(), total = 0
  each_row(:charges, text, ["date", "project", "service", "amount"], [], row => {
    charges.push(ChargeRow {
      day: read_day(row, "date"),
      project: cell(row, "project"),
      service: cell(row, "service"),
      amount: read_amount(row, edit total),
    })
  })

  if charges.is_empty() {
    fail Mistake { file: :charges, line: 1, problem: :no_charges }
  }

  charges
}

type ChangeKind = daily | once | monthly | yearly | close

pub fn read_plan(text: Str) -> List<PlanRow> {
  var rows = List<PlanRow>(), total = 0
  var daily_days = Map<(Text, Text), SortedMap<Day, Day>>(), closed = Set<Text>()
  each_row(:plan, text, ["change", "project", "service", "amount", "from", "to"], [], row => {
    word = unicode.name_key(cell(row, "change"))
    kind = ChangeKind.from_name(word) else fail Problem.unknown_change
    project = cell(row, "project")
    changes = read_changes(row, kind, edit total)
    service: Text? = if kind is :close { none } else { cell(row, "service") }
    if kind is :close and not closed.add(unicode.name_key(project)) { fail Problem.repeated_close }
    if changes is [:daily(daily)] and service is some(name) {
      item = (unicode.name_key(project), unicode.name_key(name))
      reserve_days(edit daily_days.get_or_insert(item, SortedMap.new()), daily)
    }

    rows.push(PlanRow { line: row.line, project, service, changes })
  })

  rows
}

fn read_changes(row: CsvRow, kind: ChangeKind, edit total: Int) -> List<Change> {
  from = read_day(row, "from")
  match kind {
    :daily => {
      to = if optional_cell(row, "to") is none { last_calendar_day } else { read_to(row, from) }
      [:daily(Daily { amount: read_amount(row, edit total), first_day: from, last_day: to })]
    }
    :once => {
      check_blank(row, ["to"])
      [:fee(read_amount(row, edit total), from)]
    }
    :monthly | :yearly => {
      days = plan.fee_days(from, read_to(row, from), if kind is :yearly { 12 } else { 1 })
      if days.size > max_fees { fail Problem.too_many_fees }
      amount = read_amount(row, edit total)
      days.map(day => Change.fee(amount, day))
    }
    :close => {
      check_blank(row, ["service", "amount", "to"])
      [:close(from)]
    }
  }
}

// `taken` has the first and the last day of each earlier daily row for the same use.
fn reserve_days(edit taken: SortedMap<Day, Day>, daily: Daily) {
  var earlier = taken.iter().at_most(daily.last_day).descending()
  if earlier.next() is some(latest) and latest.value >= daily.first_day { fail Problem.shared_day }
  _ = taken.put(daily.first_day, daily.last_day)
}

// A row's cells, and where each column that's read is among them.
type CsvRow { line: Size, cells: [Text], positions: read Map<Text, Size> }

// Skips rows of blank cells, which spreadsheets often leave at the end. It doesn't use
// `csv.named_reader`, which refuses a repeated name even among the columns that are ignored.
fn each_row(
  file: File,
  text: Str,
  needed: [Str],
  optional: [Str],
  handle: fn(CsvRow) fails Problem,
) {
  var reader = csv.reader(text, ',')
  {
    header = if reader.next() { reader.row.map(name => unicode.name_key(name)) } else { [] }
    positions = find_columns(needed, optional, header)
    while reader.next() {
      if reader.row.size != header.size { fail Problem.not_csv(:wrong_cell_count) }
      if reader.row.all(value => value.is_blank()) { continue }
      handle(CsvRow { line: reader.line, cells: reader.row, positions })
    }
  } catch e {
    fail match e {
      csv.ParseError(error) => Mistake { file, line: error.line, problem: :not_csv(error.kind) }
      Problem(problem) => Mistake { file, line: reader.line, problem }
    }
  }
}

fn find_columns(needed: [Str], optional: [Str], header: [Text]) -> Map<Text, Size> {
  var positions = Map<Text, Size>()
  for column in needed + optional.filter(name => header.has(name)) {
    positions[column] = header.find(column) else fail Problem.no_column(column)
    if header.count(name => name == column) > 1 { fail Problem.not_csv(:duplicate_column) }
  }

  positions
}

// Returns none if the cell is blank, or the file has no such column.
fn optional_cell(row: CsvRow, column: Str) -> Text? {
  value = unicode.trim(row.cells[try row.positions.get(column)])
  if value.is_empty() { none } else { value }
}

fn cell(row: CsvRow, column: Str) -> Text {
  optional_cell(row, column) else fail Problem.blank(column)
}

fn check_blank(row: CsvRow, columns: [Str]) {
  for column in columns {
    if optional_cell(row, column) is not none { fail Problem.not_blank(column) }
  }
}

fn read_day(row: CsvRow, column: Str) -> Day {
  date = time.Date.parse(cell(row, column)) else fail Problem.bad_date(column)
  date.day_number()
}

fn read_to(row: CsvRow, from: Day) -> Day {
  to = read_day(row, "to")
  if to < from { fail Problem.to_before_from }
  to
}

fn read_cents(row: CsvRow, column: Str) -> Cents {
  money = Money.read(cell(row, column)) else fail Problem.bad_amount(column)
  Cents.of(money.units) else fail Problem.negative_amount(column)
}

// Reads the row's amount, and adds it to the file's total.
fn read_amount(row: CsvRow, edit total: Int) -> Cents {
  amount = read_cents(row, "amount")
  if amount > max_total - total { fail Problem.too_much }
  total += amount
  amount
}

// It's part of the gift, so it doesn't add to the file's total.
fn read_used_before(row: CsvRow, gift: Cents) -> Cents? {
  if optional_cell(row, "used_before") is none { return none }
  used = read_cents(row, "used_before")
  if used > gift { fail Problem.used_more_than_given }
  used
}

fn read_services(row: CsvRow) -> List<Text> {
  var services = List<Text>()
  for service in cell(row, "services").split(';') {
    if not unicode.trim(service).is_empty() { services.push(unicode.trim(service)) }
  }

  if services.is_empty() { fail Problem.blank("services") }
  services
}
