// Reads the treasurer's two CSV files. A row that's wrong stops the load, since a bill with a row
// left out would still look complete.
import csv
import time
import unicode
import ./ledger { Cents, Day }

pub data GrantRow {
  name: Text,
  order: Int,
  amount: Cents,
  starts: Day,
  expires: Day,
  services: List<Text>,
}

pub data ChargeRow { day: Day, project: Text, service: Text, amount: Cents }

pub data Mistake { line: Size, problem: Problem }

pub type Problem =
  | not_csv(csv.ErrorKind)
  | no_column(Text)
  | blank(Text)
  | bad_date(Text)
  | bad_amount
  | negative_amount
  | too_much
  | bad_order
  | expires_before_start
  | repeated_grant
  | no_charges

pub fn Problem.message(self) -> LogLine {
  match self {
    :not_csv(kind) => "{kind.message()}"
    :no_column(column) => "there's no {column} column"
    :blank(column) => "the {column} cell is blank"
    :bad_date(column) => "the {column} cell isn't a date such as 2027-01-31"
    :bad_amount => "the amount isn't a whole number of cents, written like 1234.50"
    :negative_amount => "the amount is negative"
    :too_much => "the amounts add up to more than 10,000,000,000.00"
    :bad_order => "the order isn't a whole number"
    :expires_before_start => "the grant expires before it starts"
    :repeated_grant => "an earlier grant has the same name"
    :no_charges => "there are no charges"
  }
}

// The most that a file's amounts may add up to. This much on every day of the calendar still fits
// in an Int, so no projection can overflow.
const max_total = 1_000_000_000_000

type Money = Decimal(2)

pub fn read_grants(text: Str) -> List<GrantRow> {
  var grants = List<GrantRow>(), names = Set<Text>(), total = 0
  each_row(text, ["grant", "order", "amount", "starts", "expires", "services"], row => {
    grant = GrantRow {
      name: cell(row, "grant"),
      order: cell(row, "order").to_int() else fail Problem.bad_order,
      amount: read_amount(row, edit total),
      starts: read_day(row, "starts"),
      expires: read_day(row, "expires"),
      services: read_services(row),
    }

    if grant.expires < grant.starts { fail Problem.expires_before_start }
    if not names.add(unicode.name_key(grant.name)) { fail Problem.repeated_grant }
    grants.push(grant)
  })

  grants
}

pub fn read_charges(text: Str) -> List<ChargeRow> {
  var charges = List<ChargeRow>(), total = 0
  each_row(text, ["date", "project", "service", "amount"], row => {
    charges.push(ChargeRow {
      day: read_day(row, "date"),
      project: cell(row, "project"),
      service: cell(row, "service"),
      amount: read_amount(row, edit total),
    })
  })

  if charges.is_empty() { fail Mistake { line: 1, problem: :no_charges } }
  charges
}

// A row's cells, and where each column that's needed is among them.
type Row { cells: [Text], positions: read Map<Text, Size> }

// Skips rows of blank cells, which spreadsheets often leave at the end. It doesn't use
// `csv.named_reader`, which refuses a repeated name even among the columns that are ignored.
fn each_row(text: Str, columns: [Str], handle: fn(Row) fails Problem) {
  var reader = csv.reader(text, ',')
  {
    header = if reader.next() { reader.row.map(name => unicode.name_key(name)) } else { [] }
    positions = find_columns(columns, header)
    while reader.next() {
      if reader.row.size != header.size { fail Problem.not_csv(:wrong_cell_count) }
      if reader.row.all(value => value.is_blank()) { continue }
      handle(Row { cells: reader.row, positions })
    }
  } catch e {
    fail match e {
      csv.ParseError(error) => Mistake { line: error.line, problem: :not_csv(error.kind) }
      Problem(problem) => Mistake { line: reader.line, problem }
    }
  }
}

fn find_columns(columns: [Str], header: [Text]) -> Map<Text, Size> {
  var positions = Map<Text, Size>()
  for column in columns {
    positions[column] = header.find(column) else fail Problem.no_column(column)
    if header.count(name => name == column) > 1 { fail Problem.not_csv(:duplicate_column) }
  }

  positions
}

fn cell(row: Row, column: Str) -> Text {
  at = row.positions.get(column) else panic("each_row has found the columns")
  value = unicode.trim(row.cells[at])
  if value.is_empty() { fail Problem.blank(column) }
  value
}

fn read_day(row: Row, column: Str) -> Day {
  date = time.Date.parse(cell(row, column)) else fail Problem.bad_date(column)
  date.day_number()
}

// Reads the row's amount, and adds it to the file's total.
fn read_amount(row: Row, edit total: Int) -> Cents {
  money = Money.read(cell(row, "amount")) else fail Problem.bad_amount
  amount = Cents.of(money.units) else fail Problem.negative_amount
  if amount > max_total - total { fail Problem.too_much }
  total += amount
  amount
}

fn read_services(row: Row) -> List<Text> {
  var services = List<Text>()
  for service in cell(row, "services").split(';') {
    if not unicode.trim(service).is_empty() { services.push(unicode.trim(service)) }
  }

  if services.is_empty() { fail Problem.blank("services") }
  services
}
