// Reads the two CSV files. Both have the columns name, x, y and z, and the measured one has weight.
import csv
import unicode
import vectors { vec3 }
import ./cloud { Position, Weight, max_coordinate, max_weight, min_weight }

// Only a datum has a weight.
pub data Entry { position: Position, weight: Weight? }

// The entries are keyed by name, in the file's order.
pub type Entries = Map<Text, Entry>

pub type Kind = measured | reference

pub type Problem =
  | bad_csv(csv.ErrorKind)
  | swallowed_row
  | missing_column(Text)
  | no_name
  | repeated_name(Text)
  | bad_coordinate(column: Text, cell: Text)
  | bad_weight(Text)
  | weight_in_reference

pub data Invalid { line: Size, problem: Problem }

pub fn parse(text: Str, kind: Kind) -> Entries {
  read_rows(text, kind) catch csv.ParseError(e) {
    fail Invalid { line: e.line, problem: :bad_csv(e.kind) }
  }
}

fn read_rows(text: Str, kind: Kind) -> Entries {
  var reader = csv.reader(text, ',')
  columns = read_header(edit reader)

  var entries = Entries()
  while next_filled_row(edit reader) {
    if reader.row.size != columns.size { fail invalid(reader, :bad_csv(:wrong_cell_count)) }

    row = Row { reader, columns }
    name = cell_in(row, "name")
    if name.is_empty() { fail invalid(reader, :no_name) }
    if entries.has(name) { fail invalid(reader, :repeated_name(name)) }

    position = vec3(coordinate(row, "x"), coordinate(row, "y"), coordinate(row, "z"))
    entry = Entry { position, weight: weight_in(row) }
    if kind is :reference and entry.weight is not none {
      fail invalid(reader, :weight_in_reference)
    }

    entries[name] = entry
  }

  entries
}

// The library's own header rules would refuse a short blank row, and a repeat of an ignored column.
fn read_header(edit reader: csv.Reader) -> List<Text> {
  _ = next_filled_row(edit reader)  // If there's none, a column will be missing.
  columns = reader.row.map(cell => unicode.trim(cell).lower_ascii())
  for column in ["name", "x", "y", "z", "weight"] {
    count = columns.count(found => found == column)
    if count > 1 { fail invalid(reader, :bad_csv(:duplicate_column)) }
    if count == 0 and column != "weight" { fail invalid(reader, :missing_column(column)) }
  }

  columns
}

// Skips the blank rows that spreadsheets and editors leave. Returns false at the end of the file.
fn next_filled_row(edit reader: csv.Reader) -> Bool {
  while reader.next() {
    if reader.row.any(cell => may_hold_a_row(cell)) { fail invalid(reader, :swallowed_row) }
    if reader.row.any(cell => not unicode.trim(cell).is_empty()) { return true }
  }

  false
}

// All that's between two ditto marks reads as one cell, and a row has at least three commas.
fn may_hold_a_row(cell: Str) -> Bool { (cell.has('\n') or cell.has('\r')) and cell.count(",") >= 3 }

fn invalid(reader: csv.Reader, take problem: Problem) -> Invalid {
  Invalid { line: reader.line, problem }
}

// The row that the reader is on, and the name of each of its cells.
data Row { reader: read csv.Reader, columns: [Text] }

// A column that the file doesn't have reads as blank.
fn cell_in(row: Row, column: Str) -> Text {
  at = row.columns.find_where(found => found == column) else return ""
  unicode.trim(row.reader.row[at])
}

fn coordinate(row: Row, column: Str) -> F64 {
  cell = cell_in(row, column)
  if cell.to_float() is some(number) and number.abs() <= max_coordinate { return number }
  fail invalid(row.reader, :bad_coordinate(column, cell))
}

fn weight_in(row: Row) -> Weight? {
  cell = cell_in(row, "weight")
  if cell.is_empty() { return none }
  number = cell.to_float() else fail invalid(row.reader, :bad_weight(cell))
  if is_written_as_zero(cell) { return none }
  Weight.of(number) else fail invalid(row.reader, :bad_weight(cell))
}

// This goes by the digits, since a number such as 1e-400 rounds to 0 as it's read.
fn is_written_as_zero(number: Str) -> Bool {
  not number.lower_ascii().cut('e').0.bytes.any(byte => byte is '1'..='9')
}

pub fn Problem.message(self) -> Text {
  match self {
    :bad_csv(kind) => "{kind.message()}"
    :swallowed_row => "a quotation mark may have swallowed a row, since a cell holds a line break and three or more commas. Remove any stray marks, or put the note on one line"
    :missing_column(column) =>
      "there's no column \"{column}\". The first line has to name the columns, as in name,x,y,z"
    :no_name => "the point has no name"
    :repeated_name(name) => "there's already a point named \"{name}\""
    :bad_coordinate(column, cell) => "{column} is \"{cell}\", but has to be a number of millimeters from -{max_coordinate} to {max_coordinate}"
    :bad_weight(cell) => "the weight is \"{cell}\", but has to be blank, 0, or a number from {min_weight.without_exponent()} to {max_weight}"
    :weight_in_reference =>
      "weights belong in the measured file, which comes first on the command line"
  }
}
