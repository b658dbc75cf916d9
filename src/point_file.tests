import random

test "reads points in order, and only a weight over 0 makes a datum" {
  entries = parse("name,x,y,z,weight\nb,1,-2.5,3e2,0.5\na,4,5,6,\nA,7,8,9,0\n", :measured)
  expect entries.keys() == ["b", "a", "A"]
  expect entries.values() == [
    Entry { position: vec3(1.0, -2.5, 300.0), weight: 0.5 },
    Entry { position: vec3(4.0, 5.0, 6.0), weight: none },
    Entry { position: vec3(7.0, 8.0, 9.0), weight: none },
  ]
}

test "reads what a spreadsheet saves" {
  text = "\u{feff}Z, Name ,Note,X,Y\r\n 3 ,\"rail, left \",bent,1,2\r\n,,,,\r\n\r\n"
  expect parse(text, :reference)
    == Map.of_pairs([("rail, left", Entry { position: vec3(1.0, 2.0, 3.0), weight: none })])
}

test "a blank row is ignored, wherever it is and however many cells it has" {
  blank = each("", "  ", "\t", ",", ",,,", " , ,,,,,", "\u{a0}")
  rows = [blank, "name,x,y,z", blank, "a,1,2,3", blank, "b,4,5,6", blank]
  expect parse(rows.join("\n"), :reference).keys() == ["a", "b"]
  expect parse(rows.join("\n").replace("5", "?"), :reference) fails Invalid { line: 6, .. }
}

test "other columns are ignored, even if they share a name" {
  expect parse("note,name,x,note,y,z,Note,,\n7,a,1,7,2,3,7,7,7\n", :reference)
    == parse("name,x,y,z\na,1,2,3\n", :reference)
}

test "every number in range is read back exactly, with the columns in any order" (
  entries: List<Entry>,
  seed: u64,
) {
  var rng = random.new(seed), order = [0, 1, 2, 3, 4]
  rng.shuffle(edit order)
  var rows: List<List<Text>> = [["name", "x", "y", "z", "weight"]]
  for i, Entry { position, weight } in entries {
    rows.push(["p{i}", "{position.x}", "{position.y}", "{position.z}", "{weight else 0.0}"])
  }

  text = rows.map(row => order.map(column => row[column]).join(",")).join("\n")
  expect parse(text, :measured).values() == entries
}

// Returns what's wrong with a row that follows a good one.
fn problem_with(row: Str) -> Problem? {
  _ = parse("name,x,y,z,weight\ngood,0,0,0,1\n{row}\n", :measured) catch e {
    expect e.line == 3
    return e.problem
  }

  none
}

test "a bad row is refused, with its line" {
  expect problem_with(" ,1,2,3,") == :no_name
  expect problem_with("good ,1,2,3,") == :repeated_name("good")
  expect problem_with("a,1,2,3") == :bad_csv(:wrong_cell_count)
  expect problem_with("a,1,5,2,3,") == :bad_csv(:wrong_cell_count)
  expect problem_with("\"a,1,2,3,") == :bad_csv(:unclosed_quote)
}

test "a coordinate has to be a number in range" {
  cell = each("", "12mm", "nan", "inf", "1e999", "-1000000001")
  expect problem_with("a,1,{cell},3,") == :bad_coordinate("y", cell)
  expect problem_with("a,1e9,-1e9,0,") is none
}

test "a weight has to be a number in range" {
  cell = each("-1", "high", "nan", "inf", "1e-10", "1e10")
  expect problem_with("a,1,2,3,{cell}") == :bad_weight(cell)
  expect problem_with("a,1,2,3,1e-9") is none and problem_with("a,1,2,3,1e9") is none
}

test "a weight that's too small to store isn't taken for 0" {
  cell = each("1e-400", "-1e-400")
  expect problem_with("a,1,2,3,{cell}") == :bad_weight(cell)
}

type Digit = Int where 0 <= it <= 9
type Exponent = Int where -999 <= it <= 999

// The answer comes from the digits as they're written, and not from a float.
test "however a weight is spelled, only zero means that it's not a datum" (
  digit: Digit,
  exponent: Exponent,
) {
  sign = each("", "+", "-")
  in_full = if exponent < 0 {
    "0.{"0".repeat(-exponent - 1)}{digit}"
  } else {
    "{digit}{"0".repeat(exponent)}"
  }

  cell = sign + each(in_full, "{digit}e{exponent}", "0{digit}.0E{exponent}")
  is_in_range = sign != "-" and (-9 <= exponent <= 8 or (exponent == 9 and digit == 1))
  if digit == 0 or is_in_range {
    entry = parse("name,x,y,z,weight\na,1,2,3,{cell}", :measured).values()[0]
    expect (entry.weight is none) == (digit == 0)
  } else {
    expect problem_with("a,1,2,3,{cell}") == :bad_weight(cell)
  }
}

test "the header has to name each column once" {
  expect parse("", :measured) fails Invalid { line: 1, problem: :missing_column("name") }
  expect parse("name,x,y\n", :measured) fails Invalid { line: 1, problem: :missing_column("z") }
  expect parse(
    "name,x,y,z,weight,{each("name", "X", "y", "z", " Weight")}\n",
    :measured,
  ) fails Invalid { line: 1, problem: :bad_csv(:duplicate_column) }
  expect parse("name,x,y,z,X\n", :measured) fails Invalid {
    line: 1,
    problem: :bad_csv(:duplicate_column),
  }
}

test "a weight in the reference is refused, and not ignored" {
  expect parse("name,x,y,z,weight\na,1,2,3,\nb,1,2,3,1\n", :reference) fails Invalid {
    line: 3,
    problem: :weight_in_reference,
  }
}

// Returns the lines of a file, each as its cells. It has four to seven columns, in any order.
fn typed_rows(edit rng: random.Rng) -> List<List<Text>> {
  var columns: List<Text> = ["name", "x", "y", "z", "weight", "note", "note"]
  columns.truncate(rng.between(4, 7))
  rng.shuffle(edit columns)
  [columns] + List.filled_by(rng.between(4, 6), i => {
    columns.map(column => if column == "name" { "p{i}" } else { "0" })
  })
}

// This knows nothing of commas in cells. It only counts the rows that it typed. There are fewer
// marks than lines, since marks that joined every line to another could make a good, wider file.
test "stray quotation marks never silently cost a row" (seed: u64, kind: Kind) {
  var rng = random.new(seed), rows = typed_rows(edit rng)

  // Most go in one column, as ditto marks would.
  usual = rng.below(rows[0].size)
  for _ in 0..rng.between(1, 4) {
    column = if rng.below(4) == 0 { rng.below(rows[0].size) } else { usual }
    row = rng.below(rows.size)
    cell = rows[row][column]
    rows[row][column] = match rng.below(4) {
      0 => "\"{cell}"
      1 => "{cell}\""
      else => "\""
    }
  }

  text = rows.map(row => row.join(",")).join(each("\n", "\r\n"))
  entries = parse(text, kind) catch _ { return }
  expect entries.size == rows.size - 1
}

// Returns the line that's said to have swallowed a row, if the note's row starts on line 5.
fn swallowing_line(note: Str) -> Size? {
  text = "name,x,y,z,note,note\na,1,2,3,\"two\nlines\",\n\nb,1,2,3,\"a, b,\nc\",\"{note}\"\n"
  _ = parse(text, each(Kind.all)) catch e {
    expect e.problem == :swallowed_row
    return e.line
  }

  none
}

// It takes a line break and three commas, all in one cell.
test swallowing_line {
  "a, b, c, d, e" => none
  "a, b,\n\n\nc"  => none
  "a, b,\nc, d"   => 5
  ",,,\n"         => 5
  "\r\n,,,"       => 5
  ",\r,,"         => 5
}

test "a swallowed row is reported before what it does to the cells, even in the header" {
  expect problem_with("a,\",2,3,\nb,1,2,3,\"") == :swallowed_row
  expect parse("name,x,y,\"z\na,1,2,3\"\n", :reference) fails Invalid {
    line: 1,
    problem: :swallowed_row,
  }
}
