// Reads the rows and cells of the CSV files that the command takes.
import csv
import decimal
import unicode
import ./money { Price }

// There's no line number if the fault is in the file as a whole.
pub data BadInput { line: Int?, message: Text }

pub type Row { pub readonly line: Int, cells: Map<Text, Text> }

// The columns may be in any order. An extra one is refused, since it could hold something that
// would change the answer, such as a second expiry date.
pub fn read_rows(text: Str, columns: [Str]) -> List<Row> {
  var reader = csv.reader(text, ',')
  names = (next_cells(edit reader) else []).map(name => name.lower_ascii())
  if names.size != columns.size or not columns.all(column => names.has(column)) {
    fail BadInput { line: none, message: "it has to begin with the header {columns.join(",")}" }
  }

  var rows = List<Row>()
  while next_cells(edit reader) is some(cells) {
    if cells.size != names.size {
      fail BadInput { line: reader.line, message: "each row needs {names.size} cells" }
    }

    var row = Row { line: reader.line, cells: Map() }
    for at, name in names { row.cells[name] = cells[at] }
    rows.push(row)
  }

  rows
}

fn next_cells(edit reader: csv.Reader) -> List<Text>? {
  has_row = reader.next() catch e {
    fail BadInput { line: e.line, message: "{e.kind.message()}" }
  }

  if has_row { reader.row.map(cell => copy unicode.trim(cell)) } else { none }
}

pub fn Row.fault(self, message: Str) -> BadInput { BadInput { line: @line, message } }

pub fn Row.cell(self, column: Str) -> Str {
  @cells.get(column) else panic("the header was checked")
}

// Reads dollars, and returns cents.
pub fn Row.amount(self, column: Str) -> Int {
  @number(column, 2, "dollars and cents, such as 12.50")
}

pub fn Row.count(self, column: Str) -> Int { @number(column, 0, "a whole number") }

// A number that has more than `places` decimal places is refused, and never rounded.
fn Row.number(self, column: Str, places: decimal.Places, expected: Str) -> Int {
  text = @cell(column)
  if decimal.read(text, places) is some(units) { return units }
  if decimal.split(text) is some(number) and number.significant().1 >= -places {
    fail @fault("the {column} is too large")
  }

  fail @fault("the {column} has to be {expected}")
}

pub fn Row.price(self, column: Str) -> Price {
  Price.of(@amount(column)) else fail @fault("the {column} can't be negative")
}
