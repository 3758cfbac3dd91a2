// Reads a CSV file's rows and cells, and says on which line a mistake is.
import csv
import time
import unicode

pub data Mistake { line: Int, message: Text }

pub type Row { reader: read csv.Reader }

// Columns are found by name, in any case and order. Columns that nobody asks for are ignored.
pub fn each_row(text: Str, required_columns: [Str], handle: fn(Row) fails Mistake) {
  {
    var reader = csv.named_reader(text, ',')
    reader.rename_columns(name => unicode.trim_where(name, is_white_space).lower_ascii())
    for column in required_columns {
      if not reader.names.any(name => name == column) {
        fail Mistake { line: 1, message: "there's no column called {column}" }
      }
    }

    while reader.next() {
      // Spreadsheets often export a few empty rows.
      if not reader.row.all(cell => cell.is_blank()) { handle(Row { reader }) }
    }
  } catch csv.ParseError(e) {
    fail Mistake { line: e.line, message: "{e.kind.message()}" }
  }
}

// Unlike `Char.is_space`, this includes the spaces that have no width.
fn is_white_space(c: Char) -> Bool { "{c}".is_blank() }

pub fn Row.line(self) -> Int { @reader.line }

pub fn Row.mistake(self, message: Str) -> Mistake { Mistake { line: @line(), message } }

// Returns none if the cell is blank or the file has no such column.
pub fn Row.optional(self, column: Str) -> Text? {
  cell = unicode.trim(try @reader.get(column))
  if cell.is_empty() { none } else { Text(cell) }
}

pub fn Row.text(self, column: Str) -> Text {
  @optional(column) else fail @mistake("{column} is blank")
}

pub fn Row.date(self, column: Str) -> time.Date {
  time.Date.read(@text(column)) else fail @mistake("{column} must be a date such as 2026-03-31")
}

pub fn Row.decimal<D: Decimal>(self, column: Str) -> D? { read_decimal<D>(try @optional(column)) }

// Returns none unless the cell is a plain number that `D` can hold without rounding. An exponent is
// refused, since a spreadsheet that writes 1.2E+3 has already dropped digits.
pub fn read_decimal<D: Decimal>(cell: Str) -> D? {
  if cell.has('e') or cell.has('E') { none } else { D.read(cell) }
}

// Reads the row's id, which must not be in `seen` yet, and adds it.
pub fn Row.new_id(self, edit seen: Set<Text>) -> Text {
  id = @text("id")
  if not seen.add(id) { fail @mistake("the id {id} is used twice") }
  id
}
