// Reads a CSV file that has a header, and reports mistakes by line.
import csv
import unicode

pub data InvalidSheet { line_number: Size, message: Text }

pub type Row { reader: read csv.Reader }

pub fn Row.line_number(self) -> Size { @reader.line }

pub fn Row.mistake(self, take message: Text) -> InvalidSheet {
  InvalidSheet { line_number: @reader.line, message }
}

// A column that the file leaves out reads as blank.
pub fn Row.cell(self, column: Str) -> Text { unicode.trim(@reader.get(column) else "") }

pub fn Row.required(self, column: Str) -> Text {
  cell = @cell(column)
  if cell.is_empty() { fail @mistake("{column} is blank") }
  cell
}

// Returns the entries of a cell such as "yogurt; dairy".
pub fn entries(cell: Str) -> List<Text> {
  cell.split(';').map(entry => Text(unicode.trim(entry))).filter(entry => not entry.is_empty())
}

// Returns none for a blank cell. `expected` describes what `parse` accepts.
pub fn Row.optional<T: Owned>(self, column: Str, expected: Str, parse: fn(Str) -> T?) -> T? {
  cell = @cell(column)
  if cell.is_empty() { return none }
  parse(cell) else fail @mistake("{column} must be {expected}, not \"{cell}\"")
}

// An unknown column is refused, since it may be a condition that we'd otherwise leave out of a
// total.
fn check_columns(names: [Text], required: [Str], optional: [Str]) {
  if required.first_where(column => not names.any(name => name == column)) is some(column) {
    fail InvalidSheet { line_number: 1, message: "there's no column named {column}" }
  }

  for name in names {
    if name == "note" or required.has(name) or optional.has(name) { continue }
    fail InvalidSheet {
      line_number: 1,
      message: "unknown column \"{name}\": the optional ones are {optional.join(", ")} and note",
    }
  }
}

pub fn each_row(text: Str, required: [Str], optional: [Str], visit: fn(Row) fails InvalidSheet) {
  {
    var reader = csv.named_reader(text, ',')
    reader.rename_columns(name => name.trim().lower_ascii())
    check_columns(reader.names, required, optional)
    while reader.next() {
      if not reader.row.all(cell => cell.is_blank()) { visit(Row { reader }) }
    }
  } catch csv.ParseError(error) {
    fail InvalidSheet { line_number: error.line, message: "{error.kind.message()}" }
  }
}
