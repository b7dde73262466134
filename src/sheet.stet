// A CSV with named columns, as a spreadsheet writes it.
import csv
import unicode

pub data Invalid { line: Int, reason: Text }

// Returns what `read_row` makes of each row that isn't blank.
pub fn read<T: Owned>(
  text: Str,
  required_columns: [Str],
  read_row: fn(csv.Reader) -> T fails Invalid,
) -> List<T> {
  var rows = List<T>()
  {
    var reader = open(text, required_columns)
    while reader.next() {
      // Spreadsheets write an empty row as a line of separators.
      if reader.row.any(value => not value.is_blank()) { rows.push(read_row(reader)) }
    }
  } catch csv.ParseError(e) {
    fail Invalid { line: e.line, reason: "{e.kind.message()}" }
  }

  rows
}

fn open(text: Str, required_columns: [Str]) -> csv.Reader {
  var reader = csv.named_reader(text, csv.guess_separator(text))
  reader.rename_columns(name => name.trim().lower_ascii().replace(" ", "_"))
  for column in required_columns {
    if not reader.names.has(column) {
      fail Invalid { line: 1, reason: "there's no column named {column}" }
    }
  }

  reader
}

// An optional column that's left out counts as blank.
pub fn cell(row: csv.Reader, column: Str) -> Str { unicode.trim(row.get(column) else "") }

pub fn required_cell(row: csv.Reader, column: Str) -> Str {
  text = cell(row, column)
  if text.is_empty() {
    fail Invalid { line: row.line, reason: "the {column} is blank" }
  }

  text
}
