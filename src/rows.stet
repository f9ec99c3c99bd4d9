// Reads the rows of an input file, and says on which line a fault is.
import csv
import unicode
import ./refusals { Refusal }
import ./stray_quotes

// Passes each row below the header to `handle`, and stops at the first fault.
pub fn for_each<Row: csv.Csv + Owned>(text: Str, handle: fn(Row) fails Refusal) {
  read_rows<Row>(text, handle) catch e {
    fail match e {
      Refusal(refusal) => refusal
      csv.ParseError(problem) => Refusal { message: "{problem}" }
      csv.RecordError(problem) => Refusal { message: "{problem}" }
    }
  }
}

fn read_rows<Row: csv.Csv + Owned>(text: Str, handle: fn(Row) fails Refusal) {
  columns = csv.column_names<Row>()
  header = read_header(text)
  numbered = number_extra_columns(text, header, columns)
  var reader = open_by_name(numbered, columns)
  while reader.next() {
    stray_quotes.check_row(reader)
    row = reader.decode<Row>(csv.RecordOptions { trim_cells: true })
    handle(row) catch refusal {
      fail Refusal { message: "line {reader.line}: {refusal.message}" }
    }
  }

  // This is only a suspicion, so any fault in a row is named first.
  stray_quotes.check_header_width(header, columns.size)
}

// Returns a reader whose row is the header, just as it's written.
fn read_header(text: Str) -> csv.Reader {
  var header = csv.reader(text, ',')
  _ = header.next()
  stray_quotes.check_row(header)
  header
}

// Extra columns may share a name, but the reader that decodes rows refuses any name that comes
// twice. So it's given this copy of the file, in which each extra column's name has a number.
fn number_extra_columns(text: Str, header: csv.Reader, columns: [Text]) -> Text {
  var writer = csv.Writer.for_programs(',', line_ending: :lf)
  for index, cell in header.row {
    writer.write_cell(if columns.has(cell.trim()) { cell } else { "{index} {cell}" })
  }

  writer.end_row()

  // Refusals give the copy's line numbers, so it has to keep any blank lines above the header. The
  // new header has as many lines as the old one, as a numbered name keeps its line breaks.
  blank_lines = "\n".repeat(header.line - 1)
  replace_first_lines(text, blank_lines + writer.take_text())
}

// Puts `lines` in place of just as many lines, so that all the others keep their numbers.
fn replace_first_lines(text: Str, lines: Str) -> Text {
  var rest = text
  for _ in 0..lines.count("\n") { rest = rest.cut('\n').1 else "" }
  lines + rest
}

// Returns a reader for the rows below the header, which has to have each of these columns.
fn open_by_name(text: Str, columns: [Text]) -> csv.Reader {
  var reader = csv.named_reader(text, ',')
  reader.rename_columns(column => column.trim())

  // Without this, an empty or unrelated file would pass for a table with no rows.
  for column in columns {
    if not reader.names.has(column) {
      fail Refusal { message: "the first line has no column named {column}" }
    }
  }

  reader
}

// Returns the name in Unicode's composed form, so that equal spellings are one name.
// Names are printed in reports, where a line break or an escape code could forge a line.
pub fn name(column: Str, cell: Str) -> Text {
  composed = unicode.nfc(cell)
  if composed.is_blank() { fail Refusal { message: "the {column} is blank" } }
  if composed.char_list().any(char => char.is_unsafe_to_print()) {
    fail Refusal { message: "the {column} has a control character" }
  }

  composed
}
