// Reads the rows of an input file, and says on which line a mistake is.
import csv
import unicode
import ./refusals { Refusal }
import ./stray_quotes

// A named reader refuses any name that comes twice, so this numbers the header's extra columns.
// Every row stays on its line.
fn number_extra_columns(text: Str, header: csv.Reader, columns: [Text]) -> Text {
  var writer = csv.Writer.for_programs(',', line_ending: :lf)
  for index, cell in header.row {
    writer.write_cell(if columns.has(cell.trim()) { cell } else { "{index} {cell}" })
  }

  writer.end_row()
  top = "\n".repeat(header.line - 1) + writer.take_text()
  var rest = text
  for _ in 0..top.count("\n") { rest = rest.cut('\n').1 else "" }
  top + rest
}

pub fn for_each<Row: csv.Csv + Owned>(text: Str, handle: fn(Row) fails Refusal) {
  {
    columns = csv.column_names<Row>()
    var header = csv.reader(text, ',')
    _ = header.next()
    stray_quotes.check_row(header)

    numbered = number_extra_columns(text, header, columns)
    var reader = csv.named_reader(numbered, ',')
    reader.rename_columns(column => column.trim())

    // Without this, an empty or unrelated file would pass for a table with no rows.
    for column in columns {
      if not reader.names.has(column) {
        fail Refusal { message: "the first line has no column named {column}" }
      }
    }

    while reader.next() {
      stray_quotes.check_row(reader)
      row = reader.decode<Row>(csv.RecordOptions { trim_cells: true })
      handle(row) catch refusal {
        fail Refusal { message: "line {reader.line}: {refusal.message}" }
      }
    }

    // This is only a suspicion, so any definite fault in a row is named first.
    stray_quotes.check_header_width(header, columns.size)
  } catch e {
    fail match e {
      Refusal(refusal) => refusal
      csv.ParseError(problem) => Refusal { message: "{problem}" }
      csv.RecordError(problem) => Refusal { message: "{problem}" }
    }
  }
}

// Returns the name in Unicode's composed form, so that equal spellings are one name.
// Names are printed in reports, where a line break or an escape code could forge a line.
pub fn name(column: Str, cell: Str) -> Text {
  composed = unicode.nfc(cell)
  if composed.is_blank() { fail Refusal { message: "the {column} is blank" } }
  if composed.char_list().any(char => char.is_unsafe_to_print()) {
    fail Refusal { message: "the {column} has a control character" }
  }

  composed
}
