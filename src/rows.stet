// Reads the rows of an input file, and says on which line a mistake is.
import csv
import unicode
import ./refusals { Refusal }

const line_breaks = ascii_set("\r\n")

fn has_line_break(cell: Str) -> Bool { cell.find_in(line_breaks) is not none }

fn is_one_line(cells: [Text]) -> Bool { not cells.any(cell => has_line_break(cell)) }

// Two stray quotes, such as ditto marks, make one valid cell of all that's between them. A row that
// they hide has at least `width` cells.
fn refuse_hidden_rows(reader: csv.Reader, width: Int) {
  cells = reader.row
  line = reader.line
  if is_one_line(cells) { return }

  harm = "so a stray quote may be hiding rows"
  if cells.any(cell => has_line_break(cell) and cell.has(',')) {
    fail Refusal { message: "line {line}: a cell has both a line break and a comma, {harm}" }
  }

  // With more such quotes, one cell can take the line break, and another a whole row's commas.
  text = cells.join(",")
  if text.split_in(line_breaks).count(part => part.count(",") + 1 >= width) > 1 {
    fail Refusal { message: "line {line}: two of this row's lines could each be a row, {harm}" }
  }
}

// A named reader refuses any name that comes twice, so this numbers the header's extra columns.
// Every row stays on its line.
fn number_extra_columns(text: Str, header: csv.Reader, columns: [Text]) -> Text {
  var writer = csv.Writer.for_programs(',', line_ending: :lf)
  for index, cell in header.row {
    writer.write_cell(if columns.has(cell.trim()) { cell } else { "{index} {cell}" })
  }

  writer.end_row()
  top = "\n".repeat(header.line - 1) + writer.take_text()
  var rest = text
  for _ in 0..top.count("\n") { rest = rest.cut('\n').1 else "" }
  top + rest
}

pub fn for_each<Row: csv.Csv + Owned>(text: Str, handle: fn(Row) fails Refusal) {
  {
    columns = csv.column_names<Row>()
    var header = csv.reader(text, ',')
    _ = header.next()
    refuse_hidden_rows(header, header.row.size)

    numbered = number_extra_columns(text, header, columns)
    var reader = csv.named_reader(numbered, ',')
    reader.rename_columns(column => column.trim())

    // Without this, an empty or unrelated file would pass for a table with no rows.
    for column in columns {
      if not reader.names.has(column) {
        fail Refusal { message: "the first line has no column named {column}" }
      }
    }

    var has_one_line_row = false
    while reader.next() {
      refuse_hidden_rows(reader, header.row.size)
      has_one_line_row = has_one_line_row or is_one_line(reader.row)
      row = reader.decode<Row>(csv.RecordOptions { trim_cells: true })
      handle(row) catch refusal {
        fail Refusal { message: "line {reader.line}: {refusal.message}" }
      }
    }

    // A header that has swallowed a row is too wide, and only a row on one line would show that.
    if not has_one_line_row { refuse_hidden_rows(header, columns.size) }
  } catch e {
    fail match e {
      Refusal(refusal) => refusal
      csv.ParseError(problem) => Refusal { message: "{problem}" }
      csv.RecordError(problem) => Refusal { message: "{problem}" }
    }
  }
}

// Returns the name in Unicode's composed form, so that equal spellings are one name.
// Names are printed in reports, where a line break or an escape code could forge a line.
pub fn name(column: Str, cell: Str) -> Text {
  composed = unicode.nfc(cell)
  if composed.is_blank() { fail Refusal { message: "the {column} is blank" } }
  if composed.char_list().any(char => char.is_unsafe_to_print()) {
    fail Refusal { message: "the {column} has a control character" }
  }

  composed
}
