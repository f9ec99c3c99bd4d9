// Reads the rows of an input file, and says on which line a mistake is.
import csv

// A mistake in the input, worded for the user.
pub data Refusal { message: Text }

const line_breaks = ascii_set("\r\n")

// Two stray quotes, such as ditto marks, make one valid cell of all that's between them.
fn refuse_hidden_rows(cells: [Text], line: Int) {
  if cells.any(cell => cell.find_in(line_breaks) is not none and cell.has(',')) {
    fail Refusal {
      message: "line {line}: a cell has both a line break and a comma, "
        + "so a stray quote may be hiding rows",
    }
  }
}

pub fn for_each<Row: csv.Csv + Owned>(text: Str, handle: fn(Row) fails Refusal) {
  {
    var reader = csv.named_reader(text, ',')
    refuse_hidden_rows(reader.names, reader.line)
    reader.rename_columns(column => column.trim())

    // Without this, an empty or unrelated file would pass for a table with no rows.
    for column in csv.column_names<Row>() {
      if not reader.names.has(column) {
        fail Refusal { message: "the first line has no column named {column}" }
      }
    }

    while reader.next() {
      refuse_hidden_rows(reader.row, reader.line)
      row = reader.decode<Row>(csv.RecordOptions { trim_cells: true })
      handle(row) catch refusal {
        fail Refusal { message: "line {reader.line}: {refusal.message}" }
      }
    }
  } catch e {
    fail match e {
      Refusal(refusal) => refusal
      csv.ParseError(problem) => Refusal { message: "{problem}" }
      csv.RecordError(problem) => Refusal { message: "{problem}" }
    }
  }
}

// Names are printed in reports, where a line break or an escape code could forge a line.
pub fn name(column: Str, cell: Str) -> Text {
  if cell.is_blank() { fail Refusal { message: "the {column} is blank" } }
  if cell.char_list().any(char => char.is_unsafe_to_print()) {
    fail Refusal { message: "the {column} has a control character" }
  }

  cell
}
