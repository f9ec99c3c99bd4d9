// The rule that stray quotes never make a row vanish.
//
// Two stray quotes, such as ditto marks, make one valid cell of all that's between them, even of
// whole rows. So a row or a header that runs over several lines is refused if a cell has both a
// line break and a comma, or if two of its lines could each be a row.
import csv
import ./refusals { Refusal }

const line_breaks = ascii_set("\r\n")

fn has_line_break(cell: Str) -> Bool { cell.find_in(line_breaks) is not none }

fn is_one_line(cells: [Text]) -> Bool { not cells.any(cell => has_line_break(cell)) }

fn refusal(line: Int, sign: Str) -> Refusal {
  Refusal { message: "line {line}: {sign}, so a stray quote may be hiding rows" }
}

// With enough stray quotes, one cell can take the line break, and another a whole row's commas.
fn refuse_two_rows(reader: csv.Reader, cells_in_a_row: Int) {
  text = reader.row.join(",")
  if text.split_in(line_breaks).count(part => part.count(",") + 1 >= cells_in_a_row) > 1 {
    fail refusal(reader.line, "two of this row's lines could each be a row")
  }
}

// Checks the row that has just been read, which may be the header. All rows are equally wide, so
// one that's hidden in it would have as many cells as it has.
pub fn check_row(reader: csv.Reader) {
  if is_one_line(reader.row) { return }
  if reader.row.any(cell => has_line_break(cell) and cell.has(',')) {
    fail refusal(reader.line, "a cell has both a line break and a comma")
  }

  refuse_two_rows(reader, reader.row.size)
}

// A header that has swallowed a row is wider than that row, so `check_row` can miss it. Only a row
// on one line shows that the header's width is true. Without one, a hidden row may have just the
// columns that are required. `reader` has read the header, and no more.
pub fn check_header_width(reader: csv.Reader, required_columns: Int) {
  if is_one_line(reader.row) { return }

  var below = copy reader
  while below.next() {
    if is_one_line(below.row) { return }
  }

  refuse_two_rows(reader, required_columns)
}
