// Finds the quotes that would silently cost a file some of its rows.
//
// Two quotes that were typed on different lines, such as ditto marks, make one valid cell of all
// that's between them. So these two rows are read as one, and June 3 is lost:
//
//     date,anglers,clerk
//     2026-06-02,4,"
//     2026-06-03,30,"
//
// Such a row still has the commas of both, inside quotes or out, which a real note of several lines
// seldom does.
import csv

// `whole_width` is how many cells a whole row has.
pub fn in_row(cells: [Text], whole_width: Int) -> Bool {
  has_several_lines(cells) and cells.join(",").count(",") >= 2 * (whole_width - 1)
}

// `text` is the whole file, and `required_columns` is how many columns it must have.
pub fn in_header(header: [Text], text: Str, required_columns: Int) -> Bool {
  in_row(header, sure_width(header, text, required_columns))
}

// How many cells a whole row is sure to have. A stray quote can make a header look wider than it
// is. This one has four columns, but takes in the row and is read as five cells:
//
//     date,anglers,notes,"
//     2026-06-02,4,",Ann
//
// Its six commas are enough for two rows of four cells, but not of five. So a header of several
// lines is believed only if a row of one line is as wide. Otherwise a row is sure to have only the
// cells up to the quote, or the required ones and one more for the quote, if that's more.
fn sure_width(header: [Text], text: Str, required_columns: Int) -> Int {
  cells_before_quote = header.find_where(cell => has_line_break(cell)) else return header.size
  if has_one_line_row(text, width: header.size) { return header.size }
  min(header.size, max(cells_before_quote, required_columns) + 1)
}

fn has_one_line_row(text: Str, width: Int) -> Bool {
  var reader = csv.reader(text, ',')
  loop {
    has_row = reader.next() catch _ { return false }  // `sheet.each_row` reports invalid CSV.
    if not has_row { return false }
    if reader.row.size == width and not has_several_lines(reader.row) { return true }
  }
}

fn has_several_lines(cells: [Text]) -> Bool { cells.any(cell => has_line_break(cell)) }

fn has_line_break(cell: Str) -> Bool { cell.has('\n') or cell.has('\r') }
