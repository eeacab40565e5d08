// Reads a CSV file a row at a time, and gathers all of its mistakes so that they can be mended at
// once.
import csv

// Why a row can't be used.
pub data Refusal { reason: Text }

// Each message begins with the file's name, and its line if there's just one to blame.
pub data Mistakes { messages: List<Text> }

// Passes each row to `accept`. Columns that T doesn't name, such as the weather, are ignored.
pub fn each_row<T: csv.Csv + Owned>(
  file_name: Str,
  text: Str,
  optional_columns: [Str],
  accept: fn(T) fails Refusal,
) {
  columns = csv.column_names<T>()
  required = columns.filter(column => not optional_columns.has(column))
  plain = with_plain_header(file_name, text, columns, required.size)
  var reader = csv.named_reader(plain, ',') catch e {
    fail Mistakes { messages: [malformed(file_name, e)] }
  }

  var messages = required
    .filter(column => not reader.names.has(column))
    .map(column => "{file_name}: there's no column named {column}")
  if not messages.is_empty() { fail Mistakes { messages } }

  options = csv.RecordOptions { allow_missing: optional_columns, trim_cells: true }
  loop {
    has_row = reader.next() catch e {
      messages.push(malformed(file_name, e))
      break
    }

    if not has_row { break }
    if reader.row.all(cell => cell.is_blank()) { continue }  // Spreadsheets leave such rows.
    if hides_rows(reader.row, reader.names.size) {
      messages.push(stray_quote(file_name, reader.line))
      continue
    }

    accept(reader.decode<T>(options)) catch e {
      reason = match e {
        Refusal(refusal) => refusal.reason
        csv.RecordError(misfit) => describe(misfit)
      }

      messages.push("{file_name}:{reader.line}: {reason}")
    }
  }

  if not messages.is_empty() { fail Mistakes { messages } }
}

// Puts the names of `columns` in lower case, and numbers the other columns, since a csv.Reader lets
// no two share a name. Every row stays on its line.
fn with_plain_header(file_name: Str, text: Str, columns: [Text], required_columns: Int) -> Text {
  var reader = csv.reader(text, ',')
  has_header = reader.next() catch e { fail Mistakes { messages: [malformed(file_name, e)] } }
  if not has_header { return "" }
  if hides_rows(reader.row, sure_width(text, reader.row, required_columns)) {
    fail Mistakes { messages: [stray_quote(file_name, reader.line)] }
  }

  var names = reader.row.map(cell => cell.trim().lower_ascii())
  for position, edit name in names {
    if not columns.has(name) { name = "{position}" }
  }

  header_lines = 1 + reader.row.sum(cell => cell.count("\n"))
  var rows = text
  for _ in 1..reader.line + header_lines { rows = rows.cut('\n').1 else "" }
  "\n".repeat(reader.line - 1) + names.join(",") + "\n".repeat(header_lines) + rows
}

// Two quotes that were typed on different lines, such as ditto marks, make one valid row of all
// that's between them. It still has the commas of the rows that it took in, inside quotes or out.
fn hides_rows(cells: [Text], row_width: Int) -> Bool {
  cells.any(cell => has_line_break(cell)) and cells.join(",").count(",") >= 2 * (row_width - 1)
}

// How many cells a whole row is sure to have. A quote in the header that closes in an earlier
// column of a row makes the header look wider than it is. So unless a row of one line bears it out,
// this counts only the cells up to that quote, or the required ones and one to hold it.
fn sure_width(text: Str, header: [Text], required_columns: Int) -> Int {
  before_quote = header.find_where(cell => has_line_break(cell)) else return header.size
  var reader = csv.reader(text, ',')
  loop {
    has_row = reader.next() catch _ { break }  // `each_row` reports a row that isn't valid CSV.
    if not has_row { break }
    if reader.row.size == header.size and not reader.row.any(cell => has_line_break(cell)) {
      return header.size
    }
  }

  min(header.size, max(before_quote, required_columns) + 1)
}

fn has_line_break(cell: Str) -> Bool { cell.has('\n') or cell.has('\r') }

fn stray_quote(file_name: Str, line: Int) -> Text {
  "{file_name}:{line}: a quote takes in the rows below it, up to the next quote"
}

fn malformed(file_name: Str, problem: csv.ParseError) -> Text {
  "{file_name}:{problem.line}: {problem.kind.message()}"
}

fn describe(misfit: csv.RecordError) -> Text {
  hint = if misfit.hint.is_empty() { "" } else { " ({misfit.hint})" }
  "{misfit.column}: {misfit.message}{hint}"
}
