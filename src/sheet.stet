// Reads a CSV file a row at a time, and gathers all of its mistakes so that they can be mended at
// once.
import csv
import ./stray_quotes

// Why a row can't be used.
pub data Refusal { reason: Text }

// Each message begins with the file's name, and its line if there's just one to blame.
pub data Mistakes { messages: List<Text> }

// Passes each row to `accept`. Columns that T doesn't name, such as the weather, are ignored.
pub fn each_row<T: csv.Csv + Owned>(
  file_name: Str,
  text: Str,
  optional_columns: [Str],
  accept: fn(T) fails Refusal,
) {
  columns = csv.column_names<T>()
  required = columns.filter(column => not optional_columns.has(column))
  header = read_header(text) catch e { fail Mistakes { messages: [malformed(file_name, e)] } }
  if stray_quotes.in_header(header.cells, text, required.size) {
    fail Mistakes { messages: [stray_quote(file_name, header.line)] }
  }

  plain = replace_header(text, header, plain_names(header, columns))
  var reader = csv.named_reader(plain, ',') catch e {
    fail Mistakes { messages: [malformed(file_name, e)] }
  }

  var messages = required
    .filter(column => not reader.names.has(column))
    .map(column => "{file_name}: there's no column named {column}")
  if not messages.is_empty() { fail Mistakes { messages } }

  options = csv.RecordOptions { allow_missing: optional_columns, trim_cells: true }
  loop {
    has_row = reader.next() catch e {
      messages.push(malformed(file_name, e))
      break
    }

    if not has_row { break }
    if reader.row.all(cell => cell.is_blank()) { continue }  // Spreadsheets leave such rows.
    if stray_quotes.in_row(reader.row, reader.names.size) {
      messages.push(stray_quote(file_name, reader.line))
      continue
    }

    accept(reader.decode<T>(options)) catch e {
      reason = match e {
        Refusal(refusal) => refusal.reason
        csv.RecordError(misfit) => describe(misfit)
      }

      messages.push("{file_name}:{reader.line}: {reason}")
    }
  }

  if not messages.is_empty() { fail Mistakes { messages } }
}

// A file's first row as it was typed, and the line on which it starts. A blank file's has no cells.
data Header { cells: List<Text> = [], line: Int = 1 }

fn read_header(text: Str) -> Header {
  var reader = csv.reader(text, ',')
  if reader.next() { Header { cells: reader.row, line: reader.line } } else { Header {} }
}

// Puts the names of `columns` in lower case, and numbers the other columns, since a csv.Reader lets
// no two share a name. So `Date,notes,notes` becomes `date,1,2`.
fn plain_names(header: Header, columns: [Text]) -> List<Text> {
  var names = header.cells.map(cell => cell.trim().lower_ascii())
  for position, edit name in names {
    if not columns.has(name) { name = "{position}" }
  }

  names
}

// A csv.Reader takes its names only from its text. Blank lines pad the new header, so that every
// row keeps its line number.
fn replace_header(text: Str, header: Header, names: [Text]) -> Text {
  lines_above = header.line - 1
  own_lines = 1 + header.cells.sum(cell => cell.count("\n"))
  rows = skip_lines(text, lines_above + own_lines)
  "\n".repeat(lines_above) + names.join(",") + "\n".repeat(own_lines) + rows
}

fn skip_lines(text: Str, count: Int) -> Str {
  var rest = text
  for _ in 0..count { rest = rest.cut('\n').1 else "" }
  rest
}

fn stray_quote(file_name: Str, line: Int) -> Text {
  "{file_name}:{line}: a quote takes in the rows below it, up to the next quote"
}

fn malformed(file_name: Str, problem: csv.ParseError) -> Text {
  "{file_name}:{problem.line}: {problem.kind.message()}"
}

fn describe(misfit: csv.RecordError) -> Text {
  hint = if misfit.hint.is_empty() { "" } else { " ({misfit.hint})" }
  "{misfit.column}: {misfit.message}{hint}"
}
