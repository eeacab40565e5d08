// Reads a CSV file a row at a time, and gathers all of its mistakes so that they can be mended at
// once.
import csv

// Why a row can't be used.
pub data Refusal { reason: Text }

// Each message begins with the file's name, and its line if there's just one to blame.
pub data Mistakes { messages: List<Text> }

// Passes each row to `accept`. Columns that T doesn't name, such as the weather, are ignored.
pub fn each_row<T: csv.Csv + Owned>(
  file_name: Str,
  text: Str,
  optional_columns: [Str],
  accept: fn(T) fails Refusal,
) {
  var reader = open(file_name, text) catch csv.ParseError(e) {
    fail Mistakes { messages: [malformed(file_name, e)] }
  }

  var messages = csv.column_names<T>()
    .filter(column => not reader.names.has(column) and not optional_columns.has(column))
    .map(column => "{file_name}: there's no column named {column}")
  if not messages.is_empty() { fail Mistakes { messages } }

  options = csv.RecordOptions { allow_missing: optional_columns, trim_cells: true }
  loop {
    has_row = reader.next() catch e {
      messages.push(malformed(file_name, e))
      break
    }

    if not has_row { break }
    if reader.row.all(cell => cell.is_blank()) { continue }  // Spreadsheets leave such rows.
    if hides_rows(reader.row) {
      messages.push(stray_quote(file_name, reader.line))
      continue
    }

    accept(reader.decode<T>(options)) catch e {
      reason = match e {
        Refusal(refusal) => refusal.reason
        csv.RecordError(misfit) => describe(misfit)
      }

      messages.push("{file_name}:{reader.line}: {reason}")
    }
  }

  if not messages.is_empty() { fail Mistakes { messages } }
}

fn open(file_name: Str, text: Str) -> csv.Reader {
  var reader = csv.named_reader(text, ',')
  if hides_rows(reader.names) {
    fail Mistakes { messages: [stray_quote(file_name, reader.line)] }
  }

  reader.rename_columns(name => name.trim().lower_ascii())
  reader
}

// Two quotes that were typed on different lines, such as ditto marks, make one valid cell of all
// that's between them. Unlike a note of several lines, that has a whole row's commas on each.
fn hides_rows(cells: [Text]) -> Bool {
  cells.any(cell => cell.has('\n'))
    and cells.join(",").lines().count(line => line.count(",") >= cells.size - 1) > 1
}

fn stray_quote(file_name: Str, line: Int) -> Text {
  "{file_name}:{line}: a quote takes in the rows below it, up to the next quote"
}

fn malformed(file_name: Str, problem: csv.ParseError) -> Text {
  "{file_name}:{problem.line}: {problem.kind.message()}"
}

fn describe(misfit: csv.RecordError) -> Text {
  hint = if misfit.hint.is_empty() { "" } else { " ({misfit.hint})" }
  "{misfit.column}: {misfit.message}{hint}"
}
