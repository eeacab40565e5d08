import random { Rng }
import ./draws
import ./fixtures { csv_report }
import ./intake { Files }

// Notes as a spreadsheet saves them, and as people type them into a text file.
const saved_notes: [Str] = ["", "calm", `"wet, cold"`, `"a 14"" pike"`, "\"two\r\nlines\""]
const typed_notes: [Str] = ["", "", `"`, `"`, `"big one`, `14"`]

// Adds a column of notes to one of the files, and fills in a few of its cells.
fn with_notes(take files: Files, notes: [Str], seed: u32) -> Files {
  var rng = random.new(seed)
  match rng.below(6) {
    0 => files.lakes = with_column(files.lakes, notes, edit rng)
    1 => files.holidays = with_column(files.holidays else panic("it's drawn"), notes, edit rng)
    2 => files.shifts = with_column(files.shifts, notes, edit rng)
    3 => files.counts = with_column(files.counts, notes, edit rng)
    4 => files.interviews = with_column(files.interviews, notes, edit rng)
    else => files.catches = with_column(files.catches, notes, edit rng)
  }

  files
}

fn with_column(text: Str, notes: [Str], edit rng: Rng) -> Text {
  var rows = text.lines().map(line => line.split(',').map(cell => "{cell}"))
  column = rng.below(rows[0].size + 1)
  for edit row in rows { row.insert(column, "") }
  for _ in 0..2 + rng.below(3) {
    rows[rng.below(rows.size)][column] = notes[rng.below(notes.size)]
  }

  rows.map(row => row.join(",")).join("\n")
}

test "notes that a spreadsheet saved are accepted, and change no figure" (seed: u32) {
  files = draws.survey(seed).files()
  expect csv_report(with_notes(files, saved_notes, seed)) == csv_report(files)
}

test "whatever is typed in an ignored column, the survey is refused or no figure changes" (
  seed: u32,
) {
  files = draws.survey(seed).files()
  found = csv_report(with_notes(files, typed_notes, seed)) catch _ { return }
  expect found == csv_report(files)
}

data NumberedRow { number: Int }
NumberedRow is csv.Csv

const any_notes: [Str] = ["", `"`, `"wet, cold"`, "\"two\nlines\""]

// Tries every way to fill two ignored columns, in the header and in up to three rows.
test "whatever two ignored columns hold, each row is read once or the file is refused" {
  (position, rows) = (each(0..3), each(1..4))
  for filling in 0..any_notes.size.pow(2 * (rows + 1)) {
    var text = "", left = filling
    for number in 0..=rows {
      var cells = List<Text>()
      for _ in 0..2 {
        cells.push(any_notes[left % any_notes.size])
        left /= any_notes.size
      }

      cells.insert(position, if number == 0 { "number" } else { "{number}" })
      text.add("{cells.join(",")}\n")
    }

    var found = List<Int>()
    each_row<NumberedRow>("any.csv", text, [], row => found.push(row.number)) catch _ { continue }
    expect (text, found) == (text, List.filled_by(rows, index => index + 1))
  }
}

test "a quote in the header can't take in a row" {
  files = Files { ..draws.survey(0).files(), holidays: "date,\"\n2028-01-03,\"\n" }
  expect intake.read_survey(files) fails Mistakes { messages: [stray_quote("holidays.csv", 1)] }
}

fn mistakes_in(text: Str) -> List<Text> {
  each_row<NumberedRow>("any.csv", text, [], _ => {}) catch e { return e.messages }
  []
}

test "a row or header of several lines is refused just when it has the commas of two rows" {
  (ignored, is_header, line_break) = (each(1..5), each(false, true), each("\n", "\r\n", "\r", " "))
  (commas_above, commas_below) = (each(0..6), each(0..6))
  note = "\"{",".repeat(commas_above)}{line_break}{",".repeat(commas_below)}\""
  (heading, cell) = if is_header { (note, "") } else { ("", note) }
  blanks = ",".repeat(ignored - 1)
  found = mistakes_in("\nnumber,{heading}{blanks}\n1,{cell}{blanks}\n2,{blanks}\n")
  if line_break != " " and ignored + commas_above + commas_below >= 2 * ignored {
    expect found == [stray_quote("any.csv", if is_header { 2 } else { 3 })]
  } else {
    expect found.is_empty()
  }
}

test "a heading of two lines is accepted, even in a file with no rows" {
  header = each("number,a,b,\"two\nlines\"", "number,a,\"two\nlines\",b", "\"two\nlines\",number")
  expect mistakes_in(header).is_empty()
}

data SizedRow { number: Int, size: Int? }
SizedRow is csv.Csv

// Headings as they're typed, and the cell under each. `size` is an optional column.
table Heading  | typed: Str          | cell: Str {
  number       | "number"            | "7"
  number_again | " Number"           | "7"
  size         | "SIZE"              | "3"
  notes        | "notes"             | "1"
  notes_again  | "Notes "            | "2"
  two_lines    | "\"more\r\nnotes\"" | "4"
  blank        | ""                  | "5"
  digit        | "1"                 | "6"
}

test "a header is accepted just when no column that's read is missing or repeated" {
  headings = List.filled_by(each(2..5), _ => each(Heading.all))
  header = headings.map(heading => heading.typed).join(",")
  text = "\u{feff}\r\n{header}\r\n{headings.map(heading => heading.cell).join(",")}\r\n"
  var found = List<SizedRow>()
  each_row<SizedRow>("any.csv", text, ["size"], row => found.push(row)) catch e {
    expect not e.messages.is_empty() and found.is_empty()
  }

  numbers = headings.count(heading => heading is :number | :number_again)
  sizes = headings.count(heading => heading == :size)
  if numbers == 1 and sizes <= 1 {
    expect found == [SizedRow { number: 7, size: if sizes == 1 { 3 } else { none } }]
  } else {
    expect found.is_empty()
  }
}

test "a mistake keeps its line, below blank lines and a header of several" {
  line_break = each("\n", "\r\n")
  lines: [Str] = ["\u{feff}", "", "\"a", "b\",Number,\"a", "b\"", "", ",1,", ",one,"]
  expect mistakes_in(lines.join(line_break)) == ["any.csv:8: number: must be a whole number"]
}

test "a row isn't taken for the header when the only heading is ignored" {
  expect mistakes_in("notes\nnumber\n1\n") == ["any.csv: there's no column named number"]
}
