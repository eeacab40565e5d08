// creel FOLDER [--format summary|groups|csv] [--merge-thin]
//
// Reads a survey's CSV files from the folder, and prints each lake's estimates.
import cli
import io
import system
import ./export
import ./intake
import ./report

// Estimates each lake's hours fished and catch for a season, from angler counts and interviews.
data Options {
  // holds lakes.csv, shifts.csv, counts.csv, interviews.csv, catches.csv and any holidays.csv
  folder: cli.File,
  format: Format = :summary,  // season totals, those and each group's, or all of that as CSV
  merge_thin: Bool,           // merge months that were sampled too thinly to have a margin
}

type Format = summary | groups | csv

Options is cli.Cli {
  folder as "FOLDER", format as "--format", merge_thin as "--merge-thin"
}

fn read_files(folder: Path) -> intake.Files {
  intake.Files {
    lakes: io.read_text("{folder}/lakes.csv"),
    holidays: read_if_present(folder, "holidays.csv"),
    shifts: io.read_text("{folder}/shifts.csv"),
    counts: io.read_text("{folder}/counts.csv"),
    interviews: io.read_text("{folder}/interviews.csv"),
    catches: io.read_text("{folder}/catches.csv"),
  }
}

// A broken link, or a name in other capitals, is a file that can't be read and not an absent one.
fn read_if_present(folder: Path, name: Str) -> Text? {
  if not io.list_names(folder).any(listed => listed.equals_no_case_ascii(name)) { return none }
  io.read_text("{folder}/{name}")
}

fn main() -> u8 {
  // A survey with a mistake gets no report, and exits with 1.
  claim before io.with_stdout(_) { intake.read_survey returned _ }
  claim if intake.read_survey failed _ {
    result == 1 and io.printed() is some(out) and out.is_empty()
  }

  // After reading a survey, it exits with 0 only if it printed a whole report of it, and no more.
  claim if result == 0 {
    every intake.read_survey(_) returned lakes {
      io.printed() is some(out) and any merges_thin: Bool {
        out == report.text(lakes, shows_groups: false, merges_thin: merges_thin).bytes
          or out == report.text(lakes, shows_groups: true, merges_thin: merges_thin).bytes
          or out == export.to_csv(lakes, merges_thin).bytes
      }
    }
  }

  options = cli.read<Options>("creel") catch e { return cli.report(e) }
  files = read_files(options.folder.path()) catch e { return io.report(2, "creel: {e}") }
  lakes = intake.read_survey(files) catch mistakes {
    for message in mistakes.messages { Log.line("creel: {system.unquoted_line(message)}") }
    return 1
  }

  output = match options.format {
    :summary => report.text(lakes, shows_groups: false, merges_thin: options.merge_thin)
    :groups => report.text(lakes, shows_groups: true, merges_thin: options.merge_thin)
    :csv => export.to_csv(lakes, options.merge_thin)
  }

  io.with_stdout(print => print(output)) catch e {
    return io.report(3, "creel: output was lost: {e}")
  }

  0
}
