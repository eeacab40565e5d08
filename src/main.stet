// creel FOLDER [--format summary|groups|csv] [--merge-thin] [--all-lakes]
//
// Reads a survey's CSV files from the folder, and prints each lake's estimates.
import cli
import io
import system
import ./export
import ./intake
import ./report
import ./results { LakeResults }
import ./survey { Lake }

// Estimates each lake's hours fished and catch for a season, from angler counts and interviews.
data Options {
  // holds lakes.csv, shifts.csv, counts.csv, interviews.csv, catches.csv and any holidays.csv
  folder: cli.File,
  format: Format = :summary,  // season totals, those and each group's, or all of that as CSV
  merge_thin: Bool,           // merge months that were sampled too thinly to have a margin
  all_lakes: Bool,            // end with a total for all of the lakes
}

type Format = summary | groups | csv

Options is cli.Cli {
  folder as "FOLDER", format as "--format", merge_thin as "--merge-thin", all_lakes as "--all-lakes"
}

fn read_files(folder: Path) -> intake.Files {
  intake.Files {
    lakes: io.read_text("{folder}/lakes.csv"),
    holidays: read_if_present(folder, "holidays.csv"),
    shifts: io.read_text("{folder}/shifts.csv"),
    counts: io.read_text("{folder}/counts.csv"),
    interviews: io.read_text("{folder}/interviews.csv"),
    catches: io.read_text("{folder}/catches.csv"),
  }
}

// A broken link, or a name in other capitals, is a file that can't be read and not an absent one.
fn read_if_present(folder: Path, name: Str) -> Text? {
  if not io.list_names(folder).any(listed => listed.equals_no_case_ascii(name)) { return none }
  io.read_text("{folder}/{name}")
}

// Estimates each lake once, and writes the report with one format's two functions. A lake's results
// can be far larger than its rows, so they're kept only if they'll be added up.
fn render(
  lakes: [Lake],
  options: Options,
  for_lake: fn(LakeResults, Bool) -> Text,
  for_all_lakes: fn([LakeResults]) -> Text,
) -> Text {
  claim if results.for_lakes(lakes, options.merge_thin) returns estimated {
    each_lake = range_list(0, lakes.size).flat_map(at => for_lake(estimated[at], at == 0).bytes)
    if options.all_lakes {
      result.bytes == each_lake + for_all_lakes(estimated).bytes
    } else {
      result.bytes == each_lake
    }
  }

  var output = "", kept = List<LakeResults>()
  for position, lake in lakes {
    invariant if results.for_lakes(lakes, options.merge_thin) returns estimated {
      output.bytes == range_list(0, position).flat_map(at => for_lake(estimated[at], at == 0).bytes)
        and if options.all_lakes { identical(kept, estimated[..position]) }
    }

    found = LakeResults(lake, options.merge_thin)
    is_first = position == 0
    output += for_lake(found, is_first)
    if options.all_lakes { kept.push(found) }
  }

  if options.all_lakes { output += for_all_lakes(kept) }
  output
}

// `--all-lakes` has no say in the first part, and only adds the second.
spec fn is_report(out: [u8], found: [LakeResults], asked: Options) -> Bool {
  positions = range_list(0, found.size)
  each_lake = if asked.format == :csv {
    positions.flat_map(at => export.for_lake(found[at], at == 0).bytes)
  } else {
    positions.flat_map(at => report.for_lake(found[at], at == 0, asked.format == :groups).bytes)
  }

  if not asked.all_lakes { return out == each_lake }
  if asked.format == :csv {
    out == each_lake + export.for_all_lakes(found).bytes
  } else {
    out == each_lake + report.for_all_lakes(found).bytes
  }
}

fn main() -> u8 {
  // A survey with a mistake gets no report, and exits with 1.
  claim before io.with_stdout(_) { intake.read_survey returned _ }
  claim if intake.read_survey failed _ {
    result == 1 and io.printed() is some(out) and out.is_empty()
  }

  // After reading a survey, it exits with 0 only if it printed the whole of the report that the
  // options asked for, and no more.
  claim before intake.read_survey(_) { cli.read<Options> returned _ }
  claim if result == 0 {
    every cli.read<Options>(_) returned asked {
      every intake.read_survey(_) returned lakes {
        io.printed() is some(out)
          and if results.for_lakes(lakes, asked.merge_thin) returns found {
            is_report(out, found, asked)
          }
      }
    }
  }

  options = cli.read<Options>("creel") catch e { return cli.report(e) }
  files = read_files(options.folder.path()) catch e { return io.report(2, "creel: {e}") }
  lakes = intake.read_survey(files) catch mistakes {
    for message in mistakes.messages { Log.line("creel: {system.unquoted_line(message)}") }
    return 1
  }

  output = match options.format {
    :summary | :groups => render(
      lakes,
      options,
      (lake, is_first) => report.for_lake(lake, is_first, shows_groups: options.format == :groups),
      report.for_all_lakes,
    )
    :csv => render(lakes, options, export.for_lake, export.for_all_lakes)
  }

  io.with_stdout(print => print(output)) catch e {
    return io.report(3, "creel: output was lost: {e}")
  }

  0
}
