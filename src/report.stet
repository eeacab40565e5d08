// Lays out each lake's results for people to read.
import unicode
import ./survey { Lake }

pub fn summary(lakes: [Lake]) -> Text {
  lakes.map(lake => [heading(lake), samples_table(lake)].join("\n")).join("\n")
}

fn heading(lake: Lake) -> Text {
  season = lake.season
  days = lake.groups.values().sum(group => group.dates.size)
  holidays =
    season.holidays.keys().filter(date => season.first_day <= date <= season.last_day).sorted()
  holiday_list = if holidays.is_empty() {
    "none"
  } else {
    holidays.map(date => "{date}").join(", ")
  }

  "{lake.name}: {season.first_day} to {season.last_day}, {days.with_noun("day", "days")}\n"
    + "Holidays counted as weekend days: {holiday_list}\n"
}

fn samples_table(lake: Lake) -> Text {
  rows: List<List<Text>> = lake.groups.map((key, group) => [
    key.label(),
    "{group.dates.size}",
    "{group.sampled_days.size}",
    group.worked_shifts().sum(worked => worked.counts.size).with_commas(),
  ])
  table_of(["Group", "Days", "Sampled", "Counts"], rows)
}

// The first column holds labels, and the rest hold numbers.
fn table_of(take headings: List<Text>, rows: [List<Text>]) -> Text {
  alignments =
    List.filled_by(headings.size, column => if column == 0 { unicode.Align.left } else { :right })
  var lines: List<List<Text>> = [headings]
  lines.extend(rows)
  unicode.format_table(lines, alignments)
}
