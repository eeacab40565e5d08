// Lays out each lake's results for people to read.
import unicode
import ./caveats
import ./results { Quantity }
import ./survey { Group, Lake }
import ./total { Total }

pub fn summary(lakes: [Lake]) -> Text { lakes.flat_map(lake => sections(lake)).join("\n") }

fn sections(lake: Lake) -> List<Text> {
  figures = results.figures(lake)
  var blocks: List<Text> = [
    heading(lake),
    totals_table("Season", figures.map(figure => total_row(figure.quantity, figure.season))),
    samples_table(lake),
  ]
  notes = caveats.for_lake(lake)
  if not notes.is_empty() { blocks.push(notes.map(note => "* {note}\n").join("")) }
  blocks
}

fn heading(lake: Lake) -> Text {
  season = lake.season
  days = lake.groups.values().sum(group => group.dates.size)
  holidays =
    season.holidays.keys().filter(date => season.first_day <= date <= season.last_day).sorted()
  holiday_list = if holidays.is_empty() {
    "none"
  } else {
    holidays.map(date => "{date}").join(", ")
  }

  "{lake.name}: {season.first_day} to {season.last_day}, {days.with_noun("day", "days")}\n"
    + "Holidays counted as weekend days: {holiday_list}\n"
}

fn totals_table(title: Str, rows: [List<Text>]) -> Text {
  table_of([title, "Estimate", "Std. error", "95% margin", "Days covered"], rows)
}

fn total_row(quantity: Quantity, sum: Total) -> List<Text> {
  value = sum.value else return [label(quantity), "unestimated", "-", "-", coverage(sum)]
  match sum.error {
    :unknown => [label(quantity), number(value), "unknown", "unknown", coverage(sum)]
    :at_least(bound) => [
      label(quantity),
      number(value),
      "at least {number(bound)}",
      "unknown",
      coverage(sum),
    ]
    :measured(error, margin) => [
      label(quantity),
      number(value),
      number(error),
      "±{number(margin)}",
      coverage(sum),
    ]
  }
}

fn label(quantity: Quantity) -> Text {
  match quantity {
    :hours => "Hours fished"
    :fish(target) => match target.fate {
      :kept => "Kept: {target.species else "all species"}"
      :released => "Released: {target.species else "all species"}"
    }
  }
}

fn coverage(sum: Total) -> Text {
  if sum.days_covered == sum.days { return "all {sum.days}" }
  if sum.days_covered == 0 { "none of {sum.days}" } else { "only {sum.days_covered} of {sum.days}" }
}

fn number(value: F64) -> Text { value.to_fixed(1).with_commas() }

fn samples_table(lake: Lake) -> Text {
  table_of(
    ["Group", "Days", "Sampled", "Counts", "Interviews", "No catch", "Interview hours"],
    lake.groups.map((key, group) => samples_row(key.label(), group)),
  )
}

fn samples_row(group_label: Str, group: Group) -> List<Text> {
  interviews = group.interviews()
  [
    group_label,
    "{group.dates.size}",
    "{group.sampled_days.size}",
    group.worked_shifts().sum(worked => worked.counts.size).with_commas(),
    interviews.size.with_commas(),
    interviews.count(interview => interview.has_no_catch()).with_commas(),
    number(interviews.sum(interview => interview.angler_hours())),
  ]
}

// The first column holds labels, and the rest hold numbers.
fn table_of(take headings: List<Text>, rows: [List<Text>]) -> Text {
  alignments =
    List.filled_by(headings.size, column => if column == 0 { unicode.Align.left } else { :right })
  var lines: List<List<Text>> = [headings]
  lines.extend(rows)
  unicode.format_table(lines, alignments)
}
