// Lays out each lake's results for people to read.
import unicode
import ./all_lakes
import ./groups { Group }
import ./merging { Grouping }
import ./results { LakeResults, Quantity, Scope }
import ./total { Total }

const zero_error_note =
  "An error of 0.0 only means that the sampled days agreed, as when no such fish was seen."

// A blank line comes before every lake but the first.
pub fn for_lake(lake: LakeResults, is_first: Bool, shows_groups: Bool) -> Text {
  shown = sections(lake, shows_groups).join("\n")
  if is_first { shown } else { "\n" + shown }
}

// This follows the last lake, and begins with the blank line between them.
pub fn for_all_lakes(lakes: [LakeResults]) -> Text {
  // The table has the totals of every lake, once each.
  claim before all_lakes.totals(added) { identical(added, lakes) }
  claim before totals_table(scope, rows) {
    scope is :all_lakes(added) and any all_lakes.totals(summed) returned found {
      identical(summed, added) and identical(found, rows)
    }
  }

  totals = all_lakes.totals(lakes)
  var shown = "\n" + totals_table(:all_lakes(lakes), totals)
  if has_zero_error(totals) { shown.add("\n* {zero_error_note}\n") }
  shown
}

fn sections(lake: LakeResults, shows_groups: Bool) -> List<Text> {
  // Every table of totals keeps the rules, for the groups that its title names.
  claim before totals_table(scope, totals) {
    scope is :group(shown, _) | :season(shown)
      and identical(shown, lake.grouping)
      and every (quantity, sum) in totals { results.is_honest_under(scope, sum, quantity) }
  }

  grouping = lake.grouping
  season_totals = lake.season_totals()
  var blocks: List<Text> = [heading(grouping), totals_table(:season(grouping), season_totals)]
  var shows_zero_error = has_zero_error(season_totals)
  if shows_groups {
    for position, group in grouping.groups {
      totals = lake.group_totals(position)
      blocks.push(totals_table(:group(grouping, group), totals))
      if has_zero_error(totals) { shows_zero_error = true }
    }
  }

  blocks += samples_tables(grouping.groups)

  var notes = notes_on_groups(lake)
  if shows_zero_error { notes.push(zero_error_note) }
  if not notes.is_empty() { blocks.push(notes.map(note => "* {note}\n").join("")) }
  blocks
}

pub fn notes_on_groups(lake: LakeResults) -> List<Text> {
  var notes = List<Text>()
  for position, group in lake.grouping.groups {
    for caveat in lake.caveats[position] { notes.push("{group.label()}: {caveat.sentence}") }
  }

  notes
}

fn has_zero_error(totals: [(Quantity, Total)]) -> Bool {
  totals.any(((_, sum)) => sum.has_zero_error())
}

fn heading(grouping: Grouping) -> Text {
  lake = grouping.lake
  season = lake.season
  days = grouping.groups.sum(group => group.dates.size)
  holidays = season.holidays.keys().filter(date => season.has(date)).sorted()
  holiday_list = if holidays.is_empty() {
    "none"
  } else {
    holidays.map(date => "{date}").join(", ")
  }

  "{lake.name}: {season.first_day} to {season.last_day}, {days.with_noun("day", "days")}\n"
    + "Holidays counted as weekend days: {holiday_list}\n"
}

fn totals_table(scope: Scope, totals: [(Quantity, Total)]) -> Text {
  // Each total has a row, which shows that total.
  claim before table_of(_, rows) {
    rows == totals.map(((quantity, sum)) => total_row(quantity, sum))
  }

  title = match scope {
    :group(_, group) => group.label()
    :season(_) => "Season"
    :all_lakes(_) => "All lakes"
  }

  rows = totals.map(((quantity, sum)) => total_row(quantity, sum))
  table_of([title, "Estimate", "Std. error", "95% margin", "Days covered"], rows)
}

fn total_row(quantity: Quantity, sum: Total) -> List<Text> {
  claim result.size == 5 and result[4] == coverage(sum)
  claim result[1] == if sum.value is some(value) { number(value) } else { "unestimated" }

  // An error that wasn't measured has no number but a lower bound, and has no margin.
  claim if sum.value is none {
    result[2] == "-" and result[3] == "-"
  } else {
    match sum.error {
      :unknown => result[2] == "unknown" and result[3] == "unknown"
      :at_least(bound) => result[2] == "at least {number(bound)}" and result[3] == "unknown"
      :measured(error, margin) => result[2] == number(error) and result[3] == "±{number(margin)}"
    }
  }

  value = sum.value else return [label(quantity), "unestimated", "-", "-", coverage(sum)]
  match sum.error {
    :unknown => [label(quantity), number(value), "unknown", "unknown", coverage(sum)]
    :at_least(bound) => [
      label(quantity),
      number(value),
      "at least {number(bound)}",
      "unknown",
      coverage(sum),
    ]
    :measured(error, margin) => [
      label(quantity),
      number(value),
      number(error),
      "±{number(margin)}",
      coverage(sum),
    ]
  }
}

fn label(quantity: Quantity) -> Text {
  match quantity {
    :hours => "Hours fished"
    :fish(target) => match target.fate {
      :kept => "Kept: {target.species else "all species"}"
      :released => "Released: {target.species else "all species"}"
    }
  }
}

fn coverage(sum: Total) -> Text {
  claim result.starts_with("all ") == (sum.days_covered == sum.days)
  claim if 0 < sum.days_covered < sum.days { result.starts_with("only {sum.days_covered} of ") }
  claim if 0 == sum.days_covered < sum.days { result.starts_with("none of ") }

  if sum.days_covered == sum.days { return "all {sum.days}" }
  if sum.days_covered == 0 { "none of {sum.days}" } else { "only {sum.days_covered} of {sum.days}" }
}

fn number(value: F64) -> Text { value.to_fixed(1).with_commas() }

// A table pads every row to its longest label. So a group of more months than this is set apart, or
// a very long season's report would grow with the square of its length.
const most_aligned_months = 120

fn samples_tables(groups: [Group]) -> List<Text> {
  groups
    .chunks_by(group => group.months.size > most_aligned_months)
    .map(
      run => table_of(
        ["Group", "Days", "Sampled", "Counts", "Interviews", "No catch", "Interview hours"],
        run.map(group => samples_row(group)),
      )
    )
}

fn samples_row(group: Group) -> List<Text> {
  interviews = group.interviews()
  [
    group.label(),
    "{group.dates.size}",
    "{group.sampled_days.size}",
    group.worked_shifts().sum(worked => worked.counts.size).with_commas(),
    interviews.size.with_commas(),
    interviews.count(interview => interview.has_no_catch()).with_commas(),
    number(interviews.sum(interview => interview.angler_hours())),
  ]
}

// The first column holds labels, and the rest hold numbers.
fn table_of(take headings: List<Text>, take rows: List<List<Text>>) -> Text {
  alignments =
    List.filled_by(headings.size, column => if column == 0 { unicode.Align.left } else { :right })
  var lines: List<List<Text>> = [headings]
  lines.append(rows)
  unicode.format_table(lines, alignments)
}
