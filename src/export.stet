// Writes every figure as CSV, for a spreadsheet. What isn't known is left blank, never 0.
import csv
import ./all_lakes
import ./caveats { Caveat, Kind }
import ./groups { Group }
import ./results { LakeResults, Quantity, Scope }
import ./total { Total }

const header: List<Text> = [
  "lake", "level", "month", "day_type", "measure", "species", "status", "estimate",
  "standard_error", "margin_95", "standard_error_at_least", "days", "days_covered", "notes",
]

// The header comes before the first lake.
pub fn for_lake(lake: LakeResults, is_first: Bool) -> Text {
  // Every row but the header shows a total that keeps the rules, for the groups that it names.
  claim before csv.Writer.write_row(_, cells) { cells == header or last row returned cells }
  claim before row(scope, quantity, sum, _) { results.is_honest_under(scope, sum, quantity) }

  // Each row is given the warnings of the groups that it names, and of no others.
  claim before row(scope, _, _, kinds) {
    every kind: Kind { kinds.has(kind) == is_noted_under(scope, kind) }
  }

  var writer = new_writer()
  if is_first { writer.write_row(header) }
  season_kinds = kinds_at(lake)
  for (quantity, sum) in lake.season_totals() {
    writer.write_row(row(:season(lake.grouping), quantity, sum, season_kinds))
  }

  for position, group in lake.grouping.groups {
    kinds = kinds_of(lake.caveats[position])
    for (quantity, sum) in lake.group_totals(position) {
      writer.write_row(row(:group(lake.grouping, group), quantity, sum, kinds))
    }
  }

  writer.take_text()
}

// These follow the last lake's rows, under the same header.
pub fn for_all_lakes(lakes: [LakeResults]) -> Text {
  // Each row shows a total of every lake, once each.
  claim before all_lakes.totals(added) { identical(added, lakes) }
  claim before csv.Writer.write_row(_, cells) { last row returned cells }
  claim before row(scope, quantity, sum, _) {
    scope is :all_lakes(added) and any all_lakes.totals(summed) returned found {
      identical(summed, added) and any shown in found { identical(shown, (quantity, sum)) }
    }
  }

  // Each row is given the warnings of all their groups.
  claim before row(scope, _, _, given) {
    every kind: Kind { given.has(kind) == is_noted_under(scope, kind) }
  }

  kinds = kinds_in(lakes.map(lake => kinds_at(lake)))
  var writer = new_writer()
  for (quantity, sum) in all_lakes.totals(lakes) {
    writer.write_row(row(:all_lakes(lakes), quantity, sum, kinds))
  }

  writer.take_text()
}

fn new_writer() -> csv.Writer { csv.Writer.for_people(',', line_ending: :lf) }

fn kinds_at(lake: LakeResults) -> List<Kind> {
  claim every kind: Kind {
    result.has(kind) == is_noted_under(:season(lake.grouping), kind)
  }

  kinds_in(lake.caveats.map(given => kinds_of(given)))
}

fn kinds_of(given: [Caveat]) -> List<Kind> {
  claim every kind: Kind { result.has(kind) == given.any(caveat => caveat.kind == kind) }

  given.map(caveat => caveat.kind)
}

// The kinds that are in any of the lists.
fn kinds_in(lists: [List<Kind>]) -> List<Kind> {
  claim every kind: Kind { result.has(kind) == lists.any(kinds => kinds.has(kind)) }

  Kind.all.filter(kind => lists.any(kinds => kinds.has(kind)))
}

// Whether any of the scope's groups has such a note.
spec fn is_noted_under(scope: Scope, kind: Kind) -> Bool {
  match scope {
    :group(_, group) => is_noted(group, kind)
    :season(grouping) => grouping.groups.any(group => is_noted(group, kind))
    :all_lakes(lakes) => any lake in lakes {
      lake.grouping.groups.any(group => is_noted(group, kind))
    }
  }
}

spec fn is_noted(group: Group, kind: Kind) -> Bool {
  caveats.for_group(group).any(caveat => caveat.kind == kind)
}

fn row(scope: Scope, quantity: Quantity, sum: Total, kinds: [Kind]) -> List<Text> {
  claim result.size == 14 and result[6..13] == total_cells(sum)
  claim result[13] == warnings(quantity, sum, kinds).join(" ")

  var cells = List<Text>()
  cells.reserve(header.size)
  match scope {
    :group(grouping, group) =>
      cells.append([grouping.lake.name, "group", group.months_label(), group.day_type.name])
    :season(grouping) => cells.append([grouping.lake.name, "season", "", ""])
    :all_lakes(_) => cells.append(["", "all_lakes", "", ""])
  }

  (measure, species): (Str, Str) = match quantity {
    :hours => ("hours", "")
    :fish(target) => (target.fate.name, target.species else "")
  }

  cells.push(measure)
  cells.push(species)
  cells.append(total_cells(sum))
  cells.push(warnings(quantity, sum, kinds).join(" "))
  cells
}

// `kinds` are those of the groups that the total adds up, in any order and with any repeats.
fn warnings(quantity: Quantity, sum: Total, kinds: [Kind]) -> List<Text> {
  // No warning is left out or made up, except that those about interviewing aren't on hours.
  claim every kind: Kind {
    result.has(kind.name)
      == (kinds.has(kind)
        and not (quantity is :hours
          and kind is :no_interviews | :one_interview_day | :borrowed_rate))
  }

  claim result.has("zero_error") == (sum.error is :measured(error, _) and error < 0.05)

  var words: List<Text> = Kind.all
    .filter(kind => kinds.has(kind) and (quantity is :fish(_) or not kind.is_only_about_catch))
    .map(kind => "{kind.name}")
  if sum.has_zero_error() { words.push("zero_error") }

  words
}

fn total_cells(sum: Total) -> List<Text> {
  claim result.size == 7 and result[5] == "{sum.days}" and result[6] == "{sum.days_covered}"
  claim if sum.value is some(value) {
    result[0] == (if sum.days_covered == sum.days { "complete" } else { "partial" })
      and result[1] == number(value)
  } else {
    result[0] == "unestimated" and result[1] == ""
  }

  // An error that wasn't measured has no number, and nor does its margin.
  claim if sum.error is :measured(error, margin) {
    result[2] == number(error) and result[3] == number(margin)
  } else {
    result[2] == "" and result[3] == ""
  }

  claim if sum.error is :at_least(bound) { result[4] == number(bound) } else { result[4] == "" }

  (status, estimate): (Text, Text) = if sum.value is some(value) {
    (if sum.days_covered == sum.days { "complete" } else { "partial" }, number(value))
  } else {
    ("unestimated", "")
  }

  (standard_error, margin_95, at_least): (Text, Text, Text) = match sum.error {
    :unknown => ("", "", "")
    :at_least(bound) => ("", "", number(bound))
    :measured(error, margin) => (number(error), number(margin), "")
  }

  [status, estimate, standard_error, margin_95, at_least, "{sum.days}", "{sum.days_covered}"]
}

fn number(value: F64) -> Text { value.to_fixed(2) }
