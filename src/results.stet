// Works out each lake's figures and warnings once, for any report to lay out or add up.
import unicode
import ./calendar { DayType, season_length }
import ./caveats { Caveat }
import ./estimate { Estimate }
import ./expansion
import ./groups { Group }
import ./merging { Grouping, amount_in, months_of }
import ./rates { Fate, Target }
import ./survey { Lake }
import ./total { Part, Total }

pub type Quantity = hours | fish(Target)

// What a total adds up.
pub type Scope = group(read Grouping, read Group) | season(read Grouping) | all_lakes([LakeResults])

// `season` adds up `parts`, which are in the order of the lake's groups.
pub data Figure { quantity: Quantity, season: Total, parts: List<Part> }

fn Figure.group_total(self, position: Int) -> Total { total.add_up([@parts[position]]) }

pub type LakeResults {
  pub readonly grouping: Grouping,
  pub readonly figures: List<Figure>,
  pub readonly caveats: List<List<Caveat>>,  // in the order of the lake's groups
}
  claim every found in @figures { is_honest_figure(found, @grouping) }
  claim every found in @figures { has_own_estimates(found, @grouping) }
  claim @caveats.size == @grouping.groups.size
    and every at, group in @grouping.groups { @caveats[at] == caveats.for_group(group) }

pub fn LakeResults.new(lake: Lake, merges_thin: Bool = false) -> LakeResults {
  // The lake is grouped as was asked, and has all of its figures.
  claim identical(result.grouping, Grouping(lake, merges_thin))
  claim identical(result.figures, figures(result.grouping))

  grouping = Grouping(lake, merges_thin)
  by_group = grouping.groups.map(group => caveats.for_group(group))
  found = figures(grouping)
  LakeResults { grouping, figures: found, caveats: by_group }
}

// For claims and tests. The command estimates one lake at a time, which takes less memory.
pub fn for_lakes(lakes: [Lake], merges_thin: Bool = false) -> List<LakeResults> {
  claim result.size == lakes.size
  claim every at, lake in lakes { identical(result[at], LakeResults(lake, merges_thin)) }

  lakes.map(lake => LakeResults(lake, merges_thin))
}

pub fn LakeResults.season_totals(self) -> List<(Quantity, Total)> {
  claim every (quantity, sum) in result { is_honest(sum, @grouping.groups, quantity) }

  @figures.map(found => (found.quantity, found.season))
}

pub fn LakeResults.group_totals(self, position: Int) -> List<(Quantity, Total)> {
  require 0 <= position < @grouping.groups.size

  // A group has each of the season's figures, and shows its own estimate.
  spec group = @grouping.groups[position]
  claim result.map(row => row.0) == @figures.map(found => found.quantity)
  claim every (quantity, sum) in result {
    is_honest(sum, [group], quantity) and is_sum_of(sum, [group], quantity)
  }

  @figures.map(found => (found.quantity, found.group_total(position)))
}

pub fn figures(grouping: Grouping) -> List<Figure> {
  // No figure is missing.
  spec listed = result.map(found => found.quantity)
  claim listed.has(:hours)
    and every fate: Fate { lists_catch(listed, fate, grouping.lake.species.keys()) }

  claim every found in result { is_honest_figure(found, grouping) }
  claim every found in result { has_due_margin(found, grouping.groups) }
  claim every found in result { has_own_estimates(found, grouping) }

  quantities = quantities_for(grouping.lake.species)
  quantities.map(quantity => figure(grouping, quantity))
}

// Lists hours, then fish kept, then fish released. The figure for all species is estimated on its
// own, because species are caught together and their variances don't add.
pub fn quantities_for(names: Set<Text>) -> List<Quantity> {
  claim result.has(:hours) and every fate: Fate { lists_catch(result, fate, names.keys()) }

  species = names.keys().sorted_by(name => unicode.name_key(name))
  var quantities: List<Quantity> = [:hours]
  for done, fate in Fate.all {
    quantities.push(:fish(Target { fate, species: none }))
    for name in species {
      invariant every earlier in Fate.all[..done] { lists_catch(quantities, earlier, species) }

      quantities.push(:fish(Target { fate, species: name }))
    }
  }

  quantities
}

fn parts_of(groups: [Group], quantity: Quantity) -> List<Part> {
  claim are_shares(result, groups, quantity)
  claim every at, group in groups { identical(result[at].estimate, estimate_of(group, quantity)) }

  groups.map(group => Part { days: group.dates.size, estimate: estimate_of(group, quantity) })
}

pub spec fn lists_catch(quantities: [Quantity], fate: Fate, species: [Text]) -> Bool {
  quantities.has(:fish(Target { fate, species: none }))
    and every name in species { quantities.has(:fish(Target { fate, species: name })) }
}

fn figure(grouping: Grouping, take quantity: Quantity) -> Figure {
  claim result.quantity == old quantity and is_honest_figure(result, grouping)
  claim has_own_estimates(result, grouping)
  claim has_due_margin(result, grouping.groups)

  parts = parts_of(grouping.groups, quantity)
  season = total.add_up(parts)

  spec groups = grouping.groups
  prove parts.size == groups.size
  prove every at, group in groups { is_share(parts[at], group, quantity) }
  proof shares_add_up(parts, groups, quantity, season)
  prove every at, group in groups { identical(parts[at].estimate, estimate_of(group, quantity)) }
  prove identical(
    parts.filter_map(part => part.estimate.value()),
    groups.filter_map(group => estimate_of(group, quantity).value()),
  )
  Figure { quantity, season, parts }
}

// The season adds up each group's estimate, once, and each group has its own.
spec fn has_own_estimates(found: Figure, grouping: Grouping) -> Bool {
  groups = grouping.groups
  is_sum_of(found.season, groups, found.quantity)
    and found.parts.size == groups.size
    and every position, group in groups {
      identical(found.parts[position].estimate, estimate_of(group, found.quantity))
    }
}

spec fn is_sum_of(sum: Total, groups: [Group], quantity: Quantity) -> Bool {
  value = sum.value else return true
  identical(value, groups.filter_map(group => estimate_of(group, quantity).value()).sum())
}

pub spec fn are_shares(parts: [Part], groups: [Group], quantity: Quantity) -> Bool {
  parts.size == groups.size and every at, group in groups { is_share(parts[at], group, quantity) }
}

spec fn is_share(part: Part, group: Group, quantity: Quantity) -> Bool {
  part.days == group.dates.size
    and (part.estimate is :unestimated) == not has_data(group, quantity)
    and (group.sampled_days.size != 1 or part.estimate is not :measured(_))
}

pub proof fn shares_add_up(parts: [Part], groups: [Group], quantity: Quantity, sum: Total) {
  require are_shares(parts, groups, quantity)
  require total.add_up(parts) returns _, identical(total.add_up(parts), sum)
  claim is_honest(sum, groups, quantity)

  prove parts.sum(part => part.days) == groups.sum(group => group.dates.size)
  prove parts.sum(part => if part.estimate is :unestimated { 0 } else { part.days })
    == groups.sum(group => if has_data(group, quantity) { group.dates.size } else { 0 })
}

pub spec fn is_honest_figure(found: Figure, grouping: Grouping) -> Bool {
  groups = grouping.groups
  found.season.days == season_length(grouping.lake.season)
    and is_honest(found.season, groups, found.quantity)
    and are_shares(found.parts, groups, found.quantity)
}

// The spec's rules for a total of these groups, in terms of what the clerks recorded.
pub spec fn is_honest(sum: Total, groups: [Group], quantity: Quantity) -> Bool {
  has_single_day = groups.any(group => has_data(group, quantity) and group.sampled_days.size == 1)
  sum.days == groups.sum(group => group.dates.size)
    and sum.days_covered
      == groups.sum(group => if has_data(group, quantity) { group.dates.size } else { 0 })
    and (sum.value is not none) == groups.any(group => has_data(group, quantity))
    and match sum.error {
      :unknown => true
      :at_least(bound) => bound >= 0.1 and sum.value is not none
      :measured(_, _) => not has_single_day and sum.value is not none
    }
}

// The same, for a total that's shown under this scope's name.
pub spec fn is_honest_under(scope: Scope, sum: Total, quantity: Quantity) -> Bool {
  match scope {
    :group(grouping, named) => any group in grouping.groups {
      identical(group, named) and is_honest(sum, [group], quantity)
    }
    :season(grouping) => is_honest(sum, grouping.groups, quantity)
    :all_lakes(lakes) => is_honest(sum, lakes.flat_map(lake => lake.grouping.groups), quantity)
  }
}

spec fn has_data(group: Group, quantity: Quantity) -> Bool {
  if quantity == :hours {
    not group.sampled_days.is_empty()
  } else {
    expansion.has_catch_data(group)
  }
}

spec fn has_error(group: Group, quantity: Quantity) -> Bool {
  if quantity == :hours { group.sampled_days.size >= 2 } else { expansion.has_catch_error(group) }
}

// The season has a margin if any group was sampled, and each of those has an error.
spec fn has_due_margin(found: Figure, groups: [Group]) -> Bool {
  found.season.error is :measured(_, _)
    or (every group in groups { group.sampled_days.is_empty() })
    or any group in groups {
      not group.sampled_days.is_empty() and not has_error(group, found.quantity)
    }
}

pub fn estimate_of(group: Group, quantity: Quantity) -> Estimate {
  claim (result is :unestimated) == not has_data(group, quantity)
  claim (result is :measured(_)) == has_error(group, quantity)
  claim if group.sampled_days.size == 1 { result is not :measured(_) }

  match quantity {
    :hours => expansion.hours_fished(group)
    :fish(target) => expansion.fish_caught(group, target)
  }
}

// Two sampled days of each type give the season's hours a margin, and interviews on two days of
// each type give every figure one.
pub proof fn merging_keeps_a_margin(lake: Lake, merged: Grouping) {
  require Grouping(lake, merges_thin: true) returns _,
    identical(Grouping(lake, merges_thin: true), merged)
  claim if every day_type: DayType { amount_in(months_of(lake), :sampled_days(day_type)) >= 2 } {
    every found in figures(merged) {
      found.quantity != :hours or found.season.error is :measured(_, _)
    }
  }

  claim if every day_type: DayType {
    amount_in(months_of(lake), :interviewed_days(day_type)) >= 2
  } {
    every found in figures(merged) { found.season.error is :measured(_, _) }
  }

  spec groups = merged.groups
  prove amount_in(groups, :sampled_days(:weekday))
    == amount_in(months_of(lake), :sampled_days(:weekday))
  prove if every group in groups { group.sampled_days.is_empty() } {
    amount_in(groups, :sampled_days(:weekday)) == 0
      and amount_in(groups, :interviewed_days(:weekday)) == 0
  }
}

// Merged or not, the season's hours cover just the days of the months that were sampled.
pub proof fn merging_keeps_the_days_covered(lake: Lake, merges_thin: Bool, grouping: Grouping) {
  require Grouping(lake, merges_thin) returns _, identical(Grouping(lake, merges_thin), grouping)
  claim every found in figures(grouping) {
    found.quantity != :hours
      or found.season.days_covered == amount_in(months_of(lake), :days_covered)
  }

  prove amount_in(grouping.groups, :days_covered)
    == grouping.groups.sum(group => if has_data(group, :hours) { group.dates.size } else { 0 })
}
