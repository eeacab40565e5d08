import ./draws
import ./fixtures { june_lake }
import ./intake
import ./model { agrees }

fn totals_of(lakes: [Lake], merges_thin: Bool = false) -> List<(Quantity, Total)> {
  totals(results.for_lakes(lakes, merges_thin))
}

fn seasons_of(lake: Lake, merges_thin: Bool) -> List<(Quantity, Total)> {
  results.figures(Grouping(lake, merges_thin)).map(figure => (figure.quantity, figure.season))
}

// The standard error, or its lower bound.
fn error_of(sum: Total) -> F64 {
  match sum.error {
    :unknown => 0.0
    :at_least(error) | :measured(error, _) => error
  }
}

test "one lake's totals are just its season's" (seed: u32) {
  merges_thin = each(false, true)
  lake = intake.read_survey(draws.survey(seed, is_long: merges_thin).files())[0]
  expect totals_of([lake], merges_thin) == seasons_of(lake, merges_thin)
}

test "the lakes' own estimates, variances and days are each added once" (seed: u32) {
  merges_thin = each(false, true)
  lakes = intake.read_survey(draws.chain(seed, is_long: merges_thin).files())
  rows = lakes.flat_map(lake => seasons_of(lake, merges_thin))
  found = totals_of(lakes, merges_thin)
  expect Set.of(found.map(row => row.0)) == Set.of(rows.map(row => row.0))
  for (quantity, sum) in found {
    added = rows.filter(row => row.0 == quantity).map(row => row.1)
    values = added.filter_map(season => season.value)
    expect agrees(sum.value, if values.is_empty() { none } else { values.sum() }, 0.0)
    expect sum.days == lakes.sum(lake => lake.season.first_day.through(lake.season.last_day).size)
    if sum.error is :measured(error, _) {
      expect agrees(error, added.sum(season => error_of(season).powi(2)).sqrt(), 0.0)
    }

    // Whichever lakes list a species, it covers the same days as the rest of the catch.
    like: Quantity = if quantity == :hours { :hours } else { kept(none) }
    expect sum.days_covered == rows.filter(row => row.0 == like).sum(row => row.1.days_covered)
  }
}

fn kept(take species: Text?) -> Quantity { :fish(Target { fate: :kept, species }) }

// The bass kept at a lake that has 2,816 ± 2,816 of them, and at another that lists none.
fn bass_with(other: Lake) -> Total {
  lake = june_lake(
    ["06-01,AM,07:00,4", "06-02,AM,07:00,4", "06-06,AM,07:00,0", "06-07,AM,07:00,0"],
    ["06-01,AM,a,1,2,finished", "06-02,AM,a,1,2,finished"],
    ["06-01,a,Bass,4,0"],
  )
  found = totals_of([other, lake])
  (found.first_where(row => row.0 == kept("Bass")) else panic("a lake lists bass")).1
}

const nobody: List<Text> = [
  "06-01,AM,07:00,0", "06-02,AM,07:00,0", "06-06,AM,07:00,0", "06-07,AM,07:00,0",
]

test "a lake that doesn't list a species adds zero to it" {
  expect bass_with(june_lake(nobody)) == Total {
    days: 60,
    days_covered: 60,
    value: 2816.0,
    error: :measured(2816.0, 12.706 * 2816.0),
  }
}

test "its unsampled days, and those with no interviews, aren't taken for zero" {
  (counts, days_covered) = each((nobody[..0], 30), (nobody[..2], 52))
  expect bass_with(june_lake(counts)).days_covered == days_covered
  expect bass_with(june_lake(nobody + ["06-03,AM,07:00,5"])).days_covered == 38
}

test "its single sampled day doesn't claim zero error" {
  expect bass_with(june_lake(nobody[..3])).error == :at_least(2816.0)
}
