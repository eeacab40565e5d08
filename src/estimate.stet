// An estimate for one sampling group, and how its error is measured.

// An error that the sample can't measure has no number, so it can't be taken for zero.
pub type Estimate = unestimated | error_unknown(F64) | measured(Measured)

pub data Measured { value: F64, variance: F64, degrees_of_freedom: Size }

pub fn Estimate.value(self) -> F64? {
  match self {
    :unestimated => none
    :error_unknown(value) => value
    :measured(measured) => measured.value
  }
}

// Whether the text report shows it as 0.0. Both reports warn of such an error.
pub fn is_too_small_to_show(standard_error: F64) -> Bool { standard_error < 0.05 }

// What the same days would have given if each had found nothing.
pub fn Estimate.zeroed(self) -> Estimate {
  match self {
    :unestimated => :unestimated
    :error_unknown(_) => :error_unknown(0.0)
    :measured(measured) => :measured(Measured { ..measured, value: 0.0, variance: 0.0 })
  }
}

// Estimates a total from a group's sampled days, and measures its error by how far it moves when
// each day is left out in turn. `expand` returns none for days that are too little to go on, and
// is never given an empty list. `weight` is what `expand` gives a day in its mean.
//
// There's no finite population correction. Even if every day is sampled, only parts of each are
// seen, and the uncorrected spread between days takes in that error too.
pub fn jackknife<Day: Copy>(
  days: [Day],
  weight: fn(Day) -> F64,
  expand: fn([Day]) -> F64?,
) -> Estimate {
  claim if days.is_empty() { result is :unestimated }
  claim if days.size == 1 { result is not :measured(_) }
  claim if not days.is_empty() { identical(result.value(), expand(days)) }
  claim if result is :measured(_) {
    every left_out in 0..days.size { expand(days[..left_out] + days[left_out + 1..]) is not none }
  }

  if days.is_empty() { return :unestimated }
  value = expand(days) else return :unestimated
  if days.size == 1 { return :error_unknown(value) }

  var replicates = List<F64>()
  for left_out in 0..days.size {
    replicate = expand(days[..left_out] + days[left_out + 1..]) else return :error_unknown(value)
    replicates.push(replicate)
  }

  variance = sum_of_squares(replicates) * F64(days.size - 1) / F64(days.size)
  :measured(Measured { value, variance, degrees_of_freedom: degrees_for(days.map(weight)) })
}

// An estimate that rests mostly on one day is about as unsure as one from few days, however many
// others there are. Equal weights give one less than the number of days.
fn degrees_for(weights: [F64]) -> Size {
  if weights.size == 2 { return 1 }

  effective_days = weights.sum().powi(2) / weights.sum(weight => weight * weight)
  max(round_down(effective_days) - 1, 2)
}

// The nudge keeps a whole number that came out a hair low from being rounded down.
pub fn round_down(value: F64) -> Int {
  (value + 1e-9).floor().to_int() else panic("it fits in an Int")
}

// Adds up the squared distances from the mean. Subtracting the first value makes that exactly zero
// when all are the same.
fn sum_of_squares(values: [F64]) -> F64 {
  offsets = values.map(value => value - values[0])
  center = mean(offsets)
  offsets.sum(offset => (offset - center).powi(2))
}

pub fn mean(values: [F64]) -> F64 {
  require not values.is_empty()

  values.sum() / F64(values.size)
}

pub data Weighted { value: F64, weight: F64 }

pub fn weighted_mean(items: [Weighted]) -> F64 {
  items.sum(item => item.weight * item.value) / items.sum(item => item.weight)
}
