// Adds up the groups' estimates, and keeps track of what they leave out.
import ./estimate { Estimate, Measured, is_too_small_to_show, round_down }

// One group's share of a total.
pub data Part { days: Size, estimate: Estimate }

// `value` is for the covered days alone, and is none if there are none.
pub data Total { days: Int, days_covered: Int, value: F64?, error: Uncertainty }

pub type Uncertainty =
  | unknown
  | at_least(standard_error: F64)  // leaves out the groups whose error is unknown
  | measured(standard_error: F64, margin: F64)

pub fn Total.has_zero_error(self) -> Bool {
  @error is :measured(error, _) and is_too_small_to_show(error)
}

// A lower bound below this would be printed as zero.
const smallest_lower_bound = 0.1

pub fn add_up(parts: [Part]) -> Total {
  // An unestimated group is never taken for zero, and its days are never called covered.
  claim (result.value is none) == parts.all(part => part.estimate is :unestimated)
  claim result.days == parts.sum(part => part.days)
  claim result.days_covered
    == parts.sum(part => if part.estimate is :unestimated { 0 } else { part.days })

  // Each estimate is added once.
  claim if result.value is some(value) {
    identical(value, parts.filter_map(part => part.estimate.value()).sum())
  }

  // A group's unknown error is never taken for zero.
  claim (result.error is :measured(_, _))
    == (parts.any(part => part.estimate is :measured(_))
      and not parts.any(part => part.estimate is :error_unknown(_)))
  claim if result.error is :at_least(bound) { bound >= 0.1 }
  claim if not parts.any(part => part.estimate is :measured(_)) { result.error is :unknown }

  values = parts.filter_map(part => part.estimate.value())
  Total {
    days: parts.sum(part => part.days),
    days_covered: parts.sum(part => if part.estimate.value() is none { 0 } else { part.days }),
    value: if values.is_empty() { none } else { values.sum() },
    error: uncertainty(parts),
  }
}

fn uncertainty(parts: [Part]) -> Uncertainty {
  measured =
    parts.filter_map(part => if part.estimate is :measured(found) { some(found) } else { none })
  if measured.is_empty() { return :unknown }

  // Each group's days are drawn on their own, so the variances add.
  standard_error = measured.sum(group => group.variance).sqrt()
  if parts.any(part => part.estimate is :error_unknown(_)) {
    return if standard_error >= smallest_lower_bound { :at_least(standard_error) } else { :unknown }
  }

  :measured(standard_error, margin(measured))
}

// Half the width of a 95% confidence interval, with Satterthwaite's degrees of freedom. With only
// a few days in each group, the usual 1.96 standard errors would be far too narrow.
fn margin(groups: [Measured]) -> F64 {
  variance = groups.sum(group => group.variance)
  if variance == 0.0 { return 0.0 }

  degrees =
    1.0 / groups.sum(group => (group.variance / variance).powi(2) / F64(group.degrees_of_freedom))

  student_t(round_down(degrees)) * variance.sqrt()
}

// The 97.5th percentile of Student's t, for 1 degree of freedom and up.
const t_table = [
  12.706, 4.303, 3.182, 2.776, 2.571, 2.447, 2.365, 2.306, 2.262, 2.228,
  2.201, 2.179, 2.160, 2.145, 2.131, 2.120, 2.110, 2.101, 2.093, 2.086,
  2.080, 2.074, 2.069, 2.064, 2.060, 2.056, 2.052, 2.048, 2.045, 2.042,
]

// Past the table, it's within 0.002 of the true value, and never below it.
fn student_t(degrees: Int) -> F64 {
  require degrees >= 1

  if degrees <= t_table.size { t_table[degrees - 1] } else { 1.96 + 2.5 / F64(degrees) }
}
