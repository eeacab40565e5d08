import math { pi }

fn measured_part(value: F64, variance: F64, degrees_of_freedom: Size) -> Part {
  Part { days: 10, estimate: :measured(Measured { value, variance, degrees_of_freedom }) }
}

const unsampled = Part { days: 8, estimate: :unestimated }
const single_day = Part { days: 9, estimate: :error_unknown(50.0) }

test "values and variances add, and the margin allows for few days" {
  // The degrees of freedom are 25 * 25 / (9 * 9 / 2 + 16 * 16 / 2) = 3.7.
  expect add_up([measured_part(100.0, 9.0, 2), measured_part(20.0, 16.0, 2)])
    == Total { days: 20, days_covered: 20, value: 120.0, error: :measured(5.0, 3.182 * 5.0) }
}

test "one group keeps its own degrees of freedom" {
  degrees = each(1..31)
  expect add_up([measured_part(1.0, 1.0, degrees)]).error == :measured(1.0, t_table[degrees - 1])
}

test "fewer degrees of freedom in a group never narrow a total's margin" (
  first: (u8, u8),
  second: (u8, u8),
) {
  other = Measured { value: 0.0, variance: F64(second.0), degrees_of_freedom: 1 + Int(second.1) }
  fewer = Measured { value: 0.0, variance: F64(first.0), degrees_of_freedom: 1 + Int(first.1) }
  more = Measured { ..fewer, degrees_of_freedom: fewer.degrees_of_freedom + 1 }
  expect margin([fewer, other]) >= margin([more, other])
}

test "a total says how many days it covers" {
  expect add_up([unsampled]) == Total { days: 8, days_covered: 0, value: none, error: :unknown }
  expect add_up([unsampled, single_day])
    == Total { days: 17, days_covered: 9, value: 50.0, error: :unknown }
}

test "a single sampled day leaves only a lower bound, which is never zero" {
  expect add_up([single_day, measured_part(1.0, 9.0, 2)]).error == :at_least(3.0)
  expect add_up([single_day, measured_part(1.0, each(0.0, 0.001), 2)]).error == :unknown
}

test "95% of Student's distribution is within the multiplier" {
  degrees = each(1..200)
  n = F64(degrees)
  scale = (((n + 1.0) / 2.0).ln_gamma() - (n / 2.0).ln_gamma()).exp() / (n * pi).sqrt()
  width = student_t(degrees) / 2000.0
  var area = 0.0
  for strip in 0..2000 {
    t = (F64(strip) + 0.5) * width
    area += 2.0 * width * scale * (1.0 + t * t / n).pow(-(n + 1.0) / 2.0)
  }

  expect area.is_near(0.95, if degrees <= 30 { 0.00006 } else { 0.0002 })
}
