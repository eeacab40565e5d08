fn over_ten_days(days: [F64]) -> Estimate { jackknife(days, _ => 1.0, kept => 10.0 * mean(kept)) }

test "no days give no estimate, and one day gives no error" {
  expect over_ten_days([]) == :unestimated
  expect over_ten_days([7.0]) == :error_unknown(70.0)
  expect over_ten_days([0.0]) == :error_unknown(0.0)
}

type DaysOfAMonth = List<u8> where 2 <= it.size <= 31

test "the error of a mean is the textbook's" (daily_hours: DaysOfAMonth) {
  days = daily_hours.map(hours => F64(hours))
  n = F64(days.size)
  sample_variance = (days.sum(x => x * x) - days.sum().powi(2) / n) / (n - 1.0)
  :measured(result) = over_ten_days(days) else panic("two days are enough")
  expect result.value.is_near(10.0 * days.sum() / n, 1e-6)
  expect result.variance.is_near(100.0 * sample_variance / n, 1e-4)
  expect result.degrees_of_freedom == days.size - 1
}

test "an estimate that depends on one of its days has an unknown error" {
  expect jackknife([1, 2, 3], _ => 1.0, kept => if kept.has(2) { 5.0 } else { none })
    == :error_unknown(5.0)
}

fn degrees_of(weights: [F64]) -> Int {
  :measured(result) =
    jackknife(weights, weight => weight, _ => 1.0) else panic("two days are enough")
  result.degrees_of_freedom
}

test "equal weights give one less than the number of days, however they're rounded" {
  for days in 2..=62 {
    for month_days in 1..=31 {
      for sampled in 1..=month_days {
        expect degrees_for(List.filled(days, F64(month_days) / F64(sampled))) == days - 1
      }
    }
  }
}

test "weights never add degrees of freedom, or leave fewer than three days would have" (
  sizes: DaysOfAMonth,
) {
  expect min(sizes.size - 1, 2) <= degrees_of(sizes.map(size => 1.0 + F64(size) / 7.0)) < sizes.size
}
