fn over_ten_days(days: [F64]) -> Estimate { jackknife(days, kept => 10.0 * mean(kept)) }

test "no days give no estimate, and one day gives no error" {
  expect over_ten_days([]) == :unestimated
  expect over_ten_days([7.0]) == :error_unknown(70.0)
  expect over_ten_days([0.0]) == :error_unknown(0.0)
}

type DaysOfAMonth = List<u8> where 2 <= it.size <= 31

test "the error of a mean is the textbook's" (daily_hours: DaysOfAMonth) {
  days = daily_hours.map(hours => F64(hours))
  n = F64(days.size)
  sample_variance = (days.sum(x => x * x) - days.sum().powi(2) / n) / (n - 1.0)
  :measured(result) = over_ten_days(days) else panic("two days are enough")
  expect result.value.is_near(10.0 * days.sum() / n, 1e-6)
  expect result.variance.is_near(100.0 * sample_variance / n, 1e-4)
  expect result.degrees_of_freedom == days.size - 1
}

test "an estimate that depends on one of its days has an unknown error" {
  expect jackknife([1, 2, 3], kept => if kept.has(2) { 5.0 } else { none }) == :error_unknown(5.0)
}
