fn hour(n: Int) -> Int { n * 3600 }

test "a night runs past midnight, and from Sunday into Monday" {
  night = daily(hour(22), hour(6))
  expect night.has(hour(22)) and night.has(hour(24 + 5)) and night.has(0)
  expect not night.has(hour(22) - 1) and not night.has(hour(6))
}

test "windows that only touch don't overlap" {
  expect daily(hour(6), hour(22)).overlap(daily(hour(22), hour(6))).is_empty()
  expect not daily(hour(6), hour(22) + 1).overlap(daily(hour(22), hour(6))).is_empty()
  expect on_days([:mon]).overlap(on_days([:sun, :tue])).is_empty()
}

test "the last second of the day is one second long" {
  last = daily_at(86_399)
  expect last.has(86_399) and not last.has(86_398) and not last.has(86_400)
}

test "hours and days agree with a clock and a calendar" (
  from: DaySecond,
  to: DaySecond,
  days: List<Weekday>,
  day: Weekday,
  clock: DaySecond,
) {
  in_hours = if from < to { from <= clock < to } else { clock >= from or clock < to }
  second = Int(day) * 86_400 + clock
  expect daily(from, to).has(second) == in_hours
  expect on_days(days).has(second) == days.has(day)
}

test "a shifted window has the same times, later" (
  from: DaySecond,
  to: DaySecond,
  days: List<Weekday>,
  offset: i32,
  second: WeekSecond,
) {
  window = daily(from, to).overlap(on_days(days))
  later = (second + offset).floor_mod(604_800)
  expect window.shifted(1s * offset).has(later) == window.has(second)
}
