test duration {
  0s     => "0 seconds"
  1500ms => "1.5 seconds"
  60s    => "1 minute"
  3725s  => "1 hour, 2 minutes and 5 seconds"
  24h    => "24 hours"
}

test some_of {
  ["a"]                               => "a"
  ["a", "b", "c", "d", "e", "f"]      => "a, b, c, d, e and f"
  ["a", "b", "c", "d", "e", "f", "g"] => "a, b, c, d, e and 2 others"
}

test clock {
  0      => "00:00"
  81_005 => "22:30:05"
}

test "a name can't add a line or an escape code to the report" {
  expect quoted("a\nb\u{1b}[2J") == "\"a\u{fffd}b\u{fffd}[2J\""
}

test "a window is put as a rule would put it" {
  nights = week.daily(79_200, 21_600)
  expect times(nights) == "from 22:00 to 06:00"
  expect times(week.daily(64_800, 28_800).overlap(nights.complement()))
    == "from 06:00 to 08:00 or from 18:00 to 22:00"
  expect times(nights.overlap(week.on_days([:sat, :sun])).complement())
    == "on Mon, Tue, Wed, Thu and Fri, or from 06:00 to 22:00 on Sat and Sun"
}
