test duration {
  0s     => "0 seconds"
  1500ms => "1.5 seconds"
  60s    => "1 minute"
  3725s  => "1 hour, 2 minutes and 5 seconds"
  24h    => "24 hours"
}

test some_of {
  ["a"]                               => "a"
  ["a", "b", "c", "d", "e", "f"]      => "a, b, c, d, e and f"
  ["a", "b", "c", "d", "e", "f", "g"] => "a, b, c, d, e and 2 others"
}

test clock {
  0      => "00:00"
  81_005 => "22:30:05"
}

test "a name can't add a line or an escape code to the report" {
  expect quoted("a\nb\u{1b}[2J") == "\"a\u{fffd}b\u{fffd}[2J\""
}
