import ./shorthand

// Gives the orders their brightnesses, in turn.
fn fights_in(lines: [Str], levels: [Brightness]) -> List<(List<RuleId>, List<DeviceId>)> {
  var home = shorthand.parse(lines), next = 0
  for edit rule in home {
    for edit order in rule.orders {
      order.brightness = levels[next]
      next += 1
    }
  }

  fights(home).map((rule_ids, devices) => (copy rule_ids, devices.keys()))
}

test "a rule doesn't fight with itself, or over another device" {
  expect fights_in(["a~ -> a+ 5s a+", "b~ -> b+"], [30, 80, 50]).is_empty()
}

test "the rules that fight are named together, with all of their devices" {
  expect fights_in(["a~ b~ -> a+ b+", "m+ -> a+ b+", "m+ -> a+"], [30, 30, 80, 80, 30])
    == [([0, 1], [0, 1])]
}
