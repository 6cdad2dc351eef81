import ./shorthand

fn rules_by_cluster(lines: [Str]) -> List<List<Size>> {
  of(shorthand.parse(lines)).map(steps => rules.ids_in(steps))
}

test "rules are in one cluster if they share a device, directly or through other rules" {
  expect rules_by_cluster(["a+ -> b+", "c+ -> d+", "b- -> e+"]) == [[0, 2], [1]]
  expect rules_by_cluster(["a+ -> b+", "c+ -> d+", "e+ if a- -> d-"]) == [[0, 1, 2]]
}

test "a time of day doesn't join rules, and nor does a rule with no orders" {
  expect rules_by_cluster(["@22 -> a+", "@22 -> b+", "a+ b+ -> "]) == [[0], [1]]
}
