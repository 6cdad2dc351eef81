import ./shorthand

// Returns the rules and the changes of each lap of the chain whose changes are given, as in "b+
// a+".
fn laps_of(changes: Str, lines: [Str]) -> List<Text> {
  var budget = Budget { left: 10_000 }
  wiring = Wiring(shorthand.parse(lines))
  chain = wiring.chains_from(shorthand.cause(changes[changes.size - 2..]), 6, edit budget)
      .first_where(each => shorthand.effects(each.steps) == changes)
    else panic("expected that chain")
  around(chain, wiring, edit budget)
    .map(lap => "{rules.ids_in(lap.steps)} {shorthand.effects(lap.steps)}")
    .sorted()
}

test "a lap has the steps that switch its devices back, each after its cause" {
  expect laps_of("a- a+", ["a+ -> a-", "a- -> a+", "a+ -> b+"]) == ["[0, 1] a- a+"]
  expect laps_of("b+ a+", ["a+ -> b+ a-", "b+ -> a+ b-"]) == ["[0, 1] a- b+ b- a+"]
  expect laps_of("b+ a+", ["a+ -> b+", "b+ -> a+", "a+ -> a-"]).is_empty()
}

test "a helper's own devices have to be switched back too" {
  lines: [Str] = ["a+ -> a+", "a+ -> c+", "c+ -> a-"]
  expect laps_of("a+", lines).is_empty()
  expect laps_of("a+", lines + ["a- -> c-"]) == ["[0, 1, 2, 3] c+ a- c- a+"]
}

test "a helper has to be set off by the loop" {
  expect laps_of("a+", ["a+ if z- -> a+", "a+ if z+ -> a- z+", "c+ -> c- a-", "c- -> c+"])
    .is_empty()
}

test "a condition that a lap makes false has to be made true again" {
  lines: [Str] = ["a+ if z- -> z+ a-", "a- -> a+"]
  expect laps_of("a- a+", lines).is_empty()
  expect laps_of("a- a+", lines + ["a- -> z-"]) == ["[0, 1, 2] z+ a- z- a+"]

  twice: [Str] = ["a+ if z- -> z+ 2s a-", "a- if z- -> z+ 2s a+", "a+ -> 1s z-", "a- -> 1s z-"]
  expect laps_of("a- a+", twice).map(lap => copy lap[..12]) == ["[0, 1, 2, 3]"]
}

test "helpers have to be able to run along with each other" {
  ring: [Str] = ["a+ -> b+", "b+ -> a+"]
  (first, second) = each(("z+", "z-"), ("6..22", "22..6"))
  helpers: List<Text> = ["a+ if {first} -> a-", "b+ if {second} -> b-", "b+ if {first} -> b-"]
  lines = ring + helpers.map(line => line[..])
  expect laps_of("b+ a+", lines[..4]).is_empty()
  expect laps_of("b+ a+", lines) == ["[0, 1, 2, 4] a- b+ b- a+"]
}

test "there's a lap for each choice of helper, but none with more rules than it takes" {
  expect laps_of("a+", ["a+ -> a+", "a+ -> a-", "a+ -> a-"]) == ["[0, 1] a- a+", "[0, 2] a- a+"]
  expect laps_of("a+", ["a+ -> a- a+", "a+ -> a-"]) == ["[0] a- a+"]
}
