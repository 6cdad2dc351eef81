import ./problems
import ./shorthand

// Returns the positions of the rules of each chase.
fn found(lines: [Str]) -> List<Text> {
  problems.search(shorthand.parse(lines)).chases.map(problem => "{problem.rule_ids}")
}

const copy_back: [Str] = ["b+ -> a+", "b- -> a-"]

fn can_chase(on: Str, off: Str) -> Bool { not found(copy_back + [on, off]).is_empty() }

test "both changes have to be copied all the way round" {
  expect found(copy_back + ["a+ -> b+", "a- -> b-"]) == ["[0, 1, 2, 3]"]
  expect found(copy_back + ["a+ -> b+", "a- -> c-", "c- -> b-"]).is_empty()
  expect found(copy_back).is_empty()
}

test "a toggle isn't a copy, and a ring that comes back the other way up is a plain loop" {
  expect found(["a~ -> b~", "b~ -> a~"]).is_empty()
  expect not can_chase("a+ -> b-", "a- -> b+")
}

test "rules that keep a group in step send each member its own changes" {
  expect found(["a+ b+ -> a+ b+", "a- b- -> a- b-"]) == ["[0, 1]"]
}

test "a chase may go round six devices" {
  ring: [Str] = [
    "a+ -> f+", "a- -> f-", "f+ -> e+", "f- -> e-", "e+ -> d+", "e- -> d-", "d+ -> c+", "d- -> c-",
    "c+ -> b+", "c- -> b-",
  ]
  expect found(copy_back + ring).size == 1
}

test can_chase {
  "a+ if 6..22 -> b+", "a- if 21..6 -> b-"     => true
  "a+ if 6..22 -> b+", "a- if 22..6 -> b-"     => false
  "a+ if z+ -> b+", "a- if z+ -> b-"           => true
  "a+ if z+ -> b+", "a- if z- -> b-"           => false
  "a+ if b- -> b+", "a- if b+ -> b-"           => true
  "a+ if z- -> z+ b+ 1s z-", "a- if z- -> b-"  => true
  "a+ if z- -> z+ b+ 60s z-", "a- if z- -> b-" => false
  "a+ -> 300s b+ single", "a- 300s -> b-"      => true
  "a+ -> b+", "a- -> 300s b-"                  => false
  "a+ -> b+ 20s single", "a- -> b-"            => true
  "a+ -> ?z+ b+", "a- -> ?z+ b-"               => true
  "a+ -> ?z+ b+", "a- -> ?z- b-"               => false
  "a+ if z- -> ( T ? z+ : ) b+", "a- -> b-"    => true
  "a+ if z- -> ( T ? z+ b+ : )", "a- -> b-"    => false
  "a~ -> ( a+ ? b+ : b- )", "m+ -> n+"         => true
  "a+ -> ( z+ ? b+ : 60s ) single", "a- -> b-" => true
  "a+ -> ( z+ ? b+ 60s : ) single", "a- -> b-" => false
  "a+ -> b+ 21s single", "a- -> b-"            => false
}
