import ./chains
import ./shorthand
import ./wirings { Wiring }

fn conflicts_in(clashes: [Clash]) -> List<Conflict> {
  clashes.filter_map(clash => if clash is :conflict(conflict) { copy conflict } else { none })
}

// Returns the changes of each conflict that begins with `cause`.
fn found(cause: Str, lines: [Str]) -> List<Text> {
  var budget = Budget { left: 1000 }
  wiring = Wiring(rules.steps_of(shorthand.parse(lines)))
  from_cause = chains.starting_with(shorthand.cause(cause), 6, wiring, edit budget)
  conflicts_in(among(chains.shared(from_cause), edit budget)).map(conflict => {
    "{if conflict.is_race() { "race" } else { "undo" }} {shorthand.effects(conflict.steps())}"
  })
}

test "two rules race from one cause, directly or through another device" {
  expect found("m+", ["m+ -> a+", "m+ -> a-"]) == ["race a+ a-"]
  expect found("@22", ["@22 -> a+", "@22 -> a-"]) == ["race a+ a-"]
  expect found("m+", ["m+ -> a+", "m+ -> b+", "b+ -> a-"]) == ["race a+ b+ a-"]
  expect found("m+", ["m+ -> a+", "m- -> a-"]).is_empty()
  expect found("m+", ["m+ -> a+", "m+ -> a+"]).is_empty()
}

test "two toggles cancel each other" {
  expect found("m+", ["m+ -> a~", "m+ -> a~"]) == ["race a- a+", "race a+ a-"]
}

test "a rule undoes the order that set it off" {
  expect found("m+", ["m+ -> a+", "a+ -> a-"]) == ["undo a+ a-"]
  expect found("m+", ["m+ -> a+", "a+ -> b+", "b+ -> a-"]) == ["undo a+ b+ a-"]
}

test "a timer or a deliberate blink isn't a conflict" {
  expect found("m+", ["m+ -> a+", "m+ -> 5s a-"]).size == 1
  expect found("m+", ["m+ -> a+", "m+ -> 6s a-"]).is_empty()
  expect found("m+", ["m+ -> a+", "a+ 300s -> a-"]).is_empty()
  expect found("m+", ["m+ -> a+ 1s a-"]).is_empty()
}

test "rules whose windows can't overlap don't conflict" {
  expect found("m+", ["m+ if 6..22 -> a+", "m+ if 21..6 -> a-"]).size == 1
  expect found("m+", ["m+ if 6..22 -> a+", "m+ if 22..6 -> a-"]).is_empty()
  expect found("m+", ["m+ if 6..22 -> a+", "m+ if 22..6 -> b+", "b+ -> a-"]).is_empty()
  expect found("@12", ["@12 -> a+", "@12 if 22..6 -> a-"]).is_empty()

  // A delay could carry this chain from one window into the other, but they still don't overlap.
  expect found("m+", ["m+ if 6..22 -> 2s a+", "a+ if 22..6 -> a-"]).is_empty()
}

test "nor do they if they come earlier in the chains, whatever delay lies between them" {
  for (night, count) in [("22..6", 0), ("21..6", 1)] {
    line = "b+ if {night} -> c+"
    expect found("m+", ["m+ if 6..22 -> a+", "m+ -> 2s b+", line, "c+ -> a-"]).size == count
    expect found("m+", ["m+ -> a+", "m+ if 6..22 -> 2s b+", line, "c+ -> a-"]).size == count
  }
}

test "rules whose conditions exclude each other don't conflict" {
  expect found("m+", ["m+ if z+ -> a+", "m+ if z- -> a-"]).is_empty()
  expect found("m+", ["m+ if a- -> a+", "m+ if a+ -> a-"]).is_empty()
  expect found("m+", ["m+ if z+ -> a+", "m+ if y- -> a-"]).size == 1
}

test "a conflict is found where it begins, and not again in what follows" {
  expect found("m+", ["m+ -> a+", "m+ -> a-", "a+ -> b+", "a- -> b-"]) == ["race a+ a-"]
  expect found("m+", ["m+ -> a~", "a+ -> b+", "a- -> b-"]).is_empty()

  lines: [Str] = ["m+ -> n+", "n+ -> a+", "n+ -> a-"]
  expect found("m+", lines).is_empty() and found("n+", lines).size == 1
}

test "a race counts if its sides passed through one device, but at different times" {
  lines: [Str] = ["m+ -> b+ 60s b-", "b+ -> 60s a+", "b- -> a-"]
  expect found("m+", lines) == ["race b+ a+ b- a-"]
  expect found("m+", ["m+ -> a+", "a+ 60s -> a-", "m+ -> 60s a+"]) == ["race a+ a+ a-"]
}

test "two sides don't both go on from one change" {
  expect found("m+", ["m+ -> b+", "m+ -> 60s b+", "b+ -> 60s a+", "b+ -> a-"]).is_empty()
}

test "a race counts even if one side switches a device twice on its way" {
  lines: [Str] = ["m+ -> a-", "a- -> a+", "a+ -> c+", "m+ -> c-"]
  expect found("m+", lines) == ["undo a- a+", "race c- a- a+ c+"]
}

// Returns the changes of each conflict between two times of day.
fn found_across_times(lines: [Str]) -> List<Text> {
  var budget = Budget { left: 1000 }
  wiring = Wiring(rules.steps_of(shorthand.parse(lines)))
  timed = wiring.causes()
    .filter(cause => cause is :clock(_))
    .flat_map(cause => chains.starting_with(cause, 6, wiring, edit budget))
  conflicts_in(across_times(chains.shared(timed), edit budget))
    .map(conflict => shorthand.effects(conflict.steps()))
}

test "chains from two times of day conflict by the usual rules, and the earlier is told first" {
  expect found_across_times(["@0 -> a+", "@23 -> b+", "b+ 3600s -> a-"]) == ["b+ a- a+"]
  expect found_across_times(["@21 -> 3600s a-", "@22 -> a+", "a+ -> b+", "a- -> b-"]) == ["a- a+"]
  expect found_across_times(["@22 -> a-", "@22 -> a+"]).is_empty()
  expect found_across_times(["@21 @22 -> a+ 3600s a-"]).is_empty()
  expect found_across_times(["@21 if 6..22 -> 3600s a-", "@22 if 22..6 -> a+"]).is_empty()
}

test "their conditions exclude each other, unless the earlier rule sees to the later one's" {
  expect found_across_times(["@21 if z- -> 3600s a-", "@22 if z+ -> a+"]).is_empty()
  expect found_across_times(["@21 if z- -> 3600s a- 1s z+", "@22 if z+ -> a+"]).is_empty()
  expect found_across_times(["@21 if z- -> z+ 3600s a-", "@22 if z+ -> a+"]) == ["a- a+"]
}

type Wait = Int where 0 <= it <= 12

// Two rules switch b, and two more pass each of its changes on to a.
test "opposite orders that land together are reported once, where they first do" (
  waits: [Wait; 4],
) {
  lines: List<Text> = [
    "m+ -> {waits[0]}s b+",
    "m+ -> {waits[1]}s b-",
    "b+ -> {waits[2]}s a+",
    "b- -> {waits[3]}s a-",
  ]
  expected: List<Text> = if (waits[0] - waits[1]).abs() <= 5 {
    ["race b+ b-"]
  } else if (waits[0] + waits[2] - waits[1] - waits[3]).abs() <= 5 {
    ["race b+ a+ b- a-"]
  } else {
    []
  }

  expect found("m+", lines.map(line => line[..])) == expected
}

// ## Branches

const passing_on: [Str] = ["b+ -> a+", "c+ -> a-"]

// Whether a run of these actions can turn on both b and c, which then race over a.
fn can_race(actions: Str) -> Bool {
  rule = "m+ -> {actions}"
  not found("m+", passing_on + [rule[..]]).is_empty()
}

test can_race {
  "( g+ ? b+ : c+ )"                   => false
  "( T ? b+ : c+ )"                    => false
  "( 6..22 ? b+ : c+ )"                => false
  "( g+ ? b+ g- : 1s c+ )"             => false
  "( T ? b+ stop : ) c+"               => false
  "( T ? b+ : ) 2s ( T ? : c+ )"       => false
  "( T ? b+ : ) ( U ? : c+ )"          => true
  "( g+ ? b+ : ) c+"                   => true
  "( g+ h+ ? b+ : c+ )"                => false
  "( g+ ? b+ : ) ( g- ? c+ : )"        => false
  "( g+ ? b+ g- : ) ( g- ? c+ : )"     => true
  "( g+ ? b+ : g- ) ( g- ? c+ : )"     => false
  "( g+ ? b+ : ) g- 1s ( g- ? c+ : )"  => true
  "( T ? b+ g+ : ) ( g- ? c+ : )"      => false
  "( T ? 1s b+ : 2s ) ( T ? : 1s ) c+" => true
}

test "nor does one side of a conflict rely on a branch that the other side's run doesn't take" {
  others: [Str] = ["m+ if z- -> b+", "b+ if z+ -> a-"]
  expect found("m+", others + ["m+ -> ( T ? z+ : a+ )"]).is_empty()
  expect found("m+", others + ["m+ -> ( T ? z+ a+ : )"]).size == 1
  expect found("m+", others + ["m+ -> ( T ? z+ : z+ a+ )"]).size == 1
  expect found("m+", others + ["m+ -> ( T ? y+ : y+ a+ )", "y+ -> z+"]).size == 1
}

test "two runs of one rule may take opposite branches" {
  expect found("m+", ["m+ -> n+", "m+ n+ -> ( T ? b+ : c- )", "b+ -> a+", "c- -> a-"]).size == 2
}

test "a branch's hours have to overlap the other rule's, even if a delay lies between them" {
  expect found("m+", ["m+ -> ( 6..22 ? a+ : b+ )", "m+ if 22..6 -> a-"]).is_empty()
  expect found("m+", ["m+ -> ( 6..22 ? b+ : a+ )", "m+ if 22..6 -> a-"]).size == 1
  expect found("m+", ["m+ -> 60s ?22..6 a+", "m+ if 6..22 -> 60s a-"]).is_empty()
  expect found("m+", ["m+ if 20..21 -> 7200s ?22..6 a+", "a+ -> a-"]).size == 1
}

test "opposite conditions in a branch exclude a conflict, unless an order comes between them" {
  expect found("m+", ["m+ -> 2s ?z+ a+", "m+ if z- -> a-"]).is_empty()
  expect found("m+", ["m+ -> 2s ?z+ a+", "m+ if z- -> z+ a-"]).size == 1
  expect found("m+", ["m+ -> ?z+ a+", "m+ if z- -> z+ a-"]).is_empty()
}

test "a device that changes during a delay does so for both chains" {
  timer = "m+ -> 60s ?m- a-"
  expect found("m+", [timer, "m+ -> 60s a+"]).size == 1
  expect found("m+", [timer, "m+ -> 60s ?m+ a+"]).is_empty()
  expect found("m+", [timer, "m+ 60s -> a+"]).is_empty()
  expect found("m+", ["m+ -> 60s ?a+ a-", "a- if a- -> a+"]).size == 1
}
