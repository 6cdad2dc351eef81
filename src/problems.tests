import ./shorthand

// Returns each problem's kind, and the positions of its rules.
fn found(lines: [Str]) -> List<Text> {
  search(shorthand.parse(lines)).problems.map(problem => {
    "{if problem.is_loop() { "loop" } else { "conflict" }} {problem.rule_ids}"
  })
}

test "a loop is reported once, and not also as a conflict" {
  expect found(["a+ -> a-", "a- -> a+"]) == ["loop [0, 1]"]
  expect found(["a~ -> a~"]) == ["loop [0]"]
  expect found(["a~ -> b~", "b~ -> a~"]) == ["loop [0, 1]"]
  expect found(["a+ -> b+", "b+ -> a-", "a- -> b-", "b- -> a+"]) == ["loop [0, 1, 2, 3]"]
  expect found(["a+ 600s -> a-", "a- -> 60s a+"]) == ["loop [0, 1]"]
}

test "devices that only mirror each other settle down" {
  expect found(["a+ -> b+", "b+ -> a+", "a- -> b-", "b- -> a-"]).is_empty()
  expect found(["a+ -> b+", "b+ -> a+", "a+ 300s -> a-", "b+ 300s -> b-"]).is_empty()
  expect found(["a+ -> b+ 300s a- b-", "b+ -> a+"]).is_empty()
}

test "a loop can rely on orders that switch its devices back" {
  expect found(["a+ -> b+ a-", "b+ -> a+ b-"]) == ["loop [0, 1]"]
  expect found(["a+ -> 9s b+", "b+ -> 9s a+", "a+ -> 8s a-", "b+ -> 8s b-"]) == ["loop [0, 1]"]

  // Here c is switched back by a rule that's two steps away from the loop.
  expect found(["a+ -> c-", "c+ -> a+", "c+ -> a-", "a- -> c+"]).has("loop [2, 3]")
}

test "windows, conditions and guard flags break a loop" {
  expect found(["a+ if 6..22 -> a-", "a- if 22..6 -> a+"]).is_empty()
  expect found(["a+ if z+ -> a-", "a- if z- -> a+"]).is_empty()
  expect found(["a+ if z- -> z+ 10s a- 60s z-", "a- -> 10s a+"]).is_empty()
  expect found(["a+ if z- -> 10s a-", "a- -> 10s a+"]) == ["loop [0, 1]"]
}

test "the same rules fighting over several lamps are one problem" {
  problems = search(shorthand.parse(["m+ -> a+ b+ c+", "m+ -> a- b- c-"])).problems
  expect problems.map(problem => problem.findings.size) == [3]
}

test "loops of six steps are found, and longer ones aren't" {
  ring: [Str] = ["a+ -> b+", "a- -> b-", "b+ -> c+", "b- -> c-"]
  expect found(ring + ["c+ -> a-", "c- -> a+"]) == ["loop [0, 1, 2, 3, 4, 5]"]

  longer = found(ring + ["c+ -> d+", "c- -> d-", "d+ -> a-", "d- -> a+"])
  expect longer.all(problem => problem.starts_with("conflict"))
}

test "a search that runs out of work keeps what it found, and says how far it got" {
  home = shorthand.parse(["m+ -> a+", "m+ -> a-", "a+ -> b+", "b+ -> c+"])
  expect search(home).max_steps == 6
  cut_short = search(home, work: 7)
  expect cut_short.max_steps == 2 and cut_short.problems.size == 1
}

test "a loop that was found just before the work ran out is kept" {
  cut_short = search(
    shorthand.parse(["a+ -> a-", "a- -> a+", "m+ -> b+ c+ d+", "b+ c+ d+ -> e+ f+"]),
    work: 12,
  )
  expect cut_short.max_steps == 1 and cut_short.problems.size == 1
}

// ## Against a model that runs the rules

type Lamp = a | b | c
data Relay { when: Lamp, turns_on: Bool, then: Lamp, turn_on: Bool }
type Relays = List<Relay> where it.size <= 8

fn line(relay: Relay) -> Text {
  "{relay.when}{if relay.turns_on { "+" } else { "-" }} -> "
    + "{relay.then}{if relay.turn_on { "+" } else { "-" }}"
}

// Flips one lamp, and carries out the orders that follow, in turn.
fn never_settles(relays: [Relay], start: [Bool; 3], flipped: Lamp) -> Bool {
  var is_on = start, orders = Deque<(Lamp, Bool)>()
  orders.push_back((flipped, not start[Int(flipped)]))
  for _ in 0..300 {
    (lamp, on) = orders.pop_front() else return false
    if is_on[Int(lamp)] == on { continue }
    is_on[Int(lamp)] = on
    for relay in relays {
      if relay.when == lamp and relay.turns_on == on {
        orders.push_back((relay.then, relay.turn_on))
      }
    }
  }

  true
}

fn can_flicker(relays: [Relay]) -> Bool {
  for bits in 0..8 {
    start = [(bits & 1) != 0, (bits & 2) != 0, (bits & 4) != 0]
    if Lamp.all.any(lamp => never_settles(relays, start, lamp)) { return true }
  }

  false
}

fn problems_of(relays: [Relay]) -> List<Problem> {
  lines = relays.map(relay => line(relay))
  search(shorthand.parse(lines.map(text => text[..]))).problems
}

fn has_loop(relays: [Relay]) -> Bool { problems_of(relays).any(problem => problem.is_loop()) }

fn has_race(relays: [Relay]) -> Bool {
  problems_of(relays).any(problem => {
    problem.findings.any(finding => finding is :conflict(conflict) and conflict.is_race())
  })
}

test "a home that never settles has a loop or a race" (relays: Relays) {
  if can_flicker(relays) { expect has_loop(relays) or has_race(relays) }
}

// Each echo dies out by itself. They only keep going when a race starts both at once.
test "where a race keeps two echoes going, the race is the problem" {
  expect found(["b- -> a+", "a+ -> a+", "b- -> a-", "a- -> a-"]) == ["conflict [0, 2]"]
}

// With one rule for each change, there's no race, so the model's order of events is the only one.
test "with one rule for each change, a home has a loop exactly when it never settles" (
  relays: Relays,
) {
  single = Map.of(relays, relay => ((relay.when, relay.turns_on), relay)).values()
  expect has_loop(single) == can_flicker(single)
}
