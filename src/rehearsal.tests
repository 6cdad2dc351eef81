import ./shorthand
import ./wirings { Wiring }

// `changes` picks the chain, as in "b+ a+", and the first order of each other rule is a helper.
fn goes_on(changes: Str, lines: [Str]) -> Bool {
  home = shorthand.parse(lines)
  var budget = Budget { left: 10_000 }
  chain = chains.starting_with(
    shorthand.cause(changes[changes.size - 2..]),
    6,
    Wiring(rules.steps_of(home)),
    edit budget,
  ).first_where(each => shorthand.effects(each.steps) == changes) else panic("expected that chain")
  helpers = rules.steps_of(home).filter(step => {
    step.order_index == 0 and chain.steps.all(link => link.rule_id != step.rule_id)
  })

  keeps_going(chain, helpers, edit budget)
}

test "a chain goes on if every device is switched back" {
  expect goes_on("a- a+", ["a+ -> a-", "a- -> a+"])
  expect goes_on("a+", ["a+ -> a+", "a+ -> a-"])
  expect goes_on("a+", ["a+ -> a+", "a+ -> c+", "c+ -> a- c-"])
  expect not goes_on("a+", ["a+ -> a+", "a+ -> c+", "c+ -> a-"])
}

test "a device has to be switched back in time" {
  expect goes_on("b+ a+", ["a+ -> 9s b+", "b+ -> 9s a+", "a+ -> a-", "b+ -> 18s b-"])
  expect not goes_on("b+ a+", ["a+ -> 9s b+", "b+ -> 9s a+", "a+ -> a-", "b+ -> 19s b-"])
}

test "a state that doesn't last doesn't fire a trigger that waits for it" {
  expect goes_on("a+", ["a+ -> 9s a+", "a+ -> 5s a- c-", "a+ 4s -> c+"])
  expect not goes_on("a+", ["a+ -> 9s a+", "a+ -> 5s a- c-", "a+ 6s -> c+"])
}

test "conditions have to hold on every lap" {
  expect not goes_on("a+", ["a+ if z- -> a+", "a+ if z+ -> a- z+"])
  expect not goes_on("a- a+", ["a+ if z- -> a- z+", "a- -> a+"])
  expect goes_on("a- a+", ["a+ if z- -> a- z+", "a- -> a+", "z+ -> z-"])
}

test "a loop may need its own step to come before the others, or after them" {
  expect goes_on("b+ a+", ["a+ -> a-", "b+ -> b-", "a+ -> b+", "b+ if a+ -> a+"])
  expect goes_on("b+ a+", ["a+ -> b+", "b+ -> b- a+", "a+ -> c+", "c+ if b- -> a- c-"])
}

test "a rule that restarts never gives the order that it was waiting to" {
  lap: [Str] = ["a+ -> 9s a+", "a+ -> a-", "b+ -> b-"]
  expect goes_on("a+", lap + ["a+ -> 12s b+"]) and goes_on("a+", lap + ["a+ -> 8s b+ restart"])
  expect not goes_on("a+", lap + ["a+ -> 12s b+ restart"])
}

test "a timer that will stop a loop doesn't hide it" {
  expect goes_on("a- a+", ["a+ if z- -> 1s a- 300s z+", "a- -> a+"])
}
