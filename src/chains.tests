import ./budgets { TooManyChains }
import ./shorthand

// Returns the changes of each chain that begins with `cause`.
fn chains(cause: Str, lines: [Str], max_steps: Int = 6) -> List<Text> {
  var budget = Budget { left: 1000 }
  starting_with(
    shorthand.cause(cause),
    max_steps,
    Wiring(rules.steps_of(shorthand.parse(lines))),
    edit budget,
  ).map(chain => shorthand.effects(chain.steps))
}

test "a change sets off the rules that wait for it, and no others" {
  lines: [Str] = ["a+ -> b+ c-", "b+ -> d+", "c+ -> e+", "d~ -> f~"]
  expect chains("a+", lines) == ["b+", "c-", "b+ d+", "b+ d+ f+", "b+ d+ f-"]
  expect chains("a+", lines, max_steps: 2) == ["b+", "c-", "b+ d+"]
  expect chains("a-", lines).is_empty()
}

test "an order that changes nothing isn't a step" {
  expect chains("a+", ["a+ -> b+", "b+ -> a+"]) == ["b+"]
  expect chains("a+", ["a+ if b+ -> b+"]).is_empty()
  expect chains("a+", ["a+ -> a~"]) == ["a-"]
}

test "a chain needs a time when all of its rules can run" {
  expect chains("a+", ["a+ if 6..22 -> b+", "b+ if 22..6 -> c+"]) == ["b+"]
  expect chains("a+", ["a+ if 6..22 -> 60s b+", "b+ if 22..6 -> c+"]) == ["b+", "b+ c+"]
  expect chains("@22", ["@22 -> b+", "b+ if 6..22 -> c+", "b+ if 22..6 -> d+"]) == ["b+", "b+ d+"]
}

test "a chain's conditions have to agree with each other and with its changes" {
  expect chains("a+", ["a+ if z+ -> b+", "b+ if z- -> c+"]) == ["b+"]
  expect chains("a+", ["a+ -> b+", "b+ if a- -> c+"]) == ["b+"]
  expect chains("a+", ["a+ -> z+ b+", "b+ if z- -> c+"]) == ["z+", "b+"]
  expect chains("a+", ["a+ if z+ -> z- b+", "b+ if z- -> c+"]).has("b+ c+")
}

test "another rule can make a condition true, if its order lands in time" {
  expect chains("a+", ["a+ -> 10s b+", "b+ if a- -> c+", "a+ -> 10s a-"]).has("b+ c+")
  expect not chains("a+", ["a+ -> 10s b+", "b+ if a- -> c+", "a+ -> 11s a-"]).has("b+ c+")
}

test "a rule that can't run at the same time doesn't make a condition true" {
  expect not chains("a+", ["a+ if 6..22 -> b+", "b+ if a- -> c+", "a+ if 22..6 -> a-"]).has("b+ c+")
}

test "a search stops when its budget is spent" {
  wiring = Wiring(rules.steps_of(shorthand.parse(["a+ -> b+ c+ d+"])))
  var enough = Budget { left: 3 }, too_little = Budget { left: 2 }
  expect starting_with(shorthand.cause("a+"), 6, wiring, edit enough).size == 3
  expect starting_with(shorthand.cause("a+"), 6, wiring, edit too_little) fails TooManyChains {}
}

test "a rule whose conditions the chain rules out doesn't make a condition true" {
  lines: [Str] = ["a+ if z- -> b+", "b+ if a- -> c+", "a+ if z+ -> a-"]
  expect not chains("a+", lines).has("b+ c+")
  expect chains("a+", ["a+ if z- -> z+ b+"] + lines[1..]).has("b+ c+")
}

// ## Branches

test "a branch's conditions count for its own orders, and for no others" {
  expect chains("a+", ["a+ if z+ -> b+", "b+ -> ( z- ? c+ : d+ ) e+"]) == ["b+", "b+ d+", "b+ e+"]
  expect chains("a+", ["a+ -> ( z- ? b+ : ) c+", "b+ c+ if z+ -> d+"]) == ["b+", "c+", "c+ d+"]
  expect chains("a+", ["a+ -> ( a- ? b+ : c+ )"]) == ["c+"]
}

test "a branch's hours are tested after its delay" {
  expect chains("@21", ["@21 -> ( 22..6 ? a+ : ) 3600s ( 22..6 ? b+ : c+ )"]) == ["b+"]
}

test "a condition sees the orders that its run is sure to have given, and those that it may have" {
  expect chains("a+", ["a+ -> z+ ( z+ ? b+ : c+ )"]) == ["z+", "b+"]
  expect chains("a+", ["a+ if z- -> ( T ? z+ : ) ( z+ ? b+ : c+ )"]) == ["z+", "b+", "c+"]
  expect chains("a+", ["a+ if z- -> ( T ? z+ : ?z+ b+ )"]) == ["z+"]
  expect not chains("a+", ["a+ -> z- b+", "b+ if z+ -> ( T ? z+ : ) c+"]).has("b+ c+")
  expect chains("a+", ["a+ -> ( T ? z- : ) z+ b+", "b+ -> z+"]) == ["z-", "z+", "b+"]
  expect chains("a+", ["a+ -> ( T ? z+ : b+ )", "b+ if z- -> c+"]).has("b+ c+")
}

test "after a delay, a device may have changed, unless only the chain can switch it" {
  expect chains("a+", ["a+ -> 300s ?a- b+"]) == ["b+"]
  expect chains("a+", ["a+ -> z+ 300s ?z- b+"]) == ["z+"]
  expect chains("a+", ["a+ -> z+ 300s ?z- b+", "m+ -> z-"]) == ["z+", "b+"]
}

test "a chain doesn't rely on a branch that one of its runs can't take too" {
  expect not chains("a+", ["a+ -> ( T ? a- : b+ )", "b+ if a- -> c+"]).has("b+ c+")
  expect chains("a+", ["a+ -> ( T ? b+ a- : )", "b+ if a- -> c+"]).has("b+ c+")

  both: [Str] = ["a+ if y- z- -> b+", "b+ if y+ z+ -> c+"]
  expect not chains("a+", both + ["a+ -> ( T ? y+ : z+ )"]).has("b+ c+")
  expect chains("a+", both + ["a+ -> ( T ? y+ : ) ( U ? : z+ )"]).has("b+ c+")
}
