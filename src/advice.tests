import ./shorthand

fn suggestions(lines: [Str]) -> List<Text> {
  found = problems.search(shorthand.parse(lines)).problems
  found.map(problem => Adviser(found).weakest_link(problem, problem.findings[0]).rule.name)
}

test "the rule that's in the most problems goes first" {
  expect suggestions(["m+ -> a- x+ y+", "m+ -> a+", "m+ -> x-"])
    == ["m+ -> a- x+ y+", "m+ -> a- x+ y+"]
}

test "next is the rule that does least, and then the one that undoes the other" {
  expect suggestions(["m+ -> a+", "a+ -> a- x+"]) == ["m+ -> a+"]
  expect suggestions(["a+ -> a-", "m+ -> a+"]) == ["a+ -> a-"]
}

test "a rule that only switches a device back isn't suggested, as another might do that too" {
  expect suggestions(["a+ -> a+ x+", "a+ -> a-", "a+ -> a-"]).all(name => name == "a+ -> a+ x+")
}

type Switch = a | b | c
type Sign = Int where 0 <= it <= 2
type Word = (Switch, Sign)
type Lines = List<(Word, Word, Word)> where it.size <= 5

fn word(parts: Word) -> Text { "{parts.0}{["+", "-", "~"][parts.1]}" }

test "every form of a problem needs the suggested rule" (lines: Lines) {
  texts = lines.map(((cause, first, second)) => "{word(cause)} -> {word(first)} {word(second)}")
  found = problems.search(shorthand.parse(texts.map(text => text[..])), work: 5000).problems
  adviser = Adviser(found)
  for problem in found {
    suggested = adviser.weakest_link(problem, problem.findings[0]).rule.key
    expect problem.findings.all(finding => finding.steps().any(step => step.rule.key == suggested))
  }
}
