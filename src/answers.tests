import ./shorthand

fn unread(asker: Asker?) -> Fact { Fact { test: Test { question: :unread("x", true) }, asker } }

fn asker(rule_id: RuleId, cause: Str) -> Asker {
  Asker { rule_id, trigger: Trigger { cause: shorthand.cause(cause) } }
}

test "a condition that can't be read has one answer for a run, and may have another for the next" {
  (ours, other) = (asker(0, "a+"), each<Asker?>(asker(0, "a-"), asker(1, "a+"), none))
  given = Answers(sun.any_sky()).with_facts([unread(ours)]) else panic("one fact can hold")
  expect given.ensures(unread(ours)) and given.denies(unread(ours).opposite())
  expect given.with_facts([unread(ours).opposite()]) is none

  expect not given.ensures(unread(other)) and not given.denies(unread(other).opposite())
  expect given.with_facts([unread(other).opposite()]) is not none
}
