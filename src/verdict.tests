import zone { Zone }
import ./shorthand

fn verdict_on(lines: [Str]) -> Verdict {
  Verdict(problems.search(shorthand.parse(lines)).problems, History(Zone.new_utc()))
}

// Returns how many problems are reported, and how many are left in doubt.
fn counts(lines: [Str]) -> (Int, Int) {
  verdict = verdict_on(lines)
  (verdict.reported.size, verdict.doubtful.size)
}

test "a time that can't be read leaves a conflict in doubt, if another rule has a time limit" {
  expect counts(["m+ if sun -> a+", "m+ if 9..17 -> a-"]) == (0, 1)
  expect counts(["m+ if sun -> a+", "m+ if sun -> a-"]) == (0, 1)
  expect counts(["m+ if sun -> b+", "b+ -> a+", "m+ if 9..17 -> a-"]) == (0, 1)
  expect counts(["@12 -> a+", "a+ if sun -> a-"]) == (0, 1)
}

test "a conflict is reported if only one of its rules has time limits" {
  expect counts(["m+ if sun 9..17 -> a+", "m+ -> a-"]) == (1, 0)
  expect counts(["m+ if sun -> a+", "m+ if 9..9 -> a-"]) == (1, 0)
}

test "a loop isn't left in doubt" {
  expect counts(["a+ if sun -> a-", "a- if 9..17 -> a+"]) == (1, 0)
}

test "a conflict is told in a form that isn't in doubt" {
  [entry] = verdict_on(["@12 m+ -> a+", "a+ if sun -> a-"]).reported else panic("one conflict")
  expect entry.finding().cause() == shorthand.cause("m+")
}
