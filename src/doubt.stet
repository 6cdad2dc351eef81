// A conflict is in doubt if it only happens when times that couldn't be read overlap. Only the
// history can settle that, and it does so for each device that the conflict is over.
import ./conflicts { Conflict }
import ./history { History, Sighting }
import ./problems { Finding, Problem }
import ./rules { DeviceId, Step }
import ./ways { Test }
import ./week { WeekSecond }

// Each of a conflict's forms is in just one of these. It's `told` if it isn't in doubt, or if the
// history shows a form in doubt over the same device. The rest stay in doubt. They're `covered` if
// their device is told of anyway, and otherwise `doubtful`.
pub data Settled { told: Problem?, covered: Problem?, doubtful: Problem? }

// `sighting` is what the history shows of the whole problem.
pub fn settle(problem: Problem, sighting: Sighting?, recent: History) -> Settled {
  require problem.findings.all(finding => finding is :conflict(_))
  proved require if sighting is some(seen) {
    problem.findings.has(seen.finding) and history.shows(recent, seen)
  }

  claim result.told is not none or result.doubtful is not none
  claim if result.told is some(told) {
    (if sighting is some(seen) { told.findings.has(seen.finding) })
      and every finding in told.findings {
        finding is :conflict(conflict)
          and (guesses_no_times(conflict.steps())
            or (sighting is not none and shows_one_over(recent, conflict.device())))
      }
  }

  shown = if sighting is some(seen) { borne_out(problem, seen, recent) } else { Set() }
  told = problem.findings.filter(each => not stays_in_doubt(each, shown))
  if told.is_empty() {
    return Settled { told: none, covered: none, doubtful: problem }
  }

  named = Set.of(told.map(each => conflict_in(each).device()))
  left = problem.findings.filter(each => stays_in_doubt(each, shown))
  Settled {
    told: problem.with_just(told),
    covered: if_any(problem, left.filter(each => named.has(conflict_in(each).device()))),
    doubtful: if_any(problem, left.filter(each => not named.has(conflict_in(each).device()))),
  }
}

fn stays_in_doubt(finding: Finding, shown: Set<DeviceId>) -> Bool {
  finding is :conflict(conflict) and is_in_doubt(conflict) and not shown.has(conflict.device())
}

fn conflict_in(finding: Finding) -> read Conflict {
  :conflict(conflict) = finding else panic("a problem's findings are all of one kind")
  conflict
}

fn if_any(problem: Problem, take forms: List<Frozen<Finding>>) -> Problem? {
  if forms.is_empty() { none } else { problem.with_just(forms) }
}

// The devices over which the history shows a form that's in doubt. `seen` is one sighting.
fn borne_out(problem: Problem, seen: Sighting, recent: History) -> Set<DeviceId> {
  proved require history.shows(recent, seen)
  claim every device in result { shows_one_over(recent, device) }
  claim seen.finding is :conflict(conflict)
    and (guesses_no_times(conflict.steps()) or result.has(conflict.device()))

  var shown = Set<DeviceId>()
  sighted = conflict_in(seen.finding)
  if is_in_doubt(sighted) { shown.add(sighted.device()) }

  in_doubt = problem.findings.filter(each => is_in_doubt(conflict_in(each)))
  for device, forms in in_doubt.group_by(each => conflict_in(each).device()) {
    if shown.has(device) { continue }
    other = recent.sighting(problem.with_just(forms)) else continue
    shown.add(conflict_in(other.finding).device())
  }

  shown
}

// One of its steps has a time limit that couldn't be read, and another has any at all.
fn is_in_doubt(conflict: Conflict) -> Bool {
  claim result == not guesses_no_times(conflict.steps())

  steps = conflict.steps()
  steps.any(
    one => one.has_unread_times() and steps.any(other => {
      if other.rule_id != one.rule_id {
        other.has_time_limit()
      } else {
        adds_a_limit(one, other) and adds_a_limit(other, one)
      }
    })
  )
}

// Whether a step's way has a time limit that another of its rule's doesn't.
fn adds_a_limit(step: Step, other: Step) -> Bool {
  claim result == not limits_no_more(step, other)

  step.way().tests.any(test => test.is_time_limit() and not other.way().tests.has(test))
}

// ## The terms of the claims

pub spec fn shows_one_over(recent: History, device: DeviceId) -> Bool {
  opaque

  any seen: Sighting {
    history.shows(recent, seen) and seen.finding.contested() == device
  }
}

// If one step's times couldn't be read, the other rules' steps may come at any time. Nor do two
// branches of its own rule have different time limits.
pub spec fn guesses_no_times(steps: [Step]) -> Bool {
  opaque

  every one in steps {
    every other in steps {
      if one.rule.has_unread_times or any test in one.way().tests { test.has_unread_times } {
        if other.rule_id != one.rule_id {
          is_unlimited(other)
        } else {
          limits_no_more(one, other) or limits_no_more(other, one)
        }
      }
    }
  }
}

spec fn is_unlimited(step: Step) -> Bool {
  not step.rule.has_unread_times
    and step.trigger.cause is :change(_)
    and every second: WeekSecond { step.rule.window.has(second) }
    and every test in step.way().tests { not has_a_time(test) }
}

spec fn limits_no_more(step: Step, other: Step) -> Bool {
  every test in step.way().tests {
    if has_a_time(test) { other.way().tests.has(test) }
  }
}

spec fn has_a_time(test: Test) -> Bool { test.has_unread_times or test.question is :hours(_) }
