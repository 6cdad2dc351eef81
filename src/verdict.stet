// Decides which of the problems that the search found are reported, once the history is known.
import ./history { History, Sighting }
import ./problems { Finding, Problem, Search }
import ./rules { DeviceId, RuleId, Step }
import ./ways { Test }
import ./week { WeekSecond }

// A problem that's fit to report.
pub type Entry { pub readonly problem: Problem, pub readonly sighting: Sighting? }
  claim if @sighting is none {
    every finding in @problem.findings { needs_no_history(finding) }
  }

// Devices that copy each other are never a possible loop.
spec fn needs_no_history(finding: Finding) -> Bool {
  match finding {
    :cycle(_) => true
    :chase(_) => false
    :conflict(conflict) => guesses_no_times(conflict.steps())
  }
}

// If the entry counts as observed, the history shows one of its own findings. And for each that's
// in doubt, it shows one over the same device.
pub spec fn rests_on(entry: Entry, recent: History) -> Bool {
  if entry.sighting is some(seen) {
    entry.problem.findings.has(seen.finding)
      and history.shows(recent, seen)
      and every finding in entry.problem.findings {
        needs_no_history(finding) or shows_one_over(recent, finding.contested())
      }
  }
}

spec fn shows_one_over(recent: History, device: DeviceId?) -> Bool {
  opaque

  any seen: Sighting {
    history.shows(recent, seen) and seen.finding.contested() == device
  }
}

// If one step's times couldn't be read, the other rules' steps may come at any time. Nor do two
// branches of its own rule have different time limits.
spec fn guesses_no_times(steps: [Step]) -> Bool {
  opaque

  every one in steps {
    every other in steps {
      if one.rule.has_unread_times or any test in one.way().tests { test.has_unread_times } {
        if other.rule_id != one.rule_id {
          is_unlimited(other)
        } else {
          limits_no_more(one, other) or limits_no_more(other, one)
        }
      }
    }
  }
}

spec fn is_unlimited(step: Step) -> Bool {
  not step.rule.has_unread_times
    and step.trigger.cause is :change(_)
    and every second: WeekSecond { step.rule.window.has(second) }
    and every test in step.way().tests { not has_a_time(test) }
}

spec fn limits_no_more(step: Step, other: Step) -> Bool {
  every test in step.way().tests {
    if has_a_time(test) { other.way().tests.has(test) }
  }
}

spec fn has_a_time(test: Test) -> Bool { test.has_unread_times or test.question is :hours(_) }

// Doubt is judged for each device that a conflict is over, and the entry leaves out the findings
// that stay in doubt. Returns none if they all do, or for a chase that wasn't seen.
fn entry_for(problem: Problem, history: History) -> Entry? {
  claim if result is some(entry) {
    rests_on(entry, history) and not entry.problem.findings.is_empty()
  }

  sighting = history.sighting(problem)
  shown = if sighting is some(seen) { borne_out(problem, seen, history) } else { Set() }
  findings = problem.findings.filter(each => not is_doubtful(each) or shown.has(each.contested()))
  if findings.is_empty() { return none }
  Entry { problem: problem.with_just(findings), sighting }
}

// The devices over which the history shows a finding that's in doubt. `seen` is one sighting.
fn borne_out(problem: Problem, seen: Sighting, recent: History) -> Set<DeviceId?> {
  proved require history.shows(recent, seen)
  claim every device in result { shows_one_over(recent, device) }
  claim needs_no_history(seen.finding) or result.has(seen.finding.contested())

  var shown = Set<DeviceId?>()
  if is_doubtful(seen.finding) { shown.add(seen.finding.contested()) }
  for device, forms in problem.findings
      .filter(each => is_doubtful(each))
      .group_by(each => each.contested()) {
    if shown.has(device) { continue }
    other = recent.sighting(problem.with_just(forms)) else continue
    shown.add(other.finding.contested())
  }

  shown
}

// The form of the problem that the report tells.
pub fn Entry.finding(self) -> read Finding {
  claim if @sighting is some(seen) { result == seen.finding } else { needs_no_history(result) }

  if @sighting is some(seen) { seen.finding } else { @problem.findings[0] }
}

// `doubtful` has the conflicts that only happen if times that couldn't be read overlap. So does
// `covered`, but the same rules are reported for those devices anyway, in another form.
pub data Verdict { reported: List<Entry>, doubtful: List<Problem>, covered: List<Problem> }

pub fn Verdict.new(search: Search, history: History) -> Verdict {
  claim every entry in result.reported { rests_on(entry, history) }
  claim if result.reported.is_empty() and result.doubtful.is_empty() { search.problems.is_empty() }

  plain = distinct_loops(search.problems.filter(problem => problem.is_loop()), history)
  loops = plain + observed_chases(search.chases, plain, history)
  var reported = loops, doubtful = List<Problem>(), covered = List<Problem>()
  for problem in search.problems {
    if problem.is_loop() or loops.any(entry => problem.is_within(entry.problem.rule_ids)) {
      continue
    }

    entry = entry_for(problem, history) else {
      doubtful.push(problem)
      continue
    }

    told = entry.problem.findings
    named = Set.of(told.map(each => each.contested()))
    shown = Set.of(told.filter(each => is_doubtful(each)).map(each => each.contested()))
    left = problem.findings.filter(each => is_doubtful(each) and not shown.has(each.contested()))
    for is_covered, forms in left.group_by(each => named.has(each.contested())) {
      edit rest = if is_covered { covered } else { doubtful }
      rest.push(problem.with_just(forms))
    }

    reported.push(entry)
  }

  Verdict { reported, doubtful, covered }
}

// If several rules could switch a loop's device back, the search found the loop once for each. One
// is enough, and best of all is one that the history shows.
fn distinct_loops(found: [Problem], history: History) -> List<Entry> {
  claim every entry in result { rests_on(entry, history) }
  claim result.is_empty() == found.is_empty()

  entries =
    found.map(problem => entry_for(problem, history) else panic("a plain loop is never doubted"))
  var distinct = List<Entry>(), told = Set<Circuit>()
  for at, entry in entries.sorted_by(each => each.sighting is none) {
    invariant if distinct.is_empty() { at == 0 and told.is_empty() }

    circuits = entry.problem.findings.map(finding => circuit(finding))
    if circuits.all(each => told.has(each)) { continue }
    told.extend(circuits)
    distinct.push(entry)
  }

  distinct
}

// Devices that copy each other are one loop, however many rules do the copying. If some of those
// rules were seen to loop by themselves, that explains the history already.
fn observed_chases(found: [Problem], plain: [Entry], history: History) -> List<Entry> {
  claim every entry in result { rests_on(entry, history) }

  var observed = List<Entry>(), told = Set<DeviceId>()
  for problem in found {
    devices = problem.devices()
    is_explained =
      plain.any(entry => entry.sighting is not none and entry.problem.is_within(problem.rule_ids))
    if is_explained or told.has_all(devices) { continue }

    observed.push(entry_for(problem, history) else continue)
    told.add_all(devices)
  }

  observed
}

// The rules and changes of a loop's own chain, whichever step it's followed from.
type Circuit = List<(RuleId, DeviceId, Bool)>

fn circuit(finding: Finding) -> Circuit {
  finding.links().map(step => (step.rule_id, step.effect.device, step.effect.state is :on)).sorted()
}

// It's a chase, or one of a conflict's steps has a time limit that couldn't be read, and another
// has any at all.
fn is_doubtful(finding: Finding) -> Bool {
  claim result == not needs_no_history(finding)

  :conflict(conflict) = finding else return finding is :chase(_)
  steps = conflict.steps()
  steps.any(
    one => one.has_unread_times() and steps.any(other => {
      if other.rule_id != one.rule_id {
        other.has_time_limit()
      } else {
        adds_a_limit(one, other) and adds_a_limit(other, one)
      }
    })
  )
}

// Whether a step's way has a time limit that another of its rule's doesn't.
fn adds_a_limit(step: Step, other: Step) -> Bool {
  claim result == not limits_no_more(step, other)

  step.way().tests.any(test => test.is_time_limit() and not other.way().tests.has(test))
}
