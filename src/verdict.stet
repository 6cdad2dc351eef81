// Decides which of the problems that the search found are reported, once the history is known.
import ./doubt { guesses_no_times, shows_one_over }
import ./history { History, Sighting }
import ./problems { Finding, Problem, Search }
import ./rules { DeviceId, RuleId }

// A problem that's fit to report. A conflict may have other forms over the same devices that stay
// in doubt, and those are `covered`.
pub type Entry {
  pub readonly problem: Problem,
  pub readonly sighting: Sighting?,
  pub readonly covered: Problem? = none,
}
  claim if @sighting is none {
    every finding in @problem.findings { needs_no_history(finding) }
  }

// Devices that copy each other are never a possible loop.
spec fn needs_no_history(finding: Finding) -> Bool {
  match finding {
    :cycle(_) => true
    :chase(_) => false
    :conflict(conflict) => guesses_no_times(conflict.steps())
  }
}

// If the entry counts as observed, the history shows one of its own findings. And for each conflict
// that's in doubt, it shows one over the same device.
pub spec fn rests_on(entry: Entry, recent: History) -> Bool {
  if entry.sighting is some(seen) {
    entry.problem.findings.has(seen.finding)
      and history.shows(recent, seen)
      and every finding in entry.problem.findings {
        match finding {
          :cycle(_) => true
          :chase(_) => seen.finding is :chase(_)
          :conflict(conflict) =>
            guesses_no_times(conflict.steps()) or shows_one_over(recent, conflict.device())
        }
      }
  }
}

// The form of the problem that the report tells.
pub fn Entry.finding(self) -> read Finding {
  claim if @sighting is some(seen) { result == seen.finding } else { needs_no_history(result) }

  if @sighting is some(seen) { seen.finding } else { @problem.findings[0] }
}

// `doubtful` has the conflicts that stay in doubt, over devices that their rules aren't reported
// for.
pub data Verdict { reported: List<Entry>, doubtful: List<Problem> }

pub fn Verdict.new(search: Search, history: History) -> Verdict {
  claim every entry in result.reported { rests_on(entry, history) }
  claim if result.reported.is_empty() and result.doubtful.is_empty() { search.problems.is_empty() }

  plain = distinct_loops(search.problems.filter(problem => problem.is_loop()), history)
  loops = plain + observed_chases(search.chases, plain, history)
  var reported = loops, doubtful = List<Problem>()
  for problem in search.problems {
    if problem.is_loop() or loops.any(entry => problem.is_within(entry.problem.rule_ids)) {
      continue
    }

    sighting = history.sighting(problem)
    settled = doubt.settle(problem, sighting, history)
    if settled.doubtful is some(forms) { doubtful.push(forms) }
    if settled.told is some(forms) {
      reported.push(Entry { problem: forms, sighting, covered: settled.covered })
    }
  }

  Verdict { reported, doubtful }
}

// A plain loop is reported whether or not the history shows it.
fn loop_entry(problem: Problem, recent: History) -> Entry {
  require not problem.findings.is_empty() and problem.findings.all(each => each is :cycle(_))
  claim rests_on(result, recent) and not result.problem.findings.is_empty()

  Entry { problem, sighting: recent.sighting(problem) }
}

// A chase is only reported if it does.
fn chase_entry(problem: Problem, recent: History) -> Entry? {
  require problem.findings.all(finding => finding is :chase(_))
  claim if result is some(entry) { rests_on(entry, recent) }

  Entry { problem, sighting: try recent.sighting(problem) }
}

// If several rules could switch a loop's device back, the search found the loop once for each. One
// is enough, and best of all is one that the history shows.
fn distinct_loops(found: [Problem], history: History) -> List<Entry> {
  claim every entry in result { rests_on(entry, history) }
  claim result.is_empty() == found.is_empty()

  entries = found.map(problem => loop_entry(problem, history))
  var distinct = List<Entry>(), told = Set<Circuit>()
  for at, entry in entries.sorted_by(each => each.sighting is none) {
    invariant if distinct.is_empty() { at == 0 and told.is_empty() }

    circuits = entry.problem.findings.map(finding => circuit(finding))
    if circuits.all(each => told.has(each)) { continue }
    told.extend(circuits)
    distinct.push(entry)
  }

  distinct
}

// Devices that copy each other are one loop, however many rules do the copying. If some of those
// rules were seen to loop by themselves, that explains the history already.
fn observed_chases(found: [Problem], plain: [Entry], history: History) -> List<Entry> {
  claim every entry in result { rests_on(entry, history) }

  var observed = List<Entry>(), told = Set<DeviceId>()
  for problem in found {
    devices = problem.devices()
    is_explained =
      plain.any(entry => entry.sighting is not none and entry.problem.is_within(problem.rule_ids))
    if is_explained or told.has_all(devices) { continue }

    observed.push(chase_entry(problem, history) else continue)
    told.add_all(devices)
  }

  observed
}

// The rules and changes of a loop's own chain, whichever step it's followed from.
type Circuit = List<(RuleId, DeviceId, Bool)>

fn circuit(finding: Finding) -> Circuit {
  finding.links().map(step => (step.rule_id, step.effect.device, step.effect.state is :on)).sorted()
}
