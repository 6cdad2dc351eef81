// Decides which of the problems that the search found are reported, once the history is known.
import ./history { History, Sighting }
import ./problems { Finding, Problem }
import ./rules { DeviceId, RuleId }

pub data Entry { problem: Problem, sighting: Sighting? }

// The form of the problem that the report tells.
pub fn Entry.finding(self) -> read Finding {
  if @sighting is some(seen) { seen.finding } else { @problem.findings[0] }
}

// `doubtful` has the conflicts that only happen if times that couldn't be read overlap.
pub data Verdict { reported: List<Entry>, doubtful: List<Problem> }

pub fn Verdict.new(found: [Problem], history: History) -> Verdict {
  claim every entry in result.reported {
    if entry.sighting is none {
      every finding in entry.problem.findings { not is_doubtful(finding) }
    }
  }

  loops = distinct_loops(found.filter(problem => problem.is_loop()), history)
  var reported = loops, doubtful = List<Problem>()
  for problem in found {
    if problem.is_loop() or loops.any(entry => problem.is_within(entry.problem.rule_ids)) {
      continue
    }

    sighting = history.sighting(problem)
    findings = problem.findings.filter(finding => sighting is not none or not is_doubtful(finding))
    if findings.is_empty() {
      doubtful.push(problem)
    } else {
      reported.push(Entry { problem: Problem { rule_ids: problem.rule_ids, findings }, sighting })
    }
  }

  Verdict { reported, doubtful }
}

// If several rules could switch a loop's device back, the search found the loop once for each. One
// is enough, and best of all is one that the history shows.
fn distinct_loops(found: [Problem], history: History) -> List<Entry> {
  entries = found.map(problem => Entry { problem, sighting: history.sighting(problem) })
  var distinct = List<Entry>(), told = Set<Circuit>()
  for entry in entries.sorted_by(each => each.sighting is none) {
    circuits = entry.problem.findings.map(finding => circuit(finding))
    if circuits.all(each => told.has(each)) { continue }
    told.extend(circuits)
    distinct.push(entry)
  }

  distinct
}

// The rules and changes of a loop's own chain, whichever step it's followed from.
type Circuit = List<(RuleId, DeviceId, Bool)>

fn circuit(finding: Finding) -> Circuit {
  finding.links().map(step => (step.rule_id, step.effect.device, step.effect.state is :on)).sorted()
}

// One of a conflict's rules has a time limit that couldn't be read, and another has any at all.
fn is_doubtful(finding: Finding) -> Bool {
  :conflict(conflict) = finding else return false
  steps = conflict.steps()
  steps.any(one => {
    one.rule.has_unread_times
      and steps.any(other => other.rule_id != one.rule_id and other.has_time_limit())
  })
}
