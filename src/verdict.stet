// Decides which of the problems that the search found are reported, once the history is known.
import ./history { History, Sighting }
import ./problems { Finding, Problem }

pub data Entry { problem: Problem, sighting: Sighting? }

// The form of the problem that the report tells.
pub fn Entry.finding(self) -> read Finding {
  if @sighting is some(seen) { seen.finding } else { @problem.findings[0] }
}

// `doubtful` has the conflicts that only happen if times that couldn't be read overlap.
pub data Verdict { reported: List<Entry>, doubtful: List<Problem> }

pub fn Verdict.new(found: [Problem], history: History) -> Verdict {
  claim every entry in result.reported {
    if entry.sighting is none {
      every finding in entry.problem.findings { not is_doubtful(finding) }
    }
  }

  var reported = List<Entry>(), doubtful = List<Problem>()
  for problem in found {
    sighting = history.sighting(problem)
    findings = problem.findings.filter(finding => sighting is not none or not is_doubtful(finding))
    if findings.is_empty() {
      doubtful.push(problem)
    } else {
      reported.push(Entry { problem: Problem { rule_ids: problem.rule_ids, findings }, sighting })
    }
  }

  Verdict { reported, doubtful }
}

// One of a conflict's rules has a time limit that couldn't be read, and another has any at all.
fn is_doubtful(finding: Finding) -> Bool {
  :conflict(conflict) = finding else return false
  steps = conflict.steps()
  steps.any(one => {
    one.rule.has_unread_times
      and steps.any(other => other.rule_id != one.rule_id and other.has_time_limit())
  })
}
