// Writes a problem's paragraph: its steps, what the history shows, and the rule to disable.
import ./advice { Adviser }
import ./history { Sighting }
import ./problems { Finding, Problem }
import ./report { Report }
import ./rules { DeviceId, Rule }
import ./verdict { Entry, rests_on }
import ./wording { listed, quoted }

pub fn paragraph(report: Report, number: Int, entry: Entry, adviser: Adviser) -> Text {
  proved require rests_on(entry, report.history)
  claim result.starts_with("{number}. Observed") == (entry.sighting is not none)
  claim if result.starts_with("{number}. Observed") {
    entry.sighting is some(seen)
      and seen.finding == entry.finding()
      and history.shows(report.history, seen)
  }

  claim any step in entry.finding().steps() {
    advice.is_link(step, entry.finding()) and result.contains(disabling(step.rule))
  }

  claim every step in entry.finding().steps() { result.contains(wording.step(report.home, step)) }

  (problem, sighting, finding) = (entry.problem, entry.sighting, entry.finding())
  status = if sighting is none { "Possible" } else { "Observed" }
  kind = if problem.is_loop() { "loop" } else { "conflict" }
  place = if report.home.services_of(problem.rule_ids) is [only] {
    "within {only.title}"
  } else {
    "across both services"
  }

  var lines = finding.steps().map(step => wording.step(report.home, step))
  lines.push(consequence(report, finding))
  lines += finding.devices().filter_map(id => link_sentence(report, id))

  others = problem.devices().difference(Set.of(finding.devices()))
  if not others.is_empty() {
    lines.push("The same rules do this with {wording.some_devices(report.home, others)} too.")
  }

  if report.scope is :one_device(focus) and not report.scope.is_part_of(problem) {
    name = wording.device(report.home, focus.device)
    lines.push("{name} isn't part of this loop, but may flicker with it.")
  }

  lines.push(
    if sighting is some(seen) { evidence(report, seen) } else { lack_of_evidence(report, finding) }
  )
  lines.push(suggestion(problem, finding, adviser))
  prove every step in finding.steps() { lines.has(wording.step(report.home, step)) }
  prove any step in finding.steps() {
    advice.is_link(step, finding) and lines[lines.size - 1].starts_with(disabling(step.rule))
  }

  text = wording.paragraph("{number}. {status} {kind} {place}", lines)
  prove text.contains(lines[lines.size - 1])
  text
}

fn consequence(report: Report, finding: Finding) -> Text {
  if finding is :chase(_) {
    return `So after a quick flick, the "on" and the "off" chase each other round.`
  }

  :conflict(conflict) = finding else return "That starts the same chain again."
  device = wording.device(report.home, conflict.device())
  if conflict.is_race() {
    "So {device} is told to turn on and off at the same moment."
  } else {
    "So the first rule's order to {device} is undone at once."
  }
}

fn link_sentence(report: Report, id: DeviceId) -> Text? {
  :linked(ours, theirs) = report.home.devices[id] else return none
  shared = ours.identifiers.first_where(identifier => theirs.identifiers.has(identifier))
    else panic("devices are only linked by an identifier")
  reason = match shared {
    :address(digits) => "the address {digits}"
    :serial(_, number) => "the serial number {quoted(number)}"
  }

  "{quoted(ours.name)} is {quoted(theirs.name)} in openHAB, since both have {reason}."
}

fn evidence(report: Report, seen: Sighting) -> Text {
  causes = seen.finding.events()
  events = List
    .filled_by(causes.size, at => (seen.times[at], causes[at]))
    .sorted_by(((moment, _)) => moment)
    .map(
      ((
        moment,
        cause,
      )) => "{report.home.zone.format("%H:%M:%S", moment)} {wording.cause(report.home, cause)}"
    )
  day = report.home.zone.format(
    "%Y-%m-%d (%Z)",
    seen.times.min() else panic("a sighting has a cause"),
  )
  "The history shows every step, starting on {day}:\n    {events.join("\n    ")}"
}

fn lack_of_evidence(report: Report, finding: Finding) -> Text {
  unrecorded = finding.devices().filter(id => not report.history.covers(id))
  if unrecorded.is_empty() {
    return "The history of the last {wording.duration(report.history_length)} doesn't show every step in order."
  }

  names = listed(unrecorded.map(id => wording.device(report.home, id)))
  "No history could be found for {names}, so there's no telling whether this has happened."
}

fn suggestion(problem: Problem, told: Finding, adviser: Adviser) -> Text {
  claim any step in told.steps() {
    advice.is_link(step, told) and result.starts_with(disabling(step.rule))
  }

  step = adviser.weakest_link(problem, told)
  sentence = disabling(step.rule)
  others = adviser.problem_count(step.rule_id) - 1
  if others == 0 { return sentence }
  "{sentence} It's also part of {others.with_noun("other problem", "other problems")}."
}

fn disabling(rule: Rule) -> Text {
  "Suggestion: disable {wording.rule(rule)} ({quoted(rule.key)})."
}
