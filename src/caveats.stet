// Writes the lines under "What couldn't be checked". The report's scope says which it keeps.
import printf
import ./blind_spots {
  are_left_out, carries_no_clash, guesses_no_zone, has_no_blind_spot, hides_nothing, is_recorded,
  misses_no_history, records_every_chase,
}
import ./brightness
import ./home { Home }
import ./problems { Problem }
import ./report { Report }
import ./rules { DeviceId, RuleId }
import ./scope
import ./unlinked
import ./wording { listed, some_devices }

pub fn doubt(home: Home, problem: Problem) -> Text {
  who = subject(home, problem.rule_ids)
  contested = Set.of(problem.findings.filter_map(finding => finding.contested()))
  "{who} conflict over {some_devices(home, contested)} if their times overlap."
}

// Everything else that could be hiding a problem.
pub fn lines(report: Report) -> List<Text> {
  claim if result.is_empty() { has_no_blind_spot(report) }

  tangles(report)
    + unread_parts(report)
    + unrecorded_chases(report)
    + carryovers(report)
    + brightness_fights(report)
    + assumed_zone(report)
    + unread_histories(report)
    + unlinked.lines(report.home, report.scope)
}

fn tangles(report: Report) -> List<Text> {
  claim if result.is_empty() {
    every tangle in report.search.tangles { are_left_out(tangle.rule_ids, report) }
  }

  report.search.tangles.filter_map(tangle => {
    if not report.scope.keeps_rules(tangle.rule_ids, report.home) { return none }
    steps = tangle.max_steps.with_noun("step", "steps")
    names = wording.some_of(tangle.rule_ids.map(id => wording.rule(report.home.rules[id])))
    "The rules are too tangled to follow chains of more than {steps} through {names}."
  })
}

fn unread_parts(report: Report) -> List<Text> {
  claim if result.is_empty() {
    every rule in report.home.rules { hides_nothing(rule, report.scope) }
  }

  report.home.rules.filter_map(rule => {
    if rule.gaps.is_empty() or not report.scope.keeps_gaps_of(rule) { return none }
    parts = Set.of(rule.gaps.map(gap => wording.gap(gap))).keys()
    "In {wording.rule(rule)}: {listed(parts)}."
  })
}

// Many sets of rules may join the same devices, so each line has a device that no earlier one has.
// A device's own chases come before those that it would only flicker with.
fn unrecorded_chases(report: Report) -> List<Text> {
  claim if result.is_empty() { records_every_chase(report) }

  var found = List<Text>(), named = Set<DeviceId>()
  chases = report.search.chases.sorted_by(problem => not report.scope.is_part_of(problem))
  for done, problem in chases {
    invariant if found.is_empty() {
      named.is_empty() and every earlier in chases[..done] {
        if scope.is_in(report.scope, earlier) { is_recorded(earlier, report.history) }
      }
    }

    if not report.scope.has_problem(problem) { continue }
    devices = problem.devices()
    unrecorded = devices.keys().filter(id => not report.history.covers(id))
    prove if unrecorded.is_empty() { is_recorded(problem, report.history) }
    if unrecorded.all(id => named.has(id)) { continue }

    named.extend(unrecorded)
    whom = if devices.size == 1 { "itself" } else { "each other" }
    names = some_devices(report.home, devices)
    found.push(
      "A chase couldn't be ruled out, since rules make {names} copy {whom}, and no history could "
        + "be found for {some_devices(report.home, Set.of(unrecorded))}."
    )
  }

  found
}

fn carryovers(report: Report) -> List<Text> {
  claim if result.is_empty() { carries_no_clash(report) }

  report.search.carryovers.filter_map((rule_ids, contested) => {
    if not report.scope.keeps_rules(rule_ids, report.home) { return none }
    (who, names) = (subject(report.home, rule_ids), some_devices(report.home, contested))
    "{who} may clash over {names} when a delay runs from one rule's time window into another's, "
      + "though the windows don't overlap."
  })
}

fn brightness_fights(report: Report) -> List<Text> {
  brightness.fights(report.home.rules).filter_map((rule_ids, contested) => {
    if not report.scope.keeps_rules(rule_ids, report.home) { return none }
    (who, names) = (subject(report.home, rule_ids), some_devices(report.home, contested))
    "{who} may fight over how bright to make {names}, but brightness isn't followed."
  })
}

fn assumed_zone(report: Report) -> List<Text> {
  claim if result.is_empty() { guesses_no_zone(report.home, report.scope) }

  is_needed = report.home.rules.any(rule => {
    rule.service is :openhab and rule.uses_the_clock() and report.scope.keeps_zone_of(rule)
  })

  if not (report.home.is_openhab_zone_assumed and is_needed) { return [] }
  name = report.home.zone.name() else panic("Home Assistant's zone was found by its name")
  ["openHAB gave no known time zone, so {name} was assumed for its rules, as in Home Assistant."]
}

// A service that's down fails for every device, so each service gets one line, with its first
// reason.
fn unread_histories(report: Report) -> List<Text> {
  claim if result.is_empty() { misses_no_history(report) }

  report.history_failures.group_by(failure => failure.service).filter_map((service, failures) => {
    if not failures.any(failure => report.scope.keeps_history_of(failure.device)) { return none }
    names = some_devices(report.home, Set.of(failures.map(failure => failure.device)))
    reason = printf.replace_control_chars(failures[0].reason)
    "For {names}, {service.title}'s history couldn't be read: {reason}"
  })
}

// Names the rules, to begin a sentence.
fn subject(home: Home, rule_ids: [RuleId]) -> Text {
  names = listed(rule_ids.map(id => wording.rule(home.rules[id])))
  "{names[..1].upper_ascii()}{names[1..]}"
}
