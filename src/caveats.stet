// Writes the lines under "What couldn't be checked". The report's scope says which it keeps.
import printf
import unicode
import ./blind_spots {
  are_identified, are_told_apart, carries_no_clash, could_be_one, guesses_no_zone,
  has_no_blind_spot, has_no_other_half, hides_nothing, is_recorded, may_be_nearby,
  misses_no_history, records_every_chase, unlinked_listing,
}
import ./brightness
import ./devices { Service }
import ./home { Home }
import ./problems { Problem }
import ./report { Report }
import ./rules { DeviceId, RuleId }
import ./scope
import ./wording { listed, quoted, some_devices }

pub fn doubt(home: Home, problem: Problem) -> Text {
  contested = Set.of(problem.findings.filter_map(finding => finding.contested()))
  "{subject(home, problem.rule_ids)} conflict over {some_devices(home, contested)} if their times overlap."
}

// Everything else that could be hiding a problem.
pub fn lines(report: Report) -> List<Text> {
  claim if result.is_empty() { has_no_blind_spot(report) }

  tangles =
    report.search.tangles.filter(tangle => report.scope.keeps_rules(tangle.rule_ids, report.home))
  var found = tangles.map(tangle => {
    steps = tangle.max_steps.with_noun("step", "steps")
    names = wording.some_of(tangle.rule_ids.map(id => wording.rule(report.home.rules[id])))
    "The rules are too tangled to follow chains of more than {steps} through {names}."
  })

  for done, rule in report.home.rules {
    invariant if found.is_empty() {
      tangles.is_empty()
        and every earlier in report.home.rules[..done] { hides_nothing(earlier, report.scope) }
    }

    if rule.gaps.is_empty() or not report.scope.keeps_gaps_of(rule) { continue }
    parts = Set.of(rule.gaps.map(gap => wording.gap(gap))).keys()
    found.push("In {wording.rule(rule)}: {listed(parts)}.")
  }

  found += unrecorded_chases(report)
    + carryovers(report)
    + brightness_fights(report)
    + assumed_zone(report)
  found
    + unread_histories(report)
    + unidentified(report)
    + doubtful_pairs(report)
    + other_halves(report)
}

// Many sets of rules may join the same devices, so each line has a device that no earlier one has.
// A device's own chases come before those that it would only flicker with.
fn unrecorded_chases(report: Report) -> List<Text> {
  claim if result.is_empty() { records_every_chase(report) }

  var lines = List<Text>(), named = Set<DeviceId>()
  chases = report.search.chases.sorted_by(problem => not report.scope.is_part_of(problem))
  for done, problem in chases {
    invariant if lines.is_empty() {
      named.is_empty() and every earlier in chases[..done] {
        if scope.is_in(report.scope, earlier) { is_recorded(earlier, report.history) }
      }
    }

    if not report.scope.has_problem(problem) { continue }
    devices = problem.devices()
    unrecorded = devices.keys().filter(id => not report.history.covers(id))
    prove if unrecorded.is_empty() { is_recorded(problem, report.history) }
    if unrecorded.all(id => named.has(id)) { continue }

    named.extend(unrecorded)
    whom = if devices.size == 1 { "itself" } else { "each other" }
    lines.push(
      "A chase couldn't be ruled out, since rules make {some_devices(report.home, devices)} copy {whom}, and no "
        + "history could be found for {some_devices(report.home, Set.of(unrecorded))}."
    )
  }

  lines
}

fn carryovers(report: Report) -> List<Text> {
  claim if result.is_empty() { carries_no_clash(report) }

  report.search.carryovers.filter_map((rule_ids, contested) => {
    if not report.scope.keeps_rules(rule_ids, report.home) { return none }
    "{subject(report.home, rule_ids)} may clash over {some_devices(report.home, contested)} when a delay runs from one "
      + "rule's time window into another's, though the windows don't overlap."
  })
}

fn brightness_fights(report: Report) -> List<Text> {
  brightness.fights(report.home.rules).filter_map((rule_ids, contested) => {
    if not report.scope.keeps_rules(rule_ids, report.home) { return none }
    "{subject(report.home, rule_ids)} may fight over how bright to make {some_devices(report.home, contested)}, but "
      + "brightness isn't followed."
  })
}

fn assumed_zone(report: Report) -> List<Text> {
  claim if result.is_empty() { guesses_no_zone(report.home, report.scope) }

  is_needed = report.home.rules.any(rule => {
    rule.service is :openhab and rule.uses_the_clock() and report.scope.keeps_zone_of(rule)
  })

  if not (report.home.is_openhab_zone_assumed and is_needed) { return [] }
  name = report.home.zone.name() else panic("Home Assistant's zone was found by its name")
  ["openHAB gave no known time zone, so {name} was assumed for its rules, as in Home Assistant."]
}

// A service that's down fails for every device, so each service gets one line, with its first
// reason.
fn unread_histories(report: Report) -> List<Text> {
  claim if result.is_empty() { misses_no_history(report) }

  report.history_failures.group_by(failure => failure.service).filter_map((service, failures) => {
    if not failures.any(failure => report.scope.keeps_history_of(failure.device)) { return none }
    names = some_devices(report.home, Set.of(failures.map(failure => failure.device)))
    reason = printf.replace_control_chars(failures[0].reason)
    "For {names}, {service.title}'s history couldn't be read: {reason}"
  })
}

// A device with no identifier could be any unlinked one that the other service's rules use.
fn unidentified(report: Report) -> List<Text> {
  claim if result.is_empty() { are_identified(report.home, report.scope) }

  used = report.home.devices_in_rules()
  var lines = List<Text>()
  for done, service in Service.all {
    invariant if lines.is_empty() {
      every earlier in Service.all[..done] {
        every id in 0..report.home.devices.size {
          if unlinked_listing(report.home, id, earlier) is some(listing) {
            not listing.identifiers.is_empty()
              or not may_be_nearby(report.home, report.scope, id, earlier)
          }
        }
      }
    }

    unlinked = used.filter(id => report.home.devices[id] is :single(owner, _) and owner == service)
    if unlinked.is_empty() { return [] }
    unmatched = unlinked.filter(id => {
      report.home.devices[id] is :single(_, listing) and listing.identifiers.is_empty()
    })

    if not unmatched.any(id => report.scope.keeps_unidentified(id, service, report.home)) {
      continue
    }

    names = unmatched.map(id => wording.device(report.home, id))
    (have, they) = if names.size == 1 { ("has", "it") } else { ("have", "they") }
    lack = "{wording.some_of(names)} {have} no identifier"
    lines.push("In {service.title}, {lack}, so {they} couldn't be matched.")
  }

  lines
}

// Devices that might be one, which only matters if both services' rules use them.
fn doubtful_pairs(report: Report) -> List<Text> {
  claim if result.is_empty() { are_told_apart(report.home, report.scope) }

  used = report.home.devices_in_rules()
  var lines = List<Text>(), incomparable = List<(DeviceId, DeviceId)>()
  for done, first in used {
    invariant if lines.is_empty()
        and not incomparable.any(pair => report.scope.keeps_pair(pair.0, pair.1)) {
      every one in used[..done] {
        every other in used { not could_be_one(report.home, report.scope, one, other) }
      }
    }

    :single(:home_assistant, ours) = report.home.devices[first] else continue
    for tried, second in used {
      invariant if lines.is_empty()
          and not incomparable.any(pair => report.scope.keeps_pair(pair.0, pair.1)) {
        (every one in used[..done] {
          every other in used { not could_be_one(report.home, report.scope, one, other) }
        })
          and every other in used[..tried] {
            not could_be_one(report.home, report.scope, first, other)
          }
      }

      :single(:openhab, theirs) = report.home.devices[second] else continue
      reason = match ours.compare(theirs) {
        :shared => "the identifier that they share belongs to others too"
        :shared_across_kinds => "only one of them can be switched"
        :alike => "their identifiers are only alike"
        _ if unicode.name_key(ours.name) == unicode.name_key(theirs.name) =>
          "they only share a name"
        :incomparable if not ours.identifiers.is_empty() and not theirs.identifiers.is_empty() => {
          incomparable.push((first, second))
          continue
        }
        :incomparable | :distinct => continue
      }

      if not report.scope.keeps_pair(first, second) { continue }
      pair = "{quoted(ours.name)} in Home Assistant and {quoted(theirs.name)} in openHAB"
      lines.push("{pair} were treated as different devices, since {reason}.")
    }
  }

  if incomparable.any(pair => report.scope.keeps_pair(pair.0, pair.1)) {
    lines.push(lack_of_comparison(report, incomparable))
  }

  lines
}

// There may be very many such pairs, so they share a line.
fn lack_of_comparison(report: Report, pairs: [(DeviceId, DeviceId)]) -> Text {
  ours = Set.of(pairs.map(pair => pair.0)).map(id => wording.device(report.home, id))
  theirs = Set.of(pairs.map(pair => pair.1)).map(id => wording.device(report.home, id))
  "{wording.some_of(ours)} in Home Assistant couldn't be compared with {wording.some_of(theirs)} in "
    + "openHAB, since one side has only an address and the other only a serial number."
}

// The one device may be half of a lamp, whose problems are all in the other service's half.
fn other_halves(report: Report) -> List<Text> {
  claim if result.is_empty() { has_no_other_half(report.home, report.scope) }

  :one_device(focus) = report.scope else return []
  :single(service, asked) = report.home.devices[focus.device] else return []
  halves = (report.home.devices_in_rules() + report.home.devices_in_gaps()).filter(id => {
    report.home.devices[id] is :single(owner, other)
      and owner != service
      and asked.compare(other) is not :distinct
  })

  if halves.is_empty() { return [] }
  theirs = if service is :openhab { Service.home_assistant } else { :openhab }
  [
    "{quoted(asked.name)} isn't linked, and no identifier tells it apart from "
      + "{some_devices(report.home, Set.of(halves))}, which {theirs.title}'s rules use.",
  ]
}

// Names the rules, to begin a sentence.
fn subject(home: Home, rule_ids: [RuleId]) -> Text {
  names = listed(rule_ids.map(id => wording.rule(home.rules[id])))
  "{names[..1].upper_ascii()}{names[1..]}"
}
