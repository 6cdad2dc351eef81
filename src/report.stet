// Writes the report that the support team reads.
import printf
import unicode
import ./advice { Adviser }
import ./blind_spots {
  are_identified, are_left_out, are_told_apart, carries_no_clash, could_be_one, guesses_no_zone,
  has_no_blind_spot, has_no_other_half, hides_nothing, is_recorded, may_be_nearby,
  misses_no_history, records_every_chase, unlinked_listing,
}
import ./brightness
import ./devices { Service }
import ./history { History }
import ./explanations
import ./home { Home }
import ./problems { Problem, Search }
import ./rules { DeviceId, RuleId }
import ./scope { Scope }
import ./verdict { Verdict, rests_on }
import ./wording { listed, quoted }

pub data HistoryFailure { service: Service, device: DeviceId, reason: Text }

pub data Report {
  home: Home,
  search: Search,
  history: History,
  history_length: Duration,
  history_failures: List<HistoryFailure> = [],
  scope: Scope = :whole_home,
}

pub fn Report.verdict(self) -> Verdict { Verdict(@search, @history) }

pub fn Report.text(self, verdict: Verdict) -> Text {
  proved require every entry in verdict.reported { rests_on(entry, @history) }
  proved require if verdict.reported.is_empty() and verdict.doubtful.is_empty() {
    @search.problems.is_empty()
  }

  claim if result.starts_with("{@inventory()}\n{all_clear(@for_whom())}") {
    (if @scope is :whole_home { @search.problems.is_empty() })
      and (every entry in verdict.reported { not scope.is_in(@scope, entry.problem) })
      and (every problem in verdict.doubtful { are_left_out(problem.rule_ids, self) })
      and (every problem in verdict.covered { not scope.is_in(@scope, problem) })
      and has_no_blind_spot(self)
  }

  told = @scope.told(verdict.reported)
  doubtful = verdict.doubtful.filter(problem => @covers_any(problem.rule_ids))

  // A device may only be in the forms of a conflict that are in doubt, and so not be told the rest.
  uncovered = verdict.covered.filter(problem => {
    @scope.has_problem(problem)
      and not told.any(entry => entry.problem.rule_ids == problem.rule_ids)
  })

  caveats = (doubtful + uncovered).map(problem => @doubt(problem)) + @caveats()
  inventory = "{@inventory()}\n"
  headline = summary(told.map(entry => entry.problem), @for_whom(), is_complete: caveats.is_empty())
  var text = "{inventory}{headline}\n"

  left_out = verdict.reported.size - told.size
  if left_out > 0 {
    text += "{left_out.with_noun("other problem doesn't", "other problems don't")} involve it.\n"
  }

  // A suggestion weighs all of the home's problems, whichever are told.
  adviser = Adviser(verdict.reported.map(entry => entry.problem))

  // What was seen to happen matters most, and then what neither service could have shown.
  ranked = told.sorted_by(
    entry => (entry.sighting is none, @home.services_of(entry.problem.rule_ids).size < 2)
  )
  for at, entry in ranked {
    text += "\n{explanations.paragraph(self, at + 1, entry, adviser)}\n"
  }

  if not caveats.is_empty() {
    text += "\n{wording.paragraph("What couldn't be checked:", caveats)}\n"
  }

  text
}

fn Report.inventory(self) -> Text {
  counts = Service.all.map(service => {
    device_count = @home.devices.count(device => device.listing(service) is not none)
    rule_count = @home.rules.count(rule => rule.service == service)
    "{service.title} has {device_count.with_noun("on/off device", "on/off devices")} and "
      + "{rule_count.with_noun("enabled rule", "enabled rules")}."
  })

  shared = @home.devices.count(device => device is :linked(_, _))
  "{counts.join(" ")} They share {shared.with_noun("device", "devices")}."
}

// What the summary adds if it's for one device.
fn Report.for_whom(self) -> Text {
  if @scope is :one_device(focus) { " for {wording.device(@home, focus.device)}" } else { "" }
}

fn all_clear(for_whom: Str) -> Text { "Found no loops or conflicts{for_whom}." }

fn summary(reported: [Problem], for_whom: Str, is_complete: Bool) -> Text {
  claim result.size >= all_clear(for_whom).size
  claim result.starts_with(all_clear(for_whom)) == (reported.is_empty() and is_complete)

  loops = reported.count(problem => problem.is_loop())
  conflicts = reported.size - loops
  if loops + conflicts > 0 {
    "Found {loops.with_noun("loop", "loops")} and {conflicts.with_noun("conflict", "conflicts")}"
      + "{for_whom}."
  } else if is_complete {
    all_clear(for_whom)
  } else {
    "Found no loops or conflicts{for_whom} in what could be checked."
  }
}

fn Report.doubt(self, problem: Problem) -> Text {
  contested = Set.of(problem.findings.filter_map(finding => finding.contested()))
  "{@subject(problem.rule_ids)} conflict over {@some_devices(contested)} if their times overlap."
}

// Names the rules, to begin a sentence.
fn Report.subject(self, rule_ids: [RuleId]) -> Text {
  names = listed(rule_ids.map(id => wording.rule(@home.rules[id])))
  "{names[..1].upper_ascii()}{names[1..]}"
}

fn Report.some_devices(self, ids: Set<DeviceId>) -> Text {
  wording.some_of(ids.map(id => wording.device(@home, id)))
}

// Whether a line that names these rules belongs in the report.
fn Report.covers_any(self, rule_ids: [RuleId]) -> Bool {
  @scope is :whole_home or rule_ids.any(id => @scope.has_rule(@home.rules[id]))
}

// Everything else that could be hiding a problem.
fn Report.caveats(self) -> List<Text> {
  claim if result.is_empty() { has_no_blind_spot(self) }

  tangles = @search.tangles.filter(tangle => @covers_any(tangle.rule_ids))
  var lines = tangles.map(tangle => {
    steps = tangle.max_steps.with_noun("step", "steps")
    names = wording.some_of(tangle.rule_ids.map(id => wording.rule(@home.rules[id])))
    "The rules are too tangled to follow chains of more than {steps} through {names}."
  })

  for done, rule in @home.rules {
    invariant if lines.is_empty() {
      tangles.is_empty() and every earlier in @home.rules[..done] { hides_nothing(earlier, @scope) }
    }

    if rule.gaps.is_empty() or not @scope.has_gaps_of(rule) { continue }
    parts = Set.of(rule.gaps.map(gap => wording.gap(gap))).keys()
    lines.push("In {wording.rule(rule)}: {listed(parts)}.")
  }

  lines += @unrecorded_chases() + @carryovers() + @brightness_fights() + @assumed_zone()
  lines + @unread_histories() + @unidentified() + @doubtful_pairs() + @other_halves()
}

// Many sets of rules may join the same devices, so each line has a device that no earlier one has.
// A device's own chases come before those that it would only flicker with.
fn Report.unrecorded_chases(self) -> List<Text> {
  claim if result.is_empty() { records_every_chase(self) }

  var lines = List<Text>(), named = Set<DeviceId>()
  chases = @search.chases.sorted_by(problem => not @scope.is_part_of(problem))
  for done, problem in chases {
    invariant if lines.is_empty() {
      named.is_empty() and every earlier in chases[..done] {
        if scope.is_in(@scope, earlier) { is_recorded(earlier, @history) }
      }
    }

    if not @scope.has_problem(problem) { continue }
    devices = problem.devices()
    unrecorded = devices.keys().filter(id => not @history.covers(id))
    prove if unrecorded.is_empty() { is_recorded(problem, @history) }
    if unrecorded.all(id => named.has(id)) { continue }

    named.extend(unrecorded)
    whom = if devices.size == 1 { "itself" } else { "each other" }
    lines.push(
      "A chase couldn't be ruled out, since rules make {@some_devices(devices)} copy {whom}, and no "
        + "history could be found for {@some_devices(Set.of(unrecorded))}."
    )
  }

  lines
}

fn Report.carryovers(self) -> List<Text> {
  claim if result.is_empty() { carries_no_clash(self) }

  @search.carryovers.filter_map((rule_ids, contested) => {
    if not @covers_any(rule_ids) { return none }
    "{@subject(rule_ids)} may clash over {@some_devices(contested)} when a delay runs from one "
      + "rule's time window into another's, though the windows don't overlap."
  })
}

fn Report.brightness_fights(self) -> List<Text> {
  brightness.fights(@home.rules).filter_map((rule_ids, contested) => {
    if not @covers_any(rule_ids) { return none }
    "{@subject(rule_ids)} may fight over how bright to make {@some_devices(contested)}, but "
      + "brightness isn't followed."
  })
}

fn Report.assumed_zone(self) -> List<Text> {
  claim if result.is_empty() { guesses_no_zone(@home, @scope) }

  is_needed = @home.rules.any(rule => {
    rule.service is :openhab and rule.uses_the_clock() and @scope.depends_on(rule)
  })

  if not (@home.is_openhab_zone_assumed and is_needed) { return [] }
  name = @home.zone.name() else panic("Home Assistant's zone was found by its name")
  ["openHAB gave no known time zone, so {name} was assumed for its rules, as in Home Assistant."]
}

// A service that's down fails for every device, so each service gets one line, with its first
// reason.
fn Report.unread_histories(self) -> List<Text> {
  claim if result.is_empty() { misses_no_history(self) }

  @history_failures.group_by(failure => failure.service).filter_map((service, failures) => {
    if not failures.any(failure => @scope.needs_history_of(failure.device)) { return none }
    names = @some_devices(Set.of(failures.map(failure => failure.device)))
    reason = printf.replace_control_chars(failures[0].reason)
    "For {names}, {service.title}'s history couldn't be read: {reason}"
  })
}

// A device with no identifier could be any unlinked one that the other service's rules use.
fn Report.unidentified(self) -> List<Text> {
  claim if result.is_empty() { are_identified(@home, @scope) }

  used = @home.devices_in_rules()
  var lines = List<Text>()
  for done, service in Service.all {
    invariant if lines.is_empty() {
      every earlier in Service.all[..done] {
        every id in 0..@home.devices.size {
          if unlinked_listing(@home, id, earlier) is some(listing) {
            not listing.identifiers.is_empty() or not may_be_nearby(@home, @scope, id, earlier)
          }
        }
      }
    }

    unlinked = used.filter(id => @home.devices[id] is :single(owner, _) and owner == service)
    if unlinked.is_empty() { return [] }
    unmatched = unlinked.filter(id => {
      @home.devices[id] is :single(_, listing) and listing.identifiers.is_empty()
    })

    if not unmatched.any(id => @could_be_near(id, service)) { continue }
    names = unmatched.map(id => wording.device(@home, id))
    (have, they) = if names.size == 1 { ("has", "it") } else { ("have", "they") }
    lack = "{wording.some_of(names)} {have} no identifier"
    lines.push("In {service.title}, {lack}, so {they} couldn't be matched.")
  }

  lines
}

// An unlinked device is nearby itself, or the other service has a nearby one that it could be.
fn Report.could_be_near(self, id: DeviceId, service: Service) -> Bool {
  claim if may_be_nearby(@home, @scope, id, service) { result }

  :one_device(focus) = @scope else return true
  @scope.is_near(id) or (focus.nearby.keys() + [focus.device]).any(near => {
    @home.devices[near] is :single(owner, _) and owner != service
  })
}

// Devices that might be one, which only matters if both services' rules use them.
fn Report.doubtful_pairs(self) -> List<Text> {
  claim if result.is_empty() { are_told_apart(@home, @scope) }

  used = @home.devices_in_rules()
  var lines = List<Text>(), incomparable = List<(DeviceId, DeviceId)>()
  for done, first in used {
    invariant if lines.is_empty()
        and not incomparable.any(pair => @is_either_near(pair.0, pair.1)) {
      every one in used[..done] {
        every other in used { not could_be_one(@home, @scope, one, other) }
      }
    }

    :single(:home_assistant, ours) = @home.devices[first] else continue
    for tried, second in used {
      invariant if lines.is_empty()
          and not incomparable.any(pair => @is_either_near(pair.0, pair.1)) {
        (every one in used[..done] {
          every other in used { not could_be_one(@home, @scope, one, other) }
        }) and every other in used[..tried] { not could_be_one(@home, @scope, first, other) }
      }

      :single(:openhab, theirs) = @home.devices[second] else continue
      reason = match ours.compare(theirs) {
        :shared => "the identifier that they share belongs to others too"
        :shared_across_kinds => "only one of them can be switched"
        :alike => "their identifiers are only alike"
        _ if unicode.name_key(ours.name) == unicode.name_key(theirs.name) =>
          "they only share a name"
        :incomparable if not ours.identifiers.is_empty() and not theirs.identifiers.is_empty() => {
          incomparable.push((first, second))
          continue
        }
        :incomparable | :distinct => continue
      }

      if not @is_either_near(first, second) { continue }
      pair = "{quoted(ours.name)} in Home Assistant and {quoted(theirs.name)} in openHAB"
      lines.push("{pair} were treated as different devices, since {reason}.")
    }
  }

  if incomparable.any(pair => @is_either_near(pair.0, pair.1)) {
    lines.push(@lack_of_comparison(incomparable))
  }

  lines
}

fn Report.is_either_near(self, one: DeviceId, other: DeviceId) -> Bool {
  @scope.is_near(one) or @scope.is_near(other)
}

// There may be very many such pairs, so they share a line.
fn Report.lack_of_comparison(self, pairs: [(DeviceId, DeviceId)]) -> Text {
  ours = Set.of(pairs.map(pair => pair.0)).map(id => wording.device(@home, id))
  theirs = Set.of(pairs.map(pair => pair.1)).map(id => wording.device(@home, id))
  "{wording.some_of(ours)} in Home Assistant couldn't be compared with {wording.some_of(theirs)} in "
    + "openHAB, since one side has only an address and the other only a serial number."
}

// The one device may be half of a lamp, whose problems are all in the other service's half.
fn Report.other_halves(self) -> List<Text> {
  claim if result.is_empty() { has_no_other_half(@home, @scope) }

  :one_device(focus) = @scope else return []
  :single(service, asked) = @home.devices[focus.device] else return []
  halves = (@home.devices_in_rules() + @home.devices_in_gaps()).filter(id => {
    @home.devices[id] is :single(owner, other)
      and owner != service
      and asked.compare(other) is not :distinct
  })

  if halves.is_empty() { return [] }
  theirs = if service is :openhab { Service.home_assistant } else { :openhab }
  [
    "{quoted(asked.name)} isn't linked, and no identifier tells it apart from "
      + "{@some_devices(Set.of(halves))}, which {theirs.title}'s rules use.",
  ]
}
