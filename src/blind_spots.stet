// Says what a plain all-clear promises. These are the terms of the report's claims, and are kept
// apart from the code that writes its lines, so that one slip can't change both.
import ./devices { Listing, Service }
import ./history { History }
import ./home { Home, is_in_a_gap, is_used, mentions }
import ./problems { Problem }
import ./report { Report }
import ./rules { Rule, RuleId }
import ./scope { Scope }
import ./week { WeekSecond }

// Every chain was followed and none clashed, all of every rule and history was read, no time rests
// on a guess, and the devices that the rules use are linked or have identifiers that tell them
// apart. For one device, that's said of what bears on it.
pub spec fn has_no_blind_spot(report: Report) -> Bool {
  (every tangle in report.search.tangles { are_left_out(tangle.rule_ids, report) })
    and carries_no_clash(report)
    and misses_no_history(report)
    and records_every_chase(report)
    and (every rule in report.home.rules { hides_nothing(rule, report.scope) })
    and guesses_no_zone(report.home, report.scope)
    and are_identified(report.home, report.scope)
    and are_told_apart(report.home, report.scope)
    and has_no_other_half(report.home, report.scope)
}

// The report is on one device, and none of these rules uses it.
pub spec fn are_left_out(rule_ids: [RuleId], report: Report) -> Bool {
  report.scope is :one_device(focus) and every id in rule_ids {
    if report.home.rules.get(id) is some(rule) { not mentions(rule, focus.device) }
  }
}

pub spec fn carries_no_clash(report: Report) -> Bool {
  opaque

  every rule_ids, _ in report.search.carryovers { are_left_out(rule_ids, report) }
}

pub spec fn misses_no_history(report: Report) -> Bool {
  opaque

  every failure in report.history_failures {
    report.scope is :one_device(focus)
      and failure.device != focus.device
      and not focus.witnesses.has(failure.device)
  }
}

// All of it was read. Or else it doesn't use the one device, and each of its unread triggers and
// actions is known to be about other devices.
pub spec fn hides_nothing(rule: Rule, within: Scope) -> Bool {
  opaque

  every gap in rule.gaps {
    within is :one_device(focus)
      and not mentions(rule, focus.device)
      and if gap.devices is some(named) {
        not named.has(focus.device)
      } else {
        gap.part is :condition
      }
  }
}

pub spec fn records_every_chase(report: Report) -> Bool {
  opaque

  every problem in report.search.chases {
    if scope.is_in(report.scope, problem) { is_recorded(problem, report.history) }
  }
}

pub spec fn is_recorded(problem: Problem, recent: History) -> Bool {
  every finding in problem.findings {
    every event in finding.events() {
      if event is :change(change) { recent.covers(change.device) }
    }
  }
}

// openHAB gave its zone, or else its rules are the same at every time of the week.
pub spec fn guesses_no_zone(home: Home, within: Scope) -> Bool {
  opaque

  every rule in home.rules {
    if home.is_openhab_zone_assumed and rule.service is :openhab and uses(rule, within) {
      (every second: WeekSecond { rule.window.has(second) })
        and every trigger in rule.triggers { trigger.cause is :change(_) }
    }
  }
}

spec fn uses(rule: Rule, within: Scope) -> Bool {
  if within is :one_device(focus) { mentions(rule, focus.device) }
}

spec fn is_nearby(id: Int, within: Scope) -> Bool {
  if within is :one_device(focus) { id == focus.device or focus.nearby.has(id) }
}

pub spec fn may_be_nearby(home: Home, within: Scope, id: Int, service: Service) -> Bool {
  is_nearby(id, within) or any other in 0..home.devices.size {
    is_nearby(other, within) and home.devices[other] is :single(owner, _) and owner != service
  }
}

// The listing of a device that rules use, if only that service has it.
spec fn unlinked_listing(home: Home, id: Int, service: Service) -> Listing? {
  if home.devices.get(id) is some(:single(owner, listing))
      and owner == service
      and is_used(home, id) {
    listing
  } else {
    none
  }
}

pub spec fn are_identified(home: Home, within: Scope) -> Bool {
  opaque

  every first in 0..home.devices.size {
    every second in 0..home.devices.size {
      if unlinked_listing(home, first, :home_assistant) is some(ours)
          and unlinked_listing(home, second, :openhab) is some(theirs)
          and (is_nearby(first, within) or is_nearby(second, within)) {
        not ours.identifiers.is_empty() and not theirs.identifiers.is_empty()
      }
    }
  }
}

pub spec fn are_told_apart(home: Home, within: Scope) -> Bool {
  opaque

  every first in 0..home.devices.size {
    every second in 0..home.devices.size { not could_be_one(home, within, first, second) }
  }
}

pub spec fn could_be_one(home: Home, within: Scope, first: Int, second: Int) -> Bool {
  unlinked_listing(home, first, :home_assistant) is some(ours)
    and unlinked_listing(home, second, :openhab) is some(theirs)
    and not ours.identifiers.is_empty()
    and not theirs.identifiers.is_empty()
    and not devices.are_distinct(ours, theirs)
    and (is_nearby(first, within) or is_nearby(second, within))
}

// If the one device isn't linked, its identifiers tell it apart from each unlinked device that the
// other service's rules use, even in a part that couldn't be read.
pub spec fn has_no_other_half(home: Home, within: Scope) -> Bool {
  opaque

  if within is :one_device(focus)
      and home.devices.get(focus.device) is some(:single(service, asked)) {
    every id, device in home.devices {
      if device is :single(owner, other)
          and owner != service
          and (is_used(home, id) or is_in_a_gap(home, id)) {
        devices.are_distinct(asked, other)
      }
    }
  }
}
