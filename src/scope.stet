// Decides what belongs in a report on the whole home, or on one device.
import ./blind_spots { may_be_nearby }
import ./devices { Service }
import ./followers { Followers, is_closed }
import ./home { Home }
import ./problems { Problem, Search }
import ./rules { DeviceId, Part, Rule, RuleId }
import ./verdict { Entry, Verdict }

pub type Scope = whole_home | one_device(Focus)

// `nearby` has the devices that could be in a problem with this one, and `witnesses` those whose
// histories decide its problems and chases.
pub data Focus {
  device: DeviceId,
  followers: Followers,
  nearby: Set<DeviceId>,
  witnesses: Set<DeviceId>,
}

pub fn around(device: DeviceId, home_rules: [Rule], search: Search) -> Scope {
  claim result is :one_device(focus) and focus.device == device

  followers = Followers(home_rules)
  own = (search.problems + search.chases).filter(problem => involves(problem, device, followers))
  findings = own.flat_map(problem => problem.findings)
  witnesses = Set.of(findings.flat_map(finding => finding.witnesses()))
  :one_device(Focus { device, followers, nearby: nearby(device, home_rules), witnesses })
}

// ## Problems

// Returns the entries that are told, in the same order.
pub fn Scope.told(self, entries: [Entry]) -> List<Entry> {
  claim result == entries.filter(entry => is_in(self, entry.problem))

  entries.filter(entry => @has_problem(entry.problem))
}

// Whether the device is in one of the problem's own steps, and doesn't just flicker with it.
pub fn Scope.is_part_of(self, problem: Problem) -> Bool {
  :one_device(focus) = self else return true
  is_part_of(problem, focus.device)
}

pub fn Scope.has_problem(self, problem: Problem) -> Bool {
  claim result == is_in(self, problem)

  :one_device(focus) = self else return true
  involves(problem, focus.device, focus.followers)
}

fn involves(problem: Problem, device: DeviceId, followers: Followers) -> Bool {
  is_part_of(problem, device) or flickers_with(problem, device, followers)
}

fn is_part_of(problem: Problem, device: DeviceId) -> Bool {
  problem.findings.any(finding => finding.steps().any(step => {
    step.effect.device == device
      or (step.trigger.cause is :change(change) and change.device == device)
  }))
}

fn flickers_with(problem: Problem, device: DeviceId, followers: Followers) -> Bool {
  claim result == is_swept_up(problem, device, followers)

  if not problem.is_loop() { return false }
  var switched = Set<DeviceId>()
  for finding in problem.findings {
    for step in finding.steps() { switched.add(step.effect.device) }
  }

  flickering = followers.flickering_with(switched)
  prove every changing: Set<DeviceId> {
    changing.has_all(switched) == has_all_of(changing, problem)
  }

  prove has_all_of(flickering, problem)
  flickering.has(device)
}

// In some form of the problem, the device's change sets off a step, or a step switches it. Or else
// it flickers with it.
pub spec fn is_in(scope: Scope, problem: Problem) -> Bool {
  opaque

  if scope is :one_device(focus) {
    is_swept_up(problem, focus.device, focus.followers) or any finding in problem.findings {
      any step in finding.steps() {
        (step.trigger.cause is :change(change) and change.device == focus.device)
          or step.order().device == focus.device
      }
    }
  }
}

// It's a loop, and its devices can't flicker without this one being ordered on and off too.
spec fn is_swept_up(problem: Problem, device: DeviceId, followers: Followers) -> Bool {
  opaque

  problem.findings.first() is some(first)
    and first is not :conflict(_)
    and every changing: Set<DeviceId> {
      if has_all_of(changing, problem) and is_closed(followers, changing) { changing.has(device) }
    }
}

spec fn has_all_of(changing: Set<DeviceId>, problem: Problem) -> Bool {
  every finding in problem.findings {
    every step in finding.steps() { changing.has(step.effect.device) }
  }
}

// ## Which lines under "What couldn't be checked" are kept

// The whole home keeps every line. One device keeps those about it and the rules that use it, and
// those that could be hiding one of its problems. A chase's line goes by `has_problem`.

// A line that names these rules.
pub fn Scope.keeps_rules(self, rule_ids: [RuleId], home: Home) -> Bool {
  self is :whole_home or rule_ids.any(id => @has_rule(home.rules[id]))
}

// The conflicts that get a line for being in doubt. Those that an entry covers need none where it's
// told, but a device may be in just those forms, and so not be told it.
pub fn Scope.kept_doubts(self, verdict: Verdict, home: Home) -> List<Problem> {
  uncovered = verdict.reported.filter_map(entry => {
    forms = try entry.covered
    if @has_problem(forms) and not @has_problem(entry.problem) { copy forms } else { none }
  })

  verdict.doubtful.filter(problem => @keeps_rules(problem.rule_ids, home)) + uncovered
}

// An unread condition is taken to go either way, but any other unread part could hide a problem.
pub fn Scope.keeps_gaps_of(self, rule: Rule) -> Bool {
  hiding = rule.gaps.filter(gap => gap.part is not :condition)
  if hiding.is_empty() { return @has_rule(rule) }
  hiding.any(gap => gap.devices is none) or @depends_on(rule)
}

// The line about the time zone that was assumed for this rule.
pub fn Scope.keeps_zone_of(self, rule: Rule) -> Bool { @depends_on(rule) }

pub fn Scope.keeps_history_of(self, id: DeviceId) -> Bool {
  :one_device(focus) = self else return true
  id == focus.device or focus.witnesses.has(id)
}

// A device with no identifier is nearby itself, or the other service has a nearby one that it could
// be.
pub fn Scope.keeps_unidentified(self, id: DeviceId, service: Service, home: Home) -> Bool {
  claim if may_be_nearby(home, self, id, service) { result }

  :one_device(focus) = self else return true
  @is_near(id)
    or (focus.nearby.keys() + [focus.device]).any(
      near => home.devices[near].is_only_in(service.other())
    )
}

// A line about two devices that might be one.
pub fn Scope.keeps_pair(self, one: DeviceId, other: DeviceId) -> Bool {
  @is_near(one) or @is_near(other)
}

// Whether the rule uses the device, even in a part that couldn't be read.
fn Scope.has_rule(self, rule: Rule) -> Bool {
  :one_device(focus) = self else return true
  home.devices_in(rule).has(focus.device)
    or rule.gaps.any(gap => gap.devices is some(named) and named.has(focus.device))
}

// Whether the rule uses the device, or could be in a problem with it all the same.
fn Scope.depends_on(self, rule: Rule) -> Bool {
  @has_rule(rule) or may_switch(rule).any(id => @is_near(id))
}

// ## Nearby devices

fn Scope.is_near(self, id: DeviceId) -> Bool {
  :one_device(focus) = self else return true
  id == focus.device or focus.nearby.has(id)
}

// A device's change may lead to one side of a conflict, and anything else to the other. So these
// are the devices that it leads to, and then all that those depend on.
fn nearby(device: DeviceId, home_rules: [Rule]) -> Set<DeviceId> {
  onward = home_rules.map(rule => Hop { from: may_watch(rule), to: may_switch(rule) })
  back = home_rules.map(rule => {
    Hop { from: may_switch(rule), to: may_watch(rule) + home.tested_by(rule) }
  })

  reached(reached(Set.of([device]), onward), back)
}

fn may_watch(rule: Rule) -> List<DeviceId> { home.watched_by(rule) + named_in(rule, :trigger) }

fn may_switch(rule: Rule) -> List<DeviceId> { home.switched_by(rule) + named_in(rule, :action) }

fn named_in(rule: Rule, part: Part) -> List<DeviceId> {
  rule.gaps.filter(gap => gap.part == part).flat_map(gap => gap.devices else [])
}

// Any one of `from` leads to all of `to`.
data Hop { from: List<DeviceId>, to: List<DeviceId> }

fn reached(take found: Set<DeviceId>, hops: [Hop]) -> Set<DeviceId> {
  var leaving = Map<DeviceId, List<Size>>()
  for at, hop in hops {
    for id in hop.from { leaving.get_or_insert(id, []).push(at) }
  }

  var pending = found.keys(), taken = Set<Size>()
  while pending.pop() is some(id) {
    for at in leaving.get(id) else continue {
      if not taken.add(at) { continue }
      for next in hops[at].to {
        if found.add(next) { pending.push(next) }
      }
    }
  }

  found
}
