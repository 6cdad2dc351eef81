// Finds rules that give one device opposite orders at the same moment, either for the same cause or
// from two times of day.
import ./budgets { Budget }
import ./chains { Chain }
import ./rules { DeviceId, DeviceState, RuleId, Step }
import ./ways
import ./week { WeekSecond, Window }

// Orders that land this close together look like a flicker. Further apart, they look like a timer.
const same_moment = 5s

// Either the two chains race, or `first` is one step and `second` continues it, and so undoes it.
pub type Conflict {
  pub readonly first: Frozen<Chain>,
  pub readonly second: Frozen<Chain>,
  // from `first`'s time of day to `second`'s, or 0s if they have one cause
  pub readonly lag: Duration,
}
  claim are_opposed(@first.last(), @second.last())
  claim every a in @first.steps + @second.steps {
    every b in @first.steps + @second.steps { can_run_together(a, b) }
  }
  claim every a in @first.steps + @second.steps {
    every b in @first.steps + @second.steps { a.is_same(b) or share_hours(a, b) }
  }
  claim every a in @first.steps {
    every b in @second.steps { @lag != 0s or not rules.split_a_run(a, b) }
  }
  claim can_collide(@first, @second, @lag)
  claim @lag != 0s or @first.steps.size == 1 or not @first.steps[0].is_same(@second.steps[0])

spec fn are_opposed(a: Step, b: Step) -> Bool {
  a.rule_id != b.rule_id and a.effect.device == b.effect.device and a.effect.state != b.effect.state
}

spec fn can_run_together(a: Step, b: Step) -> Bool {
  any second: WeekSecond { a.rule.window.has(second) and b.rule.window.has(second) }
}

// The hours of each branch on the way to `a` overlap the window of `b`'s rule, and of its branches.
spec fn share_hours(a: Step, b: Step) -> Bool {
  every ours in a.way().tests {
    if ours.question is :hours(hours) {
      overlap(hours, b.rule.window) and every theirs in b.way().tests {
        if theirs.question is :hours(others) { overlap(hours, others) }
      }
    }
  }
}

spec fn overlap(one: Window, other: Window) -> Bool {
  any second: WeekSecond { one.has(second) and other.has(second) }
}

// At some time of the week, one cause or two times of day set off every rule of both chains, each
// inside its window, and their last orders land within 5 seconds of each other.
spec fn can_collide(a: Chain, b: Chain, lag: Duration) -> Bool {
  (if lag == 0s { a.cause == b.cause } else { a.cause is :clock(_) and b.cause is :clock(_) })
    and -5s <= chains.duration_of(a.steps) - chains.duration_of(b.steps) - lag <= 5s
    and any start: WeekSecond {
      chains.can_begin_at(start, a.cause, a.steps)
        and chains.can_begin_at(
          week.later(start, lag.micros().ceil_div(1_000_000)),
          b.cause,
          b.steps,
        )
    }
}

pub fn Conflict.is_race(self) -> Bool { are_racing(@first, @second, @lag) }

fn are_racing(first: Chain, second: Chain, lag: Duration) -> Bool {
  lag != 0s or not first.steps[0].is_same(second.steps[0])
}

// The device that gets the opposite orders.
pub fn Conflict.device(self) -> DeviceId { @first.last().effect.device }

// Each step once, with `first`'s before `second`'s.
pub fn Conflict.steps(self) -> List<Step> {
  claim every step in @first.steps + @second.steps { result.any(told => told.is_same(step)) }

  if @is_race() { @first.steps + @second.steps } else { @second.steps }
}

// Rules whose windows don't overlap are never a conflict. But a delay may still carry one's order
// into another's window, where it meets the opposite.
pub type Clash = conflict(Conflict) | carryover(rule_ids: List<RuleId>, device: DeviceId)

// `from_cause` has all the chains that begin with one cause.
pub fn among(from_cause: [Frozen<Chain>], edit budget: Budget) -> List<Clash> {
  proved require every chain in from_cause { chain.cause == from_cause[0].cause }

  var ending_in = Map<DeviceState, List<Size>>(), clashes = List<Clash>()
  for at, chain in from_cause {
    effect = chain.last().effect
    if ending_in.get(effect.opposite()) is some(opponents) {
      for opponent in opponents {
        budget.spend()
        if between(from_cause[opponent], chain, lag: 0s) is some(clash) { clashes.push(clash) }
      }
    }

    ending_in.get_or_insert(effect, []).push(at)
  }

  clashes
}

// Returns the clashes between chains that begin at different times, of those that begin at a time
// of day.
pub fn across_times(timed: [Frozen<Chain>], edit budget: Budget) -> List<Clash> {
  proved require every chain in timed { chain.cause is :clock(_) }

  // The chains so far, by their last change and the second of the day at which it lands.
  var ending_in = Map<(DeviceState, Int), List<Size>>(), clashes = List<Clash>()
  for at, chain in timed {
    :clock(start) = chain.cause else panic("the chains are timed")
    (effect, lands_at) = (chain.last().effect, start + chain.delay.seconds())
    for gap in -same_moment.seconds()..=same_moment.seconds() {
      ending = (effect.opposite(), (lands_at + gap).floor_mod(week.seconds_per_day))
      for opponent in ending_in.get(ending) else continue {
        lag = 1s * (timed[opponent].delay.seconds() - chain.delay.seconds() - gap)
        if lag == 0s { continue }

        budget.spend()
        (first, second) = if lag > 0s { (opponent, at) } else { (at, opponent) }
        if between(timed[first], timed[second], lag.abs()) is some(clash) { clashes.push(clash) }
      }
    }

    ending_in.get_or_insert((effect, lands_at.floor_mod(week.seconds_per_day)), []).push(at)
  }

  clashes
}

fn between(first: Frozen<Chain>, second: Frozen<Chain>, lag: Duration) -> Clash? {
  proved require if lag == 0s {
    first.cause == second.cause
  } else {
    first.cause is :clock(_) and second.cause is :clock(_)
  }

  one = first.last()
  other = second.last()

  // A rule that blinks a lamp by itself means to.
  if one.rule_id == other.rule_id or one.effect != other.effect.opposite() { return none }
  if (first.delay - second.delay - lag).abs() > same_moment { return none }
  if not first.window.meets(second.window.shifted(-lag)) { return none }
  if lag == 0s and first.parts_from(second) { return none }
  if exclude_each_other(first, second, lag) or disagree(first, second, lag) { return none }

  // Chains that begin with the same step only part further on, and are compared from there.
  if lag == 0s and first.steps.size > 1 and first.steps[0].is_same(second.steps[0]) { return none }
  if not is_at_its_source(first, second, lag) { return none }

  if all_meet(first, first) and all_meet(first, second) and all_meet(second, second) {
    :conflict(Conflict { first, second, lag })
  } else {
    :carryover(rules.ids_in(first.steps + second.steps), one.effect.device)
  }
}

// The chains need opposite things, and the first has no head start in which its own rules could
// bring about what the second needs. Nor does a branch ask late enough for them to.
fn exclude_each_other(first: Chain, second: Chain, lag: Duration) -> Bool {
  second.assumes.any(need => {
    first.assumes.has(need.opposite())
      and not (lag > 0s and first.steps.any(step => step.may_order(need, limit: lag)))
      and not is_ordered_in_time(need, second.timed(lag), first.timed(0s))
      and not is_ordered_in_time(need.opposite(), first.timed(0s), second.timed(lag))
  })
}

type Timed = (read Step, Duration)

// Whether one of the runs of either chain may order a state before a branch of `ours` tests for it.
fn is_ordered_in_time(need: DeviceState, ours: [Timed], theirs: [Timed]) -> Bool {
  ours.any(((step, caused_at)) => step.way().tests.any(test => {
    :state(asked, after) = test.question else return false
    tested_at = caused_at + step.trigger.hold + test.delay
    asked == need and (ours + theirs).any(((other, other_at)) => {
      comes_first = other_at < tested_at or (other.rule_id == step.rule_id and after > 0)
      comes_first and other.may_order(need, limit: tested_at - other_at)
    })
  }))
}

// A state that a chain needs from one time to another, and that none of its rules has ordered.
data Reading { state: DeviceState, from: Duration, to: Duration, is_delayed: Bool }

// A branch that's reached after a delay may find that a device has changed, but then the other
// chain can't find at that same moment that it hasn't.
fn disagree(first: Chain, second: Chain, lag: Duration) -> Bool {
  if not (first.has_branches() or second.has_branches()) { return false }
  theirs = readings(second, start: lag)
  readings(first, start: 0s).any(one => theirs.any(other => {
    one.state == other.state.opposite()
      and (one.is_delayed or other.is_delayed)
      and max(one.from, other.from) <= min(one.to, other.to)
  }))
}

fn readings(chain: Chain, start: Duration) -> List<Reading> {
  var all = List<Reading>()
  timed = chain.timed(start)
  if chain.cause is :change(state) {
    all.push(Reading {
      state,
      from: start,
      to: start + chain.steps[0].trigger.hold,
      is_delayed: false,
    })
  }

  for at, (step, caused_at) in timed {
    own = step.rule.needs.map(need => ways.Test { question: :state(need, 0) })
    for test in own + step.way().tests {
      :state(state, 0) = test.question else continue
      time = caused_at + step.trigger.hold + test.delay
      if timed[..at].any(((earlier, since)) => earlier.may_order(state, time - since)) { continue }
      all.push(Reading { state, from: time, to: time, is_delayed: test.delay > 0s })
    }
  }

  all
}

fn all_meet(one: Chain, other: Chain) -> Bool {
  claim result or any a in one.steps {
    any b in other.steps {
      a.is_in_branch() or b.is_in_branch() or not can_run_together(a, b)
    }
  }

  claim if result {
    every a in one.steps {
      every b in other.steps {
        can_run_together(a, b) and (a.is_same(b) or (share_hours(a, b) and share_hours(b, a)))
      }
    }
  }

  one.steps.all(a => other.steps.all(b => {
    a.rule.window.meets(b.rule.window) and (a.is_same(b) or branches_meet(a, b))
  }))
}

fn branches_meet(a: Step, b: Step) -> Bool {
  claim if result { share_hours(a, b) and share_hours(b, a) }

  if not (a.is_in_branch() or b.is_in_branch()) { return true }
  theirs = b.windows()
  a.windows().all(one => theirs.all(other => one.meets(other)))
}

// If both sides switch a device at the same moment on their way, the trouble begins there, and this
// clash only follows from it. If both go on from the same change, only the earlier makes it.
fn is_at_its_source(first: Chain, second: Chain, lag: Duration) -> Bool {
  (ours, theirs) = (landings(first, start: 0s), landings(second, start: lag))
  others = if are_racing(first, second, lag) { theirs[..] } else { theirs[1..] }
  meetings = ours.sum(one => others.count(other => {
    (one.change.device == other.change.device and (one.delay - other.delay).abs() <= same_moment)
      or (one.change == other.change and not one.is_last and not other.is_last)
  }))

  meetings == 1
}

// `delay` counts from the first chain's cause.
data Landing { change: DeviceState, delay: Duration, is_last: Bool }

fn landings(chain: Chain, start: Duration) -> List<Landing> {
  var all = List<Landing>(), delay = start
  for at, step in chain.steps {
    delay += step.delay
    all.push(Landing { change: step.effect, delay, is_last: at == chain.steps.size - 1 })
  }

  all
}
