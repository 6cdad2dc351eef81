// Finds rules that give one device opposite orders at the same moment, for the same cause.
import ./chains { Budget, Chain }
import ./rules { DeviceId, DeviceState, Step }
import ./week { WeekSecond }

// Orders that land this close together look like a flicker. Further apart, they look like a timer.
const same_moment = 5s

// Either the two chains race from their cause, or `first` is one step and `second` continues it,
// and so undoes it.
pub type Conflict { pub readonly first: Chain, pub readonly second: Chain }
  claim are_opposed(@first.last(), @second.last())
  claim every a in @first.steps + @second.steps {
    every b in @first.steps + @second.steps { can_run_together(a, b) }
  }
  claim can_collide(@first, @second)
  claim @first.steps.size == 1 or not @first.steps[0].is_same(@second.steps[0])

spec fn are_opposed(a: Step, b: Step) -> Bool {
  a.rule_id != b.rule_id and a.effect.device == b.effect.device and a.effect.state != b.effect.state
}

spec fn can_run_together(a: Step, b: Step) -> Bool {
  any second: WeekSecond { a.rule.window.has(second) and b.rule.window.has(second) }
}

// At some time of the week, one cause sets off every rule of both chains, each inside its window,
// and their last orders land within 5 seconds of each other.
spec fn can_collide(a: Chain, b: Chain) -> Bool {
  a.cause == b.cause
    and -5s <= chains.duration_of(a.steps) - chains.duration_of(b.steps) <= 5s
    and any start: WeekSecond {
      chains.can_begin_at(start, a.cause, a.steps) and chains.can_begin_at(start, b.cause, b.steps)
    }
}

pub fn Conflict.is_race(self) -> Bool { not @first.steps[0].is_same(@second.steps[0]) }

// The device that gets the opposite orders.
pub fn Conflict.device(self) -> DeviceId { @first.last().effect.device }

// Each step once, with `first`'s before `second`'s.
pub fn Conflict.steps(self) -> List<Step> {
  claim every step in @first.steps + @second.steps { result.any(told => told.is_same(step)) }

  if @is_race() { @first.steps + @second.steps } else { @second.steps }
}

// `from_cause` has all the chains that begin with one cause.
pub fn among(from_cause: [Chain], edit budget: Budget) -> List<Conflict> {
  proved require every chain in from_cause { chain.cause == from_cause[0].cause }

  var ending_in = Map<DeviceState, List<Size>>(), conflicts = List<Conflict>()
  for at, chain in from_cause {
    effect = chain.last().effect
    if ending_in.get(effect.opposite()) is some(opponents) {
      for opponent in opponents {
        budget.spend()
        if between(from_cause[opponent], chain) is some(conflict) and conflict.is_at_its_source() {
          conflicts.push(conflict)
        }
      }
    }

    ending_in.get_or_insert(effect, []).push(at)
  }

  conflicts
}

fn between(first: Chain, second: Chain) -> Conflict? {
  proved require first.cause == second.cause

  one = first.last()
  other = second.last()

  // A rule that blinks a lamp by itself means to.
  if one.rule_id == other.rule_id or one.effect != other.effect.opposite() { return none }
  if (first.delay - second.delay).abs() > same_moment { return none }
  if first.window.overlap(second.window).is_empty() { return none }
  if first.assumes.any(need => second.assumes.has(need.opposite())) { return none }

  // Chains that begin with the same step only part further on, and are compared from there.
  if first.steps.size > 1 and first.steps[0].is_same(second.steps[0]) { return none }

  // A delay can carry a chain from one window into the next, but they still don't overlap.
  if not (all_meet(first, first) and all_meet(first, second) and all_meet(second, second)) {
    return none
  }

  Conflict { first, second }
}

fn all_meet(one: Chain, other: Chain) -> Bool {
  claim result == every a in one.steps {
    every b in other.steps { can_run_together(a, b) }
  }

  one.steps.all(a => other.steps.all(b => a.rule.window.meets(b.rule.window)))
}

// If both sides switch a device at the same moment on their way, the trouble begins there, and this
// conflict only follows from it. If both go on from the same change, only the earlier makes it.
fn Conflict.is_at_its_source(self) -> Bool {
  (ours, theirs) = (landings(@first), landings(@second))
  others = if @is_race() { theirs[..] } else { theirs[1..] }
  meetings = ours.sum(one => others.count(other => {
    (one.change.device == other.change.device and (one.delay - other.delay).abs() <= same_moment)
      or (one.change == other.change and not one.is_last and not other.is_last)
  }))

  meetings == 1
}

// `delay` counts from the chain's cause.
data Landing { change: DeviceState, delay: Duration, is_last: Bool }

fn landings(chain: Chain) -> List<Landing> {
  var all = List<Landing>(), delay = 0s
  for at, step in chain.steps {
    delay += step.delay
    all.push(Landing { change: step.effect, delay, is_last: at == chain.steps.size - 1 })
  }

  all
}
