// A chain's changes also set off orders that aren't part of it, such as one that resets a relay,
// and those set off others. So a device may be in a state that it wasn't last known to be in, if
// such an order can have landed since.
import ./budgets { Budget }
import ./chains { Chain }
import ./points { Point }
import ./rules { Cause, DeviceState, RuleId, Step }
import ./states { Known, Stage }
import ./wirings { Wiring }

// Each route by which a device could be switched, as the steps on it that are in branches.
pub type Help = List<List<Step>>

// In a chain that comes back to its cause, orders that are too late for one lap land in the next.
pub type WhichLap = first | next

// A step that may run beside the chain, when its cause happens, and the steps in branches that lead
// to that.
data SideStep { step: read Step, caused_at: Duration, branches: List<Step> = [] }

// Returns none if the device can't be as `wanted` by the time that the chain gets to `stage`.
// Otherwise it returns the help that this takes from branches, if any.
pub fn towards(
  wanted: DeviceState,
  known: Known,
  stage: Stage,
  chain: Chain,
  wiring: Wiring,
  edit budget: Budget,
  lap: WhichLap = :first,
) -> List<Help>? {
  if known.state == wanted.state { return [] }
  now = states.time_of(stage, chain)
  var pending = set_off_by(chain, wanted, stage, lap, wiring), routes: Help = []
  var followed = Followed { outright: Set.of(chain.steps.map(step => step.trigger.cause)) }
  while pending.pop_front() is some(SideStep { step, caused_at, branches }) {
    budget.spend()
    (change, lands_at) = (Cause.change(step.effect), caused_at + step.delay)
    is_wanted = step.effect == wanted and lands_at >= known.since
    if lands_at > now or (followed.outright.has(change) and not is_wanted) { continue }
    if not can_run_beside(chain, step, caused_at, wiring) { continue }

    route = if step.is_in_branch() { branches + [step] } else { branches }
    if is_wanted {
      if route.is_empty() { return [] }
      routes.push(route)
    } else if followed.add(change, route) {
      for next in wiring.steps_from(change) {
        pending.push_back(SideStep { step: next, caused_at: lands_at, branches: route })
      }
    }
  }

  if routes.is_empty() { none } else { [routes] }
}

// The changes that have been followed, and for those that came by way of a branch, which it was.
data Followed { outright: Set<Cause>, by_branch: Set<(Cause, RuleId, Size, Size)> = Set() }

// Returns whether that's new. A change that comes by way of a branch is new for each other branch.
fn Followed.add(edit self, change: Cause, route: [Step]) -> Bool {
  last = route.last() else return @outright.add(change)
  @by_branch.add((change, last.rule_id, last.order_index, last.way_index))
}

// The other steps that the chain's own causes set off in its first lap.
fn set_off_by(
  chain: Chain,
  wanted: DeviceState,
  stage: Stage,
  lap: WhichLap,
  wiring: Wiring,
) -> Deque<SideStep> {
  var found = Deque<SideStep>(), caused_at = if lap is :first { 0s } else { -chain.delay }
  for at, own in chain.steps {
    reached: Stage? = if lap is :first and at == chain.steps.size - 1 { stage } else { none }
    for step in wiring.steps_from(own.trigger.cause) {
      is_same_run = step.rule_id == own.rule_id and step.trigger.id == own.trigger.id
      if not is_same_run or may_help_its_run(step, own, wanted, reached) {
        found.push_back(SideStep { step, caused_at })
      }
    }

    caused_at += own.delay
  }

  found
}

// `other` is in the same run as the chain's `own` step. That run has `reached` some stage, or with
// none, it's over.
fn may_help_its_run(other: Step, own: Step, wanted: DeviceState, reached: Stage?) -> Bool {
  if other.order_index == own.order_index { return false }
  limit = if reached is some(:at(point)) { point } else { own.point() }
  if reached is not none and other.point() > limit { return false }
  if other.effect != wanted or other.point() >= own.point() { return true }

  // A run's own order can't be what lets it start.
  reached is not some(:triggered) and not is_covered(other, own, limit)
}

// Whether what's known of a device at some point in `step`'s run already covers an earlier order,
// since the run is sure to give that or a later one, or has tested the device since.
fn is_covered(earlier: Step, step: Step, until: Point) -> Bool {
  (device, from) = (earlier.effect.device, earlier.point())
  for index, order in step.earlier_orders() {
    if order.device != device { continue }
    if order.ways.any(way => from <= way.point_of(index) < until and step.must_take(way)) {
      return true
    }
  }

  step.way().tests.any(test => test.need()?.device == device and from < test.point() < until)
}

fn can_run_beside(chain: Chain, step: Step, caused_at: Duration, wiring: Wiring) -> Bool {
  not chain.window.overlap(step.window_for_cause(caused_at)).is_empty()
    and not step.needs().any(need => rules_out(chain, need, wiring))
    and not chain.bars(step)
}

// The chain takes the opposite for granted, and no rule changes that.
fn rules_out(chain: Chain, need: DeviceState, wiring: Wiring) -> Bool {
  chain.assumes.has(need.opposite()) and wiring.steps_to(need).is_empty()
}
