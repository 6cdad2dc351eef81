// Follows a cause from rule to rule, keeping only the chains whose steps can all happen.
import ./budgets { Budget }
import ./rules { Cause, DeviceId, DeviceState, RuleId, State, Step }
import ./ways { Point, Test }
import ./week { WeekSecond, Window }
import ./wirings { Wiring }

// Each step is set off by the change that the one before it made.
pub type Chain {
  pub readonly cause: Cause,
  pub readonly steps: List<Step>,
  pub readonly delay: Duration,             // from the cause to the last change
  pub readonly window: Window,              // when the cause has to happen, for every rule to run
  pub readonly assumes: List<DeviceState>,  // what has to be so already

  // It comes back to its cause, but only an order from an earlier lap switches that device back.
  pub readonly needs_lap_before: Bool = false,

  // Where it relies on other orders to switch a device, and those are in branches.
  leans_on: List<Help> = [],
}
  claim every at, step in @steps { step.trigger.cause == event(@cause, @steps, at) }
  claim @delay == duration_of(@steps)
  claim every start: WeekSecond { @window.has(start) == can_begin_at(start, @cause, @steps) }

// Each route by which a device could be switched, as the steps on it that are in branches.
type Help = List<List<Step>>

// A chain's events are its cause, and then each step's change.
pub spec fn event(cause: Cause, steps: [Step], at: Int) -> Cause {
  if 0 < at <= steps.size { :change(steps[at - 1].effect) } else { cause }
}

pub spec fn duration_of(steps: [Step]) -> Duration {
  last = steps.last() else return 0s
  duration_of(steps[..steps.size - 1]) + last.delay
}

// The cause can happen at `start`, and every rule is then inside its window when its turn comes.
pub spec fn can_begin_at(start: Int, cause: Cause, steps: [Step]) -> Bool {
  (if cause is :clock(second) { start % 86_400 == second })
    and every at, step in steps { rules.may_run(step, start, duration_of(steps[..at])) }
}

pub spec fn comes_back(chain: Chain) -> Bool {
  chain.steps.last() is some(last) and chain.cause == :change(last.effect)
}

pub fn Chain.last(self) -> read Step { @steps.last() else panic("a chain has a step") }

// Each step, with when it's set off if the chain's cause comes at `start`.
pub fn Chain.timed(self, start: Duration) -> List<(read Step, Duration)> {
  var all = List<(read Step, Duration)>(), caused_at = start
  for step in @steps {
    all.push((step, caused_at))
    caused_at += step.delay
  }

  all
}

// A chain that has no steps yet.
pub fn Chain.new(cause: Cause) -> Chain {
  window = match cause {
    :change(_) => week.always()
    :clock(second) => week.daily_at(second)
  }

  Chain { cause, steps: [], delay: 0s, window, assumes: [] }
}

// No rule orders the same state twice in one round, though a second round may repeat the first (see
// two_rounds.stet). A rule that chooses its orders by its trigger does the work of several.
pub fn Chain.would_repeat(self, step: Step) -> Bool {
  @steps.any(earlier => {
    earlier.rule_id == step.rule_id
      and earlier.effect.state == step.effect.state
      and (earlier.trigger.id == step.trigger.id or earlier.order_index == step.order_index)
  })
}

pub fn Chain.has_branches(self) -> Bool { @steps.any(step => step.is_in_branch()) }

// Whether its cause may have to be switched straight back to get it going. A branch that would do
// that might never be taken.
pub fn Chain.openings(self) -> List<Bool> {
  if @needs_lap_before or @leans_on.is_empty() { [@needs_lap_before] } else { [false, true] }
}

// Whether a step needs a run to take a branch that this chain needs it not to.
fn Chain.bars(self, step: Step) -> Bool {
  step.is_in_branch() and (@steps.any(own => own.excludes(step)) or @loses_help_to(step))
}

fn Chain.loses_help_to(self, step: Step) -> Bool {
  step.is_in_branch() and @leans_on.any(help => {
    help.all(route => route.any(helper => helper.excludes(step)))
  })
}

// Whether two chains from one cause need some run to take branches that exclude each other.
pub fn Chain.parts_from(self, other: Chain) -> Bool {
  claim if not result {
    every a in @steps {
      every b in other.steps { not rules.split_a_run(a, b) }
    }
  }

  other.steps.any(step => @bars(step)) or (@leans_on + other.leans_on).any(help => {
    help.all(route => route.any(step => @bars(step) or other.bars(step)))
  })
}

// Adds a step, whatever state the devices are in. Returns none if its window is closed by then.
pub fn Chain.then(self, step: Step) -> Chain? {
  proved require step.trigger.cause == event(@cause, @steps, @steps.size)
  claim if result is some(longer) { longer.cause == @cause and longer.steps == @steps + [step] }

  window = @window.overlap(step.window_for_cause(@delay))
  if window.is_empty() { return none }
  Chain { ..copy self, steps: @steps + [step], window, delay: @delay + step.delay }
}

// A chain in a tangle is in very many conflicts, which share it.
pub fn shared(take all: List<Chain>) -> List<Frozen<Chain>> {
  var frozen = List<Frozen<Chain>>()
  for chain in take all { frozen.push(Frozen.of(chain)) }
  frozen
}

// Returns the chains of up to `max_steps` steps that begin with `cause`, shortest first. A chain
// ends where it repeats a change, and no rule gives the same order twice in it.
pub fn starting_with(
  cause: Cause,
  max_steps: Int,
  wiring: Wiring,
  edit budget: Budget,
) -> List<Chain> {
  claim if succeeds {
    every chain in result { chain.cause == cause and not chain.steps.is_empty() }
  }

  var chains = Chain(cause).each_longer(cause, wiring, edit budget), next = 0
  while next < chains.size and chains[next].steps.size < max_steps {
    change = Cause.change(chains[next].last().effect)
    if not chains[next].steps.any(step => step.trigger.cause == change) {
      chains += chains[next].each_longer(change, wiring, edit budget)
    }

    next += 1
  }

  chains
}

// Returns the chain with each step that can come next. `latest` is the last of its events.
fn Chain.each_longer(self, latest: Cause, wiring: Wiring, edit budget: Budget) -> List<Chain> {
  proved require latest == event(@cause, @steps, @steps.size)
  claim if succeeds {
    every each in result { each.cause == @cause and not each.steps.is_empty() }
  }

  var chains = List<Chain>()
  for step in wiring.steps_from(latest) {
    if @would_repeat(step) { continue }

    budget.spend()
    if @followed_by(step, wiring, edit budget) is some(longer) { chains.push(longer) }
  }

  chains
}

// Returns none if the step can't happen there: its rule's window is closed, one of its conditions
// is false, or its device is already as it orders, so that nothing changes.
pub fn Chain.followed_by(self, step: Step, wiring: Wiring, edit budget: Budget) -> Chain? {
  proved require step.trigger.cause == event(@cause, @steps, @steps.size)
  claim if succeeds and result is some(longer) {
    longer.cause == @cause and longer.steps == @steps + [step]
  }

  // Each of a chain's own steps has a run to itself, so only its help can be in another branch.
  if @loses_help_to(step) { return none }
  var longer = try @then(step)
  for need in step.rule.needs {
    if last_known(longer.steps, :triggered, need.device) is some(known) {
      longer.leans_on += try help_for(wiring, longer, need, known, :triggered, edit budget)
    } else {
      longer.assumes.push(need)
    }
  }

  for test in step.way().tests {
    need = test.need() else continue
    stage = Stage.at(test.point())
    if last_known(longer.steps, stage, need.device) is some(known) {
      if may_have_changed(wiring, need, known, test, tested_at: longer.time_of(stage)) { continue }
      longer.leans_on += try help_for(wiring, longer, need, known, stage, edit budget)
    } else {
      longer.assumes.push(need)
    }
  }

  stage = Stage.at(step.point())
  known = last_known(longer.steps, stage, step.effect.device) else return longer
  before = step.effect.opposite()
  if help_for(wiring, longer, before, known, stage, edit budget) is some(helpers) {
    longer.leans_on += helpers
    return longer
  }

  if @cause != :change(step.effect) { return none }
  longer.leans_on += try help_for(wiring, longer, before, known, stage, edit budget, lap: :next)
  longer.needs_lap_before = true
  longer
}

// A rule that waits before it tests a device expects that to change by itself. But one that the
// chain has switched stays so, unless some rule can switch it back.
fn may_have_changed(
  wiring: Wiring,
  need: DeviceState,
  known: Known,
  test: Test,
  tested_at: Duration,
) -> Bool {
  test.delay > 0s
    and known.since < tested_at
    and not (known.is_ordered and wiring.steps_to(need).is_empty())
}

// How far a chain's last rule has got.
type Stage = triggered | at(Point)

// How long after the chain's cause its last rule gets that far.
fn Chain.time_of(self, stage: Stage) -> Duration {
  runs_at = @delay - @last().way().delay
  if stage is :at((delay, _)) { runs_at + delay } else { runs_at }
}

// `since` counts from the chain's cause. Unless one of its rules ordered the state, it was only
// seen.
data Known { state: State, since: Duration, is_ordered: Bool }

// Returns the latest that the steps' own triggers, conditions and orders tell us about a device.
fn last_known(steps: [Step], stage: Stage, device: DeviceId) -> Known? {
  var known: Known? = none, elapsed = 0s
  for at, step in steps {
    runs_at = elapsed + step.trigger.hold
    if step.trigger.cause is :change(change) and change.device == device {
      known = Known { state: change.state, since: runs_at, is_ordered: at > 0 }
    }

    reached = if at < steps.size - 1 { Stage.at(step.point()) } else { stage }
    :at(limit) = reached else break

    if step.rule.needs.first_where(need => need.device == device) is some(need) {
      known = seen(need.state, runs_at, known)
    }

    var latest: Point = (0s, -1)
    for test in step.way().tests {
      if test.need() is some(need) and need.device == device and latest < test.point() < limit {
        latest = test.point()
        known = seen(need.state, runs_at + test.delay, known)
      }
    }

    for index, order in step.earlier_orders() {
      if order.device != device { continue }
      for way in order.ways {
        if not (latest < way.point_of(index) < limit and step.must_take(way)) { continue }
        latest = way.point_of(index)
        known = match order.command {
          :turn(state) => Known { state, since: runs_at + way.delay, is_ordered: true }
          :toggle => none
        }
      }
    }

    elapsed += step.delay
  }

  known
}

fn seen(state: State, since: Duration, before: Known?) -> Known {
  is_ordered = before is some(earlier) and earlier.is_ordered and earlier.state == state
  Known { state, since, is_ordered }
}

// In a chain that comes back to its cause, orders that are too late for one lap land in the next.
type WhichLap = first | next

// A chain's changes also set off orders that aren't part of it, such as one that resets a relay,
// and those set off others. So a device may be in a state that it wasn't last known to be in, if
// such an order can have landed since. Returns none if it can't, and otherwise the help that it
// takes from branches, if any.
fn help_for(
  wiring: Wiring,
  chain: Chain,
  wanted: DeviceState,
  known: Known,
  stage: Stage,
  edit budget: Budget,
  lap: WhichLap = :first,
) -> List<Help>? {
  if known.state == wanted.state { return [] }
  now = chain.time_of(stage)
  limit = if stage is :at(point) { point } else { chain.last().point() }

  // Each step that the first lap may run, when its cause happens, and the branches that lead to
  // that.
  var pending = Deque<(read Step, Duration, List<Step>)>()
  var elapsed = if lap is :first { 0s } else { -chain.delay }
  for at, step in chain.steps {
    for other in wiring.steps_from(step.trigger.cause) {
      if other.rule_id == step.rule_id and other.trigger.id == step.trigger.id {
        is_under_way = lap is :first and at == chain.steps.size - 1
        if other.order_index == step.order_index or (is_under_way and other.point() > limit) {
          continue
        }

        // A run's own order can't be what lets it start.
        if other.point() < step.point() and other.effect == wanted {
          if is_under_way and stage is :triggered { continue }
          if is_covered(other, step, if is_under_way { limit } else { step.point() }) { continue }
        }
      }

      pending.push_back((other, elapsed, []))
    }

    elapsed += step.delay
  }

  var followed = Set.of(chain.steps.map(step => step.trigger.cause))
  var help: Help = [], tried = Set<(Cause, RuleId, Size, Size)>()
  while pending.pop_front() is some((step, caused_at, branches)) {
    budget.spend()
    lands_at = caused_at + step.delay
    is_wanted = step.effect == wanted and lands_at >= known.since
    change = Cause.change(step.effect)
    if lands_at > now or (followed.has(change) and not is_wanted) { continue }
    if chain.window.overlap(step.window_for_cause(caused_at)).is_empty() { continue }
    if step.needs().any(need => rules_out(wiring, chain, need)) or chain.bars(step) { continue }
    taken = if step.is_in_branch() { branches + [step] } else { branches }
    if is_wanted {
      if taken.is_empty() { return [] }
      help.push(taken)
      continue
    }

    // A change that comes by way of a branch is followed again for each other branch.
    if taken.last() is some(last) {
      if not tried.add((change, last.rule_id, last.order_index, last.way_index)) { continue }
    } else {
      followed.add(change)
    }

    for next in wiring.steps_from(change) { pending.push_back((next, lands_at, taken)) }
  }

  if help.is_empty() { none } else { [help] }
}

// Whether what's known of a device at some point in `step`'s run already covers an earlier order,
// since the run is sure to give that or a later one, or has tested the device since.
fn is_covered(earlier: Step, step: Step, until: Point) -> Bool {
  (device, from) = (earlier.effect.device, earlier.point())
  for index, order in step.earlier_orders() {
    if order.device != device { continue }
    if order.ways.any(way => from <= way.point_of(index) < until and step.must_take(way)) {
      return true
    }
  }

  step.way().tests.any(test => test.need()?.device == device and from < test.point() < until)
}

// The chain takes the opposite for granted, and no rule changes that.
fn rules_out(wiring: Wiring, chain: Chain, need: DeviceState) -> Bool {
  chain.assumes.has(need.opposite()) and wiring.steps_to(need).is_empty()
}
