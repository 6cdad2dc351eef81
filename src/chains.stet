// Follows a cause from rule to rule, keeping only the chains whose steps can all happen.
import ./rules { Cause, DeviceId, DeviceState, State, Step }
import ./week { WeekSecond, Window }

// Each step is set off by the change that the one before it made.
pub type Chain {
  pub readonly cause: Cause,
  pub readonly steps: List<Step>,
  pub readonly delay: Duration,             // from the cause to the last change
  pub readonly window: Window,              // when the cause has to happen, for every rule to run
  pub readonly assumes: List<DeviceState>,  // what has to be so already

  // It comes back to its cause, but only an order from an earlier lap switches that device back.
  pub readonly needs_lap_before: Bool = false,
}
  claim every at, step in @steps { step.trigger.cause == event(@cause, @steps, at) }
  claim @delay == duration_of(@steps)
  claim every start: WeekSecond { @window.has(start) == can_begin_at(start, @cause, @steps) }

// A chain's events are its cause, and then each step's change.
pub spec fn event(cause: Cause, steps: [Step], at: Int) -> Cause {
  if 0 < at <= steps.size { :change(steps[at - 1].effect) } else { cause }
}

pub spec fn duration_of(steps: [Step]) -> Duration {
  last = steps.last() else return 0s
  duration_of(steps[..steps.size - 1]) + last.delay
}

// The cause can happen at `start`, and every rule is then inside its window when its turn comes.
pub spec fn can_begin_at(start: Int, cause: Cause, steps: [Step]) -> Bool {
  (if cause is :clock(second) { start % 86_400 == second })
    and every at, step in steps { rules.may_run(step, start, duration_of(steps[..at])) }
}

pub spec fn comes_back(chain: Chain) -> Bool {
  chain.steps.last() is some(last) and chain.cause == :change(last.effect)
}

pub fn Chain.last(self) -> read Step { @steps.last() else panic("a chain has a step") }

// A chain that has no steps yet.
fn Chain.new(cause: Cause) -> Chain {
  window = match cause {
    :change(_) => week.always()
    :clock(second) => week.daily_at(second)
  }

  Chain { cause, steps: [], delay: 0s, window, assumes: [] }
}

// No rule orders the same state twice in a chain.
fn Chain.would_repeat(self, step: Step) -> Bool {
  @steps.any(
    earlier => earlier.rule_id == step.rule_id and earlier.effect.state == step.effect.state
  )
}

// Returns none if the step's window is closed by then.
fn Chain.then(self, step: Step) -> Chain? {
  proved require step.trigger.cause == event(@cause, @steps, @steps.size)
  claim if result is some(longer) { longer.cause == @cause and longer.steps == @steps + [step] }

  window = @window.overlap(step.window_for_cause(@delay))
  if window.is_empty() { return none }
  Chain { ..copy self, steps: @steps + [step], window, delay: @delay + step.delay }
}

// Every step of some rules, by what sets it off and by the change that it makes.
pub type Wiring { by_cause: Map<Cause, List<Step>>, by_effect: Map<DeviceState, List<Step>> }
  claim every cause, steps in @by_cause {
    every step in steps { step.trigger.cause == cause }
  }

pub fn Wiring.new(steps: [Step]) -> Wiring {
  Wiring {
    by_cause: steps.group_by(step => step.trigger.cause),
    by_effect: steps.group_by(step => step.effect),
  }
}

fn Wiring.steps_from(self, cause: Cause) -> [Step] { @by_cause.get(cause) else [] }

pub fn Wiring.steps_to(self, change: DeviceState) -> [Step] { @by_effect.get(change) else [] }

pub fn Wiring.causes(self) -> List<Cause> { @by_cause.keys() }

// The number of chains grows exponentially with their length, so a search has an allowance of work.
pub data Budget { left: Int }
pub data TooManyChains {}

pub fn Budget.spend(edit self, amount: Size = 1) {
  if @left < amount { fail TooManyChains {} }
  @left -= amount
}

// Returns the chains of up to `max_steps` steps that begin with `cause`, shortest first. A chain
// ends where it repeats a change, and no rule gives the same order twice in it.
pub fn Wiring.chains_from(self, cause: Cause, max_steps: Int, edit budget: Budget) -> List<Chain> {
  claim if succeeds {
    every chain in result { chain.cause == cause and not chain.steps.is_empty() }
  }

  var chains = @longer(Chain(cause), cause, edit budget), next = 0
  while next < chains.size and chains[next].steps.size < max_steps {
    change = Cause.change(chains[next].last().effect)
    if not chains[next].steps.any(step => step.trigger.cause == change) {
      chains += @longer(chains[next], change, edit budget)
    }

    next += 1
  }

  chains
}

fn Wiring.longer(self, chain: Chain, cause: Cause, edit budget: Budget) -> List<Chain> {
  proved require cause == event(chain.cause, chain.steps, chain.steps.size)
  claim if succeeds {
    every each in result { each.cause == chain.cause and not each.steps.is_empty() }
  }

  var chains = List<Chain>()
  for step in @steps_from(cause) {
    if chain.would_repeat(step) { continue }

    budget.spend()
    if @followed_by(chain, step, edit budget) is some(longer) { chains.push(longer) }
  }

  chains
}

// Returns none if the step can't happen there: its rule's window is closed, one of its conditions
// is false, or its device is already as it orders, so that nothing changes.
fn Wiring.followed_by(self, chain: Chain, step: Step, edit budget: Budget) -> Chain? {
  proved require step.trigger.cause == event(chain.cause, chain.steps, chain.steps.size)
  claim if succeeds and result is some(longer) {
    longer.cause == chain.cause and longer.steps.size == chain.steps.size + 1
  }

  var longer = try chain.then(step)
  for need in step.rule.needs {
    if last_known(longer.steps, :triggered, need.device) is some(known) {
      runs_at = chain.delay + step.trigger.hold
      if not @may_be(longer, need, known, runs_at, edit budget) { return none }
    } else {
      longer.assumes.push(need)
    }
  }

  known = last_known(longer.steps, :about_to_order, step.effect.device) else return longer
  before = step.effect.opposite()
  if @may_be(longer, before, known, longer.delay, edit budget) { return longer }

  longer.needs_lap_before = chain.cause == :change(step.effect)
    and @may_be(longer, before, known, longer.delay, edit budget, lap: :next)
  if longer.needs_lap_before { longer } else { none }
}

// Returns the chains that go from `cause` round `length` devices and back to it. They take no
// account of the devices' states, since another chain may be switching those back.
pub fn Wiring.rings_from(self, cause: Cause, length: Int, edit budget: Budget) -> List<Chain> {
  claim if succeeds {
    every ring in result { comes_back(ring) }
  }

  var rings = List<Chain>(), pending: List<(Chain, Cause)> = [(Chain(cause), cause)]
  while pending.pop() is some((chain, latest)) {
    invariant every (each, end) in pending {
      each.cause == cause and end == event(cause, each.steps, each.steps.size)
    }

    for step in @steps_from(latest) {
      if chain.would_repeat(step) { continue }

      budget.spend()
      if chain.steps.any(earlier => earlier.effect.device == step.effect.device) { continue }
      change = Cause.change(step.effect)
      if chain.steps.size + 1 < length {
        pending.push((chain.then(step) else continue, change))
      } else if change == cause {
        rings.push(chain.then(step) else continue)
      }
    }
  }

  rings
}

// How far a chain's last rule has got.
type Stage = triggered | about_to_order

// `since` counts from the chain's cause.
data Known { state: State, since: Duration }

// Returns the latest that the steps' own triggers, conditions and orders tell us about a device.
fn last_known(steps: [Step], stage: Stage, device: DeviceId) -> Known? {
  var known: Known? = none, elapsed = 0s
  for at, step in steps {
    runs_at = elapsed + step.trigger.hold
    if step.trigger.cause is :change(change) and change.device == device {
      known = Known { state: change.state, since: runs_at }
    }

    if at == steps.size - 1 and stage is :triggered { break }

    if step.rule.needs.first_where(need => need.device == device) is some(need) {
      known = Known { state: need.state, since: runs_at }
    }

    earlier_orders = step.rule.orders[..step.order_index]
    if earlier_orders.last_where(order => order.device == device) is some(order) {
      known = match order.command {
        :turn(state) => Known { state, since: runs_at + order.ways[0].delay }
        :toggle => none
      }
    }

    elapsed += step.delay
  }

  known
}

// In a chain that comes back to its cause, orders that are too late for one lap land in the next.
type WhichLap = first | next

// A chain's changes also set off orders that aren't part of it, such as one that resets a relay,
// and those set off others. So a device may be in a state that it wasn't last known to be in, if
// such an order can have landed since.
fn Wiring.may_be(
  self,
  chain: Chain,
  wanted: DeviceState,
  known: Known,
  now: Duration,
  edit budget: Budget,
  lap: WhichLap = :first,
) -> Bool {
  if known.state == wanted.state { return true }

  // Each step that the first lap may run, and when its cause happens.
  var pending = Deque<(read Step, Duration)>()
  var elapsed = if lap is :first { 0s } else { -chain.delay }
  for at, step in chain.steps {
    for other in @steps_from(step.trigger.cause) {
      is_own = other.rule_id == step.rule_id
      is_still_to_come =
        lap is :first and at == chain.steps.size - 1 and other.order_index > step.order_index
      if is_own and (other.order_index == step.order_index or is_still_to_come) { continue }

      // `known` already covers the rule's earlier orders.
      if is_own and other.order_index < step.order_index and other.effect == wanted { continue }
      pending.push_back((other, elapsed))
    }

    elapsed += step.delay
  }

  var followed = Set.of(chain.steps.map(step => step.trigger.cause))
  while pending.pop_front() is some((step, caused_at)) {
    budget.spend()
    lands_at = caused_at + step.delay
    is_wanted = step.effect == wanted and lands_at >= known.since
    change = Cause.change(step.effect)
    if lands_at > now or (followed.has(change) and not is_wanted) { continue }
    if chain.window.overlap(step.window_for_cause(caused_at)).is_empty() { continue }
    if step.rule.needs.any(need => @rules_out(chain, need)) { continue }
    if is_wanted { return true }

    followed.add(change)
    for next in @steps_from(change) { pending.push_back((next, lands_at)) }
  }

  false
}

// The chain takes the opposite for granted, and no rule changes that.
fn Wiring.rules_out(self, chain: Chain, need: DeviceState) -> Bool {
  chain.assumes.has(need.opposite()) and @steps_to(need).is_empty()
}
