// Follows a cause from rule to rule, keeping only the chains whose steps can all happen.
import ./rules { Cause, DeviceId, DeviceState, Rule, State, Step }
import ./week { Window }

// Each step is set off by the change that the one before it made.
pub type Chain {
  pub readonly cause: Cause,
  pub readonly steps: List<Step>,
  pub readonly delay: Duration,             // from the cause to the last change
  pub readonly window: Window,              // when the cause has to happen, for every rule to run
  pub readonly assumes: List<DeviceState>,  // what has to be so already
}

pub fn Chain.last(self) -> read Step { @steps.last() else panic("a chain has a step") }

// Every step in the home, ready to be looked up.
pub type Wiring {
  by_cause: Map<Cause, List<Step>>,
  by_cause_and_effect: Map<(Cause, DeviceState), List<Step>>,
}

pub fn Wiring.new(home_rules: [Rule]) -> Wiring {
  var wiring = Wiring { by_cause: Map(), by_cause_and_effect: Map() }
  for step in rules.steps_of(home_rules) {
    wiring.by_cause.get_or_insert(step.trigger.cause, []).push(step)
    wiring.by_cause_and_effect.get_or_insert((step.trigger.cause, step.effect), []).push(step)
  }

  wiring
}

pub fn Wiring.causes(self) -> List<Cause> { @by_cause.keys() }

// The number of chains grows exponentially with their length, so a search has an allowance of work.
pub data Budget { left: Int }
pub data TooManyChains {}

pub fn Budget.spend(edit self) {
  if @left <= 0 { fail TooManyChains {} }
  @left -= 1
}

// Returns the chains of up to `max_steps` steps that begin with `cause`, shortest first. A chain
// ends where it repeats a change, and no rule gives the same order twice in it.
pub fn Wiring.chains_from(self, cause: Cause, max_steps: Int, edit budget: Budget) -> List<Chain> {
  window = match cause {
    :change(_) => week.always()
    :clock(second) => week.daily_at(second)
  }

  start = Chain { cause, steps: [], delay: 0s, window, assumes: [] }
  var chains = @longer(start, cause, edit budget), next = 0
  while next < chains.size and chains[next].steps.size < max_steps {
    change = Cause.change(chains[next].last().effect)
    if not chains[next].steps.any(step => step.trigger.cause == change) {
      chains += @longer(chains[next], change, edit budget)
    }

    next += 1
  }

  chains
}

fn Wiring.longer(self, chain: Chain, cause: Cause, edit budget: Budget) -> List<Chain> {
  var chains = List<Chain>()
  for step in @by_cause.get(cause) else return chains {
    is_repeat = chain.steps.any(earlier => {
      earlier.rule_id == step.rule_id and earlier.effect.state == step.effect.state
    })

    if is_repeat { continue }

    budget.spend()
    if @followed_by(chain, step) is some(longer) { chains.push(longer) }
  }

  chains
}

// Returns none if the step can't happen there: its rule's window is closed, one of its conditions
// is false, or its device is already as it orders, so that nothing changes.
pub fn Wiring.followed_by(self, chain: Chain, step: Step) -> Chain? {
  runs_at = chain.delay + step.trigger.hold
  window = chain.window.overlap(step.rule.window.shifted(-runs_at))
  if window.is_empty() { return none }

  steps = chain.steps + [step]
  var assumes = chain.assumes
  for need in step.rule.needs {
    known = last_known(steps, :triggered, need.device)
    if not @may_be(need, runs_at, known, steps) { return none }
    if known is none { assumes.push(need) }
  }

  delay = chain.delay + step.delay
  known = last_known(steps, :about_to_order, step.effect.device)
  if not @may_be(step.effect.opposite(), delay, known, steps) { return none }

  Chain { cause: chain.cause, steps, delay, window, assumes }
}

// How far a chain's last rule has got.
type Stage = triggered | about_to_order

// `since` counts from the chain's cause.
data Known { state: State, since: Duration }

// Returns the latest that the steps' own triggers, conditions and orders tell us about a device.
fn last_known(steps: [Step], stage: Stage, device: DeviceId) -> Known? {
  var known: Known? = none, elapsed = 0s
  for at, step in steps {
    runs_at = elapsed + step.trigger.hold
    if step.trigger.cause is :change(change) and change.device == device {
      known = Known { state: change.state, since: runs_at }
    }

    if at == steps.size - 1 and stage is :triggered { break }

    if step.rule.needs.first_where(need => need.device == device) is some(need) {
      known = Known { state: need.state, since: runs_at }
    }

    earlier_orders = step.rule.orders[..step.order_index]
    if earlier_orders.last_where(order => order.device == device) is some(order) {
      known = match order.command {
        :turn(state) => Known { state, since: runs_at + order.delay }
        :toggle => none
      }
    }

    elapsed += step.delay
  }

  known
}

// A chain's changes also set off orders that aren't part of it, such as one that resets a relay. So
// a device may be in a state if nothing says otherwise, or if such an order could have landed
// since.
fn Wiring.may_be(self, wanted: DeviceState, now: Duration, known: Known?, steps: [Step]) -> Bool {
  latest = known else return true
  if latest.state == wanted.state { return true }

  var elapsed = 0s
  for at, step in steps {
    if @by_cause_and_effect.get((step.trigger.cause, wanted)) is some(others) {
      for other in others {
        is_accounted_for = other.rule_id == step.rule_id
          and (other.order_index <= step.order_index or at == steps.size - 1)
        if not is_accounted_for and latest.since <= elapsed + other.delay <= now { return true }
      }
    }

    elapsed += step.delay
  }

  false
}
