// Follows a cause from rule to rule, keeping only the chains whose steps can all happen.
import ./budgets { Budget }
import ./help { Help }
import ./rules { Cause, DeviceState, Step }
import ./states { Stage, last_known }
import ./week { WeekSecond, Window }
import ./wirings { Wiring }

// Each step is set off by the change that the one before it made.
pub type Chain {
  pub readonly cause: Cause,
  pub readonly steps: List<Step>,
  pub readonly delay: Duration,             // from the cause to the last change
  pub readonly window: Window,              // when the cause has to happen, for every rule to run
  pub readonly assumes: List<DeviceState>,  // what has to be so already

  // It comes back to its cause, but only an order from an earlier lap switches that device back.
  pub readonly needs_lap_before: Bool = false,

  // Where it relies on other orders to switch a device, and those are in branches.
  leans_on: List<Help> = [],
}
  claim every at, step in @steps { step.trigger.cause == event(@cause, @steps, at) }
  claim @delay == duration_of(@steps)
  claim every start: WeekSecond { @window.has(start) == can_begin_at(start, @cause, @steps) }

// A chain's events are its cause, and then each step's change.
pub spec fn event(cause: Cause, steps: [Step], at: Int) -> Cause {
  if 0 < at <= steps.size { :change(steps[at - 1].effect) } else { cause }
}

pub spec fn duration_of(steps: [Step]) -> Duration {
  last = steps.last() else return 0s
  duration_of(steps[..steps.size - 1]) + last.delay
}

// The cause can happen at `start`, and every rule is then inside its window when its turn comes.
pub spec fn can_begin_at(start: Int, cause: Cause, steps: [Step]) -> Bool {
  (if cause is :clock(second) { start % 86_400 == second })
    and every at, step in steps { rules.may_run(step, start, duration_of(steps[..at])) }
}

pub spec fn comes_back(chain: Chain) -> Bool {
  chain.steps.last() is some(last) and chain.cause == :change(last.effect)
}

pub fn Chain.last(self) -> read Step { @steps.last() else panic("a chain has a step") }

// Each step, with when it's set off if the chain's cause comes at `start`.
pub fn Chain.timed(self, start: Duration) -> List<(read Step, Duration)> {
  var all = List<(read Step, Duration)>(), caused_at = start
  for step in @steps {
    all.push((step, caused_at))
    caused_at += step.delay
  }

  all
}

// A chain that has no steps yet.
pub fn Chain.new(cause: Cause) -> Chain {
  window = match cause {
    :change(_) => week.always()
    :clock(second) => week.daily_at(second)
  }

  Chain { cause, steps: [], delay: 0s, window, assumes: [] }
}

// No rule orders the same state twice in one round, though a second round may repeat the first (see
// two_rounds.stet). A rule that chooses its orders by its trigger does the work of several.
pub fn Chain.would_repeat(self, step: Step) -> Bool {
  @steps.any(earlier => {
    earlier.rule_id == step.rule_id
      and earlier.effect.state == step.effect.state
      and (earlier.trigger.id == step.trigger.id or earlier.order_index == step.order_index)
  })
}

pub fn Chain.has_branches(self) -> Bool { @steps.any(step => step.is_in_branch()) }

// Whether its cause may have to be switched straight back to get it going. A branch that would do
// that might never be taken.
pub fn Chain.openings(self) -> List<Bool> {
  if @needs_lap_before or @leans_on.is_empty() { [@needs_lap_before] } else { [false, true] }
}

// Whether a step needs a run to take a branch that this chain needs it not to.
pub fn Chain.bars(self, step: Step) -> Bool {
  step.is_in_branch() and (@steps.any(own => own.excludes(step)) or @loses_help_to(step))
}

fn Chain.loses_help_to(self, step: Step) -> Bool {
  step.is_in_branch() and @leans_on.any(routes => {
    routes.all(route => route.any(helper => helper.excludes(step)))
  })
}

// Whether two chains from one cause need some run to take branches that exclude each other.
pub fn Chain.parts_from(self, other: Chain) -> Bool {
  claim if not result {
    every a in @steps {
      every b in other.steps { not rules.split_a_run(a, b) }
    }
  }

  other.steps.any(step => @bars(step)) or (@leans_on + other.leans_on).any(routes => {
    routes.all(route => route.any(step => @bars(step) or other.bars(step)))
  })
}

// Adds a step, whatever state the devices are in. Returns none if its window is closed by then.
pub fn Chain.then(self, step: Step) -> Chain? {
  proved require step.trigger.cause == event(@cause, @steps, @steps.size)
  claim if result is some(longer) { longer.cause == @cause and longer.steps == @steps + [step] }

  window = @window.overlap(step.window_for_cause(@delay))
  if window.is_empty() { return none }
  Chain { ..copy self, steps: @steps + [step], window, delay: @delay + step.delay }
}

// A chain in a tangle is in very many conflicts, which share it.
pub fn shared(take all: List<Chain>) -> List<Frozen<Chain>> {
  var frozen = List<Frozen<Chain>>()
  for chain in take all { frozen.push(Frozen.of(chain)) }
  frozen
}

// Returns the chains of up to `max_steps` steps that begin with `cause`, shortest first. A chain
// ends where it repeats a change, and no rule gives the same order twice in it.
pub fn starting_with(
  cause: Cause,
  max_steps: Int,
  wiring: Wiring,
  edit budget: Budget,
) -> List<Chain> {
  claim if succeeds {
    every chain in result { chain.cause == cause and not chain.steps.is_empty() }
  }

  var chains = Chain(cause).each_longer(cause, wiring, edit budget), next = 0
  while next < chains.size and chains[next].steps.size < max_steps {
    change = Cause.change(chains[next].last().effect)
    if not chains[next].steps.any(step => step.trigger.cause == change) {
      chains += chains[next].each_longer(change, wiring, edit budget)
    }

    next += 1
  }

  chains
}

// Returns the chain with each step that can come next. `latest` is the last of its events.
fn Chain.each_longer(self, latest: Cause, wiring: Wiring, edit budget: Budget) -> List<Chain> {
  proved require latest == event(@cause, @steps, @steps.size)
  claim if succeeds {
    every each in result { each.cause == @cause and not each.steps.is_empty() }
  }

  var chains = List<Chain>()
  for step in wiring.steps_from(latest) {
    if @would_repeat(step) { continue }

    budget.spend()
    if @followed_by(step, wiring, edit budget) is some(longer) { chains.push(longer) }
  }

  chains
}

// Returns none if the step can't happen there: its rule's window is closed, one of its conditions
// is false, or its device is already as it orders, so that nothing changes.
pub fn Chain.followed_by(self, step: Step, wiring: Wiring, edit budget: Budget) -> Chain? {
  proved require step.trigger.cause == event(@cause, @steps, @steps.size)
  claim if succeeds and result is some(longer) {
    longer.cause == @cause and longer.steps == @steps + [step]
  }

  // Each of a chain's own steps has a run to itself, so only its help can be in another branch.
  if @loses_help_to(step) { return none }
  var longer = try @then(step)
  for need in step.rule.needs {
    if last_known(longer.steps, :triggered, need.device) is some(known) {
      longer.leans_on += try help.towards(need, known, :triggered, longer, wiring, edit budget)
    } else {
      longer.assumes.push(need)
    }
  }

  for test in step.way().tests {
    need = test.need() else continue
    stage = Stage.at(test.point())
    if last_known(longer.steps, stage, need.device) is some(known) {
      if known.may_have_changed(need, test, states.time_of(stage, longer), wiring) { continue }
      longer.leans_on += try help.towards(need, known, stage, longer, wiring, edit budget)
    } else {
      longer.assumes.push(need)
    }
  }

  stage = Stage.at(step.point())
  known = last_known(longer.steps, stage, step.effect.device) else return longer
  before = step.effect.opposite()
  if help.towards(before, known, stage, longer, wiring, edit budget) is some(helpers) {
    longer.leans_on += helpers
    return longer
  }

  if @cause != :change(step.effect) { return none }
  longer.leans_on += try help.towards(before, known, stage, longer, wiring, edit budget, lap: :next)
  longer.needs_lap_before = true
  longer
}
