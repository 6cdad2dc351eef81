// Finds what a chain that comes back to its cause needs in order to keep going. Its devices have to
// be switched back and its conditions have to hold again, and so do those of the steps that see to
// it.
import ./budgets { Budget }
import ./chains { Chain, comes_back }
import ./rehearsal
import ./rules { Cause, DeviceState, RuleId, Step }
import ./two_rounds
import ./week { WeekSecond, Window }
import ./wirings { Wiring }

// All that a loop does before it's back where it began. That's one time round its rules, or two if
// it goes through a toggle (see two_rounds.stet). `steps` has the chain's own and those that it
// needs, each after one that sets it off. The last is the chain's last.
pub type Lap {
  pub readonly chain: Chain,
  pub readonly steps: List<Step>,
  pub readonly window: Window,     // when the chain's cause has to happen, for every rule to run
  helpers: ProofOnly<List<Step>>,  // the steps that aren't the chain's own
}
  claim comes_back(@chain)

  // The steps that are told are all that it took to keep the loop going when its rules were run.
  claim rehearsal.can_go_on(@chain, @helpers)
  claim every helper in @helpers { @steps.has(helper) }
  claim @steps.last() == @chain.steps.last() and every link in @chain.steps { @steps.has(link) }

  // No run has to take both sides of a branch. Each of the chain's own steps is set off by the one
  // before it, so no two of those are in one run.
  claim every a in @steps {
    every b in @steps {
      not rules.split_a_run(a, b) or (@chain.steps.has(a) and @chain.steps.has(b))
    }
  }

  // Every device is switched back, and every condition that's upset is made true again.
  claim every step in @steps { brings_about(@steps, step.effect.opposite()) }
  claim mends_its_needs(@steps, @chain.delay)

  claim every start: WeekSecond {
    @window.has(start) == can_run_from(start, @chain.cause, @steps)
  }

  // There's time for two laps.
  claim any start: WeekSecond {
    @window.has(start) and @window.has(week.later(start, @chain.delay.micros().ceil_div(1_000_000)))
  }

spec fn brings_about(steps: [Step], change: DeviceState) -> Bool {
  opaque

  any step in steps { step.effect == change }
}

spec fn mends_its_needs(steps: [Step], lap_time: Duration) -> Bool {
  opaque

  every step in steps {
    every need: DeviceState {
      if rules.asks_for(step, need) and is_upset(need, steps, lap_time) {
        brings_about(steps, need)
      }
    }
  }
}

// One of the steps needs the opposite, or its run is sure to give an order within two laps that may
// bring that about.
spec fn is_upset(need: DeviceState, steps: [Step], lap_time: Duration) -> Bool {
  opaque

  any step in steps {
    rules.asks_for(step, need.opposite())
      or rules.is_sure_to_order(step, need.opposite(), lap_time * 2)
  }
}

// If `cause` happens at `start`, each step is set off by it or by an earlier step, and its rule is
// then inside its window.
spec fn can_run_from(start: Int, cause: Cause, steps: [Step]) -> Bool {
  every at, step in steps {
    last_due(step.trigger.cause, cause, steps[..at]) is some(elapsed)
      and rules.may_run(step, start, elapsed)
  }
}

// How long after `cause` an event comes, by the last of the steps that brings it about.
spec fn last_due(event: Cause, cause: Cause, steps: [Step]) -> Duration? {
  last = steps.last() else return if event == cause { 0s } else { none }
  earlier = steps[..steps.size - 1]
  if event != :change(last.effect) { return last_due(event, cause, earlier) }
  (try last_due(last.trigger.cause, cause, earlier)) + last.delay
}

// Returns a lap for each of the smallest sets of rules that can keep `chain` going, and for
// each choice of their branches, since the history may show just one.
pub fn around(chain: Chain, wiring: Wiring, edit budget: Budget) -> List<Lap> {
  var laps = List<Lap>(), enough = List<(List<RuleId>, List<Step>)>(), pending = Deque<List<Step>>()
  if chain.cause != :change(chain.last().effect) { return [] }
  pending.push_back(chain.steps)
  while pending.pop_front() is some(steps) {
    // Helpers are only ever added after the chain's own steps.
    invariant every each in pending { chain.steps.is_prefix_of(each) }

    budget.spend(steps.size)
    rule_ids = rules.ids_in(steps)
    is_needless = enough.any(((found, branches)) => {
      found.size < rule_ids.size
        or (found == rule_ids and branches.all(one => steps.any(step => step.is_same(one))))
    })

    if is_needless { continue }

    match assess(steps, chain, wiring, edit budget) {
      :complete(lap) => {
        enough.push((rule_ids, steps.filter(step => step.is_in_branch())))
        laps.push(two_rounds.with_each_undoing(lap, steps, wiring, edit budget))
      }

      // Steps that need no new rule go first, so the sets of rules are tried smallest first.
      :needs_one_of(helpers) => for helper in helpers {
        if rule_ids.has(helper.rule_id) {
          pending.push_front(steps + [helper])
        } else {
          pending.push_back(steps + [helper])
        }
      }
    }
  }

  laps
}

pub type Progress = complete(Lap) | needs_one_of(List<Step>)

// `steps` are the chain's, and then the helpers that have been chosen so far.
pub fn assess(steps: [Step], chain: Chain, wiring: Wiring, edit budget: Budget) -> Progress {
  proved require comes_back(chain) and chain.steps.is_prefix_of(steps)
  claim if succeeds and result is :complete(lap) { lap.chain == chain }

  // Only the latest helper can lack a cause, since that's seen to before anything else.
  if steps[steps.size - 1].trigger.cause is :change(cause) and not makes(steps, cause) {
    return :needs_one_of(helpers_for(cause, steps, chain, wiring, edit budget))
  }

  helpers = steps[chain.steps.size..]
  if helpers.any(a => steps.any(b => a.excludes(b) or b.excludes(a))) { return :needs_one_of([]) }
  ordered = arrange(chain, helpers) else return :needs_one_of([])
  window = window_for(chain.cause, ordered)
  if window.overlap(window.shifted(-chain.delay)).is_empty() { return :needs_one_of([]) }

  // Starting with the change that's hardest to come by finds a dead end soonest.
  upset = upset_needs(steps, chain)
  choices = (steps.map(step => step.effect.opposite()) + upset)
    .filter(change => not makes(steps, change))
    .map(change => helpers_for(change, steps, chain, wiring, edit budget))
  if choices.min_by(each => each.size) is some(fewest) { return :needs_one_of(fewest) }

  prove every step in steps { makes(steps, step.effect.opposite()) }
  prove every need in upset { makes(steps, need) }
  prove every step: Step { ordered.has(step) == steps.has(step) }
  prove every step in ordered { chain.steps.has(step) or helpers.has(step) }
  prove every a in helpers {
    every b in ordered { not rules.split_a_run(a, b) and not rules.split_a_run(b, a) }
  }

  prove every change: DeviceState {
    brings_about(ordered, change) == brings_about(steps, change)
  } by {
    same_changes(ordered, steps, change)
  }

  proof still_mends(steps, ordered, chain.delay)

  if rehearsal.keeps_going(chain, helpers, edit budget) {
    return :complete(Lap { chain, steps: ordered, window, helpers: proof_only(helpers) })
  }

  // A condition that's made false twice in a lap may take a second rule to put it right.
  mended_once = upset.filter(need => helpers.count(helper => helper.effect == need) == 1)

  // And some other branch may have upset one that the steps' own ways leave alone.
  unmended = Set.of(steps.flat_map(step => step.needs())).keys().filter(need => {
    not makes(steps, need) and steps.any(step => step.may_order(need.opposite(), chain.delay * 2))
  })

  :needs_one_of(
    (mended_once + unmended + two_rounds.undone_once(steps, chain)).flat_map(
      need => helpers_for(need, steps, chain, wiring, edit budget)
    )
  )
}

proof fn same_changes(one: [Step], other: [Step], change: DeviceState) {
  require every step: Step { one.has(step) == other.has(step) }
  claim brings_about(one, change) == brings_about(other, change)
}

proof fn still_mends(one: [Step], other: [Step], lap_time: Duration) {
  require every step: Step { one.has(step) == other.has(step) }
  require mends_its_needs(one, lap_time)
  claim mends_its_needs(other, lap_time)

  prove every need: DeviceState {
    is_upset(need, one, lap_time) == is_upset(need, other, lap_time)
      and brings_about(one, need) == brings_about(other, need)
  }
}

fn makes(steps: [Step], change: DeviceState) -> Bool {
  claim result == brings_about(steps, change)

  steps.any(step => step.effect == change)
}

// The conditions that can't simply be left to hold, since one of the rules needs or orders the
// opposite.
fn upset_needs(steps: [Step], chain: Chain) -> List<DeviceState> {
  claim every step in steps {
    every need: DeviceState {
      if rules.asks_for(step, need) and is_upset(need, steps, chain.delay) { result.has(need) }
    }
  }

  Set.of(steps.flat_map(step => step.needs()))
    .keys()
    .filter(need => upsets(steps, need, chain.delay))
}

fn upsets(steps: [Step], need: DeviceState, lap_time: Duration) -> Bool {
  claim result == is_upset(need, steps, lap_time)

  steps.any(
    step => step.needs().has(need.opposite()) or step.must_order(need.opposite(), lap_time * 2)
  )
}

// Returns the further steps that could make a change, with the likeliest last.
pub fn helpers_for(
  change: DeviceState,
  steps: [Step],
  chain: Chain,
  wiring: Wiring,
  edit budget: Budget,
) -> List<Step> {
  var ready = List<Step>(), indirect = List<Step>()
  for helper in wiring.steps_to(change) {
    budget.spend()
    :change(cause) = helper.trigger.cause else continue
    if not rehearsal.is_in_time(helper.delay, chain) or steps.any(step => step.is_same(helper)) {
      continue
    }

    if makes(steps, cause) { ready.push(helper) } else { indirect.push(helper) }
  }

  // A rule that the steps already set off has no need of its other triggers, which may be many.
  indirect.retain(
    helper => ready.all(
      other => other.rule_id != helper.rule_id
        or other.trigger.id != helper.trigger.id
        or other.is_in_branch()
    )
  )
  indirect + ready
}

// Puts each helper after the step that sets it off. Returns none if one doesn't follow from the
// chain.
fn arrange(chain: Chain, take helpers: List<Step>) -> List<Step>? {
  claim if result is some(ordered) { ordered.last() == chain.steps.last() }
  claim if result is some(ordered) {
    every step: Step {
      ordered.has(step) == (chain.steps.has(step) or (old helpers).has(step))
    }
  }

  var ordered = List<Step>()
  for done, link in chain.steps {
    var causes: List<Cause> = [link.trigger.cause]
    while helpers.find_where(helper => causes.has(helper.trigger.cause)) is some(at) {
      invariant every step: Step {
        (ordered.has(step) or helpers.has(step))
          == (chain.steps[..done].has(step) or (old helpers).has(step))
      }

      causes.push(:change(helpers[at].effect))
      ordered.push(helpers.remove(at))
    }

    ordered.push(link)
  }

  if helpers.is_empty() { ordered } else { none }
}

// Returns when `cause` has to happen, for every step's rule to run.
fn window_for(cause: Cause, steps: [Step]) -> Window {
  claim every start: WeekSecond { result.has(start) == can_run_from(start, cause, steps) }

  var window = week.always(), elapsed = Map.of_pairs([(cause, 0s)])
  for at, step in steps {
    invariant every event: Cause { elapsed.get(event) == last_due(event, cause, steps[..at]) }
    invariant every start: WeekSecond {
      window.has(start) == can_run_from(start, cause, steps[..at])
    }

    caused_at = elapsed[step.trigger.cause]
    window = window.overlap(step.window_for_cause(caused_at))
    elapsed[:change(step.effect)] = caused_at + step.delay
  }

  window
}
