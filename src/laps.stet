// Finds what a chain that comes back to its cause needs in order to keep going. Its devices have to
// be switched back and its conditions have to hold again, and so do those of the steps that see to
// it.
import ./chains { Budget, Chain, Wiring }
import ./rehearsal
import ./rules { Cause, DeviceState, RuleId, Step }
import ./week { Window }

// One time round a loop. `steps` has the chain's own and those that it needs, each after the one
// that sets it off. The last is the chain's last.
pub type Lap {
  pub readonly chain: Chain,
  pub readonly steps: List<Step>,
  pub readonly window: Window,  // when the chain's cause has to happen, for every rule to run
}

// Returns a lap for each of the smallest sets of rules that can keep `chain` going.
pub fn around(chain: Chain, wiring: Wiring, edit budget: Budget) -> List<Lap> {
  var laps = List<Lap>(), enough = List<List<RuleId>>(), pending = Deque<List<Step>>()
  if chain.cause == :change(chain.last().effect) { pending.push_back(chain.steps) }
  while pending.pop_front() is some(steps) {
    budget.spend(steps.size)
    rule_ids = rules.ids_in(steps)
    if enough.any(found => found == rule_ids or found.size < rule_ids.size) { continue }

    match assess(steps, chain, wiring, edit budget) {
      :complete(lap) => {
        enough.push(rule_ids)
        laps.push(lap)
      }

      // Steps that need no new rule go first, so the sets of rules are tried smallest first.
      :needs_one_of(helpers) => for helper in helpers {
        if rule_ids.has(helper.rule_id) {
          pending.push_front(steps + [helper])
        } else {
          pending.push_back(steps + [helper])
        }
      }
    }
  }

  laps
}

type Progress = complete(Lap) | needs_one_of(List<Step>)

// `steps` are the chain's, and then the helpers that have been chosen so far.
fn assess(steps: [Step], chain: Chain, wiring: Wiring, edit budget: Budget) -> Progress {
  // Only the latest helper can lack a cause, since that's seen to before anything else.
  if steps[steps.size - 1].trigger.cause is :change(cause) and not makes(steps, cause) {
    return :needs_one_of(ways_to(cause, steps, chain, wiring, edit budget))
  }

  helpers = steps[chain.steps.size..]
  lap = arrange(chain, helpers) else return :needs_one_of([])

  // Starting with the change that's hardest to come by finds a dead end soonest.
  upset = upset_needs(steps, chain)
  ways = (steps.map(step => step.effect.opposite()) + upset)
    .filter(change => not makes(steps, change))
    .map(change => ways_to(change, steps, chain, wiring, edit budget))
  if ways.min_by(each => each.size) is some(fewest) { return :needs_one_of(fewest) }
  if rehearsal.keeps_going(chain, helpers, edit budget) { return :complete(lap) }

  // A condition that's made false twice in a lap may take a second rule to put it right.
  mended_once = upset.filter(need => helpers.count(helper => helper.effect == need) == 1)
  :needs_one_of(mended_once.flat_map(need => ways_to(need, steps, chain, wiring, edit budget)))
}

fn makes(steps: [Step], change: DeviceState) -> Bool { steps.any(step => step.effect == change) }

// The conditions that can't simply be left to hold, since one of the rules needs or orders the
// opposite.
fn upset_needs(steps: [Step], chain: Chain) -> List<DeviceState> {
  Set.of(steps.flat_map(step => step.rule.needs)).keys().filter(need => steps.any(step => {
    step.rule.needs.has(need.opposite()) or step.rule.orders.any(order => {
      order.device == need.device
        and order.command != :turn(need.state)
        and rehearsal.is_in_time(step.trigger.hold + order.delay, chain)
    })
  }))
}

// Returns the further steps that could make a change, with the likeliest last.
fn ways_to(
  change: DeviceState,
  steps: [Step],
  chain: Chain,
  wiring: Wiring,
  edit budget: Budget,
) -> List<Step> {
  var ready = List<Step>(), indirect = List<Step>()
  for way in wiring.steps_to(change) {
    budget.spend()
    :change(cause) = way.trigger.cause else continue
    if not rehearsal.is_in_time(way.delay, chain) or steps.any(step => step.is_same(way)) {
      continue
    }

    if makes(steps, cause) { ready.push(way) } else { indirect.push(way) }
  }

  // A rule that the steps already set off has no need of its other triggers, which may be many.
  indirect.retain(way => ready.all(other => other.rule_id != way.rule_id))
  indirect + ready
}

// Returns none if some helper doesn't follow from the chain, or there's no time when the rules can
// all run for two laps.
fn arrange(chain: Chain, take helpers: List<Step>) -> Lap? {
  var ordered = List<Step>()
  for link in chain.steps {
    var causes: List<Cause> = [link.trigger.cause]
    while helpers.find_where(helper => causes.has(helper.trigger.cause)) is some(at) {
      causes.push(:change(helpers[at].effect))
      ordered.push(helpers.remove(at))
    }

    ordered.push(link)
  }

  if not helpers.is_empty() { return none }

  var window = week.always(), elapsed = Map.of_pairs([(chain.cause, 0s)])
  for step in ordered {
    caused_at = elapsed[step.trigger.cause]
    window = window.overlap(step.window_for_cause(caused_at))
    _ = elapsed.get_or_insert(:change(step.effect), caused_at + step.delay)
  }

  if window.overlap(window.shifted(-chain.delay)).is_empty() { return none }
  Lap { chain, steps: ordered, window }
}
