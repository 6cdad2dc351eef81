// Finds devices that copy each other. They usually settle, but real devices are slow, so after a
// quick flick an "on" and an "off" can follow each other round them forever.
import ./budgets { Budget }
import ./chains { Chain }
import ./rules { Cause, DeviceState, Step }
import ./sun
import ./wirings { Wiring }

// Two chains that each come back to their cause, and make the opposite changes. Each may begin at
// any of the devices.
pub type Chase { pub readonly first: Frozen<Chain>, pub readonly second: Frozen<Chain> }
  claim chains.comes_back(@first) and chains.comes_back(@second)
  claim undoes(@first, @second) and undoes(@second, @first)

spec fn undoes(one: Chain, other: Chain) -> Bool {
  every theirs in other.steps {
    any mine in one.steps { mine.effect == theirs.effect.opposite() }
  }
}

pub fn Chase.steps(self) -> List<Step> { @first.steps + @second.steps }

// Keeps the steps that copy a change, where the opposite change is copied too.
fn copying(steps: [Step]) -> Wiring {
  hops = Set.of(steps.filter_map(step => hop(step)))
  Wiring(
    steps.filter(
      step => hop(step) is some((from, to)) and hops.has((from.opposite(), to.opposite()))
    )
  )
}

// A toggle copies nothing, since what it does depends on its own device.
fn hop(step: Step) -> (DeviceState, DeviceState)? {
  :change(cause) = step.trigger.cause else return none
  if step.order().command is :toggle { none } else { (cause, step.effect) }
}

// Returns the chases that go round `length` devices.
pub fn among(steps: [Step], length: Int, edit budget: Budget) -> List<Chase> {
  wiring = copying(steps)
  var by_route = Map<List<DeviceState>, List<Chain>>()
  for cause in wiring.causes() {
    invariant are_filed(by_route)

    for ring in rings_from(cause, length, wiring, edit budget) {
      by_route.get_or_insert(route(ring), []).push(ring)
    }
  }

  var found = List<Chase>()
  for changes, firsts in by_route {
    if changes[0].state is :off { continue }
    opposites = changes.map(change => change.opposite())
    seconds = by_route.get(opposites) else continue
    prove every change in changes { opposites.has(change.opposite()) }
    prove every change in opposites { changes.has(change.opposite()) }
    for first in firsts {
      for second in seconds {
        budget.spend(first.steps.size + second.steps.size)
        prove makes_just(first, changes) and makes_just(second, opposites)
        if could_go_on(first, second, edit budget) {
          found.push(Chase { first: Frozen.of(first), second: Frozen.of(second) })
        }
      }
    }
  }

  found
}

// Returns the chains that go from `cause` round `length` devices and back to it. They take no
// account of the devices' states, since another chain may be switching those back.
fn rings_from(cause: Cause, length: Int, wiring: Wiring, edit budget: Budget) -> List<Chain> {
  claim if succeeds {
    every ring in result { chains.comes_back(ring) }
  }

  var rings = List<Chain>(), pending: List<(Chain, Cause)> = [(Chain(cause), cause)]
  while pending.pop() is some((chain, latest)) {
    invariant every (each, end) in pending {
      each.cause == cause and end == chains.event(cause, each.steps, each.steps.size)
    }

    for step in wiring.steps_from(latest) {
      if chain.would_repeat(step) { continue }

      budget.spend()
      if chain.steps.any(earlier => earlier.effect.device == step.effect.device) { continue }
      change = Cause.change(step.effect)
      if chain.steps.size + 1 < length {
        pending.push((chain.then(step) else continue, change))
      } else if change == cause {
        rings.push(chain.then(step) else continue)
      }
    }
  }

  rings
}

spec fn are_filed(by_route: Map<List<DeviceState>, List<Chain>>) -> Bool {
  every changes, rings in by_route {
    every ring in rings { chains.comes_back(ring) and makes_just(ring, changes) }
  }
}

spec fn makes_just(ring: Chain, changes: [DeviceState]) -> Bool {
  (every step in ring.steps { changes.has(step.effect) }) and every change in changes {
    any step in ring.steps { step.effect == change }
  }
}

// A ring's changes, from its lowest device on, so that it's the same wherever it begins.
fn route(ring: Chain) -> List<DeviceState> {
  claim makes_just(ring, result)

  changes = ring.steps.map(step => step.effect)
  lowest = changes.find_min_by(change => change.device) else panic("a chain has a step")
  changes[lowest..] + changes[..lowest]
}

// A chase lives on the devices' own lateness, so it can't be rehearsed as other loops are. This
// rules out the ones that their own rules would stop, however late the devices were.
fn could_go_on(first: Chain, second: Chain, edit budget: Budget) -> Bool {
  window = first.window.overlap(second.window)
  lap_time = min(longest_lap(first), longest_lap(second))
  steps = first.steps + second.steps
  window.meets(window.shifted(-first.delay))
    and max(first.delay, second.delay) <= lap_time * 2
    and steps.all(step => {
      step.busy_time() <= lap_time
        and step.needs().all(need => can_keep_holding(need, steps, lap_time * 2))
    })
    and not sun.skies_for(steps, [], edit budget).is_empty()
}

fn longest_lap(ring: Chain) -> Duration { ring.delay + rules.slack * ring.steps.size }

// Nothing upsets a condition, or else one of the rules puts it right in time.
fn can_keep_holding(need: DeviceState, steps: [Step], limit: Duration) -> Bool {
  is_upset = steps.any(step => {
    step.needs().has(need.opposite()) or step.must_order(need.opposite(), limit)
  })

  not is_upset or steps.any(step => step.may_order(need, limit))
}
