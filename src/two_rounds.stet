// A loop through a toggle has to go round its rules twice before it's back where it began. Say that
// one rule turns a plug on and off whenever a lamp changes, and another toggles the lamp whenever
// the plug turns on:
//
//   first round     lamp on  -> plug on -> lamp off
//   second round    lamp off -> plug on -> lamp on
//
// The ordinary search can't find that, since it never lets a rule give the same order twice. So
// this one joins two rounds into one chain, which is one lap. It's then rehearsed and looked for in
// the history like any other, though these places have to allow for its repeats:
// - problems.stet runs this search last, so that it can't cut the others short.
// - "Plug on" comes twice, so it has to be undone twice. laps.stet asks `undone_once` and
//   `with_each_undoing` for the second helper.
// - One step may be in both rounds, so `Play.maker_of` in rehearsal.stet asks whose turn it is.
// - One cause may be in both rounds, so history.stet has a step follow the latest (see `Origin`).
import ./budgets { Budget }
import ./chains { Chain, comes_back }
import ./laps { Lap }
import ./rules { Cause, DeviceState, Step }
import ./wirings { Wiring }

// The toggle, and the step that sets it off again.
const shortest_round = 2

pub const shortest_chain = 2 * shortest_round

// ## Finding the chains

// A chain may come to a toggle that undoes its cause, and then go round again until the same change
// toggles that back. Returns those that have `length` steps in all, each followed from every step
// of its first round.
pub fn chains_from(cause: Cause, length: Int, wiring: Wiring, edit budget: Budget) -> List<Chain> {
  :change(change) = cause else return []
  if not wiring.steps_to(change).any(step => step.flips()) { return [] }

  var found = List<Chain>()
  for first in chains.starting_with(cause, length - shortest_round, wiring, edit budget) {
    if first.last().effect != change.opposite() or not first.last().flips() { continue }
    for whole in second_rounds(first, length, wiring, edit budget) {
      for at in 0..first.steps.size {
        steps = whole.steps[at..] + whole.steps[..at]
        start = Chain(steps[0].trigger.cause)
        found.push(followed_by_all(start, steps, wiring, edit budget) else continue)
      }
    }
  }

  found
}

// The second round may repeat the first one's changes and orders, but not its own changes.
fn second_rounds(first: Chain, length: Int, wiring: Wiring, edit budget: Budget) -> List<Chain> {
  flip = first.last()
  var found = List<Chain>(), pending: List<Chain> = [first]
  while pending.pop() is some(chain) {
    is_last = chain.steps.size + 1 >= length
    for step in wiring.steps_from(:change(chain.last().effect)) {
      budget.spend()
      fits = if is_last {
        step.flips()
          and step.trigger.cause == flip.trigger.cause
          and step.effect == flip.effect.opposite()
      } else {
        step.effect.device != flip.effect.device
          and chain.steps[first.steps.size..].all(earlier => earlier.effect != step.effect)
      }

      if not fits { continue }
      longer = chain.followed_by(step, wiring, edit budget) else continue
      if is_last { found.push(longer) } else { pending.push(longer) }
    }
  }

  found
}

// Returns none unless the steps can all happen after the chain, in this order.
fn followed_by_all(chain: Chain, steps: [Step], wiring: Wiring, edit budget: Budget) -> Chain? {
  next = steps.first() else return chain
  latest = if chain.steps.is_empty() { chain.cause } else { Cause.change(chain.last().effect) }
  if next.trigger.cause != latest { panic("each step sets off the next") }
  longer = try chain.followed_by(next, wiring, edit budget)
  followed_by_all(longer, steps[1..], wiring, edit budget)
}

// ## Undoing what comes twice

// The changes that undo one which the chain makes twice, if just one of `steps` makes them, and the
// chain doesn't set that off twice. A chain of one round has none.
pub fn undone_once(steps: [Step], chain: Chain) -> List<DeviceState> {
  changes = chain.steps.map(step => step.effect)
  repeats = Set.of(changes).keys().filter(change => changes.count(each => each == change) > 1)
  repeats.map(change => change.opposite()).filter(change => {
    steps.filter(step => step.effect == change) is [only]
      and not (only.trigger.cause is :change(cause) and repeats.has(cause))
  })
}

// One of the two steps that undo a change may be enough to find a lap's rules. This adds the other,
// if their runs give that order anyway. `steps` are those that the lap was made from.
pub fn with_each_undoing(take lap: Lap, steps: [Step], wiring: Wiring, edit budget: Budget) -> Lap {
  proved require comes_back(lap.chain) and lap.chain.steps.is_prefix_of(steps)

  for change in undone_once(steps, lap.chain) {
    for helper in laps.helpers_for(change, steps, lap.chain, wiring, edit budget) {
      is_given = steps.any(step => {
        (step.rule_id, step.trigger) == (helper.rule_id, helper.trigger)
          and step.must_take(helper.way())
      })

      more = steps + [helper]
      if is_given and laps.assess(more, lap.chain, wiring, edit budget) is :complete(fuller) {
        return with_each_undoing(fuller, more, wiring, edit budget)
      }
    }
  }

  lap
}
