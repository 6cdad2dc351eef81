// A loop's rules may have branches that ask about things which the loop leaves alone: the hour,
// another device, or a condition that can't be read. A rehearsal needs one answer to each of these.
import ./answers { Answers, Asker, Fact }
import ./budgets { Budget }
import ./chains { Chain }
import ./rules { Cause, DeviceId, Rule, RuleId, Step, Trigger }
import ./sun
import ./ways { Test, Way }

// The rehearsal follows the states of `devices`, and takes everything else as `given`. `open`
// has the facts that were asked about on some way, but have no answer yet.
pub type Backdrop {
  chain: read Chain,
  steps: [Step],
  pub readonly devices: List<DeviceId>,
  given: Answers,
  pub readonly open: List<Fact> = [],
  pub readonly work: Size = 0,
}

pub fn Backdrop.new(chain: Chain, steps: [Step], take given: Answers) -> Backdrop {
  Backdrop { chain, steps, devices: followed_devices(steps), given }
}

// A rule may name a large group, so this leaves out the devices that the steps have no use for. But
// if the rules switch one that decides what they do to the others, that's kept.
fn followed_devices(steps: [Step]) -> List<DeviceId> {
  needed = steps.flat_map(step => step.needs().map(need => need.device) + [step.effect.device])
  var deciding = Set<DeviceId>()
  for step in steps {
    if step.rule.mode is :single(ends) { deciding.extend(ways.devices_tested(ends)) }
    for call in step.rule.calls {
      if call.mode is :single(ends) { deciding.extend(ways.devices_tested(ends)) }
    }

    for order in step.rule.orders {
      if needed.has(order.device) { deciding.extend(ways.devices_tested(order.ways)) }
    }
  }

  needed + deciding.keys().filter(device => {
    steps.any(step => step.rule.orders.any(order => order.device == device))
  })
}

// The answers that the steps' own ways need, under each sky that they can have. It's empty if they
// disagree.
pub fn least_answers(chain: Chain, steps: [Step], edit budget: Budget) -> List<Answers> {
  blank = Backdrop(chain, steps, Answers(sun.any_sky()))
  needed = steps.flat_map(step => {
    step.way().tests.filter_map(test => blank.as_fact(test, step.rule_id, step.trigger))
  })

  skies = sun.skies_for(chain.steps, blank.helpers(), edit budget)
  skies.filter_map(sky => Answers(sky).with_facts(needed))
}

fn Backdrop.helpers(self) -> [Step] { @steps[@chain.steps.size..] }

// Returns a way with just the tests that are left to the rehearsal, or none if no run takes it.
// One that's still open is only returned if it `is_welcome`.
pub fn Backdrop.resolve(
  edit self,
  way: Way,
  rule: Rule,
  rule_id: RuleId,
  trigger: Trigger,
  is_welcome: Bool,
) -> Way? {
  if way.trigger_id != trigger.id { return none }
  if way.tests.is_empty() { return way }
  @work += way.tests.size
  _ = try rule.run_by(trigger, way)

  var left = Way { ..way, tests: [] }, unanswered = List<Fact>()
  for test in way.tests {
    if @as_fact(test, rule_id, trigger) is some(fact) {
      if @given.denies(fact) { return none }
      if not @given.ensures(fact) { unanswered.push(fact) }
    } else if not test.comes_first() or trigger.cause != Cause.change(test.need() else continue) {
      left.tests.push(test)
    }
  }

  for fact in unanswered { @open.push_unique(fact) }
  if is_welcome or unanswered.is_empty() { left } else { none }
}

// Puts a test so that it can be compared with those of other runs, with its hours counted from the
// chain's cause. Returns none for a device that the rehearsal follows.
fn Backdrop.as_fact(self, test: Test, rule_id: RuleId, trigger: Trigger) -> Fact? {
  is_just_the_sun =
    test.sun is some(asked) and asked.if_passed is not none and asked.if_failed is not none
  if is_just_the_sun and sun.stands_still(@chain.steps, @helpers()) {
    return Fact { test: try test.of_the_sun() }
  }

  match test.question {
    :state(need, _) if @devices.has(need.device) => none
    :state(need, _) => Fact { test: Test { question: :state(need, 0) } }
    :hours(hours) => {
      reached_after = @due(trigger.cause) + trigger.hold + test.delay
      Fact { test: Test { question: :hours(hours.shifted(-reached_after)) } }
    }
    :unread(_, _) => Fact {
      test: Test { question: test.question },
      asker: Asker { rule_id, trigger },
    }
  }
}

// How long after the chain's cause the steps bring something about. Whatever they don't is taken to
// come along with that cause.
fn Backdrop.due(self, cause: Cause) -> Duration {
  var elapsed = Map.of_pairs([(@chain.cause, 0s)])
  for _ in @steps {
    for step in @steps {
      caused_at = elapsed.get(step.trigger.cause) else continue
      _ = elapsed.get_or_insert(:change(step.effect), caused_at + step.delay)
    }
  }

  elapsed.get(cause) else 0s
}

// Whether there are too many choices of answers to try them all.
pub fn Backdrop.is_wide_open(self) -> Bool { @open.size > 12 }

// Returns the answers to try next, with the likeliest last. What isn't one of the loop's steps can
// only get in its way, so a test is simply failed unless that would open some other way.
pub fn Backdrop.next_answers(self) -> List<Answers> {
  harmless = @open.filter(fact => {
    fact.test.hours() is none and not @open.any(other => other.denies(fact))
  })

  choices: List<List<Fact>> = if harmless.is_empty() {
    [[@open[0]], [@open[0].opposite()]]
  } else {
    [harmless.map(fact => fact.opposite())]
  }

  choices.filter_map(facts => @given.with_facts(facts)).filter(each => @allows_two_laps(each))
}

fn Backdrop.allows_two_laps(self, chosen: Answers) -> Bool {
  var window = copy chosen.hours() else return true
  for step in @steps {
    window = window.overlap(step.window_for_cause(@due(step.trigger.cause)))
  }

  window.meets(window.shifted(-@chain.delay))
}
