// Searches a home's rules for loops and conflicts.
import ./budgets { Allowance, Budget, TooManyChains }
import ./chains { Chain }
import ./chases { Chase }
import ./clusters
import ./conflicts { Clash, Conflict }
import ./laps { Lap }
import ./rules { Cause, DeviceId, Rule, RuleId, Step }
import ./two_rounds
import ./wirings { Wiring }

// Enough for a change to pass through three devices, and back again the other way up.
const longest_chain = 6

pub type Finding = cycle(Lap) | chase(Chase) | conflict(Conflict)

pub fn Finding.cause(self) -> Cause {
  match self {
    :cycle(lap) => lap.chain.cause
    :chase(chase) => chase.first.cause
    :conflict(conflict) => conflict.first.cause
  }
}

pub fn Finding.steps(self) -> List<Step> {
  match self {
    :cycle(lap) => lap.steps
    :chase(chase) => chase.steps()
    :conflict(conflict) => conflict.steps()
  }
}

// The steps that it can't do without. Those that only switch a loop's devices back are left out,
// since another rule might do that too.
pub fn Finding.links(self) -> List<Step> {
  if self is :cycle(lap) { lap.chain.steps } else { @steps() }
}

// The device that a conflict is over.
pub fn Finding.contested(self) -> DeviceId? {
  if self is :conflict(conflict) { conflict.device() } else { none }
}

// How many steps its longest chain has.
fn Finding.length(self) -> Size {
  match self {
    :cycle(lap) => lap.chain.steps.size
    :chase(chase) => chase.first.steps.size
    :conflict(conflict) => max(conflict.first.steps.size, conflict.second.steps.size)
  }
}

// All that happens in it: each cause, followed by the changes that it leads to.
pub fn Finding.events(self) -> List<Cause> {
  claim if self is :chase(chase) {
    every step in chase.first.steps + chase.second.steps { result.has(:change(step.effect)) }
  }

  match self {
    :chase(chase) => events_of_both(chase.first, chase.second)
    :conflict(conflict) if conflict.lag != 0s => events_of_both(conflict.first, conflict.second)
    :cycle(_) | :conflict(_) => events_of(@cause(), @steps())
  }
}

fn events_of_both(first: Chain, second: Chain) -> List<Cause> {
  events_of(first.cause, first.steps) + events_of(second.cause, second.steps)
}

fn events_of(cause: Cause, steps: [Step]) -> List<Cause> {
  claim every step in steps { result.has(:change(step.effect)) }

  [cause] + steps.map(step => Cause.change(step.effect))
}

// The devices whose changes make up the finding, each once.
pub fn Finding.devices(self) -> List<DeviceId> {
  claim every event in @events() {
    if event is :change(change) { result.has(change.device) }
  }

  var involved = List<DeviceId>()
  for event in @events() {
    if event is :change(change) { involved.push_unique(change.device) }
  }

  involved
}

// The devices whose histories decide whether it happened. Those are its own, and the ones in the
// conditions of its rules and of the branches that it takes.
pub fn Finding.witnesses(self) -> List<DeviceId> {
  @devices() + @steps().flat_map(step => step.needs().map(need => need.device))
}

// All the findings that involve just these rules. There are several if the rules name a group, and
// a loop has one for each step that it could begin with. A tangle has very many, so they're shared.
pub data Problem { rule_ids: List<RuleId>, findings: List<Frozen<Finding>> }

pub fn Problem.with_just(self, take findings: List<Frozen<Finding>>) -> Problem {
  Problem { rule_ids: @rule_ids, findings }
}

pub fn Problem.is_loop(self) -> Bool { @findings[0] is not :conflict(_) }

// The devices of all its findings.
pub fn Problem.devices(self) -> Set<DeviceId> {
  claim every finding in @findings {
    every event in finding.events() {
      if event is :change(change) { result.has(change.device) }
    }
  }

  Set.of(@findings.flat_map(each => each.devices()))
}

pub fn Problem.is_within(self, rule_ids: [RuleId]) -> Bool { @rule_ids.all(id => rule_ids.has(id)) }

// A cluster of rules in which only the chains of up to `max_steps` steps were all followed. Those
// with the most steps come first.
pub data Tangle { rule_ids: List<RuleId>, max_steps: Int }

// Rules that clash only as a delay carries an order from one window into another, and over what.
pub type Carryovers = Map<List<RuleId>, Set<DeviceId>>

// In `problems`, loops come before conflicts. `chases` are only problems if the history shows them,
// and those that go round the most devices come first.
pub data Search {
  problems: List<Problem>,
  chases: List<Problem>,
  carryovers: Carryovers,
  tangles: List<Tangle>,
}

// Each cluster has its own allowance, and is searched one step deeper at a time, so that a tangle
// can hide only its own longer chains. If the work runs out, all that was found is kept.
pub fn search(home_rules: [Rule], work: Int = budgets.usual_work) -> Search {
  claim if result.tangles.is_empty() {
    longest_chain >= 6 and Found.add_chains never failed and Found.add_two_rounds never failed
  }

  var found = Found {}, tangles = List<Tangle>()
  for steps in clusters.of(home_rules) {
    wiring = Wiring(steps)
    var max_steps = longest_chain
    for length in 1..=longest_chain {
      found.add_chains(steps, wiring, length, work) catch TooManyChains {} {
        max_steps = length - 1
        break
      }
    }

    // These come last, so that they can't cut the others short.
    for length in two_rounds.shortest_chain..=max_steps {
      found.add_two_rounds(wiring, length, work) catch TooManyChains {} {
        max_steps = length - 1
        break
      }
    }

    if max_steps < longest_chain {
      tangles.push(Tangle { rule_ids: busiest_first(steps), max_steps })
    }
  }

  Search {
    problems: in_order(found.problems(), home_rules),
    chases: as_problems(found.chases).sorted_by(problem => -problem.findings[0].length()),
    carryovers: found.carryovers_alone(),
    tangles,
  }
}

fn busiest_first(steps: [Step]) -> List<RuleId> {
  var counts = Map<RuleId, Int>()
  for step in steps { counts.increment(step.rule_id) }
  counts.keys().sorted_by(id => -counts[id])
}

// Whichever cluster they're in, shorter problems come first, and then those whose cause is the
// earlier among the rules' triggers.
fn in_order(take problems: List<Problem>, home_rules: [Rule]) -> List<Problem> {
  var positions = Map<Cause, Size>()
  for rule in home_rules {
    if rule.orders.is_empty() { continue }
    for trigger in rule.triggers { _ = positions.get_or_insert(trigger.cause, positions.size) }
  }

  problems.sort_by(problem => {
    first = problem.findings[0]
    (not problem.is_loop(), first.length(), positions[first.cause()])
  })

  problems
}

type ByRules = Map<List<RuleId>, List<Frozen<Finding>>>

data Found {
  loops: ByRules = Map(),
  chases: ByRules = Map(),
  conflicts: ByRules = Map(),
  carryovers: Carryovers = Map(),
}

// Adds the findings whose longest chain has `length` steps.
fn Found.add_chains(edit self, steps: [Step], wiring: Wiring, length: Int, work: Int) {
  var allowance = Allowance(work), timed = List<Frozen<Chain>>()
  for cause in wiring.causes() {
    from_cause = chains.shared(chains.starting_with(cause, length, wiring, edit allowance.chains))
    for chain in from_cause {
      if chain.steps.size == length { @add_laps(chain, wiring, edit allowance.laps) }
    }

    @add_clashes(conflicts.among(from_cause, edit allowance.chains), length)
    if cause is :clock(_) { timed += from_cause }
  }

  @add_clashes(conflicts.across_times(timed, edit allowance.chains), length)

  // Chases get a budget of their own, so as to take none from the rest.
  var budget = Budget { left: work }
  for chase in chases.among(steps, length, edit budget) { file(:chase(chase), edit @chases) }
}

// Adds the loops of `length` steps that take two rounds, one for each way that a toggle goes.
fn Found.add_two_rounds(edit self, wiring: Wiring, length: Int, work: Int) {
  var allowance = Allowance(work)
  for cause in wiring.causes() {
    for chain in two_rounds.chains_from(cause, length, wiring, edit allowance.chains) {
      @add_laps(chain, wiring, edit allowance.laps)
    }
  }
}

fn Found.add_laps(edit self, chain: Chain, wiring: Wiring, edit budget: Budget) {
  for lap in laps.around(chain, wiring, edit budget) { file(:cycle(lap), edit @loops) }
}

fn Found.add_clashes(edit self, take clashes: List<Clash>, length: Int) {
  for clash in take clashes {
    match take clash {
      :conflict(conflict) => {
        finding = Finding.conflict(conflict)
        if finding.length() == length { file(finding, edit @conflicts) }
      }
      :carryover(rule_ids, device) => _ = @carryovers.get_or_insert(rule_ids, Set()).add(device)
    }
  }
}

fn file(take finding: Finding, edit by_rules: ByRules) {
  rule_ids = rules.ids_in(finding.steps())
  by_rules.get_or_insert(rule_ids, []).push(Frozen.of(finding))
}

fn as_problems(by_rules: ByRules) -> List<Problem> {
  by_rules.map((rule_ids, findings) => Problem { rule_ids, findings })
}

// A loop keeps undoing its own orders, which isn't worth reporting separately. Which of its helpers
// are named isn't known until the history is, so conflicts with those are left to the verdict.
fn Found.problems(self) -> List<Problem> {
  loops = as_problems(@loops)
  rings = Set.of(loops.flat_map(each => each.findings.map(lap => rules.ids_in(lap.links()))))
  loops + as_problems(@conflicts).filter(problem => not rings.any(ring => problem.is_within(ring)))
}

// Rules may conflict by one branch and only carry a clash over by another, which is one problem.
fn Found.carryovers_alone(self) -> Carryovers {
  Map.of_pairs(@carryovers.filter_map((rule_ids, devices) => {
    findings = @conflicts.get(rule_ids) else return (copy rule_ids, copy devices)
    left = devices.filter(device => not findings.any(each => each.contested() == device))
    if left.is_empty() { none } else { (copy rule_ids, left) }
  }))
}
