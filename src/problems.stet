// Searches a home's rules for loops and conflicts.
import ./chains { Budget, TooManyChains, Wiring }
import ./conflicts { Conflict }
import ./laps { Lap }
import ./rules { Cause, DeviceId, Rule, RuleId, Step }

// Enough for a change to pass through three devices, and back again the other way up.
pub const longest_chain = 6

// The work allowed for each length of chain, which takes about a second.
const allowance = 2_000_000

// Finding what the loops need gets about as long again, but counts its work in smaller units.
const lap_work_ratio = 4

pub type Finding = cycle(Lap) | conflict(Conflict)

pub fn Finding.cause(self) -> Cause {
  match self {
    :cycle(lap) => lap.chain.cause
    :conflict(conflict) => conflict.first.cause
  }
}

pub fn Finding.steps(self) -> List<Step> {
  match self {
    :cycle(lap) => lap.steps
    :conflict(conflict) => conflict.steps()
  }
}

// The steps that it can't do without. Those that only switch a loop's devices back are left out,
// since another rule might do that too.
pub fn Finding.links(self) -> List<Step> {
  if self is :cycle(lap) { lap.chain.steps } else { @steps() }
}

// The devices whose changes make up the finding, each once.
pub fn Finding.devices(self) -> List<DeviceId> {
  var involved = List<DeviceId>()
  if @cause() is :change(change) { involved.push(change.device) }
  for step in @steps() { involved.push_unique(step.effect.device) }
  involved
}

// The devices in its rules' conditions.
pub fn Finding.tested_devices(self) -> List<DeviceId> {
  @steps().flat_map(step => step.rule.needs.map(need => need.device))
}

// All the findings that involve just these rules. There are several if the rules name a group, and
// a loop has one for each step that it could begin with. A tangle has very many, so they're shared.
pub data Problem { rule_ids: List<RuleId>, findings: List<Frozen<Finding>> }

pub fn Problem.is_loop(self) -> Bool { @findings[0] is :cycle(_) }

pub fn Problem.is_within(self, rule_ids: [RuleId]) -> Bool { @rule_ids.all(id => rule_ids.has(id)) }

// Every chain of up to `max_steps` steps was followed. Loops come before conflicts.
pub data Search { problems: List<Problem>, max_steps: Int }

// This goes one step deeper at a time, so that a tangle can't hide the short chains elsewhere. If
// it runs out of work, it keeps all that it has found.
pub fn search(home_rules: [Rule], work: Int = allowance) -> Search {
  claim if result.max_steps >= 6 { Found.add_chains never failed }

  wiring = Wiring(home_rules)
  var found = Found { loops: Map(), conflicts: Map() }, max_steps = 0
  for length in 1..=longest_chain {
    found.add_chains(wiring, length, work) catch TooManyChains {} { break }
    max_steps = length
  }

  Search { problems: found.problems(), max_steps }
}

type ByRules = Map<List<RuleId>, List<Frozen<Finding>>>
data Found { loops: ByRules, conflicts: ByRules }

// Adds the findings whose longest chain has `length` steps.
fn Found.add_chains(edit self, wiring: Wiring, length: Int, work: Int) {
  var budget = Budget { left: work }, lap_budget = Budget { left: work * lap_work_ratio }
  for cause in wiring.causes() {
    from_cause = wiring.chains_from(cause, length, edit budget)
    for chain in from_cause {
      if chain.steps.size < length { continue }
      for lap in laps.around(chain, wiring, edit lap_budget) { file(:cycle(lap), edit @loops) }
    }

    for conflict in conflicts.among(from_cause, edit budget) {
      if max(conflict.first.steps.size, conflict.second.steps.size) == length {
        file(:conflict(conflict), edit @conflicts)
      }
    }
  }
}

fn file(take finding: Finding, edit by_rules: ByRules) {
  rule_ids = rules.ids_in(finding.steps())
  by_rules.get_or_insert(rule_ids, []).push(Frozen.of(finding))
}

// A loop keeps undoing its own orders, which isn't worth reporting separately. Which of its helpers
// are named isn't known until the history is, so conflicts with those are left to the verdict.
fn Found.problems(self) -> List<Problem> {
  loops = @loops.map((rule_ids, findings) => Problem { rule_ids, findings })
  chains = Set.of(loops.flat_map(each => each.findings.map(lap => rules.ids_in(lap.links()))))
  loops + @conflicts.filter_map((rule_ids, findings) => {
    problem = Problem { rule_ids, findings }
    if chains.any(chain => problem.is_within(chain)) { none } else { problem }
  })
}
