// Searches a home's rules for loops and conflicts.
import ./chains { Budget, Chain, TooManyChains, Wiring }
import ./conflicts { Conflict }
import ./rules { Cause, DeviceId, Rule, RuleId, Step }

// Enough for a change to pass through three devices, and back again the other way up.
pub const longest_chain = 6

// A few seconds of searching.
const allowance = 2_000_000

pub type Finding = cycle(Chain) | conflict(Conflict)

pub fn Finding.cause(self) -> Cause {
  match self {
    :cycle(chain) => chain.cause
    :conflict(conflict) => conflict.first.cause
  }
}

pub fn Finding.steps(self) -> List<Step> {
  match self {
    :cycle(chain) => chain.steps
    :conflict(conflict) => conflict.steps()
  }
}

// The devices whose changes make up the finding, each once.
pub fn Finding.devices(self) -> List<DeviceId> {
  var involved = List<DeviceId>()
  if @cause() is :change(change) { involved.push(change.device) }
  for step in @steps() { involved.push_unique(step.effect.device) }
  involved
}

// All the findings that involve just these rules. There are several if the rules name a group, and
// a loop has one for each step that it could begin with.
pub data Problem { rule_ids: List<RuleId>, findings: List<Finding> }

pub fn Problem.is_loop(self) -> Bool { @findings[0] is :cycle(_) }

// Every chain of up to `max_steps` steps was followed. Loops come before conflicts.
pub data Search { problems: List<Problem>, max_steps: Int }

// Where the rules are too tangled for the longest chains, this settles for shorter ones.
pub fn search(home_rules: [Rule], work: Int = allowance) -> Search {
  wiring = Wiring(home_rules)
  var found = Search { problems: [], max_steps: 0 }
  for max_steps in 1..=longest_chain {
    problems = find(wiring, max_steps, work) catch TooManyChains {} { break }
    found = Search { problems, max_steps }
  }

  found
}

fn find(wiring: Wiring, max_steps: Int, work: Int) -> List<Problem> {
  var budget = Budget { left: work }, loops = Grouped(), clashes = Grouped()
  for cause in wiring.causes() {
    from_cause = wiring.chains_from(cause, max_steps, edit budget)
    for chain in from_cause {
      if restarts_itself(wiring, chain, edit budget) { loops.add(:cycle(chain)) }
    }

    for conflict in conflicts.among(from_cause, edit budget) { clashes.add(:conflict(conflict)) }
  }

  // A loop keeps undoing its own orders, which isn't worth reporting separately.
  loop_problems = loops.problems()
  loop_problems + clashes.problems().filter(conflict => {
    not loop_problems.any(cycle => conflict.rule_ids.all(id => cycle.rule_ids.has(id)))
  })
}

// Coming back to its cause isn't enough. A chain stops there unless its devices have been switched
// back and its conditions hold again, so it has to be able to go round a second time.
fn restarts_itself(wiring: Wiring, chain: Chain, edit budget: Budget) -> Bool {
  if chain.cause != :change(chain.last().effect) { return false }
  var twice = chain
  for step in chain.steps {
    twice = wiring.followed_by(twice, step, edit budget) else return false
  }

  true
}

type Grouped { by_rules: Map<List<RuleId>, List<Finding>> }

fn Grouped.new() -> Grouped { Grouped { by_rules: Map() } }

fn Grouped.add(edit self, take finding: Finding) {
  rule_ids = Set.of(finding.steps().map(step => step.rule_id)).keys().sorted()
  @by_rules.get_or_insert(rule_ids, []).push(finding)
}

fn Grouped.problems(self) -> List<Problem> {
  @by_rules.map((rule_ids, findings) => Problem { rule_ids, findings })
}
