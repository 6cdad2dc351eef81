// Chooses the rule to disable for each problem.
import ./problems { Finding, Problem }
import ./rules { RuleId, Step }

pub type Adviser { problem_counts: Map<RuleId, Int> }

pub fn Adviser.new(all: [Problem]) -> Adviser {
  var problem_counts = Map<RuleId, Int>()
  for problem in all {
    for rule_id in problem.rule_ids { problem_counts.increment(rule_id) }
  }

  Adviser { problem_counts }
}

pub fn Adviser.problem_count(self, rule_id: RuleId) -> Int { @problem_counts.get(rule_id) else 0 }

// Returns the step whose rule is best disabled, of those that `told` can't do without. That's the
// rule that's in the most problems, then the one that the customer will miss least, as it gives the
// fewest orders, and then the latest.
pub fn Adviser.weakest_link(self, problem: Problem, told: Finding) -> Step {
  claim is_link(result, told)

  // The choice doesn't depend on which of a loop's steps it was seen from.
  links = told.links()
  needed = rules.ids_in(links)
  first_form = problem.findings.first_where(finding => rules.ids_in(finding.links()) == needed)
    else panic("what's told is one of the problem's findings")
  weakest = first_form.links()
      .reversed()
      .min_by(step => (-@problem_count(step.rule_id), step.rule.orders.size))
    else panic("a finding has a step")
  links.first_where(step => step.rule_id == weakest.rule_id) else panic("both have the same rules")
}

// The step is part of one of the finding's chains, and not just a helper. Each step of a chain is
// set off by the one before it, so the chain stops here if this step's rule is disabled.
pub spec fn is_link(step: Step, finding: Finding) -> Bool {
  match finding {
    :cycle(lap) => lap.chain.steps.has(step)
    :chase(chase) => chase.first.steps.has(step) or chase.second.steps.has(step)
    :conflict(conflict) => conflict.first.steps.has(step) or conflict.second.steps.has(step)
  }
}
