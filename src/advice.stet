// Chooses the rule to disable for each problem.
import ./problems { Problem }
import ./rules { RuleId, Step }

pub type Adviser { problem_counts: Map<RuleId, Int> }

pub fn Adviser.new(all: [Problem]) -> Adviser {
  var problem_counts = Map<RuleId, Int>()
  for problem in all {
    for rule_id in problem.rule_ids { problem_counts.increment(rule_id) }
  }

  Adviser { problem_counts }
}

pub fn Adviser.problem_count(self, rule_id: RuleId) -> Int { @problem_counts.get(rule_id) else 0 }

// Returns the step whose rule is best disabled. That's the rule that's in the most problems, then
// the one that the customer will miss least, as it gives the fewest orders, and then the latest.
pub fn Adviser.weakest_link(self, problem: Problem) -> Step {
  problem.findings[0].steps()
      .reversed()
      .min_by(step => (-@problem_count(step.rule_id), step.rule.orders.size))
    else panic("a finding has a step")
}
