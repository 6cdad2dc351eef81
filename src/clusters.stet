// Splits a home's rules into clusters that have no device in common, and so can't affect each
// other.
import graph
import ./home
import ./rules { Rule, Step }

// Returns each cluster's steps.
pub fn of(home_rules: [Rule]) -> List<List<Step>> {
  var joined = graph.UnionFind()
  for rule in home_rules {
    // A rule that does nothing, or that nothing sets off, can't carry a change between devices.
    if rule.triggers.is_empty() or rule.orders.is_empty() { continue }
    for device in home.devices_in(rule) { _ = joined.union(rule.orders[0].device, device) }
  }

  var clusters = Map<Size, List<Step>>()
  for step in take rules.steps_of(home_rules) {
    clusters.get_or_insert(joined.find(step.effect.device), []).push(step)
  }

  clusters.values()
}
