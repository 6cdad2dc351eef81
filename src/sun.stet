// The sun's times can't be worked out, but every rule of a quick loop has the same sun. A sky is a
// way that has just some answers about it.
import ./budgets { Budget }
import ./rules { Step }
import ./ways { Way }

// Whether a loop's delays add up to too little for the sun to have moved on. A run that gives
// several of its orders only waits once.
pub fn stands_still(links: [Step], helpers: [Step]) -> Bool {
  var total = 0s, waited = Map.of(links, step => ((step.rule_id, step.trigger), step.delay))
  for step in links { total += step.delay }
  for step in helpers {
    edit so_far = waited.get_or_insert((step.rule_id, step.trigger), 0s)
    total += max(step.delay - so_far, 0s)
    so_far = max(so_far, step.delay)
  }

  total < 1h
}

// Returns the skies under which all of a loop's steps can happen.
pub fn skies_for(links: [Step], helpers: [Step], edit budget: Budget) -> List<Way> {
  has_times =
    links.any(step => step.has_unread_times()) or helpers.any(step => step.has_unread_times())
  if not has_times or not stands_still(links, helpers) { return [Way {}] }

  steps = links + helpers
  in_branches = steps.flat_map(step => step.way().tests.filter_map(test => test.of_the_sun()))
  var skies: List<Way> = [Way {}.passing(in_branches) else return []]
  for _, rule in Map.of(steps, step => (step.rule_id, step.rule)) {
    skies = skies.flat_map(sky => rule.skies.filter_map(own => {
      budget.spend(sky.tests.size + own.tests.size)
      sky.passing(own.tests)
    }))
  }

  skies
}
