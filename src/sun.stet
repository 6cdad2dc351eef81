// The sun's times can't be worked out, but every rule of a quick loop has the same sun.
import ./budgets { Budget }
import ./rules { Step }
import ./ways { Test, Way }

// Some answers to questions about the sun, as `Test.of_the_sun` puts them. With none, the sun may
// be anywhere.
pub type Sky { pub readonly answers: List<Test> = [] }

pub fn any_sky() -> Sky { Sky {} }

// Returns none if the sky has the opposite of one of these answers.
fn Sky.with_answers(take self, more: [Test]) -> Sky? {
  for answer in more {
    if not ways.pass(answer, edit @answers) { return none }
  }

  self
}

// Returns the skies under which a run can take one of these ways, in as few as will do.
pub fn skies_over(open: [Way]) -> List<Sky> {
  by_the_sun = open.filter_map(way => Way {}.passing(answers_on(way)))
  ways.merged(by_the_sun).map(way => Sky { answers: way.tests })
}

fn answers_on(way: Way) -> List<Test> { way.tests.filter_map(test => test.of_the_sun()) }

// Whether a loop's delays add up to too little for the sun to have moved on. A run that gives
// several of its orders only waits once.
pub fn stands_still(links: [Step], helpers: [Step]) -> Bool {
  var total = 0s, waited = Map.of(links, step => ((step.rule_id, step.trigger), step.delay))
  for step in links { total += step.delay }
  for step in helpers {
    edit so_far = waited.get_or_insert((step.rule_id, step.trigger), 0s)
    total += max(step.delay - so_far, 0s)
    so_far = max(so_far, step.delay)
  }

  total < 1h
}

// Returns the skies under which all of a loop's steps can happen.
pub fn skies_for(links: [Step], helpers: [Step], edit budget: Budget) -> List<Sky> {
  has_times =
    links.any(step => step.has_unread_times()) or helpers.any(step => step.has_unread_times())
  if not has_times or not stands_still(links, helpers) { return [any_sky()] }

  steps = links + helpers
  in_branches = steps.flat_map(step => answers_on(step.way()))
  var skies: List<Sky> = [any_sky().with_answers(in_branches) else return []]
  for _, rule in Map.of(steps, step => (step.rule_id, step.rule)) {
    skies = skies.flat_map(sky => rule.skies.filter_map(own => {
      budget.spend(sky.answers.size + own.answers.size)
      sky.with_answers(own.answers)
    }))
  }

  skies
}
