// What a rehearsal takes to be so, of all that its loop leaves alone. backdrops.stet chooses it.
import ./rules { RuleId, Trigger }
import ./sun { Sky }
import ./ways { Test }
import ./week { Window }

// The runs of one rule that one of its triggers begins.
pub data Asker { rule_id: RuleId, trigger: Trigger }

// A test that goes the same way all through a rehearsal. Most do so for every rule. But a condition
// that can't be read may go another way in another run, so its answer is only for its `asker`.
pub data Fact { test: Test, asker: Asker? = none }

pub fn Fact.opposite(self) -> Fact { Fact { test: @test.opposite(), asker: @asker } }

pub fn Fact.denies(self, other: Fact) -> Bool { @test.denies(other.test) and @asker == other.asker }

// Facts that can all hold together.
pub type Answers { common: List<Test> = [], by_asker: Map<Asker, List<Test>> = Map() }

pub fn Answers.new(sky: Sky) -> Answers { Answers { common: sky.answers } }

fn Answers.given_to(self, asker: Asker?) -> [Test] {
  if asker is some(one) { @by_asker.get(one) else [] } else { @common }
}

pub fn Answers.ensures(self, fact: Fact) -> Bool {
  @given_to(fact.asker).any(known => known.implies(fact.test))
}

pub fn Answers.denies(self, fact: Fact) -> Bool {
  @given_to(fact.asker).any(known => known.denies(fact.test))
}

// Returns none if these can't hold as well.
pub fn Answers.with_facts(take self, facts: [Fact]) -> Answers? {
  for fact in facts {
    edit known = if fact.asker is some(one) { @by_asker.get_or_insert(one, []) } else { @common }
    if not ways.pass(fact.test, edit known) { return none }
  }

  self
}

// When the loop's cause has to happen, if that's been settled.
pub fn Answers.hours(self) -> read Window? {
  @common.first_where(test => test.hours() is not none)?.hours()
}
