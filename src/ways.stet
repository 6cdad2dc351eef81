// The ways by which a run of a rule can come to one of its actions, through its branches.
import ./points { Point }
import ./rules { DeviceId, DeviceState }
import ./week { WeekSecond, Window }

// A run may switch a device between two questions about it at one instant. Then the second comes
// `after` that many of the rule's orders, and otherwise that's 0.
pub type Question =
  | state(DeviceState, after: Size)
  | hours(Window)
  | unread(Text, holds: Bool)  // a condition that can't be read, in words

// What a run has to find, `delay` after it starts. A condition that can't be read only goes one way
// in a run, so it never has a delay.
pub data Test {
  question: Question,
  delay: Duration = 0s,
  has_unread_times: Bool = false,
  sun: Sun? = none,
}

// A question about the sun, in the same words for every rule, and the answer to it in a run that
// passes a test or fails it. That's none if it could be either.
pub data Sun { question: Text, if_passed: Bool?, if_failed: Bool? }

pub fn Test.opposite(self) -> Test {
  question: Question = match @question {
    :state(need, after) => :state(need.opposite(), after)
    :hours(window) => :hours(window.complement())
    :unread(words, holds) => :unread(words, not holds)
  }

  sun = @sun.map(asked => Sun {
    ..copy asked,
    if_passed: asked.if_failed,
    if_failed: asked.if_passed,
  })

  Test { question, delay: @delay, has_unread_times: @has_unread_times, sun }
}

// What passing it says about the sun, as a test that can be compared with other rules'.
pub fn Test.of_the_sun(self) -> Test? {
  sun = try @sun
  Test { question: :unread(sun.question, try sun.if_passed) }
}

pub fn Test.need(self) -> DeviceState? {
  if @question is :state(need, _) { need } else { none }
}

pub fn Test.hours(self) -> read Window? {
  if @question is :hours(window) { window } else { none }
}

pub fn Test.is_time_limit(self) -> Bool { @has_unread_times or @question is :hours(_) }

pub fn Test.point(self) -> Point {
  points.of_test(@delay, if @question is :state(_, after) { after } else { 0 })
}

// Whether it comes before any delay, and before any order that could change its answer.
pub fn Test.comes_first(self) -> Bool { @point() == points.of_test(0s, orders_before: 0) }

// Whether the two ask about the same thing at the same point, whatever answers they want.
pub fn Test.asks_like(self, other: Test) -> Bool {
  @delay == other.delay and match @question {
    :state(need, after) =>
      other.question is :state(theirs, later) and (need.device, after) == (theirs.device, later)
    :hours(_) => other.question is :hours(_)
    :unread(words, _) => other.question is :unread(theirs, _) and words == theirs
  }
}

pub fn Test.implies(self, other: Test) -> Bool {
  if @delay != other.delay { return false }
  if @question == other.question { return true }
  @question is :hours(mine)
    and other.question is :hours(theirs)
    and not mine.meets(theirs.complement())
}

pub fn Test.denies(self, other: Test) -> Bool {
  claim result == contradict(self, other)

  if not @asks_like(other) { return false }
  if @question is :hours(mine) and other.question is :hours(theirs) {
    return not mine.meets(theirs)
  }

  @question != other.question
}

// They ask the same thing at the same point of a run, and no answer passes both.
pub spec fn contradict(one: Test, other: Test) -> Bool {
  one.delay == other.delay and match one.question {
    :state(need, after) => other.question == :state(need.opposite(), after)
    :unread(words, holds) =>
      other.question is :unread(same, theirs) and same == words and theirs != holds
    :hours(ours) => other.question is :hours(theirs)
      and every second: WeekSecond { not (ours.has(second) and theirs.has(second)) }
  }
}

// A run that the trigger with this id began, and that passes all the tests, comes to the action
// `delay` after its start. No two of the tests ask alike.
pub data Way { trigger_id: Size = 0, delay: Duration = 0s, tests: List<Test> = [] }

// Where the rule's order at this position comes, in a run that takes this way to it.
pub fn Way.point_of(self, order_index: Size) -> Point { points.of_order(@delay, order_index) }

pub fn Way.needs(self) -> List<DeviceState> {
  claim every need: DeviceState { result.has(need) == tests_for(self, need) }

  @tests.filter_map(test => test.need())
}

pub spec fn tests_for(way: Way, need: DeviceState) -> Bool {
  any test in way.tests { test.question is :state(asked, _) and asked == need }
}

pub fn devices_tested(ways: [Way]) -> List<DeviceId> {
  claim every id: DeviceId { result.has(id) == ask_about(ways, id) }

  var tested = List<DeviceId>()
  for way in ways { tested += way.tests.filter_map(test => test.need()?.device) }

  tested
}

pub spec fn ask_about(ways: [Way], id: Int) -> Bool {
  opaque

  any way in ways {
    any test in way.tests { test.question is :state(need, _) and need.device == id }
  }
}

pub fn Way.ensures(self, test: Test) -> Bool { @tests.any(mine => mine.implies(test)) }

pub fn Way.denies(self, test: Test) -> Bool { @tests.any(mine => mine.denies(test)) }

// Whether a run that comes this way is sure to come the other too.
pub fn Way.implies(self, other: Way) -> Bool {
  @trigger_id == other.trigger_id and other.tests.all(test => @ensures(test))
}

// Whether the two need different triggers, or opposite answers to one question.
pub fn Way.parts_from(self, other: Way) -> Bool {
  @trigger_id != other.trigger_id or other.tests.any(test => @denies(test))
}

// Returns none if a run can't pass these tests as well.
pub fn Way.passing(take self, tests: [Test]) -> Way? {
  for test in tests {
    if not pass(test, edit @tests) { return none }
  }

  self
}

// Adds a test to some that have been passed, so that still no two of them ask alike. Returns false
// if they rule it out.
pub fn pass(test: Test, edit passed: List<Test>) -> Bool {
  if passed.any(mine => mine.denies(test)) { return false }
  if test.question is :hours(window) {
    if window.is_empty() { return false }
    if window.complement().is_empty() { return true }
  }

  if passed.find_where(mine => mine.asks_like(test)) is some(at) {
    if passed[at].question is :hours(mine) and test.question is :hours(theirs) {
      passed[at].question = :hours(mine.overlap(theirs))
    }
  } else {
    passed.push(test)
  }

  true
}

// Returns ways that let just the same runs through at the same delays, without the tests that make
// no difference. So what comes after a branch isn't limited by its conditions.
pub fn merged(ways: [Way]) -> List<Way> {
  var kept = List<Way>(), pending = ways.reversed()
  while pending.pop() is some(way) {
    if kept.any(other => other.covers(way)) { continue }
    if kept.find_where(other => other.widens(way) is not none) is some(at) {
      pending.push(way.widened_by(kept[at]))
      continue
    }

    for at in reverse 0..kept.size {
      if way.covers(kept[at]) or way.widens(kept[at]) is not none { pending.push(kept.remove(at)) }
    }

    kept.push(way)
  }

  kept
}

fn Way.covers(self, other: Way) -> Bool { @delay == other.delay and other.implies(self) }

// If this way takes runs that fail just one of the other's tests, however they pass the rest, that
// test can be relaxed. Returns its position, and that of this way's answer to it.
fn Way.widens(self, other: Way) -> (Size, Size)? {
  if (@trigger_id, @delay) != (other.trigger_id, other.delay) { return none }
  mine = try @tests.find_where(test => not other.ensures(test))
  theirs = try other.tests.find_where(test => test.asks_like(@tests[mine]))
  is_wider = @tests[mine + 1..].all(test => other.ensures(test))
    and not @tests[mine].implies(other.tests[theirs])
  if is_wider { (theirs, mine) } else { none }
}

fn Way.widened_by(self, other: Way) -> Way {
  (at, answer) = other.widens(self) else panic("the other way widens this one")
  var wider = copy self
  if @tests[at].question is :hours(mine) and other.tests[answer].question is :hours(theirs) {
    outside = mine.complement().overlap(theirs.complement())
    wider.tests[at].question = :hours(outside.complement())
    if not outside.is_empty() { return wider }
  }

  _ = wider.tests.remove(at)
  wider
}
