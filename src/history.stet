// Looks in the services' recent histories for a finding actually happening.
import time
import zone { Zone }
import ./chains { Chain }
import ./chases { Chase }
import ./conflicts { Conflict }
import ./devices { Service }
import ./laps { Lap }
import ./problems { Finding, Problem }
import ./rules { Cause, DeviceId, DeviceState, State, Step, slack }
import ./timeline { Sample, Timeline }
import ./ways { Test }
import ./week { DaySecond, WeekSecond }

// If both services saw a device change, each account believes the one that it's named for. If one
// believed both, an on and an off that they recorded a moment apart would read as on, off, on, off.
pub type History {
  home_assistant: Account,
  openhab: Account,
  disputed: Set<DeviceId>,  // the devices on which the two may differ
}

// What happened, going by one service for each device.
type Account {
  preferred: Service,
  zone: Zone,
  clocks: Map<DaySecond, List<Moment>>,        // when each time of day came, oldest first
  timelines: Map<DeviceId, Frozen<Timeline>>,  // for the devices that some service has a history of
}

pub fn History.new(zone: Zone) -> History {
  History {
    home_assistant: Account(:home_assistant, zone),
    openhab: Account(:openhab, zone),
    disputed: Set(),
  }
}

fn Account.new(preferred: Service, zone: Zone) -> Account {
  Account { preferred, zone, clocks: Map(), timelines: Map() }
}

pub fn History.covers(self, device: DeviceId) -> Bool { @home_assistant.timelines.has(device) }

spec fn samples_of(account: Account, device: DeviceId) -> [Sample] {
  if account.timelines.get(device) is some(known) { known.samples } else { [] }
}

fn Account.times_of(self, cause: Cause) -> [Moment] {
  claim every time in result {
    if cause is :change(change) {
      timeline.changes_to(change.state, time, samples_of(self, change.device))
    }
  }

  match cause {
    :change(change) => (@timelines.get(change.device) else return []).times_of(change.state)
    :clock(second) => @clocks.get(second) else []
  }
}

// Takes one service's history of a device. It makes no difference which service's comes first.
pub fn History.record(edit self, service: Service, device: DeviceId, samples: [Sample]) {
  claim keeps_or_takes(old @home_assistant, @home_assistant, device, samples)
  claim keeps_or_takes(old @openhab, @openhab, device, samples)

  if samples.all(each => each.state is none) { return }
  recorded = Frozen.of(Timeline(samples))
  if recorded.has_changes()
      and @home_assistant.timelines.get(device) is some(other)
      and other.has_changes() {
    @disputed.add(device)
  }

  if @home_assistant.believes(service, device, recorded) {
    @home_assistant.timelines[device] = recorded
  }

  if @openhab.believes(service, device, recorded) { @openhab.timelines[device] = recorded }
}

// Whether to go by this service's timeline, in place of any that the other gave. One with changes
// beats one with none, and if neither has any, every account goes by Home Assistant's.
fn Account.believes(self, service: Service, device: DeviceId, offered: Timeline) -> Bool {
  other = @timelines.get(device) else return true
  if offered.has_changes() != other.has_changes() { return offered.has_changes() }
  service == if offered.has_changes() { @preferred } else { :home_assistant }
}

// Every device has the samples that it had, except that this one may have just these instead.
spec fn keeps_or_takes(
  before: Account,
  after: Account,
  device: DeviceId,
  samples: [Sample],
) -> Bool {
  after.clocks == before.clocks and every id: DeviceId {
    after.timelines.get(id) == before.timelines.get(id)
      or (id == device
        and every sample: Sample { samples_of(after, id).has(sample) == samples.has(sample) })
  }
}

// Records each time that the home's clock read `second`, on the days from `from` to `to`.
pub fn History.record_clock(edit self, second: DaySecond, from: Moment, to: Moment) {
  claim @home_assistant.timelines == old @home_assistant.timelines
    and @openhab.timelines == old @openhab.timelines

  clock = time.TimeOfDay.from_ms_since_midnight(second * 1000)
  days = @home_assistant.zone.to_local(from).date.through(@home_assistant.zone.to_local(to).date)
  times = days.flat_map(date => {
    moments: List<Moment> = match @home_assistant.zone.to_moment(zone.LocalTime {
      date,
      time: clock,
    }) {
      :unique(moment) => [moment]
      :ambiguous(first, again) => [first, again]
      :skipped(_, _) => []
    }

    moments
  })

  @home_assistant.clocks[second] = times
  @openhab.clocks[second] = times
}

fn Account.week_second(self, moment: Moment) -> WeekSecond {
  local = @zone.to_local(moment)
  (local.date.weekday() - 1) * week.seconds_per_day + local.time.ms_since_midnight() / 1000
}

// `times` has the time of each of the finding's events.
pub data Sighting { finding: Finding, times: List<Moment> }

// Returns the latest occurrence of the first of the problem's findings that the history shows,
// going by Home Assistant's account if that shows any.
pub fn History.sighting(self, problem: Problem) -> Sighting? {
  claim if result is some(seen) { problem.findings.has(seen.finding) and shows(self, seen) }

  for finding in problem.findings {
    if @home_assistant.latest(finding) is some(times) { return Sighting { finding, times } }
  }

  for finding in problem.findings {
    if not finding.witnesses().any(id => @disputed.has(id)) { continue }
    if @openhab.latest(finding) is some(times) { return Sighting { finding, times } }
  }

  none
}

// ## What it takes for a history to show something

pub spec fn shows(history: History, seen: Sighting) -> Bool {
  opaque

  has_happened(history.home_assistant, seen) or has_happened(history.openhab, seen)
}

// Both sides of a race have to follow from one occurrence of its cause, or from two times of day
// that are just its lag apart.
spec fn has_happened(account: Account, seen: Sighting) -> Bool {
  opaque

  match seen.finding {
    :conflict(conflict) if conflict.lag != 0s => have_both_run(
      account, conflict.first, conflict.second, seen.times,
    ) and seen.times[conflict.first.steps.size + 1] == seen.times[0] + conflict.lag
    :conflict(conflict) =>
      has_run(account, conflict.first.cause, conflict.steps(), seen.times, :earliest)
    :cycle(lap) => has_run(account, lap.chain.cause, lap.steps, seen.times, :latest)
      and goes_back(lap, seen.times)
    :chase(chase) =>
      have_both_run(account, chase.first, chase.second, seen.times) and overlap(chase, seen.times)
  }
}

// Each of a chase's two rounds begins before the other ends.
spec fn overlap(chase: Chase, times: [Moment]) -> Bool {
  split = chase.first.steps.size + 1
  split < times.size and times[0] < times[times.size - 1] and times[split] < times[split - 1]
}

// The device that a loop is seen from is switched back between the cause and the last step.
spec fn goes_back(lap: Lap, times: [Moment]) -> Bool {
  times.size == lap.steps.size + 1 and any at, step in lap.steps {
    lap.chain.cause == :change(step.effect.opposite())
      and times[0] < times[at + 1] < times[lap.steps.size]
  }
}

// `times` has a run of the first chain and then one of the second, and no change counts for both.
spec fn have_both_run(account: Account, first: Chain, second: Chain, times: [Moment]) -> Bool {
  split = first.steps.size + 1
  split < times.size
    and has_run(account, first.cause, first.steps, times[..split], :latest)
    and has_run(account, second.cause, second.steps, times[split..], :latest)
    and share_nothing(first, times[..split], second, times[split..])
}

spec fn share_nothing(first: Chain, one: [Moment], second: Chain, other: [Moment]) -> Bool {
  every i, mine in one {
    every j, theirs in other {
      mine != theirs
        or chains.event(first.cause, first.steps, i) != chains.event(second.cause, second.steps, j)
    }
  }
}

// The cause and every step's change are in the history, no change is counted twice, and each step
// answers its own cause.
spec fn has_run(
  account: Account,
  cause: Cause,
  steps: [Step],
  times: [Moment],
  origin: Origin,
) -> Bool {
  times.size == steps.size + 1
    and (every at, time in times { account.times_of(chains.event(cause, steps, at)).has(time) })
    and (every at, time in times {
      every earlier in 0..at {
        times[earlier] != time
          or chains.event(cause, steps, earlier) != chains.event(cause, steps, at)
      }
    })
    and every at, step in steps {
      any earlier in 0..=at {
        step.trigger.cause == chains.event(cause, steps, earlier)
          and answers(account, step, times[earlier], times[at + 1])
          and every later in earlier + 1..=at {
            origin is :earliest or step.trigger.cause != chains.event(cause, steps, later)
          }
      }
    }
}

// The change is later than its cause and within 10 seconds of when it's due, and the rule could
// have run and taken the step's way.
spec fn answers(account: Account, step: Step, caused_at: Moment, time: Moment) -> Bool {
  caused_at < time
    and caused_at + step.delay - 10s <= time <= caused_at + step.delay + 10s
    and step.rule.window.has(account.week_second(caused_at + step.trigger.hold))
    and not shows_no_run(account, step, caused_at)
    and every test in step.way().tests {
      not shows_failure(account, test, caused_at + step.trigger.hold + test.delay)
    }
}

// When a branch's condition was reached, it was outside its hours, or its device was the other way
// for 10 seconds on either side.
spec fn shows_failure(account: Account, test: Test, at: Moment) -> Bool {
  opaque

  match test.question {
    :state(need, _) => timeline.is_steady(
      samples_of(account, need.device),
      need.state.opposite(),
      at - 10s,
      at + 10s,
    )
    :hours(hours) => not hours.has(account.week_second(at))
    :unread(_, _) => false
  }
}

// The trigger's state didn't last, or a condition was false, even allowing 10 seconds either way.
spec fn shows_no_run(account: Account, step: Step, caused_at: Moment) -> Bool {
  opaque

  (from, to) = (caused_at + step.trigger.hold - 10s, caused_at + step.trigger.hold + 10s)
  (step.trigger.cause is :change(change)
      and timeline.is_interrupted(
        samples_of(account, change.device),
        change.state,
        caused_at,
        from,
      ))
    or any need in step.rule.needs {
      timeline.is_steady(samples_of(account, need.device), need.state.opposite(), from, to)
    }
}

// ## Looking for it

// What happens while the rules aren't allowed to run is someone else's doing.
fn Account.latest(self, finding: Finding) -> List<Moment>? {
  claim if result is some(times) { has_happened(self, Sighting { finding, times }) }

  match finding {
    :cycle(lap) => @runs(lap.chain.cause, lap.steps).last_where(run => {
      lap.window.has(@week_second(run[0])) and is_switched_back(lap, run)
    })
    // Rounds that don't overlap when they're read as quick may still do so when they're read as
    // slow.
    :chase(chase) => @latest_chase(chase, :quick) else @latest_chase(chase, :slow)
    :conflict(conflict) if conflict.lag != 0s => @latest_collision(conflict)
    :conflict(conflict) => @runs(conflict.first.cause, conflict.steps(), origin: :earliest)
      .last_where(run => {
        start = @week_second(run[0])
        conflict.first.window.has(start) and conflict.second.window.has(start)
      })
  }
}

fn Account.latest_chase(self, chase: Chase, pace: Pace) -> List<Moment>? {
  claim if result is some(times) {
    have_both_run(self, chase.first, chase.second, times) and overlap(chase, times)
  }

  others = @runs_of(chase.second, pace)
  for _, one in reverse @runs_of(chase.first, pace) {
    // Of the rounds that begin before this one ends, the last to begin is the last to end.
    ends_at = one[one.size - 1]
    other = others[..others.partition_point(run => run[0] < ends_at)].last() else continue
    is_overlapping = other[0] < ends_at and one[0] < other[other.size - 1]
    if is_overlapping and are_separate(chase.first, one, chase.second, other) { return one + other }
  }

  none
}

// On a night when the clocks change, the two times may be further apart than usual, or closer.
fn Account.latest_collision(self, conflict: Conflict) -> List<Moment>? {
  claim if result is some(times) {
    have_both_run(self, conflict.first, conflict.second, times)
      and times[conflict.first.steps.size + 1] == times[0] + conflict.lag
  }

  others = @runs_of(conflict.second)
  for _, one in reverse @runs_of(conflict.first) {
    other = others.first_where(run => run[0] == one[0] + conflict.lag) else continue
    if are_separate(conflict.first, one, conflict.second, other) { return one + other }
  }

  none
}

fn are_separate(first: Chain, one: [Moment], second: Chain, other: [Moment]) -> Bool {
  claim if result { share_nothing(first, one, second, other) }

  for i, mine in one {
    for j, theirs in other {
      if mine == theirs
          and event(first.cause, first.steps, i) == event(second.cause, second.steps, j) {
        return false
      }
    }
  }

  true
}

// The runs of a chain that begin at a time when all of its rules could run, oldest first.
fn Account.runs_of(self, chain: Chain, pace: Pace = :quick) -> List<List<Moment>> {
  claim every run in result { has_run(self, chain.cause, chain.steps, run, :latest) }

  @runs(chain.cause, chain.steps, pace).filter(run => chain.window.has(@week_second(run[0])))
}

// A lap ends by repeating the change that began it, so the step that undoes that has to come first.
fn is_switched_back(lap: Lap, run: [Moment]) -> Bool {
  claim if result and run.size == lap.steps.size + 1 { goes_back(lap, run) }

  undoing = lap.steps.find_where(step => step.effect == lap.chain.last().effect.opposite())
    else panic("a lap switches each of its devices back")
  run[0] < run[undoing + 1] < run[lap.steps.size]
}

// Whether a step is matched with the first change that could be its own, or with the last.
type Pace = quick | slow

// Which of a run's events sets off a step, if its cause is there twice. A loop goes on from the
// latest, but both sides of a race begin at the earliest.
type Origin = earliest | latest

// For each occurrence of `cause` that all the steps followed, returns its time and theirs. Each
// step is set off by `cause` or by an earlier step.
fn Account.runs(
  self,
  cause: Cause,
  steps: [Step],
  pace: Pace = :quick,
  origin: Origin = :latest,
) -> List<List<Moment>> {
  claim every run in result { has_run(self, cause, steps, run, origin) }

  // Going backwards, keep just the times of each event from which the rest can follow.
  var usable = List.filled_by(steps.size + 1, at => copy @times_of(event(cause, steps, at)))
  for at, step in reverse steps {
    invariant every i in 0..usable.size {
      every time in usable[i] { @times_of(event(cause, steps, i)).has(time) }
    }

    from = source(cause, steps, at, origin)
    usable[from] =
      usable[from].filter(start => @first_after(start, step, usable[at + 1]) is not none)
  }

  usable[0].filter_map(start => @run_from(start, cause, steps, usable, pace, origin))
}

// Takes one of each event's usable times that will do.
fn Account.run_from(
  self,
  start: Moment,
  cause: Cause,
  steps: [Step],
  usable: [List<Moment>],
  pace: Pace,
  origin: Origin,
) -> List<Moment>? {
  proved require @times_of(cause).has(start)
  proved require every at, times in usable {
    every time in times { @times_of(chains.event(cause, steps, at)).has(time) }
  }

  claim if result is some(run) { has_run(self, cause, steps, run, origin) }

  var run: List<Moment> = [start]
  for at, step in steps {
    invariant has_run(self, cause, steps[..at], run, origin)

    caused_at = run[source(cause, steps, at, origin)]
    times = match pace {
      :quick => usable[at + 1][..]
      :slow => {
        too_late = usable[at + 1].partition_point(each => each <= caused_at + step.delay + slack)
        usable[at + 1][..too_late].last_items(1)
      }
    }

    var time = try @first_after(caused_at, step, times)

    // Two steps may make the same change, and each needs an occurrence of its own.
    while is_counted(time, cause, steps, run) {
      invariant times.has(time) and answers(self, step, caused_at, time)

      time = try @first_after(caused_at, step, times[times.partition_point(each => each <= time)..])
    }

    run.push(time)
  }

  run
}

// Whether a run already has its next event at `time`.
fn is_counted(time: Moment, cause: Cause, steps: [Step], run: [Moment]) -> Bool {
  claim result == any at, earlier in run {
    earlier == time and chains.event(cause, steps, at) == chains.event(cause, steps, run.size)
  }

  for at, earlier in run {
    if earlier == time and event(cause, steps, at) == event(cause, steps, run.size) { return true }
  }

  false
}

// A run's events are its cause, and then each step's change.
fn event(cause: Cause, steps: [Step], at: Size) -> Cause {
  if at == 0 { cause } else { :change(steps[at - 1].effect) }
}

// Returns the position of the event that sets off the step at `at`.
fn source(cause: Cause, steps: [Step], at: Size, origin: Origin) -> Size {
  claim result <= at and event(cause, steps, result) == steps[at].trigger.cause
  claim every later in result + 1..=at {
    origin is :earliest or chains.event(cause, steps, later) != steps[at].trigger.cause
  }

  var found: Size? = none
  for earlier in 0..at + 1 {
    if event(cause, steps, earlier) != steps[at].trigger.cause { continue }
    if origin is :earliest { return earlier }
    found = earlier
  }

  found else panic("a step comes after its cause")
}

// Returns the first of `times` at which a step could have made its change, given when its cause
// was. A chain that's running late may find that the step's window has closed.
fn Account.first_after(self, caused_at: Moment, step: Step, times: [Moment]) -> Moment? {
  claim if result is some(time) { times.has(time) and answers(self, step, caused_at, time) }

  due = caused_at + step.delay
  time = try times.get(times.partition_point(each => each <= caused_at or each < due - slack))
  if time <= caused_at or not (due - slack <= time <= due + slack) { return none }
  runs_at = caused_at + step.trigger.hold
  is_open = step.rule.window.has(@week_second(runs_at))
    and not step.way().tests.any(test => @fails_at(test, runs_at + test.delay))
  if is_open and not @rules_out(step, caused_at) { time } else { none }
}

// A device with no history rules nothing out.
fn Account.rules_out(self, step: Step, caused_at: Moment) -> Bool {
  claim result == shows_no_run(self, step, caused_at)

  runs_at = caused_at + step.trigger.hold
  if step.trigger.cause is :change(change)
      and @timelines.get(change.device) is some(watched)
      and watched.leaves(change.state, caused_at, runs_at - slack) {
    return true
  }

  step.rule.needs.any(need => @denies(need, runs_at))
}

fn Account.fails_at(self, test: Test, at: Moment) -> Bool {
  claim result == shows_failure(self, test, at)

  match test.question {
    :state(need, _) => @denies(need, at)
    :hours(hours) => not hours.has(@week_second(at))
    :unread(_, _) => false
  }
}

fn Account.denies(self, need: DeviceState, at: Moment) -> Bool {
  @timelines.get(need.device) is some(tested)
    and tested.stays(need.state.opposite(), at - slack, at + slack)
}
