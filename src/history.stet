// Looks in the services' recent histories for a finding actually happening.
import time
import zone { Zone }
import ./chains { Chain }
import ./laps { Lap }
import ./problems { Finding, Problem }
import ./rules { Cause, DeviceId, DeviceState, State, Step }
import ./week { DaySecond, WeekSecond }

// How far a step may be from when its rule says, allowing for slow radios and clouds.
const slack = 10s

// A device's state from some moment on. It's none if the service had lost touch with the device.
pub data Sample { at: Moment, state: State? }

pub type History {
  zone: Zone,
  times: Map<Cause, List<Moment>>,  // when each thing happened, oldest first
  recorded: Set<DeviceId>,          // the devices that some service has a history of
}

pub fn History.new(zone: Zone) -> History { History { zone, times: Map(), recorded: Set() } }

pub fn History.covers(self, device: DeviceId) -> Bool { @recorded.has(device) }

fn History.times_of(self, cause: Cause) -> [Moment] { @times.get(cause) else [] }

fn History.has_changes(self, device: DeviceId) -> Bool {
  State.all.any(state => @times.has(:change(DeviceState { device, state })))
}

// Only the first service that saw a device change is believed. If both were, one on and off that
// they recorded a moment apart would read as on, off, on, off.
pub fn History.record(edit self, device: DeviceId, samples: [Sample]) {
  if @has_changes(device) { return }
  if samples.any(sample => sample.state is not none) { @recorded.add(device) }

  var previous: State? = none
  for sample in samples.sorted_by(each => each.at) {
    if sample.state is some(state) and previous == state.opposite() {
      @times.get_or_insert(:change(DeviceState { device, state }), []).push(sample.at)
    }

    previous = sample.state
  }
}

// Records each time that the home's clock read `second`, on the days from `from` to `to`.
pub fn History.record_clock(edit self, second: DaySecond, from: Moment, to: Moment) {
  clock = time.TimeOfDay.from_ms_since_midnight(second * 1000)
  days = @zone.to_local(from).date.through(@zone.to_local(to).date)
  @times[:clock(second)] = days.flat_map(date => {
    moments: List<Moment> = match @zone.to_moment(zone.LocalTime { date, time: clock }) {
      :unique(moment) => [moment]
      :ambiguous(first, again) => [first, again]
      :skipped(_, _) => []
    }

    moments
  })
}

fn History.week_second(self, moment: Moment) -> WeekSecond {
  local = @zone.to_local(moment)
  (local.date.weekday() - 1) * week.seconds_per_day + local.time.ms_since_midnight() / 1000
}

// `times` has the time of the finding's cause, and then that of each of its steps.
pub data Sighting { finding: Finding, times: List<Moment> }

// Returns the latest occurrence of the first of the problem's findings that the history shows.
pub fn History.sighting(self, problem: Problem) -> Sighting? {
  claim if result is some(seen) {
    problem.findings.has(seen.finding)
      and if seen.finding is :cycle(lap) { shows(self, lap.chain.cause, lap.steps, seen.times) }
  }

  for finding in problem.findings {
    if @latest(finding) is some(times) { return Sighting { finding, times } }
  }

  none
}

// The cause and every step's change are in the history, and each change is later than its own
// cause.
spec fn shows(history: History, cause: Cause, steps: [Step], times: [Moment]) -> Bool {
  times.size == steps.size + 1
    and history.times_of(cause).has(times[0])
    and every i in 0..steps.size {
      history.times_of(:change(steps[i].effect)).has(times[i + 1]) and any j in 0..=i {
        steps[i].trigger.cause == (if j == 0 { cause } else { :change(steps[j - 1].effect) })
          and times[j] < times[i + 1]
      }
    }
}

fn History.latest(self, finding: Finding) -> List<Moment>? {
  claim if result is some(times) and finding is :cycle(lap) {
    shows(self, lap.chain.cause, lap.steps, times)
  }

  match finding {
    :cycle(lap) => @runs(lap.chain.cause, lap.steps).last_where(run => {
      lap.window.has(@week_second(run[0])) and is_switched_back(lap, run)
    })
    :conflict(conflict) => {
      seconds = @runs_in_window(conflict.second)
      if not conflict.is_race() { return seconds.last() }

      // Both sides of a race have to follow from the same occurrence of its cause.
      firsts = Map.of(@runs_in_window(conflict.first), run => (run[0], run))
      second = try seconds.last_where(run => firsts.has(run[0]))
      firsts[second[0]] + second[1..]
    }
  }
}

// What happens while the rules aren't allowed to run is someone else's doing.
fn History.runs_in_window(self, chain: Chain) -> List<List<Moment>> {
  @runs(chain.cause, chain.steps).filter(run => chain.window.has(@week_second(run[0])))
}

// A lap ends by repeating the change that began it, so the step that undoes that has to come first.
fn is_switched_back(lap: Lap, run: [Moment]) -> Bool {
  undoing = lap.steps.find_where(step => step.effect == lap.chain.last().effect.opposite())
    else panic("a lap switches each of its devices back")
  run[undoing + 1] < run[lap.steps.size]
}

// For each occurrence of `cause` that all the steps followed, returns its time and theirs. Each
// step is set off by `cause` or by an earlier step.
fn History.runs(self, cause: Cause, steps: [Step]) -> List<List<Moment>> {
  claim every run in result { shows(self, cause, steps, run) }

  // Going backwards, keep just the times of each event from which the rest can follow.
  var usable = List.filled_by(steps.size + 1, at => copy @times_of(event(cause, steps, at)))
  for at, step in reverse steps {
    invariant every i in 0..usable.size {
      every time in usable[i] { @times_of(event(cause, steps, i)).has(time) }
    }

    from = source(cause, steps, at)
    usable[from] =
      usable[from].filter(start => @first_after(start, step, usable[at + 1]) is not none)
  }

  usable[0].filter_map(start => {
    var run: List<Moment> = [start]
    for at, step in steps {
      invariant shows(self, cause, steps[..at], run)

      // Two steps may make the same change, and each needs an occurrence of its own.
      caused_at = run[source(cause, steps, at)]
      var time = try @first_after(caused_at, step, usable[at + 1])
      while is_counted(time, cause, steps, run) {
        rest = usable[at + 1][usable[at + 1].partition_point(each => each <= time)..]
        time = try @first_after(caused_at, step, rest)
      }

      run.push(time)
    }

    run
  })
}

// Whether a run already has its next event at `time`.
fn is_counted(time: Moment, cause: Cause, steps: [Step], run: [Moment]) -> Bool {
  for at, earlier in run {
    if earlier == time and event(cause, steps, at) == event(cause, steps, run.size) { return true }
  }

  false
}

// A run's events are its cause, and then each step's change.
fn event(cause: Cause, steps: [Step], at: Size) -> Cause {
  if at == 0 { cause } else { :change(steps[at - 1].effect) }
}

// Returns the position of the event that sets off the step at `at`.
fn source(cause: Cause, steps: [Step], at: Size) -> Size {
  claim result <= at and event(cause, steps, result) == steps[at].trigger.cause

  for earlier in 0..=at {
    if event(cause, steps, earlier) == steps[at].trigger.cause { return earlier }
  }

  panic("a step comes after its cause")
}

// Returns the first of `times` at which a step could have made its change, given when its cause
// was. A chain that's running late may find that the step's window has closed.
fn History.first_after(self, caused_at: Moment, step: Step, times: [Moment]) -> Moment? {
  due = caused_at + step.delay
  time = try times.get(times.partition_point(each => each <= caused_at or each < due - slack))
  if not (caused_at < time <= due + slack) { return none }
  if step.rule.window.has(@week_second(caused_at + step.trigger.hold)) { time } else { none }
}
