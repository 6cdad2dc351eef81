// What one service's history says of a device's state over time.
import ./rules { State }

// A device's state from some moment on. It's none if the service had lost touch with the device.
pub data Sample { at: Moment, state: State? }

pub type Timeline {
  pub readonly samples: List<Sample>,
  changes: Map<State, List<Moment>>,  // when it turned on and off, oldest first
}
  claim every at, sample in @samples {
    every earlier in 0..at { @samples[earlier].at <= sample.at }
  }
  claim every state, times in @changes {
    every time in times { changes_to(state, time, @samples) }
  }

// One sample has the state at that time, and another that's no later has the opposite.
pub spec fn changes_to(state: State, time: Moment, samples: [Sample]) -> Bool {
  samples.has(Sample { at: time, state })
    and any before in samples { before.at <= time and before.state == state.opposite() }
}

pub fn Timeline.new(samples: [Sample]) -> Timeline {
  claim every sample: Sample { result.samples.has(sample) == samples.has(sample) }

  sorted = samples.sorted_by(each => each.at)
  var changes = Map<State, List<Moment>>(), previous: State? = none
  for at, sample in sorted {
    invariant previous == sorted[..at].last()?.state

    if sample.state is some(state) and previous == state.opposite() {
      changes.get_or_insert(state, []).push(sample.at)
    }

    previous = sample.state
  }

  Timeline { samples: sorted, changes }
}

pub fn Timeline.times_of(self, state: State) -> [Moment] {
  claim every time in result { changes_to(state, time, @samples) }

  @changes.get(state) else []
}

pub fn Timeline.has_changes(self) -> Bool { not @changes.is_empty() }

fn Timeline.count_until(self, moment: Moment) -> Size {
  claim result <= @samples.size
  claim every at, sample in @samples { (at < result) == (sample.at <= moment) }

  @samples.partition_point(sample => sample.at <= moment)
}

pub fn Timeline.leaves(self, state: State, from: Moment, to: Moment) -> Bool {
  claim result == is_interrupted(@samples, state, from, to)

  for at in @count_until(from)..@count_until(to) {
    if @samples[at].state != state { return @samples[at].at < to }
  }

  false
}

pub fn Timeline.stays(self, state: State, from: Moment, to: Moment) -> Bool {
  proved require from <= to
  claim result == is_steady(@samples, state, from, to)

  begun = @count_until(from)
  begun > 0 and @samples[begun - 1..@count_until(to)].all(sample => sample.state == state)
}

// At some moment between the two, the device was seen not to be in that state.
pub spec fn is_interrupted(samples: [Sample], state: State, from: Moment, to: Moment) -> Bool {
  any sample in samples { from < sample.at < to and sample.state != state }
}

// The device was in that state by `from`, and was seen in no other until after `to`.
pub spec fn is_steady(samples: [Sample], state: State, from: Moment, to: Moment) -> Bool {
  any first in 0..samples.size {
    samples[first].at <= from and every later in first..samples.size {
      if samples[later].at <= to { samples[later].state == state }
    }
  }
}
