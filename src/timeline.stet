// What one service's history says of a device's state over time.
import ./rules { State }

// A device's state from some moment on. It's none if the service had lost touch with the device.
pub data Sample { at: Moment, state: State? }

pub type Timeline { pub readonly samples: List<Sample> = [] }
  claim every at, sample in @samples {
    every earlier in 0..at { @samples[earlier].at <= sample.at }
  }

pub fn Timeline.new(samples: [Sample]) -> Timeline {
  claim every sample: Sample { result.samples.has(sample) == samples.has(sample) }

  Timeline { samples: samples.sorted_by(each => each.at) }
}

// At some moment between the two, the device was seen not to be in that state.
pub spec fn is_interrupted(samples: [Sample], state: State, from: Moment, to: Moment) -> Bool {
  any sample in samples { from < sample.at < to and sample.state != state }
}

// The device was in that state by `from`, and was seen in no other until after `to`.
pub spec fn is_steady(samples: [Sample], state: State, from: Moment, to: Moment) -> Bool {
  any first in 0..samples.size {
    samples[first].at <= from and every later in first..samples.size {
      if samples[later].at <= to { samples[later].state == state }
    }
  }
}
