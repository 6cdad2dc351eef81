// Works out what a chain's own steps say about a device's state, at some stage of its last rule.
import ./chains { Chain }
import ./points { Point }
import ./rules { DeviceId, DeviceState, State, Step }
import ./ways { Test }
import ./wirings { Wiring }

// How far a chain's last rule has got.
pub type Stage = triggered | at(Point)

// How long after the chain's cause its last rule gets that far.
pub fn time_of(stage: Stage, chain: Chain) -> Duration {
  runs_at = chain.delay - chain.last().way().delay
  if stage is :at(point) { runs_at + point.delay } else { runs_at }
}

// `since` counts from the chain's cause. Unless one of its rules ordered the state, it was only
// seen.
pub data Known { state: State, since: Duration, is_ordered: Bool }

// Returns the latest that the steps' own triggers, conditions and orders tell us about a device.
pub fn last_known(steps: [Step], stage: Stage, device: DeviceId) -> Known? {
  var known: Known? = none, elapsed = 0s
  for at, step in steps {
    runs_at = elapsed + step.trigger.hold
    if step.trigger.cause is :change(change) and change.device == device {
      known = Known { state: change.state, since: runs_at, is_ordered: at > 0 }
    }

    reached = if at < steps.size - 1 { Stage.at(step.point()) } else { stage }
    :at(limit) = reached else break

    if step.rule.needs.first_where(need => need.device == device) is some(need) {
      known = seen(need.state, runs_at, known)
    }

    var latest = points.start()
    for test in step.way().tests {
      if test.need() is some(need) and need.device == device and latest < test.point() < limit {
        latest = test.point()
        known = seen(need.state, runs_at + test.delay, known)
      }
    }

    for index, order in step.earlier_orders() {
      if order.device != device { continue }
      for way in order.ways {
        if not (latest < way.point_of(index) < limit and step.must_take(way)) { continue }
        latest = way.point_of(index)
        known = match order.command {
          :turn(state) => Known { state, since: runs_at + way.delay, is_ordered: true }
          :toggle => none
        }
      }
    }

    elapsed += step.delay
  }

  known
}

fn seen(state: State, since: Duration, before: Known?) -> Known {
  is_ordered = before is some(earlier) and earlier.is_ordered and earlier.state == state
  Known { state, since, is_ordered }
}

// A rule that waits before it tests a device expects that to change by itself. But one that the
// chain has switched stays so, unless some rule can switch it back.
pub fn Known.may_have_changed(
  self,
  need: DeviceState,
  test: Test,
  tested_at: Duration,
  wiring: Wiring,
) -> Bool {
  test.delay > 0s and @since < tested_at and not (@is_ordered and wiring.steps_to(need).is_empty())
}
