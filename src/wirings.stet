// Indexes a cluster's steps for the searches.
import ./rules { Cause, DeviceState, Step }

// Every step of some rules, by what sets it off and by the change that it makes.
pub type Wiring { by_cause: Map<Cause, List<Step>>, by_effect: Map<DeviceState, List<Step>> }
  claim every cause, steps in @by_cause {
    every step in steps { step.trigger.cause == cause }
  }

pub fn Wiring.new(steps: [Step]) -> Wiring {
  Wiring {
    by_cause: steps.group_by(step => step.trigger.cause),
    by_effect: steps.group_by(step => step.effect),
  }
}

pub fn Wiring.steps_from(self, cause: Cause) -> [Step] { @by_cause.get(cause) else [] }

pub fn Wiring.steps_to(self, change: DeviceState) -> [Step] { @by_effect.get(change) else [] }

pub fn Wiring.causes(self) -> List<Cause> { @by_cause.keys() }
