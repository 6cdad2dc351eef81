// Decides what belongs in a report on the whole home, or on one device.
import ./problems { Problem }
import ./rules { DeviceId, Step }
import ./verdict { Entry }

pub type Scope = whole_home | one_device(DeviceId)

// Returns the entries that are told, in the same order.
pub fn Scope.told(self, entries: [Entry]) -> List<Entry> {
  claim result == entries.filter(entry => is_in(self, entry.problem))

  entries.filter(entry => @has_problem(entry.problem))
}

pub fn Scope.has_problem(self, problem: Problem) -> Bool {
  claim result == is_in(self, problem)

  :one_device(device) = self else return true
  problem.findings.any(finding => finding.steps().any(step => involves(step, device)))
}

fn involves(step: Step, device: DeviceId) -> Bool {
  step.effect.device == device
    or (step.trigger.cause is :change(change) and change.device == device)
}

// In some form of the problem, the device's change sets off a step, or a step switches it.
pub spec fn is_in(scope: Scope, problem: Problem) -> Bool {
  opaque

  if scope is :one_device(device) {
    any finding in problem.findings {
      any step in finding.steps() {
        (step.trigger.cause is :change(change) and change.device == device)
          or step.order().device == device
      }
    }
  }
}
