// Everything that was read from the two services, apart from their histories.
import zone { Zone }
import ./devices { Device }
import ./rules { DeviceId, Rule }

// The rules' times are on the clock of `zone`.
pub data Home { devices: List<Device>, rules: List<Rule>, zone: Zone }

// The devices that some rule watches, tests or switches.
pub fn Home.devices_in_rules(self) -> List<DeviceId> {
  var used = Set<DeviceId>()
  for rule in @rules {
    for trigger in rule.triggers {
      if trigger.cause is :change(change) { used.add(change.device) }
    }

    used.extend(rule.needs.map(need => need.device))
    used.extend(rule.orders.map(order => order.device))
  }

  used.keys().sorted()
}
