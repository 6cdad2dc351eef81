// The search follows only on and off, so this finds the rules that may fight over a brightness.
import ./rules { Brightness, Cause, DeviceId, DeviceState, Rule, RuleId, State }

// `is_watched` says whether any change of the device sets the rule off.
data Setting { rule_id: RuleId, device: DeviceId, brightness: Brightness, is_watched: Bool }

fn Setting.fights(self, other: Setting) -> Bool {
  @rule_id != other.rule_id
    and @brightness != other.brightness
    and (@is_watched or other.is_watched)
}

// Returns each set of rules that fight, with the devices that they fight over.
pub fn fights(home_rules: [Rule]) -> Map<List<RuleId>, Set<DeviceId>> {
  var found = Map<List<RuleId>, Set<DeviceId>>()
  for device, settings in settings_of(home_rules).group_by(setting => setting.device) {
    rivals = settings.filter(one => settings.any(other => one.fights(other)))
    if rivals.is_empty() { continue }
    found.get_or_insert(Set.of(rivals.map(setting => setting.rule_id)).keys(), Set()).add(device)
  }

  found
}

fn settings_of(home_rules: [Rule]) -> List<Setting> {
  var settings = List<Setting>()
  for rule_id, rule in home_rules {
    causes = Set.of(rule.triggers.map(trigger => trigger.cause))
    for order in rule.orders {
      (device, some(brightness)) = (order.device, order.brightness) else continue
      is_watched = State.all.all(state => causes.has(Cause.change(DeviceState { device, state })))
      settings.push(Setting { rule_id, device, brightness, is_watched })
    }
  }

  settings
}
