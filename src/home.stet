// Everything that was read from the two services, apart from their histories.
import zone { Zone }
import ./devices { Device, Service }
import ./rules { DeviceId, Rule, RuleId }
import ./ways

// The rules' times are on the clock of `zone`. If openHAB gave no zone, it's taken to be in that
// one.
pub data Home {
  devices: List<Device>,
  rules: List<Rule>,
  zone: Zone,
  is_openhab_zone_assumed: Bool = false,
}

pub fn Home.services_of(self, rule_ids: [RuleId]) -> List<Service> {
  Service.all.filter(service => rule_ids.any(id => @rules[id].service == service))
}

// The devices that some rule watches, tests or switches.
pub fn Home.devices_in_rules(self) -> List<DeviceId> {
  claim every id: DeviceId { result.has(id) == is_used(self, id) }

  Set.of(@rules.flat_map(rule => devices_in(rule))).keys().sorted()
}

// The devices that are named in a part of some rule that couldn't be read.
pub fn Home.devices_in_gaps(self) -> List<DeviceId> {
  claim every id: DeviceId {
    if is_in_a_gap(self, id) { result.has(id) }
  }

  @rules.flat_map(rule => rule.gaps.flat_map(gap => gap.devices else []))
}

pub fn devices_in(rule: Rule) -> List<DeviceId> {
  claim every id: DeviceId { result.has(id) == mentions(rule, id) }

  watched_by(rule) + tested_by(rule) + switched_by(rule)
}

pub fn watched_by(rule: Rule) -> List<DeviceId> {
  rule.triggers.filter_map(trigger => {
    if trigger.cause is :change(change) { change.device } else { none }
  })
}

pub fn tested_by(rule: Rule) -> List<DeviceId> {
  in_branches = rule.orders.flat_map(order => ways.devices_tested(order.ways))
  rule.needs.map(need => need.device) + in_branches
}

pub fn switched_by(rule: Rule) -> List<DeviceId> { rule.orders.map(order => order.device) }

pub spec fn is_used(home: Home, id: Int) -> Bool {
  opaque

  any rule in home.rules { mentions(rule, id) }
}

pub spec fn is_in_a_gap(home: Home, id: DeviceId) -> Bool {
  opaque

  any rule in home.rules {
    any gap in rule.gaps { gap.devices is some(named) and named.has(id) }
  }
}

pub spec fn mentions(rule: Rule, id: Int) -> Bool {
  (any trigger in rule.triggers { trigger.cause is :change(change) and change.device == id })
    or (any need in rule.needs { need.device == id })
    or any order in rule.orders { order.device == id or ways.ask_about(order.ways, id) }
}
