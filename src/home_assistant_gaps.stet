// Works out which entities a part of an automation is about, even if it can't be read. For a
// trigger or an action, none means that it could be about any.
part of home_assistant_rules

fn watched_by(trigger: Node, snapshot: Snapshot) -> List<Text>? {
  match try either(trigger, "trigger", "platform").as_text() {
    "calendar" | "conversation" | "homeassistant" | "sun" | "tag" | "time" | "time_pattern" => []
    "webhook" | "zone" => []
    "state" | "numeric_state" => {
      ids = entity_ids(trigger.at("entity_id"))
      if not ids.is_empty() and ids.all(id => is_entity_id(id)) { ids } else { none }
    }
    "device" => entities_of_device(trigger, snapshot)
    else => none
  }
}

fn tested_by(condition: Node, snapshot: Snapshot) -> List<Text> {
  keys = drafts.keys_in(condition.json().lower_ascii())
  if kind_of(condition) != "device" { return keys }
  keys + (entities_of_device(condition, snapshot) else [])
}

// A service of one of these domains acts only on its targets, as a script's or a button's doesn't.
const on_off_domains: [Str] = ["fan", "group", "homeassistant", "input_boolean", "light", "switch"]

// And one of these can't reach an on/off device at all.
const other_domains: [Str] = [
  "alarm_control_panel", "camera", "climate", "counter", "cover", "humidifier", "input_datetime",
  "input_number", "input_select", "input_text", "lock", "media_player", "siren", "timer", "vacuum",
  "valve", "water_heater",
]

fn reached_by_call(service: Str, call: Node, snapshot: Snapshot) -> List<Text>? {
  if other_domains.has(domain(service)) { return [] }
  is_plain = on_off_domains.has(domain(service))
    and not has_unread_targets(call, snapshot)
    and not has_other_keys(call.at("target"), target_keys)
  if is_plain { reached_through(targets_of(call, domain(service), snapshot)) } else { none }
}

fn reached_by_device_action(action: Node, snapshot: Snapshot) -> List<Text>? {
  kind = try action.at("domain").as_text()
  if other_domains.has(kind) { return [] }
  if on_off_domains.has(kind) { entities_of_device(action, snapshot) } else { none }
}

// An order to these targets reaches no others, unless one is something like a scene or "all".
fn reached_through(targets: [Text]) -> List<Text>? {
  are_plain = targets.all(id => {
    is_entity_id(id) and (on_off_domains.has(domain(id)) or other_domains.has(domain(id)))
  })

  if are_plain and not targets.is_empty() { copy targets } else { none }
}

// The entity that a device's trigger, condition or action is for, or else all that it could be.
fn entities_of_device(part: Node, snapshot: Snapshot) -> List<Text>? {
  if entity_of_device(part, snapshot) is some(id) {
    return if is_entity_id(id) { [id] } else { none }
  }

  device_id = try part.at("device_id").as_text()
  if device_id.has('{') { return none }
  snapshot.hardware.filter(each => each.device_id == device_id).map(each => each.entity_id)
}

fn is_entity_id(text: Str) -> Bool { text.has('.') and not text.has('{') }
