// Writes what the two services say about a flat, in which a test chooses the rules. Both have Lamp,
// Plug, Motion, Away, Fan and Guest, with the same addresses, and Home Assistant has a group of
// them all, a scene, two scripts, and a schedule and a time-of-day sensor for the night. A change
// or an order is written as "lamp on", and an event as "lamp on 12:00:00".
import time

table Fixture | entity_id: Str         | title: Str | address: Str {
  lamp        | "light.lamp"           | "Lamp"     | "001788000001"
  plug        | "switch.plug"          | "Plug"     | "001788000002"
  motion      | "binary_sensor.motion" | "Motion"   | "001788000003"
  away        | "switch.away"          | "Away"     | "001788000004"
  fan         | "fan.fan"              | "Fan"      | "001788000005"
  guest       | "switch.guest"         | "Guest"    | "001788000006"
}

// An empty address means that the device has none. `other_connections` and `other_properties` are
// JSON that comes before it.
pub data Entity { id: Text, name: Text, address: Text = "", other_connections: List<Text> = [] }

pub data Item {
  key: Text,
  label: Text,
  address: Text = "",
  item_type: Text = "Dimmer",
  is_read_only: Bool = false,
  other_properties: List<Text> = [],
}

const usual_entities: List<Entity> =
  Fixture.all.map(each => Entity { id: each.entity_id, name: each.title, address: each.address })

const usual_items: List<Item> = Fixture.all.map(each => Item {
  key: each.name,
  label: each.title,
  address: each.address,
  is_read_only: each is :motion,
})

// `automations`, `entities` and `events` are Home Assistant's, and the rest are openHAB's.
pub data Flat {
  automations: List<Automation> = [],
  rules: List<Text> = [],
  events: List<Str> = [],
  openhab_events: List<Str> = [],
  entities: List<Entity> = usual_entities,
  items: List<Item> = usual_items,
}

fn fixture_named(name: Str) -> Fixture {
  Fixture.from_name(name) else panic("expected one of the flat's devices")
}

fn parse(words: Str) -> (Fixture, Str) {
  (name, some(rest)) = words.cut(' ') else panic("expected a device and a state")
  (fixture_named(name), rest)
}

// Puts the values in place of $0, $1 and so on.
pub fn fill(shape: Str, values: [Str]) -> Text {
  var text: Text = shape
  for at, value in values { text = text.replace("${at}", value) }
  text
}

// Each device's states, with their times of day. Before its first event, it was the other way.
fn samples_in(events: [Str]) -> Map<Fixture, List<(Text, Text)>> {
  var samples = Map<Fixture, List<(Text, Text)>>()
  for event in events {
    (fixture, rest) = parse(event)
    (state, some(clock)) = rest.cut(' ') else panic("expected a state and a time")
    before = if state == "on" { "off" } else { "on" }
    samples.get_or_insert(fixture, [(before, "09:00:00")]).push((state, clock))
  }

  samples
}

fn list(items: [Text]) -> Text { "[{items.join(",")}]" }

// ## Home Assistant

pub data Automation { name: Text, config: Text }

pub fn Automation.id(self) -> Text { @name.lower_ascii().replace(" ", "_") }

pub fn automation(name: Str, change: Str, order: Str, conditions: Str = "") -> Automation {
  (watched, state) = parse(change)
  (target, wanted) = parse(order)
  shape = `
    {"triggers": [{"trigger": "state", "entity_id": "$0", "to": "$1"}],
     "actions": [{"action": "homeassistant.turn_$2", "target": {"entity_id": "$3"}}],
     "conditions": [$4]}
    `
  config = fill(shape, [watched.entity_id, state, wanted, target.entity_id, conditions])
  Automation { name, config }
}

// The change may also be "lamp any". `id` and `held_for` are JSON.
pub fn when(change: Str, id: Str = "", held_for: Str = "") -> Text {
  (watched, state) = parse(change)
  var settings = fill(`"trigger": "state", "entity_id": "$0"`, [watched.entity_id])
  if state != "any" { settings += fill(`, "to": "$0"`, [state]) }
  if id != "" { settings += fill(`, "id": $0`, [id]) }
  if held_for != "" { settings += fill(`, "for": $0`, [held_for]) }
  fill(`{$0}`, [settings])
}

pub fn given(state: Str) -> Text {
  (tested, wanted) = parse(state)
  fill(`{"condition": "state", "entity_id": "$0", "state": "$1"}`, [tested.entity_id, wanted])
}

pub fn state_is(entity_id: Str, state: Str) -> Text {
  fill(`{"condition": "state", "entity_id": "$0", "state": "$1"}`, [entity_id, state])
}

pub fn between(from: Str, to: Str) -> Text {
  fill(`{"condition": "time", "after": "$0", "before": "$1"}`, [from, to])
}

pub fn template(text: Str) -> Text {
  fill(`{"condition": "template", "value_template": "$0"}`, [text])
}

pub fn fired(id: Str) -> Text { fill(`{"condition": "trigger", "id": $0}`, [id]) }

pub fn joined(kind: Str, conditions: [Str]) -> Text {
  fill(`{"condition": "$0", "conditions": [$1]}`, [kind, conditions.join(",")])
}

pub fn turn(order: Str) -> Text {
  (target, wanted) = parse(order)
  fill(`{"action": "homeassistant.turn_$1", "entity_id": "$0"}`, [target.entity_id, wanted])
}

pub fn toggle(device: Str) -> Text {
  fill(`{"action": "homeassistant.toggle", "entity_id": "$0"}`, [fixture_named(device).entity_id])
}

pub fn delay(seconds: Int) -> Text { fill(`{"delay": $0}`, ["{seconds}"]) }

pub fn branch(conditions: Str, then: Str, otherwise: Str = "") -> Text {
  fill(`{"if": [$0], "then": [$1], "else": [$2]}`, [conditions, then, otherwise])
}

// Each option is its conditions and its steps.
pub fn choose(options: [(Text, Text)], otherwise: Str = "") -> Text {
  listed = options.map(((conditions, steps)) => fill(`{"conditions": [$0], "sequence": [$1]}`, [
    conditions,
    steps,
  ]))
  fill(`{"choose": $0, "default": [$1]}`, [list(listed), otherwise])
}

// With no `mode`, the automation doesn't give one.
pub fn routine(
  name: Str,
  triggers: Str,
  steps: [Text],
  conditions: Str = "",
  mode: Str = "",
) -> Automation {
  shape = `{$0"triggers": [$1], "conditions": [$2], "actions": $3}`
  setting = if mode == "" { "" } else { fill(`"mode": "$0", `, [mode]) }
  Automation { name, config: fill(shape, [setting, triggers, conditions, list(steps)]) }
}

pub fn script(steps: [Text], mode: Str = "single") -> Text {
  fill(`{"mode": "$0", "sequence": $1}`, [mode, list(steps)])
}

pub fn call(id: Str) -> Text {
  fill(`{"action": "script.$0", "data": {"room": "hall"}}`, [id])
}

pub fn start(id: Str) -> Text {
  shape = `
    {"action": "script.turn_on", "target": {"entity_id": "script.$0"},
     "data": {"variables": {"room": "hall"}}}
    `
  fill(shape, [id])
}

const extras = `
  {"entity_id": "scene.film", "state": "unknown", "attributes": {"id": "s1"}},
  {"entity_id": "script.all_off", "state": "off", "attributes": {"friendly_name": "All off"}},
  {"entity_id": "script.unused", "state": "off", "attributes": {}},
  {"entity_id": "schedule.night", "state": "off", "attributes": {}},
  {"entity_id": "binary_sensor.night", "state": "off",
   "attributes": {"after": "2027-03-01T22:00:00+00:00", "before": "2027-03-02T06:00:00+00:00"}}
  `

pub fn Flat.states_json(self) -> Text {
  shape = `{"entity_id": "$0", "state": "on", "attributes": {"friendly_name": "$1", "id": "$2"}}`
  members = list(Fixture.all.map(each => "\"{each.entity_id}\""))
  group =
    fill(`{"entity_id": "group.all", "state": "on", "attributes": {"entity_id": $0}}`, [members])
  list(
    @entities.map(each => fill(shape, [each.id, each.name, ""]))
      + [group, extras]
      + @automations.map(each => fill(shape, ["automation.{each.id()}", each.name, each.id()]))
  )
}

pub fn Flat.hardware_json(self) -> Text {
  list(@entities.map(each => {
    connections = each.other_connections + [fill(`["mac", "$0"]`, [each.address])]
    fill(`{"entity_id": "$0", "connections": $1}`, [each.id, list(connections)])
  }))
}

pub fn Flat.histories(self) -> Map<Text, Text> {
  shape = `{"state": "$0", "last_changed": "2027-02-28T$1+00:00"}`
  Map.of_pairs(samples_in(@events).map((fixture, samples) => {
    records = samples.map(((state, clock)) => fill(shape, [state, clock]))
    (Text(fixture.entity_id), "[{list(records)}]")
  }))
}

// ## openHAB

// The cause may also be "lamp any" or "at 22:00", and there may be several orders, as in "plug on
// then plug off".
pub fn rule(
  name: Str,
  cause: Str,
  orders: Str,
  conditions: Str = "",
  status: Str = "NONE",
) -> Text {
  actions = orders.split_text(" then ").map(order => command(order))
  definition(name, [trigger(cause)], actions, conditions, status)
}

pub fn definition(
  name: Str,
  triggers: [Text],
  actions: [Text],
  conditions: Str = "",
  status: Str = "NONE",
) -> Text {
  shape = `
    {"uid": "$0", "name": "$0", "status": {"statusDetail": "$1"},
     "triggers": $2, "actions": $3, "conditions": [$4]}
    `
  fill(shape, [name, status, list(triggers), list(actions), conditions])
}

pub fn trigger(cause: Str) -> Text {
  if cause.strip_prefix("at ") is some(clock) {
    return fill(`{"type": "timer.TimeOfDayTrigger", "configuration": {"time": "$0"}}`, [clock])
  }

  (item, state) = item_and_rest(cause)
  wanted = if state == "ANY" { "" } else { fill(`, "state": "$0"`, [state]) }
  shape = `{"type": "core.ItemStateChangeTrigger", "configuration": {"itemName": "$0"$1}}`
  fill(shape, [item, wanted])
}

pub fn command(order: Str) -> Text {
  (item, value) = item_and_rest(order)
  shape = `{"type": "core.ItemCommandAction", "configuration": {"itemName": "$0", "command": "$1"}}`
  fill(shape, [item, value])
}

pub fn run_rule(name: Str) -> Text {
  fill(`{"type": "core.RunRuleAction", "configuration": {"ruleUIDs": ["$0"]}}`, [name])
}

// Rules name an item by its key, so they can use one that a test has added.
fn item_and_rest(words: Str) -> (Str, Text) {
  (key, some(rest)) = words.cut(' ') else panic("expected an item and a state")
  (key, rest.upper_ascii())
}

pub fn hours(from: Str, to: Str) -> Text {
  shape =
    `{"type": "core.TimeOfDayCondition", "configuration": {"startTime": "$0", "endTime": "$1"}}`
  fill(shape, [from, to])
}

pub fn item_is(state: Str) -> Text {
  (item, wanted) = item_and_rest(state)
  shape = `
    {"type": "core.ItemStateCondition",
     "configuration": {"itemName": "$0", "operator": "=", "state": "$1"}}
    `
  fill(shape, [item, wanted])
}

// Takes names such as "SAT SUN".
pub fn days(names: Str) -> Text {
  quoted = names.words().map(name => "\"{name}\"")
  fill(`{"type": "timer.DayOfWeekCondition", "configuration": {"days": $0}}`, [list(quoted)])
}

pub fn Flat.item_histories(self) -> Map<Text, Text> {
  Map.of_pairs(samples_in(@openhab_events).map((fixture, samples) => {
    points = samples.map(((state, clock)) => point(state, clock))
    (Text(fixture.name), fill(`{"data": $0}`, [list(points)]))
  }))
}

fn point(state: Str, clock: Str) -> Text {
  at = time.parse("2027-02-28T{clock}Z") else panic("expected a time")
  fill(`{"time": $0, "state": "$1"}`, ["{at.ms()}", state.upper_ascii()])
}

pub fn Flat.things_json(self) -> Text {
  shape = `{"properties": {$0}, "channels": [{"uid": "$1", "linkedItems": ["$1"]}]}`
  list(@items.map(each => {
    properties = each.other_properties + [fill(`"macAddress": "$0"`, [each.address])]
    fill(shape, [properties.join(","), each.key])
  }))
}

pub fn Flat.items_json(self) -> Text {
  shape = `{"name": "$0", "label": "$1", "type": "$2", "stateDescription": {"readOnly": $3}}`
  list(@items.map(each => {
    fill(shape, [each.key, each.label, each.item_type, "{each.is_read_only}"])
  }))
}

pub fn Flat.rules_json(self) -> Text { list(@rules) }
