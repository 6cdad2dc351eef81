// Writes what the two services say about a flat, in which a test chooses the rules. Both have Lamp,
// Plug, Motion, Away, Fan and Guest, with the same addresses, and Home Assistant has a group of
// them all, a scene, two scripts, and a schedule and a time-of-day sensor for the night. A change
// or an order is written as "lamp on".
import time

table Fixture | entity_id: Str         | title: Str | address: Str {
  lamp        | "light.lamp"           | "Lamp"     | "001788000001"
  plug        | "switch.plug"          | "Plug"     | "001788000002"
  motion      | "binary_sensor.motion" | "Motion"   | "001788000003"
  away        | "switch.away"          | "Away"     | "001788000004"
  fan         | "fan.fan"              | "Fan"      | "001788000005"
  guest       | "switch.guest"         | "Guest"    | "001788000006"
}

fn parse(words: Str) -> (Fixture, Str) {
  (name, some(rest)) = words.cut(' ') else panic("expected a device and a state")
  (Fixture.from_name(name) else panic("expected one of the flat's devices"), rest)
}

// Puts the values in place of $0, $1 and so on.
pub fn fill(template: Str, values: [Str]) -> Text {
  var text: Text = template
  for at, value in values { text = text.replace("${at}", value) }
  text
}

fn list(items: [Text]) -> Text { "[{items.join(",")}]" }

// ## Home Assistant

pub data Automation { name: Text, config: Text }

pub fn Automation.id(self) -> Text { @name.lower_ascii().replace(" ", "_") }

pub fn automation(name: Str, change: Str, order: Str, conditions: Str = "") -> Automation {
  (watched, state) = parse(change)
  (target, command) = parse(order)
  template = `
    {"triggers": [{"trigger": "state", "entity_id": "$0", "to": "$1"}],
     "actions": [{"action": "homeassistant.turn_$2", "target": {"entity_id": "$3"}}],
     "conditions": [$4]}
    `
  config = fill(template, [watched.entity_id, state, command, target.entity_id, conditions])
  Automation { name, config }
}

pub fn when(change: Str) -> Text {
  (watched, state) = parse(change)
  fill(`{"trigger": "state", "entity_id": "$0", "to": "$1"}`, [watched.entity_id, state])
}

pub fn given(state: Str) -> Text {
  (tested, wanted) = parse(state)
  fill(`{"condition": "state", "entity_id": "$0", "state": "$1"}`, [tested.entity_id, wanted])
}

pub fn turn(order: Str) -> Text {
  (target, command) = parse(order)
  fill(`{"action": "homeassistant.turn_$1", "entity_id": "$0"}`, [target.entity_id, command])
}

pub fn branch(conditions: Str, then: Str, otherwise: Str = "") -> Text {
  fill(`{"if": [$0], "then": [$1], "else": [$2]}`, [conditions, then, otherwise])
}

// Each option is its conditions and its steps.
pub fn choose(options: [(Text, Text)], otherwise: Str = "") -> Text {
  listed = options.map(((conditions, steps)) => fill(`{"conditions": [$0], "sequence": [$1]}`, [
    conditions,
    steps,
  ]))
  fill(`{"choose": $0, "default": [$1]}`, [list(listed), otherwise])
}

pub fn routine(name: Str, triggers: Str, steps: [Text], conditions: Str = "") -> Automation {
  template = `{"triggers": [$0], "conditions": [$1], "actions": $2}`
  Automation { name, config: fill(template, [triggers, conditions, list(steps)]) }
}

pub fn script(steps: [Text], mode: Str = "single") -> Text {
  fill(`{"mode": "$0", "sequence": $1}`, [mode, list(steps)])
}

pub fn call(id: Str) -> Text {
  fill(`{"action": "script.$0", "data": {"room": "hall"}}`, [id])
}

pub fn start(id: Str) -> Text {
  template = `
    {"action": "script.turn_on", "target": {"entity_id": "script.$0"},
     "data": {"variables": {"room": "hall"}}}
    `
  fill(template, [id])
}

const extras = `
  {"entity_id": "scene.film", "state": "unknown", "attributes": {"id": "s1"}},
  {"entity_id": "script.all_off", "state": "off", "attributes": {"friendly_name": "All off"}},
  {"entity_id": "script.unused", "state": "off", "attributes": {}},
  {"entity_id": "schedule.night", "state": "off", "attributes": {}},
  {"entity_id": "binary_sensor.night", "state": "off",
   "attributes": {"after": "2027-03-01T22:00:00+00:00", "before": "2027-03-02T06:00:00+00:00"}}
  `

pub fn entities(automations: [Automation]) -> Text {
  template = `{"entity_id": "$0", "state": "on", "attributes": {"friendly_name": "$1", "id": "$2"}}`
  members = list(Fixture.all.map(each => "\"{each.entity_id}\""))
  group =
    fill(`{"entity_id": "group.all", "state": "on", "attributes": {"entity_id": $0}}`, [members])
  list(
    Fixture.all.map(each => fill(template, [each.entity_id, each.title, ""]))
      + [group, extras]
      + automations.map(each => fill(template, ["automation.{each.id()}", each.name, each.id()]))
  )
}

pub fn hardware() -> Text {
  template = `{"entity_id": "$0", "connections": [["mac", "$1"]]}`
  list(Fixture.all.map(each => fill(template, [each.entity_id, each.address])))
}

// Takes events such as "lamp on 12:00:00". Before its first event, a device was the other way.
pub fn histories(events: [Str]) -> Map<Text, Text> {
  template = `{"state": "$0", "last_changed": "2027-02-28T$1+00:00"}`
  var records = Map<Text, List<Text>>()
  for event in events {
    (fixture, rest) = parse(event)
    (state, some(clock)) = rest.cut(' ') else panic("expected a state and a time")
    before = fill(template, [if state == "on" { "off" } else { "on" }, "09:00:00"])
    records.get_or_insert(fixture.entity_id, [before]).push(fill(template, [state, clock]))
  }

  Map.of_pairs(records.map((entity_id, of_device) => (entity_id, "[{list(of_device)}]")))
}

// ## openHAB

pub fn rule(name: Str, change: Str, order: Str, conditions: Str = "") -> Text {
  (watched, state) = parse(change)
  (target, command) = parse(order)
  template = `
    {"uid": "$0", "name": "$0",
     "triggers": [{"type": "core.ItemStateChangeTrigger",
                   "configuration": {"itemName": "$1", "state": "$2"}}],
     "actions": [{"type": "core.ItemCommandAction",
                  "configuration": {"itemName": "$3", "command": "$4"}}],
     "conditions": [$5]}
    `
  fill(template, [
    name,
    watched.title,
    state.upper_ascii(),
    target.title,
    command.upper_ascii(),
    conditions,
  ])
}

// The same rule, with one more order after those that it has.
pub fn and_then(earlier: Str, order: Str) -> Text {
  (target, command) = parse(order)
  template =
    `"}}, {"type": "core.ItemCommandAction", "configuration": {"itemName": "$0", "command": "$1"}}]`
  (head, some(tail)) = earlier.cut_text(`"actions"`) else panic("expected a rule")
  (orders, some(rest)) = tail.cut_text(`"}}]`) else panic("expected an order")
  "{head}\"actions\"{orders}{fill(template, [target.title, command.upper_ascii()])}{rest}"
}

pub fn hours(from: Str, to: Str) -> Text {
  template =
    `{"type": "core.TimeOfDayCondition", "configuration": {"startTime": "$0", "endTime": "$1"}}`
  fill(template, [from, to])
}

pub fn item_is(state: Str) -> Text {
  (tested, wanted) = parse(state)
  template = `
    {"type": "core.ItemStateCondition",
     "configuration": {"itemName": "$0", "operator": "=", "state": "$1"}}
    `
  fill(template, [tested.title, wanted.upper_ascii()])
}

pub fn days(name: Str) -> Text {
  fill(`{"type": "timer.DayOfWeekCondition", "configuration": {"days": ["$0"]}}`, [name])
}

pub fn timed_rule(name: Str, clock: Str, order: Str, conditions: Str = "") -> Text {
  rule(name, "away on", order, conditions)
    .replace("core.ItemStateChangeTrigger", "timer.TimeOfDayTrigger")
    .replace(`"itemName": "Away", "state": "ON"`, "\"time\": \"{clock}\"")
}

// Takes events as `histories` does.
pub fn item_histories(events: [Str]) -> Map<Text, Text> {
  var records = Map<Text, List<Text>>()
  for event in events {
    (fixture, rest) = parse(event)
    (state, some(clock)) = rest.cut(' ') else panic("expected a state and a time")
    before = point(if state == "on" { "off" } else { "on" }, "09:00:00")
    records.get_or_insert(fixture.title, [before]).push(point(state, clock))
  }

  Map.of_pairs(records.map((item, points) => (item, "\{\"data\": {list(points)}\}")))
}

fn point(state: Str, clock: Str) -> Text {
  at = time.parse("2027-02-28T{clock}Z") else panic("expected a time")
  fill(`{"time": $0, "state": "$1"}`, ["{at.ms()}", state.upper_ascii()])
}

pub fn things() -> Text {
  template =
    `{"properties": {"macAddress": "$0"}, "channels": [{"uid": "$1", "linkedItems": ["$1"]}]}`
  list(Fixture.all.map(each => fill(template, [each.address, each.title])))
}

pub fn items() -> Text {
  template = `{"name": "$0", "type": "Dimmer", "stateDescription": {"readOnly": $1}}`
  list(Fixture.all.map(each => fill(template, [each.title, "{each is :motion}"])))
}
