import random
import zone { Zone }
import ./devices
import ./fakes
import ./home_assistant { Entity }
import ./shorthand
import ./spoiling
import ./week { Weekday }

// In the shorthand, the hall lamp is a, the porch light b and the motion sensor c.
fn rule_from(config: Str?, entities: Str = fakes.entities, scripts: [Text] = []) -> Rule {
  automation = Definition {
    entity_id: "automation.first",
    name: "First",
    config: config.map(text => json.parse(text).tree()),
  }

  var snapshot = Snapshot {
    zone: Zone.new_utc(),
    entities: json.decode<List<Entity>>(entities),
    hardware: json.decode<List<Hardware>>(fakes.hardware),
    scenes: [
      Definition {
        entity_id: "scene.film",
        name: "Film",
        config: json.parse(fakes.film_scene).tree(),
      },
    ],
    automations: [automation],
  }

  for at, text in scripts {
    id = "script.s{at}"
    snapshot.scripts[id] = Definition { entity_id: id, name: id, config: json.parse(text).tree() }
  }

  read(snapshot, devices.link(snapshot.listings(), []))[0]
}

fn part(key: Str, value: Str) -> Text { shorthand.describe(rule_from("\{\"{key}\": {value}\}")) }
fn trigger(value: Str) -> Text { part("triggers", value) }
fn condition(value: Str) -> Text { part("conditions", value) }
fn action(value: Str) -> Text { part("actions", value) }

test trigger {
  `{"trigger": "device", "type": "turned_off", "entity_id": "light.hall"}`     => "a- ->"
  `{"trigger": "device", "type": "changed_states", "entity_id": "light.hall"}` => "a+ a- ->"
  `{"trigger": "device", "type": "tampered", "entity_id": "light.hall"}`       => "-> [tampered]"
  `{"trigger": "device", "type": "opened", "device_id": "gone"}`               => "-> [opened]"
  `{"trigger": "state", "entity_id": "light.hall", "to": "on"}`                => "a+ ->"
  `{"platform": "state", "entity_id": ["light.hall", "light.porch"], "from": "on"}` => "a- b- ->"
  `{"trigger": "state", "entity_id": "light.hall", "to": null}`                => "a+ a- ->"
  `{"trigger": "state", "entity_id": "light.hall", "not_to": "on", "for": "0:05"}` => "a-/300s ->"
  `{"trigger": "state", "entity_id": "light.hall", "enabled": false}`          => "->"
  `{"trigger": "state", "entity_id": "light.hall", "from": "unavailable"}`     => "-> [light.hall]"
  `{"trigger": "state", "entity_id": "light.hall", "attribute": "brightness"}` => "-> [state]"
  `{"trigger": "state", "entity_id": "light.hall", "for": "{{ x }}"}`          => "-> [state]"
  `{"trigger": "time", "at": ["22:00:00", "input_datetime.bed"]}`              => "@79200 -> [time]"
  `{"trigger": "device", "type": "motion", "device_id": "d2", "domain": "binary_sensor"}` => "c+ ->"
  `{"trigger": "sun", "event": "sunset"}`                                      => "-> [sun]"
}

test condition {
  `{"condition": "state", "entity_id": "light.hall", "state": "on", "for": 5}` => "if a+ -> [light.hall]"
  `{"condition": "state", "entity_id": "light.porch", "state": "off"}`         => "if b- ->"
  `{"condition": "state", "entity_id": "light.porch", "state": ["on", "off"]}` => "-> [light.porch]"
  `{"condition": "device", "type": "is_on", "entity_id": "light.hall"}`        => "if a+ ->"
  `{"condition": "and", "conditions": [{"condition": "sun"}, "{{ x }}"]}`      => "-> [sun] [template]"
  `{"condition": "time", "after": "input_datetime.bed"}`                       => "-> [time]"
}

test "a time condition is a window" {
  nights = `{"condition": {"condition": "time", "after": "22:00", "weekday": ["sat", "sun"]}}`
  window = rule_from(nights).window
  expect window == week.on_days([:sat, :sun]).overlap(week.daily(79_200, 0))
  expect rule_from(`{"condition": {"condition": "time", "before": "06:00"}}`).window.has(21_599)
}

test "a disabled condition is no part of an `or`" {
  rule = rule_from(`
    {"condition": {"or": [{"condition": "time", "before": "06:00"},
                          {"condition": "sun", "enabled": false}]}}
    `)
  expect rule.gaps.is_empty() and rule.window.has(21_599) and not rule.window.has(21_600)
}

test action {
  `{"action": "light.turn_on", "target": {"entity_id": "light.downstairs"}}` => "-> a+ b+"
  `{"service": "light.toggle", "entity_id": "light.hall, light.porch"}` => "-> a~ b~"
  `{"action": "light.turn_on", "data": {"entity_id": "light.hall", "brightness": 0}}` => "-> a-"
  `{"action": "light.turn_on", "data": {"entity_id": "light.hall", "brightness": "0"}}` => "-> a-"
  `{"action": "homeassistant.turn_off", "target": {"area_id": "hall"}}` => "-> a-"
  `{"type": "turn_on", "device_id": "d1", "entity_id": "9f3c", "domain": "light"}` => "-> a+"
  `{"action": "scene.turn_on", "target": {"entity_id": "scene.film"}}` => "-> a- b+"
  `[{"delay": {"minutes": 1, "seconds": "1.5"}}, {"scene": "scene.film"}]` => "-> a-/61.5s b+/61.5s"
  `{"action": "notify.phone"}`                                  => "->"
  `{"scene": "scene.gone"}`                                     => "-> [scene.gone]"
  `{"action": "script.evening"}`                                => "-> [script.evening] [script.evening, and all that follows it]"
  `{"action": "light.turn_on", "target": {"label_id": "cosy"}}` => "-> [light.turn_on]"
  `[{"alias": "x", "repeat": {}}, {"scene": "scene.film"}]`     => "-> [repeat, and all that follows it]"
  `[{"alias": "x", "choose": []}, {"scene": "scene.film"}]`     => "-> a- b+"
  `[{"delay": -1}, {"scene": "scene.film"}]`                    => "-> [delay, and all that follows it]"
}

test "an order is only read if nothing before it can hold it up" {
  (service, can_wait) = each(
    ("script.evening", true),
    ("automation.trigger", true),
    (`{{ service }}`, true),
    ("script.turn_on", false),
    ("script.turn_off", false),
    ("script.toggle", false),
    ("cover.open_cover", false),
  )
  key = each("action", "service")
  rule = rule_from("\{\"actions\": [\{\"{key}\": \"{service}\"\}, \{\"scene\": \"scene.film\"\}]\}")
  expect rule.orders.is_empty() == can_wait and not rule.gaps.is_empty()
}

fn mode(name: Str, delay: Int) -> rules.Mode {
  rule_from("\{\"mode\": {name}, \"actions\": \{\"delay\": {delay}\}\}").mode
}

test mode {
  "null", 60     => :single([Way { delay: 58s, trigger_id: 0, tests: [] }])
  `"single"`, 2  => :parallel
  `"restart"`, 1 => :restart
  `"restart"`, 0 => :parallel
  `"queued"`, 60 => :parallel
}

test "an automation that can't be seen is all gap" {
  expect shorthand.describe(rule_from(none)) == "-> [automation.first]"
  expect part("use_blueprint", `{"path": "motion.yaml"}`) == "-> [motion.yaml]"
}

// ## Times that are joined by `and`, `or` and `not`

type Hour = Int where 0 <= it < 24
type Join = all_of | any_of | none_of
type Spelling = long | short | bare

type Times =
  | time(after: Hour?, before: Hour?, days: List<Weekday>?)
  | joined(Join, Spelling, List<Times>)

fn Times.json(self) -> Text {
  match self {
    :time(after, before, days) => {
      var members: List<Text> = [`"condition": "time"`]
      if after is some(hour) { members.push("\"after\": \"{hour.zero_pad(2)}:00\"") }
      if before is some(hour) { members.push("\"before\": \"{hour.zero_pad(2)}:00\"") }
      if days is some(listed) {
        members.push("\"weekday\": {json.encode(listed.map(day => copy day.name))}")
      }

      "\{{members.join(", ")}\}"
    }
    :joined(join, spelling, parts) => {
      word = ["and", "or", "not"][Int(join)]
      list = "[{parts.map(each => each.json()).join(", ")}]"
      match spelling {
        :long => "\{\"condition\": \"{word}\", \"conditions\": {list}\}"
        :bare if join is :all_of => "\{\"condition\": {list}\}"
        :short | :bare => "\{\"{word}\": {list}\}"
      }
    }
  }
}

// What Home Assistant would answer.
fn Times.holds(self, day: Weekday, hour: Hour) -> Bool {
  match self {
    :time(after, before, days) => {
      (from, to) = (after else 0, before else 0)
      in_hours = if from < to { from <= hour < to } else { hour >= from or hour < to }
      in_hours and (days?.has(day) else true)
    }
    :joined(:all_of, _, parts) => parts.all(each => each.holds(day, hour))
    :joined(:any_of, _, parts) => parts.any(each => each.holds(day, hour))
    :joined(:none_of, _, parts) => not parts.any(each => each.holds(day, hour))
  }
}

test "however hours and weekdays are joined, the window is when they hold" (times: Times) {
  rule = rule_from("\{\"conditions\": {times.json()}\}")
  expect rule.gaps.is_empty()
  for day in Weekday.all {
    for hour in 0..24 {
      start = (Int(day) * 24 + hour) * 3600
      expect rule.window.has(start) == times.holds(day, hour)
      expect rule.window.has(start + 3599) == times.holds(day, hour)
    }
  }
}

// ## What can't be read

// Between them these have each part that's understood, and none does another's job.
const many_triggers = `
  {"triggers": [{"trigger": "state", "entity_id": ["light.hall", "light.porch"], "to": ["on"],
                 "from": "off", "for": {"minutes": 1}},
                {"trigger": "time", "at": ["07:00", "08:00"], "enabled": true},
                {"trigger": "device", "type": "motion", "device_id": "d2", "domain": "binary_sensor"}],
   "actions": [{"delay": "0:01"}, {"scene": "scene.film"},
               {"type": "toggle", "device_id": "d1", "domain": "light"}]}
  `

const many_conditions = `
  {"trigger": {"platform": "state", "entity_id": "light.hall", "not_to": "on"},
   "condition": [{"condition": "time", "after": "06:00", "before": "22:00", "weekday": ["sat", "sun"]},
                 {"condition": "state", "entity_id": "light.porch", "state": "on"},
                 {"condition": "device", "type": "is_off", "entity_id": "light.hall"},
                 {"condition": "state", "entity_id": "light.hall", "state": "on", "enabled": false}],
   "action": {"service": "light.turn_on", "entity_id": "light.hall", "data": {"brightness": 0}}}
  `

const many_targets = `
  {"triggers": {"trigger": "time", "at": "07:00"},
   "conditions": {"or": [{"condition": "time", "weekday": "mon"},
                         {"not": [{"and": [{"condition": "time", "after": "06:00"}]}]}]},
   "actions": [{"action": "light.turn_off", "target": {"entity_id": "light.porch", "area_id": "hall"}},
               {"action": "light.turn_on", "target": {"entity_id": "light.porch", "device_id": ["d1"]}},
               {"action": "light.toggle", "target": {"entity_id": "light.hall"},
                "data": {"entity_id": "light.porch"}},
               {"delay": 5, "enabled": false}]}
  `

const many_branches = `
  {"triggers": {"trigger": "time", "at": "07:00", "id": "dawn"},
   "conditions": {"condition": "trigger", "id": ["dawn"]},
   "actions": [{"if": [{"condition": "state", "entity_id": "light.porch", "state": "on"}],
                "then": [{"condition": "time", "after": "06:00"}, {"scene": "scene.film"}],
                "else": {"sequence": [{"delay": 5}, {"stop": "done", "enabled": true}]}},
               {"choose": [{"conditions": {"condition": "time", "weekday": "mon", "enabled": true},
                            "sequence": {"action": "light.toggle", "entity_id": "light.hall"}}],
                "default": [{"action": "light.toggle", "entity_id": "light.porch"}]}]}
  `

test "whatever part of an automation can't be read, nothing is lost without a gap" {
  sample = each(many_triggers, many_conditions, many_targets, many_branches)
  stand_in = each(spoiling.junk)
  whole = rule_from(sample)
  expect whole.gaps.is_empty()
  versions = spoiling.spoiled(json.parse(sample).tree().root(), stand_in)
  expect versions.filter(text => spoiling.hides_something(rule_from(text), whole)).is_empty()
  expect versions.filter(text => spoiling.hides_a_device(rule_from(text), whole)).is_empty()
}

fn gap_devices(key: Str, value: Str) -> Text {
  shorthand.gap_devices(rule_from("\{\"{key}\": {value}\}"))
}

test gap_devices {
  "triggers", `{"trigger": "sun", "event": "sunset"}`                        => "[]"
  "triggers", `{"trigger": "numeric_state", "entity_id": "sensor.warmth"}`   => "[]"
  "triggers", `{"trigger": "state", "entity_id": "light.hall", "attribute": "x"}` => "[a]"
  "triggers", `{"trigger": "device", "type": "tampered", "device_id": "d2"}` => "[c]"
  "triggers", `{"trigger": "template", "value_template": "{{ x }}"}`         => "[?]"
  "conditions", `"{{ is_state('person.ann', 'home') }}"`                     => "[]"
  "conditions", `"{{ states.light.porch.state == states('light.hall_2') }}"` => "[b]"
  "actions", `{"not": {"condition": "state", "entity_id": "light.hall", "state": "on"}}` => "[a]"
  "actions", `{"action": "climate.set_temperature", "area_id": "hall"}`      => "[]"
  "actions", `{"action": "light.pulse", "entity_id": "light.downstairs"}`    => "[ab]"
  "actions", `{"action": "light.turn_on", "area_id": "hall", "data": {"flash": "long"}}` => "[a]"
  "actions", `{"type": "flash", "domain": "light", "device_id": "d1"}`       => "[a]"
  "actions", `{"action": "light.turn_off", "entity_id": "all"}`              => "[?]"
  "actions", `{"action": "light.turn_off", "entity_id": "light.{{ x }}"}`    => "[?]"
  "actions", `{"action": "light.toggle", "entity_id": "light.hall", "label_id": "x"}` => "[?]"
  "actions", `{"action": "homeassistant.turn_on", "entity_id": "script.s0"}` => "[?]"
  "actions", `{"action": "button.press", "entity_id": "button.all_off"}`     => "[?]"
  "actions", `{"scene": "scene.gone"}`                                       => "[?]"
  "actions", `{"wait_template": "{{ x }}"}`                                  => "[?]"
  "use_blueprint", `{"path": "motion.yaml"}`                                 => "[?]"
}

test "turning on isn't simply on if its settings may turn the device off" {
  call = `{"action": "homeassistant.turn_on", "entity_id": "light.hall", "data": `
  expect action(call + `{"percentage": 0}}`) == "-> a-"
  expect action(call + `{"brightness_step_pct": -25}}`) == "-> a+ [homeassistant.turn_on]"
  expect action(call + `{"brightness": 9, "rgb_color": [9, 0, 0], "transition": 2}}`) == "-> a+"
}

test "a call that can only be read in part keeps that part, and has a gap" {
  rest = each(
    `"target": {"area_id": "{{ room }}"}`,
    `"data": {"label_id": "cosy"}`,
    `"data": {"brightness_pct": "{{ level }}"}`,
    `"data_template": {"brightness": "{{ level }}"}`,
  )
  call = `{"action": "light.turn_on", "entity_id": "light.hall", ` + rest + "\}"
  expect action(call) == "-> a+ [light.turn_on]"
}

// ## Which devices a call reaches

const mixed_entities = `
  [{"entity_id": "light.a", "state": "on", "attributes": {}},
   {"entity_id": "switch.b", "state": "on", "attributes": {}},
   {"entity_id": "fan.c", "state": "on", "attributes": {}},
   {"entity_id": "binary_sensor.d", "state": "on", "attributes": {}},
   {"entity_id": "light.group", "state": "on", "attributes": {"entity_id": ["light.a"]}},
   {"entity_id": "group.all", "state": "on",
    "attributes": {"entity_id": ["light.group", "switch.b", "fan.c", "binary_sensor.d"]}}]
  `

test "a call reaches just the devices that its service can switch" {
  (service, obeying) = each(("light", "a"), ("switch", "b"), ("fan", "c"), ("homeassistant", "abc"))
  (target, named) = each(
    ("light.a", "a"),
    ("switch.b", "b"),
    ("binary_sensor.d", "d"),
    ("light.group", "a"),
    ("group.all", "abcd"),
    ("scene.film", ""),
  )
  call = "\{\"action\": \"{service}.turn_off\", \"entity_id\": \"{target}\"\}"
  rule = rule_from("\{\"actions\": {call}\}", entities: mixed_entities)
  reached = rule.orders.map(order => u8('a' + order.device)).sorted()
  expect reached == named.bytes.filter(letter => obeying.has(letter))
  expect rule.gaps.is_empty() == not reached.is_empty()
}

// ## Which conditions are time limits that can't be read

const timely_entities = `
  [{"entity_id": "schedule.night", "state": "on", "attributes": {}},
   {"entity_id": "binary_sensor.night", "state": "on", "attributes": {"after": "a", "before": "b"}},
   {"entity_id": "binary_sensor.after", "state": "on", "attributes": {"after": "a"}},
   {"entity_id": "binary_sensor.before", "state": "on", "attributes": {"before": "b"}},
   {"entity_id": "switch.schedule", "state": "on", "attributes": {"after": "a", "before": "b"}}]
  `

// Something that a condition may ask about: an entity, or a template's text.
table Subject  | text: Str                                    | is_time: Bool {
  sun          | "sun.sun"                                    | true
  schedule     | "schedule.night"                             | true
  time_of_day  | "binary_sensor.night"                        | true
  only_after   | "binary_sensor.after"                        | false
  only_before  | "binary_sensor.before"                       | false
  not_a_sensor | "switch.schedule"                            | false
  now          | `{{ now().hour >= 22 }}`                     | true
  today_at     | `{{ x > today_at('22:00') }}`                | true
  sun_state    | `{{ is_state('sun.sun', 'below_horizon') }}` | true
  snow         | `{{ is_state('weather.now', 'snow') }}`      | false
}

const entity_conditions: [Str] = [
  `{"condition": "state", "entity_id": "$0", "state": "on"}`,
  `{"condition": "state", "entity_id": ["switch.schedule", "$0"], "state": "off", "match": "any"}`,
  `{"condition": "device", "type": "is_on", "entity_id": "$0", "alias": "now()"}`,
]

const template_conditions: [Str] = [
  `"$0"`,
  `{"condition": "$0"}`,
  `{"condition": "template", "value_template": "$0", "alias": "now()"}`,
  `{"condition": "numeric_state", "entity_id": "sensor.x", "value_template": "$0", "above": 0}`,
]

type Question = about(Subject, spelling: u8) | nested(Join, List<Question>)

fn Question.json(self) -> Text {
  match self {
    :about(subject, spelling) => {
      forms = if subject.text.has('{') { template_conditions } else { entity_conditions }
      forms[spelling % forms.size].replace("$0", subject.text)
    }
    :nested(join, parts) => {
      "\{\"{["and", "or", "not"][Int(join)]}\": [{parts.map(each => each.json()).join(", ")}]\}"
    }
  }
}

fn Question.is_about_time(self) -> Bool {
  match self {
    :about(subject, _) => subject.is_time
    :nested(_, parts) => parts.any(each => each.is_about_time())
  }
}

test "a rule has unread times just if a condition asks the time, however it's put" (
  question: Question,
) {
  rule = rule_from("\{\"conditions\": {question.json()}\}", entities: timely_entities)
  expect rule.has_unread_times == question.is_about_time()
}

// ## Branches

// A, B and M stand for turning on the hall lamp, turning on the porch light, and there being
// motion.
fn branch(steps: Str) -> Text {
  action(
    steps
      .replace("A", `{"action": "light.turn_on", "entity_id": "light.hall"}`)
      .replace("B", `{"action": "light.turn_on", "entity_id": "light.porch"}`)
      .replace("M", `{"condition": "state", "entity_id": "binary_sensor.motion", "state": "on"}`)
  )
}

test branch {
  `[{"if": [M], "then": [A], "else": B}]`        => "-> a+(c+) b+(c-)"
  `[{"if": M, "then": {"delay": 5}}, A]`         => "-> a+/5s(c+) a+(c-)"
  `[{"if": [], "then": A, "else": B}]`           => "-> a+"
  `[{"if": M}, A]`                               => "-> [if, and all that follows it]"
  `[{"choose": [{"conditions": M, "sequence": A}], "default": B}]` => "-> a+(c+) b+(c-)"
  `[{"choose": [{"conditions": M, "sequence": []}, {"conditions": M, "sequence": A}]}]` => "->"
  `[{"choose": ["{{ x }}"]}, A]`                 => "-> [choose, and all that follows it]"
  `[M, A]`                                       => "-> a+(c+)"
  `[{"and": [M]}, A]`                            => "-> a+(c+)"
  `[{"sequence": [M, A]}, B]`                    => "-> a+(c+) b+"
  `[{"sequence": [M, {"stop": null}, A]}, B]`    => "-> b+(c-)"
  `[{"stop": "done"}, {"repeat": {}}]`           => "->"
  `[{"stop": "done", "enabled": false}, A]`      => "-> a+"
  `[{"if": M, "then": [{"parallel": A}, A]}, B]` => "-> b+(c-) [parallel, and all that follows it]"
  `[{"if": "{{ x }}", "then": A, "else": B}]`    => "-> a+(\{\{ x \}\}) b+(!\{\{ x \}\}) [template]"
  `[{"if": {"condition": "sun", "after": "sunset"}, "then": A}]` => "-> a+(sun, after sunset) [sun]"
  `[{"if": {"not": [M]}, "then": A}]`            => "-> a+(c-) [not]"
}

// The hall lamp's trigger is "lamp", the porch light's is disabled, and the sensor's has no id.
// Returns the devices whose triggers can reach an order that comes after the condition.
fn reaching(asked: Str, is_own: Bool) -> Text {
  config = `
    {"triggers": [{"trigger": "state", "entity_id": "light.hall", "to": "on", "id": "lamp"},
                  {"trigger": "state", "entity_id": "light.porch", "enabled": false},
                  {"trigger": "state", "entity_id": "binary_sensor.motion", "to": "on"}],
     "conditions": [$0], "actions": [$1, {"action": "light.toggle", "entity_id": "light.porch"}]}
    `
  condition = asked.replace("ID", `"condition": "trigger", "id"`)
  (own, step) = if is_own { (condition[..], `{"delay": 0}`) } else { ("", condition[..]) }
  rule = rule_from(config.replace("$0", own).replace("$1", step))
  watched = rules.steps_of([rule]).map(each => match each.trigger.cause {
    :change(change) => "{Char(u8('a' + change.device))}"
    :clock(_) => panic("there's no time of day")
  })

  (Set.of(watched).keys() + rule.gaps.map(gap => " [{gap.what}]")).join("")
}

test "a trigger condition holds for the triggers that have one of its ids, or that position" {
  (asked, expected) = each(
    (`{ID: "lamp"}`, "a"),
    (`{ID: 2}`, "c"),
    (`{ID: ["2", "lamp"]}`, "ac"),
    (`{ID: ["0", "1", "other"]}`, ""),
    (`{"not": {ID: "lamp"}}`, "c"),
    (`{"or": [{ID: "lamp"}, {ID: 2}]}`, "ac"),
    (`{"or": [{ID: "lamp"}, {"condition": "time", "after": "22:00"}]}`, "ac"),
    (`{"and": [{ID: "lamp"}, "{{ x }}"]}`, "a [template]"),
    (`{"not": [{ID: "lamp"}, "{{ x }}"]}`, "c [not]"),
    (`{ID: "{{ x }}"}`, "ac [trigger]"),
  )
  expect reaching(asked, is_own: each(true, false)) == expected
}

test "a condition that can't be read goes one way in a run, however it's written" {
  long = `{"condition": "template", "value_template": "{{ x }}", "alias": "again"}`
  expect branch(`[{"condition": "{{ x }}"}, {"if": {"not": ` + long + `}, "then": A}]`)
    == "-> [\{\{ x \}\}] [not]"

  own = `{"conditions": "{{ x }}", "actions": {"if": ` + long + `, "then": [], "else": `
  expect rule_from(own + `{"scene": "scene.film"}}}`).orders.is_empty()
}

test "a branch's times are read as a rule's own are" (times: Times) {
  own = rule_from("\{\"conditions\": {times.json()}\}")
  rule = rule_from("\{\"actions\": [{times.json()}, \{\"scene\": \"scene.film\"\}]\}")
  expect rule.gaps.is_empty() and rule.orders.is_empty() == own.window.is_empty()
  [way] = (rule.orders.first() else return).ways else panic("hours are one way")
  hours = way.tests.first()?.hours() else week.always()
  expect Weekday.all.all(day => hours.hours_on(day) == own.window.hours_on(day))
}

test "both sides of a branch have unread times just if its condition asks the time" (
  subject: Subject,
  spelling: u8,
) {
  asked = Question.about(subject, spelling).json()
  sides = `"then": $0, "else": $0`.replace(
    "$0",
    `{"action": "switch.toggle", "entity_id": "switch.schedule"}`,
  )
  rule = rule_from("\{\"actions\": \{\"if\": {asked}, {sides}\}\}", entities: timely_entities)
  expect not rule.has_unread_times and not rule.has_unread_conditions
  taken = rule.orders.flat_map(order => copy order.ways)
  expect taken.size >= 2
  expect taken.all(way => way.tests.any(each => each.has_unread_times) == subject.is_time)
}

// ## Against a model that runs the steps

// Nothing switches the porch light or the sensor, so each question has one answer in a run.
// In a script, a condition on each trigger's id may go either way, whichever trigger fired.
data Situation {
  trigger: Int,
  is_porch_on: Bool,
  has_motion: Bool,
  is_day: Bool,
  template: Bool,
  script_sees: [Bool; 2],
  is_in_script: Bool = false,
}

type Ask =
  | trigger(Int)
  | porch_on
  | no_motion
  | day
  | template
  | either(List<Ask>)
  | neither(List<Ask>)

type Deed =
  | toggle
  | delay(Int)
  | ask(Ask)
  | stop
  | wait
  | branch(List<(List<Ask>, List<Deed>)>, otherwise: List<Deed>)
  | sequence(List<Deed>)
  | script(List<Deed>, is_waited_for: Bool)

fn draw_ask(edit rng: random.Rng) -> Ask {
  match rng.below(11) {
    0 | 1 => :trigger(rng.below(2))
    2 | 3 => :porch_on
    4 | 5 => :no_motion
    6 | 7 => :day
    8 => :template
    9 => :either([:trigger(rng.below(2)), :no_motion, :template])
    else => :neither([:trigger(rng.below(2)), :porch_on])
  }
}

fn draw_deeds(edit rng: random.Rng, depth: Int) -> List<Deed> {
  List.filled_by(rng.below(5), _ => match rng.below(if depth == 0 { 9 } else { 16 }) {
    0..=3 => :toggle
    4 | 5 => :delay(1 + rng.below(2))
    6 | 7 => :ask(draw_ask(edit rng))
    8 => if rng.below(2) == 0 { Deed.stop } else { :wait }
    9 => :sequence(draw_deeds(edit rng, depth - 1))
    10 | 11 => :script(draw_deeds(edit rng, depth - 1), rng.below(2) == 0)
    else => {
      options = List.filled_by(1 + rng.below(2), _ => {
        (List.filled_by(1 + rng.below(2), _ => draw_ask(edit rng)), draw_deeds(edit rng, depth - 1))
      })

      :branch(options, draw_deeds(edit rng, depth - 1))
    }
  })
}

fn asks_json(asks: [Ask]) -> Text {
  texts = asks.map(ask => match ask {
    :trigger(id) => "\{\"condition\": \"trigger\", \"id\": {id}\}"
    :porch_on => `{"condition": "state", "entity_id": "light.porch", "state": "on"}`
    :no_motion => `{"condition": "state", "entity_id": "binary_sensor.motion", "state": "off"}`
    :day => `{"condition": "time", "after": "06:00", "before": "22:00"}`
    :template => `{"condition": "template", "value_template": "{{ x }}"}`
    :either(parts) => "\{\"or\": [{asks_json(parts)}]\}"
    :neither(parts) => "\{\"not\": [{asks_json(parts)}]\}"
  })

  texts.join(", ")
}

fn deeds_json(deeds: [Deed], edit scripts: List<Text>) -> Text {
  texts = deeds.map(deed => match deed {
    :toggle => `{"action": "light.toggle", "entity_id": "light.hall"}`
    :delay(seconds) => "\{\"delay\": {seconds}\}"
    :ask(ask) => asks_json([ask])
    :stop => `{"stop": "done"}`
    :wait => `{"wait_template": "{{ y }}"}`
    :sequence(inner) => "\{\"sequence\": {deeds_json(inner, edit scripts)}\}"
    :script(inner, is_waited_for) => {
      body = deeds_json(inner, edit scripts)
      scripts.push("\{\"sequence\": {body}\}")
      form = if is_waited_for {
        `{"action": "$0"}`
      } else {
        `{"action": "script.turn_on", "entity_id": "$0"}`
      }

      form.replace("$0", "script.s{scripts.size - 1}")
    }
    :branch(options, otherwise) => {
      parts =
        options.map(((asks, inner)) => ("[{asks_json(asks)}]", deeds_json(inner, edit scripts)))
      rest = deeds_json(otherwise, edit scripts)
      if parts is [(asks, inner)] {
        "\{\"if\": {asks}, \"then\": {inner}, \"else\": {rest}\}"
      } else {
        listed = parts.map(((asks, inner)) => "\{\"conditions\": {asks}, \"sequence\": {inner}\}")
        "\{\"choose\": [{listed.join(", ")}], \"default\": {rest}\}"
      }
    }
  })

  "[{texts.join(", ")}]"
}

fn Situation.answers(self, ask: Ask) -> Bool {
  match ask {
    :trigger(id) => if @is_in_script { @script_sees[id] } else { id == @trigger }
    :porch_on => @is_porch_on
    :no_motion => not @has_motion
    :day => @is_day
    :template => @template
    :either(parts) => parts.any(each => @answers(each))
    :neither(parts) => not parts.any(each => @answers(each))
  }
}

// When a run has toggled the lamp, and whether it has come to a wait.
data Diary { toggles: List<Int> = [], has_waited: Bool = false }

type Outcome = went_on | stopped | waiting

fn Situation.run(self, deeds: [Deed], edit now: Int, edit diary: Diary) -> Outcome {
  for deed in deeds {
    var outcome = Outcome.went_on
    match deed {
      :toggle => diary.toggles.push(now)
      :delay(seconds) => now += seconds
      :ask(ask) => if not @answers(ask) { break }
      :stop => outcome = :stopped
      :wait => {
        diary.has_waited = true
        outcome = :waiting
      }
      :sequence(inner) => outcome = @run(inner, edit now, edit diary)
      :branch(options, otherwise) => {
        chosen = options.first_where(((asks, _)) => asks.all(ask => @answers(ask)))
        outcome = @run(chosen?.1[..] else otherwise, edit now, edit diary)
      }
      :script(inner, is_waited_for) => {
        var its_clock = now
        its_outcome =
          Situation { ..self, is_in_script: true }.run(inner, edit its_clock, edit diary)
        if is_waited_for { now = its_clock }
        if is_waited_for and its_outcome is :waiting { outcome = :waiting }
      }
    }

    if outcome is not :went_on { return outcome }
  }

  :went_on
}

fn Situation.passes(self, asked: Test) -> Bool {
  match asked.question {
    :state(need, _) => (need.state is :on)
      == if need.device == 1 { @is_porch_on } else { @has_motion }
    :hours(hours) => hours.has(if @is_day { 43_200 } else { 0 })
    :unread("trigger, id 0", holds) => holds == @script_sees[0]
    :unread("trigger, id 1", holds) => holds == @script_sees[1]
    :unread(_, holds) => holds == @template
  }
}

test "an order has a way for just the runs that give it, and a wait that's reached is listed" (
  seed: u64,
) {
  var rng = random.new(seed)
  for _ in 0..10 {
    var scripts = List<Text>()
    deeds = draw_deeds(edit rng, depth: 3)
    triggers = `[{"trigger": "time", "at": "07:00"}, {"trigger": "time", "at": "08:00"}]`
    config = "\{\"triggers\": {triggers}, \"actions\": {deeds_json(deeds, edit scripts)}\}"
    rule = rule_from(config, scripts: scripts)
    for bits in 0..128 {
      [is_porch_on, has_motion, is_day, template, first, second] =
        [2, 4, 8, 16, 32, 64].map(bit => (bits & bit) != 0) else panic("six bits")
      script_sees = [first, second]
      now = Situation { trigger: bits % 2, is_porch_on, has_motion, is_day, template, script_sees }
      var diary = Diary {}, clock = 0
      _ = now.run(deeds, edit clock, edit diary)

      given = rule.orders.flat_map(order => {
        taken = order.ways.filter(way => {
          way.trigger_id == rule.triggers[now.trigger].id
            and way.tests.all(each => now.passes(each))
        })

        Set.of(taken.map(way => way.delay.seconds())).keys()
      })

      expect (config, scripts, given) == (config, scripts, diary.toggles)
      if diary.has_waited {
        expect rule.gaps.any(gap => gap.what.starts_with("wait_template"))
      }
    }
  }
}
