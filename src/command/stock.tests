// The rules, conditions and histories that many tests of the flat have in common.
import ./flat { Automation, Flat, between, given }

// ## Rules

pub fn save(conditions: Str = "") -> Automation {
  flat.automation("Save", "lamp on", "lamp off", conditions)
}

pub fn keep_lit(conditions: Str = "") -> Text {
  flat.rule("Keep lit", "lamp off", "lamp on", conditions)
}

pub fn air() -> Automation { flat.automation("Air", "motion on", "fan on") }

pub fn walk(order: Str, conditions: Str = "") -> Text {
  flat.rule("Walk", "motion on", order, conditions)
}

pub fn night_light(conditions: Str) -> Automation {
  flat.automation("Night light", "motion on", "lamp on", conditions)
}

pub fn day_saver(conditions: Str) -> Text {
  flat.rule("Day saver", "lamp on", "lamp off", conditions)
}

// On one clock, the lamp is turned on by night and off by day.
pub fn lit_by_night() -> Flat {
  Flat {
    automations: [night_light(between("17:00", "09:00"))],
    rules: [flat.rule("Day saver", "motion on", "lamp off", by_day)],
  }
}

// ## Conditions and steps

pub const at_night = `
  {"condition": "or", "conditions": [{"condition": "time", "after": "22:00"},
                                     {"condition": "time", "before": "06:00"}]}
  `

pub const office_hours = between("09:00", "17:00")

pub const after_sunset = `{"condition": "sun", "after": "sunset"}`

pub const is_away = given("away on")

// The same as `office_hours`, for openHAB.
pub const by_day = flat.hours("09:00", "17:00")

pub const wait_for_ever = `{"wait_template": "{{ false }}"}`

// ## Histories

// Once round the loop of `save` and `keep_lit`.
pub const one_lap: [Str] = ["lamp on 12:00:00", "lamp off 12:00:01", "lamp on 12:00:02"]

// An on and an off, each going from the lamp to the plug and back.
pub const chase: [Str] = [
  "lamp on 12:00:00", "lamp off 12:00:01", "plug on 12:00:02", "plug off 12:00:03",
  "lamp on 12:00:04", "lamp off 12:00:05",
]
