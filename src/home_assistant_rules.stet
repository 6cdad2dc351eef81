// Reads Home Assistant's automations as rules. Many of their keys have an old and a new spelling,
// and most values may be one item or a list.
part home_assistant_branches, home_assistant_gaps

import json { Node }
import ./branches { Condition }
import ./devices { Device }
import ./drafts { Directory, Draft }
import ./home_assistant { Definition, Hardware, Snapshot, domain }
import ./rules { Brightness, Command, Rule, State }
import ./ways { Sun, Test, Way }
import ./week { Window }

pub fn read(snapshot: Snapshot, devices: [Device]) -> List<Rule> {
  directory = Directory(:home_assistant, devices, snapshot.groups())
  snapshot.automations.map(automation => read_rule(automation, directory, snapshot))
}

// The scripts that the rules reach, but that the snapshot doesn't have yet. Until it does, they're
// read as missing, so they may hide others.
pub fn scripts_wanted(so_far: [Rule], snapshot: Snapshot) -> List<Text> {
  keys = so_far.flat_map(rule => rule.calls.map(call => copy call.key))
  Set.of(keys).keys().filter(key => not snapshot.scripts.has(key))
}

// Reads again the rules that call some scripts, now that the snapshot has those.
pub fn read_again(
  edit so_far: List<Rule>,
  fetched: Set<Text>,
  snapshot: Snapshot,
  devices: [Device],
) {
  directory = Directory(:home_assistant, devices, snapshot.groups())
  for at, edit rule in so_far {
    if rule.calls.any(call => fetched.has(call.key)) {
      rule = read_rule(snapshot.automations[at], directory, snapshot)
    }
  }
}

fn read_rule(automation: Definition, directory: Directory, snapshot: Snapshot) -> Rule {
  var draft = directory.draft(automation.entity_id, automation.name)
  config = automation.config else {
    draft.skip(:definition, automation.entity_id)
    return draft.finish()
  }

  read_automation(edit draft, config.root(), snapshot)

  // Few automations ask which trigger fired, and only those are followed for each id.
  if draft.asks_which_trigger {
    ids = Set.of(triggers_of(config.root()).map(((id, _)) => copy id)).keys()
    draft = directory.draft(automation.entity_id, automation.name)
    if ids.any(id => id.has('{')) { draft.skip(:trigger, "id") }
    draft.tell_triggers_apart(ids)
    read_automation(edit draft, config.root(), snapshot)
  }

  draft.finish()
}

fn read_automation(edit draft: Draft, config: Node, snapshot: Snapshot) {
  if config.at("use_blueprint").at("path").as_text() is some(path) {
    return draft.skip(:definition, path)
  }

  triggers = either(config, "triggers", "trigger")
  conditions = either(config, "conditions", "condition")
  actions = either(config, "actions", "action")
  sections = [triggers, conditions, actions]
  if not sections.any(section => section.has_value()) { draft.skip(:definition, "unknown") }
  if sections.any(section => enabled(section).any(part => may_be_disabled(part))) {
    draft.skip(:definition, "enabled")
  }

  for (id, trigger) in triggers_of(config) {
    draft.use_trigger_id(id)
    gaps_before = draft.gap_count()
    read_trigger(edit draft, trigger, snapshot)
    draft.confine_gaps(gaps_before, () => watched_by(trigger, snapshot))
  }

  var unread_times = List<Condition>()
  for condition in conjuncts(enabled(conditions)) {
    if asks_which_trigger(draft, condition) {
      _ = test(edit draft, [condition], snapshot)
      draft.drop_barred_triggers()
      continue
    }

    read_condition(edit draft, condition, snapshot)
    if hides_a_time(draft, condition, snapshot) {
      draft.restrict_to_unread_times()
      unread_times.push(logic_of(draft, condition, :unread, snapshot))
    }

    draft.granted.add(words_for(condition))
  }

  draft.restrict_the_sun(:all(unread_times))
  read_steps(edit draft, actions, snapshot)
  read_mode(edit draft, config)
}

fn read_mode(edit draft: Draft, config: Node) {
  match config.at("mode").as_text() else "single" {
    "single" => draft.run_one_at_a_time()
    "restart" => draft.restart_when_triggered()
    else => {}
  }
}

// Whether a template decides if a part, or a condition within it, is enabled. It's taken to be.
fn may_be_disabled(part: Node) -> Bool {
  (part.at("enabled").has_value() and part.at("enabled").as_bool() is none)
    or parts_of(part).any(inner => may_be_disabled(inner))
}

// ## Triggers

// Returns the enabled triggers with their ids. One that has no id has its position among them all.
fn triggers_of(config: Node) -> List<(Text, Node)> {
  var triggers = List<(Text, Node)>()
  for at, trigger in one_or_many(either(config, "triggers", "trigger")) {
    if trigger.at("enabled").as_bool() == false { continue }
    triggers.push(
      (if trigger.at("id").has_value() { text_of(trigger.at("id")) } else { "{at}" }, trigger)
    )
  }

  triggers
}

fn read_trigger(edit draft: Draft, trigger: Node, snapshot: Snapshot) {
  kind = either(trigger, "trigger", "platform").as_text() else "unknown"
  hold = if trigger.at("for").has_value() { duration(trigger.at("for")) } else { 0s }
  held_for = hold else return draft.skip(:trigger, kind)
  match kind {
    "state" if not trigger.at("attribute").has_value() => {
      states = State.all.filter(state => accepts_change(trigger, state))
      for id in entity_ids(trigger.at("entity_id")) { draft.watch(id, states, held_for) }
    }
    "time" if not trigger.at("weekday").has_value() => for at in one_or_many(trigger.at("at")) {
      if clock(at) is some(second) { draft.watch_clock(second) } else { draft.skip(:trigger, kind) }
    }
    "device" => {
      event = trigger.at("type").as_text() else kind
      states = states_after(event) else return draft.skip(:trigger, event)
      id = entity_of_device(trigger, snapshot) else return draft.skip(:trigger, event)
      draft.watch(id, states, held_for)
    }
    else => draft.skip(:trigger, kind)
  }
}

fn accepts_change(trigger: Node, state: State) -> Bool {
  accepts(trigger.at("to"), trigger.at("not_to"), state)
    and accepts(trigger.at("from"), trigger.at("not_from"), state.opposite())
}

fn accepts(allowed: Node, excluded: Node, state: State) -> Bool {
  (not allowed.has_value() or texts(allowed).has(state.name))
    and not texts(excluded).has(state.name)
}

fn states_after(device_event: Str) -> List<State>? {
  match device_event {
    "turned_on" | "motion" | "occupied" | "opened" => [:on]
    "turned_off" | "no_motion" | "not_occupied" | "not_opened" => [:off]
    "changed_states" => [:on, :off]
    else => none
  }
}

// ## Conditions

// An `and` has already been taken apart.
fn read_condition(edit draft: Draft, condition: Node, snapshot: Snapshot) {
  gaps_before = draft.gap_count()
  kind = kind_of(condition)
  match kind {
    "or" | "not" | "trigger" if window_of(draft, condition) is some(window) =>
      draft.restrict(window)
    "state"
        if not condition.at("attribute").has_value()
          and condition.at("match").as_text() != "any" => {
      state = if texts(condition.at("state")) is [only] { State.from_name(only) } else { none }
      for id in entity_ids(condition.at("entity_id")) {
        draft.need(id, state)
        if condition.at("for").has_value() { draft.skip(:condition, id) }
      }
    }
    "time" => for limit in [weekdays(condition), hours(condition)] {
      if limit is some(window) { draft.restrict(window) } else { draft.skip(:condition, kind) }
    }
    "device" => {
      question = condition.at("type").as_text() else kind
      if entity_of_device(condition, snapshot) is some(id) {
        draft.need(id, state_asked_for(question))
        if condition.at("for").has_value() { draft.skip(:condition, id) }
      } else {
        draft.skip(:condition, question)
      }
    }
    else => draft.skip(:condition, kind)
  }

  draft.confine_gaps(gaps_before, () => tested_by(condition, snapshot))
}

const joins: [Str] = ["and", "or", "not"]

// {"or": [...]} is short for {"condition": "or", "conditions": [...]}, and
// {"condition": [...]} is short for an `and`.
fn kind_of(condition: Node) -> Str {
  if condition.at("condition").as_list() is not none { return "and" }
  condition.at("condition").as_text()
    else joins.first_where(join => condition.at(join).has_value())
    else "template"
}

fn parts_of(condition: Node) -> List<Node> {
  if condition.at("condition").as_list() is not none { return enabled(condition.at("condition")) }
  enabled(either(condition, "conditions", kind_of(condition)))
}

// The ids in a `trigger` condition, if it can be read. There's no telling whether a script sees the
// trigger.
fn trigger_ids(draft: Draft, condition: Node) -> List<Text>? {
  if kind_of(condition) != "trigger" or draft.is_in_script { return none }
  ids = texts(condition.at("id"))
  if condition.at("id").has_value() and not ids.any(id => id.has('{')) { ids } else { none }
}

fn asks_which_trigger(draft: Draft, condition: Node) -> Bool {
  trigger_ids(draft, condition) is not none
    or (joins.has(kind_of(condition))
      and parts_of(condition).any(part => asks_which_trigger(draft, part)))
}

// Returns when a condition holds, if it has nothing in it but hours and weekdays. A `trigger`
// condition can be read too, but not as a window, so whatever has one is followed as a branch's.
fn window_of(draft: Draft, condition: Node) -> Window? {
  kind = kind_of(condition)
  if kind == "time" {
    return (try weekdays(condition)).overlap(try hours(condition))
  }

  if trigger_ids(draft, condition) is not none { return week.always() }
  if not joins.has(kind) { return none }

  // A `not` holds when none of its parts does, and an `or` holds the rest of the time.
  var window = week.always()
  for part in parts_of(condition) {
    times = try window_of(draft, part)
    window = window.overlap(if kind == "and" { times } else { times.complement() })
  }

  if kind == "or" { window.complement() } else { window }
}

// Whether a condition depends on the time in a way that can't be made a window.
fn hides_a_time(draft: Draft, condition: Node, snapshot: Snapshot) -> Bool {
  mentions_a_time(condition, snapshot) and window_of(draft, condition) is none
}

fn mentions_a_time(condition: Node, snapshot: Snapshot) -> Bool {
  // A template may stand in for the whole condition, or for its kind.
  templates = [condition, condition.at("condition"), condition.at("value_template")]
  kind_of(condition) is "time" | "sun"
    or entity_ids(condition.at("entity_id")).any(id => snapshot.follows_the_time(id))
    or templates.any(template => asks_the_time(template.as_text() else ""))
    or parts_of(condition).any(part => mentions_a_time(part, snapshot))
}

fn asks_the_time(template: Str) -> Bool {
  ["now(", "today_at(", "sun.sun"].any(word => template.contains(word))
}

fn weekdays(time: Node) -> Window? {
  if not time.at("weekday").has_value() { return week.always() }
  week.on_named_days(texts(time.at("weekday")))
}

// A missing end is midnight.
fn hours(time: Node) -> Window? {
  from = if time.at("after").has_value() { try clock(time.at("after")) } else { 0 }
  to = if time.at("before").has_value() { try clock(time.at("before")) } else { 0 }
  week.daily(from, to)
}

table state_asked_for(device_condition: Str) -> State? {
  "is_on" or "is_motion" or "is_occupied" or "is_open" => :on
  "is_off" or "is_no_motion" or "is_not_occupied" or "is_not_open" => :off
  else => none
}

// ## Actions

// Services that can't switch anything.
const harmless_domains: [Str] = [
  "logbook", "notify", "persistent_notification", "system_log", "tts",
]

// Returns false for an action that may hold up or skip those after it.
fn read_action(edit draft: Draft, action: Node, snapshot: Snapshot) -> Bool {
  gaps_before = draft.gap_count()
  if action.at("delay").has_value() {
    draft.flow.wait(duration(action.at("delay")) else return false)
  } else if action.at("scene").as_text() is some(scene) {
    apply_scene(edit draft, scene, snapshot)
  } else if either(action, "action", "service").as_text() is some(service) {
    if may_wait(service) {
      return is_script(service) and read_script(edit draft, service, snapshot, is_waited_for: true)
    }

    read_call(edit draft, service, action, snapshot)
    draft.confine_gaps(gaps_before, () => reached_by_call(service, action, snapshot))
  } else if action.at("device_id").has_value() {
    verb = action.at("type").as_text() else "device"
    if command(verb, action) is some(given) and entity_of_device(action, snapshot) is some(id) {
      draft.order(id, given, brightness(given, action))
    } else {
      draft.skip(:action, verb)
    }

    draft.confine_gaps(gaps_before, () => reached_by_device_action(action, snapshot))
  } else {
    return false
  }

  true
}

// A script that's called by its own name is waited for, and a template could name one.
fn may_wait(service: Str) -> Bool {
  (service_domain, verb) = service.cut('.')
  (service_domain == "script" and (verb else "") is not "turn_on" | "turn_off" | "toggle")
    or service == "automation.trigger"
    or service_domain.has('{')
}

fn action_name(action: Node) -> Text {
  if either(action, "action", "service").as_text() is some(service) { return service }
  names = (action.as_object() else return "unknown").map(member => copy member.name)
  names.first_where(name => name != "alias" and name != "enabled") else "unknown"
}

fn read_call(edit draft: Draft, service: Str, call: Node, snapshot: Snapshot) {
  (service_domain, verb) = service.cut('.')
  if harmless_domains.has(service_domain) { return }
  given = command(verb else "", call.at("data")) else return draft.skip(:action, service)

  targets = targets_of(call, service_domain, snapshot)

  // Only a template can use a script's variables, and that's listed where it stands.
  starts_scripts = service == "script.turn_on"
  settings = if starts_scripts { script_keys[..] } else { target_keys + level_keys + harmless_keys }
  is_partly_read = has_unread_targets(call, snapshot)
    or has_unread_level(call)
    or has_other_keys(call.at("target"), if starts_scripts { script_keys } else { target_keys })
    or has_other_keys(call.at("data"), settings)
  if targets.is_empty() or is_partly_read { draft.skip(:action, service) }

  level = brightness(given, call.at("data"))
  for id in Set.of(targets) {
    if domain(id) == "scene" and service is "scene.turn_on" | "homeassistant.turn_on" {
      apply_scene(edit draft, id, snapshot)
    } else if starts_scripts and is_script(id) {
      _ = read_script(edit draft, id, snapshot, is_waited_for: false)
    } else if service_domain == "homeassistant" or service_domain == domain(id) {
      draft.order(id, given, level)
    } else {
      // A domain's own service passes over whatever else is in a mixed group.
      draft.order(id, given, level, prefix: "{service_domain}.")
    }
  }
}

// Where a call may have its targets and its settings.
fn places_in(call: Node) -> [Node; 3] { [call.at("target"), call.at("data"), call] }

fn targets_of(call: Node, service_domain: Str, snapshot: Snapshot) -> List<Text> {
  var targets = List<Text>()
  for place in places_in(call) {
    targets += entity_ids(place.at("entity_id"))
    targets += snapshot.hardware
      .filter(hardware => is_aimed_at(place, hardware))
      .map(hardware => hardware.entity_id)
      .filter(
        id => domain(id) == service_domain
          or (service_domain == "homeassistant" and domain(id) != "binary_sensor")
      )
  }

  targets
}

const target_keys: [Str] = ["entity_id", "device_id", "area_id"]

// The registry isn't asked about scripts, so those in an area can't be found.
const script_keys: [Str] = ["entity_id", "variables"]

// Setting one of these to 0 turns a device off.
const level_keys: [Str] = ["brightness", "brightness_pct", "percentage"]

// Settings that have no say in whether a device ends up on or off.
const harmless_keys: [Str] = [
  "color_name", "color_temp", "color_temp_kelvin", "effect", "hs_color", "kelvin", "preset_mode",
  "rgb_color", "rgbw_color", "rgbww_color", "transition", "xy_color",
]

fn has_other_keys(object: Node, known: [Str]) -> Bool {
  members = object.as_object() else return false
  members.any(member => not known.has(member.name))
}

// Whether a call may name targets that we can't find.
fn has_unread_targets(call: Node, snapshot: Snapshot) -> Bool {
  places_in(call).any(place => hides_targets(place, snapshot))
}

fn hides_targets(place: Node, snapshot: Snapshot) -> Bool {
  (place.has_value() and place.as_object() is none)
    or ["floor_id", "label_id", "data_template"].any(key => place.at(key).has_value())
    or texts(place.at("device_id")).any(id => snapshot.hardware.all(each => each.device_id != id))
    or texts(place.at("area_id")).any(id => snapshot.hardware.all(each => each.area_id != id))
}

// Such a level could be 0.
fn has_unread_level(call: Node) -> Bool {
  places_in(call).any(place => {
    level_keys.any(key => place.at(key).has_value() and number(place.at(key)) is none)
  })
}

fn is_aimed_at(target: Node, hardware: Hardware) -> Bool {
  texts(target.at("device_id")).any(id => id == hardware.device_id)
    or texts(target.at("area_id")).any(id => id == hardware.area_id)
}

fn command(verb: Str, settings: Node) -> Command? {
  is_zero = level_keys.any(key => number(settings.at(key)) == 0.0)
  match verb {
    "turn_on" => :turn(if is_zero { :off } else { :on })
    "turn_off" => :turn(:off)
    "toggle" => :toggle
    else => none
  }
}

fn brightness(given: Command, settings: Node) -> Brightness? {
  if given == :turn(:off) { return none }
  drafts.brightness(
    number(settings.at("brightness_pct"))
      else (try number(settings.at("brightness"))) / 255.0 * 100.0
  )
}

fn apply_scene(edit draft: Draft, id: Str, snapshot: Snapshot) {
  scene =
    snapshot.scenes.first_where(each => each.entity_id == id) else return draft.skip(:action, id)
  config = scene.config else return draft.skip(:action, id)
  for member in config.at("entities").as_object() else return draft.skip(:action, id) {
    gaps_before = draft.gap_count()
    word = member.value.as_text() else member.value.at("state").as_text() else ""
    if State.from_name(word) is some(state) {
      given = Command.turn(state)
      draft.order(member.name, given, brightness(given, member.value), scene: scene.name)
    } else {
      draft.skip(:action, member.name)
    }

    draft.confine_gaps(gaps_before, () => reached_through([copy member.name]))
  }
}

// ## Values

// A device's trigger, condition or action may name its entity by a number that only the registry
// knows. Then it's the device's only entity of that domain, if it has just one.
fn entity_of_device(part: Node, snapshot: Snapshot) -> Text? {
  if part.at("entity_id").as_text() is some(id) and id.has('.') { return id }
  device_id = try part.at("device_id").as_text()
  candidates = snapshot.hardware.filter(hardware => {
    hardware.device_id == device_id and domain(hardware.entity_id) == part.at("domain").as_text()
  })

  if candidates is [only] { only.entity_id } else { none }
}

fn either(object: Node, name: Str, old_name: Str) -> Node {
  if object.at(name).has_value() { object.at(name) } else { object.at(old_name) }
}

fn one_or_many(value: Node) -> List<Node> {
  if value.as_list() is some(items) { return items.list() }
  if value.has_value() { [value] } else { [] }
}

fn enabled(parts: Node) -> List<Node> {
  one_or_many(parts).filter(part => part.at("enabled").as_bool() != false)
}

fn texts(value: Node) -> List<Text> { one_or_many(value).map(item => text_of(item)) }

fn text_of(value: Node) -> Text {
  if value.as_text() is some(text) { text } else { value.json() }
}

fn entity_ids(value: Node) -> List<Text> {
  texts(value).flat_map(text => text.split(',').map(id => id.trim().lower_ascii()))
}

fn clock(value: Node) -> week.DaySecond? { drafts.parse_clock(try value.as_text()) }

// The first three are in the order of "HH:MM:SS".
table Unit     | in_seconds: F64 {
  hours        | 3600.0
  minutes      | 60.0
  seconds      | 1.0
  milliseconds | 0.001
  days         | 86_400.0
}

// Reads a number of seconds, "HH:MM", "HH:MM:SS" or an object such as {"minutes": 5}.
fn duration(value: Node) -> Duration? {
  var seconds = 0.0
  if value.as_object() is some(members) {
    for member in members {
      seconds += (try number(member.value)) * (try Unit.from_name(member.name)).in_seconds
    }
  } else if value.as_text() is some(text) and text.count(":") is 1 | 2 {
    for at, part in text.split(':').list() {
      seconds += (try part.to_float()) * Unit.all[at].in_seconds
    }
  } else {
    seconds = try number(value)
  }

  if seconds >= 0.0 { Duration.from_float_seconds(seconds) } else { none }
}

fn number(value: Node) -> F64? { value.as_float() else value.as_text()?.to_float() }
