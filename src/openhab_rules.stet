// Reads openHAB's rules. Each part of one is a module, with a type and a configuration.
import ./devices { Device }
import ./drafts { Directory, Draft }
import ./openhab { Module, Snapshot }
import ./rules { Rule, State }
import ./week { Window }

// `clock_shift` is how far the home's clock is ahead of openHAB's.
pub fn read(snapshot: Snapshot, devices: [Device], clock_shift: Duration) -> List<Rule> {
  directory = Directory(:openhab, devices, snapshot.groups())
  catalog = snapshot.catalog()

  snapshot.rules.filter(rule => rule.is_enabled() and not rule.triggers.is_empty()).map(rule => {
    var draft = directory.draft(rule.uid, rule.title())
    for trigger in rule.triggers { read_trigger(edit draft, trigger, clock_shift) }
    for condition in rule.conditions { read_condition(edit draft, condition, clock_shift) }
    read_actions(edit draft, rule.actions, snapshot, scene: none) catch MayWait {} {
      draft.skip(:action, "{script}, and all that follows it")
    }

    for key in draft.keys_used() {
      if catalog.entangled.has(key) {
        draft.skip(:definition, "{key}, which shares one of its channels with another item")
      }
    }

    draft.finish()
  })
}

// A particular brightness isn't here, since a lamp can be on without having it.
table exact_state(text: Str) -> State? {
  "ON" or "OPEN"           => :on
  "OFF" or "CLOSED" or "0" => :off
  else                     => none
}

// The triggers and actions that have nothing to do with any item's state begin like this.
const itemless_types: [Str] = [
  "timer.", "media.", "core.SystemStartlevelTrigger", "core.ChannelEventTrigger",
]

// The items that a trigger or an action is for, or none if there's no telling.
fn items_of(module: Module) -> List<Text>? {
  if itemless_types.any(start => module.module_type.starts_with(start)) { return [] }
  name = try (module.setting("itemName") else module.setting("groupName"))
  if name.has('{') { none } else { [name] }
}

fn read_trigger(edit draft: Draft, trigger: Module, clock_shift: Duration) {
  gaps_before = draft.gap_count()
  states = State.all.filter(state => {
    allows(trigger.setting("state"), state)
      and allows(trigger.setting("previousState"), state.opposite())
  })

  match trigger.module_type {
    "core.ItemStateChangeTrigger" | "core.ItemStateUpdateTrigger" =>
      draft.watch(trigger.item(), states)
    "core.GroupStateChangeTrigger" | "core.GroupStateUpdateTrigger" =>
      draft.watch_each(trigger.item(), states)
    "timer.TimeOfDayTrigger" if trigger.clock("time") is some(second) => {
      draft.watch_clock((second + clock_shift.seconds()).floor_mod(week.seconds_per_day))
    }
    else => draft.skip(:trigger, trigger.module_type)
  }

  if trigger.module_type is "core.ItemStateUpdateTrigger" | "core.GroupStateUpdateTrigger" {
    draft.skip(:trigger, "updates that don't change {trigger.item()}")
  }

  draft.confine_gaps(gaps_before, () => items_of(trigger))
}

fn allows(setting: Str?, state: State) -> Bool { exact_state(setting else return true) == state }

fn read_condition(edit draft: Draft, condition: Module, clock_shift: Duration) {
  gaps_before = draft.gap_count()
  if condition.module_type == "core.ItemStateCondition" {
    draft.need(condition.item(), needed_state(condition))
  } else if window(condition) is some(times) {
    draft.restrict(times.shifted(clock_shift))
  } else {
    draft.skip(:condition, condition.module_type)
    if is_about_time(condition) { draft.restrict_to_unread_times() }
  }

  draft.confine_gaps(gaps_before, () => drafts.keys_in(condition.configuration.root().json()))
}

fn is_about_time(condition: Module) -> Bool {
  condition.module_type is "core.TimeOfDayCondition" | "timer.DayOfWeekCondition"
    or condition.module_type.starts_with("ephemeris.")
}

fn needed_state(condition: Module) -> State? {
  state = try exact_state(try condition.setting("state"))
  match try condition.setting("operator") {
    "=" => state
    "!=" => state.opposite()
    else => none
  }
}

fn window(condition: Module) -> Window? {
  match condition.module_type {
    "core.TimeOfDayCondition" => {
      from = try condition.clock("startTime")
      to = try condition.clock("endTime")

      // To openHAB, equal times mean just that minute.
      week.daily(from, if from == to { (from + 60) % week.seconds_per_day } else { to })
    }
    "timer.DayOfWeekCondition" => {
      week.on_named_days((try condition.texts("days")).map(day => day.lower_ascii()))
    }
    else => none
  }
}

const script = "script.ScriptAction"

// A script may sleep, so there's no knowing when the rest of the rule is carried out.
data MayWait {}

fn read_actions(edit draft: Draft, actions: [Module], snapshot: Snapshot, scene: Str?)
    fails MayWait {
  for action in actions {
    if action.module_type == script { fail MayWait {} }
    if action.module_type == "core.RunRuleAction" and scene is none {
      run_scenes(edit draft, action, snapshot)
    } else {
      gaps_before = draft.gap_count()
      read_order(edit draft, action, scene)
      draft.confine_gaps(gaps_before, () => items_of(action))
    }
  }
}

// A rule that's run by another is read as a scene, unless it has conditions of its own.
fn run_scenes(edit draft: Draft, action: Module, snapshot: Snapshot) {
  for uid in action.texts("ruleUIDs") else return draft.skip(:action, action.module_type) {
    if snapshot.rules.first_where(rule => rule.uid == uid) is some(scene)
        and scene.conditions.is_empty() {
      if not scene.is_enabled() { continue }
      read_actions(edit draft, scene.actions, snapshot, scene.title())
    } else {
      draft.skip(:action, uid)
    }
  }
}

fn read_order(edit draft: Draft, action: Module, scene: Str?) {
  if action.module_type != "core.ItemCommandAction" {
    return draft.skip(:action, action.module_type)
  }

  // A scene's editor saves a brightness as a number, and a rule's saves it as text.
  value = action.configuration.at("command")
  command = value.as_text() else value.json()
  state = openhab.state_of(command) else return draft.skip(:action, action.item())
  brightness = if openhab.percent_in(command) is some(percent) {
    drafts.brightness(percent)
  } else {
    none
  }

  draft.order(action.item(), :turn(state), brightness, scene)
}
