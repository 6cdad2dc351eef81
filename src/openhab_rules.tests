import json
import ./devices
import ./fakes
import ./openhab { Definition, Item, Status, Thing }
import ./shorthand
import ./spoiling

const other_rules = `
  [
    {"uid": "film", "name": "Film", "actions": [
      {"type": "core.ItemCommandAction", "configuration": {"itemName": "Bulb_Level", "command": 0}},
      {"type": "core.ItemCommandAction", "configuration": {"itemName": "Porch", "command": "ON"}}]},
    {"uid": "slow", "actions": [
      {"type": "core.ItemCommandAction", "configuration": {"itemName": "Bulb", "command": "ON"}},
      {"type": "script.ScriptAction", "configuration": {}},
      {"type": "core.ItemCommandAction", "configuration": {"itemName": "Bulb", "command": "OFF"}}]},
    {"uid": "picky", "conditions": [{"type": "script.ScriptCondition", "configuration": {}}]},
    {"uid": "again", "actions": [
      {"type": "core.RunRuleAction", "configuration": {"ruleUIDs": ["again"]}}]}
  ]
  `

// In the shorthand, the bulb is a, the porch light b and the motion sensor c.
fn rules_from(definition: Definition, clock_shift: Duration = 0s) -> List<Rule> {
  snapshot = Snapshot {
    zone: none,
    things: json.decode<List<Thing>>(fakes.things),
    items: json.decode<List<Item>>(fakes.items),
    rules: [definition] + json.decode<List<Definition>>(other_rules),
  }

  read(snapshot, devices.link([], snapshot.catalog().listings), clock_shift)
}

fn part(module_type: Str, configuration: Str) -> Module {
  Module { module_type, configuration: json.parse(configuration).tree() }
}

fn at_one() -> Definition {
  Definition { uid: "r1", triggers: [part("timer.TimeOfDayTrigger", `{"time": "01:00"}`)] }
}

fn described(definition: Definition) -> Text { shorthand.describe(rules_from(definition)[0]) }

fn trigger(name: Str, configuration: Str) -> Text {
  described(Definition { uid: "r1", triggers: [part("core.{name}Trigger", configuration)] })
}

fn condition(configuration: Str) -> Text {
  conditions: List<Module> = [part("core.ItemStateCondition", configuration)]
  described(Definition { ..at_one(), conditions }).trim_prefix("@3600 ")
}

fn action(name: Str, configuration: Str) -> Text {
  actions: List<Module> = [part("core.{name}Action", configuration)]
  described(Definition { ..at_one(), actions }).trim_prefix("@3600 -> ")
}

test trigger {
  "ItemStateChange", `{"itemName": "Motion", "state": "ON"}`       => "c+ ->"
  "ItemStateChange", `{"itemName": "Bulb", "previousState": "ON"}` => "a- ->"
  "ItemStateUpdate", `{"itemName": "Bulb_Level", "state": ""}`     => "a+ a- -> [updates that don't change Bulb_Level]"
  "GroupStateChange", `{"groupName": "Lights", "state": "OFF"}`    => "a- b- ->"
  "ItemStateChange", `{"itemName": "Bulb_Level", "state": "50"}`   => "-> [Bulb_Level]"
  "ItemCommand", `{"itemName": "Bulb"}`                            => "-> [core.ItemCommandTrigger]"
}

test condition {
  `{"itemName": "Porch", "operator": "=", "state": "ON"}`  => "if b+ ->"
  `{"itemName": "Porch", "operator": "!=", "state": "ON"}` => "if b- ->"
  `{"itemName": "Warmth", "operator": ">", "state": "0"}`  => "-> [Warmth]"
}

test action {
  "ItemCommand", `{"itemName": "Lights", "command": "OFF"}`       => "a- b-"
  "ItemCommand", `{"itemName": "Porch", "command": "120,100,40"}` => "b+"
  "ItemCommand", `{"itemName": "Porch", "command": "120,100,0"}`  => "b-"
  "ItemCommand", `{"itemName": "Porch", "command": "INCREASE"}`   => "[Porch]"
  "ItemCommand", `{"itemName": "Bulb_Warmth", "command": "0"}`    => "[Bulb_Warmth]"
  "RunRule", `{"ruleUIDs": ["film"]}`                             => "a- b+"
  "RunRule", `{"ruleUIDs": ["picky", "gone", "again"]}`           => "[picky] [gone] [core.RunRuleAction]"
}

test "a trigger that has no gap fires just when openHAB's would" {
  (scope, event) = (each("Item", "Group"), each("StateChange", "StateUpdate", "Command"))
  wanted = each<State?>(none, :on, :off)
  word = wanted?.name.upper_ascii() else ""
  settings = "\{\"{scope.lower_ascii()}Name\": \"Bulb\", \"state\": \"{word}\"\}"
  triggers: List<Module> = [part("core.{scope}{event}Trigger", settings)]
  rule = rules_from(Definition { uid: "r1", triggers })[0]

  // An order finds the bulb in one state, and leaves it in the same or the other.
  (before, after) = (each(State.all), each(State.all))
  fires = (wanted else after) == after and (before != after or event != "StateChange")
  is_watched = rule.triggers.any(each => each.cause is :change(to) and to.state == after)
  if rule.gaps.is_empty() { expect fires == (before != after and is_watched) }
  if event == "StateChange" { expect rule.gaps.is_empty() }
}

test "nothing after a script is read" {
  actions: List<Module> = [
    part("script.ScriptAction", `{}`),
    part("core.RunRuleAction", `{"ruleUIDs": ["film"]}`),
  ]
  expect described(Definition { ..at_one(), actions })
    == "@3600 -> [script.ScriptAction, and all that follows it]"
}

test "nor is it if the script is in a rule that another runs" {
  expect action("RunRule", `{"ruleUIDs": ["slow"]}`)
    == "a+ [script.ScriptAction, and all that follows it]"
}

type Act = order | script | run_scene | run_scripted | run_scripted_and_scene

test "the orders that are read are those before the first script" (acts: List<Act>) {
  actions = acts.map(act => match act {
    :order => part("core.ItemCommandAction", `{"itemName": "Porch", "command": "ON"}`)
    :script => part("script.ScriptAction", `{}`)
    :run_scene => part("core.RunRuleAction", `{"ruleUIDs": ["film"]}`)
    :run_scripted => part("core.RunRuleAction", `{"ruleUIDs": ["slow"]}`)
    :run_scripted_and_scene => part("core.RunRuleAction", `{"ruleUIDs": ["slow", "film"]}`)
  })

  var expected = 0
  for act in acts {
    expected += match act {
      :script => 0
      :run_scene => 2
      else => 1
    }

    if act is not :order | :run_scene { break }
  }

  expect rules_from(Definition { ..at_one(), actions })[0].orders.size == expected
}

test "disabled rules and scenes aren't rules" {
  expect rules_from(Definition { ..at_one(), status: Status { status_detail: "DISABLED" } })
    .is_empty()
}

test "times are moved to the home's clock" {
  conditions: List<Module> = [
    part("core.TimeOfDayCondition", `{"startTime": "01:00", "endTime": "01:00"}`),
    part("timer.DayOfWeekCondition", `{"days": ["MON"]}`),
  ]
  rule = rules_from(Definition { ..at_one(), conditions }, clock_shift: -2h)[0]
  expect shorthand.describe(rule) == "@82800 ->"
  expect rule.window == week.daily(82_800, 82_860).overlap(week.on_days([:sun]))
}

// It has each part that's understood, and none does another's job.
const sample = `
  {"uid": "r1",
   "triggers": [
     {"type": "core.ItemStateChangeTrigger",
      "configuration": {"itemName": "Motion", "state": "ON", "previousState": "OFF"}},
     {"type": "core.GroupStateChangeTrigger", "configuration": {"groupName": "Lights"}},
     {"type": "timer.TimeOfDayTrigger", "configuration": {"time": "01:00"}}],
   "conditions": [
     {"type": "core.ItemStateCondition",
      "configuration": {"itemName": "Porch", "operator": "=", "state": "ON"}},
     {"type": "core.TimeOfDayCondition", "configuration": {"startTime": "01:00", "endTime": "05:00"}},
     {"type": "timer.DayOfWeekCondition", "configuration": {"days": ["SAT", "SUN"]}}],
   "actions": [
     {"type": "core.ItemCommandAction", "configuration": {"itemName": "Bulb", "command": "ON"}},
     {"type": "core.RunRuleAction", "configuration": {"ruleUIDs": ["film"]}}]}
  `

test "whatever part of a rule can't be read, nothing is lost without a gap" {
  whole = rules_from(json.decode<Definition>(sample))[0]
  expect whole.gaps.is_empty()

  // If a rule can't even be decoded, there's no report.
  versions = spoiling.spoiled(json.parse(sample).tree().root(), each(spoiling.junk))
  hiding = versions.filter(text => {
    definition = json.try_decode<Definition>(text) else return false
    spoiled = rules_from(definition)[0]
    spoiling.hides_something(spoiled, whole) or spoiling.hides_a_device(spoiled, whole)
  })

  expect hiding.is_empty()
}

fn gap_devices(module_type: Str, configuration: Str) -> Text {
  var definition = at_one()
  unread = part(module_type, configuration)
  if module_type.ends_with("Trigger") { definition.triggers.push(unread) }
  if module_type.ends_with("Condition") { definition.conditions.push(unread) }
  if module_type.ends_with("Action") { definition.actions.push(unread) }
  shorthand.gap_devices(rules_from(definition)[0])
}

test gap_devices {
  "timer.GenericCronTrigger", `{}`                                     => "[]"
  "core.ItemCommandTrigger", `{"itemName": "Bulb_Level"}`              => "[a]"
  "core.GroupCommandTrigger", `{"groupName": "Lights"}`                => "[ab]"
  "core.GenericEventTrigger", `{"topic": "openhab/items/*"}`           => "[?]"
  "core.ItemStateCondition", `{"itemName": "Porch", "operator": ">", "state": "50"}` => "[b]"
  "script.ScriptCondition", `{"script": "items.Motion.state == 'ON'"}` => "[c]"
  "core.ItemCommandAction", `{"itemName": "Warmth", "command": "20"}`  => "[]"
  "core.ItemStateUpdateAction", `{"itemName": "Porch", "state": "ON"}` => "[b]"
  "core.RunRuleAction", `{"ruleUIDs": ["picky"]}`                      => "[?]"
  "script.ScriptAction", `{"script": "items.Porch.sendCommand('ON')"}` => "[?]"
}

test "days that can't be read are a time limit, and don't stop the rule" {
  days = each(`{"days": "MON"}`, `{"days": ["MON", "Tuesday"]}`, `{"days": [1]}`, `{}`)
  conditions: List<Module> = [part("timer.DayOfWeekCondition", days)]
  rule = rules_from(Definition { ..at_one(), conditions })[0]
  expect rule.has_unread_times and rule.window == week.always() and rule.gaps.size == 1
}

// For each of three items, which of three channels it's linked to.
type Links = [[Bool; 3]; 3]

test "rules that use items on one channel use one device, or else one has a gap" (links: Links) {
  names: List<Text> = ["A", "B", "C"]
  channels = List.filled_by(3, at => openhab.Channel {
    uid: "{at}",
    linked_items: names.filter(name => links[name[0] - 'A'][at]),
  })

  snapshot = Snapshot {
    zone: none,
    things: [Thing { configuration: none, channels }],
    items: names.map(name => Item { name, item_type: "Switch" }),
    rules: names.map(name => Definition {
      ..at_one(),
      actions: [part("core.ItemCommandAction", "\{\"itemName\": \"{name}\", \"command\": 1\}")],
    }),
  }

  read_rules = read(snapshot, devices.link([], snapshot.catalog().listings), 0s)
  for first, one in read_rules {
    var is_alone = true
    for second, other in read_rules {
      if first == second or not [0, 1, 2].any(at => links[first][at] and links[second][at]) {
        continue
      }

      is_alone = false
      expect one.orders == other.orders or not (one.gaps + other.gaps).is_empty()
    }

    if is_alone { expect one.gaps.is_empty() }
  }
}
