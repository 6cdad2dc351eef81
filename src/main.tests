// These tests run the real main against two fake services, on a simulated network and clock. Each
// begins on 2027-03-01 at 09:00 UTC, which is 10:00 in the home.
import server/scenarios {
  Behavior, CommandResult, Peers, peer_address, run_command, set_peer, set_peer_behavior,
}
import ./command/flat {
  Automation, Entity, Flat, Item, between, branch, call, choose, delay, fired, given, joined,
  routine, script, start, template, toggle, turn, when,
}
import ./command/hubs {
  Hubs, ask_about, flickering_bulb, flickering_lamp, in_flat, run_in, run_in_flat, save_energy,
  serve,
}
import ./command/outcomes {
  across_both, caveats_with, has_just_a_line, has_one_conflict, has_one_loop, headings,
  is_all_clear, one_other, sentence_for,
}
import ./command/stock {
  after_sunset, air, is_away, keep_lit, lit_by_night, office_hours, one_lap, save, wait_for_ever,
  walk,
}

with scenarios
with Peers = Hubs {}

pub fn with_hubs(scene: fn()) {
  variables: [Str] = [
    "HOME_ASSISTANT_URL={peer_address("assistant")}",
    "HOME_ASSISTANT_TOKEN=assistant-token",
    "OPENHAB_URL={peer_address("openhab")}",
    "OPENHAB_TOKEN=openhab-token",
  ]
  scenarios.run(main, autostart: false, settings: variables, scene)
}

test "a loop that either history shows is observed" {
  if each(true, false) {
    Peers.histories["light.hall"] = flickering_lamp
  } else {
    Peers.item_histories["Bulb"] = flickering_bulb
  }

  with_hubs(() => {
    run = run_command("")
    expect run.exit_code == 1 and run.stdout.contains("1. Observed loop across both services")
    expect run.stdout.contains(
      "starting on 2027-02-28 (CET):\n    21:15:01 \"Hall lamp\" turns on\n"
    )
  })
}

test "--hours says how far back both histories go" {
  with_hubs(() => {
    expect run_command("--hours 48").exit_code == 1
    expect Peers.asked_from.keys() == ["2027-02-27T09:00"]
    expect run_command("--hours 9223372036854775807").exit_code == 2
  })
}

test "a history that can't be read is mentioned, and the loop is still reported" {
  Peers.histories["light.hall"] = flickering_lamp
  with_hubs(() => {
    set_peer_behavior("assistant", Behavior { path: "/api/history", response: :status(500) })
    run = run_command("")
    expect run.exit_code == 1 and run.stdout.contains("1. Possible loop")
    expect run.stdout.contains("Home Assistant's history couldn't be read: ")
  })
}

test "without a shared identifier, the two halves aren't joined" {
  Peers.things = "[]"
  with_hubs(() => {
    run = run_command("")
    expect run.exit_code == 0 and run.stdout.contains("They share 0 devices.")
  })
}

test "if any part of either service can't be read, there's no report" {
  (peer, path, name) = each(
    ("assistant", "/api/states", "Home Assistant"),
    ("assistant", "/api/template", "Home Assistant"),
    ("assistant", "/api/config/automation", "Home Assistant"),
    ("openhab", "/rest/things", "openHAB"),
    ("openhab", "/rest/rules", "openHAB"),
  )
  behavior = each(Behavior { path, response: :status(401) }, Behavior { path, body: "<html>" })
  with_hubs(() => {
    set_peer_behavior(peer, behavior)
    run = run_command("")
    expect run.exit_code == 3 and run.stdout == "" and run.stderr.contains("can't read {name}")
    expect not run.stderr.contains("-token")
  })
}

test "whatever fails, the loop is reported or nothing is" {
  with_hubs(() => {
    set_peer(each("assistant", "openhab"), :flaky(20))
    run = simulate(only: [], () => run_command(""))
    expect (run.exit_code, run.stdout.contains("Found 1 loop")) is (1, true) | (3, false)
  })
}

test "a missing setting or a bad option exits with 2" {
  scenarios.run(main, autostart: false, () => {
    run = run_command("")
    expect run.exit_code == 2 and run.stderr.contains("HOME_ASSISTANT_URL")
    expect run_command("--hours 0").exit_code == 2
  })
}

test "a loop isn't observed if the history shows that one of its rules didn't run" {
  timer = routine("Save", when("lamp on", held_for: `"0:10"`), [turn("lamp off")])
  lap: [Str] = ["lamp on 12:00:00", "lamp off 12:10:00", "lamp on 12:10:01"]
  cut_short = lap + ["lamp off 12:02:00", "lamp on 12:07:00"]
  in_flat(() => {
    expect has_one_loop(run_in_flat([timer], [keep_lit()], lap), "Observed")
    expect has_one_loop(run_in_flat([timer], [keep_lit()], cut_short), "Possible")

    (away, status) = each(("away on 11:00:00", "Observed"), ("away off 11:00:00", "Possible"))
    expect has_one_loop(run_in_flat([save(is_away)], [keep_lit()], one_lap + [away]), status)
  })
}

test "an order that waits for a script isn't taken to be given at once" {
  config = `
    {"triggers": {"trigger": "state", "entity_id": "binary_sensor.motion", "to": "on"},
     "actions": [{"action": "script.wait_ten_minutes"},
                 {"action": "light.turn_off", "entity_id": "light.lamp"}]}
    `
  in_flat(() => {
    timer = Automation { name: "Timer", config }
    run = run_in_flat([timer], [flat.rule("Welcome", "motion on", "lamp on")])
    expect run.exit_code == 0 and run.stdout.contains("wait_ten_minutes, and all that follows it")
  })
}

// The plug stays off, but each order to it is an update, so the lamp blinks forever.
test "a home isn't called fine if a rule is set off by updates that change nothing" {
  update =
    `{"type": "core.ItemStateUpdateTrigger", "configuration": {"itemName": "plug", "state": "OFF"}}`
  blink = flat.definition("Blink", [update], [flat.command("lamp on"), flat.command("lamp off")])
  in_flat(() => {
    run = run_in_flat([], [blink, flat.rule("Plug follows", "lamp off", "plug off")])
    expect not is_all_clear(run) and run.stdout.contains("updates that don't change plug")
  })
}

test "an order to an area reaches the members of a group that's in it" {
  Peers.automations["a1"] = save_energy(`"area_id": "hall"`)
  Peers.hardware = `
    [{"entity_id": "light.hall", "connections": [["zigbee", "00178801020304ab"]]},
     {"entity_id": "light.porch", "area_id": "hall"},
     {"entity_id": "light.downstairs", "area_id": "hall"}]
    `
  with_hubs(() => { expect has_one_loop(run_command(""), "Possible") })
}

test "a home isn't called fine if its lamp's switch is linked to a button too" {
  Peers.automations["a1"] = `{"triggers": [], "actions": []}`
  Peers.things = `
    [{"channels": [{"uid": "bulb", "linkedItems": ["lamp", "plug"]}]},
     {"channels": [{"uid": "button", "linkedItems": ["lamp"]}]}]
    `
  Peers.items = Flat {}.items_json()
  Peers.openhab_rules =
    "[{flat.rule("Saver", "lamp on", "lamp off")}, {flat.rule("Keep lit", "plug off", "plug on")}]"
  with_hubs(() => {
    run = run_command("")
    expect not is_all_clear(run) and run.stdout.contains("lamp, which shares one of its channels")
  })
}

test "an order to a group doesn't reach members that can't obey it" {
  in_flat(() => {
    (call, rule) = each(
      ("homeassistant.turn_off", flat.rule("Welcome", "motion off", "lamp on")),
      ("light.turn_off", flat.rule("Charge", "away on", "plug on")),
    )
    config = `
      {"triggers": {"trigger": "state", "entity_id": "switch.away", "to": "on"},
       "actions": {"action": "$0", "entity_id": "group.all"}}
      `
    leaving = Automation { name: "Leaving", config: flat.fill(config, [call]) }
    expect is_all_clear(run_in_flat([leaving], [rule]))
  })
}

test "a home isn't called fine if its lamp couldn't be matched" {
  Peers.entities = `
    [{"entity_id": "light.hall", "state": "off", "attributes": {"friendly_name": "Hall lamp"}},
     {"entity_id": "automation.first", "state": "on", "attributes": {"id": "a1"}}]
    `
  Peers.automations["a1"] = save_energy(`"entity_id": "light.hall"`)
  Peers.items = `[{"name": "lamp", "label": "Lamp in hall", "type": "Switch"}]`
  Peers.openhab_rules = "[{keep_lit()}]"
  Peers.hardware = `[{"entity_id": "light.hall"}]`
  Peers.things = "[]"
  with_hubs(() => {
    run = run_command("")
    expect run.exit_code == 0 and run.stdout.contains("They share 0 devices.")
    expect run.stdout.lines()[1..].join("\n") == """
      Found no loops or conflicts in what could be checked.

      What couldn't be checked:
        In Home Assistant, "Hall lamp" has no identifier, so it couldn't be matched.
        In openHAB, "Lamp in hall" has no identifier, so it couldn't be matched.
      """

    Peers.hardware = `[{"entity_id": "light.hall", "connections": [["mac", "001788000001"]]}]`
    Peers.things = Flat {}.things_json()
    linked = run_command("")
    expect has_one_loop(linked, "Possible") and not linked.stdout.contains("couldn't be checked")
  })
}

test "a home isn't called fine unless its identifiers show that two devices are different" {
  (ours, theirs, item, caveat) = each(
    (
      `"connections": [["mac", "001788000001"]]`,
      `"macAddress": "001788000001"`,
      "Contact",
      "since only one of them can be switched.",
    ),
    (
      `"connections": [["mac", "001788000001"]]`,
      `"vendor": "Acme", "serialNumber": "A17"`,
      "Switch",
      `"Hall lamp" in Home Assistant couldn't be compared with "Lamp" in openHAB`,
    ),
    (
      `"manufacturer": "Acme Ltd", "serial_number": "a-17"`,
      `"vendor": "Acme", "serialNumber": "A17"`,
      "Switch",
      "since their identifiers are only alike.",
    ),
  )
  Peers.automations["a1"] = save_energy(`"entity_id": "light.hall"`)
  Peers.hardware = flat.fill(`[{"entity_id": "light.hall", $0}]`, [ours])
  Peers.things = flat.fill(
    `[{"properties": {$0}, "channels": [{"uid": "c1", "linkedItems": ["lamp"]}]}]`,
    [theirs],
  )
  Peers.items = flat.fill(`[{"name": "lamp", "label": "Lamp", "type": "$0"}]`, [item])
  Peers.openhab_rules = "[{keep_lit()}]"
  with_hubs(() => {
    run = run_command("")
    expect not is_all_clear(run) and run.stdout.contains(caveat)
  })
}

// One loop flickers the lamp, and another the plug.
fn two_loops(events: [Str] = []) -> Flat {
  Flat {
    automations: [save(), flat.automation("Save more", "plug on", "plug off")],
    rules: [keep_lit(), flat.rule("Keep on", "plug off", "plug on")],
    events,
  }
}

test "one history that fails doesn't lose the others" {
  serve(two_loops())
  Peers.item_histories["lamp"] = flickering_bulb
  Peers.lost_histories.add("plug")
  in_flat(() => {
    run = run_command("")
    expect run.exit_code == 1
    expect headings(run)["Lamp"] == "Observed loop {across_both}"
    expect headings(run)["Plug"] == "Possible loop {across_both}"
    expect caveats_with(run, ["openHAB", `"Plug"`]) is [line] and not line.contains("Lamp")
  })
}

test "whichever histories fail, the rest are used, and just the failed ones are named" {
  events = one_lap + ["plug on 12:00:00", "plug off 12:00:01", "plug on 12:00:02"]
  devices: [(Str, Str, Str)] = [("Lamp", "lamp", "light.lamp"), ("Plug", "plug", "switch.plug")]
  serve(two_loops(events))
  for (_, item, entity_id) in devices {
    Peers.item_histories[item] = flickering_bulb
    if each(false, true) { Peers.lost_histories.add(item) }
    if each(false, true) { Peers.lost_histories.add(entity_id) }
  }

  in_flat(() => {
    run = run_command("")
    for (name, item, entity_id) in devices {
      (ours, theirs) = (Peers.lost_histories.has(entity_id), Peers.lost_histories.has(item))
      status = if ours and theirs { "Possible" } else { "Observed" }
      expect headings(run)[name] == "{status} loop {across_both}"
      expect caveats_with(run, ["Home Assistant", "\"{name}\""]).is_empty() == not ours
      expect caveats_with(run, ["openHAB", "\"{name}\""]).is_empty() == not theirs
    }
  })
}

test "a connection that isn't text is ignored" {
  var odd = lit_by_night()
  for edit entity in odd.entities { entity.other_connections = [`["zwave", 7]`] }
  in_flat(() => {
    usual = run_in(lit_by_night())
    expect run_in(odd) == usual and usual.stdout.contains("They share 6 devices.")
  })
}

test "no odd value in a zone or beside an identifier costs the report, or the link" {
  odd = each("7", "123456789012", "1.5", "true", "null", "[]", "[7]", `{"a": 1}`, `""`, `"GMT+é"`)
  var home = Flat { automations: [save()], rules: [keep_lit()] }
  for edit entity in home.entities {
    entity.other_connections =
      ["$0", `["mac", $0]`, `[$0, "x"]`, `["mac", "x", $0]`].map(each => flat.fill(each, [odd]))
  }

  for edit item in home.items {
    item.other_properties = [`"vendor": $0`, `"nodeId": $0`].map(each => flat.fill(each, [odd]))
  }

  in_flat(() => {
    Peers.openhab_root = flat.fill(`{"timezone": $0}`, [odd])
    expect has_one_loop(run_in(home), "Possible")
  })
}

test "an option that's for one trigger isn't taken for another" {
  (seen, gone, has_ids) = each((`"seen"`, `"gone"`, true), ("0", `"1"`, false))
  (on_id, off_id) = if has_ids { (seen, gone) } else { ("", "") }
  triggers = "{when("motion on", on_id)}, {when("motion off", off_id)}"
  hall = routine("Hall", triggers, [
    choose([(fired(seen), turn("lamp on")), (fired(gone), turn("lamp off"))]),
  ])
  in_flat(() => {
    expect is_all_clear(run_in_flat([hall], [walk("lamp on")]))
    run = run_in_flat([hall], [walk("lamp off")])
    expect has_one_conflict(run, "Possible")
    expect sentence_for(run, "Hall").ends_with("if the trigger is \"{seen.replace("\"", "")}\".")

    only_when_gone = routine("Hall", triggers, [turn("lamp on")], conditions: fired(gone))
    expect is_all_clear(run_in_flat([only_when_gone], [walk("lamp off")]))
  })
}

test "a chain may go through two options of one rule, and two triggers of one change are two runs" {
  options: List<(Text, Text)> = [(fired("0"), turn("plug on")), (fired("1"), turn("fan on"))]
  lamp_off = flat.rule("Dark", "fan on", "lamp off")
  in_flat(() => {
    relay = routine("Relay", "{when("motion on")}, {when("plug on")}", [choose(options)])
    expect has_one_conflict(run_in_flat([relay], [lamp_off, walk("lamp on")]), "Possible")

    twice = routine("Twice", "{when("motion on")}, {when("motion on")}", [choose(options)])
    expect has_one_conflict(run_in_flat([twice], plug_against_fan()), "Possible")
  })
}

fn hall_by_hours(first: Str) -> Automation {
  options: List<(Text, Text)> = [
    (first, turn("plug on")),
    (between("18:00", "08:00"), turn("lamp on")),
  ]
  routine("Hall", when("motion on"), [choose(options, turn("fan on"))])
}

test "an option is only taken in the hours that those before it leave" {
  hall = hall_by_hours(between("22:00", "06:00"))
  at_dawn = walk("lamp off", flat.hours("05:00", "07:00"))
  in_flat(() => {
    expect is_all_clear(run_in_flat([hall], [walk("lamp off", flat.hours("23:00", "05:00"))]))
    expect has_one_conflict(run_in_flat([hall], [at_dawn]), "Possible")
    expect is_all_clear(run_in_flat([hall], [walk("fan off", flat.hours("18:00", "08:00"))]))
    expect has_just_a_line(run_in_flat([hall_by_hours(after_sunset)], [at_dawn]), [
      `conflict over "Lamp" if their times overlap`,
    ])
  })
}

fn plug_against_fan() -> List<Text> {
  [flat.rule("Light", "plug on", "lamp on"), flat.rule("Dark", "fan on", "lamp off")]
}

fn run_either(steps: [Text]) -> CommandResult {
  run_in_flat([routine("Either", when("motion on"), steps)], plug_against_fan())
}

test "the two sides of an `if` don't conflict with each other, but one may with what follows" {
  (guest, plug, fan) = (given("guest on"), turn("plug on"), turn("fan on"))
  at_home = template(`{{ is_state('person.guest', 'home') }}`)
  in_flat(() => {
    expect is_all_clear(run_either([branch(guest, plug, fan)]))
    expect has_just_a_line(run_either([branch(at_home, plug, fan)]), [`"Either"`, "template"])
    expect has_one_conflict(run_either([branch(guest, plug), fan]), "Possible")

    opposites: List<Text> = [branch(guest, plug), branch(joined("not", [guest]), fan)]
    expect has_just_a_line(run_either(opposites), [`"Either"`, `"not"`])
  })
}

test "one failed condition is enough for `else`, or to get past a `stop`" {
  both = "{given("guest on")}, {given("plug on")}"
  (fan, off) = (turn("fan on"), turn("lamp off"))
  (steps, waits) = each<(List<Text>, Bool)>(
    ([branch(both, fan, off)], false),
    ([branch(both, fan + `, {"stop": "guests"}`), off], false),
    ([branch(both, "{wait_for_ever}, {fan}", off)], true),
  )
  save = routine("Save", when("lamp on"), steps)
  for_guests = keep_lit(flat.item_is("guest on"))
  in_flat(() => {
    run = run_in_flat([save], [for_guests])
    expect has_one_loop(run, "Possible")
    expect sentence_for(run, "Save").ends_with(`turns "Lamp" off, if "Plug" is off.`)
    expect caveats_with(run, [""]) == caveats_with(run, ["wait_template"])
    expect caveats_with(run, [""]).is_empty() == not waits

    neither =
      run_in_flat([save], [keep_lit("{flat.item_is("guest on")}, {flat.item_is("plug on")}")])
    expect if waits { has_just_a_line(neither, ["wait_template"]) } else { is_all_clear(neither) }

    for (plug, status) in [("plug off 09:00:01", "Observed"), ("plug on 09:00:01", "Possible")] {
      expect has_one_loop(
        run_in_flat([save], [for_guests], one_lap + ["guest on 09:00:01", plug]),
        status,
      )
    }
  })
}

test "a condition after a delay is looked up in the history at the time that it's reached" {
  timer = routine("Timer", when("lamp on"), [delay(300), given("motion off"), turn("lamp off")])
  lap: [Str] = ["lamp on 12:00:00", "lamp off 12:05:00", "lamp on 12:05:01"]
  (from, to, status) = each(
    ("motion on 11:59:00", "motion off 12:01:00", "Observed"),
    ("motion on 12:04:00", "motion off 12:06:00", "Possible"),
  )
  in_flat(() => {
    expect has_one_loop(run_in_flat([timer], [keep_lit()], lap + [from, to]), status)
  })
}

test "a branch's unread condition isn't said to limit the rule's other orders" {
  save = routine("Save", when("lamp on"), [branch(`"{{ x }}"`, turn("fan on")), turn("lamp off")])
  in_flat(() => {
    expect sentence_for(run_in_flat([save], [keep_lit()]), "Save").ends_with(`turns "Lamp" off.`)
  })
}

test "a rule with too many ways through it is named" {
  steps = List.filled_by(9, at => branch(template("sensor {at}"), delay(2.pow(at))))
  in_flat(() => {
    expect has_just_a_line(run_either(steps), [`"Either"`, "too many to follow"])
    expect caveats_with(run_either(steps[..8]), ["too many"]).is_empty()
  })
}

fn run_saving(steps: [Text], events: [Str] = []) -> CommandResult {
  run_in_flat([routine("Save", when("lamp on"), steps)], [keep_lit()], events)
}

fn break_script(id: Str) {
  set_peer_behavior(
    "assistant",
    Behavior { path: "/api/config/script/config/{id}", response: :status(500) },
    optional: true,
  )
}

test "a script's orders are those of the automation that reaches it" {
  Peers.scripts["all_off"] = script([turn("lamp off")])
  Peers.scripts["outer"] = script([call("all_off")])
  step = each(call("all_off"), start("all_off"), call("outer"), start("outer"))
  in_flat(() => {
    break_script("unused")
    run = run_saving([step], one_lap)
    expect has_one_loop(run, "Observed") and not run.stdout.contains("couldn't be checked")
    expect sentence_for(run, "Save").ends_with(`turns "Lamp" off in the script "All off".`)
    expect run.stdout.starts_with("Home Assistant has 7 on/off devices and 1 enabled rule.")
  })
}

test "a script that's missing, is a blueprint or calls itself is named" {
  Peers.scripts["other"] = script([each(call("all_off"), start("all_off"))])
  definition = each<Text?>(
    none,
    `{"use_blueprint": {"path": "off.yaml"}}`,
    `{"sequence": "{{ x }}"}`,
    script([call("all_off")]),
    script([call("other")]),
  )
  if definition is some(text) { Peers.scripts["all_off"] = text }
  step = each(call("all_off"), start("all_off"))
  in_flat(() => {
    expect has_just_a_line(run_saving([step]), [`"Save"`, `script "All off"`])
  })
}

test "any other failure to fetch a script means no report, but only if it's reached" {
  disabled = `{"action": "script.all_off", "enabled": false}`
  in_flat(() => {
    break_script("all_off")
    run = run_saving([call("all_off")])
    expect run.exit_code == 3
      and run.stdout == ""
      and run.stderr.contains("can't read Home Assistant")
    expect is_all_clear(run_saving([disabled, `{"stop": "done"}`, call("all_off")]))
  })
}

test "only a script that's called by its name is waited for" {
  Peers.scripts["pause"] = script([delay(60)])
  in_flat(() => {
    [called, started] = [call("pause"), start("pause")].map(step => {
      run_in_flat([routine("Hall", when("motion on"), [step, turn("lamp on")])], [walk("lamp off")])
    }) else panic("two runs")

    expect is_all_clear(called) and has_one_conflict(started, "Possible")
  })
}

test "a script's `stop` doesn't end its caller, and its wait only holds up one that waits for it" {
  Peers.scripts["stops"] = script([`{"stop": "done"}`, turn("fan on")])
  Peers.scripts["waits"] = script([wait_for_ever])
  off = turn("lamp off")
  in_flat(() => {
    expect has_one_loop(run_saving([call("stops"), off]), "Possible")
    expect has_just_a_line(run_saving([call("waits"), off]), ["wait_template", "script.waits"])
    expect has_just_a_line(run_saving([call("gone"), off]), ["script.gone, and all that follows"])
    for step in [start("waits"), start("gone"), branch(given("guest on"), call("gone"))] {
      run = run_saving([step, off])
      expect has_one_loop(run, "Possible") and caveats_with(run, [`"Save"`]).size == 1
    }
  })
}

test "a problem is told once, however many scripts and branches lead to it" {
  Peers.scripts["all_off"] = script([turn("lamp off")])
  steps: List<Text> = [
    branch(given("guest on"), call("all_off"), start("all_off")),
    turn("lamp off"),
  ]
  in_flat(() => { expect has_one_loop(run_saving(steps), "Possible") })
}

test "a script that ignores a call while it waits doesn't keep a loop going" {
  (mode, is_loop) = each(("parallel", true), ("queued", true), ("restart", true), ("single", false))
  Peers.scripts["all_off"] = script([turn("lamp off"), delay(300)], mode)
  in_flat(() => {
    run = run_saving([start("all_off")])
    expect if is_loop { has_one_loop(run, "Possible") } else { has_one_conflict(run, "Possible") }
  })
}

test "an automation is busy while it waits for a script, and a script only for its own delays" {
  Peers.scripts["pause"] = script([delay(300)], "parallel")
  Peers.scripts["all_off"] = script([turn("lamp off")])
  Peers.scripts["maybe"] = script([turn("lamp off"), branch(given("guest on"), delay(300))])
  late = routine("Save", when("lamp on"), [call("all_off"), delay(300)], mode: "parallel")
  in_flat(() => {
    expect has_one_conflict(run_saving([turn("lamp off"), call("pause")]), "Possible")
    expect has_one_loop(run_saving([turn("lamp off"), start("pause")]), "Possible")
    expect has_one_loop(run_in_flat([late], [keep_lit()]), "Possible")

    maybe = routine("Save", when("lamp on"), [start("maybe")])
    expect has_one_loop(run_in_flat([maybe], [keep_lit()]), "Possible")
    expect has_one_conflict(run_in_flat([maybe], [keep_lit(flat.item_is("guest on"))]), "Possible")
  })
}

test "a script's mode counts across the automations that call it" {
  flip = `{"action": "light.toggle", "entity_id": "light.lamp"}`
  both = ["on", "off"].map(state => routine("Flip {state}", when("lamp {state}"), [
    delay(10),
    start("flip"),
  ]))
  (rest, is_loop) = each((12, true), (15, false))
  Peers.scripts["flip"] = script([flip, delay(rest)])
  in_flat(() => {
    expect run_in_flat(both, []).stdout.contains("Found 1 loop") == is_loop
  })
}

// The timer is run again 5 seconds into its delay, and then does nothing, since the plug is off.
test "a restart ends the script that's restarted or waited for, but not one that was only started" {
  (step, ours, its, is_loop) = each(
    (start("timer"), "parallel", "parallel", true),
    (start("timer"), "parallel", "restart", false),
    (start("timer"), "restart", "parallel", true),
    (call("timer"), "parallel", "parallel", true),
    (call("timer"), "restart", "parallel", false),
  )
  Peers.scripts["timer"] = script([given("plug on"), delay(12), turn("lamp off")], its)
  held = when("lamp on", held_for: "5")
  arm = branch(fired("0"), turn("plug on"), turn("plug off"))
  save = routine("Save", "{when("lamp on")}, {held}", [arm, step], mode: ours)
  in_flat(() => {
    expect has_one_loop(run_in_flat([save], [keep_lit()]), "Possible") == is_loop
  })
}

fn run_seen(steps: [Text], theirs: Text = walk("lamp off")) -> CommandResult {
  run_in_flat([routine("Hall", when("motion on", id: `"seen"`), steps)], [theirs])
}

test "a trigger condition can't be read in a script, but can in the automation after it" {
  if_gone = branch(fired(`"gone"`), turn("lamp on"))
  Peers.scripts["welcome"] = script([if_gone])
  Peers.scripts["nothing"] = script([])
  Peers.scripts["nested"] = script([call("nothing"), if_gone])
  step = each(call("welcome"), start("welcome"), call("nested"))
  in_flat(() => {
    run = run_seen([step])
    expect has_one_conflict(run, "Possible")
    expect caveats_with(run, [`"Hall"`, `the condition "trigger" in the script`]).size == 1
    expect is_all_clear(run_seen([if_gone])) and is_all_clear(run_seen([call("nothing"), if_gone]))
  })
}

test "in a script, hours that share an `or` with a trigger condition aren't guessed at" {
  either = joined("or", [fired(`"seen"`), office_hours])
  Peers.scripts["welcome"] = script([either, turn("lamp on")])
  by_night = walk("lamp off", flat.hours("22:00", "06:00"))
  in_flat(() => {
    expect has_just_a_line(run_seen([call("welcome")], by_night), ["if their times overlap"])
    expect has_one_conflict(run_seen([either, turn("lamp on")], by_night), "Possible")
  })
}

fn still(orders: Str = "fan off") -> Text {
  flat.rule("Still", "motion on", orders, flat.item_is("guest on"))
}

// The full report's first line, then `summary`, and then its problems that have these numbers.
fn excerpt(full: CommandResult, summary: Str, numbers: [Int]) -> CommandResult {
  paragraphs = full.stdout.trim().split_text("\n\n").list()
  var stdout = "{full.stdout.lines()[0]}\n{summary}\n"
  for at, number in numbers {
    stdout += "\n{at + 1}{paragraphs[number].trim_prefix("{number}")}\n"
  }

  CommandResult { exit_code: if numbers.is_empty() { 0 } else { 1 }, stdout }
}

test "each of a lamp's names and ids gives its loop alone" {
  var home = Flat { automations: [save(), air()], rules: [keep_lit(), still()], events: one_lap }
  home.items[0].label = "Lamp OH"
  in_flat(() => {
    full = run_in(home)
    expect full.stdout.contains("\n1. Observed loop")
    expected = excerpt(full, `Found 1 loop and 0 conflicts for "Lamp".` + one_other, [1])
    for name in ["Lamp", "Lamp OH", "light.lamp", "lamp"] { expect ask_about(name) == expected }
  })
}

test "a conflict involves its cause and the device that it switches, but not its condition" {
  in_flat(() => {
    full = run_in_flat([save(), air()], [keep_lit(), still()], one_lap)
    expect full.stdout.contains("\n2. Possible conflict")
    for name in ["Fan", "Motion"] {
      summary = "Found 0 loops and 1 conflict for \"{name}\".{one_other}"
      expect ask_about(name) == excerpt(full, summary, [2])
    }

    summary = `Found no loops or conflicts for "Guest".` + "\n2 other problems don't involve it."
    expect ask_about("Guest") == excerpt(full, summary, [])
  })
}

test "a problem involves the devices that the same rules do it with" {
  both = routine("Air", when("motion on"), [turn("fan on"), turn("plug on")])
  in_flat(() => {
    full = run_in_flat([both], [still("plug off then fan off")])
    expect has_one_conflict(full, "Possible") and full.stdout.contains("The same rules do this")
    for name in ["Fan", "Plug"] {
      expect ask_about(name) == excerpt(full, "Found 0 loops and 1 conflict for \"{name}\".", [1])
    }
  })
}

test "a suggestion still weighs the problems that are left out" {
  both = routine("Save", when("motion on"), [turn("fan on"), turn("plug on")])
  theirs: List<Text> = [still(), flat.rule("Cut", "motion on", "plug off then away on")]
  in_flat(() => {
    full = run_in_flat([both], theirs)
    plug = ask_about("Plug")
    expect plug == excerpt(full, `Found 0 loops and 1 conflict for "Plug".` + one_other, [2])
    expect plug.stdout.contains(`"Save" ("automation.save"). It's also part of 1 other problem.`)
    expect ask_about("Motion")
      == excerpt(full, `Found 0 loops and 2 conflicts for "Motion".`, [1, 2])
  })
}

fn is_refused(run: CommandResult, words: [Str]) -> Bool {
  run.exit_code == 2 and run.stdout == "" and words.all(word => run.stderr.contains(word))
}

test "there's no report for a name that fits no device, or several" {
  var home = Flat { automations: [save()], rules: [keep_lit()] }
  in_flat(() => {
    serve(home)
    for name in ["Attic", "LAMP", "group.all", "Küche \"2\"", ""] {
      expect is_refused(ask_about(name), [name])
    }

    home.entities.insert(0, Entity { id: "light.spare", name: "Lamp", address: "001788000099" })
    full = run_in(home)
    expect is_refused(ask_about("Lamp"), ["Lamp", "light.lamp", "light.spare"])
    expect ask_about("light.lamp") == excerpt(full, `Found 1 loop and 0 conflicts for "Lamp".`, [1])
  })
}

test "each item on a lamp's channel picks it" {
  with_hubs(() => {
    expect ask_about("Bulb_Level") == ask_about("Hall lamp")
    expect ask_about("Bulb_Level").stdout.contains(`Found 1 loop and 0 conflicts for "Hall lamp".`)
  })
}

fn hall() -> Automation { flat.automation("Hall", "motion on", "lamp on") }

const lamp_is_fine = `Found no loops or conflicts for "Lamp".`

// The report on a device that has no problem, and keeps all of the full report's lines.
fn unsure_of(name: Str, full: CommandResult) -> CommandResult {
  stdout = full.stdout.replace("conflicts in what", "conflicts for \"{name}\" in what")
  expect stdout != full.stdout
  CommandResult { exit_code: 0, stdout }
}

test "an unread condition is only mentioned for the devices that its rule uses" {
  ann_is_home = template(`{{ is_state('person.ann', 'home') }}`)
  in_flat(() => {
    full = run_in_flat([hall(), flat.automation("Porch", "guest on", "fan on", ann_is_home)], [])
    expect has_just_a_line(full, [`"Porch"`])
    expect ask_about("Lamp") == excerpt(full, lamp_is_fine, [])
    expect ask_about("Fan") == unsure_of("Fan", full)
  })
}

test "an unread trigger or action that's plainly for something else is left out" {
  porch = each(
    routine("Porch", `{"trigger": "sun", "event": "sunset"}`, [turn("fan on")]),
    routine("Porch", when("motion on"), [turn("fan on"), `{"action": "cover.open_cover"}`]),
    routine("Porch", when("guest on"), [`{"action": "fan.oscillate", "entity_id": "fan.fan"}`]),
  )
  in_flat(() => {
    full = run_in_flat([hall(), porch], [])
    expect ask_about("Lamp") == excerpt(full, lamp_is_fine, [])
    expect ask_about("Fan") == unsure_of("Fan", full)
  })
}

test "a device isn't called fine if a rule that couldn't be read may be using it" {
  dimming = `{"trigger": "state", "entity_id": "light.lamp", "attribute": "brightness"}`
  porch = each(
    Automation { name: "Porch", config: `{"use_blueprint": {"path": "motion.yaml"}}` },
    routine("Porch", when("guest on"), [call("gone")]),
    routine("Porch", when("guest on"), [wait_for_ever, turn("lamp off")]),
    routine("Porch", when("guest on"), [`{"action": "light.turn_off", "entity_id": "{{ x }}"}`]),
    routine("Porch", dimming, [turn("fan on")]),
  )
  in_flat(() => {
    full = run_in_flat([hall(), porch], [])
    expect ask_about("Lamp") == unsure_of("Lamp", full)
  })
}

fn flicker_line(name: Str) -> Text {
  "  \"{name}\" isn't part of this loop, but may flicker with it.\n"
}

// The report without that sentence, which it has to have once, and in its first problem.
fn without_flicker_line(run: CommandResult, name: Str) -> CommandResult {
  line = flicker_line(name)
  expect run.stdout.count(line) == 1 and run.stdout.cut_text("Suggestion").0.contains(line)
  CommandResult { ..copy run, stdout: run.stdout.replace(line, "") }
}

fn fine_beside_one_other(name: Str, full: CommandResult) -> CommandResult {
  excerpt(full, "Found no loops or conflicts for \"{name}\".{one_other}", [])
}

test "a loop involves a plug that its rules turn off and on" {
  both = routine("Save", when("lamp on"), [turn("lamp off"), turn("plug off")])
  in_flat(() => {
    full = run_in_flat([both], [flat.rule("Keep lit", "lamp off", "lamp on then plug on")], one_lap)
    expect has_one_loop(full, "Observed") and not full.stdout.contains("may flicker")
    expect without_flicker_line(ask_about("Plug"), "Plug")
      == excerpt(full, `Found 1 loop and 0 conflicts for "Plug".`, [1])
    expect ask_about("Lamp") == excerpt(full, `Found 1 loop and 0 conflicts for "Lamp".`, [1])

    only_off = run_in_flat([both], [keep_lit()], one_lap)
    expect ask_about("Plug") == fine_beside_one_other("Plug", only_off)
  })
}

test "a flicker is passed on from device to device, but not to a condition" {
  follow = routine("Follow", when("lamp any"), [toggle("plug")])
  next = routine("Next", when("plug any"), [toggle("fan")], given("guest on"))
  in_flat(() => {
    full = run_in_flat([save(), follow, next], [keep_lit()])
    expect has_one_loop(full, "Possible")
    for name in ["Plug", "Fan"] {
      expect without_flicker_line(ask_about(name), name)
        == excerpt(full, "Found 1 loop and 0 conflicts for \"{name}\".", [1])
    }

    expect ask_about("Guest") == fine_beside_one_other("Guest", full)
  })
}

test "a device may flicker with a loop and be in a conflict too" {
  both = routine("Save", when("lamp on"), [turn("lamp off"), turn("plug on")])
  in_flat(() => {
    full = run_in_flat([both], [keep_lit(), flat.rule("Cut", "lamp on", "plug off")])
    expect without_flicker_line(ask_about("Plug"), "Plug")
      == excerpt(full, `Found 1 loop and 1 conflict for "Plug".`, [1, 2])
    expect ask_about("Lamp") == excerpt(full, `Found 1 loop and 1 conflict for "Lamp".`, [1, 2])
  })
}

test "an order that's only for another trigger doesn't make a device flicker" {
  options: List<(Text, Text)> = [(fired("0"), toggle("plug")), (fired("1"), toggle("fan"))]
  hall = routine("Hall", "{when("lamp on")}, {when("motion on")}", [choose(options)])
  in_flat(() => {
    full = run_in_flat([save(), hall], [keep_lit()])
    expect ask_about("Plug").stdout.contains(flicker_line("Plug"))
    expect ask_about("Fan") == fine_beside_one_other("Fan", full)
  })
}

// The flat with Home Assistant's "Desk" and openHAB's "Desk light", which have these addresses.
// Only openHAB has rules for it, which make a loop.
fn flat_with_desk(ours: Str, theirs: Str) -> Flat {
  var home = Flat {
    rules: [flat.rule("Save", "desk on", "desk off"), flat.rule("Keep lit", "desk off", "desk on")],
  }

  home.entities.insert(0, Entity { id: "light.desk", name: "Desk", address: ours })
  home.items.insert(0, Item {
    key: "desk",
    label: "Desk light",
    address: theirs,
    item_type: "Switch",
  })

  home
}

test "the half of a lamp that no rule uses isn't called fine" {
  address = each("", "001788000098")
  in_flat(() => {
    full = run_in(flat_with_desk("", address))
    expect full.stdout.contains("Found 1 loop") and caveats_with(full, [""]).is_empty()
    expect ask_about("Lamp") == fine_beside_one_other("Lamp", full)

    desk = ask_about("Desk")
    expect desk.exit_code == 0 and caveats_with(desk, [`"Desk light"`]).size == 1
    expect desk.stdout.contains(
      `Found no loops or conflicts for "Desk" in what could be checked.` + one_other
    )
  })
}

test "unless its address shows that it's another lamp" {
  in_flat(() => {
    full = run_in(flat_with_desk("001788000097", "001788000098"))
    expect ask_about("Desk") == fine_beside_one_other("Desk", full)
  })
}

test "one change in Home Assistant's history doesn't hide a loop in openHAB's" {
  home = Flat {
    automations: [save()],
    rules: [keep_lit()],
    events: ["lamp on 11:50:00"],
    openhab_events: one_lap,
  }

  in_flat(() => {
    run = run_in(home)
    expect has_one_loop(run, "Observed")
    expect ["12:00:00", "12:00:01", "12:00:02"].all(clock => run.stdout.contains(clock))
  })
}

test "but a lamp's two histories aren't pieced together" {
  home = Flat {
    automations: [save()],
    rules: [keep_lit()],
    events: one_lap[..2],
    openhab_events: ["lamp on 12:00:02", "lamp off 12:00:03"],
  }

  in_flat(() => { expect has_one_loop(run_in(home), "Possible") })
}
