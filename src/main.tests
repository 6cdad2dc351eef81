// These tests run the real main against two fake services, on a simulated network and clock. Each
// begins on 2027-03-01 at 09:00 UTC, which is 10:00 in the home.
import server/scenarios {
  Behavior, CommandResult, Peers, peer_address, run_command, set_peer, set_peer_behavior,
}
import ./command/flat {
  Automation, Entity, Flat, Item, call, choose, fired, given, routine, template, toggle, turn, when,
}
import ./command/hubs {
  Hubs, ask_about, flickering_bulb, flickering_lamp, in_flat, run_in, run_in_flat, save_energy,
  serve,
}
import ./command/outcomes {
  across_both, caveats_with, has_just_a_line, has_one_conflict, has_one_loop, headings,
  is_all_clear, one_other,
}
import ./command/stock { air, is_away, keep_lit, lit_by_night, one_lap, save, wait_for_ever }

with scenarios
with Peers = Hubs {}

pub fn with_hubs(scene: fn()) {
  variables: [Str] = [
    "HOME_ASSISTANT_URL={peer_address("assistant")}",
    "HOME_ASSISTANT_TOKEN=assistant-token",
    "OPENHAB_URL={peer_address("openhab")}",
    "OPENHAB_TOKEN=openhab-token",
  ]
  scenarios.run(main, autostart: false, settings: variables, scene)
}

test "a loop that either history shows is observed" {
  if each(true, false) {
    Peers.histories["light.hall"] = flickering_lamp
  } else {
    Peers.item_histories["Bulb"] = flickering_bulb
  }

  with_hubs(() => {
    run = run_command("")
    expect run.exit_code == 1 and run.stdout.contains("1. Observed loop across both services")
    expect run.stdout.contains(
      "starting on 2027-02-28 (CET):\n    21:15:01 \"Hall lamp\" turns on\n"
    )
  })
}

test "--hours says how far back both histories go" {
  with_hubs(() => {
    expect run_command("--hours 48").exit_code == 1
    expect Peers.asked_from.keys() == ["2027-02-27T09:00"]
    expect run_command("--hours 9223372036854775807").exit_code == 2
  })
}

test "a history that can't be read is mentioned, and the loop is still reported" {
  Peers.histories["light.hall"] = flickering_lamp
  with_hubs(() => {
    set_peer_behavior("assistant", Behavior { path: "/api/history", response: :status(500) })
    run = run_command("")
    expect run.exit_code == 1 and run.stdout.contains("1. Possible loop")
    expect run.stdout.contains("Home Assistant's history couldn't be read: ")
  })
}

test "without a shared identifier, the two halves aren't joined" {
  Peers.things = "[]"
  with_hubs(() => {
    run = run_command("")
    expect run.exit_code == 0 and run.stdout.contains("They share 0 devices.")
  })
}

test "if any part of either service can't be read, there's no report" {
  (peer, path, name) = each(
    ("assistant", "/api/states", "Home Assistant"),
    ("assistant", "/api/template", "Home Assistant"),
    ("assistant", "/api/config/automation", "Home Assistant"),
    ("openhab", "/rest/things", "openHAB"),
    ("openhab", "/rest/rules", "openHAB"),
  )
  behavior = each(Behavior { path, response: :status(401) }, Behavior { path, body: "<html>" })
  with_hubs(() => {
    set_peer_behavior(peer, behavior)
    run = run_command("")
    expect run.exit_code == 3 and run.stdout == "" and run.stderr.contains("can't read {name}")
    expect not run.stderr.contains("-token")
  })
}

test "whatever fails, the loop is reported or nothing is" {
  with_hubs(() => {
    set_peer(each("assistant", "openhab"), :flaky(20))
    run = simulate(only: [], () => run_command(""))
    expect (run.exit_code, run.stdout.contains("Found 1 loop")) is (1, true) | (3, false)
  })
}

test "a missing setting or a bad option exits with 2" {
  scenarios.run(main, autostart: false, () => {
    run = run_command("")
    expect run.exit_code == 2 and run.stderr.contains("HOME_ASSISTANT_URL")
    expect run_command("--hours 0").exit_code == 2
  })
}

test "a loop isn't observed if the history shows that one of its rules didn't run" {
  timer = routine("Save", when("lamp on", held_for: `"0:10"`), [turn("lamp off")])
  lap: [Str] = ["lamp on 12:00:00", "lamp off 12:10:00", "lamp on 12:10:01"]
  cut_short = lap + ["lamp off 12:02:00", "lamp on 12:07:00"]
  in_flat(() => {
    expect has_one_loop(run_in_flat([timer], [keep_lit()], lap), "Observed")
    expect has_one_loop(run_in_flat([timer], [keep_lit()], cut_short), "Possible")

    (away, status) = each(("away on 11:00:00", "Observed"), ("away off 11:00:00", "Possible"))
    expect has_one_loop(run_in_flat([save(is_away)], [keep_lit()], one_lap + [away]), status)
  })
}

// The plug stays off, but each order to it is an update, so the lamp blinks forever.
test "a home isn't called fine if a rule is set off by updates that change nothing" {
  update =
    `{"type": "core.ItemStateUpdateTrigger", "configuration": {"itemName": "plug", "state": "OFF"}}`
  blink = flat.definition("Blink", [update], [flat.command("lamp on"), flat.command("lamp off")])
  in_flat(() => {
    run = run_in_flat([], [blink, flat.rule("Plug follows", "lamp off", "plug off")])
    expect not is_all_clear(run) and run.stdout.contains("updates that don't change plug")
  })
}

test "an order to an area reaches the members of a group that's in it" {
  Peers.automations["a1"] = save_energy(`"area_id": "hall"`)
  Peers.hardware = `
    [{"entity_id": "light.hall", "connections": [["zigbee", "00178801020304ab"]]},
     {"entity_id": "light.porch", "area_id": "hall"},
     {"entity_id": "light.downstairs", "area_id": "hall"}]
    `
  with_hubs(() => { expect has_one_loop(run_command(""), "Possible") })
}

test "a home isn't called fine if its lamp's switch is linked to a button too" {
  Peers.automations["a1"] = `{"triggers": [], "actions": []}`
  Peers.things = `
    [{"channels": [{"uid": "bulb", "linkedItems": ["lamp", "plug"]}]},
     {"channels": [{"uid": "button", "linkedItems": ["lamp"]}]}]
    `
  Peers.items = Flat {}.items_json()
  Peers.openhab_rules =
    "[{flat.rule("Saver", "lamp on", "lamp off")}, {flat.rule("Keep lit", "plug off", "plug on")}]"
  with_hubs(() => {
    run = run_command("")
    expect not is_all_clear(run) and run.stdout.contains("lamp, which shares one of its channels")
  })
}

test "an order to a group doesn't reach members that can't obey it" {
  in_flat(() => {
    (call, rule) = each(
      ("homeassistant.turn_off", flat.rule("Welcome", "motion off", "lamp on")),
      ("light.turn_off", flat.rule("Charge", "away on", "plug on")),
    )
    config = `
      {"triggers": {"trigger": "state", "entity_id": "switch.away", "to": "on"},
       "actions": {"action": "$0", "entity_id": "group.all"}}
      `
    leaving = Automation { name: "Leaving", config: flat.fill(config, [call]) }
    expect is_all_clear(run_in_flat([leaving], [rule]))
  })
}

test "a home isn't called fine if its lamp couldn't be matched" {
  Peers.entities = `
    [{"entity_id": "light.hall", "state": "off", "attributes": {"friendly_name": "Hall lamp"}},
     {"entity_id": "automation.first", "state": "on", "attributes": {"id": "a1"}}]
    `
  Peers.automations["a1"] = save_energy(`"entity_id": "light.hall"`)
  Peers.items = `[{"name": "lamp", "label": "Lamp in hall", "type": "Switch"}]`
  Peers.openhab_rules = "[{keep_lit()}]"
  Peers.hardware = `[{"entity_id": "light.hall"}]`
  Peers.things = "[]"
  with_hubs(() => {
    run = run_command("")
    expect run.exit_code == 0 and run.stdout.contains("They share 0 devices.")
    expect run.stdout.lines()[1..].join("\n") == """
      Found no loops or conflicts in what could be checked.

      What couldn't be checked:
        In Home Assistant, "Hall lamp" has no identifier, so it couldn't be matched.
        In openHAB, "Lamp in hall" has no identifier, so it couldn't be matched.
      """

    Peers.hardware = `[{"entity_id": "light.hall", "connections": [["mac", "001788000001"]]}]`
    Peers.things = Flat {}.things_json()
    linked = run_command("")
    expect has_one_loop(linked, "Possible") and not linked.stdout.contains("couldn't be checked")
  })
}

test "a home isn't called fine unless its identifiers show that two devices are different" {
  (ours, theirs, item, caveat) = each(
    (
      `"connections": [["mac", "001788000001"]]`,
      `"macAddress": "001788000001"`,
      "Contact",
      "since only one of them can be switched.",
    ),
    (
      `"connections": [["mac", "001788000001"]]`,
      `"vendor": "Acme", "serialNumber": "A17"`,
      "Switch",
      `"Hall lamp" in Home Assistant couldn't be compared with "Lamp" in openHAB`,
    ),
    (
      `"manufacturer": "Acme Ltd", "serial_number": "a-17"`,
      `"vendor": "Acme", "serialNumber": "A17"`,
      "Switch",
      "since their identifiers are only alike.",
    ),
  )
  Peers.automations["a1"] = save_energy(`"entity_id": "light.hall"`)
  Peers.hardware = flat.fill(`[{"entity_id": "light.hall", $0}]`, [ours])
  Peers.things = flat.fill(
    `[{"properties": {$0}, "channels": [{"uid": "c1", "linkedItems": ["lamp"]}]}]`,
    [theirs],
  )
  Peers.items = flat.fill(`[{"name": "lamp", "label": "Lamp", "type": "$0"}]`, [item])
  Peers.openhab_rules = "[{keep_lit()}]"
  with_hubs(() => {
    run = run_command("")
    expect not is_all_clear(run) and run.stdout.contains(caveat)
  })
}

// One loop flickers the lamp, and another the plug.
fn two_loops(events: [Str] = []) -> Flat {
  Flat {
    automations: [save(), flat.automation("Save more", "plug on", "plug off")],
    rules: [keep_lit(), flat.rule("Keep on", "plug off", "plug on")],
    events,
  }
}

test "one history that fails doesn't lose the others" {
  serve(two_loops())
  Peers.item_histories["lamp"] = flickering_bulb
  Peers.lost_histories.add("plug")
  in_flat(() => {
    run = run_command("")
    expect run.exit_code == 1
    expect headings(run)["Lamp"] == "Observed loop {across_both}"
    expect headings(run)["Plug"] == "Possible loop {across_both}"
    expect caveats_with(run, ["openHAB", `"Plug"`]) is [line] and not line.contains("Lamp")
  })
}

test "whichever histories fail, the rest are used, and just the failed ones are named" {
  events = one_lap + ["plug on 12:00:00", "plug off 12:00:01", "plug on 12:00:02"]
  devices: [(Str, Str, Str)] = [("Lamp", "lamp", "light.lamp"), ("Plug", "plug", "switch.plug")]
  serve(two_loops(events))
  for (_, item, entity_id) in devices {
    Peers.item_histories[item] = flickering_bulb
    if each(false, true) { Peers.lost_histories.add(item) }
    if each(false, true) { Peers.lost_histories.add(entity_id) }
  }

  in_flat(() => {
    run = run_command("")
    for (name, item, entity_id) in devices {
      (ours, theirs) = (Peers.lost_histories.has(entity_id), Peers.lost_histories.has(item))
      status = if ours and theirs { "Possible" } else { "Observed" }
      expect headings(run)[name] == "{status} loop {across_both}"
      expect caveats_with(run, ["Home Assistant", "\"{name}\""]).is_empty() == not ours
      expect caveats_with(run, ["openHAB", "\"{name}\""]).is_empty() == not theirs
    }
  })
}

test "a connection that isn't text is ignored" {
  var odd = lit_by_night()
  for edit entity in odd.entities { entity.other_connections = [`["zwave", 7]`] }
  in_flat(() => {
    usual = run_in(lit_by_night())
    expect run_in(odd) == usual and usual.stdout.contains("They share 6 devices.")
  })
}

test "no odd value in a zone or beside an identifier costs the report, or the link" {
  odd = each("7", "123456789012", "1.5", "true", "null", "[]", "[7]", `{"a": 1}`, `""`, `"GMT+é"`)
  var home = Flat { automations: [save()], rules: [keep_lit()] }
  for edit entity in home.entities {
    entity.other_connections =
      ["$0", `["mac", $0]`, `[$0, "x"]`, `["mac", "x", $0]`].map(each => flat.fill(each, [odd]))
  }

  for edit item in home.items {
    item.other_properties = [`"vendor": $0`, `"nodeId": $0`].map(each => flat.fill(each, [odd]))
  }

  in_flat(() => {
    Peers.openhab_root = flat.fill(`{"timezone": $0}`, [odd])
    expect has_one_loop(run_in(home), "Possible")
  })
}

fn still(orders: Str = "fan off") -> Text {
  flat.rule("Still", "motion on", orders, flat.item_is("guest on"))
}

// The full report's first line, then `summary`, and then its problems that have these numbers.
fn excerpt(full: CommandResult, summary: Str, numbers: [Int]) -> CommandResult {
  paragraphs = full.stdout.trim().split_text("\n\n").list()
  var stdout = "{full.stdout.lines()[0]}\n{summary}\n"
  for at, number in numbers {
    stdout += "\n{at + 1}{paragraphs[number].trim_prefix("{number}")}\n"
  }

  CommandResult { exit_code: if numbers.is_empty() { 0 } else { 1 }, stdout }
}

test "each of a lamp's names and ids gives its loop alone" {
  var home = Flat { automations: [save(), air()], rules: [keep_lit(), still()], events: one_lap }
  home.items[0].label = "Lamp OH"
  in_flat(() => {
    full = run_in(home)
    expect full.stdout.contains("\n1. Observed loop")
    expected = excerpt(full, `Found 1 loop and 0 conflicts for "Lamp".` + one_other, [1])
    for name in ["Lamp", "Lamp OH", "light.lamp", "lamp"] { expect ask_about(name) == expected }
  })
}

test "a conflict involves its cause and the device that it switches, but not its condition" {
  in_flat(() => {
    full = run_in_flat([save(), air()], [keep_lit(), still()], one_lap)
    expect full.stdout.contains("\n2. Possible conflict")
    for name in ["Fan", "Motion"] {
      summary = "Found 0 loops and 1 conflict for \"{name}\".{one_other}"
      expect ask_about(name) == excerpt(full, summary, [2])
    }

    summary = `Found no loops or conflicts for "Guest".` + "\n2 other problems don't involve it."
    expect ask_about("Guest") == excerpt(full, summary, [])
  })
}

test "a problem involves the devices that the same rules do it with" {
  both = routine("Air", when("motion on"), [turn("fan on"), turn("plug on")])
  in_flat(() => {
    full = run_in_flat([both], [still("plug off then fan off")])
    expect has_one_conflict(full, "Possible") and full.stdout.contains("The same rules do this")
    for name in ["Fan", "Plug"] {
      expect ask_about(name) == excerpt(full, "Found 0 loops and 1 conflict for \"{name}\".", [1])
    }
  })
}

test "a suggestion still weighs the problems that are left out" {
  both = routine("Save", when("motion on"), [turn("fan on"), turn("plug on")])
  theirs: List<Text> = [still(), flat.rule("Cut", "motion on", "plug off then away on")]
  in_flat(() => {
    full = run_in_flat([both], theirs)
    plug = ask_about("Plug")
    expect plug == excerpt(full, `Found 0 loops and 1 conflict for "Plug".` + one_other, [2])
    expect plug.stdout.contains(`"Save" ("automation.save"). It's also part of 1 other problem.`)
    expect ask_about("Motion")
      == excerpt(full, `Found 0 loops and 2 conflicts for "Motion".`, [1, 2])
  })
}

fn is_refused(run: CommandResult, words: [Str]) -> Bool {
  run.exit_code == 2 and run.stdout == "" and words.all(word => run.stderr.contains(word))
}

test "there's no report for a name that fits no device, or several" {
  var home = Flat { automations: [save()], rules: [keep_lit()] }
  in_flat(() => {
    serve(home)
    for name in ["Attic", "LAMP", "group.all", "Küche \"2\"", ""] {
      expect is_refused(ask_about(name), [name])
    }

    home.entities.insert(0, Entity { id: "light.spare", name: "Lamp", address: "001788000099" })
    full = run_in(home)
    expect is_refused(ask_about("Lamp"), ["Lamp", "light.lamp", "light.spare"])
    expect ask_about("light.lamp") == excerpt(full, `Found 1 loop and 0 conflicts for "Lamp".`, [1])
  })
}

test "each item on a lamp's channel picks it" {
  with_hubs(() => {
    expect ask_about("Bulb_Level") == ask_about("Hall lamp")
    expect ask_about("Bulb_Level").stdout.contains(`Found 1 loop and 0 conflicts for "Hall lamp".`)
  })
}

fn hall() -> Automation { flat.automation("Hall", "motion on", "lamp on") }

const lamp_is_fine = `Found no loops or conflicts for "Lamp".`

// The report on a device that has no problem, and keeps all of the full report's lines.
fn unsure_of(name: Str, full: CommandResult) -> CommandResult {
  stdout = full.stdout.replace("conflicts in what", "conflicts for \"{name}\" in what")
  expect stdout != full.stdout
  CommandResult { exit_code: 0, stdout }
}

test "an unread condition is only mentioned for the devices that its rule uses" {
  ann_is_home = template(`{{ is_state('person.ann', 'home') }}`)
  in_flat(() => {
    full = run_in_flat([hall(), flat.automation("Porch", "guest on", "fan on", ann_is_home)], [])
    expect has_just_a_line(full, [`"Porch"`])
    expect ask_about("Lamp") == excerpt(full, lamp_is_fine, [])
    expect ask_about("Fan") == unsure_of("Fan", full)
  })
}

test "an unread trigger or action that's plainly for something else is left out" {
  porch = each(
    routine("Porch", `{"trigger": "sun", "event": "sunset"}`, [turn("fan on")]),
    routine("Porch", when("motion on"), [turn("fan on"), `{"action": "cover.open_cover"}`]),
    routine("Porch", when("guest on"), [`{"action": "fan.oscillate", "entity_id": "fan.fan"}`]),
  )
  in_flat(() => {
    full = run_in_flat([hall(), porch], [])
    expect ask_about("Lamp") == excerpt(full, lamp_is_fine, [])
    expect ask_about("Fan") == unsure_of("Fan", full)
  })
}

test "a device isn't called fine if a rule that couldn't be read may be using it" {
  dimming = `{"trigger": "state", "entity_id": "light.lamp", "attribute": "brightness"}`
  porch = each(
    Automation { name: "Porch", config: `{"use_blueprint": {"path": "motion.yaml"}}` },
    routine("Porch", when("guest on"), [call("gone")]),
    routine("Porch", when("guest on"), [wait_for_ever, turn("lamp off")]),
    routine("Porch", when("guest on"), [`{"action": "light.turn_off", "entity_id": "{{ x }}"}`]),
    routine("Porch", dimming, [turn("fan on")]),
  )
  in_flat(() => {
    full = run_in_flat([hall(), porch], [])
    expect ask_about("Lamp") == unsure_of("Lamp", full)
  })
}

fn flicker_line(name: Str) -> Text {
  "  \"{name}\" isn't part of this loop, but may flicker with it.\n"
}

// The report without that sentence, which it has to have once, and in its first problem.
fn without_flicker_line(run: CommandResult, name: Str) -> CommandResult {
  line = flicker_line(name)
  expect run.stdout.count(line) == 1 and run.stdout.cut_text("Suggestion").0.contains(line)
  CommandResult { ..copy run, stdout: run.stdout.replace(line, "") }
}

fn fine_beside_one_other(name: Str, full: CommandResult) -> CommandResult {
  excerpt(full, "Found no loops or conflicts for \"{name}\".{one_other}", [])
}

test "a loop involves a plug that its rules turn off and on" {
  both = routine("Save", when("lamp on"), [turn("lamp off"), turn("plug off")])
  in_flat(() => {
    full = run_in_flat([both], [flat.rule("Keep lit", "lamp off", "lamp on then plug on")], one_lap)
    expect has_one_loop(full, "Observed") and not full.stdout.contains("may flicker")
    expect without_flicker_line(ask_about("Plug"), "Plug")
      == excerpt(full, `Found 1 loop and 0 conflicts for "Plug".`, [1])
    expect ask_about("Lamp") == excerpt(full, `Found 1 loop and 0 conflicts for "Lamp".`, [1])

    only_off = run_in_flat([both], [keep_lit()], one_lap)
    expect ask_about("Plug") == fine_beside_one_other("Plug", only_off)
  })
}

test "a flicker is passed on from device to device, but not to a condition" {
  follow = routine("Follow", when("lamp any"), [toggle("plug")])
  next = routine("Next", when("plug any"), [toggle("fan")], given("guest on"))
  in_flat(() => {
    full = run_in_flat([save(), follow, next], [keep_lit()])
    expect has_one_loop(full, "Possible")
    for name in ["Plug", "Fan"] {
      expect without_flicker_line(ask_about(name), name)
        == excerpt(full, "Found 1 loop and 0 conflicts for \"{name}\".", [1])
    }

    expect ask_about("Guest") == fine_beside_one_other("Guest", full)
  })
}

test "a device may flicker with a loop and be in a conflict too" {
  both = routine("Save", when("lamp on"), [turn("lamp off"), turn("plug on")])
  in_flat(() => {
    full = run_in_flat([both], [keep_lit(), flat.rule("Cut", "lamp on", "plug off")])
    expect without_flicker_line(ask_about("Plug"), "Plug")
      == excerpt(full, `Found 1 loop and 1 conflict for "Plug".`, [1, 2])
    expect ask_about("Lamp") == excerpt(full, `Found 1 loop and 1 conflict for "Lamp".`, [1, 2])
  })
}

test "an order that's only for another trigger doesn't make a device flicker" {
  options: List<(Text, Text)> = [(fired("0"), toggle("plug")), (fired("1"), toggle("fan"))]
  hall = routine("Hall", "{when("lamp on")}, {when("motion on")}", [choose(options)])
  in_flat(() => {
    full = run_in_flat([save(), hall], [keep_lit()])
    expect ask_about("Plug").stdout.contains(flicker_line("Plug"))
    expect ask_about("Fan") == fine_beside_one_other("Fan", full)
  })
}

// The flat with Home Assistant's "Desk" and openHAB's "Desk light", which have these addresses.
// Only openHAB has rules for it, which make a loop.
fn flat_with_desk(ours: Str, theirs: Str) -> Flat {
  var home = Flat {
    rules: [flat.rule("Save", "desk on", "desk off"), flat.rule("Keep lit", "desk off", "desk on")],
  }

  home.entities.insert(0, Entity { id: "light.desk", name: "Desk", address: ours })
  home.items.insert(0, Item {
    key: "desk",
    label: "Desk light",
    address: theirs,
    item_type: "Switch",
  })

  home
}

test "the half of a lamp that no rule uses isn't called fine" {
  address = each("", "001788000098")
  in_flat(() => {
    full = run_in(flat_with_desk("", address))
    expect full.stdout.contains("Found 1 loop") and caveats_with(full, [""]).is_empty()
    expect ask_about("Lamp") == fine_beside_one_other("Lamp", full)

    desk = ask_about("Desk")
    expect desk.exit_code == 0 and caveats_with(desk, [`"Desk light"`]).size == 1
    expect desk.stdout.contains(
      `Found no loops or conflicts for "Desk" in what could be checked.` + one_other
    )
  })
}

test "unless its address shows that it's another lamp" {
  in_flat(() => {
    full = run_in(flat_with_desk("001788000097", "001788000098"))
    expect ask_about("Desk") == fine_beside_one_other("Desk", full)
  })
}

test "one change in Home Assistant's history doesn't hide a loop in openHAB's" {
  home = Flat {
    automations: [save()],
    rules: [keep_lit()],
    events: ["lamp on 11:50:00"],
    openhab_events: one_lap,
  }

  in_flat(() => {
    run = run_in(home)
    expect has_one_loop(run, "Observed")
    expect ["12:00:00", "12:00:01", "12:00:02"].all(clock => run.stdout.contains(clock))
  })
}

test "but a lamp's two histories aren't pieced together" {
  home = Flat {
    automations: [save()],
    rules: [keep_lit()],
    events: one_lap[..2],
    openhab_events: ["lamp on 12:00:02", "lamp off 12:00:03"],
  }

  in_flat(() => { expect has_one_loop(run_in(home), "Possible") })
}
