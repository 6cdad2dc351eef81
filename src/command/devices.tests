// Linking the two services' devices, and which of them a rule reaches.
import server/scenarios { Peers, run_command }
import ../main { with_hubs }
import ./flat { Automation, Flat }
import ./hubs { Hubs, in_flat, run_in, run_in_flat, save_energy }
import ./outcomes { has_one_conflict, has_one_loop, is_all_clear }
import ./stock { air, keep_lit, lit_by_night, save }

with scenarios
with Peers = Hubs {}

// ## Linking

test "without a shared identifier, the two halves aren't joined" {
  Peers.things = "[]"
  with_hubs(() => {
    run = run_command("")
    expect run.exit_code == 0 and run.stdout.contains("They share 0 devices.")
  })
}

test "a home isn't called fine if its lamp couldn't be matched" {
  Peers.entities = `
    [{"entity_id": "light.hall", "state": "off", "attributes": {"friendly_name": "Hall lamp"}},
     {"entity_id": "automation.first", "state": "on", "attributes": {"id": "a1"}}]
    `
  Peers.automations["a1"] = save_energy(`"entity_id": "light.hall"`)
  Peers.items = `[{"name": "lamp", "label": "Lamp in hall", "type": "Switch"}]`
  Peers.openhab_rules = "[{keep_lit()}]"
  Peers.hardware = `[{"entity_id": "light.hall"}]`
  Peers.things = "[]"
  with_hubs(() => {
    run = run_command("")
    expect run.exit_code == 0 and run.stdout.contains("They share 0 devices.")
    expect run.stdout.lines()[1..].join("\n") == """
      Found no loops or conflicts in what could be checked.

      What couldn't be checked:
        In Home Assistant, "Hall lamp" has no identifier, so it couldn't be matched.
        In openHAB, "Lamp in hall" has no identifier, so it couldn't be matched.
      """

    Peers.hardware = `[{"entity_id": "light.hall", "connections": [["mac", "001788000001"]]}]`
    Peers.things = Flat {}.things_json()
    linked = run_command("")
    expect has_one_loop(linked, "Possible") and not linked.stdout.contains("couldn't be checked")
  })
}

test "a home isn't called fine unless its identifiers show that two devices are different" {
  (ours, theirs, item, caveat) = each(
    (
      `"connections": [["mac", "001788000001"]]`,
      `"macAddress": "001788000001"`,
      "Contact",
      "since only one of them can be switched.",
    ),
    (
      `"connections": [["mac", "001788000001"]]`,
      `"vendor": "Acme", "serialNumber": "A17"`,
      "Switch",
      `"Hall lamp" in Home Assistant couldn't be compared with "Lamp" in openHAB`,
    ),
    (
      `"manufacturer": "Acme Ltd", "serial_number": "a-17"`,
      `"vendor": "Acme", "serialNumber": "A17"`,
      "Switch",
      "since their identifiers are only alike.",
    ),
  )
  Peers.automations["a1"] = save_energy(`"entity_id": "light.hall"`)
  Peers.hardware = flat.fill(`[{"entity_id": "light.hall", $0}]`, [ours])
  Peers.things = flat.fill(
    `[{"properties": {$0}, "channels": [{"uid": "c1", "linkedItems": ["lamp"]}]}]`,
    [theirs],
  )
  Peers.items = flat.fill(`[{"name": "lamp", "label": "Lamp", "type": "$0"}]`, [item])
  Peers.openhab_rules = "[{keep_lit()}]"
  with_hubs(() => {
    run = run_command("")
    expect not is_all_clear(run) and run.stdout.contains(caveat)
  })
}

test "a connection that isn't text is ignored" {
  var odd = lit_by_night()
  for edit entity in odd.entities { entity.other_connections = [`["zwave", 7]`] }
  in_flat(() => {
    usual = run_in(lit_by_night())
    expect run_in(odd) == usual and usual.stdout.contains("They share 6 devices.")
  })
}

test "no odd value in a zone or beside an identifier costs the report, or the link" {
  odd = each("7", "123456789012", "1.5", "true", "null", "[]", "[7]", `{"a": 1}`, `""`, `"GMT+é"`)
  var home = Flat { automations: [save()], rules: [keep_lit()] }
  for edit entity in home.entities {
    entity.other_connections =
      ["$0", `["mac", $0]`, `[$0, "x"]`, `["mac", "x", $0]`].map(each => flat.fill(each, [odd]))
  }

  for edit item in home.items {
    item.other_properties = [`"vendor": $0`, `"nodeId": $0`].map(each => flat.fill(each, [odd]))
  }

  in_flat(() => {
    Peers.openhab_root = flat.fill(`{"timezone": $0}`, [odd])
    expect has_one_loop(run_in(home), "Possible")
  })
}

// ## Groups, areas, scenes and channels

test "an order to an area reaches the members of a group that's in it" {
  Peers.automations["a1"] = save_energy(`"area_id": "hall"`)
  Peers.hardware = `
    [{"entity_id": "light.hall", "connections": [["zigbee", "00178801020304ab"]]},
     {"entity_id": "light.porch", "area_id": "hall"},
     {"entity_id": "light.downstairs", "area_id": "hall"}]
    `
  with_hubs(() => { expect has_one_loop(run_command(""), "Possible") })
}

test "an order to a group doesn't reach members that can't obey it" {
  in_flat(() => {
    (call, rule) = each(
      ("homeassistant.turn_off", flat.rule("Welcome", "motion off", "lamp on")),
      ("light.turn_off", flat.rule("Charge", "away on", "plug on")),
    )
    config = `
      {"triggers": {"trigger": "state", "entity_id": "switch.away", "to": "on"},
       "actions": {"action": "$0", "entity_id": "group.all"}}
      `
    leaving = Automation { name: "Leaving", config: flat.fill(config, [call]) }
    expect is_all_clear(run_in_flat([leaving], [rule]))
  })
}

test "an openHAB rule that another runs is a scene, and is neither counted nor suggested" {
  rules: List<Text> = [
    flat.definition("Still", [flat.trigger("motion on")], [flat.run_rule("Quiet")]),
    flat.definition("Quiet", [], [flat.command("fan off")]),
  ]
  in_flat(() => {
    run = run_in_flat([air()], rules)
    expect has_one_conflict(run, "Possible")
    expect run.stdout.contains("openHAB has 6 on/off devices and 1 enabled rule.")
    expect run.stdout.contains(`the openHAB rule "Still" turns "Fan" off through "Quiet".`)
    expect run.stdout.contains(`Suggestion: disable the openHAB rule "Still"`)
  })
}

test "a home isn't called fine if its lamp's switch is linked to a button too" {
  Peers.automations["a1"] = `{"triggers": [], "actions": []}`
  Peers.things = `
    [{"channels": [{"uid": "bulb", "linkedItems": ["lamp", "plug"]}]},
     {"channels": [{"uid": "button", "linkedItems": ["lamp"]}]}]
    `
  Peers.items = Flat {}.items_json()
  Peers.openhab_rules =
    "[{flat.rule("Saver", "lamp on", "lamp off")}, {flat.rule("Keep lit", "plug off", "plug on")}]"
  with_hubs(() => {
    run = run_command("")
    expect not is_all_clear(run) and run.stdout.contains("lamp, which shares one of its channels")
  })
}

// The plug stays off, but each order to it is an update, so the lamp blinks forever.
test "a home isn't called fine if a rule is set off by updates that change nothing" {
  update =
    `{"type": "core.ItemStateUpdateTrigger", "configuration": {"itemName": "plug", "state": "OFF"}}`
  blink = flat.definition("Blink", [update], [flat.command("lamp on"), flat.command("lamp off")])
  in_flat(() => {
    run = run_in_flat([], [blink, flat.rule("Plug follows", "lamp off", "plug off")])
    expect not is_all_clear(run) and run.stdout.contains("updates that don't change plug")
  })
}
