// These tests run the real main against two fake services, on a simulated network and clock. Each
// begins on 2027-03-01 at 09:00 UTC, which is 10:00 in the home.
import server/scenarios {
  Behavior, CommandResult, FakeResponse, PeerRequest, Peers, peer_address, run_command, set_peer,
  set_peer_behavior,
}
import ./fakes

with scenarios

// ## The fake services

// When the hall lamp turns on, turn everything downstairs off.
const save_energy = `
  {"triggers": [{"trigger": "state", "entity_id": "light.hall", "to": "on"}],
   "actions": [{"action": "light.turn_off", "target": {"entity_id": "light.downstairs"}}]}
  `

// When the bulb turns off, turn it on.
const keep_lit = `
  [{"uid": "r1", "name": "Keep lit",
    "triggers": [{"type": "core.ItemStateChangeTrigger",
                  "configuration": {"itemName": "Bulb", "state": "OFF"}}],
    "actions": [{"type": "core.ItemCommandAction",
                 "configuration": {"itemName": "Bulb_Level", "command": "80"}}]}]
  `

shared type Hubs {
  automation: Text = save_energy,
  openhab_rules: Text = keep_lit,
  openhab_root: Text = `{}`,
  things: Text = fakes.things,
}

Hubs is Peers {
  fn respond(edit self, request: PeerRequest) -> FakeResponse {
    // Each token goes only to its own service, and nothing is asked for that could change the home.
    expect request.header("authorization") == "Bearer {request.peer}-token"
    expect request.route[0] == "GET" or request.route == ["POST", "api", "template"]

    body: Text = match request.route[1..] {
      ["api", "config"] => `{"time_zone": "Europe/Berlin"}`
      ["api", "states"] => fakes.entities
      ["api", "template"] => fakes.hardware
      ["api", "config", "scene", "config", "s1"] => fakes.film_scene
      ["api", "config", "automation", "config", "a1"] => @automation
      ["rest"] => @openhab_root
      ["rest", "things"] => @things
      ["rest", "items"] => fakes.items
      ["rest", "rules"] => @openhab_rules
      else => return FakeResponse { status: 404 }
    }

    FakeResponse { body }
  }
}

with Peers = Hubs {}

fn with_hubs(scene: fn()) {
  variables: [Str] = [
    "HOME_ASSISTANT_URL={peer_address("assistant")}",
    "HOME_ASSISTANT_TOKEN=assistant-token",
    "OPENHAB_URL={peer_address("openhab")}",
    "OPENHAB_TOKEN=openhab-token",
  ]
  scenarios.run(main, autostart: false, settings: variables, scene)
}

// ## Tests

test "a loop that's split between the services is found" {
  with_hubs(() => {
    run = run_command("")
    expect run.exit_code == 1 and run.stdout.contains("1. Possible loop across both services")
  })
}

test "without a shared identifier, the two halves aren't joined" {
  Peers.things = "[]"
  with_hubs(() => {
    run = run_command("")
    expect run.exit_code == 0 and run.stdout.contains("They share 0 devices.")
  })
}

test "windows are compared on one clock" {
  Peers.automation = `
    {"triggers": {"trigger": "state", "entity_id": "binary_sensor.motion", "to": "on"},
     "conditions": {"condition": "time", "after": "06:00", "before": "22:00"},
     "actions": {"scene": "scene.film"}}
    `
  Peers.openhab_rules = `
    [{"uid": "r1",
      "triggers": [{"type": "core.ItemStateChangeTrigger",
                    "configuration": {"itemName": "Motion", "state": "ON"}}],
      "conditions": [{"type": "core.TimeOfDayCondition",
                      "configuration": {"startTime": "21:00", "endTime": "05:00"}}],
      "actions": [{"type": "core.ItemCommandAction",
                   "configuration": {"itemName": "Lights", "command": "ON"}}]}]
    `
  with_hubs(() => {
    run = run_command("")
    expect run.exit_code == 1 and run.stdout.contains("1. Possible conflict across both services")
    expect run.stdout.contains(`turns "Hall lamp" off through "Film"`)

    // 21:00 in UTC is 22:00 in the home.
    Peers.openhab_root = `{"timezone": "UTC"}`
    expect run_command("").exit_code == 0
  })
}

test "if any part of either service can't be read, there's no report" {
  (peer, path, name) = each(
    ("assistant", "/api/states", "Home Assistant"),
    ("assistant", "/api/template", "Home Assistant"),
    ("assistant", "/api/config/automation", "Home Assistant"),
    ("openhab", "/rest/things", "openHAB"),
    ("openhab", "/rest/rules", "openHAB"),
  )
  behavior = each(Behavior { path, response: :status(401) }, Behavior { path, body: "<html>" })
  with_hubs(() => {
    set_peer_behavior(peer, behavior)
    run = run_command("")
    expect run.exit_code == 3 and run.stdout == "" and run.stderr.contains("can't read {name}")
    expect not run.stderr.contains("-token")
  })
}

test "whatever fails, the loop is reported or nothing is" {
  with_hubs(() => {
    set_peer(each("assistant", "openhab"), :flaky(20))
    run = simulate(only: [], () => run_command(""))
    expect (run.exit_code, run.stdout.contains("Found 1 loop")) is (1, true) | (3, false)
  })
}

test "a missing setting or a bad option exits with 2" {
  scenarios.run(main, autostart: false, () => {
    run = run_command("")
    expect run.exit_code == 2 and run.stderr.contains("HOME_ASSISTANT_URL")
    expect run_command("--hours 0").exit_code == 2
  })
}
