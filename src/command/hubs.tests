// A fake of both services. It begins with the house in fakes.tests, where Home Assistant's "Save
// energy" and openHAB's "Keep lit" make the hall lamp flicker, and can serve a flat instead.
import json
import server/scenarios { CommandResult, FakeResponse, PeerRequest, Peers, run_command }
import ../fakes
import ../main { with_hubs }
import ./flat { Automation, Flat }

with scenarios
with Peers = Hubs {}

pub shared type Hubs {
  pub time_zone: Text = "Europe/Berlin",
  pub entities: Text = fakes.entities,
  pub hardware: Text = fakes.hardware,
  pub automations: Map<Text, Text> = Map.of_pairs([("a1", save_energy())]),
  pub scripts: Map<Text, Text> = Map(),  // any other is missing
  pub scene: Text = fakes.film_scene,
  pub openhab_rules: Text = keep_bulb_lit,
  pub openhab_root: Text = `{}`,
  pub things: Text = fakes.things,
  pub items: Text = fakes.items,
  pub histories: Map<Text, Text> = Map(),
  pub item_histories: Map<Text, Text> = Map(),
  pub lost_histories: Set<Text> = Set(),  // the entities and items for which the answer is 404
  pub asked_from: Set<Text> = Set(),
  pub request_count: Int = 0,
}

pub Hubs is Peers {
  fn respond(edit self, request: PeerRequest) -> FakeResponse {
    @request_count += 1

    // Each token goes only to its own service, and nothing is asked for that could change the home.
    expect request.header("authorization") == "Bearer {request.peer}-token"
    expect request.route[0] == "GET" or request.route == ["POST", "api", "template"]

    body: Text = match request.route[1..] {
      ["api", "config"] => "\{\"time_zone\": \"{@time_zone}\"\}"
      ["api", "states"] => @entities
      ["api", "template"] => rows_asked_for(@hardware, request.body)
      ["api", "config", "scene", "config", "s1"] => @scene
      ["api", "config", "automation", "config", id] => @automations[id]
      ["api", "config", "script", "config", id] => @scripts.get(id)
        else return FakeResponse { status: 404 }
      ["rest"] => @openhab_root
      ["rest", "things"] => @things
      ["rest", "items"] => @items
      ["rest", "rules"] => @openhab_rules
      ["api", "history", "period", from] => {
        @asked_from.add(from[..16])
        entity_id = request.query["filter_entity_id"]
        if @lost_histories.has(entity_id) { return FakeResponse { status: 404 } }
        @histories.get(entity_id) else "[]"
      }
      ["rest", "persistence", "items", item] => {
        @asked_from.add(request.query["starttime"][..16])
        if @lost_histories.has(item) { return FakeResponse { status: 404 } }
        @item_histories.get(item) else `{"data": []}`
      }
      else => return FakeResponse { status: 404 }
    }

    FakeResponse { body }
  }
}

// The template only renders the entities that it's given.
fn rows_asked_for(hardware: Str, request: Str) -> Text {
  rows = json.try_decode<List<json.Tree>>(hardware) else panic("expected a list")
  json.encode(rows.filter(row => request.contains(row.at("entity_id").json())))
}

// ## The house

// When the hall lamp turns on, turn the target off, which is usually everything downstairs.
pub fn save_energy(target: Str = `"entity_id": "light.downstairs"`) -> Text {
  template = `
    {"triggers": [{"trigger": "state", "entity_id": "light.hall", "to": "on"}],
     "actions": [{"action": "light.turn_off", "target": {$0}}]}
    `
  flat.fill(template, [target])
}

// When the bulb turns off, turn it on.
const keep_bulb_lit = `
  [{"uid": "r1", "name": "Keep lit",
    "triggers": [{"type": "core.ItemStateChangeTrigger",
                  "configuration": {"itemName": "Bulb", "state": "OFF"}}],
    "actions": [{"type": "core.ItemCommandAction",
                 "configuration": {"itemName": "Bulb_Level", "command": "80"}}]}]
  `

pub const flickering_lamp = `
  [[{"entity_id": "light.hall", "state": "off", "last_changed": "2027-02-28T09:00:00+00:00"},
    {"state": "on", "last_changed": "2027-02-28T20:15:01.204817+00:00"},
    {"state": "off", "last_changed": "2027-02-28T20:15:01.911302+00:00"},
    {"state": "on", "last_changed": "2027-02-28T20:15:03.040551+00:00"}]]
  `

// openHAB repeats a switch's old state at the moment that it changes.
pub const flickering_bulb = `
  {"data": [{"time": 1803805200000, "state": "OFF"},
            {"time": 1803845701000, "state": "OFF"}, {"time": 1803845701000, "state": "ON"},
            {"time": 1803845702000, "state": "ON"}, {"time": 1803845702000, "state": "OFF"},
            {"time": 1803845703000, "state": "OFF"}, {"time": 1803845703000, "state": "ON"}]}
  `

// ## The flat

// Both services are on UTC there.
pub fn in_flat(scene: fn()) {
  Peers.time_zone = "UTC"
  Peers.openhab_root = `{"timezone": "UTC"}`
  with_hubs(scene)
}

// From now on, the services answer for this flat.
pub fn serve(home: Flat) {
  Peers.entities = home.states_json()
  Peers.hardware = home.hardware_json()
  Peers.automations = Map.of(home.automations, each => (each.id(), each.config))
  Peers.histories = home.histories()
  Peers.things = home.things_json()
  Peers.items = home.items_json()
  Peers.openhab_rules = home.rules_json()
  Peers.item_histories = home.item_histories()
}

pub fn run_in(home: Flat) -> CommandResult {
  serve(home)
  run_command("")
}

pub fn run_in_flat(automations: [Automation], rules: [Text], events: [Str] = []) -> CommandResult {
  run_in(Flat { automations, rules, events })
}

pub fn ask_about(name: Str) -> CommandResult { run_command("--device '{name}'") }
