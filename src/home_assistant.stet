// Home Assistant's REST API.
import error
import json { Json, Tree }
import tasks
import tzdata
import web
import zone { Zone }
import ./api
import ./devices { Kind, Listing }
import ./drafts { Group }
import ./rules { State }
import ./timeline { Sample }

pub type HomeAssistant { client: web.Client }

pub fn connect() -> HomeAssistant {
  client = web.from_env(url: "HOME_ASSISTANT_URL", bearer: "HOME_ASSISTANT_TOKEN")
  HomeAssistant { client: api.patient(client) }
}

// Devices, groups, scenes and automations are all entities, told apart by the start of their ids.
pub data Entity is Json { entity_id: Text, state: Text, attributes: Tree }

pub fn domain(entity_id: Str) -> Str { entity_id.cut('.').0 }

pub fn Entity.name(self) -> Str { @attributes.at("friendly_name").as_text() else @entity_id }

// A scene lists its entities in the same way, but isn't a group.
fn Entity.members(self) -> List<Text>? {
  if domain(@entity_id) == "scene" { return none }
  (try @attributes.at("entity_id").as_list()).filter_map(
    member => member.as_text().map(id => copy id)
  )
}

fn Entity.kind(self) -> Kind? {
  if @members() is not none { return none }
  match domain(@entity_id) {
    "light" | "switch" | "fan" | "input_boolean" => :switchable
    "binary_sensor" => :sensor
    else => none
  }
}

// What the registry says of the hardware behind an entity.
pub data Hardware is Json {
  entity_id: Text,
  device_id: Text? = none,
  area_id: Text? = none,
  connections: List<Tree> = [],
  manufacturer: Text? = none,
  serial_number: Text? = none,
}

fn Hardware.identifiers(self) -> List<devices.Identifier> {
  addresses = @connections.filter_map(connection => address_in(connection))
  serial = devices.serial(@manufacturer else "", @serial_number else "") else return addresses
  addresses + [serial]
}

// A connection should be a kind and a value, both text, but an integration can put anything there.
fn address_in(connection: Tree) -> devices.Identifier? {
  [kind, value] = (try connection.root().as_list()).list() else return none
  if kind.as_text() is none { none } else { devices.address(try value.as_text()) }
}

// An enabled automation, a scene or a script. Only those that were made in Home Assistant's own
// editors have a `config` that the API gives out.
pub data Definition { entity_id: Text, name: Text, config: Tree? }

pub data Snapshot {
  zone: Zone,
  entities: List<Entity>,
  hardware: List<Hardware>,
  scenes: List<Definition>,
  automations: List<Definition>,
  scripts: Map<Text, Definition> = Map(),  // those that have been fetched so far
}

pub fn Snapshot.listings(self) -> List<Listing> {
  identifiers = Map.of(@hardware, each => (each.entity_id, each.identifiers()))
  @entities.filter_map(entity => Listing {
    key: entity.entity_id,
    name: entity.name(),
    kind: try entity.kind(),
    identifiers: identifiers.get(entity.entity_id) else [],
  })
}

pub fn Snapshot.groups(self) -> Map<Text, Group> {
  Map.of_pairs(@entities.filter_map(entity => {
    (entity.entity_id, Group { name: entity.name(), members: try entity.members() })
  }))
}

// Whether an entity is the sun, a schedule or a time-of-day sensor.
pub fn Snapshot.follows_the_time(self, entity_id: Str) -> Bool {
  match domain(entity_id) {
    "schedule" => true
    "binary_sensor" => @entities.any(entity => {
      entity.entity_id == entity_id
        and ["after", "before"].all(name => entity.attributes.at(name).has_value())
    })
    else => entity_id == "sun.sun"
  }
}

data Config is Json { time_zone: Text }

pub fn HomeAssistant.snapshot(self) -> Snapshot {
  config = api.get<Config>(@client, "/api/config")
  zone = tzdata.load(config.time_zone) else fail error.other("its time zone isn't a known one")
  entities = api.get<List<Entity>>(@client, "/api/states")

  // A group has no hardware, but it may be in an area.
  located = entities
    .filter(entity => entity.kind() is not none or entity.members() is not none)
    .map(entity => entity.entity_id)
  Snapshot {
    zone,
    hardware: located.chunks(entities_per_template).list().flat_map(ids => @hardware(ids)),
    scenes: @definitions(entities.filter(entity => domain(entity.entity_id) == "scene")),
    automations: @definitions(entities.filter(entity => {
      domain(entity.entity_id) == "automation" and entity.state == "on"
    })),
    entities,
  }
}

fn HomeAssistant.definitions(self, entities: [Entity]) -> List<Definition> {
  tasks.map(entities, max_tasks: api.calls_at_once, entity => {
    Definition { entity_id: entity.entity_id, name: entity.name(), config: @config_of(entity) }
  })
}

// A script has no `id` of its own, and may be called even if it isn't among the entities.
pub fn HomeAssistant.scripts(self, entity_ids: [Text], entities: [Entity]) -> List<Definition> {
  tasks.map(entity_ids, max_tasks: api.calls_at_once, entity_id => {
    config = @config("script", entity_id.trim_prefix("script."))
    listed = entities.first_where(entity => entity.entity_id == entity_id)
    name: Text = listed?.attributes.at("friendly_name").as_text()
      else config?.at("alias").as_text()
      else entity_id
    Definition { entity_id, name, config }
  })
}

fn HomeAssistant.config_of(self, entity: Entity) -> Tree? {
  @config(domain(entity.entity_id), try entity.attributes.at("id").as_text())
}

fn HomeAssistant.config(self, kind: Str, id: Str) -> Tree? {
  api.get_tree(
    @client,
    "/api/config/{kind}/config/{id}",
  ) catch error.Error { cause: :missing, .. } {
    none
  }
}

// The REST API has no route for the device registry, but a template can read it. Some integrations
// put numbers where text belongs, hence `string`.
const hardware_template = `[{% for e in entities %}{{ {"entity_id": e, "device_id": device_id(e), `
  + `"area_id": area_id(e), "connections": (device_attr(e, "connections") or []) | list, `
  + `"manufacturer": (device_attr(e, "manufacturer") or "") | string, `
  + `"serial_number": (device_attr(e, "serial_number") or "") | string} | to_json }}`
  + `{{ "" if loop.last else "," }}{% endfor %}]`

// Home Assistant refuses to render more than 256 KB at once.
const entities_per_template = 200

data Variables is Json { entities: List<Text> }
data Template is Json { template: Text, variables: Variables }

fn HomeAssistant.hardware(self, entity_ids: [Text]) -> List<Hardware> {
  body = Template { template: hardware_template, variables: Variables { entities: entity_ids } }
  call = web.Request { method: "POST", body: :json(json.encode(body)), effect: :reads }
  @client.request("/api/template", call).parse_json<List<Hardware>>()
}

data Record is Json { state: Text, last_changed: Moment }

// The first sample is the state at `from`. Without an `end_time`, only one day would be sent.
pub fn HomeAssistant.samples(self, entity_id: Str, from: Moment, to: Moment) -> List<Sample> {
  api.get<List<List<Record>>>(
    @client,
    "/api/history/period/{from}?end_time={to}&filter_entity_id={entity_id}&minimal_response&no_attributes",
  )
    .flat_map(records => {
      records.map(record => Sample {
        at: record.last_changed,
        state: State.from_name(record.state),
      })
    })
}
