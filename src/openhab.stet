// openHAB's REST API. Hardware is a Thing, and rules refer to the Items that its channels are
// linked to.
import json { Json, Tree }
import time
import tzdata
import web
import zone { Offset, Zone }
import ./api
import ./devices { Alias, Identifier, Kind, Listing }
import ./drafts { Group }
import ./rules { State }
import ./timeline { Sample }
import ./week { DaySecond }

pub type OpenHab { client: web.Client }

pub fn connect() -> OpenHab {
  OpenHab { client: api.patient(web.from_env(url: "OPENHAB_URL", bearer: "OPENHAB_TOKEN")) }
}

pub data Thing {
  properties: Map<Text, Tree> = Map(),
  configuration: Tree?,
  channels: List<Channel> = [],
}

pub data Channel { uid: Text, channel_type: Text = "", linked_items: List<Text> = [] }

pub data Item {
  name: Text,
  label: Text = "",
  item_type: Text,
  group_names: List<Text> = [],
  state_description: StateDescription = StateDescription {},
}

pub data StateDescription { read_only: Bool = false }

pub Thing is Json

pub Channel is Json {
  casing = :camel
  channel_type as "channelTypeUID"
}

pub Item is Json {
  casing = :camel
  item_type as "type"
}

pub StateDescription is Json { casing = :camel }

// A scene is a rule with no triggers.
pub data Definition is Json {
  uid: Text,
  name: Text = "",
  status: Status = Status {},
  triggers: List<Module> = [],
  conditions: List<Module> = [],
  actions: List<Module> = [],
}

pub data Status { status_detail: Text = "" }
pub data Module { module_type: Text, configuration: Tree }

pub Status is Json { casing = :camel }
pub Module is Json { module_type as "type" }

// openHAB's editor leaves a setting empty when it's cleared.
pub fn Module.setting(self, name: Str) -> Str? {
  text = try @configuration.at(name).as_text()
  if text.is_empty() { none } else { text }
}

pub fn Module.item(self) -> Str {
  @setting("itemName") else @setting("groupName") else @module_type
}

pub fn Module.clock(self, name: Str) -> DaySecond? { drafts.parse_clock(try @setting(name)) }

// Returns none unless the setting is a list that has nothing but text.
pub fn Module.texts(self, name: Str) -> List<Text>? {
  var texts = List<Text>()
  for item in try @configuration.at(name).as_list() { texts.push(try item.as_text()) }
  texts
}

pub fn Definition.is_enabled(self) -> Bool { @status.status_detail != "DISABLED" }

pub fn Definition.title(self) -> Str {
  if @name.is_blank() { @uid } else { @name }
}

// Older versions don't say which time zone they're in, and one that isn't known counts as none.
pub data Snapshot { zone: Zone?, things: List<Thing>, items: List<Item>, rules: List<Definition> }

data Root is Json { timezone: Tree? }

pub fn OpenHab.snapshot(self) -> Snapshot {
  root = api.get<Root>(@client, "/rest/")
  name = root.timezone?.root().as_text() else ""
  Snapshot {
    zone: tzdata.load(name) else fixed_zone(name),
    things: api.get<List<Thing>>(@client, "/rest/things"),
    items: api.get<List<Item>>(@client, "/rest/items"),
    rules: api.get<List<Definition>>(@client, "/rest/rules"),
  }
}

// Reads one of Java's names for a fixed offset, such as GMT+01:00, UTC-5, +0530 or Z.
fn fixed_zone(name: Str) -> Zone? {
  if name is "Z" | "UT" { return Zone.new_utc() }
  offset = ["GMT", "UTC", "UT"].filter_map(prefix => name.strip_prefix(prefix)).first() else name
  if not offset.is_ascii() or offset.get(0) is not some('+' | '-') { return none }

  digits = offset[1..]
  clock = match digits.size {
    1 | 2 => "{digits.pad_start(2, '0')}:00"
    4 if not digits.has(':') => "{digits[..2]}:{digits[2..]}"
    else => digits.pad_start(5, '0')
  }

  seconds = (try drafts.parse_clock(clock)) * (if offset[0] == '-' { -1 } else { 1 })
  if seconds.abs() > 18 * 3600 { return none }
  Zone.from_changes(Offset { seconds, name }, [])
}

fn Thing.property(self, name: Str) -> Str? { (try @properties.get(name)).root().as_text() }

// Each binding has its own name for an address. Hue's has a dash and a number after it.
fn Thing.identifiers(self) -> List<Identifier> {
  addresses: List<Str?> = [
    @property("macAddress"),
    @property("uniqueId")?.cut('-').0,
    @configuration?.at("macAddress").as_text(),
    @configuration?.at("zigbee_macaddress").as_text(),
  ]
  found = addresses.filter_map(text => devices.address(try text))
  maker = @property("vendor") else ""
  found + [devices.serial(maker, @property("serialNumber") else "") else return found]
}

// A Dimmer for a lamp's warmth doesn't turn it on or off.
fn Channel.is_color_temperature(self) -> Bool {
  @channel_type.lower_ascii().replace("-", "").replace("_", "").contains("colortemp")
}

fn Item.title(self) -> Str {
  if @label.is_blank() { @name } else { @label }
}

fn Item.kind(self) -> Kind? {
  match @item_type {
    "Switch" | "Dimmer" | "Color" => if @state_description.read_only {
      :sensor
    } else {
      :switchable
    }
    "Contact" => :sensor
    else => none
  }
}

// Several items can be linked to one channel, as a lamp's switch and its dimmer often are. The
// first is listed, with the others as its aliases. An item with several channels is a device of its
// own, and it's `entangled` if another item has one of them too.
pub data Catalog { listings: List<Listing>, entangled: Set<Text> }

pub fn Snapshot.catalog(self) -> Catalog {
  var links = Map<Text, List<(Channel, List<Identifier>)>>()
  for thing in @things {
    identifiers = thing.identifiers()
    for channel in thing.channels {
      for name in channel.linked_items {
        links.get_or_insert(name, []).push((channel, identifiers))
      }
    }
  }

  var catalog = Catalog { listings: [], entangled: Set() }
  var positions = Map<Text, Size>()  // of each channel's listing
  for item in @items {
    kind = item.kind() else continue
    linked = links.get(item.name) else []
    if linked is [(channel, _)] {
      if channel.is_color_temperature() { continue }
      if positions.get(channel.uid) is some(at) {
        catalog.listings[at].aliases.push(Alias { key: item.name, name: item.title() })
        continue
      }

      positions[channel.uid] = catalog.listings.size
    } else if linked.any(((channel, _)) => channel.linked_items.size > 1) {
      catalog.entangled.add(item.name)
    }

    identifiers = linked.flat_map(((_, of_thing)) => of_thing)
    catalog.listings.push(Listing { key: item.name, name: item.title(), kind, identifiers })
  }

  catalog
}

pub fn Snapshot.groups(self) -> Map<Text, Group> {
  var groups = Map.of(@items.filter(item => item.item_type == "Group"), item => {
    (item.name, Group { name: item.title(), members: [] })
  })

  for item in @items {
    for name in item.group_names {
      if edit groups.get(name) is some(group) { group.members.push(item.name) }
    }
  }

  groups
}

// Reads a state or a command: a word, a brightness, or a hue, saturation and brightness.
pub fn state_of(text: Str) -> State? {
  match text {
    "ON" | "OPEN" => :on
    "OFF" | "CLOSED" => :off
    else => if (try percent_in(text)) > 0.0 { :on } else { :off }
  }
}

// The brightness in a state or a command, if it has one.
pub fn percent_in(text: Str) -> F64? { (try text.split(',').last()).to_float() }

data Point is Json { time: time.UnixMilliseconds, state: Text }
data Series { points: List<Point> = [] }

Series is Json { points as "data" }

// With `boundary`, the first sample is the state at `from`.
pub fn OpenHab.samples(self, item: Str, from: Moment, to: Moment) -> List<Sample> {
  api.get<Series>(
    @client,
    "/rest/persistence/items/{item}?starttime={from}&endtime={to}&boundary=true",
  ).points.map(point => Sample { at: point.time.moment(), state: state_of(point.state) })
}
