// Builds a rule a part at a time, turning one service's names into the home's devices.
import time
import ./branches { Caller, Condition, Flow }
import ./devices { Device, Listing, Service }
import ./home
import ./rules {
  Brightness, Call, CallId, Command, DeviceId, DeviceState, Gap, Mode, Order, Part, Rule, State,
  Trigger,
}
import ./sun
import ./ways { Way }
import ./week { DaySecond, Window }

// `members` are the keys of devices or of other groups.
pub data Group { name: Text, members: List<Text> }

// What one service's keys stand for.
pub type Directory {
  service: Service,
  listings: Map<DeviceId, Listing>,
  ids: Map<Text, DeviceId>,
  groups: Map<Text, Group>,
}

pub fn Directory.new(
  service: Service,
  devices: [Device],
  take groups: Map<Text, Group>,
) -> Directory {
  var listings = Map<DeviceId, Listing>(), ids = Map<Text, DeviceId>()
  for id, device in devices {
    listing = device.listing(service) else continue
    listings[id] = listing
    ids[listing.key] = id
    for alias in listing.aliases { ids[alias.key] = id }
  }

  Directory { service, listings, ids, groups }
}

// Returns the device that has this key, or those in the group that has it. Groups may contain each
// other, even in a circle.
pub fn Directory.expand(self, key: Str) -> List<DeviceId> {
  var found = Set<DeviceId>(), seen = Set<Text>(), pending = Deque<Text>()
  pending.push_back(key)
  while pending.pop_front() is some(next) {
    if seen.has(next) { continue }
    seen.add(next)
    if @ids.get(next) is some(id) { found.add(id) }
    if @groups.get(next) is some(group) {
      for member in group.members { pending.push_back(member) }
    }
  }

  found.keys()
}

// Whatever can't be added to the rule is noted as one of its gaps.
pub type Draft {
  directory: read Directory,
  rule: Rule,
  pub flow: Flow,
  pub asks_which_trigger: Bool = false,
  trigger_id: Size = 0,
  call: CallId? = none,  // the script that's being read
  pub readonly is_in_script: Bool = false,
  // the rule's own conditions in words, which hold all through a run
  pub granted: Set<Text> = Set(),
}
  // No rule switches a sensor.
  claim every order in @rule.orders {
    @directory.listings.get(order.device) is some(listing) and listing.kind is :switchable
  }

pub fn Directory.draft(self, key: Str, name: Str) -> Draft {
  Draft { directory: self, rule: Rule { service: @service, key, name }, flow: Flow() }
}

// A draft with nothing in it, for reading one part of this rule by itself.
pub fn Draft.blank(self) -> Draft {
  Draft { ..@directory.draft("", ""), is_in_script: @is_in_script }
}

pub fn Draft.finish(take self) -> Rule {
  if @flow.is_cut_short { @skip(:ways, "") }
  take @rule
}

// The keys of the devices that the rule has so far, each once.
pub fn Draft.keys_used(self) -> List<Text> {
  Set.of(home.devices_in(@rule)).map(id => @directory.listings[id].key)
}

pub fn Draft.skip(edit self, part: Part, what: Str) {
  if part is :condition { @rule.has_unread_conditions = true }
  @skip_in_branch(Gap { part, what })
}

// A branch's condition doesn't limit the rule as a whole.
pub fn Draft.skip_in_branch(edit self, take gap: Gap) {
  if @call is some(id) { gap.script = @rule.calls[id].name }
  @rule.gaps.push(gap)
}

pub fn Draft.gap_count(self) -> Size { @rule.gaps.size }

// The gaps after the first `count` are only about these devices and groups. `keys` gives none if
// there's no telling.
pub fn Draft.confine_gaps(edit self, count: Size, keys: fn() -> List<Text>?) {
  if count == @rule.gaps.size { return }
  named = Set.of((keys() else return).flat_map(key => @directory.expand(key))).keys()
  for edit gap in @rule.gaps[count..] { gap.devices = named }
}

// What's added from here on is in a script, until `leave`.
pub fn Draft.enter(edit self, key: Str, name: Str, is_waited_for: Bool) -> Caller {
  @rule.calls.push(Call {
    key,
    name,
    caller: @call,
    is_waited_for,
    ways: @flow.ways,
    after: @rule.orders.size,
  })

  @call = @rule.calls.size - 1
  @is_in_script = true
  @flow.enter()
}

pub fn Draft.leave(edit self, take caller: Caller) {
  call = @rule.calls[@call else panic("a script was entered")]
  @flow.leave(caller, call.is_waited_for)
  @call = call.caller
  @is_in_script = @call is not none
}

// If calling this script would come back to it, this notes each script on the way round.
pub fn Draft.skip_if_recursive(edit self, key: Str) -> Bool {
  around = @rule.calls_around(@call)
  at = around.find_where(id => @rule.calls[id].key == key) else return false
  for _, id in reverse around[..at + 1] {
    @rule.gaps.push(Gap { part: :recursion, what: @rule.calls[id].name })
  }

  true
}

// Only the runs that meet the condition go on, and this returns the rest.
pub fn Draft.test(edit self, condition: Condition) -> List<Way> {
  @flow.test(condition, @rule.orders)
}

pub fn Draft.tell_triggers_apart(edit self, take ids: List<Text>) {
  @flow = Flow(ids.size)
  @rule.trigger_ids = ids
}

// The triggers that are added next have this id.
pub fn Draft.use_trigger_id(edit self, id: Str) { @trigger_id = @rule.trigger_ids.find(id) else 0 }

// The condition that the trigger has one of these ids.
pub fn Draft.fired(self, ids: [Text]) -> Condition {
  :fired(ids.filter_map(id => @rule.trigger_ids.find(id)))
}

// A trigger whose runs have all failed the rule's own conditions doesn't set it off at all.
pub fn Draft.drop_barred_triggers(edit self) {
  open = Set.of(@flow.ways.map(way => way.trigger_id))
  @rule.triggers.retain(trigger => open.has(trigger.id))
}

// The rule runs when the device, or any device in the group, changes to one of `states`.
pub fn Draft.watch_each(edit self, key: Str, states: [State], hold: Duration = 0s) {
  watched = @directory.expand(key)
  if watched.is_empty() or states.is_empty() { return @skip(:trigger, key) }
  for device in watched {
    for state in states {
      @rule.triggers.push(Trigger {
        cause: :change(DeviceState { device, state }),
        hold,
        id: @trigger_id,
      })
    }
  }
}

// A group's own state can change when any member's does, but whether it does depends on the others.
pub fn Draft.watch(edit self, key: Str, states: [State], hold: Duration = 0s) {
  @watch_each(key, states, hold)
  if @directory.expand(key).size > 1 { @skip(:condition, "the state of the rest of {key}") }
}

pub fn Draft.watch_clock(edit self, second: DaySecond) {
  @rule.triggers.push(Trigger { cause: :clock(second), id: @trigger_id })
}

pub fn Draft.need(edit self, key: Str, state: State?) {
  if @directory.ids.get(key) is some(device) and state is some(wanted) {
    @rule.needs.push(DeviceState { device, state: wanted })
  } else {
    @skip(:condition, key)
  }
}

pub fn Draft.restrict(edit self, window: Window) { @rule.window = @rule.window.overlap(window) }

// The rule only runs at certain times, but there's no telling which.
pub fn Draft.restrict_to_unread_times(edit self) { @rule.has_unread_times = true }

// The rule only runs if the sun lets the condition hold. One with too many ways says nothing of it.
pub fn Draft.restrict_the_sun(edit self, condition: Condition) {
  var flow = Flow()
  _ = flow.test(condition, [])
  if flow.is_cut_short { return }
  @rule.skies = sun.skies_over(flow.ways)
}

// Devices take a moment to answer, so a run that's this near its end may be over by the time that
// the next trigger comes.
const lag = 2s

// The rule, or the script that's being read, isn't started again until its delays so far have
// passed.
pub fn Draft.run_one_at_a_time(edit self) {
  ends = @flow.ends()
  if ends.all(end => end.delay <= lag) { return }
  @set_mode(:single(ends.map(end => Way { ..end, delay: end.delay - lag })))
}

// Starting it again cancels a run that's in one of the delays so far.
pub fn Draft.restart_when_triggered(edit self) {
  if @flow.ends().any(end => end.delay > 0s) { @set_mode(:restart) }
}

fn Draft.set_mode(edit self, take mode: Mode) {
  if @call is some(id) { @rule.calls[id].mode = mode } else { @rule.mode = mode }
}

// The order reaches the devices that can be switched, of those whose keys begin with `prefix`.
pub fn Draft.order(
  edit self,
  key: Str,
  command: Command,
  brightness: Brightness? = none,
  scene: Str? = none,
  prefix: Str = "",
) {
  targets = @directory.expand(key).filter(id => {
    @directory.listings.get(id) is some(listing)
      and listing.kind is :switchable
      and listing.key.starts_with(prefix)
  })

  if targets.is_empty() { return @skip(:action, key) }
  via: Text? = scene else @directory.groups.get(key)?.name
  for device in targets {
    @rule.orders.push(Order { device, command, ways: @flow.ways, via, brightness, call: @call })
  }
}

// Returns none for 0, which is off. Both services take more than full brightness for full.
pub fn brightness(percent: F64) -> Brightness? {
  if percent > 0.0 { percent.round().to_int_clamped(0, 100) } else { none }
}

// Returns all that could be a key in a template or a script. Home Assistant's have one dot, and
// openHAB's have none.
pub fn keys_in(text: Str) -> List<Text> {
  var keys = List<Text>()
  for path in text.split_in(outside_keys) {
    words = path.split('.').list()
    for at, word in words {
      keys.push(word)
      if at > 0 { keys.push("{words[at - 1]}.{word}") }
    }
  }

  keys
}

const outside_keys = ascii_set_where(c => not (c.is_letter() or c.is_digit() or c is '_' | '.'))

// Reads HH:MM or HH:MM:SS.
pub fn parse_clock(text: Str) -> DaySecond? {
  (try time.TimeOfDay.parse(text)).ms_since_midnight() / 1000
}
