// Writes the lines about devices that only one service lists. Two of those may really be one, and
// a problem through it would then be missed.
import unicode
import ./blind_spots {
  are_identified, are_told_apart, could_be_one, has_no_other_half, may_be_nearby,
}
import ./devices { Listing, Service }
import ./home { Home }
import ./rules { DeviceId }
import ./scope { Scope }
import ./wording { quoted, some_devices }

pub fn lines(home: Home, within: Scope) -> List<Text> {
  claim if result.is_empty() {
    are_identified(home, within)
      and are_told_apart(home, within)
      and has_no_other_half(home, within)
  }

  used = home.devices_in_rules()
  (ours, theirs) = (only_in(:home_assistant, used, home), only_in(:openhab, used, home))
  halves = other_halves(home, within)

  // A missed link only hides a problem if both services' rules use the device.
  if ours.is_empty() or theirs.is_empty() { return halves }
  unidentified(:home_assistant, ours, home, within)
    + unidentified(:openhab, theirs, home, within)
    + lookalikes(ours, theirs, home, within)
    + halves
}

// Returns those of `ids` that this service lists, and that aren't linked.
fn only_in(service: Service, ids: [DeviceId], home: Home) -> List<DeviceId> {
  ids.filter(id => home.devices[id].is_only_in(service))
}

// A device with no identifier could be any unlinked one of the other service's.
fn unidentified(service: Service, ids: [DeviceId], home: Home, within: Scope) -> List<Text> {
  claim if result.is_empty() {
    every id in ids {
      if home.devices.get(id) is some(:single(_, listing)) {
        not listing.identifiers.is_empty() or not may_be_nearby(home, within, id, service)
      }
    }
  }

  unmatched = ids.filter(id => home.devices[id].main_listing().identifiers.is_empty())
  if not unmatched.any(id => within.keeps_unidentified(id, service, home)) { return [] }
  (have, they) = if unmatched.size == 1 { ("has", "it") } else { ("have", "they") }
  lack = "{some_devices(home, Set.of(unmatched))} {have} no identifier"
  ["In {service.title}, {lack}, so {they} couldn't be matched."]
}

// The pairs of one of Home Assistant's devices and one of openHAB's that might be the same.
fn lookalikes(ours: [DeviceId], theirs: [DeviceId], home: Home, within: Scope) -> List<Text> {
  claim if result.is_empty() {
    every one in ours {
      every other in theirs { not could_be_one(home, within, one, other) }
    }
  }

  var found = List<Text>(), incomparable = List<(DeviceId, DeviceId)>()
  for done, one in ours {
    invariant if found.is_empty() and not keeps_any(incomparable, within) {
      every earlier in ours[..done] {
        every other in theirs { not could_be_one(home, within, earlier, other) }
      }
    }

    our_listing = home.devices[one].main_listing()
    for tried, other in theirs {
      invariant if found.is_empty() and not keeps_any(incomparable, within) {
        (every earlier in ours[..done] {
          every each in theirs { not could_be_one(home, within, earlier, each) }
        }) and every each in theirs[..tried] { not could_be_one(home, within, one, each) }
      }

      their_listing = home.devices[other].main_listing()
      match likeness(our_listing, their_listing) {
        :unlike => {}
        :incomparable => incomparable.push((one, other))
        :alike(reason) => if within.keeps_pair(one, other) {
          found.push(kept_apart(our_listing, their_listing, reason))
        }
      }
    }
  }

  if keeps_any(incomparable, within) { found.push(lack_of_comparison(incomparable, home)) }
  found
}

fn keeps_any(pairs: [(DeviceId, DeviceId)], within: Scope) -> Bool {
  pairs.any(pair => within.keeps_pair(pair.0, pair.1))
}

// `alike` has the reason why the two weren't linked all the same.
type Likeness = alike(Str) | incomparable | unlike

// A device with no identifier has a line already, so only its name can make it like another.
fn likeness(ours: Listing, theirs: Listing) -> Likeness {
  match ours.compare(theirs) {
    :shared => :alike("the identifier that they share belongs to others too")
    :shared_across_kinds => :alike("only one of them can be switched")
    :alike => :alike("their identifiers are only alike")
    _ if unicode.name_key(ours.name) == unicode.name_key(theirs.name) =>
      :alike("they only share a name")
    :incomparable if not ours.identifiers.is_empty() and not theirs.identifiers.is_empty() =>
      :incomparable
    :incomparable | :distinct => :unlike
  }
}

fn kept_apart(ours: Listing, theirs: Listing, reason: Str) -> Text {
  pair = "{quoted(ours.name)} in Home Assistant and {quoted(theirs.name)} in openHAB"
  "{pair} were treated as different devices, since {reason}."
}

// There may be very many such pairs, so they share a line.
fn lack_of_comparison(pairs: [(DeviceId, DeviceId)], home: Home) -> Text {
  ours = some_devices(home, Set.of(pairs.map(pair => pair.0)))
  theirs = some_devices(home, Set.of(pairs.map(pair => pair.1)))
  "{ours} in Home Assistant couldn't be compared with {theirs} in openHAB, since one side has only "
    + "an address and the other only a serial number."
}

// The one device may be half of a lamp, whose problems are all in the other service's half.
fn other_halves(home: Home, within: Scope) -> List<Text> {
  claim if result.is_empty() { has_no_other_half(home, within) }

  :one_device(focus) = within else return []
  :single(service, asked) = home.devices[focus.device] else return []
  named = home.devices_in_rules() + home.devices_in_gaps()
  halves = only_in(service.other(), named, home).filter(id => {
    asked.compare(home.devices[id].main_listing()) is not :distinct
  })

  if halves.is_empty() { return [] }
  [
    "{quoted(asked.name)} isn't linked, and no identifier tells it apart from "
      + "{some_devices(home, Set.of(halves))}, which {service.other().title}'s rules use.",
  ]
}
