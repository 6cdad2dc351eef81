// Works out which of the two services' devices are the same thing.

pub table Service | title: Str {
  home_assistant  | "Home Assistant"
  openhab         | "openHAB"
}

pub fn Service.other(self) -> Service {
  if self is :home_assistant { :openhab } else { :home_assistant }
}

// Something that the maker gave to one piece of hardware, in a spelling that can be compared.
pub type Identifier = address(Text) | serial(maker: Text, number: Text)

pub type Kind = switchable | sensor

// A thing that's on or off, as one service lists it. `key` is what that service's rules call it.
pub data Listing {
  key: Text,
  name: Text,
  kind: Kind,
  identifiers: List<Identifier> = [],
  aliases: List<Alias> = [],
}

// Another entry that the same service has for it.
pub data Alias { key: Text, name: Text }

pub type Device = single(Service, Listing) | linked(home_assistant: Listing, openhab: Listing)

// Reads a MAC or Zigbee address, whatever its case and separators.
pub fn address(text: Str) -> Identifier? {
  digits = text.lower_ascii().trim_prefix("0x").replace(":", "").replace("-", "")
  is_hex = digits.bytes.all(byte => byte.to_digit(16) is not none)
  if digits.size is not 12 | 16 or not is_hex or is_placeholder(digits) { return none }
  :address(digits)
}

// Two makers can use the same serial number, so it only counts along with the maker's name.
pub fn serial(maker: Str, number: Str) -> Identifier? {
  if maker.is_blank() or is_placeholder(number) { return none }
  :serial(maker.trim().lower_ascii(), number.trim())
}

// What devices report when they have no real identifier, such as "unknown" or a row of zeros.
fn is_placeholder(text: Str) -> Bool {
  code = letters_and_digits(text)
  not code.any(byte => byte is '1'..='9') or code.all(byte => byte == code[0])
}

fn letters_and_digits(text: Str) -> List<u8> {
  text.lower_ascii().bytes.filter(byte => byte.is_digit() or byte.is_letter())
}

// A lamp with a built-in motion sensor has one address for both, so the kinds have to agree too.
fn Listing.could_be(self, other: Listing) -> Bool {
  claim result == (@kind == other.kind and share_an_identifier(self, other))

  @kind == other.kind and @identifiers.any(identifier => other.identifiers.has(identifier))
}

spec fn share_an_identifier(a: Listing, b: Listing) -> Bool {
  any identifier in a.identifiers { b.identifiers.has(identifier) }
}

// What two listings' identifiers say, if they weren't enough to link them.
pub type Comparison = shared | shared_across_kinds | alike | incomparable | distinct

pub fn Listing.compare(self, other: Listing) -> Comparison {
  claim (result is :distinct) == are_distinct(self, other)

  if @identifiers.any(mine => other.identifiers.has(mine)) {
    return if @kind == other.kind { :shared } else { :shared_across_kinds }
  }

  if @identifiers.any(mine => other.identifiers.any(theirs => mine.code() == theirs.code())) {
    return :alike
  }

  is_comparable = @identifiers.any(mine => {
    other.identifiers.any(theirs => (mine is :address(_)) == (theirs is :address(_)))
  })

  if is_comparable { :distinct } else { :incomparable }
}

// What's left of an address or a serial number, however a service spells it.
fn Identifier.code(self) -> List<u8> {
  match self {
    :address(text) | :serial(_, text) => letters_and_digits(text)
  }
}

// Both have an address, or both a serial number, and none of one's is like any of the other's.
pub spec fn are_distinct(a: Listing, b: Listing) -> Bool {
  (any mine in a.identifiers {
    any theirs in b.identifiers { (mine is :address(_)) == (theirs is :address(_)) }
  })
    and every mine in a.identifiers {
      every theirs in b.identifiers { mine.code() != theirs.code() }
    }
}

// Returns the position in `theirs` of the listing that's the same device as `mine`. A double relay
// has one address for two switches, and nothing says which is which, so each of the two listings
// has to be the other's only match.
fn partner(mine: Listing, ours: [Listing], theirs: [Listing]) -> Size? {
  claim if result is some(at) { at < theirs.size and share_an_identifier(mine, theirs[at]) }

  at = try theirs.find_where(other => mine.could_be(other))
  is_only_match = theirs.count(other => mine.could_be(other)) == 1
    and ours.count(other => other.could_be(theirs[at])) == 1
  if is_only_match { at } else { none }
}

// Returns the home's devices. Each listing is in exactly one of them.
pub fn link(home_assistant: [Listing], openhab: [Listing]) -> List<Device> {
  claim every device in result {
    if device is :linked(a, b) { share_an_identifier(a, b) }
  }

  var devices = List<Device>(), linked_positions = Set<Size>()
  for listing in home_assistant {
    if partner(listing, home_assistant, openhab) is some(at) {
      devices.push(:linked(listing, openhab[at]))
      linked_positions.add(at)
    } else {
      devices.push(:single(:home_assistant, listing))
    }
  }

  for at, listing in openhab {
    if not linked_positions.has(at) { devices.push(:single(:openhab, listing)) }
  }

  devices
}

pub fn Device.listing(self, service: Service) -> read Listing? {
  match self {
    :single(owner, listing) => if owner == service { listing } else { none }
    :linked(home_assistant, openhab) => match service {
      :home_assistant => home_assistant
      :openhab => openhab
    }
  }
}

pub fn Device.is_only_in(self, service: Service) -> Bool {
  self is :single(owner, _) and owner == service
}

// Home Assistant's listing, or else openHAB's. The report goes by its name and id.
pub fn Device.main_listing(self) -> read Listing {
  match self {
    :single(_, listing) | :linked(listing, _) => listing
  }
}

pub fn Device.name(self) -> Str { @main_listing().name }

pub fn Device.key(self) -> Str { @main_listing().key }

// Returns the positions of the devices that have this id, or if none does, this name.
pub fn called(all: [Device], word: Str) -> List<Size> {
  claim every at: Size {
    result.has(at)
      == (at < all.size
        and if all.any(device => device.has_key(word)) {
          all[at].has_key(word)
        } else {
          all[at].has_name(word)
        })
  }

  positions = List.filled_by(all.size, at => Size(at))
  by_key = positions.filter(at => all[at].has_key(word))
  if by_key.is_empty() { positions.filter(at => all[at].has_name(word)) } else { by_key }
}

fn Device.has_key(self, key: Str) -> Bool {
  Service.all.any(service => {
    @listing(service) is some(listing)
      and (listing.key == key or listing.aliases.any(alias => alias.key == key))
  })
}

fn Device.has_name(self, name: Str) -> Bool {
  Service.all.any(service => {
    @listing(service) is some(listing)
      and (listing.name == name or listing.aliases.any(alias => alias.name == name))
  })
}
