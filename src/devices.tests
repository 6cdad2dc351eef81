fn lamp(key: Str, identifiers: List<Identifier>) -> Listing {
  Listing { key, name: "Lamp", kind: :switchable, identifiers }
}

const first = Identifier.address("001788010203")
const second = Identifier.address("001788010204")

test address {
  "00:17:88:01:02:AB"       => :address("0017880102ab")
  "00-17-88-01-02-ab"       => :address("0017880102ab")
  "0x00178801020304AB"      => :address("00178801020304ab")
  "00:00:00:00:00:00"       => none
  "FF:FF:FF:FF:FF:FF:FF:FF" => none
  "hall-lamp-no-1"          => none
  "0017"                    => none
  ""                        => none
}

test serial {
  " Acme", "A17 "     => :serial("acme", "A17")
  "", "A17"           => none
  "Acme", "Unknown"   => none
  "Acme", "000000"    => none
  "Acme", "0000-0000" => none
  "Acme", ""          => none
}

type Mark = Int where 0 <= it < 4

test "no punctuation makes a placeholder into a serial number" (marks: List<Mark>) {
  (prefix, filler) = each(("", "0"), ("", "1"), ("", "F"), ("0x", "0"), ("SN", "0"))
  number = prefix + marks.map(mark => filler + ["", "-", ":", "."][mark]).join("")
  expect serial("Acme", number) is none and serial("Acme", number + "27") is not none
}

test "a shared identifier links devices, whatever they're called" {
  ours = lamp("light.hall", [second, first])
  theirs = Listing { ..lamp("Bulb3", [first]), name: "Bulb 3" }
  expect link([ours], [theirs]) == [:linked(ours, theirs)]
}

test "the same name links nothing" {
  expect link([lamp("lamp", [])], [lamp("lamp", [])]).size == 2
  expect link([lamp("lamp", [first])], [lamp("lamp", [second])]).size == 2
}

test "the halves of a double relay aren't guessed at" {
  halves = [lamp("left", [first]), lamp("right", [first])]
  expect link(halves, [lamp("one", [first])]).size == 3
  expect link([lamp("one", [first])], halves).size == 3
}

test "a lamp isn't mistaken for the sensor that's built into it" {
  sensor = Listing { ..lamp("motion", [first]), kind: :sensor }
  bulb = lamp("bulb", [first])
  expect link([sensor, bulb], [bulb]) == [:single(:home_assistant, sensor), :linked(bulb, bulb)]
}

test "listings are only distinct if they have identifiers of one sort, and none that are alike" {
  (theirs, expected) = each<(List<Identifier>, Comparison)>(
    ([second], :distinct),
    ([:serial("acme", "A17"), second], :distinct),
    ([:serial("acme", "00:17:88:01:02:03"), second], :alike),
    ([:serial("acme", "A17")], :incomparable),
    ([], :incomparable),
    ([second, first], :shared),
  )
  expect lamp("ours", [first]).compare(lamp("theirs", theirs)) == expected
}

type Chip = Int where 0 <= it <= 5
type Chips = List<Chip> where it.size <= 2

fn listings(hardware: [Chips]) -> List<Listing> {
  List.filled_by(hardware.size, at => {
    lamp("{at}", hardware[at].map(chip => Identifier.address("{chip}")))
  })
}

test "each listing is in exactly one device" (ours: List<Chips>, theirs: List<Chips>) {
  devices = link(listings(ours), listings(theirs))
  for (service, count) in [(Service.home_assistant, ours.size), (Service.openhab, theirs.size)] {
    keys = devices.filter_map(device => device.listing(service)?.key.to_int())
    expect keys.sorted() == List.filled_by(count, at => Int(at))
  }
}

fn picked_by(word: Str) -> List<Size> {
  dimmer = Alias { key: "bulb_level", name: "Dimmer" }
  bulb = Listing { ..lamp("bulb", [first]), name: "Bulb", aliases: [dimmer] }
  namesake = Listing { ..lamp("switch.odd", []), name: "bulb_level" }
  ours = [lamp("light.hall", [first]), lamp("light.spare", [second]), namesake]
  called(link(ours, [bulb, lamp("spare", [second])]), word)
}

test picked_by {
  "light.hall" => [0]
  "bulb"       => [0]
  "Bulb"       => [0]
  "Dimmer"     => [0]
  "bulb_level" => [0]
  "spare"      => [1]
  "Lamp"       => [0, 1]
  "LAMP"       => []
  "Lamp "      => []
  "hall"       => []
  ""           => []
}
