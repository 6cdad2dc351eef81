import ./fakes

fn fetch(root: Str) -> Snapshot {
  bodies: [Str] = [root, fakes.things, fakes.items, `[{"uid": "r1"}]`]
  service = OpenHab { client: web.Client { site: web.site("https://hub.example") } }
  with Http = web.FakeHttp { replies: bodies.map(body => web.reply(200, body)) } {
    service.snapshot()
  }
}

test "the items on one channel are one device, with the identifiers of its thing" {
  catalog = fetch(`{}`).catalog()
  expect catalog.listings == [
    Listing {
      key: "Bulb",
      name: "Bulb 3",
      kind: :switchable,
      identifiers: [:address("00178801020304ab")],
      aliases: [Alias { key: "Bulb_Level", name: "Bulb_Level" }],
    },
    Listing { key: "Porch", name: "Porch", kind: :switchable },
    Listing {
      key: "Motion",
      name: "Motion",
      kind: :sensor,
      identifiers: [:serial("acme", "M-42")],
    },
  ]
}

test "a group has the items that name it" {
  expect fetch(`{}`).groups().values() == [Group { name: "All lights", members: ["Bulb", "Porch"] }]
}

test "an address is found under each binding's name for it" {
  thing = each(
    `{"properties": {"macAddress": "00:17:88:01:02:AB"}}`,
    `{"properties": {"uniqueId": "00:17:88:01:02:ab-0b"}}`,
    `{"configuration": {"macAddress": "0017880102ab"}}`,
  )
  expect json.decode<Thing>(thing).identifiers() == [:address("0017880102ab")]
}

test "a time zone that's missing or unknown is none" {
  expect fetch(`{}`).zone is none and fetch(`{"timezone": "Europe/Berlin"}`).zone is not none
  name = each("Mars/Olympus", "GMT+", "GMT+18:01", "GMT+01:60", "GMT01:00", "GMT+-1", "CET+01:00")
  expect fetch("\{\"timezone\": \"{name}\"\}").zone is none
}

type OffsetMinutes = Int where -18 * 60 <= it <= 18 * 60

test "an offset is read however Java spells it" (minutes: OffsetMinutes) {
  (prefix, sign) = (each("GMT", "UTC", "UT", ""), if minutes < 0 { "-" } else { "+" })
  (hours, rest) = (minutes.abs() / 60, (minutes.abs() % 60).zero_pad(2))
  padded = hours.zero_pad(2)
  var spellings: List<Text> = ["{padded}:{rest}", "{padded}:{rest}:00", "{padded}{rest}"]
  if minutes % 60 == 0 { spellings += ["{hours}", padded] }
  for digits in spellings {
    zone = fetch("\{\"timezone\": \"{prefix}{sign}{digits}\"\}").zone
    expect zone.map(each => Int(each.offset_at(Moment.epoch()).seconds)) == minutes * 60
  }
}
