import ./fakes

fn fetch(edit http: web.FakeHttp) -> Snapshot {
  service = HomeAssistant { client: web.Client { site: web.site("https://home.example") } }
  with Http = edit http { service.snapshot() }
}

fn replies(automation_status: u16, time_zone: Str = "Europe/Berlin") -> web.FakeHttp {
  web.FakeHttp {
    replies: [
      web.reply(200, json.object().put("time_zone", time_zone).finish()),
      web.reply(200, fakes.entities),
      web.reply(200, fakes.hardware),
      web.reply(200, fakes.film_scene),
      web.reply(automation_status, `{"alias": "Save energy"}`),
    ],
  }
}

test "a snapshot has the on/off devices, the groups, the scenes and the enabled automations" {
  var http = replies(200)
  snapshot = fetch(edit http)
  expect snapshot.listings() == [
    Listing {
      key: "light.hall",
      name: "Hall lamp",
      kind: :switchable,
      identifiers: [:address("00178801020304ab")],
    },
    Listing { key: "light.porch", name: "Porch", kind: :switchable },
    Listing {
      key: "binary_sensor.motion",
      name: "binary_sensor.motion",
      kind: :sensor,
      identifiers: [:serial("acme", "M-42")],
    },
  ]
  expect snapshot.groups().keys() == ["light.downstairs"]
  expect snapshot.scenes.map(scene => scene.name) == ["Film"]
  expect snapshot.automations is [only] and only.config is not none
}

test "the registry is asked about everything that a rule's order can name" {
  var http = replies(200)
  snapshot = fetch(edit http)
  asked = json.decode<Template>(http.sent[2].body).variables.entities
  nameable = snapshot.listings().map(listing => listing.key) + snapshot.groups().keys()
  expect asked.sorted() == nameable.sorted()
}

test "an automation that the API doesn't have is kept, but any other refusal is a failure" {
  var missing = replies(404), refused = replies(401)
  expect fetch(edit missing).automations is [only] and only.config is none
  expect fetch(edit refused) fails error.Error { .. }
}

test "an unknown time zone isn't guessed at" {
  var http = replies(200, "Mars/Olympus")
  expect fetch(edit http) fails error.Error { .. }
}
