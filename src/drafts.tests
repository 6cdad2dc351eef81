import ./devices { Listing }
import ./ways { Way }

fn lamp(key: Str) -> Listing { Listing { key, name: key, kind: :switchable } }

fn directory() -> Directory {
  listed: List<Device> = [
    :linked(lamp("light.hall"), lamp("Hall")),
    :single(:home_assistant, lamp("light.porch")),
    :single(:openhab, lamp("Desk")),
  ]
  groups = Map.of_pairs<Text, Group>([
    ("Inner", Group { name: "The study", members: ["Desk", "Thermostat", "Outer"] }),
    ("Outer", Group { name: "The house", members: ["Hall", "Inner", "Desk"] }),
  ])
  Directory(:openhab, listed, groups)
}

test "groups expand to each of their devices once, even in a circle" {
  expect directory().expand("Outer") == [0, 2] and directory().expand("Inner") == [2, 0]
  expect directory().expand("Hall") == [0]
}

test "a key only means something in its own service" {
  expect directory().expand("light.hall").is_empty()
}

test "orders remember their delay, and the group or scene that they came through" {
  names = directory()
  var draft = names.draft("r1", "Evening")
  draft.order("Hall", :toggle)
  draft.flow.wait(2s)
  draft.order("Inner", :turn(:on))
  draft.order("Desk", :turn(:off), scene: "Film")
  expect draft.finish().orders == [
    Order { device: 0, command: :toggle },
    Order { device: 2, command: :turn(:on), ways: [Way { delay: 2s }], via: "The study" },
    Order { device: 0, command: :turn(:on), ways: [Way { delay: 2s }], via: "The study" },
    Order { device: 2, command: :turn(:off), ways: [Way { delay: 2s }], via: "Film" },
  ]
}

test "whatever can't be added is a gap" {
  names = directory()
  var draft = names.draft("r1", "Evening")
  draft.watch("Thermostat", [:on])
  draft.watch("Outer", [:on])
  draft.need("Inner", :on)
  draft.need("Hall", none)
  draft.order("Gone", :toggle)
  rule = draft.finish()
  expect rule.triggers.size == 2 and rule.needs.is_empty() and rule.orders.is_empty()
  expect rule.gaps.map(gap => "{gap.part} {gap.what}") == [
    "trigger Thermostat",
    "condition the state of the rest of Outer",
    "condition Inner",
    "condition Hall",
    "action Gone",
  ]
}

test parse_clock {
  "22:30"    => 81_000
  "23:59:59" => 86_399
  "24:00"    => none
  "sunset"   => none
}
