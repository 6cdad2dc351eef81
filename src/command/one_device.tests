// The report that `--device` gives.
import server/scenarios { CommandResult, Peers }
import ../main { with_hubs }
import ./flat {
  Automation, Entity, Flat, Item, call, choose, fired, given, routine, template, toggle, turn, when,
}
import ./hubs { Hubs, ask_about, in_flat, run_in, run_in_flat, serve }
import ./outcomes {
  caveats_with, has_just_a_line, has_one_conflict, has_one_loop, is_all_clear, one_other,
}
import ./stock { air, keep_lit, one_lap, save, wait_for_ever }

with scenarios
with Peers = Hubs {}

fn still(orders: Str = "fan off") -> Text {
  flat.rule("Still", "motion on", orders, flat.item_is("guest on"))
}

// The full report's first line, then `summary`, and then its problems that have these numbers.
fn excerpt(full: CommandResult, summary: Str, numbers: [Int]) -> CommandResult {
  paragraphs = full.stdout.trim().split_text("\n\n").list()
  var stdout = "{full.stdout.lines()[0]}\n{summary}\n"
  for at, number in numbers {
    stdout += "\n{at + 1}{paragraphs[number].trim_prefix("{number}")}\n"
  }

  CommandResult { exit_code: if numbers.is_empty() { 0 } else { 1 }, stdout }
}

fn fine_beside_one_other(name: Str, full: CommandResult) -> CommandResult {
  excerpt(full, "Found no loops or conflicts for \"{name}\".{one_other}", [])
}

// ## Picking a device

test "each of a lamp's names and ids gives its loop alone" {
  var home = Flat { automations: [save(), air()], rules: [keep_lit(), still()], events: one_lap }
  home.items[0].label = "Lamp OH"
  in_flat(() => {
    full = run_in(home)
    expect full.stdout.contains("\n1. Observed loop")
    expected = excerpt(full, `Found 1 loop and 0 conflicts for "Lamp".` + one_other, [1])
    for name in ["Lamp", "Lamp OH", "light.lamp", "lamp"] { expect ask_about(name) == expected }
  })
}

test "each item on a lamp's channel picks it" {
  with_hubs(() => {
    expect ask_about("Bulb_Level") == ask_about("Hall lamp")
    expect ask_about("Bulb_Level").stdout.contains(`Found 1 loop and 0 conflicts for "Hall lamp".`)
  })
}

fn is_refused(run: CommandResult, words: [Str]) -> Bool {
  run.exit_code == 2 and run.stdout == "" and words.all(word => run.stderr.contains(word))
}

test "there's no report for a name that fits no device, or several" {
  var home = Flat { automations: [save()], rules: [keep_lit()] }
  in_flat(() => {
    serve(home)
    for name in ["Attic", "LAMP", "group.all", "Küche \"2\"", ""] {
      expect is_refused(ask_about(name), [name])
    }

    home.entities.insert(0, Entity { id: "light.spare", name: "Lamp", address: "001788000099" })
    full = run_in(home)
    expect is_refused(ask_about("Lamp"), ["Lamp", "light.lamp", "light.spare"])
    expect ask_about("light.lamp") == excerpt(full, `Found 1 loop and 0 conflicts for "Lamp".`, [1])
  })
}

// ## Its problems

test "a conflict involves its cause and the device that it switches, but not its condition" {
  in_flat(() => {
    full = run_in_flat([save(), air()], [keep_lit(), still()], one_lap)
    expect full.stdout.contains("\n2. Possible conflict")
    for name in ["Fan", "Motion"] {
      summary = "Found 0 loops and 1 conflict for \"{name}\".{one_other}"
      expect ask_about(name) == excerpt(full, summary, [2])
    }

    summary = `Found no loops or conflicts for "Guest".` + "\n2 other problems don't involve it."
    expect ask_about("Guest") == excerpt(full, summary, [])
  })
}

test "a problem involves the devices that the same rules do it with" {
  both = routine("Air", when("motion on"), [turn("fan on"), turn("plug on")])
  in_flat(() => {
    full = run_in_flat([both], [still("plug off then fan off")])
    expect has_one_conflict(full, "Possible") and full.stdout.contains("The same rules do this")
    for name in ["Fan", "Plug"] {
      expect ask_about(name) == excerpt(full, "Found 0 loops and 1 conflict for \"{name}\".", [1])
    }
  })
}

test "a suggestion still weighs the problems that are left out" {
  both = routine("Save", when("motion on"), [turn("fan on"), turn("plug on")])
  theirs: List<Text> = [still(), flat.rule("Cut", "motion on", "plug off then away on")]
  in_flat(() => {
    full = run_in_flat([both], theirs)
    plug = ask_about("Plug")
    expect plug == excerpt(full, `Found 0 loops and 1 conflict for "Plug".` + one_other, [2])
    expect plug.stdout.contains(`"Save" ("automation.save"). It's also part of 1 other problem.`)
    expect ask_about("Motion")
      == excerpt(full, `Found 0 loops and 2 conflicts for "Motion".`, [1, 2])
  })
}

// ## Loops that it flickers with

fn flicker_line(name: Str) -> Text {
  "  \"{name}\" isn't part of this loop, but may flicker with it.\n"
}

// The report without that sentence, which it has to have once, and in its first problem.
fn without_flicker_line(run: CommandResult, name: Str) -> CommandResult {
  line = flicker_line(name)
  expect run.stdout.count(line) == 1 and run.stdout.cut_text("Suggestion").0.contains(line)
  CommandResult { ..copy run, stdout: run.stdout.replace(line, "") }
}

test "a loop involves a plug that its rules turn off and on" {
  both = routine("Save", when("lamp on"), [turn("lamp off"), turn("plug off")])
  in_flat(() => {
    full = run_in_flat([both], [flat.rule("Keep lit", "lamp off", "lamp on then plug on")], one_lap)
    expect has_one_loop(full, "Observed") and not full.stdout.contains("may flicker")
    expect without_flicker_line(ask_about("Plug"), "Plug")
      == excerpt(full, `Found 1 loop and 0 conflicts for "Plug".`, [1])
    expect ask_about("Lamp") == excerpt(full, `Found 1 loop and 0 conflicts for "Lamp".`, [1])

    only_off = run_in_flat([both], [keep_lit()], one_lap)
    expect ask_about("Plug") == fine_beside_one_other("Plug", only_off)
  })
}

test "a flicker is passed on from device to device, but not to a condition" {
  follow = routine("Follow", when("lamp any"), [toggle("plug")])
  next = routine("Next", when("plug any"), [toggle("fan")], given("guest on"))
  in_flat(() => {
    full = run_in_flat([save(), follow, next], [keep_lit()])
    expect has_one_loop(full, "Possible")
    for name in ["Plug", "Fan"] {
      expect without_flicker_line(ask_about(name), name)
        == excerpt(full, "Found 1 loop and 0 conflicts for \"{name}\".", [1])
    }

    expect ask_about("Guest") == fine_beside_one_other("Guest", full)
  })
}

test "a device may flicker with a loop and be in a conflict too" {
  both = routine("Save", when("lamp on"), [turn("lamp off"), turn("plug on")])
  in_flat(() => {
    full = run_in_flat([both], [keep_lit(), flat.rule("Cut", "lamp on", "plug off")])
    expect without_flicker_line(ask_about("Plug"), "Plug")
      == excerpt(full, `Found 1 loop and 1 conflict for "Plug".`, [1, 2])
    expect ask_about("Lamp") == excerpt(full, `Found 1 loop and 1 conflict for "Lamp".`, [1, 2])
  })
}

test "an order that's only for another trigger doesn't make a device flicker" {
  options: List<(Text, Text)> = [(fired("0"), toggle("plug")), (fired("1"), toggle("fan"))]
  hall = routine("Hall", "{when("lamp on")}, {when("motion on")}", [choose(options)])
  in_flat(() => {
    full = run_in_flat([save(), hall], [keep_lit()])
    expect ask_about("Plug").stdout.contains(flicker_line("Plug"))
    expect ask_about("Fan") == fine_beside_one_other("Fan", full)
  })
}

// ## What couldn't be checked

fn hall() -> Automation { flat.automation("Hall", "motion on", "lamp on") }

const lamp_is_fine = `Found no loops or conflicts for "Lamp".`

// The report on a device that has no problem, and keeps all of the full report's lines.
fn unsure_of(name: Str, full: CommandResult) -> CommandResult {
  stdout = full.stdout.replace("conflicts in what", "conflicts for \"{name}\" in what")
  expect stdout != full.stdout
  CommandResult { exit_code: 0, stdout }
}

test "an unread condition is only mentioned for the devices that its rule uses" {
  ann_is_home = template(`{{ is_state('person.ann', 'home') }}`)
  in_flat(() => {
    full = run_in_flat([hall(), flat.automation("Porch", "guest on", "fan on", ann_is_home)], [])
    expect has_just_a_line(full, [`"Porch"`])
    expect ask_about("Lamp") == excerpt(full, lamp_is_fine, [])
    expect ask_about("Fan") == unsure_of("Fan", full)
  })
}

test "an unread trigger or action that's plainly for something else is left out" {
  porch = each(
    routine("Porch", `{"trigger": "sun", "event": "sunset"}`, [turn("fan on")]),
    routine("Porch", when("motion on"), [turn("fan on"), `{"action": "cover.open_cover"}`]),
    routine("Porch", when("guest on"), [`{"action": "fan.oscillate", "entity_id": "fan.fan"}`]),
  )
  in_flat(() => {
    full = run_in_flat([hall(), porch], [])
    expect ask_about("Lamp") == excerpt(full, lamp_is_fine, [])
    expect ask_about("Fan") == unsure_of("Fan", full)
  })
}

test "a device isn't called fine if a rule that couldn't be read may be using it" {
  dimming = `{"trigger": "state", "entity_id": "light.lamp", "attribute": "brightness"}`
  porch = each(
    Automation { name: "Porch", config: `{"use_blueprint": {"path": "motion.yaml"}}` },
    routine("Porch", when("guest on"), [call("gone")]),
    routine("Porch", when("guest on"), [wait_for_ever, turn("lamp off")]),
    routine("Porch", when("guest on"), [`{"action": "light.turn_off", "entity_id": "{{ x }}"}`]),
    routine("Porch", dimming, [turn("fan on")]),
  )
  in_flat(() => {
    full = run_in_flat([hall(), porch], [])
    expect ask_about("Lamp") == unsure_of("Lamp", full)
  })
}

// ## Halves of an unlinked lamp

// The flat with Home Assistant's "Desk" and openHAB's "Desk light", which have these addresses.
// Only openHAB has rules for it, which make a loop.
fn flat_with_desk(ours: Str, theirs: Str) -> Flat {
  var home = Flat {
    rules: [flat.rule("Save", "desk on", "desk off"), flat.rule("Keep lit", "desk off", "desk on")],
  }

  home.entities.insert(0, Entity { id: "light.desk", name: "Desk", address: ours })
  home.items.insert(0, Item {
    key: "desk",
    label: "Desk light",
    address: theirs,
    item_type: "Switch",
  })

  home
}

test "the half of a lamp that no rule uses isn't called fine" {
  address = each("", "001788000098")
  in_flat(() => {
    full = run_in(flat_with_desk("", address))
    expect full.stdout.contains("Found 1 loop") and caveats_with(full, [""]).is_empty()
    expect ask_about("Lamp") == fine_beside_one_other("Lamp", full)

    desk = ask_about("Desk")
    expect desk.exit_code == 0 and caveats_with(desk, [`"Desk light"`]).size == 1
    expect desk.stdout.contains(
      `Found no loops or conflicts for "Desk" in what could be checked.` + one_other
    )
  })
}

test "unless its address shows that it's another lamp" {
  in_flat(() => {
    full = run_in(flat_with_desk("001788000097", "001788000098"))
    expect ask_about("Desk") == fine_beside_one_other("Desk", full)
  })
}

test "a sensor could be the other half too, since only identifiers tell devices apart" {
  opens = `{"type": "core.ItemStateChangeTrigger", "configuration": {"itemName": "door", "state": "OPEN"}}`
  var home = Flat { rules: [flat.definition("Welcome", [opens], [flat.command("lamp on")])] }
  home.entities.push(Entity { id: "light.desk", name: "Desk" })
  home.items.push(Item { key: "door", label: "Door", item_type: "Contact" })
  in_flat(() => {
    expect is_all_clear(run_in(home))

    desk = ask_about("Desk")
    expect desk.exit_code == 0 and desk.stdout.lines()[1..].join("\n") == """
      Found no loops or conflicts for "Desk" in what could be checked.

      What couldn't be checked:
        "Desk" isn't linked, and no identifier tells it apart from "Door", which openHAB's rules use.
      """
  })
}
