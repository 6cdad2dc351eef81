// Home Assistant's scripts.
import server/scenarios { Behavior, CommandResult, Peers, set_peer_behavior }
import ./flat {
  Automation, branch, call, delay, fired, given, joined, routine, script, start, turn, when,
}
import ./hubs { Hubs, in_flat, run_in_flat }
import ./outcomes {
  caveats_with, has_just_a_line, has_one_conflict, has_one_loop, is_all_clear, sentence_for,
}
import ./stock { keep_lit, office_hours, one_lap, wait_for_ever, walk }

with scenarios
with Peers = Hubs {}

fn run_saving(steps: [Text], events: [Str] = []) -> CommandResult {
  run_in_flat([routine("Save", when("lamp on"), steps)], [keep_lit()], events)
}

fn break_script(id: Str) {
  set_peer_behavior(
    "assistant",
    Behavior { path: "/api/config/script/config/{id}", response: :status(500) },
    optional: true,
  )
}

// ## Reaching and reading them

test "a script's orders are those of the automation that reaches it" {
  Peers.scripts["all_off"] = script([turn("lamp off")])
  Peers.scripts["outer"] = script([call("all_off")])
  step = each(call("all_off"), start("all_off"), call("outer"), start("outer"))
  in_flat(() => {
    break_script("unused")
    run = run_saving([step], one_lap)
    expect has_one_loop(run, "Observed") and not run.stdout.contains("couldn't be checked")
    expect sentence_for(run, "Save").ends_with(`turns "Lamp" off in the script "All off".`)
    expect run.stdout.starts_with("Home Assistant has 7 on/off devices and 1 enabled rule.")
  })
}

test "a problem is told once, however many scripts and branches lead to it" {
  Peers.scripts["all_off"] = script([turn("lamp off")])
  steps: List<Text> = [
    branch(given("guest on"), call("all_off"), start("all_off")),
    turn("lamp off"),
  ]
  in_flat(() => { expect has_one_loop(run_saving(steps), "Possible") })
}

test "a script that's missing, is a blueprint or calls itself is named" {
  Peers.scripts["other"] = script([each(call("all_off"), start("all_off"))])
  definition = each<Text?>(
    none,
    `{"use_blueprint": {"path": "off.yaml"}}`,
    `{"sequence": "{{ x }}"}`,
    script([call("all_off")]),
    script([call("other")]),
  )
  if definition is some(text) { Peers.scripts["all_off"] = text }
  step = each(call("all_off"), start("all_off"))
  in_flat(() => {
    expect has_just_a_line(run_saving([step]), [`"Save"`, `script "All off"`])
  })
}

test "any other failure to fetch a script means no report, but only if it's reached" {
  disabled = `{"action": "script.all_off", "enabled": false}`
  in_flat(() => {
    break_script("all_off")
    run = run_saving([call("all_off")])
    expect run.exit_code == 3
      and run.stdout == ""
      and run.stderr.contains("can't read Home Assistant")
    expect is_all_clear(run_saving([disabled, `{"stop": "done"}`, call("all_off")]))
  })
}

// ## Waiting for them

test "only a script that's called by its name is waited for" {
  Peers.scripts["pause"] = script([delay(60)])
  in_flat(() => {
    [called, started] = [call("pause"), start("pause")].map(step => {
      run_in_flat([routine("Hall", when("motion on"), [step, turn("lamp on")])], [walk("lamp off")])
    }) else panic("two runs")

    expect is_all_clear(called) and has_one_conflict(started, "Possible")
  })
}

test "an order that waits for a script isn't taken to be given at once" {
  config = `
    {"triggers": {"trigger": "state", "entity_id": "binary_sensor.motion", "to": "on"},
     "actions": [{"action": "script.wait_ten_minutes"},
                 {"action": "light.turn_off", "entity_id": "light.lamp"}]}
    `
  in_flat(() => {
    timer = Automation { name: "Timer", config }
    run = run_in_flat([timer], [flat.rule("Welcome", "motion on", "lamp on")])
    expect run.exit_code == 0 and run.stdout.contains("wait_ten_minutes, and all that follows it")
  })
}

test "a script's `stop` doesn't end its caller, and its wait only holds up one that waits for it" {
  Peers.scripts["stops"] = script([`{"stop": "done"}`, turn("fan on")])
  Peers.scripts["waits"] = script([wait_for_ever])
  off = turn("lamp off")
  in_flat(() => {
    expect has_one_loop(run_saving([call("stops"), off]), "Possible")
    expect has_just_a_line(run_saving([call("waits"), off]), ["wait_template", "script.waits"])
    expect has_just_a_line(run_saving([call("gone"), off]), ["script.gone, and all that follows"])
    for step in [start("waits"), start("gone"), branch(given("guest on"), call("gone"))] {
      run = run_saving([step, off])
      expect has_one_loop(run, "Possible") and caveats_with(run, [`"Save"`]).size == 1
    }
  })
}

// ## Modes

test "a script that ignores a call while it waits doesn't keep a loop going" {
  (mode, is_loop) = each(("parallel", true), ("queued", true), ("restart", true), ("single", false))
  Peers.scripts["all_off"] = script([turn("lamp off"), delay(300)], mode)
  in_flat(() => {
    run = run_saving([start("all_off")])
    expect if is_loop { has_one_loop(run, "Possible") } else { has_one_conflict(run, "Possible") }
  })
}

test "an automation is busy while it waits for a script, and a script only for its own delays" {
  Peers.scripts["pause"] = script([delay(300)], "parallel")
  Peers.scripts["all_off"] = script([turn("lamp off")])
  Peers.scripts["maybe"] = script([turn("lamp off"), branch(given("guest on"), delay(300))])
  late = routine("Save", when("lamp on"), [call("all_off"), delay(300)], mode: "parallel")
  in_flat(() => {
    expect has_one_conflict(run_saving([turn("lamp off"), call("pause")]), "Possible")
    expect has_one_loop(run_saving([turn("lamp off"), start("pause")]), "Possible")
    expect has_one_loop(run_in_flat([late], [keep_lit()]), "Possible")

    maybe = routine("Save", when("lamp on"), [start("maybe")])
    expect has_one_loop(run_in_flat([maybe], [keep_lit()]), "Possible")
    expect has_one_conflict(run_in_flat([maybe], [keep_lit(flat.item_is("guest on"))]), "Possible")
  })
}

test "a script's mode counts across the automations that call it" {
  flip = `{"action": "light.toggle", "entity_id": "light.lamp"}`
  both = ["on", "off"].map(state => routine("Flip {state}", when("lamp {state}"), [
    delay(10),
    start("flip"),
  ]))
  (rest, is_loop) = each((12, true), (15, false))
  Peers.scripts["flip"] = script([flip, delay(rest)])
  in_flat(() => {
    expect run_in_flat(both, []).stdout.contains("Found 1 loop") == is_loop
  })
}

// The timer is run again 5 seconds into its delay, and then does nothing, since the plug is off.
test "a restart ends the script that's restarted or waited for, but not one that was only started" {
  (step, ours, its, is_loop) = each(
    (start("timer"), "parallel", "parallel", true),
    (start("timer"), "parallel", "restart", false),
    (start("timer"), "restart", "parallel", true),
    (call("timer"), "parallel", "parallel", true),
    (call("timer"), "restart", "parallel", false),
  )
  Peers.scripts["timer"] = script([given("plug on"), delay(12), turn("lamp off")], its)
  held = when("lamp on", held_for: "5")
  arm = branch(fired("0"), turn("plug on"), turn("plug off"))
  save = routine("Save", "{when("lamp on")}, {held}", [arm, step], mode: ours)
  in_flat(() => {
    expect has_one_loop(run_in_flat([save], [keep_lit()]), "Possible") == is_loop
  })
}

// ## Which trigger fired

fn run_seen(steps: [Text], theirs: Text = walk("lamp off")) -> CommandResult {
  run_in_flat([routine("Hall", when("motion on", id: `"seen"`), steps)], [theirs])
}

test "a trigger condition can't be read in a script, but can in the automation after it" {
  if_gone = branch(fired(`"gone"`), turn("lamp on"))
  Peers.scripts["welcome"] = script([if_gone])
  Peers.scripts["nothing"] = script([])
  Peers.scripts["nested"] = script([call("nothing"), if_gone])
  step = each(call("welcome"), start("welcome"), call("nested"))
  in_flat(() => {
    run = run_seen([step])
    expect has_one_conflict(run, "Possible")
    expect caveats_with(run, [`"Hall"`, `the condition "trigger" in the script`]).size == 1
    expect is_all_clear(run_seen([if_gone])) and is_all_clear(run_seen([call("nothing"), if_gone]))
  })
}

test "in a script, hours that share an `or` with a trigger condition aren't guessed at" {
  either = joined("or", [fired(`"seen"`), office_hours])
  Peers.scripts["welcome"] = script([either, turn("lamp on")])
  by_night = walk("lamp off", flat.hours("22:00", "06:00"))
  in_flat(() => {
    expect has_just_a_line(run_seen([call("welcome")], by_night), ["if their times overlap"])
    expect has_one_conflict(run_seen([either, turn("lamp on")], by_night), "Possible")
  })
}
