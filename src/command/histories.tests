// What it takes for a problem to be called observed.
import server/scenarios { Behavior, Peers, run_command, set_peer_behavior }
import ../main { with_hubs }
import ./flat { Flat, routine, turn, when }
import ./hubs { Hubs, flickering_bulb, flickering_lamp, in_flat, run_in, run_in_flat, serve }
import ./outcomes { across_both, caveats_with, has_one_conflict, has_one_loop, headings }
import ./stock { air, is_away, keep_lit, one_lap, save }

with scenarios
with Peers = Hubs {}

test "a loop that either history shows is observed" {
  if each(true, false) {
    Peers.histories["light.hall"] = flickering_lamp
  } else {
    Peers.item_histories["Bulb"] = flickering_bulb
  }

  with_hubs(() => {
    run = run_command("")
    expect run.exit_code == 1 and run.stdout.contains("1. Observed loop across both services")
    expect run.stdout.contains(
      "starting on 2027-02-28 (CET):\n    21:15:01 \"Hall lamp\" turns on\n"
    )
  })
}

test "a loop isn't observed if the history shows that one of its rules didn't run" {
  timer = routine("Save", when("lamp on", held_for: `"0:10"`), [turn("lamp off")])
  lap: [Str] = ["lamp on 12:00:00", "lamp off 12:10:00", "lamp on 12:10:01"]
  cut_short = lap + ["lamp off 12:02:00", "lamp on 12:07:00"]
  in_flat(() => {
    expect has_one_loop(run_in_flat([timer], [keep_lit()], lap), "Observed")
    expect has_one_loop(run_in_flat([timer], [keep_lit()], cut_short), "Possible")

    (away, status) = each(("away on 11:00:00", "Observed"), ("away off 11:00:00", "Possible"))
    expect has_one_loop(run_in_flat([save(is_away)], [keep_lit()], one_lap + [away]), status)
  })
}

// ## Histories that differ

test "one change in Home Assistant's history doesn't hide a loop in openHAB's" {
  home = Flat {
    automations: [save()],
    rules: [keep_lit()],
    events: ["lamp on 11:50:00"],
    openhab_events: one_lap,
  }

  in_flat(() => {
    run = run_in(home)
    expect has_one_loop(run, "Observed")
    expect ["12:00:00", "12:00:01", "12:00:02"].all(clock => run.stdout.contains(clock))
  })
}

test "but a lamp's two histories aren't pieced together" {
  home = Flat {
    automations: [save()],
    rules: [keep_lit()],
    events: one_lap[..2],
    openhab_events: ["lamp on 12:00:02", "lamp off 12:00:03"],
  }

  in_flat(() => { expect has_one_loop(run_in(home), "Possible") })
}

test "a conflict's cause may be in one service's history, and its changes in the other's" {
  home = Flat {
    automations: [air()],
    rules: [flat.rule("Still", "motion on", "fan off")],
    events: ["motion on 12:00:00", "fan on 11:50:00"],
    openhab_events: ["fan on 12:00:01", "fan off 12:00:02"],
  }

  in_flat(() => {
    run = run_in(home)
    expect has_one_conflict(run, "Observed")
    expect run.stdout.lines().filter(line => line.starts_with("    ")) == [
      `    12:00:00 "Motion" turns on`,
      `    12:00:01 "Fan" turns on`,
      `    12:00:02 "Fan" turns off`,
    ]
  })
}

// ## Histories that can't be read

test "a history that can't be read is mentioned, and the loop is still reported" {
  Peers.histories["light.hall"] = flickering_lamp
  with_hubs(() => {
    set_peer_behavior("assistant", Behavior { path: "/api/history", response: :status(500) })
    run = run_command("")
    expect run.exit_code == 1 and run.stdout.contains("1. Possible loop")
    expect run.stdout.contains("Home Assistant's history couldn't be read: ")
  })
}

// One loop flickers the lamp, and another the plug.
fn two_loops(events: [Str] = []) -> Flat {
  Flat {
    automations: [save(), flat.automation("Save more", "plug on", "plug off")],
    rules: [keep_lit(), flat.rule("Keep on", "plug off", "plug on")],
    events,
  }
}

test "one history that fails doesn't lose the others" {
  serve(two_loops())
  Peers.item_histories["lamp"] = flickering_bulb
  Peers.lost_histories.add("plug")
  in_flat(() => {
    run = run_command("")
    expect run.exit_code == 1
    expect headings(run)["Lamp"] == "Observed loop {across_both}"
    expect headings(run)["Plug"] == "Possible loop {across_both}"
    expect caveats_with(run, ["openHAB", `"Plug"`]) is [line] and not line.contains("Lamp")
  })
}

test "whichever histories fail, the rest are used, and just the failed ones are named" {
  events = one_lap + ["plug on 12:00:00", "plug off 12:00:01", "plug on 12:00:02"]
  devices: [(Str, Str, Str)] = [("Lamp", "lamp", "light.lamp"), ("Plug", "plug", "switch.plug")]
  serve(two_loops(events))
  for (_, item, entity_id) in devices {
    Peers.item_histories[item] = flickering_bulb
    if each(false, true) { Peers.lost_histories.add(item) }
    if each(false, true) { Peers.lost_histories.add(entity_id) }
  }

  in_flat(() => {
    run = run_command("")
    for (name, item, entity_id) in devices {
      (ours, theirs) = (Peers.lost_histories.has(entity_id), Peers.lost_histories.has(item))
      status = if ours and theirs { "Possible" } else { "Observed" }
      expect headings(run)[name] == "{status} loop {across_both}"
      expect caveats_with(run, ["Home Assistant", "\"{name}\""]).is_empty() == not ours
      expect caveats_with(run, ["openHAB", "\"{name}\""]).is_empty() == not theirs
    }
  })
}
