// Conflicts, and the hours, days and time zones that decide whether two rules can meet.
import server/scenarios { Peers, run_command }
import ../main { with_hubs }
import ./flat { Automation, between, delay, joined, routine, turn, when }
import ./hubs { Hubs, flickering_lamp, in_flat, run_in, run_in_flat }
import ./outcomes { has_just_a_line, has_one_conflict, is_all_clear, sentence_for }
import ./stock { at_night, by_day, day_saver, lit_by_night, night_light, office_hours }

with scenarios
with Peers = Hubs {}

// ## Windows

test "a rule that undoes another is a conflict, if their hours overlap" {
  evening = night_light(`{"condition": "time", "after": "18:00"}`)
  undone: [Str] = ["motion on 18:30:00", "lamp on 18:30:01", "lamp off 18:30:02"]
  in_flat(() => {
    expect is_all_clear(run_in_flat([evening], [day_saver(by_day)]))
    expect has_one_conflict(run_in_flat([evening], [day_saver("")]), "Possible")
    expect has_one_conflict(run_in_flat([evening], [day_saver("")], undone), "Observed")
  })
}

test "a night rule and a day rule don't conflict" {
  night = night_light(
    each(copy at_night, joined("not", [office_hours]), "\{\"condition\": [{at_night}]\}")
  )
  in_flat(() => {
    expect is_all_clear(run_in_flat([night], [day_saver(by_day)]))
  })
}

test "a day rule that begins a minute before the night ends is a conflict" {
  in_flat(() => {
    run = run_in_flat([night_light(at_night)], [day_saver(flat.hours("05:59", "17:00"))])
    expect has_one_conflict(run, "Possible") and not run.stdout.contains("couldn't be checked")
    expect is_all_clear(
      run_in_flat([night_light(at_night)], [day_saver(flat.hours("06:00", "17:00"))])
    )
  })
}

test "a `not` holds when none of its conditions does" {
  weekend = `{"condition": "time", "weekday": ["sat", "sun"]}`
  weeknights = night_light(joined("not", [weekend, office_hours]))
  in_flat(() => {
    expect is_all_clear(run_in_flat([weeknights], [day_saver(flat.days("SAT SUN"))]))
    run = run_in_flat([weeknights], [day_saver(flat.days("FRI"))])
    expect has_one_conflict(run, "Possible")
  })
}

test "times may be nested to any depth" {
  nested = `{"condition": "not", "conditions": [`.repeat(501) + office_hours + "]}".repeat(501)
  in_flat(() => {
    expect is_all_clear(run_in_flat([night_light(nested)], [day_saver(by_day)]))
  })
}

test "a delay may carry a clash from one rule's window into another's" {
  day = routine("Day", when("motion on"), [delay(600), turn("lamp on")], between("06:00", "22:00"))
  night = flat.rule("Night", "lamp on", "lamp off", flat.hours("22:00", "06:00"))
  later = flat.rule("Night", "lamp on", "lamp off", flat.hours("22:30", "06:00"))
  in_flat(() => {
    expect has_just_a_line(run_in_flat([day], [night]), [`"Day"`, `"Night"`, `"Lamp"`, "delay"])
    expect is_all_clear(run_in_flat([day], [later]))
  })
}

// ## Times of day

test "two rules that clash at a time of day are observed at that time" {
  Peers.automations["a1"] =
    `{"trigger": {"platform": "time", "at": "21:15"}, "action": {"scene": "scene.film"}}`
  Peers.openhab_rules = "[{flat.rule("Evening", "at 21:15", "Bulb_Level 80")}]"
  Peers.histories["light.hall"] = flickering_lamp
  with_hubs(() => {
    expect run_command("").stdout.contains("1. Observed conflict across both services")
  })
}

// Turns the lamp on at 21:55, and off again after a delay.
fn goodnight(seconds: Int, conditions: Str = "") -> Automation {
  config = `
    {"triggers": {"trigger": "time", "at": "21:55"}, "conditions": [$1],
     "actions": [{"action": "light.turn_on", "entity_id": "light.lamp"}, {"delay": $0},
                 {"action": "light.turn_off", "entity_id": "light.lamp"}]}
    `
  Automation { name: "Goodnight", config: flat.fill(config, ["{seconds}", conditions]) }
}

fn at_ten(conditions: Str = "") -> Text { flat.rule("Ten", "at 22:00", "lamp on", conditions) }

test "orders from different times of day conflict if they land together" {
  on_mondays = goodnight(300, `{"condition": "time", "weekday": "mon"}`)
  in_flat(() => {
    expect has_one_conflict(run_in_flat([goodnight(300)], [at_ten()]), "Possible")
    expect has_one_conflict(run_in_flat([goodnight(304)], [at_ten()]), "Possible")
    expect is_all_clear(run_in_flat([goodnight(306)], [at_ten()]))
    expect has_one_conflict(run_in_flat([on_mondays], [at_ten(flat.days("MON"))]), "Possible")
    expect is_all_clear(run_in_flat([on_mondays], [at_ten(flat.days("TUE"))]))
  })
}

test "such a conflict is observed with both of its times" {
  events: [Str] = ["lamp on 21:55:01", "lamp off 22:00:01", "lamp on 22:00:02"]
  in_flat(() => {
    expect has_one_conflict(run_in_flat([goodnight(300)], [at_ten()], events[..2]), "Possible")
    expect run_in_flat([goodnight(300)], [at_ten()], events).stdout.lines()[3..].join("\n") == """
      1. Observed conflict across both services
        When the clock reaches 21:55, the Home Assistant rule "Goodnight" turns "Lamp" off after 5 minutes.
        When the clock reaches 22:00, the openHAB rule "Ten" turns "Lamp" on.
        So "Lamp" is told to turn on and off at the same moment.
        "Lamp" is "Lamp" in openHAB, since both have the address 001788000001.
        The history shows every step, starting on 2027-02-28 (UTC):
          21:55:00 the clock reaches 21:55
          22:00:00 the clock reaches 22:00
          22:00:01 "Lamp" turns off
          22:00:02 "Lamp" turns on
        Suggestion: disable the openHAB rule "Ten" ("Ten").
      """
  })
}

// ## openHAB's time zone

test "windows are compared on one clock" {
  Peers.automations["a1"] = `
    {"triggers": {"trigger": "state", "entity_id": "binary_sensor.motion", "to": "on"},
     "conditions": {"condition": "time", "after": "06:00", "before": "22:00"},
     "actions": {"scene": "scene.film"}}
    `
  Peers.openhab_rules = `
    [{"uid": "r1",
      "triggers": [{"type": "core.ItemStateChangeTrigger",
                    "configuration": {"itemName": "Motion", "state": "ON"}}],
      "conditions": [{"type": "core.TimeOfDayCondition",
                      "configuration": {"startTime": "21:00", "endTime": "05:00"}}],
      "actions": [{"type": "core.ItemCommandAction",
                   "configuration": {"itemName": "Lights", "command": "ON"}}]}]
    `
  with_hubs(() => {
    run = run_command("")
    expect run.exit_code == 1 and run.stdout.contains("1. Possible conflict across both services")
    expect run.stdout.contains(`turns "Hall lamp" off through "Film"`)

    // 21:00 in UTC is 22:00 in the home.
    Peers.openhab_root = `{"timezone": "UTC"}`
    expect run_command("").exit_code == 0
  })
}

test "the report says which time zone was assumed, if openHAB's rules need one" {
  in_flat(() => {
    expect is_all_clear(run_in(lit_by_night()))

    Peers.openhab_root = `{}`
    expect has_just_a_line(run_in(lit_by_night()), ["openHAB", "UTC", "assumed"])
    expect is_all_clear(run_in_flat([night_light(at_night)], []))

    Peers.time_zone = "Europe/Berlin"
    expect has_just_a_line(run_in(lit_by_night()), ["openHAB", "Europe/Berlin", "assumed"])
  })
}

test "with no time zone, a home is called fine just if it would be in every zone" {
  mondays = night_light(`{"condition": "time", "weekday": "mon", "after": "20:00"}`)
  (ours, theirs) = each(
    (mondays, day_saver(by_day)),
    (mondays, day_saver(flat.days("TUE"))),
    (goodnight(300), flat.rule("Seven", "at 07:00", "lamp on")),
    (mondays, flat.rule("Charge", "away on", "plug on")),
    (mondays, flat.rule("Day saver", "lamp on", "lamp off", by_day, status: "DISABLED")),
  )
  in_flat(() => {
    var is_fine_anywhere = true
    for name in ["UTC", "Asia/Tokyo", "America/Chicago"] {
      Peers.openhab_root = flat.fill(`{"timezone": "$0"}`, [name])
      if not is_all_clear(run_in_flat([ours], [theirs])) { is_fine_anywhere = false }
    }

    Peers.openhab_root = `{}`
    expect is_all_clear(run_in_flat([ours], [theirs])) == is_fine_anywhere
  })
}

test "openHAB's zone may be an offset, and an unknown one counts as none" {
  in_flat(() => {
    Peers.openhab_root = `{"timezone": "GMT+01:00"}`
    expect has_one_conflict(run_in(lit_by_night()), "Possible")

    Peers.openhab_root = `{"timezone": "Nowhere/Land"}`
    expect has_just_a_line(run_in(lit_by_night()), ["openHAB", "UTC", "assumed"])
  })
}

test "openHAB's times of day are moved to Home Assistant's clock" {
  evening = routine("Evening", `{"trigger": "time", "at": "20:00"}`, [turn("lamp on")])
  bed = flat.rule("Bed", "at 22:00", "lamp off")
  in_flat(() => {
    expect is_all_clear(run_in_flat([evening], [bed]))

    Peers.openhab_root = `{"timezone": "GMT+02:00"}`
    run = run_command("")
    expect has_one_conflict(run, "Possible")
    for name in ["Evening", "Bed"] {
      expect sentence_for(run, name).starts_with("  When the clock reaches 20:00, ")
    }
  })
}

// ## Brightness

// `watched` is the entity whose every change sets it off, or else it's Motion turning on.
fn dimmer(action: Str, watched: Str?) -> Automation {
  trigger = if watched is some(id) { "\"{id}\"" } else { `"binary_sensor.motion", "to": "on"` }
  config = `{"triggers": {"trigger": "state", "entity_id": $0}, "actions": $1}`
  Automation { name: "Dim", config: flat.fill(config, [trigger, action]) }
}

const to_30_percent =
  `{"action": "light.turn_on", "entity_id": "light.lamp", "data": {"brightness_pct": 30}}`

fn brightener(change: Str, level: Str) -> Text { flat.rule("Bright", change, "lamp {level}") }

const brightness_fight: [Str] = [`"Dim"`, `"Bright"`, `"Lamp"`, "brightness isn't followed"]

test "rules may fight over a lamp's brightness, if its changes set one of them off" {
  dim_it = dimmer(to_30_percent, watched: "light.lamp")
  in_flat(() => {
    expect has_just_a_line(run_in_flat([dim_it], [brightener("lamp any", "80")]), brightness_fight)
    expect is_all_clear(run_in_flat([dim_it], [brightener("lamp any", "30")]))
    expect is_all_clear(
      run_in_flat([dimmer(to_30_percent, watched: none)], [brightener("motion on", "80")])
    )
  })
}

// Each of these sets the lamp to 30%.
const ways_to_dim: [Str] = [
  to_30_percent,
  `{"action": "light.turn_on", "entity_id": "light.lamp", "data": {"brightness": 77}}`,
  `{"action": "light.turn_on", "entity_id": "group.all", "data": {"brightness": "76"}}`,
  `{"type": "turn_on", "device_id": "d", "entity_id": "light.lamp", "brightness_pct": 30}`,
  `{"scene": "scene.film"}`,
]

test "however a brightness is set, there's a line just if it differs and a rule sees the change" {
  Peers.scene = `{"entities": {"light.lamp": {"state": "on", "brightness": 77}}}`
  action = each(ways_to_dim)
  (watched, change, is_seen) = each<(Str?, Str, Bool)>(
    ("light.lamp", "motion on", true),
    (none, "lamp any", true),
    ("switch.plug", "lamp on", false),
  )
  levels: [(Str, Bool)] = [
    ("80", true),
    ("30,30,0.4", true),
    ("30", false),
    ("80,80,30.2", false),
    ("on", false),
  ]
  in_flat(() => {
    for (level, differs) in levels {
      run = run_in_flat([dimmer(action, watched)], [brightener(change, level)])
      expect if is_seen and differs {
        has_just_a_line(run, brightness_fight)
      } else {
        is_all_clear(run)
      }
    }
  })
}
