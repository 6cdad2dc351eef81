// Conflicts that are in doubt, since a time limit couldn't be read.
import server/scenarios { CommandResult, Peers }
import ./flat { Automation, branch, joined, routine, state_is, template, turn, when }
import ./hubs { Hubs, ask_about, in_flat, run_in_flat }
import ./outcomes { caveats_with, has_just_a_line, has_one_conflict, is_all_clear, one_other }
import ./stock { after_sunset, at_night, by_day, day_saver, is_away, night_light, office_hours }

with scenarios
with Peers = Hubs {}

const undone_at_dusk: [Str] = ["motion on 16:30:00", "lamp on 16:30:01", "lamp off 16:30:02"]

const night_in_doubt: List<Text> = [
  `The Home Assistant rule "Night light" and the openHAB rule "Day saver" conflict over "Lamp" `
    + "if their times overlap.",
]

test "only the history can show that sunset falls within a day rule's hours" {
  dusk = night_light(after_sunset)
  in_flat(() => {
    expect has_just_a_line(run_in_flat([dusk], [day_saver(by_day)]), night_in_doubt)
    expect has_one_conflict(run_in_flat([dusk], [day_saver(by_day)], undone_at_dusk), "Observed")
    expect has_one_conflict(run_in_flat([dusk], [day_saver("")]), "Possible")
  })
}

test "a schedule, a time-of-day sensor or a template may keep a rule to the night" {
  limit = each(
    state_is("schedule.night", "on"),
    state_is("binary_sensor.night", "on"),
    template(`{{ now().hour >= 22 }}`),
  )
  in_flat(() => {
    expect has_just_a_line(run_in_flat([night_light(limit)], [day_saver(by_day)]), night_in_doubt)
    expect has_one_conflict(
      run_in_flat([night_light(limit)], [day_saver(by_day)], undone_at_dusk),
      "Observed",
    )

    with_guest = night_light(template(`{{ is_state('person.guest', 'home') }}`))
    expect has_one_conflict(run_in_flat([with_guest], [day_saver(by_day)]), "Possible")
  })
}

test "a time-of-day sensor's state is still a condition" {
  automations: List<Automation> = [
    flat.automation("Keep lit", "lamp off", "lamp on", state_is("binary_sensor.night", "on")),
    flat.automation("Save", "lamp on", "lamp off", state_is("binary_sensor.night", "off")),
  ]
  in_flat(() => { expect is_all_clear(run_in_flat(automations, [])) })
}

fn ephemeris(kind: Str) -> Text {
  flat.fill(`{"type": "ephemeris.$0Condition", "configuration": {}}`, [kind])
}

const unreadable_times: [Str] = [
  after_sunset,
  `{"condition": "state", "entity_id": "sun.sun", "state": "below_horizon"}`,
  `{"condition": "numeric_state", "entity_id": "sun.sun", "attribute": "elevation", "below": 4}`,
  `{"condition": "time", "after": "input_datetime.bed"}`,
  `{"condition": "time", "before": "sensor.dawn", "weekday": "sun"}`,
  `{"or": [{"condition": "time", "after": "22:00"}, "{{ x }}"]}`,
]

test "no time that can't be read is taken to overlap another, however it's nested" {
  time = each(unreadable_times)
  nestings: List<Text> = [
    time,
    joined("not", [time]),
    joined("and", [is_away, time]),
    "\{\"condition\": [{time}]\}",
    joined("or", [is_away, joined("and", [time, office_hours])]),
  ]
  in_flat(() => {
    for nested in nestings {
      for theirs in [copy by_day, ephemeris("Holiday")] {
        expect has_just_a_line(
          run_in_flat([night_light(nested)], [day_saver(theirs)]),
          night_in_doubt,
        )
      }

      expect has_one_conflict(run_in_flat([night_light(nested)], [day_saver("")]), "Possible")
    }
  })
}

test "a time that shares an `or` or a `not` with another condition isn't guessed at" {
  mixed = night_light(joined(each("or", "not"), [office_hours, is_away]))
  in_flat(() => {
    expect has_just_a_line(run_in_flat([mixed], [day_saver(by_day)]), night_in_doubt)
  })
}

test "openHAB's calendar isn't guessed at" {
  calendar = ephemeris(each("Holiday", "Weekday", "Weekend", "Dayset"))
  in_flat(() => {
    expect has_just_a_line(
      run_in_flat([night_light(at_night)], [day_saver(calendar)]),
      night_in_doubt,
    )
    expect has_one_conflict(run_in_flat([night_light("")], [day_saver(calendar)]), "Possible")
  })
}

test "a condition that can't be read, but isn't a time, still allows a conflict" {
  unknown =
    night_light(each(`"{{ x }}"`, joined("or", [is_away, is_away]), joined("not", [is_away])))
  in_flat(() => {
    run = run_in_flat([unknown], [day_saver(by_day)])
    expect has_one_conflict(run, "Possible")
  })
}

// ## Over one device of several

fn run_air_and_still(limit: Str, events: [Str]) -> CommandResult {
  airing = routine("Air", when("motion on"), [turn("fan on"), branch(limit, turn("plug on"))])
  at_noon = flat.rule("Still", "motion on", "fan off then plug off", flat.hours("11:00", "14:00"))
  run_in_flat([airing], [at_noon], events)
}

const fan_undone: [Str] = ["motion on 12:00:00", "fan on 12:00:01", "fan off 12:00:02"]

const doubt_over_plug: [Str] = [`conflict over "Plug" if their times overlap`]

test "a device that's in doubt gets a line, though the same rules conflict over another" {
  limit = each(copy after_sunset, state_is("binary_sensor.night", "on"))
  (events, status) = each<(List<Str>, Str)>((copy fan_undone, "Observed"), ([], "Possible"))
  in_flat(() => {
    full = run_air_and_still(limit, events)
    expect has_one_conflict(full, status) and full.stdout.contains(`So "Fan" is told`)
    expect not full.stdout.contains("The same rules")
    expect caveats_with(full, doubt_over_plug).size == 1

    plug = ask_about("Plug")
    expect plug.exit_code == 0 and caveats_with(plug, doubt_over_plug).size == 1
    expect plug.stdout.contains(
      `Found no loops or conflicts for "Plug" in what could be checked.` + one_other
    )
  })
}

test "it's told with the other if the history shows it too" {
  in_flat(() => {
    full = run_air_and_still(after_sunset, fan_undone + ["plug on 12:00:01", "plug off 12:00:02"])
    expect has_one_conflict(full, "Observed") and caveats_with(full, doubt_over_plug).is_empty()
    expect full.stdout.contains(`The same rules do this with "Plug" too.`)
  })
}
