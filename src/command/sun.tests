// All the rules of a quick loop have the same sun.
import server/scenarios { CommandResult, Peers }
import ./flat { Automation, branch, delay, given, joined, routine, state_is, turn, when }
import ./hubs { Hubs, in_flat, run_in_flat }
import ./outcomes {
  caveats_with, has_just_a_line, has_one_conflict, has_one_loop, in_home_assistant, unread_in,
}
import ./stock { after_sunset, chase, one_lap }

with scenarios
with Peers = Hubs {}

fn night_and_day(night: Str, day: Str, events: [Str] = []) -> CommandResult {
  automations: List<Automation> = [
    flat.automation("Night", "lamp off", "lamp on", night),
    flat.automation("Day", "lamp on", "lamp off", day),
  ]
  run_in_flat(automations, [], events)
}

test "a rule for when the sun is down doesn't loop with one for when it's up" {
  (below, above) = (state_is("sun.sun", "below_horizon"), state_is("sun.sun", "above_horizon"))
  in_flat(() => {
    expect has_just_a_line(night_and_day(below, above), [unread_in("Night")])
    expect has_one_loop(night_and_day(below, below), "Possible", in_home_assistant)
  })
}

test "nor do the two sides of one question about the sun" {
  outside =
    routine("Outside", when("lamp any"), [branch(after_sunset, turn("lamp on"), turn("lamp off"))])
  in_flat(() => {
    for events in [one_lap[..0], one_lap] {
      expect has_just_a_line(run_in_flat([outside], [], events), [unread_in("Outside")])
    }
  })
}

test "a night rule and a day rule are a conflict in doubt, until the history shows it" {
  (below, above) = (state_is("sun.sun", "below_horizon"), state_is("sun.sun", "above_horizon"))
  doubt: [Str] = [`conflict over "Lamp" if their times overlap`]
  in_flat(() => {
    expect has_just_a_line(night_and_day(below, above), doubt)

    seen = night_and_day(below, above, one_lap)
    expect has_one_conflict(seen, "Observed", in_home_assistant)
    expect caveats_with(seen, doubt).is_empty()
  })
}

test "a night that's after sunset or before sunrise doesn't loop with a day that's neither" {
  dark: [Str] = [after_sunset, `{"condition": "sun", "before": "sunrise"}`]
  in_flat(() => {
    expect has_just_a_line(night_and_day(joined("or", dark), joined("not", dark)), [
      unread_in("Night"),
    ])
    expect has_one_loop(
      night_and_day(joined("or", dark), joined("not", dark[..1])),
      "Possible",
      in_home_assistant,
    )
  })
}

test "a loop can't rely on another branch being missed under a sky that it doesn't have" {
  below = state_is("sun.sun", "below_horizon")
  steps: List<Text> = [branch(below, turn("guest off")), turn("lamp off")]
  saving = routine("Save", when("lamp on"), steps, given("guest on"))
  (sun, is_loop) = each(("below_horizon", false), ("above_horizon", true))
  keep = flat.automation("Keep lit", "lamp off", "lamp on", state_is("sun.sun", sun))
  in_flat(() => {
    expect has_one_loop(run_in_flat([saving, keep], []), "Possible", in_home_assistant) == is_loop
  })
}

test "a chase can't need the sun both up and down either" {
  (sun, is_loop) = each(("below_horizon", true), ("above_horizon", false))
  copies = ["on", "off"].flat_map(state => [
    flat.automation("Plug {state}", "lamp {state}", "plug {state}", state_is("sun.sun", sun)),
    flat.automation(
      "Lamp {state}",
      "plug {state}",
      "lamp {state}",
      state_is("sun.sun", "below_horizon"),
    ),
  ])
  in_flat(() => {
    run = run_in_flat(copies, [], chase)
    expect if is_loop {
      run.stdout.contains("1. Observed loop")
    } else {
      has_just_a_line(run, [unread_in("Plug on")])
    }
  })
}

test "a delay that comes before two of a loop's orders only counts once" {
  (wait, is_loop) = each((1799, false), (1800, true))
  halves = [("lamp", "plug", "below"), ("plug", "lamp", "above")].map(((from, to, sun)) => {
    steps: List<Text> = [delay(wait), turn("{from} off"), turn("{to} on")]
    routine(sun, when("{from} on"), steps, state_is("sun.sun", "{sun}_horizon"))
  })

  in_flat(() => {
    expect has_one_loop(run_in_flat(halves, []), "Possible", in_home_assistant) == is_loop
  })
}

// ## Against a model of the sky

// What's so at some time of day. The sun conditions are taken to have nothing to do with each
// other.
data Sky { is_sun_down: Bool, is_after_sunset: Bool, is_after_dusk: Bool }

// A condition, and then how it's put.
type SkyFact = below | above | below_for_a_while | sunset | sunset_with_alias | dusk

type Phrasing = plain | negated | twice_negated | with_guest | or_guest | not_or_guest

type Place = own | step | then | otherwise

data SkyCondition { fact: SkyFact, phrasing: Phrasing, place: Place }

fn SkyFact.json(self) -> Text {
  match self {
    :below => state_is("sun.sun", "below_horizon")
    :above => `{"condition": "state", "entity_id": ["sun.sun"], "state": ["above_horizon"]}`
    :below_for_a_while =>
      `{"condition": "state", "entity_id": "sun.sun", "state": "below_horizon", "for": 600}`
    :sunset => after_sunset
    :sunset_with_alias => `{"alias": "Dark", "after": "sunset", "condition": "sun"}`
    :dusk => `{"condition": "sun", "after": "sunset", "after_offset": "00:30:00"}`
  }
}

// `has_lasted` is whether the sun has been where it is for a while.
fn SkyCondition.lets_run(self, sky: Sky, has_guest: Bool, has_lasted: Bool) -> Bool {
  fact = match @fact {
    :below => sky.is_sun_down
    :above => not sky.is_sun_down
    :below_for_a_while => sky.is_sun_down and has_lasted
    :sunset | :sunset_with_alias => sky.is_after_sunset
    :dusk => sky.is_after_dusk
  }

  holds = match @phrasing {
    :plain | :twice_negated => fact
    :negated => not fact
    :with_guest => fact and has_guest
    :or_guest => fact or has_guest
    :not_or_guest => not (fact or has_guest)
  }

  holds != (@place is :otherwise)
}

// Each rule has a guest of its own, whose state can't be read.
fn SkyCondition.automation(self, name: Str, change: Str, wait: Int, order: Str) -> Automation {
  (fact, guest) = (@fact.json(), state_is("person.{name}", "home"))
  asked = match @phrasing {
    :plain => fact
    :negated => joined("not", [fact])
    :twice_negated => joined("not", [joined("not", [fact])])
    :with_guest => joined("and", [guest, fact])
    :or_guest => joined("or", [fact, guest])
    :not_or_guest => joined("not", [joined("or", [guest, fact])])
  }

  steps = "{delay(wait)}, {turn(order)}"
  match @place {
    :own => routine(name, when(change), [steps], asked)
    :step => routine(name, when(change), [asked, steps])
    :then => routine(name, when(change), [branch(asked, steps)])
    :otherwise => routine(name, when(change), [branch(asked, "", steps)])
  }
}

test "a loop is reported just if some sky lets both of its rules run, or it takes an hour" (
  night: SkyCondition,
  day: SkyCondition,
  is_slow: Bool,
) {
  skies = List.filled_by(8, bits => Sky {
    is_sun_down: (bits & 1) != 0,
    is_after_sunset: (bits & 2) != 0,
    is_after_dusk: (bits & 4) != 0,
  })

  can_loop = skies.any(sky => [night, day].all(condition => {
    [false, true].any(has_guest => {
      [false, true].any(has_lasted => condition.lets_run(sky, has_guest, has_lasted))
    })
  }))

  automations: List<Automation> = [
    night.automation("night", "lamp off", 1800, "lamp on"),
    day.automation("day", "lamp on", if is_slow { 1800 } else { 1799 }, "lamp off"),
  ]
  in_flat(() => {
    run = run_in_flat(automations, [])
    expect if can_loop or is_slow {
      has_one_loop(run, "Possible", in_home_assistant)
    } else {
      has_just_a_line(run, [unread_in("night")])
    }
  })
}
