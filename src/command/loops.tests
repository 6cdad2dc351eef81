// Loops, and the rules that it takes to keep one going.
import server/scenarios { CommandResult, Peers, run_command }
import ../main { with_hubs }
import ./flat { Automation, branch, delay, given, routine, toggle, turn, when }
import ./hubs { Hubs, in_flat, run_in_flat }
import ./outcomes { has_just_a_line, has_one_conflict, has_one_loop, is_all_clear }
import ./stock { at_night, by_day, chase, is_away, keep_lit, one_lap, save }

with scenarios
with Peers = Hubs {}

test "a loop that's split between the services is found" {
  with_hubs(() => {
    run = run_command("")
    expect run.exit_code == 1 and run.stdout.contains("1. Possible loop across both services")
  })
}

fn dim(conditions: Str = "") -> Text { flat.rule("Dim", "lamp on", "lamp 50", conditions) }

test "a loop is told with the rule that switches its lamp back" {
  in_flat(() => {
    run = run_in_flat([save()], [dim()], one_lap)
    expect run.exit_code == 1 and run.stdout.lines()[1..].join("\n") == """
      Found 1 loop and 0 conflicts.

      1. Observed loop across both services
        When "Lamp" turns on, the Home Assistant rule "Save" turns "Lamp" off.
        When "Lamp" turns on, the openHAB rule "Dim" turns "Lamp" on.
        That starts the same chain again.
        "Lamp" is "Lamp" in openHAB, since both have the address 001788000001.
        The history shows every step, starting on 2027-02-28 (UTC):
          12:00:00 "Lamp" turns on
          12:00:01 "Lamp" turns off
          12:00:02 "Lamp" turns on
        Suggestion: disable the openHAB rule "Dim" ("Dim").
      """
    expect has_one_loop(run_in_flat([save()], [dim()], one_lap[..2]), "Possible")
  })
}

test "there's no loop if the rule that switches the lamp back can't run along with it" {
  at_home = flat.item_is("away off")
  in_flat(() => {
    expect is_all_clear(run_in_flat([save(is_away)], [dim(at_home)]))
    expect is_all_clear(run_in_flat([save(at_night)], [dim(by_day)]))
  })
}

test "an automation that ignores its trigger while it waits doesn't keep a loop going" {
  (mode, is_loop) = each(("", false), ("single", false), ("restart", true), ("parallel", true))
  throttled = routine("Save", when("lamp on"), [turn("lamp off"), delay(300)], mode: mode)
  in_flat(() => {
    run = run_in_flat([throttled], [keep_lit()])
    expect if is_loop { has_one_loop(run, "Possible") } else { has_one_conflict(run, "Possible") }
  })
}

test "a loop through two devices is told with the rules that switch each back" {
  followers: List<Text> = [
    flat.rule("Plug follows", "lamp on", "plug on"),
    flat.rule("Lamp follows", "plug on", "lamp on"),
  ]
  savers: List<Automation> = [save(), flat.automation("Save more", "plug on", "plug off")]
  in_flat(() => {
    run = run_in_flat(savers, followers)
    expect has_one_loop(run, "Possible")
    for name in ["Plug follows", "Lamp follows", "Save", "Save more"] {
      expect run.stdout.count("rule \"{name}\" turns") == 1
    }

    expect is_all_clear(run_in_flat([], followers))
  })
}

// ## Through a toggle

fn button() -> Automation { routine("Button", when("plug on"), [toggle("lamp")]) }

fn pulse(name: Str, change: Str) -> Text { flat.rule(name, change, "plug on then plug off") }

// From 12:00:00, Lamp changes every 3 seconds, and Plug turns on and off in between.
fn pulses() -> List<Text> {
  List.filled_by(60, second => {
    change = ["lamp on", "plug on", "plug off", "lamp off", "plug on", "plug off"][second % 6]
    "{change} 12:00:{second.zero_pad(2)}"
  })
}

test "a loop may go through a toggle one way, and then the other" {
  names = each<List<Str>>(["Pulse"], ["Pulse on", "Pulse off"])
  theirs =
    names.map(name => pulse(name, name.cut(' ').1.map(state => "lamp {state}") else "lamp any"))
  events = pulses()
  in_flat(() => {
    for (count, status) in [(60, "Observed"), (0, "Possible"), (6, "Possible")] {
      run = run_in_flat([button()], theirs, events[..count].map(event => event[..]))
      expect has_one_loop(run, status)
      expect (names + ["Button"]).all(name => run.stdout.contains("rule \"{name}\" t"))
    }
  })
}

test "but not if nothing switches the toggle's trigger back" {
  only_on = flat.rule("Pulse", "lamp any", "plug on")
  in_flat(() => { expect is_all_clear(run_in_flat([button()], [only_on])) })
}

// ## Devices that copy each other

// Home Assistant makes Plug follow Lamp, and openHAB makes Lamp follow Plug.
fn run_mirrored(events: [Str]) -> CommandResult {
  run_in_flat(
    [
      flat.automation("Plug on", "lamp on", "plug on"),
      flat.automation("Plug off", "lamp off", "plug off"),
    ],
    [flat.rule("Lamp on", "plug on", "lamp on"), flat.rule("Lamp off", "plug off", "lamp off")],
    events,
  )
}

test "mirrored devices are a loop if the history shows them chasing each other" {
  in_flat(() => {
    run = run_mirrored(chase)
    expect run.exit_code == 1 and run.stdout.lines()[1..].join("\n") == """
      Found 1 loop and 0 conflicts.

      1. Observed loop across both services
        When "Lamp" turns on, the Home Assistant rule "Plug on" turns "Plug" on.
        When "Plug" turns on, the openHAB rule "Lamp on" turns "Lamp" on.
        When "Lamp" turns off, the Home Assistant rule "Plug off" turns "Plug" off.
        When "Plug" turns off, the openHAB rule "Lamp off" turns "Lamp" off.
        So after a quick flick, the "on" and the "off" chase each other round.
        "Lamp" is "Lamp" in openHAB, since both have the address 001788000001.
        "Plug" is "Plug" in openHAB, since both have the address 001788000002.
        The history shows every step, starting on 2027-02-28 (UTC):
          12:00:00 "Lamp" turns on
          12:00:01 "Lamp" turns off
          12:00:02 "Plug" turns on
          12:00:03 "Plug" turns off
          12:00:04 "Lamp" turns on
          12:00:05 "Lamp" turns off
        Suggestion: disable the openHAB rule "Lamp off" ("Lamp off").
      """
  })
}

test "otherwise they're fine, unless one has no history" {
  in_flat(() => {
    expect is_all_clear(run_mirrored(chase[..5]))
    expect is_all_clear(run_mirrored([
      "lamp on 12:00:00", "plug on 12:00:01", "lamp off 12:05:00", "plug off 12:05:01",
    ]))
    for events in [chase[..0], chase[..2]] {
      expect has_just_a_line(run_mirrored(events), [
        `"Lamp"`,
        `"Plug"`,
        "chase couldn't be ruled out",
      ])
    }
  })
}

test "one rule may copy both changes, by a branch" {
  follow = routine("Follow", when("lamp any"), [
    branch(given("lamp on"), turn("plug on"), turn("plug off")),
  ])
  back: List<Text> = [
    flat.rule("Lamp on", "plug on", "lamp on"),
    flat.rule("Lamp off", "plug off", "lamp off"),
  ]
  in_flat(() => {
    run = run_in_flat([follow], back, chase)
    expect has_one_loop(run, "Observed") and run.stdout.count("  When ") == 4
    expect has_just_a_line(run_in_flat([follow], back), ["chase couldn't be ruled out"])
  })
}
