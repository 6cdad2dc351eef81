// Home Assistant's `if`, `choose`, `stop` and conditions as steps.
import server/scenarios { CommandResult, Peers }
import ./flat {
  Automation, between, branch, choose, delay, fired, given, joined, routine, template, turn, when,
}
import ./hubs { Hubs, in_flat, run_in_flat }
import ./outcomes {
  caveats_with, has_just_a_line, has_one_conflict, has_one_loop, is_all_clear, sentence_for,
}
import ./stock { after_sunset, keep_lit, one_lap, wait_for_ever, walk }

with scenarios
with Peers = Hubs {}

fn plug_against_fan() -> List<Text> {
  [flat.rule("Light", "plug on", "lamp on"), flat.rule("Dark", "fan on", "lamp off")]
}

fn run_either(steps: [Text]) -> CommandResult {
  run_in_flat([routine("Either", when("motion on"), steps)], plug_against_fan())
}

// ## Which branch is taken

test "an option that's for one trigger isn't taken for another" {
  (seen, gone, has_ids) = each((`"seen"`, `"gone"`, true), ("0", `"1"`, false))
  (on_id, off_id) = if has_ids { (seen, gone) } else { ("", "") }
  triggers = "{when("motion on", on_id)}, {when("motion off", off_id)}"
  hall = routine("Hall", triggers, [
    choose([(fired(seen), turn("lamp on")), (fired(gone), turn("lamp off"))]),
  ])
  in_flat(() => {
    expect is_all_clear(run_in_flat([hall], [walk("lamp on")]))
    run = run_in_flat([hall], [walk("lamp off")])
    expect has_one_conflict(run, "Possible")
    expect sentence_for(run, "Hall").ends_with("if the trigger is \"{seen.replace("\"", "")}\".")

    only_when_gone = routine("Hall", triggers, [turn("lamp on")], conditions: fired(gone))
    expect is_all_clear(run_in_flat([only_when_gone], [walk("lamp off")]))
  })
}

test "a chain may go through two options of one rule, and two triggers of one change are two runs" {
  options: List<(Text, Text)> = [(fired("0"), turn("plug on")), (fired("1"), turn("fan on"))]
  lamp_off = flat.rule("Dark", "fan on", "lamp off")
  in_flat(() => {
    relay = routine("Relay", "{when("motion on")}, {when("plug on")}", [choose(options)])
    expect has_one_conflict(run_in_flat([relay], [lamp_off, walk("lamp on")]), "Possible")

    twice = routine("Twice", "{when("motion on")}, {when("motion on")}", [choose(options)])
    expect has_one_conflict(run_in_flat([twice], plug_against_fan()), "Possible")
  })
}

fn hall_by_hours(first: Str) -> Automation {
  options: List<(Text, Text)> = [
    (first, turn("plug on")),
    (between("18:00", "08:00"), turn("lamp on")),
  ]
  routine("Hall", when("motion on"), [choose(options, turn("fan on"))])
}

test "an option is only taken in the hours that those before it leave" {
  hall = hall_by_hours(between("22:00", "06:00"))
  at_dawn = walk("lamp off", flat.hours("05:00", "07:00"))
  in_flat(() => {
    expect is_all_clear(run_in_flat([hall], [walk("lamp off", flat.hours("23:00", "05:00"))]))
    expect has_one_conflict(run_in_flat([hall], [at_dawn]), "Possible")
    expect is_all_clear(run_in_flat([hall], [walk("fan off", flat.hours("18:00", "08:00"))]))
    expect has_just_a_line(run_in_flat([hall_by_hours(after_sunset)], [at_dawn]), [
      `conflict over "Lamp" if their times overlap`,
    ])
  })
}

test "the two sides of an `if` don't conflict with each other, but one may with what follows" {
  (guest, plug, fan) = (given("guest on"), turn("plug on"), turn("fan on"))
  at_home = template(`{{ is_state('person.guest', 'home') }}`)
  in_flat(() => {
    expect is_all_clear(run_either([branch(guest, plug, fan)]))
    expect has_just_a_line(run_either([branch(at_home, plug, fan)]), [`"Either"`, "template"])
    expect has_one_conflict(run_either([branch(guest, plug), fan]), "Possible")

    opposites: List<Text> = [branch(guest, plug), branch(joined("not", [guest]), fan)]
    expect has_just_a_line(run_either(opposites), [`"Either"`, `"not"`])
  })
}

test "one failed condition is enough for `else`, or to get past a `stop`" {
  both = "{given("guest on")}, {given("plug on")}"
  (fan, off) = (turn("fan on"), turn("lamp off"))
  (steps, waits) = each<(List<Text>, Bool)>(
    ([branch(both, fan, off)], false),
    ([branch(both, fan + `, {"stop": "guests"}`), off], false),
    ([branch(both, "{wait_for_ever}, {fan}", off)], true),
  )
  save = routine("Save", when("lamp on"), steps)
  for_guests = keep_lit(flat.item_is("guest on"))
  in_flat(() => {
    run = run_in_flat([save], [for_guests])
    expect has_one_loop(run, "Possible")
    expect sentence_for(run, "Save").ends_with(`turns "Lamp" off, if "Plug" is off.`)
    expect caveats_with(run, [""]) == caveats_with(run, ["wait_template"])
    expect caveats_with(run, [""]).is_empty() == not waits

    neither =
      run_in_flat([save], [keep_lit("{flat.item_is("guest on")}, {flat.item_is("plug on")}")])
    expect if waits { has_just_a_line(neither, ["wait_template"]) } else { is_all_clear(neither) }

    for (plug, status) in [("plug off 09:00:01", "Observed"), ("plug on 09:00:01", "Possible")] {
      expect has_one_loop(
        run_in_flat([save], [for_guests], one_lap + ["guest on 09:00:01", plug]),
        status,
      )
    }
  })
}

test "a condition after a delay is looked up in the history at the time that it's reached" {
  timer = routine("Timer", when("lamp on"), [delay(300), given("motion off"), turn("lamp off")])
  lap: [Str] = ["lamp on 12:00:00", "lamp off 12:05:00", "lamp on 12:05:01"]
  (from, to, status) = each(
    ("motion on 11:59:00", "motion off 12:01:00", "Observed"),
    ("motion on 12:04:00", "motion off 12:06:00", "Possible"),
  )
  in_flat(() => {
    expect has_one_loop(run_in_flat([timer], [keep_lit()], lap + [from, to]), status)
  })
}

// ## What can't be followed

test "a branch's unread condition isn't said to limit the rule's other orders" {
  save = routine("Save", when("lamp on"), [branch(`"{{ x }}"`, turn("fan on")), turn("lamp off")])
  in_flat(() => {
    expect sentence_for(run_in_flat([save], [keep_lit()]), "Save").ends_with(`turns "Lamp" off.`)
  })
}

test "a rule with too many ways through it is named" {
  steps = List.filled_by(9, at => branch(template("sensor {at}"), delay(2.pow(at))))
  in_flat(() => {
    expect has_just_a_line(run_either(steps), [`"Either"`, "too many to follow"])
    expect caveats_with(run_either(steps[..8]), ["too many"]).is_empty()
  })
}
