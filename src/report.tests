import random
import zone { Zone }
import ./devices { Device, Identifier, Listing }
import ./problems { Finding }
import ./rules { Cause, DeviceState, Gap, Rule, State }
import ./shorthand
import ./timeline { Sample }
import ./wording { quoted }

fn listing(name: Str, identifiers: List<Identifier> = []) -> Listing {
  Listing { key: name, name, kind: :switchable, identifiers }
}

// In the shorthand, the lamp is a, the door b, the fans c and d, and the relays e and f.
fn report_on(lines: [Str]) -> Report {
  devices: List<Device> = [
    :linked(listing("Lamp", [:serial("acme", "A17")]), listing("Bulb", [:serial("acme", "A17")])),
    :single(:home_assistant, listing("Door")),
    :single(:home_assistant, listing("Fan")),
    :single(:openhab, listing("fan")),
    :single(:home_assistant, listing("Left", [:address("0017880102ab")])),
    :single(:openhab, listing("Relay 1", [:address("0017880102ab")])),
  ]
  home = Home { devices, rules: shorthand.parse(lines), zone: Zone.new_utc() }
  Report {
    home,
    search: problems.search(home.rules),
    history: History(home.zone),
    history_length: 24h,
  }
}

fn Report.printed(self) -> Text { @text(@verdict()) }

// The device is off at first, and then changes each second.
fn flips(count: Int) -> List<Sample> {
  List.filled_by(count + 1, at => Sample {
    at: Moment.epoch() + 1s * at,
    state: if at % 2 == 0 { :off } else { :on },
  })
}

test "an observed loop is told step by step" {
  var report = report_on(["a+ if b- 22..6 -> a-", "a- -> 2s a~"])
  report.history.record(:home_assistant, 0, flips(3))
  expect report.printed() == """
    Home Assistant has 4 on/off devices and 1 enabled rule. openHAB has 3 on/off devices and 1 enabled rule. They share 1 device.
    Found 1 loop and 0 conflicts.

    1. Observed loop across both services
      When "Lamp" turns on, the Home Assistant rule "a+ if b- 22..6 -> a-" turns "Lamp" off, if "Door" is off and it's within the rule's time window.
      When "Lamp" turns off, the openHAB rule "a- -> 2s a~" toggles "Lamp" on after 2 seconds.
      That starts the same chain again.
      "Lamp" is "Bulb" in openHAB, since both have the serial number "A17".
      The history shows every step, starting on 1970-01-01 (UTC):
        00:00:01 "Lamp" turns on
        00:00:02 "Lamp" turns off
        00:00:03 "Lamp" turns on
      Suggestion: disable the openHAB rule "a- -> 2s a~" ("rule1").

    """
}

test "a step's sentence has the conditions of the branch that it takes, and no others" {
  text = report_on(["b+ -> ( c+ ? e+ : ) ( T ? : ?22..6 60s ?b- a+ )", "a+ -> a-"]).printed()
  expect text.contains(
    `turns "Lamp" on after 1 minute, if a condition fails that couldn't be checked ("T"), it's `
      + `within the branch's time window (from 22:00 to 06:00) and "Door" is off 1 minute into the `
      + "run.\n"
  )
}

test "a history that shows nothing is told apart from no history" {
  var report = report_on(["a+ -> a-", "a- -> a+"])
  expect report.printed().contains(`No history could be found for "Lamp"`)

  report.history.record(:home_assistant, 0, flips(2))
  expect report.printed().contains("1. Possible loop across both services")
  expect report.printed()
    .contains("The history of the last 24 hours doesn't show every step in order.")
}

test "observed problems come first, and then those across both services" {
  var report = report_on(["c~ -> c~", "@22 -> b+ e+", "@22 -> b- e-", "a~ -> a~"])
  report.history.record(:home_assistant, 0, flips(3))
  text = report.printed()
  expect text.lines().filter(line => line.get(1) == '.') == [
    "1. Observed loop within openHAB",
    "2. Possible conflict across both services",
    "3. Possible loop within Home Assistant",
  ]
  expect text.contains("When the clock reaches 22:00, the openHAB rule")
  expect text.contains(`So "Door" is told to turn on and off at the same moment.`)
  expect text.contains(`The same rules do this with "Left" too.`)
}

test "a suggestion says how many other problems its rule is in" {
  text = report_on(["b+ -> a+", "a+ -> a-", "c+ -> a+"]).printed()
  expect text.contains(`So the first rule's order to "Lamp" is undone at once.`)
  expect text.count(`"a+ -> a-" ("rule1"). It's also part of 1 other problem.`) == 2
}

test "a conflict that's left in doubt isn't counted, and doesn't sway a suggestion" {
  text = report_on(["b+ if 9..17 -> a+ c+", "b+ -> a-", "b+ if sun -> c-"]).printed()
  expect text.contains("Found 0 loops and 1 conflict.") and not text.contains("\n2.")
  expect text.contains(`Suggestion: disable the openHAB rule "b+ -> a-" ("rule1").` + "\n")
  expect text.contains(`"b+ if sun -> c-" conflict over "Fan" if their times overlap.`)
}

type Blindness = tangle | gap | namesake | double_relay

test "a home isn't simply called fine if something could be hiding a problem" {
  expect report_on(["b+ -> a+"]).printed().ends_with("\nFound no loops or conflicts.\n")

  var report = report_on(["b+ -> a+"])
  caveat = match each(Blindness.all) {
    :tangle => {
      report.search.tangles.push(problems.Tangle { rule_ids: [0], max_steps: 2 })
      "The rules are too tangled to follow chains of more than 2 steps through the Home Assistant "
        + `rule "b+ -> a+".`
    }
    :gap => {
      report.home.rules[0].gaps.push(Gap { part: :trigger, what: "sun" })
      `In the Home Assistant rule "b+ -> a+": the trigger "sun".`
    }
    :namesake => {
      report = report_on(["c+ -> c-", "d- -> d+"])
      `"fan" in openHAB were treated as different devices, since they only share a name.`
    }
    :double_relay => {
      report = report_on(["e+ -> e-", "f- -> f+"])
      "since the identifier that they share belongs to others too."
    }
  }

  expect report.printed().contains("Found no loops or conflicts in what could be checked.")
  expect report.printed().contains(caveat)
}

// ## Delays that cross from one window into another

type Hour = Int where 0 <= it < 24
data Hours { from: Hour, to: Hour }

fn Hours.has(self, hour: Int) -> Bool {
  if @from < @to { @from <= hour % 24 < @to } else { hour % 24 >= @from or hour % 24 < @to }
}

// How the second rule comes to give the opposite order, just as the first one's lands.
type Clash = undoing | held_trigger | later_time

test "a home is called fine just if no order ever meets its opposite, whatever the windows" (
  first: Hours,
  second: Hours,
  start: Hour,
  wait: Hour,
) {
  (clash, seconds) = (each(Clash.all), wait * 3600)
  (cause, answer) = match clash {
    :undoing => ("b+", "a+")
    :held_trigger => ("b+", "b+ {seconds}s")
    :later_time => ("@{start}", "@{(start + wait) % 24}")
  }

  report = report_on([
    "{cause} if {first.from}..{first.to} -> {seconds}s a+",
    "{answer} if {second.from}..{second.to} -> a-",
  ])
  hours = List.filled_by(24, hour => hour)
  collide = hours.any(hour => {
    (clash is not :later_time or hour == start) and first.has(hour) and second.has(hour + wait)
  })

  overlap = hours.any(hour => first.has(hour) and second.has(hour))
  expect report.is_all_clear() == not collide
  expect report.verdict().reported.size == if collide and overlap { 1 } else { 0 }
}

// ## Devices that copy each other

// The next device in a ring takes `lag` seconds to copy this one, and its rules may wait first. An
// inverted device is on while the first is off.
data Member { lag: Lag, waits: Bool, is_inverted: Bool }
type Lag = Int where 1 <= it <= 9
type Ring = List<Member> where 1 <= it.size <= 4

const ring_devices: [DeviceId] = [0, 1, 2, 4]

fn Member.wait(self) -> Int {
  if @waits { 30 } else { 0 }
}

fn ring_rules(ring: Ring) -> List<Rule> {
  var lines = List<Text>()
  for is_on in [true, false] {
    for at, member in ring {
      (cause, order) = (ring_word(ring, at, is_on), ring_word(ring, (at + 1) % ring.size, is_on))
      lines.push("{cause} -> {member.wait()}s {order}")
    }
  }

  shorthand.parse(lines.map(line => line[..]))
}

fn is_in_step(ring: Ring, at: Int) -> Bool { at == 0 or not ring[at].is_inverted }

fn ring_word(ring: Ring, at: Int, is_on: Bool) -> Text {
  "{Char(u8('a' + ring_devices[at]))}{if is_on == is_in_step(ring, at) { "+" } else { "-" }}"
}

// Switches the first device on, and off again after `flick`. Returns each device's samples, and
// whether orders were still under way after 40 changes.
fn flick_ring(ring: Ring, flick: Duration) -> (List<List<Sample>>, Bool) {
  start = Moment.epoch() + 1h
  var samples = List.filled_by(ring.size, at => {
    List.filled(1, Sample {
      at: Moment.epoch(),
      state: if is_in_step(ring, at) { :off } else { :on },
    })
  })

  var orders: List<(Moment, Int, Bool)> = [(start, 0, true), (start + flick, 0, false)]
  while not orders.is_empty() and samples.sum(each => each.size) < 40 {
    (now, at, is_on) = orders.remove(0)
    state: State = if is_on == is_in_step(ring, at) { :on } else { :off }
    if samples[at].last()?.state == state { continue }
    samples[at].push(Sample { at: now, state })
    orders.push((now + 1s * (ring[at].lag + ring[at].wait()), (at + 1) % ring.size, is_on))
    orders.sort()
  }

  (samples, not orders.is_empty())
}

test "a ring of copies is one observed loop if a flick never settles, and is fine if it does" (
  ring: Ring,
  seconds: u8,
) {
  (samples, never_settles) = flick_ring(ring, 1s * (seconds % 64) + 500ms)
  var report = report_on([])
  report.home.rules = ring_rules(ring)
  report.search = problems.search(report.home.rules)
  for at, of_device in samples {
    expect not report.is_all_clear() and report.verdict().reported.is_empty()
    report.history.record(:home_assistant, ring_devices[at], of_device)
  }

  expect report.printed().contains("1 loop and 0 conflicts.\n\n1. Observed loop") == never_settles
  expect report.is_all_clear() == not never_settles
}

test "devices that copy each other are told once, however many rules do the copying" {
  mirrored: [Str] = ["a+ -> b+", "b+ -> a+", "a- -> b-", "b- -> a-"]
  var report = report_on(mirrored + mirrored + ["a+ -> a+", "a- -> a-"])
  expect report.printed().count("A chase couldn't be ruled out") == 1

  ring: Ring = List.filled(2, Member { lag: 2, waits: false, is_inverted: false })
  for device, samples in flick_ring(ring, 1s).0 {
    report.history.record(:home_assistant, device, samples)
  }

  expect report.printed().contains("Found 1 loop and 0 conflicts.")
  expect report.printed().count("  When ") == 4
}

// ## Devices that have no identifier

test "unlinked devices with no identifier are named, if both services' rules use unlinked ones" {
  text = report_on(["b+ if e+ -> c+", "f+ -> a+"]).printed()
  expect text.count("identifier, so") == 1
  expect text.contains(`In Home Assistant, "Door" and "Fan" have no identifier, so they couldn't`)

  expect report_on(["b+ -> c+", "a+ -> a+"]).is_all_clear()
  expect report_on(["a+ -> a+", "d+ -> a+"]).is_all_clear()
}

type Letter = Int where 0 <= it <= 2
type Change = (Letter, Bool)
type Relays = List<(Change, Change)> where it.size <= 6

// Which services have an identifier for a device.
type Marked = both | home_assistant | openhab | neither

fn word(change: Change) -> Text {
  "{Char(u8('a' + change.0))}{if change.1 { "+" } else { "-" }}"
}

// Both services have the same three devices, under different names.
fn report_on_marked(relays: Relays, marks: [Marked; 3]) -> Report {
  listings = Service.all.map(service => List.filled_by(3, at => {
    is_marked = marks[at] is :both or marks[at].name == service.name
    listing("{service.name} {at}", if is_marked { [:address("{at}")] } else { [] })
  }))

  linked = devices.link(listings[0], listings[1])
  lines = relays.map(((cause, order)) => "{word(cause)} -> {word(order)}")
  var home = Home {
    devices: linked,
    rules: shorthand.parse(lines.map(line => line[..])),
    zone: Zone.new_utc(),
  }

  for at, (cause, order) in relays {
    edit rule = home.rules[at]
    ids = listings[Int(rule.service)].map(listed => {
      linked.find_where(device => device.listing(rule.service) == listed) else panic("it's listed")
    })

    rule.triggers[0].cause =
      :change(DeviceState { ..shorthand.device_state(word(cause)), device: ids[cause.0] })
    rule.orders[0].device = ids[order.0]
  }

  Report {
    home,
    search: problems.search(home.rules),
    history: History(home.zone),
    history_length: 24h,
  }
}

fn Report.is_all_clear(self) -> Bool { @printed().contains("Found no loops or conflicts.") }

test "losing identifiers never turns a home with a problem into one that's called fine" (
  relays: Relays,
  marks: [Marked; 3],
) {
  if not report_on_marked(relays, [:both; 3]).is_all_clear() {
    expect not report_on_marked(relays, marks).is_all_clear()
  }
}

// ## Doubt over several devices

// How a rule's order to one device comes to meet another's.
data Contest { is_in_doubt: Bool, is_in_history: Bool }

// The door sets off both rules, and the others are what they conflict over.
const contested: [DeviceId] = [0, 2, 4]

test "each device of a conflict is told if it's sure or was seen, and otherwise gets the line" (
  contests: [Contest; 3],
) {
  orders = List.filled_by(3, at => {
    order = "{Char(u8('a' + contested[at]))}+"
    if contests[at].is_in_doubt { "( sun ? {order} : )" } else { order }
  })

  var report = report_on(["b+ -> {orders.join(" ")}", "b+ if 0..1 -> a- c- e-"])
  report.history.record(:home_assistant, 1, flips(1))
  for at, contest in contests {
    later = flips(2).map(sample => Sample { ..sample, at: sample.at + 1s })
    if contest.is_in_history { report.history.record(:home_assistant, contested[at], later) }
  }

  for at, contest in contests {
    name = wording.device(report.home, contested[at])
    is_told = contest.is_in_history or not contest.is_in_doubt
    for text in [report.printed(), report.printed_for(contested[at])] {
      doubts = caveats_in(text).filter(line => line.contains("if their times overlap"))
      expect problems_in(text).count(each => each.contains(name)) == if is_told { 1 } else { 0 }
      expect doubts.count(line => line.contains(name)) == if is_told { 0 } else { 1 }
    }
  }

  expect report.printed().contains("Observed") == contests.any(each => each.is_in_history)
}

test "a device that's only in a form that's in doubt gets the line, though the conflict is told" {
  var report = report_on(["b+ c+ -> ( c- ? a+ : ?sun a+ )", "b+ c+ if 0..1 -> a-"])
  if each(false, true) {
    report.history.record(:home_assistant, 1, flips(1))
    report.history.record(:home_assistant, 2, [Sample { at: Moment.epoch() - 1h, state: :off }])
    report.history.record(:home_assistant, 0, flips(2)
      .map(sample => Sample { ..sample, at: sample.at + 1s }))
  }

  for text in [report.printed(), report.printed_for(0), report.printed_for(1)] {
    expect problems_in(text).size == 1 and caveats_in(text).is_empty()
  }

  expect problems_in(report.printed_for(2)).is_empty()
  expect report.printed_for(2).contains(`conflict over "Lamp" if their times overlap.`)
}

// ## Following the suggestions

// Which rule makes each change of a finding's chains, whichever step a loop is followed from.
fn links_of(finding: Finding, home: [Rule]) -> Set<(Text, Cause, DeviceState)> {
  Set.of(finding.links().map(step => (home[step.rule_id].key, step.trigger.cause, step.effect)))
}

test "once the rule that a report suggests is disabled, that chain is gone" (seed: u64) {
  var rng = random.new(seed), report = report_on([])
  for _ in 0..5 {
    report.home.rules = shorthand.draw(edit rng)
    report.search = problems.search(report.home.rules, work: 2000)
    report.history = History(report.home.zone)
    for device in 0..rng.below(4) {
      report.history.record(:home_assistant, device, flips(rng.below(8)))
    }

    verdict = report.verdict()
    adviser = Adviser(verdict.reported.map(entry => entry.problem))
    for entry in verdict.reported {
      (_, some(suggested)) = explanations.paragraph(report, 1, entry, adviser)
          .cut_text("Suggestion: ")
        else panic("every problem has a suggestion")
      left = report.home.rules.filter(rule => not suggested.contains("(\"{rule.key}\")"))
      expect left.size == report.home.rules.size - 1

      told = links_of(entry.finding(), report.home.rules)
      for problem in problems.search(left, work: 2000).problems {
        expect problem.findings.all(finding => links_of(finding, left) != told)
      }
    }
  }
}

// ## One device

fn Report.printed_for(self, device: DeviceId) -> Text {
  Report { ..copy self, scope: scope.around(device, @home.rules, @search) }.printed()
}

// Each problem's paragraph, without its number.
fn problems_in(text: Str) -> List<Text> {
  numbered = text.trim().split_text("\n\n").filter(each => each[0].is_digit())
  List.filled_by(numbered.size, at => {
    copy (numbered[at].strip_prefix("{at + 1}. ") else panic("problems are numbered from 1"))
  })
}

// Goes by what a reader sees, so it leaves out each step's conditions.
fn is_told_of(paragraph: Str, name: Str) -> Bool {
  paragraph.lines().any(line => {
    (line.starts_with("  When ") or line.starts_with("  The same rules"))
      and line.cut_text(", if ").0.contains(quoted(name))
  })
}

// Goes by the shorthand of the rules, and by the devices that a loop's paragraph tells of.
fn Report.flickering_with(self, paragraph: Str) -> List<DeviceId> {
  if not paragraph.lines()[0].contains(" loop ") { return [] }
  ids = List.filled_by(@home.devices.size, id => DeviceId(id))
  var moving = ids.filter(id => is_told_of(paragraph, @home.devices[id].name()))
  for _ in ids {
    orders = @home.rules.flat_map(rule => {
      (head, some(actions)) = rule.name.cut_text(" -> ") else panic("expected an arrow")
      is_set_off =
        head.cut_text(" if ").0.words().any(word => moving.any(id => word[0] == 'a' + id))
      actions.words().filter(_ => is_set_off).map(word => copy word)
    })

    moving += ids.filter(id => {
      letter = Char(u8('a' + id))
      orders.has("{letter}~") or (orders.has("{letter}+") and orders.has("{letter}-"))
    })
  }

  moving
}

fn Report.expect_each_device_to_get_its_problems(self) {
  all = problems_in(@printed())
  expect not @printed().contains("may flicker")
  for id, device in @home.devices {
    sentence = "\n  {quoted(device.name())} isn't part of this loop, but may flicker with it."
    told = problems_in(@printed_for(id))
    expect told.map(each => each.replace(sentence, ""))
      == all.filter(each => is_told_of(each, device.name()) or @flickering_with(each).has(id))
    expect told.all(each => each.contains(sentence) != is_told_of(each, device.name()))
  }
}

test "a device's report has just the paragraphs that tell of it, and the loops that it flickers with" (
  seed: u64,
) {
  var rng = random.new(seed), report = report_on([])
  for _ in 0..3 {
    report.home.rules = shorthand.draw(edit rng)
    report.search = problems.search(report.home.rules, work: 2000)
    report.history = History(report.home.zone)
    for device in 0..rng.below(4) {
      report.history.record(:home_assistant, device, flips(rng.below(8)))
    }

    report.expect_each_device_to_get_its_problems()
  }
}

test "that holds however far a flicker is passed on, from a loop or from a chase" (seed: u64) {
  var rng = random.new(seed)
  var lines =
    each<List<Text>>(["a+ -> a-", "a- -> a+"], ["a+ -> b+", "b+ -> a+", "a- -> b-", "b- -> a-"])
  for _ in 0..8 {
    from = rng.below(5)
    to = max(2, from + 1 + rng.below(min(2, 5 - from)))
    cause = "{Char(u8('a' + from))}{["+", "-", "~"][rng.below(3)]}"
    limit = ["", " 600s", " if f+", " if 9..17"][rng.below(4)]
    order = "{Char(u8('a' + to))}{["+", "-", "+", "-", "~"][rng.below(5)]}"
    lines.push("{cause}{limit} -> {["", "60s "][rng.below(2)]}{order}")
  }

  var report = report_on(lines.map(line => line[..]))
  ring: Ring = List.filled(2, Member { lag: 2, waits: false, is_inverted: false })
  for device, samples in flick_ring(ring, 1s).0 {
    report.history.record(:home_assistant, device, samples)
  }

  expect report.printed().contains("Observed loop")
  report.expect_each_device_to_get_its_problems()
}

fn caveats_in(text: Str) -> List<Text> {
  (text.cut_text("What couldn't be checked:\n").1 else "").lines().map(line => copy line)
}

// The letters of the devices whose reports keep the full report's line that has these words.
fn Report.keepers_of(self, words: Str) -> Text {
  [line] = caveats_in(@printed()).filter(each => each.contains(words)) else panic("one such line")
  var letters = ""
  for id in 0..@home.devices.size {
    if caveats_in(@printed_for(id)).has(line) { letters.push(u8('a' + id)) }
  }

  letters
}

test "a line that names rules is kept for the devices that they use" {
  doubtful = report_on(["b+ if 9..17 -> a+", "b+ if sun e+ -> a-", "a+ -> c+"])
  expect doubtful.keepers_of("if their times overlap") == "abe"

  carried = report_on(["b+ if 6..22 -> 600s a+", "a+ if 22..6 -> a-", "b+ -> c+"])
  expect carried.keepers_of("when a delay runs") == "ab"

  var report = report_on(["a~ -> a+", "b+ -> a+", "c+ -> e+"])
  report.home.rules[0].orders[0].brightness = 30
  report.home.rules[1].orders[0].brightness = 80
  report.search.tangles.push(problems.Tangle { rule_ids: [2], max_steps: 2 })
  expect report.keepers_of("how bright") == "ab" and report.keepers_of("too tangled") == "ce"
}

test "an unread part is kept for the devices that its rule uses, or whose problems it could hide" {
  (part, named, keepers) = each<(rules.Part, List<DeviceId>?, Str)>(
    (:condition, [], "bc"),
    (:condition, [3], "bcd"),
    (:trigger, [], "abce"),
    (:trigger, [3], "abcde"),
    (:action, [3], "abcde"),
    (:action, none, "abcdef"),
    (:trigger, none, "abcdef"),
    (:definition, none, "abcdef"),
  )

  // The first rule leads to a, and so does e. Nothing leads from it to f, or from f to it.
  var report = report_on(["b+ -> c+", "c+ -> a+", "e+ -> a+", "b- -> f+"])
  report.home.rules[0].gaps.push(Gap { part, what: "x", devices: named })
  expect report.keepers_of(`"x"`) == keepers
}

test "an assumed time zone is kept for the devices that depend on a rule with times" {
  var report = report_on(["c+ -> a+", "b+ if 9..17 -> c+", "b+ -> e+"])
  report.home.is_openhab_zone_assumed = true
  expect report.keepers_of("was assumed") == "abc"
}

test "a history that failed is kept for its device, and for those whose problems need it" {
  var report = report_on(["b+ if e+ -> a+", "b+ -> a-", "e+ -> c+"])
  report.history_failures.push(HistoryFailure { service: :openhab, device: 4, reason: "down" })
  expect report.keepers_of("history couldn't be read") == "abe"
}

test "a chase that can't be ruled out has a line for each of its devices" {
  mirrored: [Str] = ["a+ -> b+", "b+ -> a+", "a- -> b-", "b- -> a-"]
  var report = report_on(mirrored + ["a+ -> c+", "c+ -> a+", "a- -> c-", "c- -> a-", "a+ -> e+"])
  for device in [1, 2] { report.history.record(:home_assistant, device, flips(0)) }
  expect report.keepers_of("A chase couldn't") == "ac"
  expect report.printed_for(1).contains(`since rules make "Lamp" and "Door" copy each other`)
}

test "a device that would flicker with a chase is told if the chase's history is missing" {
  var report = report_on(["a+ -> b+", "b+ -> a+", "a- -> b-", "b- -> a-", "b+ -> c~", "c+ -> e+"])
  report.history_failures.push(HistoryFailure { service: :openhab, device: 0, reason: "down" })
  expect report.keepers_of("A chase couldn't") == "abc"
  expect report.keepers_of("history couldn't be read") == "abc"
}

test "a device that couldn't be matched is kept for those that it could be, or could affect" {
  report = report_on(["c+ -> c-", "d- -> d+"])
  expect report.keepers_of("they only share a name") == "cd"
  expect report.keepers_of(`In Home Assistant, "Fan" has no identifier`) == "cdf"
  expect report_on(["c+ -> a+", "d- -> d+"]).keepers_of("they only share a name") == "acd"

  var unlike = report_on(["e+ -> a+", "f+ -> f-"])
  unlike.home.devices[5] = :single(:openhab, listing("Relay 1", [:serial("acme", "B2")]))
  expect unlike.keepers_of("couldn't be compared") == "aef"
}

test "an unlinked device gets a line about those that it could be, even if they're in unread parts" {
  var report = report_on(["a+ -> b+", "a- -> a-"])
  expect report.calls_fine(2) and not report.calls_fine(3)

  report.home.rules[1].gaps.push(Gap { part: :condition, what: "x", devices: [3, 5] })
  expect caveats_in(report.printed_for(2)) == [
    `  "Fan" isn't linked, and no identifier tells it apart from "fan" and "Relay 1", which `
      + "openHAB's rules use.",
  ]
}

fn Report.calls_fine(self, device: DeviceId) -> Bool {
  @printed_for(device).contains("no loops or conflicts for {wording.device(@home, device)}.")
}

test "losing identifiers never turns a device with a problem into one that's called fine" (
  relays: Relays,
  marks: [Marked; 3],
) {
  (whole, split) = (report_on_marked(relays, [:both; 3]), report_on_marked(relays, marks))
  for id, device in split.home.devices {
    number = device.name().cut(' ').1?.to_int() else panic("a device is named by its number")
    if split.calls_fine(id) { expect problems_in(whole.printed_for(number)).is_empty() }
  }
}

// Unlike the shorthand's own homes, these are sparse enough for some rules not to matter.
fn draw_relays(edit rng: random.Rng) -> List<Rule> {
  lines = List.filled_by(3 + rng.below(5), _ => {
    [cause, need, order] = List.filled_by(3, _ => {
      "{Char(u8('a' + rng.below(6)))}{["+", "-"][rng.below(2)]}"
    }) else panic("three words")

    if rng.below(5) == 0 { "{cause} if {need} -> {order}" } else { "{cause} -> {order}" }
  })

  shorthand.parse(lines.map(line => line[..]))
}

test "no unread trigger or action turns a device with a problem into one that's called fine" (
  seed: u64,
) {
  var rng = random.new(seed), whole = report_on([])
  whole.home.devices = List.filled_by(6, at => {
    both = listing("{at}", [:address("{at}")])
    Device.linked(both, both)
  })

  for _ in 0..10 {
    whole.home.rules = draw_relays(edit rng)
    whole.search = problems.search(whole.home.rules)

    var partial = copy whole
    for edit rule in partial.home.rules {
      match rng.below(8) {
        0 => {
          rule.gaps.push(Gap { part: :trigger, what: "x", devices: home.watched_by(rule) })
          rule.triggers.clear()
        }
        1 => {
          rule.gaps.push(Gap { part: :action, what: "x", devices: home.switched_by(rule) })
          rule.orders.clear()
        }
        else => {}
      }
    }

    partial.search = problems.search(partial.home.rules)
    for device in 0..6 {
      if partial.calls_fine(device) { expect problems_in(whole.printed_for(device)).is_empty() }
    }
  }
}
