import random
import tzdata
import ./shorthand

// Midnight at the start of Monday 5 January 1970.
const monday = Moment.epoch() + 96h

// Records events such as "a+10", which is a turning on 10 s after midnight. Before its first event,
// a device was the other way. "a?10" is a's service losing touch with it.
fn history_of(events: Str) -> History {
  var history = History(Zone.new_utc())
  history.record_events(:home_assistant, events)
  history
}

fn History.record_events(edit self, service: Service, events: Str) {
  for device, words in events.words().list().group_by(word => word[0] - 'a') {
    before = Sample { at: monday - 1h, state: shorthand.device_state(words[0]).state.opposite() }
    samples = words.map(word => Sample {
      at: monday + 1s * (word[2..].to_int() else panic("expected seconds")),
      state: if word[1] == '?' { none } else { shorthand.device_state(word).state },
    })

    @record(service, device, [before] + samples)
  }
}

fn seen_in(history: History, lines: [Str]) -> List<Int>? {
  sighting = try history.sighting(problems.search(shorthand.parse(lines)).problems[0])
  sighting.times.map(at => (at - monday).seconds())
}

fn seen(lines: [Str], events: Str) -> List<Int>? { seen_in(history_of(events), lines) }

const ring: [Str] = ["a+ -> b+", "b+ -> a-", "a- -> b-", "b- -> a+"]
const flicker: [Str] = ["a+ -> a-", "a- -> a+"]

test "a loop is observed when every step is there in order, from any of its steps" {
  expect seen(ring, "a+1 b+2 a-3 b-4 a+5") == [1, 2, 3, 4, 5]
  expect seen(ring, "a-1 b-2 a+3 b+4 a-5") == [1, 2, 3, 4, 5]
  expect seen(flicker, "a+1 a-2 a+3 a-100 a+200 a-201 a+202") == [200, 201, 202]
}

test "a loop with a step missing, out of order, tied or late isn't observed" {
  expect seen(ring, "a+1 b+2 a-3 b-4") is none
  expect seen(ring, "a+1 a-2 b+3 b-4 a+5") is none
  expect seen(ring, "a+1 b+2 a-2 b-4 a+5") is none
  expect seen(ring, "a+1 b+2 a-3 b-13 a+14") is not none
  expect seen(ring, "a+1 b+2 a-3 b-14 a+15") is none
  expect seen(ring, "") is none
}

test "a step has to come about when its rule's delay says" {
  slow: [Str] = ["a+ -> 60s a-", "a- 60s -> a+"]
  expect seen(slow, "a+0 a-61 a+120") == [0, 61, 120]
  expect seen(slow, "a+0 a-1 a+2") is none
}

test "what happens outside the rules' window isn't their doing" {
  night: [Str] = ["a+ if 22..6 -> a-", "a- -> a+"]
  expect seen(night, "a+43200 a-43201 a+43202") is none
  expect seen(night, "a+80000 a-80001 a+80002") is not none
}

test "a repeated state, or one after a device was out of touch, isn't a change" {
  expect seen(["a+ -> a- a+"], "a+1 a+2 a+3") is none
  expect seen(flicker, "a+1 a-2 a?3 a+4") is none
}

test "one change that both services recorded isn't counted twice" {
  var history = history_of("a+1 a-2")
  history.record(:openhab, 0, [
    Sample { at: monday, state: :off },
    Sample { at: monday + 3s, state: :on },
  ])
  expect seen_in(history, flicker) is none
}

test "both sides of a race have to follow the same cause, in either order" {
  race: [Str] = ["m+ -> a+", "m+ -> a-"]
  expect seen(race, "m+1 a+2 a-3") == [1, 2, 3]
  expect seen(race, "m+1 a-2 a+3") == [1, 3, 2]
  expect seen(race, "m+1 a+2 m-50 m+100 a-101") is none
  expect seen(["m+ -> a+", "a+ -> a-"], "m+1 a+2 a-3") == [1, 2, 3]
}

test "a race at a time of day is looked for at that time" {
  for (events, expected) in [("a+3601 a-3602", true), ("a+7201 a-7202", false)] {
    var history = history_of(events)
    history.record_clock(3600, monday, monday + 24h)
    expect (seen_in(history, ["@1 -> a+", "@1 -> a-"]) is not none) == expected
  }
}

fn seen_with_clocks(lines: [Str], events: Str) -> List<Int>? {
  var history = history_of(events)
  for hour in [1, 2] { history.record_clock(hour * 3600, monday, monday + 48h) }
  seen_in(history, lines)
}

test "a race from two times of day needs both of its sides on the same night" {
  race: [Str] = ["@1 -> 3600s a-", "@2 -> a+"]
  expect seen_with_clocks(race, "a-7201 a+7202") == [3600, 7201, 7200, 7202]
  expect seen_with_clocks(race, "a-7201 a+93602") is none
}

test "nor does one change count for both of its sides" {
  race: [Str] = ["@1 -> 3594s a+", "a+ -> 6s a-", "@2 -> a+"]
  expect seen_with_clocks(race, "a+7195 a-7201 a+7202") is not none
  expect seen_with_clocks(race, "a+7201 a-7207") is none
}

test "when the clocks change, 02:30 is skipped or comes twice" {
  var history = History(tzdata.load("Europe/Berlin") else panic("a known zone"))
  (day, count) = each(("2027-03-28", 0), ("2027-10-31", 2))
  noon = time.parse("{day}T12:00:00Z") else panic("a valid time")
  history.record_clock(9000, noon, noon)
  expect history.home_assistant.times_of(:clock(9000)).size == count
}

type Gap = Int where 0 <= it <= 12
type Flips = List<(Bool, Gap)> where it.size <= 12

// Tries every way of picking the rest of a lap from the events after `at`.
fn completes(events: [(Text, Int)], at: Int, lap: [Str]) -> Bool {
  if lap.is_empty() { return true }
  for next in at + 1..events.size {
    is_next = events[next].0 == lap[0] and 0 < events[next].1 - events[at].1 <= 10
    if is_next and completes(events, next, lap[1..]) { return true }
  }

  false
}

fn events_of(flips: Flips) -> List<(Text, Int)> {
  var events = List<(Text, Int)>(), is_on = [false, false], now = 0
  for (is_b, gap) in flips {
    at = if is_b { 1 } else { 0 }
    is_on[at] = not is_on[at]
    now += gap
    events.push(("{if is_b { "b" } else { "a" }}{if is_on[at] { "+" } else { "-" }}", now))
  }

  events
}

fn is_seen(lines: [Str], events: [(Text, Int)]) -> Bool {
  seen(lines, events.map(((change, at)) => "{change}{at}").join(" ")) is not none
}

test "agrees with trying every choice of events" (flips: Flips) {
  events = events_of(flips)
  laps: [Str] = ["a+", "b+", "a-", "b-", "a+", "b+", "a-", "b-"]
  var expected = false
  for at, (change, _) in events {
    first = laps.find(change) else panic("the ring has every change")
    if completes(events, at, laps[first + 1..first + 5]) { expected = true }
  }

  expect is_seen(ring, events) == expected
}

// Each device turns the other on, and is then switched back by a rule of its own.
const relay_race: [Str] = ["a+ -> b+", "b+ -> a+", "a+ -> a-", "b+ -> b-"]

// When `change` happened, of the times that something at `cause` could have made it.
fn following(events: [(Text, Int)], change: Str, cause: Int) -> List<Int> {
  events.filter(((what, at)) => what == change and 0 < at - cause <= 10).map(((_, at)) => at)
}

fn has_relay_lap(events: [(Text, Int)], first: Str, second: Str) -> Bool {
  events.any(((change, start)) => {
    change == "{first}+" and following(events, "{second}+", start).any(middle => {
      not following(events, "{second}-", middle).is_empty()
        and following(events, "{first}+", middle)
          .any(end => { following(events, "{first}-", start).any(back => back < end) })
    })
  })
}

test "a loop is observed when the orders that switch back follow their causes too" (
  drawn: Flips,
  seed: u64,
) {
  // Few of the drawn histories are busy enough to hold a lap.
  var rng = random.new(seed)
  busy = List.filled_by(8, _ => (rng.below(2) == 0, Gap(1 + rng.below(6))))
  for flips in [drawn, busy] {
    events = events_of(flips)
    expected = has_relay_lap(events, "a", "b") or has_relay_lap(events, "b", "a")

    // Changes at the same instant aren't in any order, so they may hide a lap, but never make one.
    if is_seen(relay_race, events) { expect expected }
    if expected and flips.all(((_, gap)) => gap > 0) { expect is_seen(relay_race, events) }
  }
}

test "a loop isn't observed if one of its devices is never switched back" {
  expect seen(relay_race, "b+0 a+1 b-1 b+2") is none
  expect seen(relay_race, "a+0 b+1 a-2 a+3") is none
  expect seen(relay_race, "a+0 b+1 a-2 a+3 b-4") == [0, 2, 1, 4, 3]
}

test "the order that switches a device back has to come when it's due, and before the lap ends" {
  slow: [Str] = ["a+ -> 20s a+", "a+ -> 18s a-"]
  expect seen(slow, "a+0 a-18 a+20") == [0, 18, 20]
  expect seen(slow, "a+0 a-1 a+20") is none
  expect seen(slow, "a+0 a-1 a+12 a-15") is none
}

test "what happens outside a helper's window isn't the loop's doing" {
  night: [Str] = ["a+ -> a+", "a+ if 22..6 -> a-"]
  expect seen(night, "a+43200 a-43201 a+43202") is none
  expect seen(night, "a+80000 a-80001 a+80002") is not none
}

// The night ends at 21600.
test "a rule whose window has closed by the time of its cause didn't make the change" {
  night: [Str] = ["a+ if 22..6 -> a-", "a- if 22..6 -> a+"]
  expect seen(night, "a+21597 a-21599 a+21601") is not none
  expect seen(night, "a+21599 a-21600 a+21601") is none

  undone: [Str] = ["m+ if sun -> a+", "a+ if 22..6 -> a-"]
  expect seen(undone, "m+21598 a+21599 a-21606") is not none
  expect seen(undone, "m+21599 a+21605 a-21606") is none
}

test "a trigger's state has to last, until 10 seconds before its rule is due" {
  timer: [Str] = ["a+ 60s -> a-", "a- -> a+"]
  expect seen(timer, "a+0 a-50 a+51") == [0, 50, 51]
  expect seen(timer, "a+0 a-20 a+40 a-60 a+61") is none
  expect seen(timer, "a+0 a?20 a+40 a-60 a+61") is none
}

test "a condition only rules a step out if it was false for 10 seconds either side" {
  guarded: [Str] = ["a+ if z+ -> a-", "a- -> a+"]
  (guard, expected) = each(
    ("", true),
    ("z+0", true),
    ("z-90", false),
    ("z-91", true),
    ("z+110", true),
    ("z+111", false),
    ("z-0 z?50", true),
  )
  expect (seen(guarded, "a+100 a-101 a+102 {guard}") is not none) == expected
}

test "a branch's condition is looked up at the time that it's reached, and only for its own order" {
  (guard, expected) = each(("z+90 z-200", false), ("z+300 z-500", true), ("", true))
  events = "m+100 a+400 a-401 {guard}"
  expect (seen(["m+ -> 300s ?z+ a+", "a+ -> a-"], events) is not none) == expected
  expect seen(["m+ -> 300s ( z+ ? b+ : ) a+", "a+ -> a-"], events) is not none
}

test "a branch's hours may have ended by the time that a late run reaches them" {
  night: [Str] = ["m+ -> b+", "b+ -> 60s ?22..6 a+", "m+ -> 60s a-"]
  expect seen(night, "m+21530 b+21539 a-21590 a+21599") is not none
  expect seen(night, "m+21531 b+21540 a-21591 a+21600") is none
}

test "one change in the history isn't counted for two steps" {
  twice: [Str] = ["a+ if z- -> z+ 2s a-", "a- if z- -> z+ 2s a+", "a+ -> 1s z-", "a- -> 1s z-"]
  expect seen(twice, "a+0 a-1 z+2 z-3 a+4") is none
  expect seen(twice, "z+0 a+1 z-2 a-3 z+4 z-5 a+6") == [1, 2, 3, 4, 5, 6]
}

test "a conflict is observed just when each of its steps follows its cause" (flips: Flips) {
  events = events_of(flips)
  starts = events.filter(((change, _)) => change == "b+").map(((_, at)) => at)
  has_race = starts.any(start => {
    not following(events, "a+", start).is_empty() and not following(events, "a-", start).is_empty()
  })

  has_undoing = starts.any(start => {
    following(events, "a+", start).any(on => not following(events, "a-", on).is_empty())
  })

  expect is_seen(["b+ -> a+", "b+ -> a-"], events) == has_race
  expect is_seen(["b+ -> a+", "a+ -> a-"], events) == has_undoing
}

test "a moment's place in the week is by the home's clock" {
  history = History(tzdata.load("Europe/Berlin") else panic("a known zone"))
  (utc, day, hour) = each(
    ("2027-01-03T23:00:07Z", 0, 0),
    ("2027-07-07T10:00:07Z", 2, 12),
    ("2027-01-10T22:00:07Z", 6, 23),
  )
  moment = time.parse(utc) else panic("a valid time")
  expect history.home_assistant.week_second(moment) == (day * 24 + hour) * 3600 + 7
}

// ## Chases

const mirrored: [Str] = ["a+ -> b+", "b+ -> a+", "a- -> b-", "b- -> a-"]

fn chase_seen(events: Str) -> List<Int>? {
  chase = problems.search(shorthand.parse(mirrored)).chases[0]
  (try history_of(events).sighting(chase)).times.map(at => (at - monday).seconds())
}

test chase_seen {
  "a+0 a-1 b+2 b-3 a+4 a-5"                 => [0, 2, 4, 1, 3, 5]
  "b-0 b+1 a-2 a+3 b-4 b+5"                 => [1, 3, 5, 0, 2, 4]
  "a+0 b-1 b+2 a-3 a+4 b-5"                 => [0, 2, 4, 1, 3, 5]
  "a+0 a-1 b+2 b-3 a+4 a-13"                => [0, 2, 4, 1, 3, 13]
  "b+21 b-25 a+29 b+31 b-31 b+34 a-40 b-43" => [21, 29, 34, 31, 40, 43]
  "a+0 a-1 b+2 b-3 a+4 a-14"                => none
  "a+0 b+1 a-2 a+3 a-100 b-101 a+102 a-103" => none
}

// When each round of a change, from either device to the other and back, could begin and end.
fn rounds(events: [(Text, Int)], sign: Str) -> List<(Int, Int)> {
  events.filter(((change, _)) => change.ends_with(sign)).flat_map(((change, start)) => {
    following(events, "{if change[0] == 'a' { "b" } else { "a" }}{sign}", start)
      .flat_map(middle => following(events, change, middle))
      .map(end => (start, end))
  })
}

test "a chase is observed just when an on and an off both go round, at overlapping times" (
  seed: u64,
) {
  var rng = random.new(seed)
  for _ in 0..20 {
    events = events_of(List.filled_by(12, _ => (rng.below(2) == 0, Gap(rng.below(7)))))
    expected = rounds(events, "+").any(on => {
      rounds(events, "-").any(off => on.0 < off.1 and off.0 < on.1)
    })

    words = events.map(((change, at)) => "{change}{at}").join(" ")
    expect (words, chase_seen(words) is not none) == (words, expected)
  }
}

test "the second round of a loop through a toggle can't be set off by the first round's change" {
  pulse: [Str] = ["a~ -> b+ b-", "b+ -> a~"]
  expect seen(pulse, "a+0 b+1 b-2 a-3 b+4 b-5 a+6") == [0, 2, 1, 3, 5, 4, 6]
  expect seen(pulse, "a+0 b+1 b-2 a-3 a+4 b+5 b-6") is none
  expect seen(pulse, "a+0 b+1 b-2 a-3 b+4 a+6") is none
}

// ## Two services' histories

// A device's first few changes, a second or two apart, or none.
fn draw_changes(edit rng: random.Rng, device: Str) -> Text {
  var at = rng.below(3) * rng.below(12)
  words = List.filled_by(rng.below(5), count => {
    at += 1 + rng.below(2)
    "{device}{["+", "-"][count % 2]}{at}"
  })

  words.join(" ")
}

// Each device's changes from the `preferred` service, or from the other if it has none.
fn preferring(preferred: [Text], other: [Text]) -> Text {
  List
    .filled_by(other.size, at => copy if preferred[at] == "" { other[at] } else { preferred[at] })
    .join(" ")
}

test "a problem is seen just if it is with one service's changes preferred, or else the other's" (
  seed: u64,
) {
  var rng = random.new(seed)
  lines = each<[Str]>(flicker, ring, ["b+ -> a+", "b+ -> a-"], ["a+ if b- -> a-", "a- -> a+"])
  for _ in 0..20 {
    [ours, theirs] = [0, 1].map(_ => ["a", "b"].map(device => draw_changes(edit rng, device)))
      else panic("two services")
    expected = seen(lines, preferring(ours, theirs)) else seen(lines, preferring(theirs, ours))
    for first in Service.all {
      var history = History(Zone.new_utc())
      for service in [first, first.other()] {
        history.record_events(service, [ours, theirs][Int(service)].join(" "))
      }

      expect (ours, theirs, seen_in(history, lines)) == (ours, theirs, expected)
    }
  }
}

test "a condition is looked up in Home Assistant's history if openHAB's shows no change" {
  var history = history_of("a+0")
  history.record_events(:openhab, "a+100 a-101 a+102")
  first = each(Service.all)
  for service in [first, first.other()] {
    state: State = if service is :home_assistant { :off } else { :on }
    history.record(service, 25, [Sample { at: monday, state }])
  }

  expect seen_in(history, flicker) is not none
  expect seen_in(history, ["a+ if z+ -> a-", "a- -> a+"]) is none
}
