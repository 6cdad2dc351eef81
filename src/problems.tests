import random
import ./shorthand
import ./week { Weekday }

// Returns each problem's kind, and the positions of its rules.
fn found(lines: [Str]) -> List<Text> {
  search(shorthand.parse(lines)).problems.map(problem => {
    "{if problem.is_loop() { "loop" } else { "conflict" }} {problem.rule_ids}"
  })
}

test "a loop is reported once, and not also as a conflict" {
  expect found(["a+ -> a-", "a- -> a+"]) == ["loop [0, 1]"]
  expect found(["a~ -> a~"]) == ["loop [0]"]
  expect found(["a~ -> b~", "b~ -> a~"]) == ["loop [0, 1]"]
  expect found(["a+ -> b+", "b+ -> a-", "a- -> b-", "b- -> a+"]) == ["loop [0, 1, 2, 3]"]
  expect found(["a+ 600s -> a-", "a- -> 60s a+"]) == ["loop [0, 1]"]
}

test "devices that only mirror each other settle down" {
  expect found(["a+ -> b+", "b+ -> a+", "a- -> b-", "b- -> a-"]).is_empty()
  expect found(["a+ -> b+", "b+ -> a+", "a+ 300s -> a-", "b+ 300s -> b-"]).is_empty()
  expect found(["a+ -> b+ 300s a- b-", "b+ -> a+"]).is_empty()
}

test "a loop can rely on orders that switch its devices back" {
  expect found(["a+ -> b+ a-", "b+ -> a+ b-"]) == ["loop [0, 1]"]
  expect found(["a+ -> 9s b+", "b+ -> 9s a+", "a+ -> 8s a-", "b+ -> 8s b-"])
    == ["loop [0, 1, 2, 3]"]

  // Here c is switched back by a rule that's two steps away from the loop.
  expect found(["a+ -> c-", "c+ -> a+", "c+ -> a-", "a- -> c+"]).has("loop [0, 1, 2, 3]")
}

test "two rules that pass a pulse back and forth are a loop" {
  expect found(["a+ -> 10s b+ 1s b-", "b+ -> 10s a+ 1s a-"]) == ["loop [0, 1]"]
  expect found(["m+ a- -> a- a+"]) == ["loop [0]"]
}

test "windows, conditions and guard flags break a loop" {
  expect found(["a+ if 6..22 -> a-", "a- if 22..6 -> a+"]).is_empty()
  expect found(["a+ if z+ -> a-", "a- if z- -> a+"]).is_empty()
  expect found(["a+ if z- -> z+ 10s a- 60s z-", "a- -> 10s a+"]).is_empty()
  expect found(["a+ if z- -> 10s a-", "a- -> 10s a+"]) == ["loop [0, 1]"]
}

test "a rule that's still busy when its turn comes breaks a loop" {
  expect found(["a+ -> a- 60s single", "a- -> 59s a+"]) == ["conflict [0, 1]"]
  expect found(["a+ -> a- 60s single", "a- -> 60s a+"]) == ["loop [0, 1]"]
}

test "the same rules fighting over several lamps are one problem" {
  problems = search(shorthand.parse(["m+ -> a+ b+ c+", "m+ -> a- b- c-"])).problems
  expect problems.map(problem => problem.findings.size) == [3]
}

test "loops of six steps are found, and longer ones aren't" {
  ring: [Str] = ["a+ -> b+", "a- -> b-", "b+ -> c+", "b- -> c-"]
  expect found(ring + ["c+ -> a-", "c- -> a+"]) == ["loop [0, 1, 2, 3, 4, 5]"]

  longer = found(ring + ["c+ -> d+", "c- -> d-", "d+ -> a-", "d- -> a+"])
  expect longer.all(problem => problem.starts_with("conflict"))
}

test "a search that runs out of work keeps what it found, and says how far it got" {
  home = shorthand.parse(["m+ -> a+", "m+ -> a-", "a+ -> b+", "b+ -> c+"])
  expect search(home).tangles.is_empty()
  cut_short = search(home, work: 7)
  expect cut_short.tangles == [Tangle { rule_ids: [0, 1, 2, 3], max_steps: 2 }]
  expect cut_short.problems.size == 1
}

test "a loop that was found just before the work ran out is kept" {
  cut_short = search(
    shorthand.parse(["a+ -> a-", "a- -> a+", "m+ -> b+ c+ d+", "b+ c+ d+ if a+ -> e+ f+"]),
    work: 12,
  )
  expect cut_short.tangles == [Tangle { rule_ids: [3, 2, 0, 1], max_steps: 1 }]
  expect cut_short.problems.size == 1
}

test "shorter problems come first, whichever cluster they're in" {
  expect found(["a+ -> a-", "a- -> a+", "b~ -> b- b+", "c~ -> c- c+", "a+ -> b+"])[..3]
    == ["loop [2]", "loop [3]", "loop [0, 1]"]
}

// The same rules, on the devices d, e and f.
fn next_door(home: [Rule]) -> List<Rule> {
  lines = home.map(rule => rule.name.replace("a", "d").replace("b", "e").replace("c", "f"))
  shorthand.parse(lines.map(line => line[..]))
}

test "however little work is allowed, rules on other devices change nothing that's found" (
  seed: u64,
) {
  var rng = random.new(seed)
  (ours, theirs) = (shorthand.draw(edit rng), next_door(shorthand.draw(edit rng)))
  work = rng.below(300)
  expected = search(ours, work).problems.map(problem => problem.rule_ids)
  together = search(ours + theirs, work).problems.map(problem => problem.rule_ids)
  expect together.filter(rule_ids => rule_ids[0] < ours.size) == expected
}

// ## Against a model that runs the rules

type Lamp = a | b | c
data Relay { when: Lamp, turns_on: Bool, then: Lamp, turn_on: Bool }
type Relays = List<Relay> where it.size <= 8

fn line(relay: Relay) -> Text {
  "{relay.when}{if relay.turns_on { "+" } else { "-" }} -> "
    + "{relay.then}{if relay.turn_on { "+" } else { "-" }}"
}

// Flips one lamp, and carries out the orders that follow, in turn.
fn never_settles(relays: [Relay], start: [Bool; 3], flipped: Lamp) -> Bool {
  var is_on = start, orders = Deque<(Lamp, Bool)>()
  orders.push_back((flipped, not start[Int(flipped)]))
  for _ in 0..300 {
    (lamp, on) = orders.pop_front() else return false
    if is_on[Int(lamp)] == on { continue }
    is_on[Int(lamp)] = on
    for relay in relays {
      if relay.when == lamp and relay.turns_on == on {
        orders.push_back((relay.then, relay.turn_on))
      }
    }
  }

  true
}

fn can_flicker(relays: [Relay]) -> Bool {
  for bits in 0..8 {
    start = [(bits & 1) != 0, (bits & 2) != 0, (bits & 4) != 0]
    if Lamp.all.any(lamp => never_settles(relays, start, lamp)) { return true }
  }

  false
}

fn problems_of(relays: [Relay]) -> List<Problem> {
  lines = relays.map(relay => line(relay))
  search(shorthand.parse(lines.map(text => text[..]))).problems
}

fn has_loop(relays: [Relay]) -> Bool { problems_of(relays).any(problem => problem.is_loop()) }

fn has_race(relays: [Relay]) -> Bool {
  problems_of(relays).any(problem => {
    problem.findings.any(finding => finding is :conflict(conflict) and conflict.is_race())
  })
}

test "a home that never settles has a loop or a race" (relays: Relays) {
  if can_flicker(relays) { expect has_loop(relays) or has_race(relays) }
}

// Each echo dies out by itself. They only keep going when a race starts both at once.
test "where a race keeps two echoes going, the race is the problem" {
  expect found(["b- -> a+", "a+ -> a+", "b- -> a-", "a- -> a-"]) == ["conflict [0, 2]"]
}

// With one rule for each change, there's no race, so the model's order of events is the only one.
test "with one rule for each change, a home has a loop exactly when it never settles" (
  relays: Relays,
) {
  single = Map.of(relays, relay => ((relay.when, relay.turns_on), relay)).values()
  expect has_loop(single) == can_flicker(single)
}

// ## Planted loops

// Each device turns the other on after an even number of seconds. Each is switched back an odd
// number of seconds after either turns on, and so between any two of its own turns, if that's
// within a lap.
test "a loop is found wherever in the lap its devices are switched back" (seed: u64) {
  var rng = random.new(seed)
  delays = [2 + 2 * rng.below(4), 2 + 2 * rng.below(4)]
  var lines: List<Text> = ["a+ -> {delays[0]}s b+", "b+ -> {delays[1]}s a+"]
  for device in ["a", "b"] {
    (from, wait) = (rng.below(2), 1 + 2 * rng.below((delays[0] + delays[1]) / 2))
    if rng.below(2) == 0 and wait > delays[from] and lines[from].ends_with("+") {
      lines[from] += " {wait - delays[from]}s {device}-"
    } else {
      lines.push("{["a", "b"][from]}+ -> {wait}s {device}-")
    }
  }

  is_found = found(lines.map(text => text[..])).any(problem => problem.starts_with("loop"))
  missed = if is_found { [] } else { lines }
  expect missed.is_empty()
}

// ## Against a model with conditions, delays and any order of ties

type Shift = day | night
type Verb = on | off | toggle
data Action { waits: Bool, lamp: Lamp, verb: Verb }
type Actions = List<Action> where 1 <= it.size <= 2
data Routine { when: (Lamp, Bool), needs: (Lamp, Bool)?, shift: Shift?, actions: Actions }

fn word(lamp: Lamp, is_on: Bool) -> Text { "{lamp}{if is_on { "+" } else { "-" }}" }

fn Routine.line(self) -> Text {
  var words: List<Text> = [word(@when.0, @when.1), "if"]
  if @needs is some((lamp, is_on)) { words.push(word(lamp, is_on)) }
  if @shift is some(shift) {
    words.push(if shift is :day { "6..22" } else { "22..6" })
  }

  words.push(" ->")
  for action in @actions {
    if action.waits { words.push("1s") }
    words.push("{action.lamp}{["+", "-", "~"][Int(action.verb)]}")
  }

  words.join(" ")
}

// Most homes that are drawn have no loop, so a test draws many from each seed.
fn draw_home(edit rng: random.Rng) -> List<Routine> {
  List.filled_by(2 + rng.below(6), _ => Routine {
    when: (Lamp.all[rng.below(2) * rng.below(3)], rng.below(3) > 0),
    needs: if rng.below(4) == 0 {
      (Lamp.all[2 - rng.below(2) * rng.below(3)], rng.below(2) == 0)
    } else {
      none
    },
    shift: Shift.all.get(rng.below(8)),
    actions: List.filled_by(1 + rng.below(4) / 3, _ => Action {
      waits: rng.below(5) == 0,
      lamp: Lamp.all[rng.below(2) * rng.below(3)],
      verb: Verb.all[rng.below(9) / 4],
    }),
  })
}

// A routine that's been set off: in how many seconds it goes on, its position, and the action that
// it's come to, which is -1 until its condition has been tested.
type Task = (Int, Int, Int)

data World { is_on: [Bool; 3], tasks: List<Task>, changes_left: Int }

fn World.flip(edit self, lamp: Lamp, routines: [Routine]) {
  @is_on[Int(lamp)] = not @is_on[Int(lamp)]
  @changes_left -= 1
  for at, routine in routines {
    if routine.when == (lamp, @is_on[Int(lamp)]) { @tasks.push((0, at, -1)) }
  }
}

fn World.carry_out(edit self, task: Size, routines: [Routine]) {
  (due, at, next) = @tasks.remove(task)
  for edit other in @tasks { other.0 -= due }

  routine = routines[at]
  if routine.actions.get(next) is some(action) {
    if action.verb is :toggle or @is_on[Int(action.lamp)] != (action.verb is :on) {
      @flip(action.lamp, routines)
    }
  } else if routine.needs is some((lamp, is_on)) and @is_on[Int(lamp)] != is_on {
    return
  }

  if routine.actions.get(next + 1) is some(action) {
    @tasks.push((if action.waits { 1 } else { 0 }, at, next + 1))
  }

  @tasks.sort()
}

// Whether flicking one switch, or flicking it and straight back, can lead to 31 changes.
fn can_keep_going(home: [Routine]) -> Bool {
  for shift in Shift.all {
    routines = home.filter(routine => (routine.shift else shift) == shift)
    var pending = List<World>(), seen = Set<World>()
    for bits in 0..8 {
      for lamp in Lamp.all {
        is_on = [(bits & 1) != 0, (bits & 2) != 0, (bits & 4) != 0]
        var world = World { is_on, tasks: [], changes_left: 31 }
        for _ in 0..2 {
          world.flip(lamp, routines)
          pending.push(world)
        }
      }
    }

    while pending.pop() is some(world) {
      if world.changes_left == 0 { return true }
      if not seen.add(world) { continue }
      for at, task in world.tasks {
        if task.0 > world.tasks[0].0 { break }
        var next = world
        next.carry_out(at, routines)
        pending.push(next)
      }
    }
  }

  false
}

fn loops_of(home: [Routine]) -> List<Problem> {
  lines = home.map(routine => routine.line())
  search(shorthand.parse(lines.map(text => text[..]))).problems.filter(problem => problem.is_loop())
}

test "the rules that a loop names are enough to keep it going" (seed: u64) {
  var rng = random.new(seed)
  for _ in 0..10 {
    home = draw_home(edit rng)
    for problem in loops_of(home) {
      named = problem.rule_ids.map(id => home[id])
      stalled = if can_keep_going(named) { [] } else { named.map(routine => routine.line()) }
      expect stalled.is_empty()
    }
  }
}

// ## Against a calendar

// A rule that runs at a time of day on some days, and gives its order up to two days later. The
// times are near to a few whole hours, so that orders often land close together.
data Alarm { clock: Int, days: List<Weekday>, delay: Duration }

fn draw_alarm(edit rng: random.Rng) -> Alarm {
  Alarm {
    clock: (rng.below(3) * 28_800 + rng.below(9) - 4).floor_mod(86_400),
    days: Weekday.all.filter(_ => rng.below(3) == 0),
    delay: 8h * rng.below(7) + 500ms * rng.below(12),
  }
}

fn Alarm.rule(self, line: Str) -> Rule {
  var rule = copy shorthand.parse([line])[0]
  rule.triggers[0].cause = :clock(@clock)
  rule.window = week.on_days(@days)
  rule.orders[0].ways[0].delay = @delay
  rule
}

// When its orders land, in three weeks of running.
fn Alarm.landings(self) -> List<Duration> {
  List
    .filled_by(21, day => day)
    .filter(day => @days.has(Weekday.all[day % 7]))
    .map(day => 24h * day + 1s * @clock + @delay)
}

test "timed rules conflict just if their orders ever land together, and they share a day" (
  seed: u64,
) {
  var rng = random.new(seed)
  for _ in 0..20 {
    (one, other) = (draw_alarm(edit rng), draw_alarm(edit rng))
    collide = one.landings().any(on => other.landings().any(off => (on - off).abs() <= 5s))
    share_a_day = one.days.any(day => other.days.has(day))
    result = search([one.rule("@0 -> a+"), other.rule("@0 -> a-")])
    expect result.problems.size == if collide and share_a_day { 1 } else { 0 }
  }
}

// ## Branches

test "rules that conflict by one branch aren't also said to carry a clash over by another" {
  night = "a+ if 22..6 -> a-"
  expect search(shorthand.parse(["m+ -> ( 6..22 ? 60s a+ : )", night])).carryovers.size == 1
  both = search(shorthand.parse(["m+ -> ( 6..22 ? 60s a+ : a+ )", night]))
  expect both.problems.size == 1 and both.carryovers.is_empty()
}

// Whether these actions, run when a turns on, keep a flickering with a rule that turns it back on.
fn flickers(actions: Str, needs: Str) -> Bool {
  (ours, theirs) = ("a+ -> {actions}", "a- if {needs} -> a+")
  found([ours, theirs]).has("loop [0, 1]")
}

test flickers {
  "( g+ h+ ? b+ : a- )", "g+"             => true
  "( g+ h+ ? b+ : a- )", "g+ h+"          => false
  "( 6..22 ? a- : )", "22..6"             => false
  "( g+ ? z- : a- )", "z+"                => true
  "( g+ ? z- : ) a-", "z+"                => true
  "( g+ ? z- : ) a-", "z+ g+"             => false
  "( T ? z- : z- ) a-", "z+"              => false
  "( T ? a+ : z- ) a-", "z+"              => true
  "( 6..22 ? z- : ) a-", "z+"             => true
  "( 6..22 ? z- : ) a-", "z+ 9..17"       => false
  "( T ? z- : z- ) z+ a-", "z+"           => true
  "( y+ ? z- : ) y+ a-", "z+"             => false
  "a- ( g+ ? 300s : ) single", ""         => true
  "a- ( g+ ? 300s : ) single", "g+"       => false
  "a- ( g+ ? 300s : ) single", "g-"       => true
  "a- ( T ? 300s : 200s ) single", ""     => false
  "a- 1s ( a+ ? 300s : 200s ) single", "" => false
  "( g+ ? a- : 300s ) single", ""         => true
  "( g+ ? a- 300s : ) single", ""         => false
  "g+ a- ( g+ ? 300s : ) single", ""      => false
  "?z- z+ a-", ""                         => false
  "?z- z+ a- z-", ""                      => true
  "300s ?m- a-", ""                       => true
  "?m+ 300s ?m- a-", ""                   => false
}

test "a loop's helper has to be in a branch that the same run takes" {
  for (actions, is_loop) in [("( T ? b+ : a- )", false), ("( T ? b+ a- : )", true)] {
    rule = "a+ -> {actions}"
    expect found([rule, "b+ -> b- 1s a+"]).has("loop [0, 1]") == is_loop
  }
}

test "a toggle that's written as a branch loops as a toggle does" {
  expect found(["a~ -> ( b+ ? b- : b+ )", "b~ -> a~"]) == ["loop [0, 1]"]
  expect found(["a+ -> ( b+ ? b- : b+ )", "b~ -> a+ a-"]) == ["loop [0, 1]"]
  expect found(["a+ -> ( T ? ?b+ b- : ?b- b+ )", "b~ -> a+ a-"]).is_empty()
}

test "the second round of a loop through a toggle has to find its rules' windows open too" {
  expect found(["a~ -> 1100s b+ b-", "b+ if 9..10 -> a~"]) == ["loop [0, 1]"]
  expect found(["a~ -> 1300s b+ b-", "b+ if 9..10 -> a~"]).is_empty()
}

test "a toggle is given once, however many of the ways to it hold" {
  expect found(["a~ -> ( g+ h+ ? : a~ )"]) == ["loop [0]"]
}

// ## Against the same rules without their branches

// Whether a rule without branches gives a step's order, at the same delay.
fn gives(rule: Rule, step: Step) -> Bool {
  rule.orders.any(order => {
    (order.device, order.command, order.ways[0].delay)
      == (step.order().device, step.order().command, step.way().delay)
  })
}

test "some one choice of branches gives all of a problem's orders" (seed: u64) {
  var rng = random.new(seed)
  for _ in 0..10 {
    (home, plain_homes) = shorthand.draw_branched(edit rng)
    for finding in search(home, work: 20_000).problems.flat_map(problem => copy problem.findings) {
      // In a conflict, a condition may have changed during a delay.
      steps = finding.steps()
      has_delayed_test = steps.any(step => step.way().tests.any(each => each.delay > 0s))
      if has_delayed_test and finding is :conflict(_) { continue }

      is_given = plain_homes.any(plain => steps.all(step => gives(plain[step.rule_id], step)))
      expect home.filter(_ => not is_given).map(rule => copy rule.name).is_empty()
    }
  }
}

// The homes are the same each time, since about one in 100,000 has a problem that rests on several
// laps being under way at once, which NOTES.md says may be missed.
test "a home that has a problem when its branches go one way has one with them" {
  var rng = random.new(1)
  for _ in 0..2000 {
    (home, plain_homes) = shorthand.draw_branched(edit rng)
    result = search(home, work: 20_000)
    is_hidden = result.problems.is_empty()
      and result.tangles.is_empty()
      and plain_homes.any(plain => not search(plain, work: 20_000).problems.is_empty())
    expect home.filter(_ => is_hidden).map(rule => copy rule.name).is_empty()
  }
}

test "a rule with too many ways is taken to be as busy as its quickest" {
  waits = "bcdefghijk".chars.map(device => "( {device}+ ? 1s : )").join(" ")
  expect flickers("a- {waits} single", "") and not flickers("a- 300s {waits} single", "")
  expect not flickers("a- 300s {waits} single", "b+ c+ d+ e+ f+ g+ h+ i+ j+ k+")
}
