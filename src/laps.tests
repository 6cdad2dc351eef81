import random
import ./problems
import ./rules { Mode, Rule }
import ./shorthand
import ./ways { Way }

// Returns the rules and the changes of each lap of the chain whose changes are given, as in "b+
// a+".
fn laps_of(changes: Str, lines: [Str]) -> List<Text> {
  var budget = Budget { left: 10_000 }
  wiring = Wiring(rules.steps_of(shorthand.parse(lines)))
  chain = chains.starting_with(shorthand.cause(changes[changes.size - 2..]), 6, wiring, edit budget)
      .first_where(each => shorthand.effects(each.steps) == changes)
    else panic("expected that chain")
  around(chain, wiring, edit budget)
    .map(lap => "{rules.ids_in(lap.steps)} {shorthand.effects(lap.steps)}")
    .sorted()
}

test "a lap has the steps that switch its devices back, each after its cause" {
  expect laps_of("a- a+", ["a+ -> a-", "a- -> a+", "a+ -> b+"]) == ["[0, 1] a- a+"]
  expect laps_of("b+ a+", ["a+ -> b+ a-", "b+ -> a+ b-"]) == ["[0, 1] a- b+ b- a+"]
  expect laps_of("b+ a+", ["a+ -> b+", "b+ -> a+", "a+ -> a-"]).is_empty()
}

test "a helper's own devices have to be switched back too" {
  lines: [Str] = ["a+ -> a+", "a+ -> c+", "c+ -> a-"]
  expect laps_of("a+", lines).is_empty()
  expect laps_of("a+", lines + ["a- -> c-"]) == ["[0, 1, 2, 3] c+ a- c- a+"]
}

test "a helper has to be set off by the loop" {
  expect laps_of("a+", ["a+ if z- -> a+", "a+ if z+ -> a- z+", "c+ -> c- a-", "c- -> c+"])
    .is_empty()
}

test "a condition that a lap makes false has to be made true again" {
  lines: [Str] = ["a+ if z- -> z+ a-", "a- -> a+"]
  expect laps_of("a- a+", lines).is_empty()
  expect laps_of("a- a+", lines + ["a- -> z-"]) == ["[0, 1, 2] z+ a- z- a+"]

  twice: [Str] = ["a+ if z- -> z+ 2s a-", "a- if z- -> z+ 2s a+", "a+ -> 1s z-", "a- -> 1s z-"]
  expect laps_of("a- a+", twice).map(lap => copy lap[..12]) == ["[0, 1, 2, 3]"]
}

test "helpers have to be able to run along with each other" {
  ring: [Str] = ["a+ -> b+", "b+ -> a+"]
  (first, second) = each(("z+", "z-"), ("6..22", "22..6"))
  helpers: List<Text> = ["a+ if {first} -> a-", "b+ if {second} -> b-", "b+ if {first} -> b-"]
  lines = ring + helpers.map(line => line[..])
  expect laps_of("b+ a+", lines[..4]).is_empty()
  expect laps_of("b+ a+", lines) == ["[0, 1, 2, 4] a- b+ b- a+"]
}

test "there's a lap for each choice of helper, but none with more rules than it takes" {
  expect laps_of("a+", ["a+ -> a+", "a+ -> a-", "a+ -> a-"]) == ["[0, 1] a- a+", "[0, 2] a- a+"]
  expect laps_of("a+", ["a+ -> a- a+", "a+ -> a-"]) == ["[0] a- a+"]
}

// ## Against a model that runs the rules in every order

// A rule that's been set off: in how many seconds it goes on, its position, the trigger's, and the
// order that it's come to, which is -1 until its conditions have been tested.
type Task = (Int, Int, Int, Int)

// In place of an order, this marks the time until a rule in single mode may run again.
const busy = 99

data World { is_on: [Bool; 3], tasks: List<Task> }

// A rule really changing a device.
type Deed = (RuleId, DeviceState)

fn World.state_of(self, device: Int) -> DeviceState {
  DeviceState { device, state: if @is_on[device] { :on } else { :off } }
}

fn World.flip(edit self, device: Int, home: [Rule]) {
  before = Cause.change(@state_of(device))
  @tasks.retain(((_, id, at, next)) => {
    next >= 0 or home[id].triggers[at].hold == 0s or home[id].triggers[at].cause != before
  })

  @is_on[device] = not @is_on[device]
  for id, rule in home {
    for at, trigger in rule.triggers {
      // A trigger that's listed twice only runs its rule once.
      if trigger.cause == :change(@state_of(device)) and not rule.triggers[..at].has(trigger) {
        @tasks.push((trigger.hold.seconds(), id, at, -1))
      }
    }
  }
}

// An order that takes longer than `longest` is a timer, which isn't taken to stop a loop.
fn World.carry_out(edit self, task: Size, home: [Rule], longest: Duration) -> Deed? {
  (due, id, at, next) = @tasks.remove(task)
  for edit other in @tasks { other.0 -= due }

  rule = home[id]
  if next < 0 {
    if rule.needs.any(need => @state_of(need.device) != need) { return none }
    if @tasks.any(other => other.1 == id and other.3 == busy) { return none }
    match rule.mode {
      :parallel => {}
      :restart => @tasks.retain(other => other.1 != id or other.3 < 0 or other.0 == 0)
      :single(ends) => @tasks.push((ends[0].delay.seconds(), id, at, busy))
    }
  }

  if rule.orders.get(next + 1) is some(order)
      and rule.triggers[at].hold + order.ways[0].delay <= longest {
    wait = order.ways[0].delay - (rule.orders.get(next)?.ways[0].delay else 0s)
    @tasks.push((wait.seconds(), id, at, next + 1))
  }

  order = try rule.orders.get(next)
  if order.command == :turn(@state_of(order.device).state) { return none }
  @flip(order.device, home)
  (id, @state_of(order.device))
}

data Move { from: Size, to: Size, deed: Deed? }

// Returns what can follow from flicking one switch, and perhaps straight back, as far as `limit`
// worlds, and whether that's all. A service lets up to `copies` runs of a rule go on in lockstep.
fn moves_of(home: [Rule], longest: Duration, copies: Size, limit: Int) -> (List<Move>, Bool) {
  var worlds = List<World>(), positions = Map<World, Size>(), moves = List<Move>(), from = 0
  for bits in 0..8 {
    for device in 0..3 {
      var world = World { is_on: [(bits & 1) != 0, (bits & 2) != 0, (bits & 4) != 0], tasks: [] }
      for _ in 0..2 {
        world.flip(device, home)
        world.tasks.sort()
        worlds.push(world)
      }
    }
  }

  while from < worlds.size <= limit {
    for task in 0..worlds[from].tasks.count(each => each.0 == worlds[from].tasks[0].0) {
      var next = copy worlds[from]
      deed = next.carry_out(task, home, longest)
      next.tasks.sort()
      next.tasks =
        next.tasks.chunks_by(each => each).list().flat_map(same => copy same.first_items(copies))
      to = positions.get_or_insert(next, worlds.size)
      if to == worlds.size { worlds.push(next) }
      moves.push(Move { from, to, deed })
    }

    from += 1
  }

  (moves, from == worlds.size)
}

// The worlds from which the moves can go on to do a deed.
fn leading_to(deed: Deed, moves: [Move]) -> Set<Size> {
  into = moves.group_by(move => move.to)
  var pending = moves.filter(move => move.deed == deed), found = Set<Size>()
  while pending.pop() is some(move) {
    if found.add(move.from) { pending.extend(into.get(move.from) else []) }
  }

  found
}

// Whether the rules of `steps`, with all others disabled, can make every one of their changes again
// and again without end. As NOTES.md says, orders to devices that they don't need are left out.
// Returns none if so many rules pile up that the model can't tell.
fn go_on_forever(steps: [Step], home: [Rule], lap_time: Duration) -> Bool? {
  needed = steps.flat_map(step => (step.rule.needs + [step.effect]).map(each => each.device))
  var named = copy home
  for id, edit rule in named {
    if steps.all(step => step.rule_id != id) { rule.triggers.clear() }
    rule.orders.retain(order => needed.has(order.device))
  }

  for limit in [100, 1000] {
    searches = [1, 2].map(copies => moves_of(named, lap_time * 2, Size(copies), limit))
    if searches.any(((moves, _)) => can_repeat(steps, moves)) { return true }
    if searches.all(((_, is_whole)) => is_whole) { return false }
  }

  none
}

fn can_repeat(steps: [Step], take moves: List<Move>) -> Bool {
  var count = 0
  while moves.size != count {
    count = moves.size
    for step in steps {
      useful = leading_to((step.rule_id, step.effect), moves)
      moves.retain(move => useful.has(move.to))
    }
  }

  not moves.is_empty()
}

test "the model tells rules that go on from those that stop" {
  (lines, expected) = each<(List<Str>, Bool)>(
    (["a+ 1s -> a-", "a- -> a+"], true),
    (["a+ -> a-", "a- -> a+", "a+ -> b+"], false),
    (["a+ if b- -> a- b+", "a- -> a+", "b+ 1s -> b-"], false),
  )
  home = shorthand.parse(lines)
  expect go_on_forever(rules.steps_of(home), home, 1s) == expected
}

fn mode_of(rule: Rule) -> Text {
  match rule.mode {
    :parallel => "parallel"
    :restart => "restart"
    :single(ends) => "single for {ends[0].delay}"
  }
}

fn expect_loops_to_go_on(home: [Rule], edit rng: random.Rng) {
  for problem in problems.search(home, work: 2000).problems {
    :cycle(lap) = problem.findings[rng.below(problem.findings.size)].value else continue
    answer = go_on_forever(lap.steps, home, lap.chain.delay)
    stalled = if answer == false { problem.rule_ids } else { [] }
    expect stalled.map(id => "{home[id].name} ({mode_of(home[id])})").is_empty()
  }
}

test "every step that a loop is told with can happen forever, with no other rules" (seed: u64) {
  var rng = random.new(seed)
  for _ in 0..20 { expect_loops_to_go_on(shorthand.draw(edit rng), edit rng) }
}

test "that holds whatever the rules do when they're set off in the middle of a run" (seed: u64) {
  var rng = random.new(seed)
  for _ in 0..20 {
    var home = shorthand.draw(edit rng)
    for edit rule in home {
      modes: List<Mode> = [:parallel, :restart, :single([Way { delay: 1s * (1 + rng.below(3)) }])]
      rule.mode = modes[rng.below(3)]
    }

    expect_loops_to_go_on(home, edit rng)
  }
}

test "a loop through branches can go on forever with each of them going one way" (seed: u64) {
  var rng = random.new(seed)
  for _ in 0..10 {
    (home, plain_homes) = shorthand.draw_branched(edit rng)
    for problem in problems.search(home, work: 2000).problems {
      :cycle(lap) = problem.findings[rng.below(problem.findings.size)].value else continue
      stalls = plain_homes.all(plain => go_on_forever(lap.steps, plain, lap.chain.delay) == false)
      expect home.filter(_ => stalls).map(rule => copy rule.name).is_empty()
    }
  }
}
