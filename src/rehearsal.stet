// Runs a loop's rules, and no others, to find out whether they can keep it going.
import ./backdrops { Backdrop }
import ./chains { Budget, Chain }
import ./rules { Cause, Command, DeviceId, DeviceState, Mode, Rule, RuleId, State, Step, Trigger }
import ./ways { Point, Test, Way }

// An order that takes longer than two laps is a timer. It neither keeps a loop going nor stops it.
pub fn is_in_time(delay: Duration, chain: Chain) -> Bool { delay <= chain.delay * 2 }

// Whether the rules can take `chain` round forever, from some state, with each of the helpers
// making its change again and again. Windows are left to the caller.
pub fn keeps_going(chain: Chain, helpers: [Step], edit budget: Budget) -> Bool {
  claim if succeeds and result { can_go_on(chain, helpers) }

  steps = chain.steps + helpers
  var pending: List<Way> = [Backdrop(chain, steps, Way {}).least_answers() else return false]
  while pending.pop() is some(answers) {
    play = Play(chain, helpers, answers)
    budget.spend(play.work)
    if play.other_answers is some(others) {
      pending += others
      continue
    }

    for turns in Turns.all {
      if play.goes_on(turns, edit budget) { return true }
    }
  }

  false
}

// ## What the rules do

// A branch's `test` finds its device to be as `expected`, if nothing is known of it yet.
type Act = check(List<DeviceState>) | test(Test, expected: DeviceState) | order(DeviceId, Command)

// `point` counts from the rule's cause. The cue is passed over unless the run has come by one of
// its `ways`. `steps` are the positions of the play's steps that it stands for, or is a test of.
data Cue { point: Point, act: Act, ways: List<Way> = [Way {}], steps: List<Size> = [] }

fn Cue.delay(self) -> Duration { @point.0 }

// What one rule does about one of its triggers.
data Role { rule_id: RuleId, mode: Mode, trigger: Trigger, cues: List<Cue> }

// `steps` begins with the chain's own. If its branches ask for more answers than it was given, it
// can't be run, and `other_answers` are worth trying instead. `work` is what those branches cost.
data Play {
  chain: read Chain,
  steps: List<Step>,
  roles: List<Role>,
  other_answers: List<Way>?,
  work: Size,
}

fn Play.new(chain: Chain, helpers: [Step], answers: Way) -> Play {
  claim result.steps == chain.steps + helpers

  steps = chain.steps + helpers
  var backdrop = Backdrop(chain, steps, answers)
  roles = roles_for(chain, steps, edit backdrop)
  other_answers = if backdrop.open.is_empty() { none } else { backdrop.next_answers() }
  work = backdrop.work
  Play { chain, steps, roles, other_answers, work }
}

fn roles_for(chain: Chain, steps: [Step], edit backdrop: Backdrop) -> List<Role> {
  var roles = List<Role>()
  for rule_id, rule in Map.of(steps, step => (step.rule_id, step.rule)) {
    triggers = rule.triggers.filter(each => {
      each.cause is :change(to) and backdrop.devices.has(to.device)
    })

    for trigger in Set.of(triggers) {
      var role = Role { rule_id, mode: rule.mode, trigger, cues: [] }
      if rule.mode is :single(ends) {
        left = ends.filter_map(end => backdrop.resolve(end, rule, rule_id, trigger))
        role.add_tests(left, steps)
        role.mode = :single(left)
      }

      if trigger.hold > 0s or not rule.needs.is_empty() or rule.mode is not :parallel {
        role.cues.push(Cue { point: (trigger.hold, -1), act: :check(rule.needs) })
      }

      role.add_orders(rule, chain, steps, edit backdrop)
      role.add_tests(role.cues.flat_map(cue => copy cue.ways), steps)
      role.cues.retain(cue => is_in_time(cue.delay(), chain))
      role.cues.sort_by(cue => cue.point)
      if not role.cues.is_empty() { roles.push(role) }
    }
  }

  roles
}

fn Role.add_orders(edit self, rule: Rule, chain: Chain, steps: [Step], edit backdrop: Backdrop) {
  for index, order in rule.orders {
    if not backdrop.devices.has(order.device) { continue }
    ways = order.ways
      .filter(way => is_in_time(@trigger.hold + way.delay, chain))
      .filter_map(way => backdrop.resolve(way, rule, @rule_id, @trigger))
    for delay in Set.of(ways.map(way => way.delay)) {
      alike = ways.filter(way => way.delay == delay)
      @cues.push(Cue {
        point: (@trigger.hold + delay, alike[0].point_of(index).1),
        act: :order(order.device, order.command),
        steps: @positions(steps, step => step.order_index == index and step.way().delay == delay),
        ways: alike,
      })
    }
  }
}

// Each question is asked once, and the steps get the answers that they need if they can.
fn Role.add_tests(edit self, ways: [Way], steps: [Step]) {
  for way in ways {
    for test in way.tests {
      if @cues.any(cue => cue.act is :test(asked, _) and asked.asks_like(test)) { continue }
      need = test.need() else panic("the backdrop answers every other test")
      askers = @positions(steps, step => step.way().tests.any(each => each.asks_like(test)))
      wishes = askers.flat_map(at => {
        steps[at].way().tests.filter(each => each.asks_like(test)).filter_map(each => each.need())
      }) + steps.flat_map(step => step.needs() + [step.effect.opposite()])

      expected = wishes.first_where(wish => wish.device == need.device) else need.opposite()
      point = (@trigger.hold + test.delay, test.point().1)
      @cues.push(Cue { point, act: :test(test, expected), steps: askers })
    }
  }
}

// The positions of some of the steps that are this role's.
fn Role.positions(self, steps: [Step], is_wanted: fn(Step) -> Bool) -> List<Size> {
  var found = List<Size>()
  for at, step in steps {
    if (step.rule_id, step.trigger) == (@rule_id, @trigger) and is_wanted(step) { found.push(at) }
  }

  found
}

// ## Running them

// What's due at one instant could happen in far too many orders to try them all.
type Turns = first_come | chain_last

// A role that's been set off, and comes to its cue `next` after `wait`. The one that `leads` is
// to take the chain's next step. `found` has the tests that it has passed.
data Run { role: Size, next: Size, wait: Duration, leads: Bool, found: Way = Way {} }

fn Run.came_by(self, way: Way) -> Bool { way.tests.all(test => @found.ensures(test)) }

// A device isn't `known` until it matters, and is then taken to be as the rule would have it.
// `link` is the position of the chain's next step. `busy` has the rules that ignore their triggers,
// and for how much longer.
data Scene { known: List<DeviceState>, runs: List<Run>, link: Size, busy: List<(RuleId, Duration)> }

fn Scene.set(edit self, now: DeviceState) {
  if @known.find(now.opposite()) is some(at) { @known[at] = now } else { @known.push_unique(now) }
}

fn Play.cue(self, run: Run) -> read Cue { @roles[run.role].cues[run.next] }

// There are only so many scenes, so a loop that goes on forever comes back to one of them.
fn Play.goes_on(self, turns: Turns, edit budget: Budget) -> Bool {
  claim if succeeds and result {
    any record: Record { repeats(self, record) }
  }

  var scene = @opening()
  spec var scenes = List<Scene>()
  spec var made = List<Size?>()

  // The turn at which each scene came, and at which each step last made its change.
  var seen_at = Map<Scene, Int>(), made_at = List.filled(@steps.size, -1)
  while scene.runs.any(run => run.leads) {
    invariant is_played(self, turns, scenes, made, scene)
    invariant seen_at.size == scenes.size and made_at.size == @steps.size
    invariant every seen, turn in seen_at { 0 <= turn < scenes.size and scenes[turn] == seen }
    invariant every step, turn in made_at {
      turn == -1 or (0 <= turn < made.size and made[turn] == step)
    }

    budget.spend(scene.runs.size)
    if seen_at.get(scene) is some(earlier) {
      prove if made_at.all(turn => turn >= earlier) {
        repeats(self, Record { turns, scenes, made, repeats_from: earlier })
      }

      return made_at.all(turn => turn >= earlier)
    }

    turn = seen_at.size
    seen_at[scene] = turn
    spec scenes = scenes + [scene]

    (next, maker) = @after(scene, turns)
    spec made = made + [maker]
    if maker is some(step) { made_at[step] = turn }
    scene = next
  }

  false
}

// The chain's last step has just made its change. If it would take an earlier lap to switch that
// back, someone else does so, this once.
fn Play.opening(self) -> Scene {
  var scene = Scene { known: [], runs: [], link: 0, busy: [] }
  change = @chain.last().effect
  @change(edit scene, change, passes_lead: true)
  if @chain.needs_lap_before { @change(edit scene, change.opposite(), passes_lead: false) }
  scene
}

// Takes one turn. Returns the next scene, and the position of the step that made its change.
fn Play.after(self, take scene: Scene, turns: Turns) -> (Scene, Size?) {
  run = @next_run(edit scene, turns)
  step = @take_cue(edit scene, run)
  (scene, step)
}

// Moves the clock on to the next cue, and removes the run whose turn it is. Conditions are tested
// before orders are given, and a run that would come to nothing lets the others go first.
fn Play.next_run(self, edit scene: Scene, turns: Turns) -> Run {
  at = scene.runs.find_min_by(run => {
    is_blocked = @is_blocked(scene, run)
    goes_last = run.leads and (is_blocked or turns is :chain_last)
    (run.wait, is_blocked, @cue(run).act is :order(_, _), goes_last)
  }) else panic("some run leads")

  run = scene.runs.remove(at)
  for edit other in scene.runs { other.wait -= run.wait }
  scene.busy = scene.busy.filter_map(((id, left)) => if left > run.wait {
    (id, left - run.wait)
  } else {
    none
  })

  run
}

// Whether a run's conditions are false, or it's come to a step that can't make its change.
fn Play.is_blocked(self, scene: Scene, run: Run) -> Bool {
  cue = @cue(run)
  match cue.act {
    :check(needs) => needs.any(need => scene.known.has(need.opposite()))
    :test(_, expected) => not cue.steps.is_empty() and scene.known.has(expected.opposite())
    :order(_, _) =>
      not cue.steps.is_empty() and cue.steps.all(at => scene.known.has(@steps[at].effect))
  }
}

// If the cue makes the change of one of the play's steps, this returns the step's position.
fn Play.take_cue(self, edit scene: Scene, run: Run) -> Size? {
  cue = @cue(run)
  match cue.act {
    :check(needs) => {
      for need in needs {
        if scene.known.has(need.opposite()) { return none }
        scene.set(need)
      }

      @begin(edit scene, run)
      none
    }
    :test(test, expected) => {
      actual = if scene.known.has(expected.opposite()) { expected.opposite() } else { expected }
      scene.set(actual)
      var later = copy run
      later.found.tests.push(if test.need() == actual { copy test } else { test.opposite() })
      @keep_busy(edit scene, later)
      @carry_on(edit scene, later)
      none
    }
    :order(_, _) if not cue.ways.any(way => run.came_by(way)) => {
      @carry_on(edit scene, run)
      none
    }
    :order(device, command) => {
      steps = cue.steps.filter(at => not @steps[at].way().tests.any(test => run.found.denies(test)))
      passes_lead = run.leads and steps.has(scene.link)
      @carry_on(edit scene, Run { ..run, leads: run.leads and not passes_lead })

      // A toggle does as its step says, if it can.
      effects = steps.map(at => @steps[at].effect)
        + command.outcomes().map(state => DeviceState { device, state })
      effect = try effects.first_where(each => not scene.known.has(each))
      if passes_lead { scene.link = (scene.link + 1) % @chain.steps.size }
      @change(edit scene, effect, passes_lead)
      steps.first_where(at => @steps[at].effect == effect)
    }
  }
}

// The run's conditions hold, so it goes ahead if its rule's mode allows.
fn Play.begin(self, edit scene: Scene, run: Run) {
  role = @roles[run.role]
  match role.mode {
    :parallel => {}
    :restart => scene.runs.retain(other => {
      @roles[other.role].rule_id != role.rule_id or other.next == 0 or other.wait == 0s
    })
    :single(_) => {
      if scene.busy.any(((id, _)) => id == role.rule_id) { return }
      @keep_busy(edit scene, run)
    }
  }

  @carry_on(edit scene, run)
}

// A rule in single mode is busy for as long as its run is now sure to last.
fn Play.keep_busy(self, edit scene: Scene, run: Run) {
  role = @roles[run.role]
  until = role.trigger.hold
    + role.mode.busy_until(end => not end.tests.any(test => run.found.denies(test)))
  left = until - @cue(run).delay()
  if left <= 0s { return }
  if edit scene.busy.first_where(((id, _)) => id == role.rule_id) is some(entry) {
    entry.1 = max(entry.1, left)
  } else {
    scene.busy.push((role.rule_id, left))
  }
}

fn Play.carry_on(self, edit scene: Scene, run: Run) {
  next = @roles[run.role].cues.get(run.next + 1) else return
  scene.runs.push_unique(Run { ..run, next: run.next + 1, wait: next.delay() - @cue(run).delay() })
}

fn Play.change(self, edit scene: Scene, change: DeviceState, passes_lead: Bool) {
  scene.set(change)

  // A trigger that was waiting for the other state to last doesn't fire.
  scene.runs.retain(run => {
    trigger = @roles[run.role].trigger
    run.next > 0 or trigger.hold == 0s or trigger.cause != Cause.change(change.opposite())
  })

  var started = List<Run>()
  for at, role in @roles {
    if role.trigger.cause != Cause.change(change) { continue }
    leads = passes_lead and role.cues.any(cue => cue.steps.has(scene.link))
    started.push(Run { role: at, next: 0, wait: role.cues[0].delay(), leads })
  }

  // Two runs that are in lockstep count as one, or a tangle's would multiply without end.
  for run in started.sorted_by(each => not each.leads) { scene.runs.push_unique(run) }
}

// ## What it means to go on

// With some answers to all that its branches ask, running the rules of just these steps comes back
// to a scene that it was in before.
pub spec fn can_go_on(chain: Chain, helpers: [Step]) -> Bool {
  opaque

  helpers.size <= Size.max_items() and any answers: Way {
    Play(chain, helpers, answers) returns _
      and Play(chain, helpers, answers).other_answers is none
      and any record: Record { repeats(Play(chain, helpers, answers), record) }
  }
}

// Each turn of a play: the scene that it began in, and the step that made its change in it.
spec data Record { turns: Turns, scenes: List<Scene>, made: List<Size?>, repeats_from: Int }

// The chain never stalls, and the last turn leads back to an earlier scene, so the turns since then
// come round forever. Every step makes its change in one of them.
spec fn repeats(play: Play, record: Record) -> Bool {
  0 <= record.repeats_from < record.scenes.size
    and is_played(
      play,
      record.turns,
      record.scenes,
      record.made,
      record.scenes[record.repeats_from],
    )
    and every step in 0..play.steps.size {
      any turn in record.repeats_from..record.made.size { record.made[turn] == step }
    }
}

// From the opening, each turn leads to the next scene, and the last to `now`.
spec fn is_played(play: Play, turns: Turns, scenes: [Scene], made: [Size?], now: Scene) -> Bool {
  made.size == scenes.size
    and play.opening() returns _
    and play.opening() == (scenes.first() else now)
    and every turn, scene in scenes {
      scene.runs.any(run => run.leads)
        and play.after(scene, turns) returns _
        and play.after(scene, turns) == (scenes.get(turn + 1) else now, made[turn])
    }
}
