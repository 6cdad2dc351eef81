// Runs a loop's rules, and no others, to find out whether they can keep it going.
import ./answers { Answers }
import ./backdrops { Backdrop }
import ./budgets { Budget }
import ./chains { Chain }
import ./points { Point }
import ./rules {
  CallId, Cause, Command, DeviceId, DeviceState, Mode, Rule, RuleId, State, Step, Trigger,
}
import ./ways { Test, Way }

// An order that takes longer than two laps is a timer. It neither keeps a loop going nor stops it.
pub fn is_in_time(delay: Duration, chain: Chain) -> Bool { delay <= chain.delay * 2 }

// Whether the rules can take `chain` round forever, from some state, with each of the helpers
// making its change again and again. Windows are left to the caller.
pub fn keeps_going(chain: Chain, helpers: [Step], edit budget: Budget) -> Bool {
  claim if succeeds and result { can_go_on(chain, helpers) }

  steps = chain.steps + helpers
  var pending = backdrops.least_answers(chain, steps, edit budget)
  while pending.pop() is some(given) {
    play = Play(chain, helpers, given)
    budget.spend(play.work)
    if play.other_answers is some(others) {
      // A loop that stalls with none of the open branches in its way isn't worth many more tries.
      if not play.is_wide_open or play.can_be_started(edit budget) { pending += others }
    } else if play.can_be_started(edit budget) {
      return true
    }
  }

  false
}

fn Play.can_be_started(self, edit budget: Budget) -> Bool {
  claim if succeeds and result {
    any record: Record { repeats(self, record) }
  }

  for is_flicked in @chain.openings() {
    for turns in Turns.all {
      if @goes_on(turns, is_flicked, edit budget) { return true }
    }
  }

  false
}

// ## What the rules do

// A branch's `test` finds its device to be as `expected`, if nothing is known of it yet.
type Act =
  | check(List<DeviceState>)
  | test(Test, expected: DeviceState)
  | call(CallId)
  | order(DeviceId, Command)

// `point` counts from the rule's cause. The cue is passed over unless the run has come by one of
// its `ways`, or for a test, still may. `steps` are the positions of the play's steps that it
// stands for, or is a test of.
data Cue {
  point: Point,
  act: Act,
  ways: List<Way> = [Way {}],
  steps: List<Size> = [],
  within: CallId? = none,  // the script that it's in
}

fn Cue.delay(self) -> Duration { @point.delay }

// What one rule does about one of its triggers. `modes` has the rule's own under none, and those of
// the scripts that it calls.
data Role {
  rule_id: RuleId,
  rule: Frozen<Rule>,
  trigger: Trigger,
  modes: List<(CallId?, Mode)> = [],
  cues: List<Cue> = [],
}

// `steps` begins with the chain's own. If its branches ask for more answers than it was given, it
// leaves out the orders in those, and `other_answers` are worth trying instead. `work` is what
// those branches cost.
data Play {
  chain: read Chain,
  steps: List<Step>,
  roles: List<Role>,
  other_answers: List<Answers>?,
  is_wide_open: Bool,
  work: Size,
}

fn Play.new(chain: Chain, helpers: [Step], given: Answers) -> Play {
  claim result.steps == chain.steps + helpers

  steps = chain.steps + helpers
  var backdrop = Backdrop(chain, steps, given)
  roles = roles_for(chain, steps, edit backdrop)
  other_answers = if backdrop.open.is_empty() { none } else { backdrop.next_answers() }
  (is_wide_open, work) = (backdrop.is_wide_open(), backdrop.work)
  Play { chain, steps, roles, other_answers, is_wide_open, work }
}

fn roles_for(chain: Chain, steps: [Step], edit backdrop: Backdrop) -> List<Role> {
  by_id = Map.of(steps, step => (step.rule_id, step.rule))
  var roles = List<Role>(), scripts = Set<Text>()
  for _, rule in by_id {
    for order in rule.orders {
      if order.call is none or not backdrop.devices.has(order.device) { continue }
      for id in rule.calls_around(order.call) { scripts.add(rule.calls[id].key) }
    }
  }

  for rule_id, rule in by_id {
    triggers = rule.triggers.filter(each => {
      each.cause is :change(to) and backdrop.devices.has(to.device)
    })

    for trigger in Set.of(triggers) {
      var role = Role { rule_id, rule, trigger }
      if trigger.hold > 0s or not rule.needs.is_empty() or rule.mode is not :parallel {
        role.cues.push(Cue {
          point: points.start().later_by(trigger.hold),
          act: :check(rule.needs),
        })

        role.add_mode(none, rule.mode, steps, edit backdrop)
      }

      role.add_orders(steps, chain, edit backdrop)
      role.add_calls(scripts, steps, chain, edit backdrop)
      role.cues.retain(cue => is_in_time(cue.delay(), chain))
      role.cues.sort_by(cue => cue.point)
      if not role.cues.is_empty() { roles.push(role) }
    }
  }

  roles
}

fn Role.add_mode(edit self, call: CallId?, mode: Mode, steps: [Step], edit backdrop: Backdrop) {
  :single(ends) = mode else return @modes.push((call, mode))
  left = ends.filter_map(end => backdrop.resolve(end, @rule, @rule_id, @trigger, is_welcome: true))
  if left.is_empty() { return @modes.push((call, mode)) }
  @add_tests(left, steps)
  @modes.push((call, :single(left)))
}

fn Role.add_orders(edit self, steps: [Step], chain: Chain, edit backdrop: Backdrop) {
  rule = copy @rule
  for index, order in rule.orders {
    if not backdrop.devices.has(order.device) { continue }
    for ways in take @arrivals(order.ways, steps, chain, edit backdrop, is_welcome: false) {
      delay = ways[0].delay
      @cues.push(Cue {
        point: points.of_order(@trigger.hold + delay, index),
        act: :order(order.device, order.command),
        steps: @positions(steps, step => step.order_index == index and step.way().delay == delay),
        ways,
        within: order.call,
      })
    }
  }
}

// Adds each call of `scripts`, which are those that hold the play's orders, and the calls that lead
// to it.
fn Role.add_calls(
  edit self,
  scripts: Set<Text>,
  steps: [Step],
  chain: Chain,
  edit backdrop: Backdrop,
) {
  rule = copy @rule
  var wanted = Set<CallId>()
  for id, call in rule.calls {
    if scripts.has(call.key) { wanted.extend(rule.calls_around(id)) }
  }

  for id in wanted.keys().sorted() {
    call = rule.calls[id]
    @add_mode(id, call.mode, steps, edit backdrop)
    for ways in take @arrivals(call.ways, steps, chain, edit backdrop, is_welcome: true) {
      point = points.of_call(@trigger.hold + ways[0].delay, call.after)
      @cues.push(Cue { point, act: :call(id), ways, within: call.caller })
    }
  }
}

// Returns the ways that the role can take in time, grouped by their delays, and adds their tests.
fn Role.arrivals(
  edit self,
  ways: [Way],
  steps: [Step],
  chain: Chain,
  edit backdrop: Backdrop,
  is_welcome: Bool,
) -> List<List<Way>> {
  left = ways.filter_map(way => {
    if not is_in_time(@trigger.hold + way.delay, chain) { return none }
    backdrop.resolve(way, @rule, @rule_id, @trigger, is_welcome)
  })

  @add_tests(left, steps)
  left.group_by(way => way.delay).values()
}

// Each question is asked once, and the steps get the answers that they need if they can.
fn Role.add_tests(edit self, ways: [Way], steps: [Step]) {
  for way in ways {
    for test in way.tests {
      if edit @cues.first_where(cue => cue.act is :test(asked, _) and asked.asks_like(test))
          is some(cue) {
        cue.ways.push(way)
        continue
      }

      need = test.need() else panic("the backdrop answers every other test")
      askers = @positions(steps, step => step.way().tests.any(each => each.asks_like(test)))
      wishes = askers.flat_map(at => {
        steps[at].way().tests.filter(each => each.asks_like(test)).filter_map(each => each.need())
      }) + steps.flat_map(step => step.needs() + [step.effect.opposite()])

      expected = wishes.first_where(wish => wish.device == need.device) else need.opposite()
      point = test.point().later_by(@trigger.hold)
      @cues.push(Cue { point, act: :test(test, expected), ways: [way], steps: askers })
    }
  }
}

// The positions of some of the steps that are this role's.
fn Role.positions(self, steps: [Step], is_wanted: fn(Step) -> Bool) -> List<Size> {
  var found = List<Size>()
  for at, step in steps {
    if (step.rule_id, step.trigger) == (@rule_id, @trigger) and is_wanted(step) { found.push(at) }
  }

  found
}

// ## Running them

// What's due at one instant could happen in far too many orders to try them all.
type Turns = first_come | chain_last

// A role that's been set off, and comes to its cue `next` after `wait`. The one that `leads` is
// to take the chain's next step. `passed` has the tests that it has passed so far.
data Run {
  role: Size,
  next: Size,
  wait: Duration,
  leads: Bool,
  passed: List<Test> = [],
  calls: List<CallId> = [],    // the scripts that it has begun, and that haven't been cancelled
  is_cancelled: Bool = false,  // though the scripts that it started may go on
}

fn Run.is_in(self, call: CallId?) -> Bool {
  if call is some(id) { @calls.has(id) } else { not @is_cancelled }
}

fn Run.reaches(self, cue: Cue) -> Bool {
  if cue.act is :test(_, _) { return cue.ways.any(way => @may_take(way)) }
  @is_in(cue.within)
    and cue.ways.any(way => way.tests.all(test => @passed.any(own => own.implies(test))))
}

fn Run.may_take(self, way: Way) -> Bool {
  not way.tests.any(test => @passed.any(own => own.denies(test)))
}

// What has a mode. Several rules may share a script.
type Runner = rule(RuleId) | script(Text)

fn Role.runner(self, call: CallId?) -> Runner {
  if call is some(id) { :script(@rule.calls[id].key) } else { :rule(@rule_id) }
}

// Whether a part of the role is that runner, or a script that it waits for.
fn Role.ends_with(self, call: CallId?, runner: Runner) -> Bool {
  if @runner(call) == runner { return true }
  called = @rule.calls[call else return false]
  called.is_waited_for and @ends_with(called.caller, runner)
}

// A device isn't `known` until it matters, and is then taken to be as the rule would have it.
// `link` is the position of the chain's next step. `busy` has what would ignore another start,
// and for how much longer.
data Scene { known: List<DeviceState>, runs: List<Run>, link: Size, busy: List<(Runner, Duration)> }

fn Scene.set(edit self, now: DeviceState) {
  if @known.find(now.opposite()) is some(at) { @known[at] = now } else { @known.push_unique(now) }
}

fn Play.cue(self, run: Run) -> read Cue {
  from self

  @roles[run.role].cues[run.next]
}

// There are only so many scenes, so a loop that goes on forever comes back to one of them.
fn Play.goes_on(self, turns: Turns, is_flicked: Bool, edit budget: Budget) -> Bool {
  claim if succeeds and result {
    any record: Record { repeats(self, record) }
  }

  var scene = @opening(is_flicked)
  spec var scenes = List<Scene>()
  spec var made = List<Size?>()

  // The turn at which each scene came, and at which each step last made its change.
  var seen_at = Map<Scene, Int>(), made_at = List.filled(@steps.size, -1)
  while scene.runs.any(run => run.leads) {
    invariant is_played(self, turns, is_flicked, scenes, made, scene)
    invariant seen_at.size == scenes.size and made_at.size == @steps.size
    invariant every seen, turn in seen_at { 0 <= turn < scenes.size and scenes[turn] == seen }
    invariant every step, turn in made_at {
      turn == -1 or (0 <= turn < made.size and made[turn] == step)
    }

    budget.spend(scene.runs.size)
    if seen_at.get(scene) is some(earlier) {
      prove if made_at.all(turn => turn >= earlier) {
        repeats(self, Record { turns, is_flicked, scenes, made, repeats_from: earlier })
      }

      return made_at.all(turn => turn >= earlier)
    }

    turn = seen_at.size
    seen_at[scene] = turn
    spec scenes = scenes + [scene]

    (next, maker) = @after(scene, turns)
    spec made = made + [maker]
    if maker is some(step) { made_at[step] = turn }
    scene = next
  }

  false
}

// The chain's last step has just made its change. If it would take an earlier lap to switch that
// back, someone else does so, this once.
fn Play.opening(self, is_flicked: Bool) -> Scene {
  var scene = Scene { known: [], runs: [], link: 0, busy: [] }
  change = @chain.last().effect
  @change(edit scene, change, passes_lead: true)
  if is_flicked { @change(edit scene, change.opposite(), passes_lead: false) }
  scene
}

// Takes one turn. Returns the next scene, and the position of the step that made its change.
fn Play.after(self, take scene: Scene, turns: Turns) -> (Scene, Size?) {
  run = @next_run(edit scene, turns)
  step = @take_cue(edit scene, run)
  (scene, step)
}

// Moves the clock on to the next cue, and removes the run whose turn it is. Conditions are tested
// before orders are given, and a run that would come to nothing lets the others go first.
fn Play.next_run(self, edit scene: Scene, turns: Turns) -> Run {
  at = scene.runs.find_min_by(run => {
    is_blocked = @is_blocked(scene, run)
    goes_last = run.leads and (is_blocked or turns is :chain_last)
    (run.wait, is_blocked, @cue(run).act is :order(_, _), goes_last)
  }) else panic("some run leads")

  run = scene.runs.remove(at)
  for edit other in scene.runs { other.wait -= run.wait }
  scene.busy = scene.busy.filter_map(((id, left)) => if left > run.wait {
    (id, left - run.wait)
  } else {
    none
  })

  run
}

// Whether a run's conditions are false, or it's come to a step that can't make its change.
fn Play.is_blocked(self, scene: Scene, run: Run) -> Bool {
  cue = @cue(run)
  match cue.act {
    :check(needs) => needs.any(need => scene.known.has(need.opposite()))
    :test(_, expected) => not cue.steps.is_empty() and scene.known.has(expected.opposite())
    :call(_) => false
    :order(_, _) =>
      not cue.steps.is_empty() and cue.steps.all(at => scene.known.has(@steps[at].effect))
  }
}

// If the cue makes the change of one of the play's steps, this returns the step's position.
fn Play.take_cue(self, edit scene: Scene, take run: Run) -> Size? {
  cue = @cue(run)
  if not run.reaches(cue) {
    @carry_on(edit scene, run)
    return none
  }

  match cue.act {
    :check(needs) => {
      for need in needs {
        if scene.known.has(need.opposite()) { return none }
        scene.set(need)
      }

      if @begin(edit scene, edit run, none) { @carry_on(edit scene, run) }
      none
    }
    :call(id) => {
      _ = @begin(edit scene, edit run, id)
      @carry_on(edit scene, run)
      none
    }
    :test(test, expected) => {
      actual = if scene.known.has(expected.opposite()) { expected.opposite() } else { expected }
      scene.set(actual)
      run.passed.push(if test.need() == actual { copy test } else { test.opposite() })
      @keep_busy(edit scene, run)
      @carry_on(edit scene, run)
      none
    }
    :order(device, command) => @give_order(edit scene, run, device, command)
  }
}

fn Play.give_order(
  self,
  edit scene: Scene,
  take run: Run,
  device: DeviceId,
  command: Command,
) -> Size? {
  steps = @cue(run).steps.filter(at => run.may_take(@steps[at].way()))
  link = scene.link
  passes_lead = run.leads and steps.has(link)
  @carry_on(edit scene, Run { ..run, leads: run.leads and not passes_lead })

  // A toggle does as its step says, if it can.
  effects = steps.map(at => @steps[at].effect)
    + command.outcomes().map(state => DeviceState { device, state })
  effect = try effects.first_where(each => not scene.known.has(each))
  if passes_lead { scene.link = (link + 1) % @chain.steps.size }
  @change(edit scene, effect, passes_lead)
  @maker_of(effect, steps, whose_turn: if passes_lead { link } else { none })
}

// Which of a cue's steps a change counts for. A chain may have the same step twice, so the one
// whose turn it is comes first.
fn Play.maker_of(self, change: DeviceState, steps: [Size], whose_turn: Size?) -> Size? {
  if whose_turn is some(at) and @steps[at].effect == change { return at }
  steps.first_where(at => @steps[at].effect == change)
}

// Begins the run's rule, or one of its scripts, if the mode allows.
fn Play.begin(self, edit scene: Scene, edit run: Run, call: CallId?) -> Bool {
  role = @roles[run.role]
  runner = role.runner(call)
  if scene.busy.any(((other, _)) => other == runner) { return false }
  if role.modes.has((call, :restart)) {
    for other in take replace(edit scene.runs, []) {
      left = if other.next == 0 or other.wait == 0s { other } else { @without(other, runner) }
      if not left.is_cancelled or not left.calls.is_empty() { scene.runs.push_unique(left) }
    }

    if call is not none { run = @without(run, runner) }
  }

  if call is some(id) { run.calls.push(id) }
  @keep_busy(edit scene, run)
  true
}

// What's left of a run once a rule or a script has been cancelled.
fn Play.without(self, take run: Run, runner: Runner) -> Run {
  role = @roles[run.role]
  run.calls.retain(id => not role.ends_with(id, runner))
  if role.ends_with(none, runner) { run.is_cancelled = true }
  run
}

// A rule or a script in single mode is busy for as long as its run is now sure to last.
fn Play.keep_busy(self, edit scene: Scene, run: Run) {
  role = @roles[run.role]
  for (call, mode) in role.modes {
    until = mode.busy_until(end => run.may_take(end))
    left = role.trigger.hold + until - @cue(run).delay()
    if left <= 0s or not run.is_in(call) { continue }

    runner = role.runner(call)
    if edit scene.busy.first_where(((other, _)) => other == runner) is some(entry) {
      entry.1 = max(entry.1, left)
    } else {
      scene.busy.push((runner, left))
    }
  }
}

fn Play.carry_on(self, edit scene: Scene, run: Run) {
  cues = @roles[run.role].cues
  next = run.next + 1 + (cues[run.next + 1..].find_where(cue => run.reaches(cue)) else return)
  scene.runs.push_unique(Run { ..run, next, wait: cues[next].delay() - @cue(run).delay() })
}

fn Play.change(self, edit scene: Scene, change: DeviceState, passes_lead: Bool) {
  scene.set(change)

  // A trigger that was waiting for the other state to last doesn't fire.
  scene.runs.retain(run => {
    trigger = @roles[run.role].trigger
    run.next > 0 or trigger.hold == 0s or trigger.cause != Cause.change(change.opposite())
  })

  var started = List<Run>()
  for at, role in @roles {
    if role.trigger.cause != Cause.change(change) { continue }
    leads = passes_lead and role.cues.any(cue => cue.steps.has(scene.link))
    started.push(Run { role: at, next: 0, wait: role.cues[0].delay(), leads })
  }

  // Two runs that are in lockstep count as one, or a tangle's would multiply without end.
  for run in started.sorted_by(each => not each.leads) { scene.runs.push_unique(run) }
}

// ## What it means to go on

// With some answers to all that its branches ask, running the rules of just these steps comes back
// to a scene that it was in before.
pub spec fn can_go_on(chain: Chain, helpers: [Step]) -> Bool {
  opaque

  helpers.size <= Size.max_items() and any given: Answers {
    Play(chain, helpers, given) returns _
      and Play(chain, helpers, given).other_answers is none
      and any record: Record { repeats(Play(chain, helpers, given), record) }
  }
}

// Each turn of a play: the scene that it began in, and the step that made its change in it.
spec data Record {
  turns: Turns,
  is_flicked: Bool,
  scenes: List<Scene>,
  made: List<Size?>,
  repeats_from: Int,
}

// The chain never stalls, and the last turn leads back to an earlier scene, so the turns since then
// come round forever. Every step makes its change in one of them.
spec fn repeats(play: Play, record: Record) -> Bool {
  0 <= record.repeats_from < record.scenes.size
    and is_played(
      play,
      record.turns,
      record.is_flicked,
      record.scenes,
      record.made,
      record.scenes[record.repeats_from],
    )
    and every step in 0..play.steps.size {
      any turn in record.repeats_from..record.made.size { record.made[turn] == step }
    }
}

// From the opening, each turn leads to the next scene, and the last to `now`.
spec fn is_played(
  play: Play,
  turns: Turns,
  is_flicked: Bool,
  scenes: [Scene],
  made: [Size?],
  now: Scene,
) -> Bool {
  made.size == scenes.size
    and play.opening(is_flicked) returns _
    and play.opening(is_flicked) == (scenes.first() else now)
    and every turn, scene in scenes {
      scene.runs.any(run => run.leads)
        and play.after(scene, turns) returns _
        and play.after(scene, turns) == (scenes.get(turn + 1) else now, made[turn])
    }
}
