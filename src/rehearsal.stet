// Runs a loop's rules, and no others, to find out whether they can keep it going.
import ./chains { Budget, Chain }
import ./rules { Cause, Command, DeviceId, DeviceState, Mode, RuleId, State, Step, Trigger }

// An order that takes longer than two laps is a timer. It neither keeps a loop going nor stops it.
pub fn is_in_time(delay: Duration, chain: Chain) -> Bool { delay <= chain.delay * 2 }

// Whether the rules can take `chain` round forever, from some state, with each of the helpers
// making its change again and again. Windows are left to the caller.
pub fn keeps_going(chain: Chain, helpers: [Step], edit budget: Budget) -> Bool {
  claim if succeeds and result { can_go_on(chain, helpers) }

  play = Play(chain, helpers)
  for turns in Turns.all {
    if play.goes_on(turns, edit budget) { return true }
  }

  false
}

// ## What the rules do

type Act = check(List<DeviceState>) | order(DeviceId, Command)

// `delay` counts from the rule's cause. `steps` are the positions of the play's steps that this cue
// stands for, of which a toggle may have two.
data Cue { delay: Duration, act: Act, steps: List<Size> = [] }

// What one rule does about one of its triggers.
data Script { rule_id: RuleId, mode: Mode, trigger: Trigger, cues: List<Cue> }

// `steps` begins with the chain's own.
data Play { chain: read Chain, steps: List<Step>, scripts: List<Script> }

fn Play.new(chain: Chain, helpers: [Step]) -> Play {
  claim result.steps == chain.steps + helpers

  steps = chain.steps + helpers
  Play { chain, steps, scripts: scripts_for(chain, steps) }
}

fn scripts_for(chain: Chain, steps: [Step]) -> List<Script> {
  // A rule may name a large group, so this leaves out the devices that the steps have no use for.
  devices = steps.flat_map(step => step.rule.needs.map(need => need.device) + [step.effect.device])

  var scripts = List<Script>()
  for rule_id, rule in Map.of(steps, step => (step.rule_id, step.rule)) {
    triggers = rule.triggers.filter(each => each.cause is :change(to) and devices.has(to.device))
    for trigger in Set.of(triggers) {
      var cues = List<Cue>()
      if trigger.hold > 0s or not rule.needs.is_empty() or rule.mode is not :parallel {
        cues.push(Cue { delay: trigger.hold, act: :check(rule.needs) })
      }

      for index, order in rule.orders {
        if not devices.has(order.device) { continue }
        var cue = Cue {
          delay: trigger.hold + order.ways[0].delay,
          act: :order(order.device, order.command),
        }

        for at, step in steps {
          if (step.rule_id, step.trigger, step.order_index) == (rule_id, trigger, index) {
            cue.steps.push(at)
          }
        }

        cues.push(cue)
      }

      cues.retain(cue => is_in_time(cue.delay, chain))
      if not cues.is_empty() {
        scripts.push(Script { rule_id, mode: rule.mode, trigger, cues })
      }
    }
  }

  scripts
}

// ## Running them

// What's due at one instant could happen in far too many orders to try them all.
type Turns = first_come | chain_last

// A script that's been set off, and comes to its cue `next` after `wait`. The one that `leads` is
// to take the chain's next step.
data Run { script: Size, next: Size, wait: Duration, leads: Bool }

// A device isn't `known` until it matters, and is then taken to be as the rule would have it.
// `link` is the position of the chain's next step. `busy` has the rules that ignore their triggers,
// and for how much longer.
data Scene { known: List<DeviceState>, runs: List<Run>, link: Size, busy: List<(RuleId, Duration)> }

fn Scene.set(edit self, now: DeviceState) {
  if @known.find(now.opposite()) is some(at) { @known[at] = now } else { @known.push_unique(now) }
}

fn Play.cue(self, run: Run) -> read Cue { @scripts[run.script].cues[run.next] }

// There are only so many scenes, so a loop that goes on forever comes back to one of them.
fn Play.goes_on(self, turns: Turns, edit budget: Budget) -> Bool {
  claim if succeeds and result {
    any record: Record { repeats(self, record) }
  }

  var scene = @opening()
  spec var scenes = List<Scene>()
  spec var made = List<Size?>()

  // The turn at which each scene came, and at which each step last made its change.
  var seen_at = Map<Scene, Int>(), made_at = List.filled(@steps.size, -1)
  while scene.runs.any(run => run.leads) {
    invariant is_played(self, turns, scenes, made, scene)
    invariant seen_at.size == scenes.size and made_at.size == @steps.size
    invariant every seen, turn in seen_at { 0 <= turn < scenes.size and scenes[turn] == seen }
    invariant every step, turn in made_at {
      turn == -1 or (0 <= turn < made.size and made[turn] == step)
    }

    budget.spend(scene.runs.size)
    if seen_at.get(scene) is some(earlier) {
      prove if made_at.all(turn => turn >= earlier) {
        repeats(self, Record { turns, scenes, made, repeats_from: earlier })
      }

      return made_at.all(turn => turn >= earlier)
    }

    turn = seen_at.size
    seen_at[scene] = turn
    spec scenes = scenes + [scene]

    (next, maker) = @after(scene, turns)
    spec made = made + [maker]
    if maker is some(step) { made_at[step] = turn }
    scene = next
  }

  false
}

// The chain's last step has just made its change. If it would take an earlier lap to switch that
// back, someone else does so, this once.
fn Play.opening(self) -> Scene {
  var scene = Scene { known: [], runs: [], link: 0, busy: [] }
  change = @chain.last().effect
  @change(edit scene, change, passes_lead: true)
  if @chain.needs_lap_before { @change(edit scene, change.opposite(), passes_lead: false) }
  scene
}

// Takes one turn. Returns the next scene, and the position of the step that made its change.
fn Play.after(self, take scene: Scene, turns: Turns) -> (Scene, Size?) {
  run = @next_run(edit scene, turns)
  step = @take_cue(edit scene, run)
  (scene, step)
}

// Moves the clock on to the next cue, and removes the run whose turn it is. Conditions are tested
// before orders are given, and a run that would come to nothing lets the others go first.
fn Play.next_run(self, edit scene: Scene, turns: Turns) -> Run {
  at = scene.runs.find_min_by(run => {
    is_blocked = @is_blocked(scene, run)
    goes_last = run.leads and (is_blocked or turns is :chain_last)
    (run.wait, is_blocked, @cue(run).act is :order(_, _), goes_last)
  }) else panic("some run leads")

  run = scene.runs.remove(at)
  for edit other in scene.runs { other.wait -= run.wait }
  scene.busy = scene.busy.filter_map(((id, left)) => if left > run.wait {
    (id, left - run.wait)
  } else {
    none
  })

  run
}

// Whether a run's conditions are false, or it's come to a step that can't make its change.
fn Play.is_blocked(self, scene: Scene, run: Run) -> Bool {
  cue = @cue(run)
  match cue.act {
    :check(needs) => needs.any(need => scene.known.has(need.opposite()))
    :order(_, _) =>
      not cue.steps.is_empty() and cue.steps.all(at => scene.known.has(@steps[at].effect))
  }
}

// If the cue makes the change of one of the play's steps, this returns the step's position.
fn Play.take_cue(self, edit scene: Scene, run: Run) -> Size? {
  cue = @cue(run)
  match cue.act {
    :check(needs) => {
      for need in needs {
        if scene.known.has(need.opposite()) { return none }
        scene.set(need)
      }

      @begin(edit scene, run)
      none
    }
    :order(device, command) => {
      passes_lead = run.leads and cue.steps.has(scene.link)
      @carry_on(edit scene, Run { ..run, leads: run.leads and not passes_lead })

      // A toggle does as its step says, if it can.
      effects = cue.steps.map(at => @steps[at].effect)
        + command.outcomes().map(state => DeviceState { device, state })
      effect = try effects.first_where(each => not scene.known.has(each))
      if passes_lead { scene.link = (scene.link + 1) % @chain.steps.size }
      @change(edit scene, effect, passes_lead)
      cue.steps.first_where(at => @steps[at].effect == effect)
    }
  }
}

// The run's conditions hold, so it goes ahead if its rule's mode allows.
fn Play.begin(self, edit scene: Scene, run: Run) {
  script = @scripts[run.script]
  match script.mode {
    :parallel => {}
    :restart => scene.runs.retain(other => {
      @scripts[other.script].rule_id != script.rule_id or other.next == 0 or other.wait == 0s
    })
    :single(length) => {
      if scene.busy.any(((id, _)) => id == script.rule_id) { return }
      scene.busy.push((script.rule_id, length))
    }
  }

  @carry_on(edit scene, run)
}

fn Play.carry_on(self, edit scene: Scene, run: Run) {
  next = @scripts[run.script].cues.get(run.next + 1) else return
  scene.runs.push_unique(Run { ..run, next: run.next + 1, wait: next.delay - @cue(run).delay })
}

fn Play.change(self, edit scene: Scene, change: DeviceState, passes_lead: Bool) {
  scene.set(change)

  // A trigger that was waiting for the other state to last doesn't fire.
  scene.runs.retain(run => {
    trigger = @scripts[run.script].trigger
    run.next > 0 or trigger.hold == 0s or trigger.cause != Cause.change(change.opposite())
  })

  var started = List<Run>()
  for at, script in @scripts {
    if script.trigger.cause != Cause.change(change) { continue }
    leads = passes_lead and script.cues.any(cue => cue.steps.has(scene.link))
    started.push(Run { script: at, next: 0, wait: script.cues[0].delay, leads })
  }

  // Two runs that are in lockstep count as one, or a tangle's would multiply without end.
  for run in started.sorted_by(each => not each.leads) { scene.runs.push_unique(run) }
}

// ## What it means to go on

// Running the rules of just these steps comes back to a scene that it was in before.
pub spec fn can_go_on(chain: Chain, helpers: [Step]) -> Bool {
  opaque

  helpers.size <= Size.max_items()
    and Play(chain, helpers) returns _
    and any record: Record { repeats(Play(chain, helpers), record) }
}

// Each turn of a play: the scene that it began in, and the step that made its change in it.
spec data Record { turns: Turns, scenes: List<Scene>, made: List<Size?>, repeats_from: Int }

// The chain never stalls, and the last turn leads back to an earlier scene, so the turns since then
// come round forever. Every step makes its change in one of them.
spec fn repeats(play: Play, record: Record) -> Bool {
  0 <= record.repeats_from < record.scenes.size
    and is_played(
      play,
      record.turns,
      record.scenes,
      record.made,
      record.scenes[record.repeats_from],
    )
    and every step in 0..play.steps.size {
      any turn in record.repeats_from..record.made.size { record.made[turn] == step }
    }
}

// From the opening, each turn leads to the next scene, and the last to `now`.
spec fn is_played(play: Play, turns: Turns, scenes: [Scene], made: [Size?], now: Scene) -> Bool {
  made.size == scenes.size
    and play.opening() returns _
    and play.opening() == (scenes.first() else now)
    and every turn, scene in scenes {
      scene.runs.any(run => run.leads)
        and play.after(scene, turns) returns _
        and play.after(scene, turns) == (scenes.get(turn + 1) else now, made[turn])
    }
}
