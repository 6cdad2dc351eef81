// Automation rules, in one form for both services, with groups and scenes already expanded.
import ./devices { Service }
import ./points { Point }
import ./sun { Sky }
import ./ways { Test, Way }
import ./week { DaySecond, WeekSecond, Window }

pub type State = on | off

pub fn State.opposite(self) -> State {
  if self is :on { :off } else { :on }
}

// A position in the home's list of devices.
pub type DeviceId = Size

pub data DeviceState { device: DeviceId, state: State }

pub fn DeviceState.opposite(self) -> DeviceState {
  claim result.device == @device and result.state != @state

  DeviceState { device: @device, state: @state.opposite() }
}

pub type Cause = change(DeviceState) | clock(DaySecond)

// The rule runs once its cause has lasted for `hold`. `id` is a position in the rule's
// `trigger_ids`, or 0 if it has none.
pub data Trigger { cause: Cause, hold: Duration = 0s, id: Size = 0 }

pub type Command = turn(State) | toggle

pub fn Command.outcomes(self) -> List<State> {
  match self {
    :turn(state) => [state]
    :toggle => [:on, :off]
  }
}

// To the nearest percent, since the services count it in different steps.
pub type Brightness = Int where 0 <= it <= 100

pub data Order {
  device: DeviceId,
  command: Command,
  ways: List<Way> = [Way {}],      // a run gives it if it comes by any of these
  via: Text? = none,               // the group or scene that the rule named
  brightness: Brightness? = none,  // what it sets, if it turns the device on
  call: CallId? = none,            // the script that holds it
}

// A position in a rule's list of calls.
pub type CallId = Size

// A place where a rule runs a script, by itself or from another script.
pub data Call {
  key: Text,
  name: Text,
  caller: CallId?,
  is_waited_for: Bool,
  ways: List<Way>,  // to the call
  after: Size,      // how many of the rule's orders are written before it
  mode: Mode = :parallel,
}

// `ways` are those through the rule that there were too many of to follow, and a `recursion` is
// a script that calls itself.
pub type Part = definition | trigger | condition | action | ways | script | recursion

// A part of a rule that this program can't interpret, and the script that it's in.
pub data Gap {
  part: Part,
  what: Text,
  script: Text? = none,
  devices: List<DeviceId>? = none,  // those that it names, or none if it could be about any
}

// What a rule or a script does if it's set off while an earlier run is waiting. It may run again
// beside that one, cancel it, or do nothing until that one is free, which is after the delay of the
// way it takes.
pub type Mode = parallel | restart | single(List<Way>)

// The soonest that a run can be free, by the ways that it may still take. If its way was one of too
// many to keep, it's no quicker than the rest.
pub fn Mode.busy_until(self, is_possible: fn(Way) -> Bool) -> Duration {
  :single(ends) = self else return 0s
  possible = ends.filter_map(end => if is_possible(end) { end.delay } else { none })
  possible.min() else ends.map(end => end.delay).min() else 0s
}

// Any one trigger runs the rule, if it's inside `window` and all of `needs` hold. With
// `has_unread_times`, it only runs in some unknown part of `window`, such as after sunset.
pub data Rule {
  service: Service,
  key: Text,
  name: Text,
  triggers: List<Trigger> = [],
  trigger_ids: List<Text> = [],  // only if a condition asks which trigger fired
  window: Window = week.always(),
  has_unread_times: Bool = false,
  skies: List<Sky> = [sun.any_sky()],  // its own conditions only hold under one of these
  needs: List<DeviceState> = [],
  has_unread_conditions: Bool = false,
  orders: List<Order> = [],
  calls: List<Call> = [],
  mode: Mode = :parallel,
  gaps: List<Gap> = [],
}

// Whether it has hours, days or a time of day.
pub fn Rule.uses_the_clock(self) -> Bool {
  @has_unread_times
    or @window != week.always()
    or @triggers.any(trigger => trigger.cause is :clock(_))
}

// A call, and then each of those that lead to it.
pub fn Rule.calls_around(self, innermost: CallId?) -> List<CallId> {
  var around = List<CallId>(), next = innermost
  while next is some(id) {
    around.push(id)
    next = @calls[id].caller
  }

  around
}

// Returns all that's known of a run that `trigger` began and that takes `way`, or none if there can
// be no such run.
pub fn Rule.run_by(self, trigger: Trigger, way: Way) -> Way? {
  var given = @needs.map(need => Test { question: :state(need, 0) })
  if trigger.cause is :change(change) { given.push(Test { question: :state(change, 0) }) }
  given.push(Test { question: :hours(@window) })
  run = try way.passing(given)
  if run.tests.all(test => @can_pass(run, test)) { run } else { none }
}

// A run that has just seen or ordered one state can't find the other, unless an order in between
// may have brought that about.
fn Rule.can_pass(self, run: Way, test: Test) -> Bool {
  :state(need, after) = test.question else return true
  for index, order in reverse @orders[..after] {
    if order.device != need.device { continue }
    if run.denies(Test { question: :state(need, index + 1), delay: test.delay }) { return false }

    open = order.ways.filter(way => way.delay == test.delay and not run.parts_from(way))
    if open.is_empty() { continue }
    if order.command != :turn(need.state.opposite()) { return true }
    if open.any(way => run.implies(way)) { return false }
  }

  not run.denies(Test { question: :state(need, 0), delay: test.delay })
}

// A position in the home's list of rules.
pub type RuleId = Size

// How far a step may be from when its rule says, allowing for slow radios and clouds.
pub const slack = 10s

// One way in which a rule turns a cause into a change: one of its triggers, with one of its orders
// and one of the ways to that.
pub type Step {
  pub readonly rule_id: RuleId,
  pub readonly rule: Frozen<Rule>,
  pub readonly trigger: Trigger,
  pub readonly order_index: Size,
  pub readonly way_index: Size,
  pub readonly effect: DeviceState,
  pub readonly delay: Duration,  // from the cause to the effect
}
  claim @rule.triggers.has(@trigger)
  claim @rule.orders.get(@order_index) is some(order)
    and order.device == @effect.device
    and order.command != :turn(@effect.state.opposite())
    and order.ways.get(@way_index) is some(way)
    and @delay == @trigger.hold + way.delay

pub fn Step.order(self) -> read Order { @rule.orders[@order_index] }

pub fn Step.way(self) -> read Way { @rule.orders[@order_index].ways[@way_index] }

pub fn Step.point(self) -> Point { @way().point_of(@order_index) }

// The first of its rule's orders, with all that may come before its own. One that's written later
// only can if the step is in a script that isn't waited for.
pub fn Step.earlier_orders(self) -> [Order] {
  if @rule.calls.is_empty() { @rule.orders[..@order_index] } else { @rule.orders }
}

// Whether it takes more than its rule's own conditions to come to its order.
pub fn Step.is_in_branch(self) -> Bool { not @way().tests.is_empty() }

// The states that its rule's conditions ask for, and then those on its way.
pub fn Step.needs(self) -> List<DeviceState> {
  claim every need: DeviceState { result.has(need) == asks_for(self, need) }

  @rule.needs + @way().needs()
}

// Whether it goes by its own device's state, as a toggle does.
pub fn Step.flips(self) -> Bool {
  @order().command is :toggle or @needs().has(@effect.opposite())
}

pub spec fn asks_for(step: Step, need: DeviceState) -> Bool {
  opaque

  step.rule.needs.has(need) or ways.tests_for(step.way(), need)
}

// Whether the step's run can take another of its rule's ways too.
pub fn Step.may_take(self, other: Way) -> Bool {
  if other.tests.is_empty() { return other.trigger_id == @trigger.id }
  if @way().parts_from(other) { return false }
  @way().passing(other.tests) is some(both) and @rule.run_by(@trigger, both) is not none
}

// Whether the step's run is sure to.
pub fn Step.must_take(self, other: Way) -> Bool {
  claim if other.tests.is_empty() and other.trigger_id == @trigger.id { result }

  if other.tests.is_empty() { return other.trigger_id == @trigger.id }
  @rule.run_by(@trigger, @way()) is some(run) and run.implies(other)
}

// If one cause sets off both steps, they're in one run, which can't take both of their ways.
pub fn Step.excludes(self, other: Step) -> Bool {
  claim if split_a_run(self, other) { result and other.is_in_branch() }

  @rule_id == other.rule_id and @trigger == other.trigger and not @may_take(other.way())
}

// The steps are in one run, and need opposite answers to a question that it only asks once.
pub spec fn split_a_run(a: Step, b: Step) -> Bool {
  a.rule_id == b.rule_id and a.trigger == b.trigger and any ours in a.way().tests {
    any theirs in b.way().tests { ways.contradict(ours, theirs) }
  }
}

// When a chain has to begin for this step's rule to run, if the step comes `elapsed` into it.
pub fn Step.window_for_cause(self, elapsed: Duration) -> Window {
  claim every start: WeekSecond { result.has(start) == may_run(self, start, elapsed) }

  var window = @rule.window.shifted(-(elapsed + @trigger.hold))
  for test in @way().tests {
    hours = test.hours() else continue
    window = window.overlap(hours.shifted(-(elapsed + @trigger.hold + test.delay)))
  }

  window
}

// The hours that the step is kept to, at each point of its run at which the time is tested.
pub fn Step.windows(self) -> List<Window> {
  claim result.has(@rule.window)
  claim every test in @way().tests {
    if test.question is :hours(hours) { result.has(hours) }
  }

  tested = @way().tests.filter_map(test => copy try test.hours())
  at_once = @way().tests.filter_map(test => {
    if test.delay == 0s { (try test.hours()).overlap(@rule.window) } else { none }
  })

  [copy @rule.window] + tested + at_once
}

// The step's rule is inside its window when it runs, and inside each branch's hours when it comes
// to them, if its cause comes `elapsed` after `start`.
pub spec fn may_run(step: Step, start: Int, elapsed: Duration) -> Bool {
  is_open(step.rule.window, start, elapsed + step.trigger.hold) and every test in step.way().tests {
    if test.question is :hours(hours) {
      is_open(hours, start, elapsed + step.trigger.hold + test.delay)
    }
  }
}

spec fn is_open(window: Window, start: Int, elapsed: Duration) -> Bool {
  window.has(week.later(start, elapsed.micros().ceil_div(1_000_000)))
}

// Whether there are times of the week at which this step can't happen.
pub fn Step.has_time_limit(self) -> Bool {
  @rule.has_unread_times
    or @trigger.cause is :clock(_)
    or not @rule.window.complement().is_empty()
    or @way().tests.any(test => test.is_time_limit())
}

pub fn Step.has_unread_times(self) -> Bool {
  @rule.has_unread_times or @way().tests.any(test => test.has_unread_times)
}

// Whether one of its run's orders may make a change, at most `limit` after the step's cause.
pub fn Step.may_order(self, change: DeviceState, limit: Duration) -> Bool {
  @rule.orders.any(order => {
    order.device == change.device
      and order.command != :turn(change.state.opposite())
      and order.ways.any(way => @trigger.hold + way.delay <= limit and @may_take(way))
  })
}

// Whether its run is sure to give an order by then that may make the change.
pub fn Step.must_order(self, change: DeviceState, limit: Duration) -> Bool {
  claim result == is_sure_to_order(self, change, limit)

  @rule.orders.any(order => {
    order.device == change.device
      and order.command != :turn(change.state.opposite())
      and order.ways.any(way => @trigger.hold + way.delay <= limit and @must_take(way))
  })
}

pub spec fn is_sure_to_order(step: Step, change: DeviceState, limit: Duration) -> Bool {
  opaque

  any order in step.rule.orders {
    order.device == change.device
      and order.command != :turn(change.state.opposite())
      and any way in order.ways {
        step.trigger.hold + way.delay <= limit and step.must_take(way)
      }
  }
}

// The longest that its rule, or a script that holds its order, is sure to ignore another start.
pub fn Step.busy_time(self) -> Duration {
  var longest = @rule.mode.busy_until(end => @may_take(end))
  for id in @rule.calls_around(@order().call) {
    call = @rule.calls[id]
    start = call.ways.filter(way => @may_take(way)).map(way => way.delay).min() else continue
    longest = max(longest, call.mode.busy_until(end => @may_take(end)) - start)
  }

  longest
}

pub fn Step.is_same(self, other: Step) -> Bool {
  (@rule_id, @trigger, @order_index, @way_index, @effect)
    == (other.rule_id, other.trigger, other.order_index, other.way_index, other.effect)
}

// The rules that the steps belong to, each once and in order.
pub fn ids_in(steps: [Step]) -> List<RuleId> {
  Set.of(steps.map(step => step.rule_id)).keys().sorted()
}

pub fn steps_of(rules: [Rule]) -> List<Step> {
  var steps = List<Step>()
  for rule_id, listed in rules {
    rule = Frozen.of(listed)
    for trigger in Set.of(rule.triggers) {
      for order_index, order in rule.orders {
        for way_index, way in order.ways {
          if way.trigger_id != trigger.id { continue }
          if not way.tests.is_empty() and rule.run_by(trigger, way) is none { continue }
          for state in order.command.outcomes() {
            effect = DeviceState { device: order.device, state }
            delay = trigger.hold + way.delay
            steps.push(Step { rule_id, rule, trigger, order_index, way_index, effect, delay })
          }
        }
      }
    }
  }

  steps
}
