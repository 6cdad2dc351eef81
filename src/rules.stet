// Automation rules, in one form for both services, with groups and scenes already expanded.
import ./devices { Service }
import ./ways { Way }
import ./week { DaySecond, WeekSecond, Window }

pub type State = on | off

pub fn State.opposite(self) -> State {
  if self is :on { :off } else { :on }
}

// A position in the home's list of devices.
pub type DeviceId = Size

pub data DeviceState { device: DeviceId, state: State }

pub fn DeviceState.opposite(self) -> DeviceState {
  claim result.device == @device and result.state != @state

  DeviceState { device: @device, state: @state.opposite() }
}

pub type Cause = change(DeviceState) | clock(DaySecond)

// The rule runs once its cause has lasted for `hold`.
pub data Trigger { cause: Cause, hold: Duration = 0s }

pub type Command = turn(State) | toggle

pub fn Command.outcomes(self) -> List<State> {
  match self {
    :turn(state) => [state]
    :toggle => [:on, :off]
  }
}

// To the nearest percent, since the services count it in different steps.
pub type Brightness = Int where 0 <= it <= 100

pub data Order {
  device: DeviceId,
  command: Command,
  ways: List<Way> = [Way {}],      // a run gives it if it comes by any of these
  via: Text? = none,               // the group or scene that the rule named
  brightness: Brightness? = none,  // what it sets, if it turns the device on
}

pub type Part = definition | trigger | condition | action

// A part of a rule that this program can't interpret.
pub data Gap { part: Part, what: Text }

// What a rule does if it's set off while an earlier run is waiting. It may run again beside that
// one, cancel it, or do nothing until some time after that one began.
pub type Mode = parallel | restart | single(Duration)

// Any one trigger runs the rule, if it's inside `window` and all of `needs` hold. With
// `has_unread_times`, it only runs in some unknown part of `window`, such as after sunset.
pub data Rule {
  service: Service,
  key: Text,
  name: Text,
  triggers: List<Trigger> = [],
  window: Window = week.always(),
  has_unread_times: Bool = false,
  needs: List<DeviceState> = [],
  orders: List<Order> = [],
  mode: Mode = :parallel,
  gaps: List<Gap> = [],
}

// Whether it has hours, days or a time of day.
pub fn Rule.uses_the_clock(self) -> Bool {
  @has_unread_times
    or @window != week.always()
    or @triggers.any(trigger => trigger.cause is :clock(_))
}

// A position in the home's list of rules.
pub type RuleId = Size

// How far a step may be from when its rule says, allowing for slow radios and clouds.
pub const slack = 10s

// One way in which a rule turns a cause into a change: one of its triggers, with one of its orders
// and one of the ways to that.
pub type Step {
  pub readonly rule_id: RuleId,
  pub readonly rule: Frozen<Rule>,
  pub readonly trigger: Trigger,
  pub readonly order_index: Size,
  pub readonly way_index: Size,
  pub readonly effect: DeviceState,
  pub readonly delay: Duration,  // from the cause to the effect
}
  claim @rule.triggers.has(@trigger)
  claim @rule.orders.get(@order_index) is some(order)
    and order.device == @effect.device
    and order.command != :turn(@effect.state.opposite())
    and order.ways.get(@way_index) is some(way)
    and @delay == @trigger.hold + way.delay

pub fn Step.order(self) -> read Order { @rule.orders[@order_index] }

pub fn Step.way(self) -> read Way { @rule.orders[@order_index].ways[@way_index] }

// When a chain has to begin for this step's rule to run, if the step comes `elapsed` into it.
pub fn Step.window_for_cause(self, elapsed: Duration) -> Window {
  claim every start: WeekSecond { result.has(start) == may_run(self, start, elapsed) }

  @rule.window.shifted(-(elapsed + @trigger.hold))
}

// The step's rule is inside its window when it runs, if its cause comes `elapsed` after `start`.
pub spec fn may_run(step: Step, start: Int, elapsed: Duration) -> Bool {
  step.rule.window.has(
    week.later(start, (elapsed + step.trigger.hold).micros().ceil_div(1_000_000))
  )
}

// Whether there are times of the week at which this step can't happen.
pub fn Step.has_time_limit(self) -> Bool {
  @rule.has_unread_times or @trigger.cause is :clock(_) or not @rule.window.complement().is_empty()
}

// Whether one of its rule's orders may make a change, at most `limit` after the step's cause.
pub fn Step.may_order(self, change: DeviceState, limit: Duration) -> Bool {
  @rule.orders.any(order => {
    order.device == change.device
      and order.command != :turn(change.state.opposite())
      and order.ways.any(way => @trigger.hold + way.delay <= limit)
  })
}

pub fn Step.is_same(self, other: Step) -> Bool {
  (@rule_id, @trigger, @order_index, @way_index, @effect)
    == (other.rule_id, other.trigger, other.order_index, other.way_index, other.effect)
}

// The rules that the steps belong to, each once and in order.
pub fn ids_in(steps: [Step]) -> List<RuleId> {
  Set.of(steps.map(step => step.rule_id)).keys().sorted()
}

pub fn steps_of(rules: [Rule]) -> List<Step> {
  var steps = List<Step>()
  for rule_id, listed in rules {
    rule = Frozen.of(listed)
    for trigger in Set.of(rule.triggers) {
      for order_index, order in rule.orders {
        for way_index, way in order.ways {
          for state in order.command.outcomes() {
            effect = DeviceState { device: order.device, state }
            delay = trigger.hold + way.delay
            steps.push(Step { rule_id, rule, trigger, order_index, way_index, effect, delay })
          }
        }
      }
    }
  }

  steps
}
