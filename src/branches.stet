// Follows a rule's actions in the order that they're written, and keeps track of the ways by which
// a run can have come to the next one.
import ./rules { DeviceId, Order }
import ./ways { Test, Way }

// Ways multiply at each branch whose sides have different delays, or may stop. These limit them for
// one trigger at one action, and over all that's inside the rule's branches or follows from them.
const most_ways = 256
const most_work = 10_000

pub type Condition =
  | all(List<Condition>)
  | none_of(List<Condition>)
  | fired(trigger_ids: List<Size>)
  | test(Test)  // as it would be at the start of the rule

pub type Flow {
  pub readonly ways: List<Way>,
  pub readonly is_cut_short: Bool = false,  // there were too many ways to keep them all
  stopped: List<Way> = [],                  // the runs that have ended
  lost: List<Way> = [],                     // those that couldn't be followed any further
  detours: Int = 0,                         // how often some runs have been delayed or taken out
  id_count: Size,
  depth: Int = 0,
  work: Int = 0,
}

// Runs are told apart by the ids of their triggers, of which there are this many.
pub fn Flow.new(id_count: Size = 1) -> Flow {
  Flow { ways: List.filled_by(id_count, trigger_id => Way { trigger_id }), id_count }
}

// Whether any run comes to the next action, which then counts as work. A rule's own list of actions
// costs nothing while there's just one way through it for each trigger's id.
pub fn Flow.reaches_next(edit self) -> Bool {
  if (@depth > 1 or @ways.size > @id_count) and not @can_afford(@ways.size) { @lose_track() }
  not @ways.is_empty()
}

fn Flow.can_afford(edit self, way_count: Size) -> Bool {
  if way_count == 0 { return true }
  @work += way_count.ceil_div(@id_count)
  if @work <= most_work { return true }
  @cut_short()
  false
}

fn Flow.cut_short(edit self) {
  @is_cut_short = true
  @detours += 1
}

pub fn Flow.wait(edit self, delay: Duration) {
  for edit way in @ways { way.delay += delay }
  if delay > 0s { @detours += 1 }
}

pub fn Flow.stop(edit self) {
  @stopped += replace(edit @ways, [])
  @detours += 1
}

// There's no knowing when or whether these runs go on.
pub fn Flow.lose_track(edit self) {
  @lost += replace(edit @ways, [])
  @detours += 1
}

// How each run ends, as far as it could be followed.
pub fn Flow.ends(self) -> List<Way> { ways.merged(@ways + @stopped + @lost) }

// ## Branches

// A branch or a list of actions that's under way. `done` has the runs that are waiting at its end.
pub type Fork { before: List<Way>, detours: Int, done: List<Way> = [] }

pub fn Flow.fork(edit self) -> Fork {
  @depth += 1
  Fork { before: @ways, detours: @detours }
}

// The runs that have come this far go to the fork's end, and `others` take their place.
pub fn Flow.turn_to(edit self, take others: List<Way>, edit fork: Fork) {
  fork.done += replace(edit @ways, others)
}

pub fn Fork.leave_early(edit self, take leaving: List<Way>) { @done += leaving }

pub fn Flow.join(edit self, take fork: Fork) {
  @depth -= 1
  @turn_to([], edit fork)
  @ways = if @detours == fork.detours { fork.before } else { @fewest(fork.done) }
}

// Only the runs that meet the condition go on, and this returns the rest. `orders` are the rule's
// so far.
pub fn Flow.test(edit self, condition: Condition, orders: [Order]) -> List<Way> {
  before = replace(edit @ways, [])
  @ways = @finding(condition, true, before, orders)
  failed = @finding(condition, false, before, orders)
  if @work > most_work { @lost += before }
  failed
}

// Returns the ways on from `from` for the runs that get this answer.
fn Flow.finding(
  edit self,
  condition: Condition,
  answer: Bool,
  from: [Way],
  orders: [Order],
) -> List<Way> {
  match condition {
    :fired(trigger_ids) => from.filter(way => trigger_ids.has(way.trigger_id) == answer)
    :test(test) => {
      if not @can_afford(from.size) { return [] }
      wanted = if answer { copy test } else { test.opposite() }
      from.filter_map(way => way.passing([as_reached(wanted, way, orders)]))
    }
    :all(parts) | :none_of(parts) => {
      // It takes every part to make the whole hold, and any one to make it fail.
      of_part = answer == (condition is :all(_))
      var found = if answer { copy from } else { List<Way>() }
      for part in parts {
        more = @finding(part, of_part, if answer { found[..] } else { from }, orders)
        found = @fewest(if answer { more } else { found + more })
      }

      found
    }
  }
}

fn as_reached(test: Test, way: Way, orders: [Order]) -> Test {
  match test.question {
    :unread(_, _) => test
    :hours(_) => Test { ..copy test, delay: way.delay }
    :state(need, _) => Test {
      question: :state(need, orders_before(need.device, way, orders)),
      delay: way.delay,
      has_unread_times: test.has_unread_times,
    }
  }
}

// Counts the orders up to the last one that the run may just have given to the device.
fn orders_before(device: DeviceId, way: Way, orders: [Order]) -> Size {
  last = orders.find_last_where(order => {
    order.device == device
      and order.ways.any(other => other.delay == way.delay and not other.parts_from(way))
  })

  (last else return 0) + 1
}

// If there are too many, the quickest are kept, so a rule isn't taken to be busier than it is.
fn Flow.fewest(edit self, all: [Way]) -> List<Way> {
  var kept = List<Way>(), counts = Map<Size, Int>()
  var merged = ways.merged(all)
  if merged.size > most_ways { merged.sort_by(way => way.delay) }
  for way in take merged {
    counts.increment(way.trigger_id)
    if counts[way.trigger_id] <= most_ways { kept.push(way) } else { @cut_short() }
  }

  kept
}

// ## Scripts

// What the caller of a script gets back when that's over.
pub type Caller { ways: List<Way>, stopped: List<Way>, lost: List<Way>, detours: Int }

pub fn Flow.enter(edit self) -> Caller {
  (stopped, lost) = (replace(edit @stopped, []), replace(edit @lost, []))
  Caller { ways: @ways, stopped, lost, detours: @detours }
}

// A caller that waits goes on from wherever the script ended, and any other from where it was.
pub fn Flow.leave(edit self, take caller: Caller, is_waited_for: Bool) {
  stopped = replace(edit @stopped, caller.stopped)
  lost = replace(edit @lost, caller.lost)
  if is_waited_for {
    @lost += lost
    ended = stopped + replace(edit @ways, [])
    @ways = @fewest(ended)
  } else {
    @ways = caller.ways
    @detours = caller.detours
  }
}
