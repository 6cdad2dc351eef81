import random
import zone { Zone }
import ./shorthand
import ./timeline { Sample }

fn verdict_on(lines: [Str]) -> Verdict {
  Verdict(problems.search(shorthand.parse(lines)), History(Zone.new_utc()))
}

// Returns how many problems are reported, and how many are left in doubt.
fn counts(lines: [Str]) -> (Int, Int) {
  verdict = verdict_on(lines)
  (verdict.reported.size, verdict.doubtful.size)
}

test "a time that can't be read leaves a conflict in doubt, if another rule has a time limit" {
  expect counts(["m+ if sun -> a+", "m+ if 9..17 -> a-"]) == (0, 1)
  expect counts(["m+ if sun -> a+", "m+ if sun -> a-"]) == (0, 1)
  expect counts(["m+ if sun -> b+", "b+ -> a+", "m+ if 9..17 -> a-"]) == (0, 1)
  expect counts(["@12 -> a+", "a+ if sun -> a-"]) == (0, 1)
  expect counts(["@12 -> 3600s a+", "@13 if sun -> a-"]) == (0, 1)
}

test "a conflict is reported if only one of its rules has time limits" {
  expect counts(["m+ if sun 9..17 -> a+", "m+ -> a-"]) == (1, 0)
  expect counts(["m+ if sun -> a+", "m+ if 9..9 -> a-"]) == (1, 0)
}

test "a loop isn't left in doubt" {
  expect counts(["a+ if sun -> a-", "a- if 9..17 -> a+"]) == (1, 0)
}

test "a conflict is told in a form that isn't in doubt" {
  [entry] = verdict_on(["@12 m+ -> a+", "a+ if sun -> a-"]).reported else panic("one conflict")
  expect entry.finding().cause() == shorthand.cause("m+")
}

fn rules_reported(verdict: Verdict) -> List<List<RuleId>> {
  verdict.reported.map(entry => entry.problem.rule_ids)
}

test "a loop is told with one of the rules that could switch it back, and the others conflict" {
  expect rules_reported(verdict_on(["a+ -> a+", "a+ -> a-"])) == [[0, 1]]
  expect rules_reported(verdict_on(["a+ -> a+", "a+ -> a-", "a+ -> a-"])) == [[0, 1], [0, 2]]
  expect verdict_on(["a+ -> a+", "a+ -> a-", "a+ -> a-"]).reported
      .map(each => each.problem.is_loop())
    == [true, false]
}

test "a conflict is left out if its rules are all in one loop, even as helpers" {
  expect rules_reported(verdict_on(["a+ -> c-", "c+ -> a+", "c+ -> a-", "a- -> c+"]))
    == [[0, 1, 2, 3]]
}

test "loops that only share the rule that switches them back are both told" {
  expect rules_reported(verdict_on(["a+ -> a+", "a+ -> a+", "a+ -> a-"])) == [[0, 2], [1, 2]]
}

test "of the rules that could switch a loop back, the one that the history shows is told" {
  (hour, helper) = each((12, 1), (23, 2))
  var history = History(Zone.new_utc())
  history.record(:home_assistant, 0, List.filled_by(4, at => Sample {
    at: Moment.epoch() + 1h * hour + 1s * at,
    state: if at % 2 == 0 { :off } else { :on },
  }))

  home = shorthand.parse(["a+ -> a+", "a+ if 6..22 -> a-", "a+ if 22..6 -> a-"])
  loops = Verdict(problems.search(home), history).reported.filter(each => each.problem.is_loop())
  expect loops.map(each => (each.problem.rule_ids, each.sighting is not none))
    == [([0, helper], true)]
}

test "a chase isn't told if some of its rules are an observed loop by themselves" {
  var history = History(Zone.new_utc())
  for device in [0, 1] {
    history.record(:home_assistant, device, List.filled_by(9, at => Sample {
      at: Moment.epoch() + 2s * at + 1s * device,
      state: if at % 2 == 0 { :off } else { :on },
    }))
  }

  (on, back, told) = each<(Str, Str, List<RuleId>)>(
    ("a+ -> b+", "b+ -> a+", [0, 1, 2, 3]),
    ("a+ -> b+ a-", "b+ -> a+ b-", [0, 1]),
  )
  search = problems.search(shorthand.parse([on, back, "a- -> b-", "b- -> a-"]))
  loops = Verdict(search, history).reported.filter(entry => entry.problem.is_loop())
  expect loops.map(entry => entry.problem.rule_ids) == [told]
}

// A search that found nothing would keep every claim, so this plants a problem for it to find.
test "a plain loop or conflict is reported, whatever other rules the home has" (seed: u64) {
  var rng = random.new(seed)
  (first, second, is_loop) = each(
    ("a+ -> a-", "a- if 9..17 -> 60s a+", true),
    ("a+ if c- -> a-", "a- 2s -> a~", true),
    ("a+ if 6..22 -> b+", "a+ if 21..6 -> 5s b-", false),
    ("@9 -> b+", "b+ if c+ -> b-", false),
  )
  home = shorthand.parse([first, second]) + shorthand.draw(edit rng)

  // A small allowance keeps this quick, but a few homes need the real one to get two steps deep.
  var search = problems.search(home, work: 2000)
  if search.tangles.any(tangle => tangle.max_steps < 2) { search = problems.search(home) }
  verdict = Verdict(search, History(Zone.new_utc()))
  expect verdict.reported.any(entry => {
    entry.problem.rule_ids.has(0)
      and entry.problem.rule_ids.has(1)
      and (entry.problem.is_loop() or not is_loop)
  })
}

test "a plain loop is reported beside rules that take much work to rehearse" {
  busy: [Str] = ["b~ 1s if a+ -> a+ b+", "a~ -> 2s a+", "c~ a- 1s -> c+ 2s a~", "a~ -> 1s c-"]
  verdict = verdict_on(["a+ if c- -> a-", "a- 2s -> a~", "c~ 2s -> b~"] + busy)
  expect verdict.reported.any(entry => entry.problem.is_loop() and entry.problem.rule_ids == [0, 1])
}

test "a branch's time limits count for its own orders, and one that can't be read for both sides" {
  by_day = "m+ if 9..17 -> a-"
  expect counts(["m+ -> ( sun ? a+ : )", by_day]) == (0, 1)
  expect counts(["m+ -> ( sun ? : a+ )", by_day]) == (0, 1)
  expect counts(["m+ -> ( sun ? b+ : ) a+", by_day]) == (1, 0)
  expect counts(["m+ -> ( sun g+ ? : a+ )", by_day]) == (1, 0)
  expect counts(["m+ if sun -> a+", "m+ -> ( 9..17 ? a- : )"]) == (0, 1)
}

test "nor are the times of two branches of one rule taken to overlap" {
  passing_on: [Str] = ["b+ -> a+", "c+ -> a-"]
  expect counts(passing_on + ["m+ -> ( sun ? b+ : ) ( 9..17 ? c+ : )"]) == (0, 1)
  expect counts(passing_on + ["m+ -> ( sun ? b+ ( 9..17 ? c+ : ) : )"]) == (1, 0)
}

// ## Rings that one change goes round forever

// How the device before it in a ring moves a device. One that's toggled passes on both of its
// changes, and the others are switched back a second after the change that they pass on.
type Motion =
  | toggled
  | toggled_by_two_rules
  | toggled_by_a_branch
  | pulsed
  | pulsed_by_a_rule_for_each_change
  | dipped
  | switches_itself_off
  | is_switched_off_by_a_rule_for_each_change

data Stop { motion: Motion, is_slow: Bool }
type Ring = List<Stop> where 1 <= it.size <= 2

fn Stop.is_toggled(self) -> Bool {
  @motion is :toggled | :toggled_by_two_rules | :toggled_by_a_branch
}

fn Stop.wait(self) -> Int {
  if @is_slow { 30 } else { 2 }
}

fn letter(at: Int) -> Char { Char(u8('a' + at)) }

fn ring_lines(stops: [Stop]) -> List<Text> {
  var lines = List<Text>()
  for at, stop in stops {
    from = (at + stops.size - 1) % stops.size
    sign: Str = match stops[from].motion {
      :toggled | :toggled_by_two_rules | :toggled_by_a_branch => "~"
      :dipped => "-"
      else => "+"
    }

    // X is the device, W its wait and F its cause. E is too, with a rule for each change.
    shapes: List<Str> = match stop.motion {
      :toggled => ["F -> W X~"]
      :toggled_by_two_rules => ["F if X+ -> W X-", "F if X- -> W X+"]
      :toggled_by_a_branch => ["F -> W ( X+ ? X- : X+ )"]
      :pulsed => ["F -> W X+ 1s X-"]
      :pulsed_by_a_rule_for_each_change => ["E -> W X+ 1s X-"]
      :dipped => ["F -> W X- 1s X+"]
      :switches_itself_off => ["F -> W X+", "X+ -> 1s X-"]
      :is_switched_off_by_a_rule_for_each_change => ["F -> W X+", "E -> W 1s X-"]
    }

    for shape in shapes {
      line = shape.replace("X", "{letter(at)}").replace("W", "{stop.wait()}s")
      cause = "{letter(from)}{sign}"
      if shape.starts_with("E") and sign == "~" {
        lines += ["+", "-"].map(own => line.replace("E", cause.replace("~", own)))
      } else {
        lines.push(line.replace("E", cause).replace("F", cause))
      }
    }
  }

  lines
}

// What the ring does at its `count` turns from the one at `first` on. All its toggled devices are
// off before turn 0.
fn ring_history(stops: [Stop], first: Int, count: Int) -> History {
  var history = History(Zone.new_utc()), samples = Map<Size, List<Sample>>(), now = Moment.epoch()
  for turn in first..first + count {
    at = turn % stops.size
    stop = stops[at]
    is_on = if stop.is_toggled() { turn / stops.size % 2 == 0 } else { stop.motion is not :dipped }
    state: rules.State = if is_on { :on } else { :off }
    now += 1s * stop.wait()
    edit seen = samples.get_or_insert(at, [Sample { at: Moment.epoch(), state: state.opposite() }])
    seen.push(Sample { at: now, state })
    if not stop.is_toggled() { seen.push(Sample { at: now + 1s, state: state.opposite() }) }
  }

  for device, of_device in samples { history.record(:home_assistant, device, of_device) }
  history
}

// It takes two rounds for a toggle to come back to where it was.
test "a ring with a toggle is a loop, which is observed from any step once it's gone round twice" (
  toggle: Stop,
  rest: Ring,
) {
  stops =
    [Stop { ..toggle, motion: if toggle.is_toggled() { toggle.motion } else { :toggled } }] + rest
  lines = ring_lines(stops)
  search = problems.search(shorthand.parse(lines.map(line => line[..])))
  lap = 2 * stops.size
  for first in 0..lap {
    for count in [0, lap, lap + 1] {
      reported = Verdict(search, ring_history(stops, first, count)).reported
      told = reported.map(entry => (entry.problem.is_loop(), entry.sighting is not none))
      expect (lines, first, told) == (lines, first, [(true, count > lap)])
    }
  }
}
