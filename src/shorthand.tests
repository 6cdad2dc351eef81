// A short way for tests to write rules. Devices are the letters a to z, so "a+" is a turning on,
// "a-" is a turning off and "a~" is a toggle, or as a trigger any change.
//
//   a+ -> b+ 300s b-          when a turns on, turn b on, and five minutes later off
//   a+ 60s if c- -> b~        when a has been on for a minute, and c is off, toggle b
//   @22 if 20..6 -> a-        at 22:00, if it's between 20:00 and 06:00, turn a off
//   a+ if sun -> b+           when a turns on, at times that couldn't be read, turn b on
//   a+ -> b+ 60s single       when a turns on, turn b on, and then don't run for a minute
//   a+ -> 60s b+ restart      a minute after a last turned on, turn b on
//   a+ -> ( g+ T ? b+ : c+ )  if g is on and the template T holds, turn b on, and else c
//   a+ -> ?6..22 b+ stop      go on only by day, turn b on, and stop
import random
import ./branches { Condition, Flow }
import ./devices
import ./rules { Cause, DeviceState, Order, Rule, Step, Trigger }
import ./ways { Question, Test }
import ./week

pub fn device_state(word: Str) -> DeviceState {
  DeviceState { device: word[0] - 'a', state: if word[1] == '+' { :on } else { :off } }
}

fn number(text: Str) -> Int { text.to_int() else panic("expected a number") }

pub fn cause(word: Str) -> Cause {
  if word.strip_prefix("@") is some(hour) { return :clock(number(hour) * 3600) }
  :change(device_state(word))
}

// Each rule is named after its line. They're in Home Assistant and openHAB by turns.
pub fn parse(lines: [Str]) -> List<Rule> {
  List.filled_by(lines.size, at => {
    (head, some(actions)) = lines[at].cut_text(" -> ") else panic("expected an arrow")
    (triggers, conditions) = head.cut_text(" if ")
    service = if at % 2 == 0 { devices.Service.home_assistant } else { :openhab }
    var rule = Rule { service, key: "rule{at}", name: lines[at] }
    for word in triggers.words() { add_trigger(edit rule, word) }
    for word in (conditions else "").words() { add_condition(edit rule, word) }
    add_orders(edit rule, actions)
    rule
  })
}

fn add_trigger(edit rule: Rule, word: Str) {
  if word[0].is_digit() {
    for edit trigger in rule.triggers { trigger.hold = 1s * number(word.trim_suffix("s")) }
  } else if word.ends_with("~") {
    for sign in ["+", "-"] {
      rule.triggers.push(Trigger { cause: cause(word.replace("~", sign)) })
    }
  } else {
    rule.triggers.push(Trigger { cause: cause(word) })
  }
}

fn add_condition(edit rule: Rule, word: Str) {
  if word.cut_text("..") is (from, some(to)) {
    rule.window = week.daily(number(from) * 3600, number(to) * 3600)
  } else if word == "sun" {
    rule.has_unread_times = true
  } else {
    rule.needs.push(device_state(word))
  }
}

fn add_orders(edit rule: Rule, actions: Str) {
  var flow = Flow(), words = actions.words().list().reversed()
  add_steps(edit rule, edit flow, edit words)
  if actions.ends_with("single") { rule.mode = :single(flow.ends()) }
  if actions.ends_with("restart") { rule.mode = :restart }
}

// Takes `words` from the back, up to the end of a list of steps.
fn add_steps(edit rule: Rule, edit flow: Flow, edit words: List<Str>) {
  var fork = flow.fork()
  while words.pop() is some(word) and word is not ":" | ")" | "single" | "restart" {
    is_reached = flow.reaches_next()
    if word == "(" {
      add_branch(edit rule, edit flow, edit words)
    } else if word == "stop" {
      flow.stop()
    } else if word.strip_prefix("?") is some(asked) {
      fork.leave_early(flow.test(condition(asked), rule.orders))
    } else if word[0].is_digit() {
      flow.wait(1s * number(word.trim_suffix("s")))
    } else if is_reached {
      target = device_state(word)
      command = if word.ends_with("~") { rules.Command.toggle } else { :turn(target.state) }
      rule.orders.push(Order { device: target.device, command, ways: flow.ways })
    }
  }

  flow.join(fork)
}

fn add_branch(edit rule: Rule, edit flow: Flow, edit words: List<Str>) {
  var parts = List<Condition>(), fork = flow.fork()
  while words.pop() is some(word) and word != "?" { parts.push(condition(word)) }
  others = flow.test(:all(parts), rule.orders)
  add_steps(edit rule, edit flow, edit words)
  flow.turn_to(others, edit fork)
  add_steps(edit rule, edit flow, edit words)
  flow.join(fork)
}

fn condition(word: Str) -> Condition {
  question: Question = if word.cut_text("..") is (from, some(to)) {
    :hours(week.daily(number(from) * 3600, number(to) * 3600))
  } else if word is "sun" | "T" | "U" {
    :unread(word, true)
  } else {
    :state(device_state(word), 0)
  }

  :test(Test { question, has_unread_times: word == "sun" })
}

// Writes the changes that steps make, as in "b+ a-".
pub fn effects(steps: [Step]) -> Text {
  steps.map(step => word_for(step.effect.device, :turn(step.effect.state))).join(" ")
}

// Writes a rule out, apart from its window. A hold or a delay follows a slash, each way's tests
// are in parentheses, and gaps are in brackets.
pub fn describe(rule: Rule) -> Text {
  var words = rule.triggers.map(trigger => match trigger.cause {
    :change(change) => word_for(change.device, :turn(change.state), trigger.hold)
    :clock(second) => "@{second}"
  })

  if not rule.needs.is_empty() { words.push("if") }
  words += rule.needs.map(need => word_for(need.device, :turn(need.state)))
  words.push("->")
  for order in rule.orders {
    for way in order.ways {
      tests = way.tests.map(test => word_for_test(test)).join(" ")
      word = word_for(order.device, order.command, way.delay)
      words.push(if tests.is_empty() { word } else { "{word}({tests})" })
    }
  }

  words += rule.gaps.map(gap => "[{gap.what}]")
  words.join(" ")
}

// Writes the devices that each of a rule's gaps is about, as in "[ab] []", with ? for any.
pub fn gap_devices(rule: Rule) -> Text {
  rule.gaps
    .map(gap => {
      named = gap.devices else return "[?]"
      "[{named.map(id => "{Char(u8('a' + id))}").join("")}]"
    })
    .join(" ")
}

fn word_for_test(test: Test) -> Text {
  match test.question {
    :state(need, _) => word_for(need.device, :turn(need.state), test.delay)
    :hours(_) => "hours"
    :unread(words, holds) => if holds { words } else { "!{words}" }
  }
}

fn word_for(device: Int, command: rules.Command, delay: Duration = 0s) -> Text {
  sign = match command {
    :turn(:on) => "+"
    :turn(:off) => "-"
    :toggle => "~"
  }

  word = "{Char(u8('a' + device))}{sign}"
  if delay == 0s { word } else { "{word}/{delay}" }
}

// Draws a home of three devices. Its rules favor the first two, so that they often make a loop.
pub fn draw(edit rng: random.Rng) -> List<Rule> {
  lines = List.filled_by(2 + rng.below(4), _ => {
    var line = draw_word(edit rng, "++-~")
    if rng.below(6) == 0 { line += " {draw_word(edit rng, "+-")}" }
    if rng.below(6) == 0 { line += " {1 + rng.below(2)}s" }
    if rng.below(4) == 0 { line += " if {draw_word(edit rng, "+-")}" }
    line += " ->"
    for _ in 0..=rng.below(4) / 3 {
      if rng.below(4) == 0 { line += " {1 + rng.below(2)}s" }
      line += " {draw_word(edit rng, "+++---~")}"
    }

    line
  })

  parse(lines.map(line => line[..]))
}

fn draw_word(edit rng: random.Rng, signs: Str) -> Text {
  "{Char("aaabbc"[rng.below(6)])}{Char(signs[rng.below(signs.size)])}"
}

// Draws a home whose rules have branches, and then the four homes without any that it can act as.
pub fn draw_branched(edit rng: random.Rng) -> (List<Rule>, List<List<Rule>>) {
  drawn = List.filled_by(2 + rng.below(2), at => {
    trigger = "{Char("aabm"[rng.below(4)])}{Char("+-"[rng.below(2)])} -> "
    (written, left) = draw_actions(edit rng, depth: 2 - at % 2)
    mode = ["", "", " single", " restart"][rng.below(4)]
    (trigger + written + mode, left.map(actions => trigger + actions + mode))
  })

  (
    parse(drawn.map(rule => rule.0[..])),
    List.filled_by(4, bits => parse(drawn.map(rule => rule.1[bits][..]))),
  )
}

// Returns some actions with branches on g and h, which no rule switches, and then what's left of
// them for each of the four states of those two.
fn draw_actions(edit rng: random.Rng, depth: Int) -> (Text, List<Text>) {
  var written = "", left = List.filled(4, Text())
  for _ in 0..rng.below(3) + depth / 2 {
    if depth == 0 or rng.below(2) == 0 {
      wait = if rng.below(5) == 0 { " {[1, 10][rng.below(2)]}s" } else { "" }
      action = "{wait} {Char("aabbc"[rng.below(5)])}{Char("+-"[rng.below(2)])}"
      written += action
      for edit actions in left { actions += action }
      continue
    }

    asked = List.filled_by(1 + rng.below(3) / 2, _ => (rng.below(2), rng.below(2)))
    (then, otherwise) = (draw_actions(edit rng, depth - 1), draw_actions(edit rng, depth - 1))
    words = asked.map(((device, bit)) => "{["g", "h"][device]}{["-", "+"][bit]}").join(" ")
    written += " ( {words} ?{then.0} :{otherwise.0} )"
    for bits, edit actions in left {
      holds = asked.all(((device, bit)) => ((bits >> device) & 1) == bit)
      actions += if holds { then.1[bits] } else { otherwise.1[bits] }
    }
  }

  (written, left)
}
