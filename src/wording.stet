// Puts devices, rules and steps into plain words.
import printf
import ./home { Home }
import ./rules { Cause, DeviceId, Gap, Rule, Step }
import ./ways { Test }
import ./week { Weekday, Window }

// Anyone in the home can name a lamp, so a name mustn't be able to add a line or move the cursor.
pub fn quoted(name: Str) -> Text { "\"{printf.replace_control_chars(name)}\"" }

pub fn device(home: Home, id: DeviceId) -> Text { quoted(home.devices[id].name()) }

pub fn some_devices(home: Home, ids: Set<DeviceId>) -> Text {
  some_of(ids.map(id => device(home, id)))
}

pub fn rule(named: Rule) -> Text { "the {named.service.title} rule {quoted(named.name)}" }

pub fn gap(unread: Gap) -> Text {
  what = quoted(unread.what)
  part: Text = match unread.part {
    :ways => "some of the ways through it, of which there are too many to follow"
    :script => "the steps of the script {what}"
    :recursion => "the script {what} calling itself"
    :definition | :trigger | :condition | :action => "the {unread.part} {what}"
  }

  if unread.script is some(name) { "{part} in the script {quoted(name)}" } else { part }
}

pub fn paragraph(heading: Str, lines: [Text]) -> Text {
  claim every line in lines { result.contains(line) }

  "{heading}\n  {lines.join("\n  ")}"
}

// As in "a, b and c".
pub fn listed(items: [Text]) -> Text {
  if items.size < 2 { return items.join("") }
  "{items[..items.size - 1].join(", ")} and {items[items.size - 1]}"
}

// As in "a, b, c, d, e and 12 others".
pub fn some_of(items: [Text]) -> Text {
  if items.size <= 6 {
    listed(items)
  } else {
    "{items[..5].join(", ")} and {items.size - 5} others"
  }
}

pub fn duration(length: Duration) -> Text {
  if length.ms() % 1000 != 0 { return "{length.float_seconds()} seconds" }
  seconds = length.seconds()
  var parts = List<Text>()
  if seconds >= 3600 { parts.push((seconds / 3600).with_noun("hour", "hours")) }
  if seconds / 60 % 60 > 0 {
    parts.push((seconds / 60 % 60).with_noun("minute", "minutes"))
  }

  if seconds % 60 > 0 or seconds == 0 { parts.push((seconds % 60).with_noun("second", "seconds")) }
  listed(parts)
}

fn clock(second: Int) -> Text {
  minutes = "{(second / 3600).zero_pad(2)}:{(second / 60 % 60).zero_pad(2)}"
  if second % 60 == 0 { minutes } else { "{minutes}:{(second % 60).zero_pad(2)}" }
}

// As in "from 22:00 to 06:00 on Sat and Sun".
fn times(window: Window) -> Text {
  by_hours = Weekday.all.group_by(day => window.hours_on(day))
  by_hours
    .filter_map((hours, days) => {
      names = listed(days.map(day => "{day.name[..1].upper_ascii()}{day.name[1..]}"))
      if hours.is_empty() { return none }
      if hours == [(0, week.seconds_per_day)] { return "on {names}" }
      if days.size == 7 { hours_of_a_day(hours) } else { "{hours_of_a_day(hours)} on {names}" }
    })
    .join(", or ")
}

// Hours that run through midnight are written as one stretch, as they are in a rule.
fn hours_of_a_day(take hours: List<(Int, Int)>) -> Text {
  last = hours.size - 1
  if last > 0 and hours[0].0 == 0 and hours[last].1 == week.seconds_per_day {
    hours[last].1 = hours[0].1
    _ = hours.remove(0)
  }

  hours.map(((from, to)) => "from {clock(from)} to {clock(to)}").join(" or ")
}

fn branch_condition(home: Home, test: Test) -> Text {
  words = match test.question {
    :state(need, _) => "{device(home, need.device)} is {need.state}"
    :hours(window) => "it's within the branch's time window ({times(window)})"
    :unread(what, holds) => "a condition {if holds { "holds" } else { "fails" }} that couldn't be checked ({quoted(what)})"
  }

  if test.delay > 0s { "{words} {duration(test.delay)} into the run" } else { words }
}

pub fn cause(home: Home, what: Cause) -> Text {
  match what {
    :change(change) => "{device(home, change.device)} turns {change.state}"
    :clock(second) => "the clock reaches {clock(second)}"
  }
}

// As in: When "Door" turns on, the openHAB rule "Welcome" turns "Lamp" on after 2 seconds.
pub fn step(home: Home, taken: Step) -> Text {
  order = taken.order()
  target = device(home, order.device)
  action = match order.command {
    :turn(state) => "turns {target} {state}"
    :toggle => "toggles {target} {taken.effect.state}"
  }

  var sentence = "When {cause(home, taken.trigger.cause)}, {rule(taken.rule)} {action}"
  if order.via is some(via) { sentence += " through {quoted(via)}" }
  if order.call is some(id) {
    sentence += " in the script {quoted(taken.rule.calls[id].name)}"
  }

  if taken.delay > 0s { sentence += " after {duration(taken.delay)}" }

  var conditions = taken.rule.needs.map(need => "{device(home, need.device)} is {need.state}")
  if taken.rule.window != week.always() { conditions.push("it's within the rule's time window") }
  if taken.rule.has_unread_conditions {
    conditions.push("a condition holds that couldn't be checked")
  }

  ids = taken.rule.trigger_ids
  if Set.of(order.ways.map(way => way.trigger_id)).size < ids.size {
    conditions.push("the trigger is {quoted(ids[taken.trigger.id])}")
  }

  for test in taken.way().tests { conditions.push_unique(branch_condition(home, test)) }
  if conditions.is_empty() { "{sentence}." } else { "{sentence}, if {listed(conditions)}." }
}
