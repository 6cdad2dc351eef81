// The times of the week at which a rule may run.

pub const seconds_per_day = 86_400
pub const seconds_per_week = 7 * seconds_per_day

pub type DaySecond = Int where 0 <= it < seconds_per_day

// Counted from midnight at the start of Monday.
pub type WeekSecond = Int where 0 <= it < seconds_per_week

pub type Weekday = mon | tue | wed | thu | fri | sat | sun

// Includes `from`, but not `to`.
data Span { from: Int, to: Int } where 0 <= from < to <= seconds_per_week

pub type Window { spans: List<Span> }

pub fn Window.has(self, second: WeekSecond) -> Bool {
  @spans.any(span => span.from <= second < span.to)
}

pub fn Window.is_empty(self) -> Bool {
  claim result == every second: WeekSecond { not @has(second) }

  @spans.is_empty()
}

pub fn always() -> Window {
  claim every second: WeekSecond { result.has(second) }

  Window { spans: [Span { from: 0, to: seconds_per_week }] }
}

// Every day, from `from` until just before `to`. Unless `to` is later, that runs past midnight.
pub fn daily(from: DaySecond, to: DaySecond) -> Window {
  claim every second: WeekSecond { result.has(second) == is_between(second % 86_400, from, to) }

  length = if from < to { to - from } else { to - from + seconds_per_day }
  var spans = List<Span>()
  for day in 0..7 { spans += wrapped(day * seconds_per_day + from, length) }
  Window { spans }
}

spec fn is_between(clock: Int, from: Int, to: Int) -> Bool {
  if from < to { from <= clock < to } else { clock >= from or clock < to }
}

// One second of every day.
pub fn daily_at(clock: DaySecond) -> Window {
  claim every second: WeekSecond { result.has(second) == (second % 86_400 == clock) }

  daily(clock, (clock + 1) % seconds_per_day)
}

pub fn on_days(days: [Weekday]) -> Window {
  claim every second: WeekSecond {
    result.has(second) == any day in days { Int(day) == second / 86_400 }
  }

  spans = Weekday.all.filter(day => days.has(day)).map(day => {
    midnight = Int(day) * seconds_per_day
    Span { from: midnight, to: midnight + seconds_per_day }
  })

  Window { spans }
}

// Returns none if one of the names isn't a day's, such as "mon".
pub fn on_named_days(names: [Text]) -> Window? {
  days = names.filter_map(name => Weekday.from_name(name))
  if days.size == names.size { on_days(days) } else { none }
}

// The window's hours on one day, in order and as seconds from midnight.
pub fn Window.hours_on(self, day: Weekday) -> List<(Int, Int)> {
  midnight = Int(day) * seconds_per_day
  var hours = List<(Int, Int)>()
  for span in @overlap(on_days([day])).spans.sorted_by(each => each.from) {
    (from, to) = (span.from - midnight, span.to - midnight)
    if edit hours.last() is some(last) and last.1 >= from {
      last.1 = max(last.1, to)
    } else {
      hours.push((from, to))
    }
  }

  hours
}

// The times that are in both windows.
pub fn Window.overlap(self, other: Window) -> Window {
  claim every second: WeekSecond { result.has(second) == (@has(second) and other.has(second)) }

  var spans = List<Span>()
  for mine in @spans {
    for theirs in other.spans {
      from = max(mine.from, theirs.from)
      to = min(mine.to, theirs.to)
      if from < to { spans.push(Span { from, to }) }
    }
  }

  Window { spans }
}

// Whether some time is in both windows.
pub fn Window.meets(self, other: Window) -> Bool {
  claim result == any second: WeekSecond { @has(second) and other.has(second) }

  @spans.any(mine => other.spans.any(theirs => mine.from < theirs.to and theirs.from < mine.to))
}

// The times that aren't in the window.
pub fn Window.complement(self) -> Window {
  claim every second: WeekSecond { result.has(second) != @has(second) }

  var rest = always()
  for span in @spans {
    var around = List<Span>()
    if span.from > 0 { around.push(Span { from: 0, to: span.from }) }
    if span.to < seconds_per_week { around.push(Span { from: span.to, to: seconds_per_week }) }
    rest = rest.overlap(Window { spans: around })
  }

  rest
}

// The same window, moved later by `offset`, which may be negative.
pub fn Window.shifted(self, offset: Duration) -> Window {
  claim every second: WeekSecond { result.has(second) == @has(later(second, -offset.seconds())) }

  seconds = offset.seconds().floor_mod(seconds_per_week)
  if self == always() { return self }
  spans = @spans.flat_map(span => {
    wrapped((span.from + seconds) % seconds_per_week, span.to - span.from)
  })

  Window { spans }
}

// The time of the week that comes some seconds after another.
pub spec fn later(second: Int, seconds: Int) -> WeekSecond { (second + seconds).floor_mod(604_800) }

// Whatever runs past the end of Sunday continues on Monday.
fn wrapped(from: WeekSecond, length: Int) -> List<Span> {
  require 0 < length <= seconds_per_week
  claim every second: WeekSecond {
    result.any(span => span.from <= second < span.to) == (later(second, -from) < length)
  }

  to = from + length
  if to <= seconds_per_week { return [Span { from, to }] }
  [Span { from, to: seconds_per_week }, Span { from: 0, to: to - seconds_per_week }]
}
