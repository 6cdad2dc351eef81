import ./shorthand

fn followed(actions: Str) -> Text {
  shorthand.describe(shorthand.parse(["m+ -> {actions}"])[0]).trim_prefix("m+ ->").trim()
}

test followed {
  "( g+ ? a+ : b+ ) c+"                => "a+(g+) b+(g-) c+"
  "( g+ h+ ? a+ : b+ )"                => "a+(g+ h+) b+(g-) b+(h-)"
  "( g+ ? 5s : ) a+"                   => "a+/5s(g+) a+(g-)"
  "( g+ ? 5s : 2s 3s ) a+"             => "a+/5s"
  "( g+ ? ?h+ a+ : ) b+"               => "a+(g+ h+) b+"
  "( g+ ? stop a+ : ) b+"              => "b+(g-)"
  "( sun ? ( g+ ? stop : ) : ) a+"     => "a+(!sun) a+(g-)"
  "?g+ ?g- a+"                         => ""
  "?g+ 5s ?g- a+"                      => "a+/5s(g+ g-/5s)"
  "?g+ g- ?g- a+"                      => "g-(g+) a+(g+ g-)"
  "( g+ ? g- : ( g+ ? a+ : b+ ) )"     => "g-(g+) b+(g-)"
  "( T ? 5s ( T ? a+ : b+ ) : ?U c+ )" => "a+/5s(T) c+(!T U)"
}

// Each branch asks about a device of its own, and waits for a time of its own.
fn after_delays(count: Int) -> Flow {
  var flow = Flow()
  for device in 0..count {
    var fork = flow.fork()
    need = rules.DeviceState { device, state: :on }
    others = flow.test(:test(Test { question: :state(need, 0) }), [])
    flow.wait(1s * 2.pow(device))
    flow.turn_to(others, edit fork)
    flow.join(fork)
  }

  flow
}

test "256 ways are all kept, and beyond that the flow says that it's cut short" {
  expect after_delays(8).ways.size == 256 and not after_delays(8).is_cut_short
  expect after_delays(9).ways.size == 256 and after_delays(9).is_cut_short
}

test "a rule with no branches may have any number of actions" {
  var flow = Flow()
  _ = flow.fork()
  for _ in 0..=most_work { expect flow.reaches_next() }
}
