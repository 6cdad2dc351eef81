import random
import ./shorthand

fn state(word: Str) -> Test { Test { question: :state(shorthand.device_state(word), 0) } }

fn hours(from: Int, to: Int) -> Test {
  Test { question: :hours(week.daily(from * 3600, to * 3600)) }
}

fn way(tests: [Test]) -> Way { Way {}.passing(tests) else panic("the tests agree") }

test "a way can't give two answers to one question, but a later question is another" {
  expect way([state("a+")]).passing([state("a-")]) is none
  expect way([hours(6, 22)]).passing([hours(22, 6)]) is none
  expect way([state("a+")]).passing([Test { ..state("a-"), delay: 1s }]) is not none
  expect way([state("a+"), state("a+"), hours(0, 0)]).tests == [state("a+")]
}

test "the sides of a branch merge into a way with no tests, unless their delays differ" {
  sides: List<Way> = [way([state("a+"), hours(6, 22)]), way([state("a-")]), way([hours(22, 6)])]
  expect merged(sides) == [Way {}]
  expect merged([Way { ..way([state("a+")]), delay: 1s }, way([state("a-")])]).size == 2
}

// Two devices, a condition that can't be read and the hour, which is 0, 6, 12 or 18.
fn world(bits: Int) -> Way {
  hour = bits / 8 * 6
  way([
    state(if bits % 2 == 0 { "a+" } else { "a-" }),
    state(if bits / 2 % 2 == 0 { "b+" } else { "b-" }),
    Test { question: :unread("x", bits / 4 % 2 == 0) },
    hours(hour, hour + 1),
  ])
}

test "merging lets no more runs through, and no fewer" (seed: u64) {
  var rng = random.new(seed)
  drawn = List.filled_by(rng.below(8), _ => {
    tests = world(rng.below(8)).tests[..3] + [hours(6 * rng.below(4), 6 * rng.below(4))]
    Way { ..way(tests.filter(_ => rng.below(3) > 0)), delay: 1s * (rng.below(4) / 3) }
  })

  fewer = merged(drawn)
  expect fewer.size <= drawn.size
  for bits in 0..32 {
    delays = [drawn, fewer].map(each => {
      Set.of(each.filter(one => not world(bits).parts_from(one)).map(one => one.delay))
    })

    expect delays[0] == delays[1]
  }
}
