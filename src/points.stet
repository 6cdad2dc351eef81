// Says which of two things comes first in one run of a rule, even if both happen at one instant.
//
// That matters because a run may switch a device and test it with no delay between, and the test
// only sees the orders that are written before it. So the run's orders mark its progress, and all
// else is placed by how many of those it comes after.

// What may happen between one order and the next, in turn. The rule's own conditions are checked
// before anything else. A branch is tested before the script in it is called, and a script is
// called before the orders in it are given.
type Phase = start | test | call | order

// Points compare by their delays from the start of the run, and then by how far it has got.
pub type Point { pub readonly delay: Duration, orders_before: Size, phase: Int }

Point is Ordered

fn point(delay: Duration, orders_before: Size, phase: Phase) -> Point {
  Point { delay, orders_before, phase: Int(phase) }
}

pub fn start() -> Point { point(0s, 0, :start) }

pub fn of_test(delay: Duration, orders_before: Size) -> Point { point(delay, orders_before, :test) }

pub fn of_call(delay: Duration, orders_before: Size) -> Point { point(delay, orders_before, :call) }

// `index` is the order's position in its rule.
pub fn of_order(delay: Duration, index: Size) -> Point { point(delay, index, :order) }

pub fn Point.later_by(self, wait: Duration) -> Point { Point { ..self, delay: @delay + wait } }
