test "at one instant, a run tests and calls between its orders, and a delay comes after them all" {
  run: List<Point> = [
    start(),
    of_test(0s, orders_before: 0),
    of_call(0s, orders_before: 0),
    of_order(0s, index: 0),
    of_test(0s, orders_before: 1),
    of_call(0s, orders_before: 1),
    of_order(0s, index: 1),
    start().later_by(1s),
  ]
  for at in 1..run.size { expect run[at - 1] < run[at] }
}
