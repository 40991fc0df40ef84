import sim
import tasks

fn after_one(count: Count) -> Count {
  var counted: Count = count
  count_one(edit counted)
  counted
}

fn after_adding(total: Amount, more: Size) -> Amount {
  var sum: Amount = total
  add_to(edit sum, more)
  sum
}

test "counts, totals and savings are exact up to their limits" {
  expect after_one(Int.max_value() - 1) == Int.max_value()
  expect after_adding(i128.max_value() - 5, 5) == i128.max_value()
  expect savings_over(i128.max_value() / 2, 2) == i128.max_value() - 1
}

test "no count, total or saving wraps or sticks at its limit" {
  sim.allow_panics(3)
  expect tasks.isolated(() => after_one(Int.max_value())) fails tasks.StopReport(_)
  expect tasks.isolated(() => after_adding(i128.max_value() - 5, 6)) fails tasks.StopReport(_)
  expect tasks.isolated(() => savings_over(i128.max_value() / 2 + 1, 2)) fails tasks.StopReport(_)
}
