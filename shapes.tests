// A shape's uses, heat and credit.
fn Shapes.figures(self, shape: [Kind]) -> (Int, i128, i128)? {
  tally = try @tally(shape)
  (tally.uses, tally.account.heat, tally.account.credit)
}

fn Shapes.account(self, shape: [Kind]) -> edit Account {
  (@tally(shape) else panic("it's counted")).account
}

test "a new shape displaces the one that was used longest ago" {
  var shapes = Shapes<Int>.new()
  expect shapes.count_use([1], 1, shape_limit: 2) is none
    and shapes.count_use([1, 1], 1, shape_limit: 2) is none
  expect shapes.count_use([1], 1, shape_limit: 2) is none
  expect shapes.count_use([], 1, shape_limit: 2) is some([1, 1])
  expect shapes.count_use([1, 1], 1, shape_limit: 2) is some([1])
}

test "a shape is only forgotten once it has been displaced and released" {
  var shapes = Shapes<Int>.new()
  _ = shapes.count_use([1], 5, shape_limit: 1)
  shapes.release([1])
  _ = shapes.count_use([2], 1, shape_limit: 1)
  _ = shapes.count_use([1], 7, shape_limit: 1)
  expect shapes.figures([1]) is some((2, 12, 12))
  shapes.release([2])
  expect shapes.tally([2]) is none
}

test "work fades and is spent, but a count of uses stays" {
  var shapes = Shapes<Int>.new()
  for work in [4, 3] { _ = shapes.count_use([1], u32(work), shape_limit: 2) }
  shapes.cool()
  expect shapes.figures([1]) is some((2, 3, 3))
  shapes.spend_credit()
  shapes.cool()
  expect shapes.figures([1]) is some((2, 1, 0)) and not shapes.are_cold()
  shapes.cool()
  expect shapes.are_cold()
}

test "a lost bid is remembered until the half-life ends, or that tier has a new estimate" {
  var shapes = Shapes<Int>.new()
  _ = shapes.count_use([1], 8, shape_limit: 1)
  for tier in [1, 2] { shapes.account([1]).postpone_bid(Positive(tier)) }
  shapes.forget_lost_bids(1)
  expect shapes.account([1]).allows_bid(1) and not shapes.account([1]).allows_bid(2)
  shapes.cool()
  expect shapes.figures([1]) is some((1, 4, 4))
  expect shapes.account([1]).allows_bid(1) and shapes.account([1]).allows_bid(2)
}
