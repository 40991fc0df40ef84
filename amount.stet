// The numbers that keep growing. These functions have all the arithmetic that could overflow.

pub type Count = Int where it >= 0

// A total of work, savings or costs, which can outgrow an Int.
pub type Amount = i128 where it >= 0

pub fn count_one(edit count: Count) {
  count = count.checked_add(1) else panic("a count has reached 2^63")
}

pub fn add_to(edit total: Amount, more: Size) {
  if total > i128.max_value() - more { panic("an item's work or costs have reached 2^127") }
  total += more
}

// What a saving on each unit of work comes to over that much work.
pub fn savings_over(saving: Amount, work: Amount) -> Amount {
  claim result == saving * work

  if saving.checked_mul(work) is some(product) and product >= 0 { return product }
  panic("an item's expected savings have reached 2^127")
}
