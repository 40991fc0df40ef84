// The numbers that keep growing. These functions have all the arithmetic that could overflow.

pub type Count = Int where it >= 0

// A total of work, savings or costs, which can outgrow an Int.
pub type Amount = i128 where it >= 0

pub fn count_one(edit count: Count) {
  count = count.checked_add(1) else panic("a count has reached 2^63")
}

pub fn add_to(edit total: Amount, more: Amount) {
  if total > i128.max_value() - more { panic("an item's work or costs have reached 2^127") }
  total += more
}

// What a saving on each unit of work comes to over that much work.
pub fn savings_over(saving: Amount, work: Amount) -> Amount {
  claim result == saving * work

  if saving.checked_mul(work) is some(product) and product >= 0 { return product }
  panic("an item's expected savings have reached 2^127")
}

// No call reaches the next two panics. They're written out, since a plain guard would have each
// user's build prove the policy's claims again.

// Brings a total up to date when a part of it goes from one size to another.
internal fn resize(edit total: Size, from: Int, to: Int) {
  proved require 0 <= total - from + to <= 1 << 56
  claim never panics

  total =
    Size.of(i128(total) - from + to) else panic("the total is of versions that fit the budget")
}

// The same, for a number of versions.
internal fn recount(edit total: Amount, from: Size, to: Size) {
  proved require 0 <= total - from + to <= i128.max_value()
  claim never panics

  if total.checked_add(to - from) is some(sum) and sum >= 0 {
    total = sum
  } else {
    panic("the total is of versions that are in memory")
  }
}
