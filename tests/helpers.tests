import hotpath { Policy, Request }

// Uses an item until a preparation is asked for. Returns how many uses that took, and the request.
pub fn next_request(edit policy: Policy<Text>, item: Text) -> (Int, Request<Text>) {
  for uses in 1..=10_000 {
    if policy.record_use(item).request is some(request) { return (uses, request) }
  }

  panic("nothing was asked for")
}

// Uses an item many times, and expects no preparation to be asked for.
pub fn use_quietly(edit policy: Policy<Text>, item: Text, times: Int) {
  for _ in 0..times { expect policy.record_use(item).request is none }
}
