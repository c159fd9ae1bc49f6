// Binary search over a range of numbers.

// Returns the first number after `from` whose total is `target` or more, or `to` if none before it
// is. The total can't fall, and is only asked for between those two.
pub inline fn first_reaching(from: Int, to: Int, target: Int, total: pure fn(Int) -> Int) -> Int {
  require from < to

  var low = from, high = to
  while high - low > 1 {
    // The target is first reached after `low`, and no later than `high`. That isn't written as an
    // `invariant`, which would have to hold for closures that no caller passes.
    decreases high - low

    middle = low + (high - low) / 2
    if total(middle) >= target { high = middle } else { low = middle }
  }

  high
}
