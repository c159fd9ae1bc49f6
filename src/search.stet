// Binary search over a range of numbers.

// Returns the first number in from..to that passes, or `to` if none does. Once a number passes, all
// the later ones have to.
pub inline fn first_passing(from: Size, to: Size, passes: pure fn(Size) -> Bool) -> Size {
  require from <= to

  var low = from, high = to
  while low < high {
    // The first to pass is at `low` or later, and no later than `high`.
    invariant (low == from or not passes(low - 1)) and (high == to or passes(high))
    decreases high - low

    middle = low + (high - low) / 2
    if passes(middle) { high = middle } else { low = middle + 1 }
  }

  low
}

// Returns the first number after `from` whose total is `target` or more. The total can't fall, and
// has to be short of the target at `from` and reach it at `to`. It's only asked for between those.
pub inline fn first_reaching(from: Int, to: Int, target: Int, total: pure fn(Int) -> Int) -> Int {
  require from < to

  var low = from, high = to
  while high - low > 1 {
    // The target is first reached after `low`, and no later than `high`.
    invariant (low == from or total(low) < target) and (high == to or total(high) >= target)
    decreases high - low

    middle = low + (high - low) / 2
    if total(middle) >= target { high = middle } else { low = middle }
  }

  high
}
