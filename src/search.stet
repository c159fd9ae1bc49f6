// Binary search over a range of numbers.

// Returns the first number in from..to that passes, or `to` if none does. Once a number passes, all
// the later ones have to.
pub inline fn first_passing(from: Size, to: Size, passes: fn(Size) -> Bool) -> Size {
  require from <= to

  var low = from, high = to
  while low < high {
    decreases high - low

    middle = low + (high - low) / 2
    if passes(middle) { high = middle } else { low = middle + 1 }
  }

  low
}

// Returns the first `end` at which from..end has gained `target` or more. `gain` says what a range
// gains, which is never negative, and the whole of from..to has to reach the target.
//
// It only ever counts half of what's left, so the later steps are quicker than the first.
pub inline fn first_reaching(
  from: Size,
  to: Size,
  target: Int,
  gain: pure fn(Size, Size) -> Int,
) -> Size {
  require from < to, target >= 1

  var low = from, high = to, needed = target
  while high - low > 1 {
    invariant from <= low < high <= to and needed >= 1
    invariant if is_reachable(from, to, target, gain) {
      gain(from, low) == target - needed and gain(from, high) >= target
    }

    decreases high - low

    middle = low + (high - low) / 2
    gained = gain(low, middle)
    if gained >= needed {
      high = middle
    } else {
      low = middle
      needed -= gained
    }
  }

  high
}

// What `first_reaching` asks of its caller.
spec fn is_reachable(from: Size, to: Size, target: Int, gain: pure fn(Size, Size) -> Int) -> Bool {
  gain(from, to) >= target and every a in from..=to {
    every b in a..=to { gain(from, a) + gain(a, b) == gain(from, b) }
  }
}
