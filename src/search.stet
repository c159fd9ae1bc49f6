// Binary search over a range of numbers.

// Returns the first number in from..to that passes, or `to` if none does. Once a number passes, all
// the later ones have to.
pub inline fn first_passing(from: Size, to: Size, passes: fn(Size) -> Bool) -> Size {
  require from <= to

  var low = from, high = to
  while low < high {
    decreases high - low

    middle = low + (high - low) / 2
    if passes(middle) { high = middle } else { low = middle + 1 }
  }

  low
}
