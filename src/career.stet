// One player's lines, for batting or for bowling, which can be added up over any range of innings
// without reading them all.
import ./figures { Figures }
import ./innings { Target }
import ./search

// A stretch of lines ends after every this many. It has to be a power of two.
const stride = 8

// `numbers` has the innings of each line. `stretches` is a Fenwick tree, which has the figures for
// each stretch. A highest score can't be subtracted, so running totals wouldn't do.
internal type Career<F: Figures> {
  numbers: List<Size> = [],
  lines: List<F.Line> = [],
  stretches: List<F> = [],
}

// A stretch is as long as the largest power of two that divides its end.
inline fn stretch_start(end: Size) -> Size {
  require end > 0

  end & (end - 1)
}

internal fn Career.new() -> Career<F> { Career {} }

// Adds the line for an innings that's later than any so far.
internal fn Career.add(edit self, number: Size, line: F.Line) {
  @numbers.push(number)
  @lines.push(line)
  end = @lines.size
  if end % stride == 0 { @stretches.push(@add_up(stretch_start(end), end)) }
}

// Gives back the room that was kept for more lines.
internal fn Career.shrink(edit self) {
  @numbers.shrink_to_fit()
  @lines.shrink_to_fit()
  @stretches.shrink_to_fit()
}

// The figures for the innings first..end, or none if the player has no line in those.
internal fn Career.figures(self, first: Size, end: Size) -> F? {
  (from, to) = (@lines_before(first), @lines_before(end))
  if from < to { @add_up(from, to) } else { none }
}

// The innings that brought up a target, counting from innings `first`, and how much of the target
// was left when it began.
internal fn Career.innings_reaching(self, first: Size, target: Target) -> (Size, Target)? {
  from = @lines_before(first)
  before = @progress(from)
  if @progress(@lines.size) - before < target { return none }
  to = search.first_reaching(from, @lines.size, before + target, count => @progress(count))
  (@numbers[to - 1], before + target - @progress(to - 1))
}

// The runs or wickets in the first few lines. Every stretch fits in those, so they're quick to add.
fn Career.progress(self, count: Size) -> Int {
  if count > 0 { @add_up(0, count).progress() } else { 0 }
}

fn Career.lines_before(self, innings: Size) -> Size {
  @numbers.partition_point(number => number < innings)
}

// Adds up the lines from..to, starting with the latest.
fn Career.add_up(self, from: Size, to: Size) -> F {
  require from < to

  (start, last) = @last_part(from, to)
  var end = start, total = last
  while end > from {
    (earlier, part) = @last_part(from, end)
    total = part.plus(total)
    end = earlier
  }

  total
}

// Where the last part of the lines from..to starts, and its figures. That's a whole stretch if one
// ends there and fits, and otherwise one line.
inline fn Career.last_part(self, from: Size, to: Size) -> (Size, F) {
  require from < to

  if to % stride == 0 and to / stride <= @stretches.size and stretch_start(to) >= from {
    return (stretch_start(to), @stretches[to / stride - 1])
  }

  (to - 1, F.of(@numbers[to - 1], @lines[to - 1]))
}
