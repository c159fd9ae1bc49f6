// One player's lines, for batting or for bowling, which can be added up over any range of innings
// without reading them all.
part proofs/career

import ./figures { Figures, are_figures, covers, progress_between, is_line_of, misses }
import ./innings { Target }
import ./outcome { Delivery, Player }
import ./scorebook { are_faultless }
import ./search

// A stretch of lines ends after every this many. It has to be a power of two.
const stride = 8

// `numbers` has the innings of each line. `stretches` is a Fenwick tree, which has the figures for
// each stretch. A highest score can't be subtracted, so running totals wouldn't do.
internal type Career<F: Figures> {
  numbers: List<Size> = [],
  lines: List<F.Line> = [],
  stretches: List<F> = [],
  // Whose career it is, and every innings of the archive.
  internal readonly player: ProofOnly<Player>,
  internal readonly cards: ProofOnly<List<List<Delivery>>>,
}
  claim @numbers.size == @lines.size and @stretches.size == @lines.size / stride
  claim every i in 0..@numbers.size {
    @numbers[i] < @cards.size and every j in 0..i { @numbers[j] < @numbers[i] }
  }
  claim every i, line in @lines { is_line_of<F>(line, @player, @cards[@numbers[i]]) }
  claim every i in 0..@numbers.size { misses<F>(@player, @cards, @after(i), @numbers[i]) }
  claim every k, stretch in @stretches {
    @is_sum(stretch, stretch_start((k + 1) * stride), (k + 1) * stride)
  }

// The innings after those of the first few lines.
spec fn Career.after(self, count: Int) -> Int {
  if @numbers.get(count - 1) is some(number) { number + 1 } else { 0 }
}

// Whether these figures are for the innings that the lines from..to run over.
spec fn Career.is_sum(self, figures: F, from: Int, to: Int) -> Bool {
  0 <= from < to <= @numbers.size and covers(figures, @player, @cards, @numbers[from], @after(to))
}

// Whether it has all of the player's lines from before this innings, and no others.
internal spec fn Career.is_up_to(self, innings: Int) -> Bool {
  @after(@numbers.size) <= innings and misses<F>(@player, @cards, @after(@numbers.size), innings)
}

// A stretch is as long as the largest power of two that divides its end.
inline fn stretch_start(end: Size) -> Size {
  require end > 0
  claim result < end and (end % stride != 0 or result <= end - stride)

  end & (end - 1)
}

internal fn Career.new(
  take player: ProofOnly<Player>,
  take cards: ProofOnly<List<List<Delivery>>>,
) -> Career<F> {
  Career { player, cards }
}

// Adds the line for an innings that's later than any so far.
internal fn Career.add(edit self, number: Size, line: F.Line) {
  proved require number < @cards.size and @is_up_to(number)
  proved require is_line_of<F>(line, @player, @cards[number])
  claim @is_up_to(number + 1) and @player == old @player and @cards == old @cards

  end = @lines.size + 1
  if end % stride == 0 {
    earlier = @add_up(stretch_start(end), end - 1)
    latest = F.of(number, line)
    stretch = earlier.plus(latest)
    proof ends_stretch(self, earlier, latest, stretch, stretch_start(end), number, line)
    @stretches.push(stretch)
  }

  @numbers.push(number)
  @lines.push(line)
}

// Gives back the room that was kept for more lines.
internal fn Career.shrink(edit self) {
  claim identical(self, old self)

  @numbers.shrink_to_fit()
  @lines.shrink_to_fit()
  @stretches.shrink_to_fit()
}

// The figures for the innings first..end, or none if the player has no line in those.
internal fn Career.figures(self, first: Size, end: Size) -> F? {
  proved require first <= end <= @cards.size and @is_up_to(@cards.size)
  claim are_figures(result, @player, @cards[first..end], first)

  (from, to) = (@lines_before(first), @lines_before(end))
  proof has_no_line(self, first, from, if from < to { @numbers[from] } else { end })
  if from >= to { return none }
  total = @add_up(from, to)
  proof figures.widens(total, @player, @cards, first, @numbers[from], @after(to), end)
  total
}

// The innings that brought up a target, counting from innings `first`, and how much of the target
// was left when it began.
internal fn Career.innings_reaching(self, first: Size, target: Target) -> (Size, Target)? {
  proved require first <= @cards.size and @is_up_to(@cards.size) and are_faultless(@cards)
  claim if result is some((number, left)) {
    first <= number < @cards.size
      and progress_between<F>(@player, @cards, first, number) + left == target
      and left <= F.progress_on(@cards[number], @player)
  } else {
    progress_between<F>(@player, @cards, first, @cards.size) < target
  }

  from = @lines_before(first)
  before = @progress(from)
  proof progress_follows_lines(self, first, from, @cards.size, @lines.size)
  if @progress(@lines.size) - before < target { return none }
  to = search.first_reaching(from, @lines.size, before + target, count => @progress(count))
  number = @numbers[to - 1]
  proof progress_follows_lines(self, first, from, number, to - 1)
  proof progress_follows_lines(self, number, to - 1, number + 1, to)
  prove @cards[number..number + 1] == [@cards[number]]
  prove progress_between<F>(@player, @cards, number, number + 1)
    == F.progress_on(@cards[number], @player)
  prove progress_between<F>(@player, @cards, 0, @after(to)) >= before + target
  (number, before + target - @progress(to - 1))
}

// The runs or wickets in the first few lines. Every stretch fits in those, so they're quick to add.
fn Career.progress(self, count: Size) -> Int {
  proved require count <= @lines.size and are_faultless(@cards)
  claim result == progress_between<F>(@player, @cards, 0, @after(count))

  if count == 0 { return 0 }
  total = @add_up(0, count)
  proof figures.widens(total, @player, @cards, 0, @numbers[0], @after(count), @after(count))
  proof figures.shows_progress(total, @player, @cards, 0, @after(count))
  total.progress()
}

fn Career.lines_before(self, innings: Size) -> Size {
  claim result <= @numbers.size
    and every i, number in @numbers { (i < result) == (number < innings) }

  @numbers.partition_point(number => number < innings)
}

// Adds up the lines from..to, starting with the latest.
fn Career.add_up(self, from: Size, to: Size) -> F {
  proved require from < to <= @lines.size
  claim @is_sum(result, from, to)

  (start, last) = @last_part(from, to)
  var end = start, total = last
  while end > from {
    // The total so far is for the lines from `end` on.
    invariant from <= end < to and @is_sum(total, end, to)

    (earlier, part) = @last_part(from, end)
    spec later = total
    total = part.plus(total)
    proof joins_parts(self, part, later, total, earlier, end, to)
    end = earlier
  }

  total
}

// Where the last part of the lines from..to starts, and its figures. That's a whole stretch if one
// ends there and fits, and otherwise one line.
inline fn Career.last_part(self, from: Size, to: Size) -> (Size, F) {
  proved require from < to <= @lines.size
  claim from <= result.0 < to and @is_sum(result.1, result.0, to)

  if to % stride == 0 and stretch_start(to) >= from {
    return (stretch_start(to), @stretches[to / stride - 1])
  }

  (to - 1, F.of(@numbers[to - 1], @lines[to - 1]))
}
