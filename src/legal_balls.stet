// Turns deliveries into legal balls and back, by the bit that each illegal one has.
part of blocks

inline fn Details.legal(self) -> u32 { ~@illegal_or_place | @maidens }

// How many legal balls came between two moments.
pub spec fn Blocks.legal_between(self, from: Int, to: Int) -> Int {
  k = Int(TeamFigure.legal_balls)
  total(@balls, team, k, to) - total(@balls, team, k, from)
}

// How many legal balls an innings had when a block started.
inline fn Blocks.legal_before(self, index: Size) -> Int {
  proved require index < @origins.size
  claim never panics
  claim if @origins.get(index) is some(origin) {
    result == @legal_between(origin, block_size * index)
  }

  row = @row_from(index, segment_size, team, @at_middle(index, team))
  proof bits_count_legal(self, index, segment_size)
  counters.score_of(row).legal_balls - ones_before(@details[index].legal(), segment_size)
}

internal fn Blocks.legal_balls_at(self, moment: Size) -> Int {
  proved require @origin(moment) is not none
  claim never panics
  claim if @origin(moment) is some(origin) { result == @legal_between(origin, moment) }

  (index, within) = (moment / block_size, moment % block_size)
  before = @legal_before(index)
  proof bits_count_legal(self, index, within)
  before + ones_before(@details[index].legal(), within)
}

// The moment just after a legal ball of the innings at start..=end, counting them from 1.
internal inline fn Blocks.moment_of_ball(self, start: Size, end: Size, ball: Int) -> Size? {
  require ball >= 1
  proved require @spans(start, end) and are_blanks(@balls, end, start_after(end + 1))
  claim never panics
  claim (result is not none) == (ball <= @legal_between(start, end))
  claim if result is some(moment) {
    start < moment <= end
      and @legal_between(start, moment) == ball
      and @balls[moment - 1].delivery.outcome.play is :fair(_)
  }

  last = end / block_size
  prove every block in start / block_size..=last {
    @origins.get(block) is some(own) and own == start
  } by {
    prove @origin(block_size * block) == start
  }

  index = try @block_of_ball(start / block_size, last, ball)
  proof bits_count_legal(self, index, block_size)
  within = find_one(@details[index].legal(), ball - @legal_before(index))
  proof bits_count_legal(self, index, within + 1)
  proof bit_shows_legal(self, index, within)
  prove block_size * index + within < end
  index * block_size + within + 1
}

inline fn Blocks.block_of_ball(self, first: Size, last: Size, ball: Int) -> Size? {
  require ball >= 1
  spec start = block_size * first
  proved require first <= last
    and every block in first..=last { @origins.get(block) is some(own) and own == start }
  claim never panics
  claim if result is none { @legal_between(start, block_size * (last + 1)) < ball }
  claim if result is some(found) {
    first <= found <= last
      and @legal_between(start, block_size * found)
        < ball
        <= @legal_between(start, block_size * (found + 1))
  }

  // Illegal deliveries are few, so it's nearly always in the first block that it could be in, or
  // in the next.
  var index = first + (ball - 1) / block_size
  proof counts_balls(self, start, block_size * min(index, last + 1))
  if index > last { return none }
  @prefetch(min(index + 1, last) * block_size)
  index = min(index + Int(@legal_through(index) < ball), last)
  if @legal_through(index) >= ball { return index }
  found = search.first_reaching(index, last + 1, ball, later => @legal_through(later))
  prove index < found <= last + 1
  if found > last { none } else { found }
}

inline fn Blocks.legal_through(self, index: Size) -> Int {
  proved require index < @origins.size
  claim never panics
  claim if @origins.get(index) is some(origin) {
    result == @legal_between(origin, block_size * (index + 1))
  }

  before = @legal_before(index)
  proof bits_count_legal(self, index, block_size)
  before + ones_before(@details[index].legal(), block_size)
}

inline fn ones_before(mask: u32, within: Int) -> Int {
  require 0 <= within <= block_size
  claim result == rank(mask, within)

  proof segments.ones_below_is_rank(mask, within)
  (u64(mask) & ((u64(1) << within) - 1)).count_ones()
}

// Where a mask's nth one is, counting them from 1.
inline fn find_one(mask: u32, nth: Int) -> Int {
  claim 0 <= result < block_size
  claim if 1 <= nth <= rank(mask, block_size) {
    rank(mask, result) == nth - 1 and has_bit(mask, result)
  }

  var at = 0
  for halvings in 0..5 {
    invariant 0 <= at <= block_size - (block_size >> halvings)

    step = 16 >> halvings
    at += step * Int(ones_before(mask, at + step) < nth)
  }

  at
}

proof fn bit_shows_legal(blocks: Blocks, index: Size, within: Size) {
  require index < blocks.blocks.size, within < block_size

  (details, ball) = (blocks.details[index], blocks.balls[block_size * index + within])
  claim has_bit(details.legal(), within) == (ball.delivery.outcome.play is :fair(_))
  claim ball.adds(:team, Int(TeamFigure.legal_balls)) == Int(ball.delivery.outcome.play is :fair(_))
}

proof fn bits_count_legal(blocks: Blocks, index: Size, within: Size) {
  require within <= block_size
  decreases within
  claim if index < blocks.blocks.size {
    rank(blocks.details[index].legal(), within)
      == blocks.legal_between(block_size * index, block_size * index + within)
  }

  if within > 0 and index < blocks.blocks.size { bits_count_legal(blocks, index, within - 1) }
}

// A delivery is at most one legal ball, and a blank is none.
proof fn counts_balls(blocks: Blocks, from: Int, to: Int) {
  require from <= to
  decreases to - from
  claim 0 <= blocks.legal_between(from, to) <= to - from
  claim if are_blanks(blocks.balls, from, to) { blocks.legal_between(from, to) == 0 }

  if from < to { counts_balls(blocks, from, to - 1) }
}
