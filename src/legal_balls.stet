// Turns deliveries into legal balls and back, by the marks on the illegal ones.
part of blocks

inline fn Details.legal(self) -> u32 { ~@marks | @maidens }

// How many legal balls an innings had when a block started.
inline fn Blocks.legal_before(self, index: Size) -> Int {
  row = @row_from(index, segment_size, team, @blocks[index].team)
  counters.score_of(row).legal_balls - (@details[index].legal() & 0xffff).count_ones()
}

pub fn Blocks.legal_balls_at(self, moment: Size) -> Int {
  index = moment / block_size
  earlier = (u32(1) << (moment % block_size)) - 1
  @legal_before(index) + (@details[index].legal() & earlier).count_ones()
}

// The moment just after a legal ball of the innings at start..=end, counting them from 1.
pub inline fn Blocks.moment_of_ball(self, start: Size, end: Size, ball: Int) -> Size? {
  require ball >= 1

  // Illegal deliveries are few, so it's nearly always in the first block that it could be in, or
  // in the next.
  last = end / block_size
  var index = start / block_size + (ball - 1) / block_size
  if index > last { return none }
  @prefetch((index + 1) * block_size)
  index = min(index + Int(@legal_through(index) < ball), last)
  if @legal_through(index) < ball {
    index = search.first_passing(index + 1, last + 1, later => @legal_through(later) >= ball)
    if index > last { return none }
  }

  index * block_size + find_one(@details[index].legal(), ball - @legal_before(index)) + 1
}

inline fn Blocks.legal_through(self, index: Size) -> Int {
  @legal_before(index) + @details[index].legal().count_ones()
}

// Where a mask's nth one is, counting them from 1.
inline fn find_one(mask: u32, nth: Int) -> Int {
  var at = 0
  for step in [16, 8, 4, 2, 1] {
    at += step * Int((mask & ((u32(1) << (at + step)) - 1)).count_ones() < nth)
  }

  at
}
