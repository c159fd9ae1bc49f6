// Why taking a whole spell at once finds the maidens that going a ball at a time would.
part of maidens

// The over once the first few deliveries of a page have been taken, one at a time.
spec fn Over.after(self, legal: u32, costly: u32, count: Int) -> Over {
  require 0 <= count <= 32

  if count == 0 { return self }
  over = @after(legal, costly, count - 1)
  legal_balls = over.legal_balls + Int(has_bit32(legal, count - 1))
  if legal_balls == 6 { return Over {} }
  Over { legal_balls, has_cost: over.has_cost or has_bit32(costly, count - 1) }
}

// Whether one of those deliveries is the sixth legal ball of an over that cost nothing.
spec fn Over.is_maiden_at(self, legal: u32, costly: u32, k: Int) -> Bool {
  require 0 <= k < 32

  over = @after(legal, costly, k)
  has_bit32(legal, k) and not has_bit32(costly, k) and over.legal_balls == 5 and not over.has_cost
}

// Whether `rest` is a mask without its first few deliveries.
spec fn is_rest(rest: u32, mask: u32, done: Int) -> Bool {
  every k in 0..32 { has_bit32(rest, k) == (k >= done and has_bit32(mask, k)) }
}

proof fn counts_all(mask: u32) {
  claim rank(mask, 32) == mask.count_ones()

  segments.ones_below_is_rank(mask, 32)
}

proof fn splits_count(rest: u32, mask: u32, done: Int, count: Int) {
  require is_rest(rest, mask, done), 0 <= done <= 32, 0 <= count <= 32
  decreases count
  claim rank(mask, count) == rank(mask, min(done, count)) + rank(rest, count)

  if count > 0 { splits_count(rest, mask, done, count - 1) }
}

// Until its sixth legal ball, an over only counts its balls and notes any cost.
proof fn stays_in_over(
  first: Over,
  legal: u32,
  costly: u32,
  balls: u32,
  costs: u32,
  done: Int,
  count: Int,
) {
  require 0 <= done <= count <= 32, is_rest(balls, legal, done), is_rest(costs, costly, done)

  (over, later) = (first.after(legal, costly, done), first.after(legal, costly, count))

  require over.legal_balls + rank(balls, count) <= 5
  decreases count

  claim later.legal_balls == over.legal_balls + rank(balls, count)
  claim later.has_cost == (over.has_cost or costs.trailing_zeros() < count)
  claim every k in done..count { not first.is_maiden_at(legal, costly, k) }

  if costs != 0 { bits.clears_lowest(costs) }
  if count > done {
    stays_in_over(first, legal, costly, balls, costs, done, count - 1)
  } else {
    splits_count(balls, legal, done, done)
  }
}

// `later` has the legal balls from the over's sixth on.
proof fn finishes_over(
  first: Over,
  legal: u32,
  costly: u32,
  balls: u32,
  costs: u32,
  done: Int,
  later: u32,
) {
  require 0 <= done <= 32, is_rest(balls, legal, done), is_rest(costs, costly, done)

  (over, sixth) = (first.after(legal, costly, done), later.trailing_zeros())

  require later != 0, is_rest(later, balls, sixth)
  require over.legal_balls + balls.count_ones() - later.count_ones() == 5

  claim done <= sixth < 32 and first.after(legal, costly, sixth + 1) == Over {}
  claim every k in done..sixth { not first.is_maiden_at(legal, costly, k) }
  claim first.is_maiden_at(legal, costly, sixth)
    == (not over.has_cost and costs.trailing_zeros() > sixth)

  bits.clears_lowest(later)
  if costs != 0 { bits.clears_lowest(costs) }
  counts_all(balls)
  counts_all(later)
  splits_count(later, balls, sixth, 32)
  stays_in_over(first, legal, costly, balls, costs, done, sixth)
}
