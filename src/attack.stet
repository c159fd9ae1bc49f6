// Follows an innings' overs and bowlers, a page at a time.
part of scorebook

// The over that's being bowled.
type Over { legal_balls: BallCount = 0, has_cost: Bool = false }

type BallCount = Int where 0 <= it < balls_per_over

// Takes a page's legal deliveries, and those that cost the bowler runs. Returns the last ball of
// each over that cost nothing.
inline fn Over.follow(edit self, legal: u32, costly: u32) -> u32 {
  claim (result & ~legal) == 0

  var balls = legal, costs = costly, ends = u32(0)
  total = @legal_balls + legal.count_ones()
  for _ in 0..total / balls_per_over {
    invariant (balls & ~legal) == 0 and (ends & ~legal) == 0

    balls = from_sixth(balls, @legal_balls)
    through_last = balls ^ (balls - 1)
    if not @has_cost and (costs & through_last) == 0 { ends |= balls & through_last }
    balls &= ~through_last
    costs &= ~through_last
    self = Over {}
  }

  @legal_balls = total % balls_per_over
  @has_cost |= costs != 0
  ends
}

// Leaves out the balls that come before the over's last.
inline fn from_sixth(balls: u32, bowled: BallCount) -> u32 {
  require bowled + balls.count_ones() >= balls_per_over
  claim result != 0 and result <= balls and (result & ~balls) == 0
  claim bowled + balls.count_ones() - result.count_ones() == 5

  var later = balls
  for ball in 1..balls_per_over { later &= later -% u32(ball > bowled) }
  later
}

// One more than any player's number.
const nobody = 1 << 32

// The bowler who's on, their place, and the one who has the other place.
type Attack { bowler: Int = nobody, place: Place = 1, resting: Int = nobody }

// Whether these are the bowlers that the arrivals leave, once this many deliveries have been
// bowled.
spec fn Attack.is_after(self, arrivals: [Arrival], bowled: Int) -> Bool {
  are_in_order(arrivals, bowled)
    and @bowler == number_of(holder(arrivals, @place, bowled))
    and @resting == number_of(holder(arrivals, 1 - @place, bowled))
    and (@bowler != @resting or @bowler == nobody)
}

spec fn number_of(player: Player?) -> Int {
  if player is some(number) { Int(number) } else { nobody }
}

// Returns the bowler's place for each of a page's deliveries. A new bowler takes the place of the
// one who's resting.
inline fn Attack.follow(
  edit self,
  deliveries: [Delivery],
  start: Size,
  edit arrivals: rota.Draft,
) -> u32 {
  require deliveries.size <= block_size
  proved require @is_after(arrivals.pending(), start)
  claim @is_after(arrivals.pending(), start + deliveries.size)
    and arrivals.ended == old arrivals.ended
  claim goes_on((old arrivals).pending(), arrivals.pending(), start)
  claim has_bowlers(arrivals.pending(), start, deliveries, result)

  spec first = @bowler
  var changes = changes_in(deliveries, @bowler), places = u32.wrap(-@place)
  spec var done = 0
  while changes != 0 {
    invariant 0 <= done <= deliveries.size and @bowler == bowler_before(deliveries, first, done)
    invariant are_changes(changes, deliveries, first, done)
    invariant @is_after(arrivals.pending(), start + done) and arrivals.ended == old arrivals.ended
    invariant has_bowlers(arrivals.pending(), start, deliveries[..done], places)
    invariant every later in done..block_size { has_bit32(places, later) == (@place == 1) }

    within = changes.trailing_zeros()
    proof bits.clears_lowest(changes)
    proof bowls_on(self, arrivals.pending(), start, deliveries, first, places, done, within)
    spec (before, earlier, unflipped) = (self, arrivals.pending(), places)
    next = deliveries[within].bowler
    if next != @resting { arrivals.add(Arrival(start + within, next, 1 - @place)) }
    self = Attack { bowler: next, place: 1 - @place, resting: @bowler }
    places ^= u32.max_value() <<% within
    proof changes_bowler(
      before,
      self,
      earlier,
      arrivals.pending(),
      start,
      deliveries,
      unflipped,
      within,
    )
    changes &= changes - 1
    spec done = within + 1
  }

  proof bowls_on(self, arrivals.pending(), start, deliveries, first, places, done, deliveries.size)
  places
}

// A bit for each delivery whose bowler didn't bowl the one before.
inline fn changes_in(deliveries: [Delivery], first: Int) -> u32 {
  require deliveries.size <= block_size
  claim are_changes(result, deliveries, first, 0)

  var changes = u32(0), previous = first
  for within, delivery in deliveries {
    invariant previous == bowler_before(deliveries, first, within)
    invariant every k in 0..block_size {
      has_bit32(changes, k) == (k < within and is_change(deliveries, first, k))
    }

    changes |= u32(delivery.bowler != previous) << within
    previous = delivery.bowler
  }

  changes
}

// The bowlers, in the order of their first balls. Wides and no-balls count, and dead balls don't.
fn bowling_order(deliveries: [Delivery]) -> Roster {
  var order = Roster.new(), bowler = nobody
  for delivery in deliveries {
    if delivery.bowler == bowler or delivery.outcome.play is :dead_ball { continue }
    bowler = delivery.bowler
    _ = order.add(delivery.bowler)
  }

  order
}

// Takes the last balls of some overs, on the page at `start`, and keeps those that had one bowler.
inline fn unshared(ends: u32, deliveries: [Delivery], start: Size) -> u32 {
  claim (result & ~ends) == 0

  var candidates = ends, kept = u32(0)
  while candidates != 0 {
    invariant (candidates & ~ends) == 0 and (kept & ~ends) == 0

    within = candidates.trailing_zeros()
    kept |= u32(ends_unshared_over(deliveries[..start + within + 1])) << within
    candidates &= candidates - 1
  }

  kept
}

// Whether the over that has just ended had one bowler. One that two share is a maiden for neither.
fn ends_unshared_over(deliveries: [Delivery]) -> Bool {
  bowler = deliveries[deliveries.size - 1].bowler
  var balls = 0
  for delivery in reverse deliveries {
    // In an over that cost nothing this is a dead ball, which may name any bowler.
    if not delivery.outcome.is_legal() { continue }
    if delivery.bowler != bowler { return false }
    balls += 1
    if balls == balls_per_over { break }
  }

  true
}
