// Follows an innings' overs and bowlers, a page at a time.
part of scorebook

// The over that's being bowled.
type Over { legal_balls: Int = 0, has_cost: Bool = false }

// Takes a page's legal deliveries, and those that cost the bowler runs. Returns the last ball of
// each over that cost nothing.
inline fn Over.follow(edit self, legal: u32, costly: u32) -> u32 {
  var balls = legal, costs = costly, ends = u32(0)
  while @legal_balls + balls.count_ones() >= balls_per_over {
    for ball in 1..balls_per_over { balls &= balls -% u32(ball > @legal_balls) }
    through_last = balls ^ (balls - 1)
    if not @has_cost and (costs & through_last) == 0 { ends |= balls & through_last }
    balls &= ~through_last
    costs &= ~through_last
    self = Over {}
  }

  @legal_balls += balls.count_ones()
  @has_cost |= costs != 0
  ends
}

// One more than any player's number.
const nobody = 1 << 32

// The bowler who's on, their place, and the one who has the other place.
type Attack { bowler: Int = nobody, place: Place = 1, resting: Int = nobody }

// Returns the bowler's place for each of a page's deliveries. A new bowler takes the place of the
// one who's resting.
inline fn Attack.follow(
  edit self,
  deliveries: [Delivery],
  start: Size,
  edit arrivals: rota.Draft,
) -> u32 {
  require deliveries.size <= block_size

  var changes = u32(0), previous = @bowler, places = u32.wrap(-@place)
  for within, delivery in deliveries {
    changes |= u32(delivery.bowler != previous) << within
    previous = delivery.bowler
  }

  while changes != 0 {
    within = changes.trailing_zeros()
    next = deliveries[within].bowler
    if next != @resting { arrivals.add(Arrival(start + within, next, 1 - @place)) }
    self = Attack { bowler: next, place: 1 - @place, resting: @bowler }
    places ^= u32.max_value() <<% within
    changes &= changes - 1
  }

  places
}

// Whether the over that has just ended had one bowler. One that two share is a maiden for neither.
fn ends_unshared_over(deliveries: [Delivery]) -> Bool {
  bowler = deliveries[deliveries.size - 1].bowler
  var balls = 0
  for delivery in reverse deliveries {
    // In an over that cost nothing this is a dead ball, which may name any bowler.
    if not delivery.outcome.is_legal() { continue }
    if delivery.bowler != bowler { return false }
    balls += 1
    if balls == balls_per_over { break }
  }

  true
}
