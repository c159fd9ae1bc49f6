// Follows an innings' overs and bowlers, a page at a time.
part of scorebook

// Finds an innings' maidens. The deliveries don't say where the umpire called over, so here an over
// ends after its sixth legal ball, and also where a legal ball is followed by another bowler's.
// Dead balls are left aside, whoever they name.
type Maidens {
  over: Over = Over {},
  // Who bowled the last ball, and whether it was legal.
  bowler: Int = nobody,
  was_legal: Bool = true,
  // How many legal balls the innings has had.
  legal_balls: Int = 0,
  // For each bowler who has come off, how many it had at the start of the over that came after
  // their last ball, or that they left unfinished. Only the remainder by six matters, so this stays
  // empty while the overs are the scoreboard's.
  starts: Map<Int, Int> = Map(),
}

// Takes a page's deliveries, and those that cost the bowler runs. Returns each maiden's sixth ball.
inline fn Maidens.follow(edit self, deliveries: [Delivery], page: Page, costly: u32) -> u32 {
  claim (result & ~page.legal) == 0

  changes = page.bowler_places ^ (page.bowler_places <<% 1)

  // A wide or a no-ball always costs a run, so this leaves out just the dead balls.
  var balls = page.legal | costly, ends = u32(0)
  while balls != 0 {
    decreases balls

    bowler = deliveries[balls.trailing_zeros()].bowler
    if bowler != @bowler { @change_bowler(bowler) }

    // Their spell runs from this ball up to the next change.
    later = changes & ~(balls ^ (balls - 1))
    spell = balls & ~later & (later -% 1)
    legal = spell & page.legal
    ends |= @over.follow(legal, spell & costly)
    @legal_balls += legal.count_ones()
    @was_legal = legal > (spell & ~legal)  // The greater mask has the later ball.
    balls &= ~spell
  }

  ends
}

inline fn Maidens.change_bowler(edit self, next: Player) {
  if @was_legal { @over = Over {} }
  start = @legal_balls - @over.legal_balls
  if start % balls_per_over != 0 or @starts.size > 0 { @starts[@bowler] = start }
  @bowler = next

  // After a wide or a no-ball they finish a spoiled over. How much of it is left mustn't depend on
  // which of the others are one person, or changing a number could move this bowler's maidens
  // (rule 10). So it's counted as if one bowler had bowled everything since they came off.
  if not @was_legal {
    @over.legal_balls = (@legal_balls - (@starts.get(next) else 0)) % balls_per_over
  }
}

// The over that's being bowled.
type Over { legal_balls: BallCount = 0, has_cost: Bool = false }

type BallCount = Int where 0 <= it < balls_per_over

// Takes one bowler's legal deliveries, and those that cost them runs. Returns the last ball of
// each over that cost nothing.
inline fn Over.follow(edit self, legal: u32, costly: u32) -> u32 {
  claim (result & ~legal) == 0

  var balls = legal, costs = costly, ends = u32(0)
  total = @legal_balls + legal.count_ones()
  for _ in 0..total / balls_per_over {
    invariant (balls & ~legal) == 0 and (ends & ~legal) == 0

    balls = from_sixth(balls, @legal_balls)
    through_last = balls ^ (balls - 1)
    if not @has_cost and (costs & through_last) == 0 { ends |= balls & through_last }
    balls &= ~through_last
    costs &= ~through_last
    self = Over {}
  }

  @legal_balls = total % balls_per_over
  @has_cost |= costs != 0
  ends
}

// Leaves out the balls that come before the over's last.
inline fn from_sixth(balls: u32, bowled: BallCount) -> u32 {
  require bowled + balls.count_ones() >= balls_per_over
  claim result != 0 and result <= balls and (result & ~balls) == 0
  claim bowled + balls.count_ones() - result.count_ones() == 5

  var later = balls
  for ball in 1..balls_per_over { later &= later -% u32(ball > bowled) }
  later
}

// One more than any player's number.
const nobody = 1 << 32

// The bowler who's on, their place, and the one who has the other place.
type Attack { bowler: Int = nobody, place: Place = 1, resting: Int = nobody }

// Whether these are the bowlers that the arrivals leave, once this many deliveries have been
// bowled.
spec fn Attack.is_after(self, arrivals: [Arrival], bowled: Int) -> Bool {
  are_in_order(arrivals, bowled)
    and @bowler == number_of(holder(arrivals, @place, bowled))
    and @resting == number_of(holder(arrivals, 1 - @place, bowled))
    and (@bowler != @resting or @bowler == nobody)
}

spec fn number_of(player: Player?) -> Int {
  if player is some(number) { Int(number) } else { nobody }
}

// Returns the bowler's place for each of a page's deliveries. A new bowler takes the place of the
// one who's resting.
inline fn Attack.follow(
  edit self,
  deliveries: [Delivery],
  start: Size,
  edit arrivals: rota.RotaDraft,
) -> u32 {
  require deliveries.size <= block_size
  proved require @is_after(arrivals.pending(), start)
  claim @is_after(arrivals.pending(), start + deliveries.size)
    and arrivals.ended == old arrivals.ended
  claim goes_on((old arrivals).pending(), arrivals.pending(), start)
  claim has_bowlers(arrivals.pending(), start, deliveries, result)

  spec first = @bowler
  var changes = changes_in(deliveries, @bowler), places = u32.wrap(-@place)
  spec var done = 0
  while changes != 0 {
    invariant 0 <= done <= deliveries.size and @bowler == bowler_before(deliveries, first, done)
    invariant are_changes(changes, deliveries, first, done)
    invariant @is_after(arrivals.pending(), start + done) and arrivals.ended == old arrivals.ended
    invariant has_bowlers(arrivals.pending(), start, deliveries[..done], places)
    invariant every later in done..block_size { has_bit32(places, later) == (@place == 1) }

    within = changes.trailing_zeros()
    proof bits.clears_lowest(changes)
    proof bowls_on(self, arrivals.pending(), start, deliveries, first, places, done, within)
    spec (before, earlier, unflipped) = (self, arrivals.pending(), places)
    next = deliveries[within].bowler
    if next != @resting { arrivals.add(Arrival(start + within, next, 1 - @place)) }
    self = Attack { bowler: next, place: 1 - @place, resting: @bowler }
    places ^= u32.max_value() <<% within
    proof changes_bowler(
      before,
      self,
      earlier,
      arrivals.pending(),
      start,
      deliveries,
      unflipped,
      within,
    )
    changes &= changes - 1
    spec done = within + 1
  }

  proof bowls_on(self, arrivals.pending(), start, deliveries, first, places, done, deliveries.size)
  places
}

// A bit for each delivery whose bowler didn't bowl the one before.
inline fn changes_in(deliveries: [Delivery], first: Int) -> u32 {
  require deliveries.size <= block_size
  claim are_changes(result, deliveries, first, 0)

  var changes = u32(0), previous = first
  for within, delivery in deliveries {
    invariant previous == bowler_before(deliveries, first, within)
    invariant every k in 0..block_size {
      has_bit32(changes, k) == (k < within and is_change(deliveries, first, k))
    }

    changes |= u32(delivery.bowler != previous) << within
    previous = delivery.bowler
  }

  changes
}
