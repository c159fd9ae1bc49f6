// Follows an innings' bowlers, a page at a time, and notes each one's arrival.
part of scorebook

// The bowler who's on, their place, and the one who has the other place.
type Attack { bowler: Int = nobody, place: Place = 1, resting: Int = nobody }

// Whether these are the bowlers that the arrivals leave, once this many deliveries have been
// bowled.
spec fn Attack.is_after(self, arrivals: [Arrival], bowled: Int) -> Bool {
  are_in_order(arrivals, bowled)
    and @bowler == number_of(holder(arrivals, @place, bowled))
    and @resting == number_of(holder(arrivals, 1 - @place, bowled))
    and (@bowler != @resting or @bowler == nobody)
}

spec fn number_of(player: Player?) -> Int {
  if player is some(number) { Int(number) } else { nobody }
}

// Takes a page's deliveries and their `changes_in`, and returns the bowler's place for each. A new
// bowler takes the place of the one who's resting.
inline fn Attack.follow(
  edit self,
  deliveries: [Delivery],
  changes: u32,
  start: Size,
  edit arrivals: rota.RotaDraft,
) -> u32 {
  require deliveries.size <= block_size
  proved require @is_after(arrivals.pending(), start)
    and are_changes(changes, deliveries, @bowler, 0)
  claim @is_after(arrivals.pending(), start + deliveries.size)
    and arrivals.ended == old arrivals.ended
  claim goes_on((old arrivals).pending(), arrivals.pending(), start)
  claim has_bowlers(arrivals.pending(), start, deliveries, result)

  spec first = @bowler
  var left = changes, places = u32.wrap(-@place)
  spec var done = 0
  while left != 0 {
    invariant 0 <= done <= deliveries.size and @bowler == bowler_before(deliveries, first, done)
    invariant are_changes(left, deliveries, first, done)
    invariant @is_after(arrivals.pending(), start + done) and arrivals.ended == old arrivals.ended
    invariant has_bowlers(arrivals.pending(), start, deliveries[..done], places)
    invariant every later in done..block_size { has_bit32(places, later) == (@place == 1) }

    within = left.trailing_zeros()
    proof bits.clears_lowest(left)
    proof bowls_on(self, arrivals.pending(), start, deliveries, first, places, done, within)
    spec (before, earlier, unflipped) = (self, arrivals.pending(), places)
    next = deliveries[within].bowler
    if next != @resting { arrivals.add(Arrival(start + within, next, 1 - @place)) }
    self = Attack { bowler: next, place: 1 - @place, resting: @bowler }
    places ^= u32.max_value() <<% within
    proof changes_bowler(
      before,
      self,
      earlier,
      arrivals.pending(),
      start,
      deliveries,
      unflipped,
      within,
    )
    left &= left - 1
    spec done = within + 1
  }

  proof bowls_on(self, arrivals.pending(), start, deliveries, first, places, done, deliveries.size)
  places
}

// A bit for each delivery whose bowler didn't bowl the one before.
inline fn changes_in(deliveries: [Delivery], first: Int) -> u32 {
  require deliveries.size <= block_size
  claim are_changes(result, deliveries, first, 0)

  var changes = u32(0), previous = first
  for within, delivery in deliveries {
    invariant previous == bowler_before(deliveries, first, within)
    invariant every k in 0..block_size {
      has_bit32(changes, k) == (k < within and is_change(deliveries, first, k))
    }

    changes |= u32(delivery.bowler != previous) << within
    previous = delivery.bowler
  }

  changes
}
