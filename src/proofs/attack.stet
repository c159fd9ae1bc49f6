// Why the bowlers' arrivals say who bowled each delivery.
part of scorebook

spec fn bowler_before(deliveries: [Delivery], first: Int, within: Int) -> Int {
  if deliveries.get(within - 1) is some(delivery) { Int(delivery.bowler) } else { first }
}

spec fn is_change(deliveries: [Delivery], first: Int, within: Int) -> Bool {
  deliveries.get(within) is some(delivery)
    and delivery.bowler != bowler_before(deliveries, first, within)
}

spec fn are_changes(changes: u32, deliveries: [Delivery], first: Int, from: Int) -> Bool {
  every within in 0..block_size {
    has_bit32(changes, within) == (within >= from and is_change(deliveries, first, within))
  }
}

// Whether each of a page's deliveries was the turn of the place that its bit names.
spec fn has_bowlers(arrivals: [Arrival], start: Int, deliveries: [Delivery], places: u32) -> Bool {
  every within, delivery in deliveries {
    is_turn(arrivals, start + within, Int(has_bit32(places, within)), delivery.bowler)
  }
}

// With no change of bowler, the same place has each delivery.
proof fn bowls_on(
  attack: Attack,
  arrivals: [Arrival],
  start: Int,
  deliveries: [Delivery],
  first: Int,
  places: u32,
  from: Int,
  to: Int,
) {
  require 0 <= from <= to <= deliveries.size <= block_size
  require attack.is_after(arrivals, start + from),
    attack.bowler == bowler_before(deliveries, first, from)
  require has_bowlers(arrivals, start, deliveries[..from], places)
  require every within in from..to {
    not is_change(deliveries, first, within) and has_bit32(places, within) == (attack.place == 1)
  }

  decreases to
  claim attack.is_after(arrivals, start + to)
    and attack.bowler == bowler_before(deliveries, first, to)
  claim has_bowlers(arrivals, start, deliveries[..to], places)

  if from < to {
    bowls_on(attack, arrivals, start, deliveries, first, places, from, to - 1)
  }
}

proof fn changes_bowler(
  before: Attack,
  after: Attack,
  earlier: [Arrival],
  arrivals: [Arrival],
  start: Int,
  deliveries: [Delivery],
  places: u32,
  within: Int,
) {
  require 0 <= within < deliveries.size <= block_size

  next = deliveries[within].bowler

  require before.is_after(earlier, start + within), before.bowler != next
  require has_bowlers(earlier, start, deliveries[..within], places)
  require every later in within..block_size { has_bit32(places, later) == (before.place == 1) }
  require after.bowler == next, after.place == 1 - before.place, after.resting == before.bowler
  require earlier.is_prefix_of(arrivals),
    arrivals.size == earlier.size + Int(next != before.resting)
  require every arrival in arrivals[earlier.size..] {
    arrival.from == start + within and arrival.player == next and arrival.place() == after.place
  }

  flipped = places ^ (u32.max_value() <<% within)
  claim after.is_after(arrivals, start + within + 1)
  claim has_bowlers(arrivals, start, deliveries[..within + 1], flipped)
  claim every later in within..block_size { has_bit32(flipped, later) == (after.place == 1) }

  prove every done in 0..within {
    is_turn(arrivals, start + done, Int(has_bit32(places, done)), deliveries[done].bowler)
  }
}

// Whether the first few of an innings' balls have their batters' places and their bowlers'.
spec fn has_turns(
  balls: [Ball],
  origin: Int,
  bowled: Int,
  striker_places: [u32],
  bowlers: [Arrival],
) -> Bool {
  opaque

  every offset in 0..bowled {
    balls.get(origin + offset) is some(ball)
      and striker_places.get(offset / block_size) is some(mask)
      and has_bit32(mask, offset % block_size) == (ball.striker == 1)
      and is_turn(bowlers, offset, ball.bowler, ball.delivery.bowler)
  }
}

proof fn turns_page(
  balls: [Ball],
  origin: Int,
  number: Int,
  striker_places: [u32],
  earlier: [Arrival],
  bowlers: [Arrival],
  page: Page,
  deliveries: [Delivery],
) {
  start = block_size * number

  require 0 <= origin,
    0 <= number < striker_places.size,
    balls.size == origin + start,
    deliveries.size <= block_size
  require has_turns(balls, origin, start, striker_places, earlier), goes_on(earlier, bowlers, start)
  require page.striker_places == striker_places[number],
    has_bowlers(bowlers, start, deliveries, page.bowler_places)

  after = balls + page.balls(deliveries)
  claim has_turns(after, origin, start + deliveries.size, striker_places, bowlers)

  prove every offset in 0..start {
    is_turn(bowlers, offset, after[origin + offset].bowler, after[origin + offset].delivery.bowler)
  }
}

proof fn seats_everyone(
  balls: [Ball],
  origin: Int,
  deliveries: [Delivery],
  crease: Crease,
  bowlers: [Arrival],
) {
  require has_deliveries(balls, origin, deliveries), are_in_order(bowlers, deliveries.size)
  require has_turns(balls, origin, deliveries.size, crease.striker_places, bowlers)
  require crease.strikers.size == deliveries.size,
    has_places(crease.striker_places, crease.strikers)
  require has_batters(crease.arrivals, deliveries, crease.strikers)

  own = balls[origin..origin + deliveries.size]
  claim are_seated(crease.arrivals, :batting, own) and are_seated(bowlers, :bowling, own)
}
