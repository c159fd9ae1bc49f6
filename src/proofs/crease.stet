// Why a crease's arrivals say who was batting at each delivery.
part of scorebook

// Whether they do for the first few, given the striker's place for each of those.
spec fn has_batters(arrivals: [Arrival], deliveries: [Delivery], strikers: [Place]) -> Bool {
  opaque

  strikers.size <= deliveries.size
    and are_in_order(arrivals, strikers.size)
    and every offset, place in strikers {
      has_pair(arrivals, offset, place, deliveries[offset], strikers.size)
    }
}

// Whether the bits of some pages' masks are these places.
spec fn has_places(pages: [u32], places: [Place]) -> Bool {
  every offset, place in places {
    pages.get(offset / block_size) is some(mask)
      and has_bit32(mask, offset % block_size) == (place == 1)
  }
}

// What one more delivery does to the arrivals.
spec fn is_admitted(
  earlier: [Arrival],
  arrivals: [Arrival],
  offset: Int,
  striker: Place,
  delivery: Delivery,
) -> Bool {
  goes_on(earlier, arrivals, offset)
    and are_in_order(arrivals, offset + 1)
    and is_turn(arrivals, offset, striker, delivery.striker)
    and holder(arrivals, 1 - striker, offset) == delivery.non_striker
    and every at, arrival in arrivals {
      was = if at < earlier.size { earlier[at].wicket() } else { none }
      if at == latest(arrivals, arrival.place(), offset) {
        was is none and arrival.wicket() == wicket_of(delivery, arrival.player)
      } else {
        arrival.wicket() == was
      }
    }
}

proof fn keeps_pair(
  earlier: [Arrival],
  arrivals: [Arrival],
  deliveries: [Delivery],
  offset: Int,
  striker: Place,
  bowled: Int,
  next: Place,
) {
  require 0 <= offset < bowled < deliveries.size, are_in_order(earlier, bowled)
  require has_pair(earlier, offset, striker, deliveries[offset], bowled)
  require is_admitted(earlier, arrivals, bowled, next, deliveries[bowled])
  claim has_pair(arrivals, offset, striker, deliveries[offset], bowled + 1)

  rota.keeps_holder(earlier, arrivals, bowled, 0, offset)
  rota.keeps_holder(earlier, arrivals, bowled, 1, offset)
  if offset + 1 < bowled {
    rota.keeps_holder(earlier, arrivals, bowled, 0, offset + 1)
    rota.keeps_holder(earlier, arrivals, bowled, 1, offset + 1)
  }
}

proof fn takes_delivery(
  earlier: [Arrival],
  arrivals: [Arrival],
  deliveries: [Delivery],
  strikers: [Place],
  next: Place,
) {
  bowled = strikers.size

  require has_batters(earlier, deliveries, strikers), bowled < deliveries.size
  require is_admitted(earlier, arrivals, bowled, next, deliveries[bowled])

  claim has_batters(arrivals, deliveries, strikers + [next])

  prove every offset, place in strikers {
    has_pair(arrivals, offset, place, deliveries[offset], bowled + 1)
  } by {
    keeps_pair(earlier, arrivals, deliveries, offset, place, bowled, next)
  }
}

proof fn holders_are_latest(crease: Crease, offset: Int) {
  require are_in_order(crease.arrivals, offset + 1)
  claim every place in 0..2 {
    holder(crease.arrivals, place, offset) == crease.holders[place]
  }

  claim every place in 0..2 {
    if crease.holders[place] is not none {
      latest(crease.arrivals, place, offset) == crease.latest[place]
    }
  }
}

// The same two batters go on, and neither is out.
proof fn needs_no_arrival(crease: Crease, offset: Int, striker: Place, delivery: Delivery) {
  require are_in_order(crease.arrivals, offset), delivery.outcome.wicket is none
  require crease.holders[striker] == delivery.striker,
    crease.holders[1 - striker] == delivery.non_striker
  require may_bat(pair_of(delivery), crease.dismissed)
  claim is_admitted(crease.arrivals, crease.arrivals, offset, striker, delivery)
}
