// Follows an innings' batters, and checks each delivery. It doesn't touch the scorebook, so an
// innings that it refuses changes nothing.
part of scorebook

type Crease {
  holders: [Player?; 2] = [none, none],
  // Which arrival has each place.
  latest: [Size; 2] = [0, 0],
  arrivals: List<Arrival> = [],
  dismissed: Roster = Roster(),
  // For each page, a bit for each delivery.
  striker_places: List<u32> = [],
  // The same, with an item for each delivery.
  strikers: ProofOnly<List<Place>> = proof_only([]),
}
  claim every at, arrival in @arrivals {
    @holders[arrival.place()] is not none and at <= @latest[arrival.place()]
  }
  claim every arrival in @arrivals {
    arrival.wicket() is none or @dismissed.players.has(arrival.player)
  }
  claim every place in 0..2 {
    if @holders[place] is some(player) {
      @latest[place] < @arrivals.size
        and @arrivals[@latest[place]].player == player
        and @arrivals[@latest[place]].place() == place
    }
  }

// The first deliveries have no fault, and `dismissed` has everyone who was out off one of them.
spec fn is_checked(deliveries: [Delivery], bowled: Int, dismissed: Roster) -> Bool {
  0 <= bowled <= deliveries.size and is_faultless(deliveries, bowled) and every player: Player {
    dismissed.players.has(player) == is_out(deliveries, bowled, player)
  }
}

// The halves of `pair` are two different batters, and neither is out.
spec fn may_bat(pair: u64, dismissed: Roster) -> Bool {
  (a, b) = (u32.wrap(pair), u32(pair >> 32))
  a != b and not dismissed.players.has(a) and not dismissed.players.has(b)
}

// The low half of `pair` has place 0, and the high half has place 1.
spec fn Crease.has_seated(self, pair: u64) -> Bool {
  @holders[0] == u32.wrap(pair) and @holders[1] == u32(pair >> 32)
}

simd fn follow_batters(deliveries: [Delivery]) -> Crease {
  claim succeeds == is_faultless(deliveries, deliveries.size)
  claim if fails refused { is_first_fault(deliveries, refused) }
  claim if succeeds {
    result.striker_places.size == deliveries.size / block_size + 1
      and result.strikers.size == deliveries.size
      and has_places(result.striker_places, result.strikers)
      and has_batters(result.arrivals, deliveries, result.strikers)
  }

  var crease = Crease {}
  crease.arrivals.reserve(12)
  crease.striker_places.reserve(deliveries.size / block_size + 1)

  // The same two batters as last time have been checked already, unless one of them was out.
  var pair = u64(0), is_settled = false
  for start in 0..=deliveries.size by block_size {
    invariant crease.striker_places.size == start / block_size
    invariant is_checked(deliveries, min(start, deliveries.size), crease.dismissed)
    invariant if is_settled { may_bat(pair, crease.dismissed) and crease.has_seated(pair) }
    invariant crease.strikers.size == min(start, deliveries.size)
    invariant has_places(crease.striker_places, crease.strikers)
    invariant has_batters(crease.arrivals, deliveries, crease.strikers)

    var places = u32(0)
    for within, delivery in deliveries[start..].first_items(block_size) {
      invariant is_checked(deliveries, start + within, crease.dismissed)
      invariant if is_settled { may_bat(pair, crease.dismissed) and crease.has_seated(pair) }
      invariant crease.strikers.size == start + within
        and crease.striker_places.size == start / block_size
      invariant has_places(crease.striker_places, crease.strikers[..start])
      invariant every k in 0..block_size {
        has_bit32(places, k) == (k < within and crease.strikers[start + k] == 1)
      }

      invariant has_batters(crease.arrivals, deliveries, crease.strikers)

      spec earlier = crease.arrivals
      prove are_in_order(earlier, start + within)
      prove delivery == deliveries[start + within]
      prove fault_in(delivery, crease.dismissed) == fault_at(deliveries, start + within)
      deliveries.prefetch(start + within + prefetch_distance)
      batters = pair_of(delivery)
      is_same = min(batters ^ pair, batters ^ pair.rotate_left(32)) == 0
      prove if is_same { batters == pair or batters == pair.rotate_left(32) }
      prove if is_same and is_settled { may_bat(batters, crease.dismissed) }
      if not (is_settled & is_same & (delivery.outcome.wicket is none)) {
        place = crease.admit(start + within, delivery)
        pair = batters.rotate_left(32 * place)
        is_settled = delivery.outcome.wicket is none
        prove Int(batters != pair) == place and crease.has_seated(pair) by { cases place }
      } else {
        proof needs_no_arrival(crease, start + within, Int(batters != pair), delivery)
      }

      prove fault_at(deliveries, start + within) is none
      proof takes_delivery(
        earlier,
        crease.arrivals,
        deliveries,
        crease.strikers,
        Int(batters != pair),
      )
      proof set_bit_if32(places, within, batters != pair)
      places |= u32(batters != pair) << within
      crease.strikers = proof_only(crease.strikers + [Int(batters != pair)])
    }

    crease.striker_places.push(places)
  }

  crease
}

// The caller's deliveries are seldom in the cache, so this many ahead are asked for.
const prefetch_distance = 96

inline fn pair_of(delivery: Delivery) -> u64 {
  claim u32.wrap(result) == delivery.striker and result >> 32 == delivery.non_striker

  u64(delivery.striker) | (u64(delivery.non_striker) << 32)
}

// Checks a delivery, seats its batters, and returns the striker's place.
//
// A batter who's still in keeps their place. Of two new ones the striker gets place 0, and comes
// first in the batting order.
simd fn Crease.admit(edit self, offset: Size, delivery: Delivery) -> Place {
  spec found = fault_in(delivery, old @dismissed)
  proved require are_in_order(@arrivals, offset)
  claim succeeds == (found is none)
  claim @strikers == old @strikers and @striker_places == old @striker_places
  claim if succeeds {
    is_admitted(old @arrivals, @arrivals, offset, result, delivery)
      and @holders[result] == delivery.striker
      and @holders[1 - result] == delivery.non_striker
  }

  claim if fails refused { refused.delivery == offset + 1 and found == refused.fault }
  claim if succeeds {
    every player: Player {
      @dismissed.players.has(player)
        == ((old @dismissed).players.has(player) or dismisses(delivery, player))
    }
  }

  if fault_in(delivery, @dismissed) is some(fault) { fail Refused { delivery: offset + 1, fault } }
  place: Place = Int((@holders[1] == delivery.striker) | (@holders[0] == delivery.non_striker))
  @seat(offset, place, delivery.striker)
  @seat(offset, 1 - place, delivery.non_striker)
  spec seated = @arrivals
  prove are_in_order(seated, offset + 1) and (old @arrivals).is_prefix_of(seated)
  prove every at in old @arrivals.size..seated.size {
    seated[at].from == offset and seated[at].wicket() is none
  }

  prove seated[@latest[0]].wicket() is none and seated[@latest[1]].wicket() is none
  if delivery.outcome.wicket is some(wicket) {
    edit victim = @arrivals[@latest[if wicket.victim() is :striker { place } else { 1 - place }]]
    victim.dismiss(wicket)
    _ = @dismissed.add(victim.player)
  }

  prove every at, arrival in @arrivals { arrival.is_same_as(seated[at]) }
  proof holders_are_latest(self, offset)
  place
}

inline fn fault_in(delivery: Delivery, dismissed: Roster) -> Fault? {
  if not delivery.outcome.is_possible() { return :impossible_wicket }
  if delivery.striker == delivery.non_striker { return :batting_at_both_ends }
  for batter in [delivery.striker, delivery.non_striker] {
    if dismissed.find(batter) is not none { return :already_out(batter) }
  }

  none
}

inline fn Crease.seat(edit self, offset: Size, place: Place, player: Player) {
  if @holders[place] == player { return }
  @holders[place] = player
  @latest[place] = @arrivals.size
  @arrivals.push(Arrival(offset, player, place))
}
