// Follows an innings' batters, and checks each delivery. It doesn't touch the scorebook, so an
// innings that it refuses changes nothing.
part of scorebook

type Crease {
  holders: [Player?; 2] = [none, none],
  // Which arrival has each place.
  latest: [Size; 2] = [0, 0],
  arrivals: List<Arrival> = [],
  dismissed: Roster = Roster(),
  // For each page, a bit for each delivery.
  striker_places: List<u32> = [],
}
  claim every place in 0..2 {
    if @holders[place] is some(player) {
      @latest[place] < @arrivals.size and @arrivals[@latest[place]].player == player
    }
  }

// The first deliveries have no fault, and `dismissed` has everyone who was out off one of them.
spec fn is_checked(deliveries: [Delivery], bowled: Int, dismissed: Roster) -> Bool {
  0 <= bowled <= deliveries.size and is_faultless(deliveries, bowled) and every player: Player {
    dismissed.players.has(player) == is_out(deliveries, bowled, player)
  }
}

// The halves of `pair` are two different batters, and neither is out.
spec fn may_bat(pair: u64, dismissed: Roster) -> Bool {
  (a, b) = (u32.wrap(pair), u32(pair >> 32))
  a != b and not dismissed.players.has(a) and not dismissed.players.has(b)
}

simd fn follow_batters(deliveries: [Delivery]) -> Crease {
  claim succeeds == is_faultless(deliveries, deliveries.size)
  claim if fails refused { is_first_fault(deliveries, refused) }
  claim if succeeds {
    result.striker_places.size == deliveries.size / block_size + 1
  }

  var crease = Crease {}
  crease.arrivals.reserve(12)
  crease.striker_places.reserve(deliveries.size / block_size + 1)

  // The same two batters as last time have been checked already, unless one of them was out.
  var pair = u64(0), is_settled = false
  for start in 0..=deliveries.size by block_size {
    invariant crease.striker_places.size == start / block_size
    invariant is_checked(deliveries, min(start, deliveries.size), crease.dismissed)
    invariant if is_settled { may_bat(pair, crease.dismissed) }

    var places = u32(0)
    for within, delivery in deliveries[start..].first_items(block_size) {
      invariant is_checked(deliveries, start + within, crease.dismissed)
      invariant if is_settled { may_bat(pair, crease.dismissed) }

      prove delivery == deliveries[start + within]
      prove fault_in(delivery, crease.dismissed) == fault_at(deliveries, start + within)
      deliveries.prefetch(start + within + prefetch_distance)
      batters = pair_of(delivery)
      is_same = min(batters ^ pair, batters ^ pair.rotate_left(32)) == 0
      prove if is_same { batters == pair or batters == pair.rotate_left(32) }
      prove if is_same and is_settled { may_bat(batters, crease.dismissed) }
      if not (is_settled & is_same & (delivery.outcome.wicket is none)) {
        place = crease.admit(start + within, delivery)
        pair = batters.rotate_left(32 * place)
        is_settled = delivery.outcome.wicket is none
      }

      prove fault_at(deliveries, start + within) is none
      places |= u32(batters != pair) << within
    }

    crease.striker_places.push(places)
  }

  crease
}

// The caller's deliveries are seldom in the cache, so this many ahead are asked for.
const prefetch_distance = 96

inline fn pair_of(delivery: Delivery) -> u64 {
  claim u32.wrap(result) == delivery.striker and result >> 32 == delivery.non_striker

  u64(delivery.striker) | (u64(delivery.non_striker) << 32)
}

// Checks a delivery, seats its batters, and returns the striker's place.
//
// A batter who's still in keeps their place. Of two new ones the striker gets place 0, and comes
// first in the batting order.
simd fn Crease.admit(edit self, offset: Size, delivery: Delivery) -> Place {
  spec found = fault_in(delivery, old @dismissed)
  claim succeeds == (found is none)
  claim if fails refused { refused.delivery == offset + 1 and found == refused.fault }
  claim if succeeds {
    every player: Player {
      @dismissed.players.has(player)
        == ((old @dismissed).players.has(player) or dismisses(delivery, player))
    }
  }

  if fault_in(delivery, @dismissed) is some(fault) { fail Refused { delivery: offset + 1, fault } }
  place: Place = Int((@holders[1] == delivery.striker) | (@holders[0] == delivery.non_striker))
  @seat(offset, place, delivery.striker)
  @seat(offset, 1 - place, delivery.non_striker)
  if delivery.outcome.wicket is some(wicket) {
    edit victim = @arrivals[@latest[if wicket.victim() is :striker { place } else { 1 - place }]]
    victim.dismiss(wicket)
    _ = @dismissed.add(victim.player)
  }

  place
}

inline fn fault_in(delivery: Delivery, dismissed: Roster) -> Fault? {
  if not delivery.outcome.is_possible() { return :impossible_wicket }
  if delivery.striker == delivery.non_striker { return :batting_at_both_ends }
  for batter in [delivery.striker, delivery.non_striker] {
    if dismissed.find(batter) is not none { return :already_out(batter) }
  }

  none
}

inline fn Crease.seat(edit self, offset: Size, place: Place, player: Player) {
  if @holders[place] == player { return }
  @holders[place] = player
  @latest[place] = @arrivals.size
  @arrivals.push(Arrival(offset, player, place))
}
