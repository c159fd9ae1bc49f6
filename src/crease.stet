// Follows an innings' batters, and checks each delivery. It doesn't touch the scorebook, so an
// innings that it refuses changes nothing.
part of scorebook

type Crease {
  holders: [Player?; 2] = [none, none],
  // Which arrival has each place.
  latest: [Size; 2] = [0, 0],
  arrivals: List<Arrival> = [],
  dismissed: Roster = Roster(),
  // For each page, a bit for each delivery.
  striker_places: List<u32> = [],
}

simd fn follow_batters(deliveries: [Delivery]) -> Crease {
  var crease = Crease {}
  crease.arrivals.reserve(12)
  crease.striker_places.reserve(deliveries.size / block_size + 1)

  // The same two batters as last time have been checked already, unless one of them was out.
  var pair = u64(0), is_settled = false
  for start in 0..=deliveries.size by block_size {
    var places = u32(0)
    for within, delivery in deliveries[start..].first_items(block_size) {
      deliveries.prefetch(start + within + prefetch_distance)
      batters = pair_of(delivery)
      is_same = min(batters ^ pair, batters ^ pair.rotate_left(32)) == 0
      if not (is_settled & is_same & (delivery.outcome.wicket is none)) {
        place = crease.admit(start + within, delivery)
        pair = batters.rotate_left(32 * place)
        is_settled = delivery.outcome.wicket is none
      }

      places |= u32(batters != pair) << within
    }

    crease.striker_places.push(places)
  }

  crease
}

// The caller's deliveries are seldom in the cache, so this many ahead are asked for.
const prefetch_distance = 96

inline fn pair_of(delivery: Delivery) -> u64 {
  u64(delivery.striker) | (u64(delivery.non_striker) << 32)
}

// Checks a delivery, seats its batters, and returns the striker's place.
//
// A batter who's still in keeps their place. Of two new ones the striker gets place 0, and comes
// first in the batting order.
simd fn Crease.admit(edit self, offset: Size, delivery: Delivery) -> Place {
  if fault_in(delivery, @dismissed) is some(fault) { fail Refused { delivery: offset + 1, fault } }
  place: Place = Int((@holders[1] == delivery.striker) | (@holders[0] == delivery.non_striker))
  @seat(offset, place, delivery.striker)
  @seat(offset, 1 - place, delivery.non_striker)
  if delivery.outcome.wicket is some(wicket) {
    edit victim = @arrivals[@latest[if wicket.victim() is :striker { place } else { 1 - place }]]
    victim.dismiss(wicket)
    _ = @dismissed.add(victim.player)
  }

  place
}

inline fn fault_in(delivery: Delivery, dismissed: Roster) -> Fault? {
  if not delivery.outcome.is_possible() { return :impossible_wicket }
  if delivery.striker == delivery.non_striker { return :batting_at_both_ends }
  for batter in [delivery.striker, delivery.non_striker] {
    if dismissed.find(batter) is not none { return :already_out(batter) }
  }

  none
}

inline fn Crease.seat(edit self, offset: Size, place: Place, player: Player) {
  if @holders[place] == player { return }
  @holders[place] = player
  @latest[place] = @arrivals.size
  @arrivals.push(Arrival(offset, player, place))
}
