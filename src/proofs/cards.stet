// Why a card lists everyone, and adds up.
part of innings

proof fn lists_every_batter(innings: Innings, bowled: Size, lines: [BatterLine]) {
  lineup = innings.archive.batters.lineup_after(innings.number, bowled)

  require bowled <= innings.deliveries, lines.size == lineup.size
  require every at, player in lineup { lines[at].player == player }

  claim lines.all_distinct(line => line.player)
  claim every offset in 0..bowled {
    delivery = innings.recorded()[offset]
    (any line in lines { line.player == delivery.striker })
      and any line in lines { line.player == delivery.non_striker }
  } by {
    (arrivals, own) = (innings.archive.batters.seated[innings.number], innings.recorded()[offset])
    has_place_at_crease(innings, own.striker, offset)
    rota.holder_is_listed(arrivals, bowled, own.striker, offset)
    rota.holder_is_listed(arrivals, bowled, own.non_striker, offset)
  }
}

proof fn lists_every_bowler(innings: Innings, bowled: Size, lines: [BowlerLine]) {
  lineup = innings.archive.bowlers.lineup_after(innings.number, bowled)

  require bowled <= innings.deliveries, lines.size == lineup.size
  require every at, player in lineup { lines[at].player == player }

  claim lines.all_distinct(line => line.player)
  claim every offset in 0..bowled {
    any line in lines { line.player == innings.recorded()[offset].bowler }
  } by {
    arrivals = innings.archive.bowlers.seated[innings.number]
    rota.holder_is_listed(arrivals, bowled, innings.recorded()[offset].bowler, offset)
  }
}

// The runs that the first few lines' batters made off these deliveries.
spec fn credited(lines: [BatterLine], count: Int, deliveries: [Delivery]) -> Int {
  require 0 <= count <= lines.size

  if count == 0 { return 0 }
  credited(lines, count - 1, deliveries)
    + player_figure(deliveries, :batting, lines[count - 1].player, 0)
}

proof fn credits_the_striker(
  lines: [BatterLine],
  count: Int,
  deliveries: [Delivery],
  next: Delivery,
) {
  require 0 <= count <= lines.size, lines.all_distinct(line => line.player)
  decreases count

  is_listed = any at in 0..count { lines[at].player == next.striker }
  claim credited(lines, count, deliveries + [next])
    == credited(lines, count, deliveries)
      + if is_listed { worth(next.outcome, :batting)[0] } else { 0 }

  if count > 0 { credits_the_striker(lines, count - 1, deliveries, next) }
}

proof fn every_run_is_credited(lines: [BatterLine], deliveries: [Delivery], bowled: Int) {
  require 0 <= bowled <= deliveries.size, lines.all_distinct(line => line.player)
  require every delivery in deliveries {
    any line in lines { line.player == delivery.striker }
  }

  decreases bowled
  claim credited(lines, lines.size, deliveries[..bowled]) == team_figure(deliveries[..bowled], 0)

  if bowled == 0 {} else {
    last = deliveries[bowled - 1]
    every_run_is_credited(lines, deliveries, bowled - 1)
    credits_the_striker(lines, lines.size, deliveries[..bowled - 1], last)
  }
}
