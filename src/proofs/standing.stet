// Why a batter's latest stay gives their line.
part of innings

proof fn has_place_at_crease(innings: Innings, player: Player, offset: Int) {
  require 0 <= offset < innings.deliveries

  (arrivals, ball) = (innings.archive.batters.seated[innings.number], innings.balls()[offset])
  claim has_a_place(arrivals, player, offset) == is_at_crease(innings.recorded()[offset], player)
  claim has_pair(arrivals, offset, ball.striker, innings.recorded()[offset], innings.deliveries)
}

proof fn has_not_batted(innings: Innings, player: Player, bowled: Int) {
  arrivals = innings.archive.batters.seated[innings.number]

  require 0 <= bowled <= innings.deliveries, stays_away(arrivals, 0, player, bowled)

  claim every offset in 0..bowled { not is_at_crease(innings.recorded()[offset], player) } by {
    has_place_at_crease(innings, player, offset)
  }
}

// A batter is at the crease throughout a stay, and its wicket falls on its last delivery.
proof fn during_stay(innings: Innings, mark: Int, offset: Int) {
  batters = innings.archive.batters

  require innings.is_marked(batters, mark, offset), offset < batters.full[mark].stint.to

  (stay, player) = (batters.full[mark].stint, batters.players[mark])
  claim offset < innings.deliveries and is_at_crease(innings.recorded()[offset], player)
  claim wicket_of(innings.recorded()[offset], player)
    == if offset == stay.to - 1 { stay.wicket() } else { none }

  arrivals = batters.seated[innings.number]
  rota.gives_figures(batters, innings.number, innings.balls(), mark, offset)
  has_place_at_crease(innings, player, offset)
  prove rota.latest(arrivals, stay.place, offset) == mark - batters.firsts[innings.number]
}

proof fn gives_batter_line(innings: Innings, mark: Int, player: Player, row: Row, bowled: Size) {
  batters = innings.archive.batters

  require bowled <= innings.deliveries, batters.is_latest(innings.number, mark, player, bowled)
  require innings.has_figures(row, :batting, player, bowled)

  stay = batters.full[mark].stint
  claim batter_line(player, row, stay, bowled).is_after(innings.recorded()[..bowled])

  arrivals = batters.seated[innings.number]
  last = min(stay.to, bowled) - 1
  totals.replays_player(innings.balls(), innings.recorded(), :batting, player, bowled)
  during_stay(innings, mark, last)
  prove every offset in last + 1..bowled {
    not is_at_crease(innings.recorded()[offset], player)
  } by {
    rota.has_left(
      arrivals,
      :batting,
      innings.balls(),
      mark - batters.firsts[innings.number],
      stay.to,
      offset,
    )
    has_place_at_crease(innings, player, offset)
  }
}
