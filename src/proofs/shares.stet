// Why the pairs' figures make up each batter's share of a partnership.
part of innings

spec fn figure_of(figures: Batting, figure: BattingFigure) -> Int {
  match figure {
    :runs => figures.runs
    :balls => figures.balls
    :fours => figures.fours
    :sixes => figures.sixes
  }
}

// One of a player's figures, over all of their shares.
spec fn share_figure(shares: [Share], player: Player, figure: BattingFigure) -> Int {
  shares.sum(share => if share.player == player { figure_of(share.figures, figure) } else { 0 })
}

// Whether shares are right for these deliveries, though a batter may have several.
spec fn add_up_to(shares: [Share], deliveries: [Delivery]) -> Bool {
  opaque

  shares.size >= 2
    and shares[0].player != shares[1].player
    and shares.sum(share => share.figures.runs) == team_figure(deliveries, :off_bat)
    and (every player: Player { has_share(shares, player) == has_batted(deliveries, player) })
    and every player: Player {
      every figure: BattingFigure {
        share_figure(shares, player, figure) == batting_figure(deliveries, player, figure)
      }
    }
}

spec fn Partnership.is_gathered(self, deliveries: [Delivery]) -> Bool {
  add_up_to(@shares, @part_of(deliveries))
    and @score.off_bat == team_figure(@part_of(deliveries), :off_bat)
}

spec fn are_gathered(partnerships: [Partnership], deliveries: [Delivery]) -> Bool {
  every stand in partnerships { stand.is_gathered(deliveries) }
}

// Whether `older` is the last of the batters' marks before `newer` to have the other place.
spec fn Innings.is_partner(self, older: Int, newer: Int) -> Bool {
  marks = @archive.batters.full
  @archive.batters.firsts[@number] <= older < newer < marks.size
    and marks[older].stint.place != marks[newer].stint.place
    and every between in older + 1..newer { marks[between].stint.place == marks[newer].stint.place }
}

// Whether `later` had this place between two moments, and `earlier` had the other.
spec fn Innings.is_pair(
  self,
  place: Place,
  earlier: Player,
  later: Player,
  from: Int,
  to: Int,
) -> Bool {
  0 <= from <= to <= @deliveries and every offset in from..to {
    (delivery, is_later) =
      (@recorded()[offset], @archive.blocks.balls[@start + offset].striker == place)
    earlier != later
      and delivery.striker == (if is_later { later } else { earlier })
      and delivery.non_striker == if is_later { earlier } else { later }
  }
}

proof fn pair_has_the_places(innings: Innings, older: Int, newer: Int, from: Size, to: Size) {
  batters = innings.archive.batters
  (first, end) = (batters.firsts[innings.number], batters.firsts[innings.number + 1])

  require innings.is_partner(older, newer), newer < end
  require from == batters.full[newer].from, from <= to <= innings.deliveries
  require newer + 1 == end or to <= batters.full[newer + 1].from

  place = batters.full[newer].stint.place
  claim innings.is_pair(place, batters.players[older], batters.players[newer], from, to)

  arrivals = batters.seated[innings.number]
  prove every at in newer - first + 1..arrivals.size { arrivals[at].from >= to }
  prove every at in older - first + 1..newer - first + 1 { arrivals[at].place() == place }
  prove every offset in from..to {
    (delivery, is_later) = (
      innings.recorded()[offset],
      innings.archive.blocks.balls[innings.start + offset].striker == place,
    )
    (earlier, later) = (batters.players[older], batters.players[newer])
    earlier != later
      and delivery.striker == (if is_later { later } else { earlier })
      and delivery.non_striker == if is_later { earlier } else { later }
  } by {
    has_place_at_crease(innings, 0, offset)
    prove rota.latest(arrivals, place, offset) == newer - first
    prove rota.latest(arrivals, 1 - place, offset) == older - first
  }
}

// What a place's ledger gained between two moments.
spec fn Innings.place_gain(self, place: Place, figure: BattingFigure, from: Int, to: Int) -> Int {
  (balls, ledger, k) = (@archive.blocks.balls, Ledger { role: :batting, place }, Int(figure))
  totals.total(balls, ledger, k, @start + to) - totals.total(balls, ledger, k, @start + from)
}

spec fn Innings.is_gain_of(self, figures: Batting, place: Place, from: Int, to: Int) -> Bool {
  every figure: BattingFigure {
    figure_of(figures, figure) == @place_gain(place, figure, from, to)
  }
}

proof fn counters_give_batting(
  innings: Innings,
  before: PairCounters,
  after: PairCounters,
  from: Size,
  to: Size,
) {
  (balls, start, end) = (innings.archive.blocks.balls, innings.start + from, innings.start + to)

  require from <= to, innings.has_counters(before, from), innings.has_counters(after, to)
  require counters.is_small(gained(balls, batting_at(0), start, end), :batting)
  require counters.is_small(gained(balls, batting_at(1), start, end), :batting)

  claim innings.is_gain_of(after.batting_since(before, 0), 0, from, to)
  claim innings.is_gain_of(after.batting_since(before, 1), 1, from, to)

  totals.unpacks_within(
    after.places[0] -% before.places[0],
    balls,
    batting_at(0),
    start,
    end,
    start,
    end,
  )
  totals.unpacks_within(
    after.places[1] -% before.places[1],
    balls,
    batting_at(1),
    start,
    end,
    start,
    end,
  )
}

proof fn pair_gains(
  innings: Innings,
  place: Place,
  earlier: Player,
  later: Player,
  from: Int,
  to: Int,
  player: Player,
) {
  require innings.is_pair(place, earlier, later, from, to)
  decreases to

  own = innings.recorded()[from..to]
  claim every figure: BattingFigure {
    batting_figure(own, player, figure)
      == (if player == earlier { innings.place_gain(1 - place, figure, from, to) } else { 0 })
        + if player == later { innings.place_gain(place, figure, from, to) } else { 0 }
  }

  claim team_figure(own, :off_bat)
    == innings.place_gain(0, :runs, from, to) + innings.place_gain(1, :runs, from, to)

  if from < to {
    pair_gains(innings, place, earlier, later, from, to - 1, player)
  }
}

proof fn places_give_shares(
  innings: Innings,
  place: Place,
  shares: [Share; 2],
  from: Int,
  to: Int,
) {
  require from < to, innings.is_pair(place, shares[0].player, shares[1].player, from, to)
  require innings.is_gain_of(shares[0].figures, 1 - place, from, to)
  require innings.is_gain_of(shares[1].figures, place, from, to)

  own = innings.recorded()[from..to]
  claim add_up_to(shares, own)

  pair_gains(innings, place, shares[0].player, shares[1].player, from, to, 0)
  prove every player: Player {
    every figure: BattingFigure {
      share_figure(shares, player, figure) == batting_figure(own, player, figure)
    }
  } by {
    pair_gains(innings, place, shares[0].player, shares[1].player, from, to, player)
  }
}

proof fn shares_join(
  shares: [Share],
  more: [Share],
  deliveries: [Delivery],
  from: Int,
  between: Int,
  to: Int,
) {
  require 0 <= from <= between <= to <= deliveries.size
  require add_up_to(shares, deliveries[from..between]), add_up_to(more, deliveries[between..to])
  claim add_up_to(shares + more, deliveries[from..to])
}

// Whether each batter who has any of these shares has one sum of them.
spec fn is_merged(sums: [Share], shares: [Share]) -> Bool {
  sums.all_distinct(sum => sum.player)
    and sums.sum(sum => sum.figures.runs) == shares.sum(share => share.figures.runs)
    and (every player: Player { has_share(sums, player) == has_share(shares, player) })
    and every sum in sums {
      every figure: BattingFigure {
        figure_of(sum.figures, figure) == share_figure(shares, sum.player, figure)
      }
    }
}

proof fn merges_one(earlier: [Share], sums: [Share], shares: [Share], share: Share, at: Int) {
  require is_merged(earlier, shares),
    0 <= at <= earlier.size,
    sums.size == max(earlier.size, at + 1)
  require if at < earlier.size {
    earlier[at].player == share.player
  } else {
    not has_share(earlier, share.player)
  }

  require sums[at].player == share.player
  require every other in 0..earlier.size { other == at or sums[other] == earlier[other] }
  require every figure: BattingFigure {
    figure_of(sums[at].figures, figure)
      == figure_of(share.figures, figure)
        + if at < earlier.size { figure_of(earlier[at].figures, figure) } else { 0 }
  }

  require sums.sum(sum => sum.figures.runs)
    == earlier.sum(sum => sum.figures.runs) + share.figures.runs

  claim is_merged(sums, shares + [share])
}

proof fn shares_out(gathered: Partnership, stand: Partnership, deliveries: [Delivery]) {
  require gathered.is_gathered(deliveries), stand.is_same_as(gathered)
  require is_merged(stand.shares, gathered.shares)
    or stand.shares == gathered.shares and stand.shares.size <= 2
  claim stand.is_shared_out(deliveries)
}
