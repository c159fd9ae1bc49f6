// Why the pairs of batters make up the partnerships.
part of innings

spec fn is_sum(sum: Score, a: Score, b: Score) -> Bool {
  sum.off_bat == a.off_bat + b.off_bat
    and sum.extras.wides == a.extras.wides + b.extras.wides
    and sum.extras.no_balls == a.extras.no_balls + b.extras.no_balls
    and sum.extras.byes == a.extras.byes + b.extras.byes
    and sum.extras.leg_byes == a.extras.leg_byes + b.extras.leg_byes
    and sum.extras.penalties == a.extras.penalties + b.extras.penalties
    and sum.wickets == a.wickets + b.wickets
    and sum.legal_balls == a.legal_balls + b.legal_balls
}

// Whether they differ in nothing but their shares.
spec fn Partnership.is_same_as(self, other: Partnership) -> Bool {
  @for_wicket == other.for_wicket
    and @first_delivery == other.first_delivery
    and @last_delivery == other.last_delivery
    and @score == other.score
}

proof fn scores_join(deliveries: [Delivery], from: Int, between: Int, to: Int) {
  require 0 <= from < between < to <= deliveries.size

  (first, second, both) = (deliveries[from..between], deliveries[between..to], deliveries[from..to])
  claim every k in 0..8 {
    team_figure_at(both, k) == team_figure_at(first, k) + team_figure_at(second, k)
  }

  claim legal_balls(both) == legal_balls(first) + legal_balls(second)
  claim replay.wickets(both) == replay.wickets(first) + replay.wickets(second)
  claim replay.wickets(deliveries[from..to - 1])
    == replay.wickets(first) + replay.wickets(deliveries[between..to - 1])
  claim 0 <= replay.wickets(first) <= replay.wickets(deliveries[from..between - 1]) + 1
}

spec fn Innings.has_counters(self, packed: PairCounters, bowled: Int) -> Bool {
  (balls, end) = (@archive.blocks.balls, @start + bowled)
  totals.stands_for(packed.team, balls, team, @start, end)
    and totals.stands_for(packed.places[0], balls, batting_at(0), @start, end)
    and totals.stands_for(packed.places[1], balls, batting_at(1), @start, end)
}

proof fn gain_is_score(innings: Innings, from: Size, to: Size) {
  require from <= to <= innings.deliveries

  (balls, deliveries) = (innings.archive.blocks.balls, innings.recorded()[from..to])
  row = gained(balls, team, innings.start + from, innings.start + to)
  claim every k in 0..8 { row[k] == team_figure_at(deliveries, k) }
  claim row[Int(TeamFigure.wickets)] == replay.wickets(deliveries)
  claim row[Int(TeamFigure.legal_balls)] == legal_balls(deliveries)

  totals.replays_team(balls, innings.start + from, deliveries, to - from)
}

proof fn counters_give_score(
  innings: Innings,
  before: PairCounters,
  after: PairCounters,
  from: Size,
  to: Size,
) {
  (balls, start, end) = (innings.archive.blocks.balls, innings.start + from, innings.start + to)

  require from <= to <= innings.deliveries,
    innings.has_counters(before, from),
    innings.has_counters(after, to)
  require counters.is_small(gained(balls, team, start, end), :team)

  claim is_score_of(
    score_of(unpack(after.team -% before.team, :team)),
    innings.recorded()[from..to],
  )

  totals.unpacks_within(after.team -% before.team, balls, team, start, end, start, end)
  gain_is_score(innings, from, to)
}

// Two batters arrive for the first delivery.
proof fn opens_with_two(innings: Innings, bowled: Size, end: Int) {
  batters = innings.archive.batters
  first = batters.firsts[innings.number]

  require bowled <= innings.deliveries, first <= end <= batters.firsts[innings.number + 1]
  require every index in first..batters.firsts[innings.number + 1] {
    (index < end) == (batters.full[index].from < bowled)
  }

  claim if bowled == 0 {
    end == first
  } else {
    first + 2 <= end and batters.full[first + 1].from == 0
  }

  if bowled > 0 {
    arrivals = batters.seated[innings.number]
    has_place_at_crease(innings, 0, 0)
    prove max(rota.latest(arrivals, 0, 0), rota.latest(arrivals, 1, 0)) >= 1
  }
}

// Between one arrival and the next, a wicket can only fall on the last delivery.
proof fn pair_stays_in(innings: Innings, newer: Int, from: Size, to: Size) {
  batters = innings.archive.batters
  (first, end) = (batters.firsts[innings.number], batters.firsts[innings.number + 1])

  require first <= newer < end, from == batters.full[newer].from, to <= innings.deliveries
  require newer + 1 == end or to <= batters.full[newer + 1].from

  claim if from < to { replay.wickets(innings.recorded()[from..to - 1]) == 0 }

  arrivals = batters.seated[innings.number]
  prove every offset in from..to - 1 { innings.recorded()[offset].outcome.wicket is none } by {
    prove every arrival in arrivals { arrival.from != offset + 1 }
    prove every place in 0..2 {
      rota.latest(arrivals, place, offset + 1) == rota.latest(arrivals, place, offset)
    }

    has_place_at_crease(innings, 0, offset)
  }
}
