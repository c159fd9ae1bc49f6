// Why each search for a milestone is given a range that holds it.
part of innings

// Whether this is a delivery that took the innings from short of a milestone to it or past it, or
// else the innings ended short of it.
spec fn crosses(found: Size?, milestone: Milestone, deliveries: [Delivery]) -> Bool {
  number = found else return milestone.surplus(deliveries) < 0
  1 <= number <= deliveries.size
    and milestone.surplus(deliveries[..number - 1]) < 0 <= milestone.surplus(deliveries[..number])
}

proof fn never_recedes(milestone: Milestone, deliveries: [Delivery], from: Int, to: Int) {
  require 0 <= from <= to <= deliveries.size
  decreases to
  claim milestone.surplus(deliveries[..from]) <= milestone.surplus(deliveries[..to])

  if from < to { never_recedes(milestone, deliveries, from, to - 1) }
}

proof fn crosses_once(found: Size?, milestone: Milestone, deliveries: [Delivery]) {
  require crosses(found, milestone, deliveries)

  end = if found is some(number) { Int(number) } else { deliveries.size + 1 }
  claim every earlier in 0..end { milestone.surplus(deliveries[..earlier]) < 0 } by {
    never_recedes(milestone, deliveries, earlier, end - 1)
  }
}

spec fn team_amount(deliveries: [Delivery], measure: Measure) -> Int {
  match measure {
    :team_runs => replay.runs(deliveries)
    :figure(counters.team_wickets_index) => replay.wickets(deliveries)
    :figure(k) => team_figure_at(deliveries, k)
  }
}

// Like `crosses`, for what the team gained after the moment `from`, and by `to`.
spec fn Innings.gains_at(
  self,
  found: Size?,
  from: Size,
  to: Size,
  gain: Int,
  measure: Measure,
) -> Bool {
  require from <= to <= @deliveries

  target = team_amount(@recorded()[..from], measure) + gain
  number = found else return team_amount(@recorded()[..to], measure) < target
  from < number <= to
    and team_amount(@recorded()[..number - 1], measure)
      < target
      <= team_amount(@recorded()[..number], measure)
}

proof fn team_is_measured(innings: Innings, measure: Measure) {
  stored = innings.archive.blocks
  claim every bowled in 0..=innings.deliveries {
    stored.measured(team, measure, innings.start + bowled)
      == team_amount(innings.recorded()[..bowled], measure)
  } by {
    totals.replays_team(stored.balls, innings.start, innings.recorded(), bowled)
    replay.runs_add_up(innings.recorded()[..bowled])
  }
}

// Whether the deliveries at from..to are the ones that were bowled with one wicket fewer down.
spec fn is_stand(deliveries: [Delivery], for_wicket: Int, from: Int, to: Int) -> Bool {
  0 <= from <= to <= deliveries.size and every offset in 0..deliveries.size {
    (replay.wickets(deliveries[..offset]) == for_wicket - 1) == (from <= offset < to)
  }
}

proof fn stand_is_counted(
  deliveries: [Delivery],
  for_wicket: Int,
  from: Int,
  to: Int,
  bowled: Int,
) {
  require is_stand(deliveries, for_wicket, from, to), 0 <= bowled <= deliveries.size
  decreases bowled
  claim replay.stand_runs(deliveries[..bowled], for_wicket)
    == replay.runs(deliveries[..min(max(bowled, from), to)]) - replay.runs(deliveries[..from])

  if bowled > 0 {
    stand_is_counted(deliveries, for_wicket, from, to, bowled - 1)
  }
}

proof fn never_began(deliveries: [Delivery], for_wicket: Target) {
  require replay.wickets(deliveries) < for_wicket - 1
  claim replay.stand_runs(deliveries, for_wicket) == 0
}

proof fn stands_between(deliveries: [Delivery], for_wicket: Target, from: Size, end: Size?) {
  require if for_wicket == 1 {
    from == 0
  } else {
    crosses(from, :team_wickets(for_wicket - 1), deliveries)
  }

  require crosses(end, :team_wickets(for_wicket), deliveries)

  to = if end is some(number) { Int(number) } else { deliveries.size }
  claim from <= to <= deliveries.size
  claim every bowled in 0..=deliveries.size {
    replay.stand_runs(deliveries[..bowled], for_wicket)
      == replay.runs(deliveries[..min(max(bowled, from), to)]) - replay.runs(deliveries[..from])
  } by {
    stand_is_counted(deliveries, for_wicket, from, to, bowled)
  }

  crosses_once(end, :team_wickets(for_wicket), deliveries)
  if for_wicket > 1 {
    crosses_once(from, :team_wickets(for_wicket - 1), deliveries)
  }
}

// A player who was short of a target at the end of each stint is short of it as their next begins.
proof fn is_short_before<width>(
  innings: Innings,
  players: Rota<width>,
  next: Int,
  player: Player,
  k: Figure,
  target: Target,
) {
  require players.has_marks(innings.number, innings.balls()), k < min(width, counters.maidens_index)

  (first, end) = (players.firsts[innings.number], players.firsts[innings.number + 1])

  require first <= next <= end, players.fall_short(first, next, player, k, target)

  bowled = if next < end { players.full[next].from } else { innings.deliveries }
  claim bowled <= innings.deliveries
  claim player_figure_at(innings.recorded()[..bowled], role_of(width), player, k) < target

  arrivals = players.seated[innings.number]
  totals.replays_player(innings.balls(), innings.recorded(), role_of(width), player, bowled)
  if stays_away(arrivals, 0, player, bowled) {
    rota.before_arriving(arrivals, role_of(width), innings.balls(), player, bowled)
  } else {
    mark = players.last_mark(innings.number, player, bowled)
    rota.gives_figures(players, innings.number, innings.balls(), mark, bowled)
  }
}

// Throughout a stint, its player's figure is their ledger's plus the mark's lead.
proof fn stint_is_measured<width>(innings: Innings, players: Rota<width>, index: Int, k: Figure) {
  require players.has_marks(innings.number, innings.balls()), k < min(width, counters.maidens_index)
  require players.firsts[innings.number] <= index < players.firsts[innings.number + 1]

  (mark, player, stored) = (players.full[index], players.players[index], innings.archive.blocks)
  ledger = players.ledger(mark.stint.place)
  claim mark.stint.to <= innings.deliveries
  claim mark.closing[k]
    == player_figure_at(innings.recorded()[..mark.stint.to], role_of(width), player, k)
  claim every bowled in mark.from..=mark.stint.to {
    stored.measured(ledger, :figure(k), innings.start + bowled) + mark.lead[k]
      == player_figure_at(innings.recorded()[..bowled], role_of(width), player, k)
  } by {
    rota.gives_figures(players, innings.number, innings.balls(), index, bowled)
    totals.total_in_part(
      stored.balls,
      innings.start,
      innings.start + innings.deliveries,
      ledger,
      bowled,
    )
    totals.replays_player(innings.balls(), innings.recorded(), role_of(width), player, bowled)
  }

  rota.gives_figures(players, innings.number, innings.balls(), index, innings.deliveries)
  totals.replays_player(innings.balls(), innings.recorded(), role_of(width), player, mark.stint.to)
}

// What's known of each of the batters' stays.
proof fn is_a_stay(innings: Innings, index: Int) {
  batters = innings.archive.batters
  (first, arrivals) = (batters.firsts[innings.number], batters.seated[innings.number])

  require first <= index < batters.firsts[innings.number + 1]

  claim batters.has_stint(index, arrivals[index - first])
    and rota.are_in_order(arrivals, innings.deliveries)
  claim rota.is_end(arrivals, index - first, batters.full[index].stint.to, innings.deliveries)
}

proof fn bat_two_at_a_time(innings: Innings) {
  batters = innings.archive.batters
  (first, end) = (batters.firsts[innings.number], batters.firsts[innings.number + 1])
  claim batters.are_two_at_a_time(first, end)

  arrivals = batters.seated[innings.number]
  prove every later in first..end {
    every second in first..later {
      every index in first..second {
        min(batters.full[index].stint.to, batters.full[second].stint.to) <= batters.full[later].from
      }
    }
  } by {
    is_a_stay(innings, index)
    is_a_stay(innings, second)
    prove rota.latest(arrivals, arrivals[later - first].place(), batters.full[later].from)
      >= later - first
  }
}

// Whether the batter who had a place was out off a delivery, and is among the first few marks.
spec fn Innings.falls(self, place: Int, offset: Size, end: Int) -> Bool {
  require offset < @deliveries

  arrivals = @archive.batters.seated[@number]
  at = rota.latest(arrivals, place, offset)
  0 <= at < end - @archive.batters.firsts[@number]
    and wicket_of(@recorded()[offset], arrivals[at].player) is not none
}

proof fn falls_on_its_delivery(innings: Innings, end: Int, offset: Size) {
  batters = innings.archive.batters
  first = batters.firsts[innings.number]

  require first <= end <= batters.firsts[innings.number + 1], offset < innings.deliveries
  decreases end

  claim batters.fallen_by(first, end, offset + 1) - batters.fallen_by(first, end, offset)
    == Int(innings.falls(0, offset, end)) + Int(innings.falls(1, offset, end))

  if first < end {
    falls_on_its_delivery(innings, end - 1, offset)
    is_a_stay(innings, end - 1)
    mark = batters.full[end - 1]
    if mark.from <= offset < mark.stint.to { during_stay(innings, end - 1, offset) }
  }
}

proof fn marks_count_wickets(innings: Innings, bowled: Size) {
  batters = innings.archive.batters
  (first, end) = (batters.firsts[innings.number], batters.firsts[innings.number + 1])

  require bowled <= innings.deliveries
  decreases bowled

  claim batters.fallen_by(first, end, bowled) == replay.wickets(innings.recorded()[..bowled])

  if bowled == 0 {
    rota.fall_later(batters, first, first, end, 0)
  } else {
    marks_count_wickets(innings, bowled - 1)
    falls_on_its_delivery(innings, end, bowled - 1)
    has_place_at_crease(innings, 0, bowled - 1)
  }
}

proof fn all_have_fallen(innings: Innings, end: Int, moment: Int) {
  batters = innings.archive.batters
  first = batters.firsts[innings.number]

  require first <= end <= batters.firsts[innings.number + 1], moment >= innings.deliveries
  decreases end

  claim batters.fallen_by(first, end, moment) == batters.fallen_by(first, end, innings.deliveries)

  if first < end {
    all_have_fallen(innings, end - 1, moment)
    is_a_stay(innings, end - 1)
  }
}

proof fn marks_give_the_fall(innings: Innings, nth: Target, found: Size?) {
  batters = innings.archive.batters
  (first, end) = (batters.firsts[innings.number], batters.firsts[innings.number + 1])

  require if found is some(moment) {
    batters.fallen_by(first, end, moment - 1) < nth <= batters.fallen_by(first, end, moment)
  } else {
    batters.fallen_by(first, end, innings.deliveries) < nth
  }

  claim crosses(found, :team_wickets(nth), innings.recorded())

  marks_count_wickets(innings, innings.deliveries)
  if found is some(moment) and moment > innings.deliveries { all_have_fallen(innings, end, moment) }
}
