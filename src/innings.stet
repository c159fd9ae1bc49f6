// The questions that can be asked of one innings.
//
// Callers number its deliveries from 1, legal or not, and name a moment by how many have been
// bowled. Inside the package a delivery's `offset` counts from 0, so the moment `bowled` covers the
// offsets 0..bowled.
part batters
part bowlers
part card
part milestones
part partnerships
part proofs/cards
part proofs/milestones
part proofs/partnerships, proofs/shares, proofs/standing

import ./archive { Archive }
import ./blocks { Spot, balls_of, start_after }
import ./counters {
  Counters, Figure, Ledger, Measure, Place, Role, Row, batting_of, bowling_of, minus, score_of,
  team, unpack,
}
import ./outcome { Delivery, Player, Wicket }
import ./replay {
  BattingFigure, TeamFigure, batting_figure, bowling_figure, has_batted, has_bowled, is_at_crease,
  is_batting_of, is_bowling_of, is_score_of, legal_balls, player_figure_at, team_figure,
  team_figure_at, wicket_of, worth,
}
import ./roster { Roster }
import ./rota { Rota, Stint, has_a_place, has_pair, is_turn, role_of, stays_away }
import ./tally { Batting, Bowling, Overs, Score, balls_per_over }
import ./totals { Ball, gained, has_deliveries, played }

// A view of one innings, which borrows its archive.
pub type Innings { archive: read Archive, number: Size, start: Size, pub readonly deliveries: Size }
  where start + deliveries <= 1 << 56
  claim @number < @archive.recorded.size and @deliveries == @archive.recorded[@number].size
  claim @start == start_after(@archive.blocks.limits[@number])
  claim @archive.blocks.spans(@start, @start + @deliveries)
  claim has_deliveries(@archive.blocks.balls, @start, @archive.recorded[@number])
  claim @archive.batters.has_marks(@number, @balls())
    and @archive.bowlers.has_marks(@number, @balls())
  claim @start + @deliveries <= @archive.blocks.balls.size
  claim @balls() == @archive.blocks.balls[@start..@start + @deliveries]

spec fn Innings.balls(self) -> [Ball] {
  balls_of(@archive.blocks.balls, @archive.blocks.limits, @number)
}

// The deliveries that were given to `add_innings`.
pub spec fn Innings.recorded(self) -> [Delivery] { @archive.recorded[@number] }

internal fn Innings.of(archive: Archive, number: Size) -> Innings {
  proved require number < archive.recorded.size
  claim never panics
  claim number < archive.recorded.size and result.recorded() == archive.recorded[number]

  (start, deliveries) = archive.blocks.span(number)
  Innings { archive, number, start, deliveries }
}

// A delivery as it was recorded, or none if the innings has no delivery with this number.
pub simd fn Innings.delivery(self, number: Int) -> Delivery? {
  claim never panics
  claim result == @recorded().get(number - 1)

  if not 1 <= number <= @deliveries { return none }
  spec (ball, batters) = (@balls()[number - 1], @archive.batters.seated[@number])
  prove has_pair(batters, number - 1, ball.striker, ball.delivery, @deliveries)
  prove is_turn(@archive.bowlers.seated[@number], number - 1, ball.bowler, ball.delivery.bowler)
  @prefetch(number - 1)
  entry = @archive.blocks.entry(@start + number - 1)
  Delivery {
    striker: @archive.batters.holder(@number, entry.striker, number),
    non_striker: @archive.batters.holder(@number, 1 - entry.striker, number),
    bowler: @archive.bowlers.holder(@number, entry.bowler, number),
    outcome: entry.outcome,
  }
}

// Every delivery as it was recorded. Asking `delivery` for each would search the marks every time.
internal simd fn Innings.read_back(self) -> List<Delivery> {
  claim never panics
  claim result == @recorded()

  batters = @archive.batters.holders(@number, @deliveries, proof_only(@balls()))
  bowlers = @archive.bowlers.holders(@number, @deliveries, proof_only(@balls()))
  var deliveries = List<Delivery>()
  for offset in 0..@deliveries {
    invariant deliveries == @recorded()[..offset]

    proof rota.takes_turn(@archive.batters.seated[@number], :batting, @balls(), offset)
    proof rota.takes_turn(@archive.bowlers.seated[@number], :bowling, @balls(), offset)
    entry = @archive.blocks.entry(@start + offset)
    deliveries.push(Delivery {
      striker: batters[offset][entry.striker],
      non_striker: batters[offset][1 - entry.striker],
      bowler: bowlers[offset][entry.bowler],
      outcome: entry.outcome,
    })
  }

  deliveries
}

// The score once this many deliveries have been bowled, or none if the innings had fewer.
pub simd fn Innings.score_after(self, bowled: Int) -> Score? {
  claim never panics
  claim (result is not none) == (0 <= bowled <= @deliveries)
  claim if result is some(score) { is_score_of(score, @recorded()[..bowled]) }

  if not 0 <= bowled <= @deliveries { return none }
  proof totals.replays_team(@archive.blocks.balls, @start, @recorded(), bowled)
  score_of(@row_after(team, bowled))
}

// Starts loading everything about a moment, so that the waits for memory overlap.
inline fn Innings.prefetch(self, bowled: Size) {
  @archive.blocks.prefetch(@start + bowled)
  @archive.batters.prefetch(@number)
  @archive.bowlers.prefetch(@number)
}

inline fn Innings.spot(self, bowled: Size) -> Spot {
  proved require bowled <= @deliveries
  claim never panics
  claim @archive.blocks.is_spot(result) and result.moment() == @start + bowled

  @archive.blocks.spot(@start + bowled)
}

inline fn Innings.row_after(self, ledger: Ledger, bowled: Size) -> Row {
  proved require bowled <= @deliveries
  claim never panics
  claim if bowled <= @deliveries {
    result == gained(@archive.blocks.balls, ledger, @start, @start + bowled)
  }

  @archive.blocks.row_at(@spot(bowled), ledger)
}

// A player's figures at a moment, given the mark of their latest stint.
inline fn Innings.figures_after<width>(
  self,
  players: Rota<width>,
  mark: Size,
  bowled: Size,
) -> Row {
  proved require @is_marked(players, mark, bowled)
  claim never panics
  claim if players.is_latest(@number, mark, players.players[mark], bowled) {
    @has_figures(result, role_of(width), players.players[mark], bowled)
  }

  proof rota.gives_figures(players, @number, @balls(), mark, bowled)
  if players.stint(mark).to <= bowled { return players.closing(mark) }
  @figures_during(players, mark, proof_only(bowled), @spot(bowled))
}

// The same, for a moment before the stint ends.
inline fn Innings.figures_during<width>(
  self,
  players: Rota<width>,
  mark: Size,
  bowled: ProofOnly<Size>,
  spot: Spot,
) -> Row {
  proved require @is_marked(players, mark, bowled) and bowled <= players.full[mark].stint.to
  proved require @is_spot_after(spot, bowled)
  claim never panics
  claim @has_figures(result, role_of(width), players.players[mark], bowled)

  spec ledger = players.ledger(players.full[mark].stint.place)
  proof {
    rota.gives_figures(players, @number, @balls(), mark, bowled)
    totals.total_in_part(@archive.blocks.balls, @start, @start + @deliveries, ledger, bowled)
  }

  players.figures_at(mark, @archive.blocks, spot)
}

// Whether this is one of the innings' marks, whose stint had begun by a moment.
spec fn Innings.is_marked<width>(self, players: Rota<width>, mark: Int, bowled: Int) -> Bool {
  players.has_marks(@number, @balls())
    and players.firsts[@number] <= mark < players.firsts[@number + 1]
    and players.full[mark].from <= bowled <= @deliveries
}

spec fn Innings.is_spot_after(self, spot: Spot, bowled: Int) -> Bool {
  0 <= bowled <= @deliveries and @archive.blocks.is_spot(spot) and spot.moment() == @start + bowled
}

spec fn Innings.has_figures(self, row: Row, role: Role, player: Player, bowled: Int) -> Bool {
  every k in 0..role.width { row[k] == played(@balls(), role, player, k, bowled) }
}

// The overs on the scoreboard once this many deliveries have been bowled, or none if the innings
// had fewer.
pub fn Innings.overs_after(self, bowled: Int) -> Overs? {
  claim never panics
  claim (result is not none) == (0 <= bowled <= @deliveries)
  claim if result is some(overs) {
    6 * overs.completed + overs.balls == legal_balls(@recorded()[..bowled]) and overs.balls < 6
  }

  if not 0 <= bowled <= @deliveries { return none }
  proof totals.replays_team(@archive.blocks.balls, @start, @recorded(), bowled)
  Overs.of(@archive.blocks.legal_balls_at(@start + bowled))
}

// How many deliveries had been bowled when the scoreboard first showed these overs, or none if it
// never did. For 12.3, that's the number of the third legal ball of the thirteenth over. Its
// last ball is both 12.6 and 13.0.
pub simd fn Innings.delivery_at(self, overs: Overs) -> Int? {
  spec shown = 6 * overs.completed + overs.balls
  claim never panics
  claim (result is not none) == (shown <= legal_balls(@recorded()))
  claim if result is some(bowled) {
    0 <= bowled <= @deliveries
      and legal_balls(@recorded()[..bowled]) == shown
      and (bowled == 0 or @recorded()[bowled - 1].outcome.play is :fair(_))
  }

  ball = overs.completed * balls_per_over + overs.balls
  if ball == 0 { return 0 }
  proof totals.replays_team(@archive.blocks.balls, @start, @recorded(), @deliveries)
  bowled = (try @archive.blocks.moment_of_ball(@start, @start + @deliveries, ball)) - @start
  proof totals.replays_team(@archive.blocks.balls, @start, @recorded(), bowled)
  bowled
}
