// The questions that can be asked of one innings.
//
// Callers number its deliveries from 1, legal or not, and name a moment by how many have been
// bowled. Inside the package a delivery's `offset` counts from 0, so the moment `bowled` covers the
// offsets 0..bowled.
part batters, bowlers, card, milestones, partnerships

import ./archive { Archive }
import ./blocks { Spot }
import ./counters {
  Counters, Ledger, Place, Role, Row, batting_of, bowling_of, minus, plus, score_of, team, unpack,
  zeros,
}
import ./outcome { Delivery, Player, Wicket }
import ./rota { Rota, Stint }
import ./tally { Batting, Bowling, Overs, Score, balls_per_over }

// A view of one innings, which borrows its archive.
pub type Innings { archive: read Archive, number: Size, start: Size, pub readonly deliveries: Size }

internal fn Innings.of(archive: Archive, number: Size) -> Innings {
  (start, deliveries) = archive.blocks.span(number)
  Innings { archive, number, start, deliveries }
}

// A delivery as it was recorded, or none if the innings has no delivery with this number.
pub simd fn Innings.delivery(self, number: Int) -> Delivery? {
  if not 1 <= number <= @deliveries { return none }
  @prefetch(number - 1)
  entry = @archive.blocks.entry(@start + number - 1)
  Delivery {
    striker: @archive.batters.holder(@number, entry.striker, number),
    non_striker: @archive.batters.holder(@number, 1 - entry.striker, number),
    bowler: @archive.bowlers.holder(@number, entry.bowler, number),
    outcome: entry.outcome,
  }
}

// The score once this many deliveries have been bowled, or none if the innings had fewer.
pub simd fn Innings.score_after(self, bowled: Int) -> Score? {
  claim (result is not none) == (0 <= bowled <= @deliveries)

  if not 0 <= bowled <= @deliveries { return none }
  score_of(@row_after(team, bowled))
}

// Starts loading everything about a moment, so that the waits for memory overlap.
inline fn Innings.prefetch(self, bowled: Size) {
  @archive.blocks.prefetch(@start + bowled)
  @archive.batters.prefetch(@number)
  @archive.bowlers.prefetch(@number)
}

inline fn Innings.spot(self, bowled: Size) -> Spot {
  claim @archive.blocks.is_spot(result) and result.moment() == @start + bowled

  @archive.blocks.spot(@start + bowled)
}

inline fn Innings.row_after(self, ledger: Ledger, bowled: Size) -> Row {
  @archive.blocks.row_at(@spot(bowled), ledger)
}

// A player's figures at a moment, given the mark of their latest stint.
inline fn Innings.figures_after<width>(
  self,
  players: Rota<width>,
  mark: Size,
  bowled: Size,
) -> Row {
  if players.stint(mark).to <= bowled { return players.closing(mark) }
  players.figures_at(mark, @archive.blocks, @spot(bowled))
}

// The overs on the scoreboard once this many deliveries have been bowled, or none if the innings
// had fewer.
pub fn Innings.overs_after(self, bowled: Int) -> Overs? {
  if not 0 <= bowled <= @deliveries { return none }
  Overs.of(@archive.blocks.legal_balls_at(@start + bowled))
}

// How many deliveries had been bowled when the scoreboard first showed these overs, or none if it
// never did. For 12.3, that's the number of the third legal ball of the thirteenth over.
pub simd fn Innings.delivery_at(self, overs: Overs) -> Int? {
  legal_balls = overs.completed * balls_per_over + overs.balls
  if legal_balls == 0 { return 0 }
  (try @archive.blocks.moment_of_ball(@start, @start + @deliveries, legal_balls)) - @start
}
