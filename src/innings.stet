// The questions that can be asked of one innings.
//
// Callers number its deliveries from 1, legal or not, and name a moment by how many have been
// bowled. Inside the package a delivery's `offset` counts from 0, so the moment `bowled` covers the
// offsets 0..bowled.
part batters, bowlers, card, milestones, partnerships

import ./archive { Archive }
import ./outcome { Delivery, Player, Wicket }
import ./rota { Place, Rota, Stint }
import ./search
import ./tally { Batting, Bowling, Overs, Score, Worth, balls_per_over }

// A view of one innings, which borrows its archive.
pub type Innings { archive: read Archive, number: Size, start: Size, pub readonly deliveries: Size }

internal fn Innings.of(archive: Archive, number: Size) -> Innings {
  start = archive.starts[number]
  Innings { archive, number, start, deliveries: archive.starts[number + 1] - start }
}

// A delivery as it was recorded, or none if the innings has no delivery with this number.
pub fn Innings.delivery(self, number: Int) -> Delivery? {
  if not 1 <= number <= @deliveries { return none }
  offset = number - 1
  (symbol, position) = @archive.tree.get(@start + offset)
  on_strike = @archive.batters.turn_at(position)
  Delivery {
    striker: @archive.batters.holder(@number, on_strike, offset),
    non_striker: @archive.batters.holder(@number, 1 - on_strike, offset),
    bowler: @archive.bowlers.holder(@number, @archive.bowlers.turn_at(position), offset),
    outcome: @archive.kinds[symbol].outcome,
  }
}

// The score once this many deliveries have been bowled, or none if the innings had fewer.
pub fn Innings.score_after(self, bowled: Int) -> Score? {
  claim (result is not none) == (0 <= bowled <= @deliveries)

  if not 0 <= bowled <= @deliveries { return none }
  @score_in(0, bowled)
}

fn Innings.score_in(self, from: Size, to: Size) -> Score {
  var score = Score {}
  @archive.tree.each_symbol(@start + from, @start + to, (symbol, first, end) => {
    score.add(@archive.kinds[symbol].worth.score, end - first)
  })

  score
}

// The overs on the scoreboard once this many deliveries have been bowled, or none if the innings
// had fewer.
pub fn Innings.overs_after(self, bowled: Int) -> Overs? {
  if not 0 <= bowled <= @deliveries { return none }
  Overs.of(bowled - @archive.illegal.row(@number).count_before(bowled))
}

// How many deliveries had been bowled when the scoreboard first showed these overs, or none if it
// never did. For 12.3, that's the number of the third legal ball of the thirteenth over.
pub fn Innings.delivery_at(self, overs: Overs) -> Int? {
  legal_balls = overs.completed * balls_per_over + overs.balls
  if legal_balls == 0 { return 0 }
  offset = @archive.illegal.row(@number).unmarked_after(legal_balls - 1)
  if offset < @deliveries { offset + 1 } else { none }
}
