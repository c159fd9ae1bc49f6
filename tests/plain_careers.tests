// The plain version of careers: it goes through the replay's card for every innings of a span. It
// shares the package's types, and calls none of its functions.
import scorecard {
  BatterFigures, BatterLine, BestBowling, BowlerFigures, BowlerLine, Delivery, HighestScore, Player,
}

import ./replay

// The lines on one innings' card.
pub data CardLines { number: Int, batters: List<BatterLine>, bowlers: List<BowlerLine> }

pub fn lines_of(number: Int, deliveries: [Delivery]) -> CardLines {
  CardLines { number, batters: replay.batters(deliveries), bowlers: replay.bowlers(deliveries) }
}

pub fn batter(cards: [CardLines], player: Player) -> BatterFigures? {
  var lines = List<BatterLine>(), scores = List<HighestScore>()
  for card in cards {
    line = card.batters.first_where(each => each.player == player) else continue
    lines.push(line)
    is_not_out = line.standing is :not_out | :retired
    scores.push(HighestScore { runs: line.figures.runs, is_not_out, innings: card.number })
  }

  highest = try scores.min_by(score => (-score.runs, not score.is_not_out, score.innings))
  BatterFigures {
    player,
    innings: lines.size,
    not_outs: scores.count(score => score.is_not_out),
    runs: scores.sum(score => score.runs),
    balls: lines.sum(line => line.figures.balls),
    fours: lines.sum(line => line.figures.fours),
    sixes: lines.sum(line => line.figures.sixes),
    fifties: scores.count(score => score.runs is 50..=99),
    hundreds: scores.count(score => score.runs > 99),
    ducks: scores.count(score => score.runs == 0 and not score.is_not_out),
    highest,
  }
}

pub fn bowler(cards: [CardLines], player: Player) -> BowlerFigures? {
  var lines = List<BowlerLine>(), hauls = List<BestBowling>()
  for card in cards {
    line = card.bowlers.first_where(each => each.player == player) else continue
    lines.push(line)
    figures = line.figures
    hauls.push(BestBowling { wickets: figures.wickets, runs: figures.runs, innings: card.number })
  }

  best = try hauls.min_by(haul => (-haul.wickets, haul.runs, haul.innings))
  BowlerFigures {
    player,
    innings: lines.size,
    legal_balls: lines.sum(line => line.figures.legal_balls),
    maidens: lines.sum(line => line.maidens),
    runs: hauls.sum(haul => haul.runs),
    wickets: hauls.sum(haul => haul.wickets),
    wides: lines.sum(line => line.figures.wides),
    no_balls: lines.sum(line => line.figures.no_balls),
    five_fors: hauls.count(haul => haul.wickets > 4),
    best,
  }
}

// Floats are exact enough to compare averages of these sizes.
fn average(runs: Int, divisor: Int) -> F64 {
  if divisor == 0 { 0.0 } else { F64(runs) / F64(divisor) }
}

pub fn batting_table(cards: [CardLines], fewest_innings: Int) -> List<BatterFigures> {
  everyone = Set.of(cards.flat_map(card => card.batters.map(line => line.player))).keys()
  rows = everyone.filter_map(player => batter(cards, player))
  rows.filter(row => row.innings >= fewest_innings).sorted_by(row => {
    outs = row.innings - row.not_outs
    (outs == 0, -average(row.runs, outs), -row.runs, row.player)
  })
}

pub fn bowling_table(cards: [CardLines], fewest_wickets: Int) -> List<BowlerFigures> {
  everyone = Set.of(cards.flat_map(card => card.bowlers.map(line => line.player))).keys()
  rows = everyone.filter_map(player => bowler(cards, player))
  rows.filter(row => row.wickets >= fewest_wickets).sorted_by(row => {
    (row.wickets == 0, average(row.runs, row.wickets), -row.wickets, row.player)
  })
}
