// The batting table and the bowling table for a span.
part of careers

// The batters with this many innings or more, from the highest average to those with none. Ties go
// to more runs, and then to the lower number.
pub fn Span.batting_table(self, fewest_innings: Int) -> List<BatterFigures> {
  claim every row in result {
    are_figures<BatterFigures>(row, row.player, @cards(), @first) and row.innings >= fewest_innings
  }

  claim every player: Player {
    if batter_figures.qualifies(player, @cards(), fewest_innings) {
      any row in result { row.player == player }
    }
  }

  claim result.all_distinct(row => row.player)
  claim every i in 0..result.size {
    every j in 0..i { not result[i].is_above(result[j]) }
  }

  var rows = @everyone<BatterFigures>().filter(row => row.innings >= fewest_innings)
  batter_figures.sort(edit rows)
  rows
}

// The bowlers with this many wickets or more, from the lowest average to those with none. Ties go
// to more wickets, and then to the lower number.
pub fn Span.bowling_table(self, fewest_wickets: Int) -> List<BowlerFigures> {
  claim every row in result {
    are_figures<BowlerFigures>(row, row.player, @cards(), @first) and row.wickets >= fewest_wickets
  }

  claim every player: Player {
    if bowler_figures.qualifies(player, @cards(), fewest_wickets) {
      any row in result { row.player == player }
    }
  }

  claim result.all_distinct(row => row.player)
  claim every i in 0..result.size {
    every j in 0..i { not result[i].is_above(result[j]) }
  }

  all = @everyone<BowlerFigures>()
  prove every player: Player {
    if bowler_figures.qualifies(player, @cards(), fewest_wickets) {
      any row in all { row.player == player and row.wickets >= fewest_wickets }
    }
  }

  var rows = all.filter(row => row.wickets >= fewest_wickets)
  bowler_figures.sort(edit rows)
  rows
}

// This reads the span's cards, so that its time doesn't depend on who played in other seasons.
fn Span.everyone<F: Figures>(self) -> List<F> {
  claim result.all_distinct(row => row.whose())
  claim every row in result { row.are_for(row.whose(), @cards(), @first) }
  claim every player: Player {
    (any row in result { row.whose() == player }) or are_figures<F>(none, player, @cards(), @first)
  }

  archive = @careers.archive
  var rows = Map<Player, F>()
  for number in @first..@end {
    spec before = archive.recorded[@first..number]

    // Everyone's row is right for the cards that have been read.
    invariant are_rows(rows, before, @first)

    innings = Innings.of(archive, number)
    add_card(edit rows, innings, number, innings.deliveries, proof_only(before))
  }

  if @bowled is some(bowled) {
    spec before = archive.recorded[@first..@end]
    add_card(edit rows, Innings.of(archive, @end), @end, bowled, proof_only(before))
  }

  prove are_rows(rows, @cards(), @first)
  rows.values()
}

spec fn are_rows<F: Figures>(rows: Map<Player, F>, cards: [List<Delivery>], first: Int) -> Bool {
  every player: Player { are_figures(rows.get(player), player, cards, first) }
}

fn add_card<F: Figures>(
  edit rows: Map<Player, F>,
  innings: Innings,
  number: Size,
  bowled: Size,
  before: ProofOnly<List<List<Delivery>>>,
) {
  spec card = innings.recorded()[..bowled]
  spec first = number - before.size
  proved require bowled <= innings.deliveries and are_rows(rows, before, first)
  claim are_rows(rows, before + [card], first)

  lines = lines_after<F>(innings, bowled)
  for at, line in lines {
    invariant every player: Player {
      if any k in 0..at { F.player_of(lines[k]) == player } {
        are_figures(rows.get(player), player, before + [card], first)
      } else {
        are_figures(rows.get(player), player, before, first)
      }
    }

    player = F.player_of(line)
    rows[player] = extended(rows.get(player), number, line, before, proof_only(card))
  }

  prove every player: Player {
    are_figures(rows.get(player), player, before + [card], first)
  }
}
