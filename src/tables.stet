// The batting table and the bowling table for a span.
part of careers

// The batters with this many innings or more, from the highest average to those with none. Ties go
// to more runs, and then to the lower number.
pub fn Span.batting_table(self, fewest_innings: Int) -> List<BatterFigures> {
  var rows = @everyone<BatterFigures>().values().filter(row => row.innings >= fewest_innings)
  rows.sort_with((a, b) => a.ranks_above(b))
  rows
}

// The bowlers with this many wickets or more, from the lowest average to those with none. Ties go
// to more wickets, and then to the lower number.
pub fn Span.bowling_table(self, fewest_wickets: Int) -> List<BowlerFigures> {
  var rows = @everyone<BowlerFigures>().values().filter(row => row.wickets >= fewest_wickets)
  rows.sort_with((a, b) => a.ranks_above(b))
  rows
}

// This reads the span's cards, so that its time doesn't depend on who played in other seasons.
fn Span.everyone<F: Figures>(self) -> Map<Player, F> {
  claim are_rows(result, @cards(), @first)

  archive = @careers.archive
  var rows = Map<Player, F>()
  for number in @first..@end {
    spec before = archive.recorded[@first..number]

    invariant are_rows(rows, before, @first)

    innings = Innings.of(archive, number)
    add_card(edit rows, innings, number, innings.deliveries, proof_only(before))
    prove before + [innings.recorded()[..innings.deliveries]]
      == archive.recorded[@first..number + 1]
  }

  if @bowled is some(bowled) {
    spec before = archive.recorded[@first..@end]
    add_card(edit rows, Innings.of(archive, @end), @end, bowled, proof_only(before))
  }

  rows
}

spec fn are_rows<F: Figures>(rows: Map<Player, F>, cards: [List<Delivery>], first: Int) -> Bool {
  every player: Player { are_figures(rows.get(player), player, cards, first) }
}

fn add_card<F: Figures>(
  edit rows: Map<Player, F>,
  innings: Innings,
  number: Size,
  bowled: Size,
  before: ProofOnly<List<List<Delivery>>>,
) {
  spec card = innings.recorded()[..bowled]
  spec first = number - before.size
  proved require bowled <= innings.deliveries and are_rows(rows, before, first)
  claim are_rows(rows, before + [card], first)

  lines = lines_after<F>(innings, bowled)
  for at, line in lines {
    invariant every player: Player {
      if any k in 0..at { F.player_of(lines[k]) == player } {
        are_figures(rows.get(player), player, before + [card], first)
      } else {
        are_figures(rows.get(player), player, before, first)
      }
    }

    player = F.player_of(line)
    rows[player] = extended(rows.get(player), number, line, before, proof_only(card))
  }

  prove every player: Player {
    are_figures(rows.get(player), player, before + [card], first)
  } by {
    if not F.is_on(card, player) {
      figures.passes_over(rows.get(player), player, before, card, first)
    }
  }
}
