// The batting table and the bowling table for a span.
part of careers

// The batters with this many innings or more, from the highest average to those with none. Ties go
// to more runs, and then to the lower number.
pub fn Span.batting_table(self, fewest_innings: Int) -> List<BatterFigures> {
  var rows = @everyone<BatterFigures>().filter(row => row.innings >= fewest_innings)
  rows.sort_with((a, b) => a.ranks_above(b))
  rows
}

// The bowlers with this many wickets or more, from the lowest average to those with none. Ties go
// to more wickets, and then to the lower number.
pub fn Span.bowling_table(self, fewest_wickets: Int) -> List<BowlerFigures> {
  var rows = @everyone<BowlerFigures>().filter(row => row.wickets >= fewest_wickets)
  rows.sort_with((a, b) => a.ranks_above(b))
  rows
}

// This reads the span's cards, so that its time doesn't depend on who played in other seasons.
fn Span.everyone<F: Figures>(self) -> List<F> {
  archive = @careers.archive
  var rows = Map<Player, F>()
  for number in @first..@end {
    innings = Innings.of(archive, number)
    add_card(edit rows, number, lines_after<F>(innings, innings.deliveries))
  }

  if @bowled is some(bowled) {
    add_card(edit rows, @end, lines_after<F>(Innings.of(archive, @end), bowled))
  }

  rows.values()
}

fn add_card<F: Figures>(edit rows: Map<Player, F>, number: Size, lines: [F.Line]) {
  for line in lines {
    player = F.player_of(line)
    rows[player] = extended(rows.get(player), number, line)
  }
}
