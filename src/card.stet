// The whole scorecard at a moment.
part of innings

// The batters are in batting order, and the bowlers in the order they came on.
//
// The score and the batters' figures come from separate totals, so the `where` is
// a real check of the archive, which runs whenever a card is made.
pub data Card { score: Score, batters: List<BatterLine>, bowlers: List<BowlerLine> }
  where batters.sum(line => line.figures.runs) + score.extras.total() == score.runs()

// The scorecard once this many deliveries have been bowled, or none if the innings had fewer.
pub simd fn Innings.card_after(self, bowled: Int) -> Card? {
  if not 0 <= bowled <= @deliveries { return none }
  @prefetch(bowled)
  spot = @spot(bowled)
  batters = @lines_after(
    @archive.batters,
    bowled,
    spot,
    (player, row, stay) => batter_line(player, row, stay, bowled),
  )
  bowlers =
    @lines_after(@archive.bowlers, bowled, spot, (player, row, _) => bowler_line(player, row))
  Card { score: score_of(@archive.blocks.row_at(spot, team)), batters, bowlers }
}

// A line for each player so far. A stint's figures include the player's earlier ones, so its line
// replaces theirs.
inline fn Innings.lines_after<width, Line: Plain>(
  self,
  players: Rota<width>,
  bowled: Size,
  spot: Spot,
  line_of: fn(Player, Row, Stint) -> Line,
) -> List<Line> {
  proved require players.has_marks(@number, @balls())
    and @archive.blocks.is_spot(spot)
    and spot.moment() == @start + bowled
    and bowled <= @deliveries

  (first, end) = players.begun(@number, bowled)
  var lines = List<Line>()
  lines.reserve_exact(end - first)
  for mark in first..end {
    stint = players.stint(mark)
    row = if stint.to <= bowled {
      players.closing(mark)
    } else {
      @figures_during(players, mark, proof_only(bowled), spot)
    }

    line = line_of(players.player(mark), row, stint)
    if stint.line < lines.size { lines[stint.line] = line } else { lines.push(line) }
  }

  lines
}
