// The bowlers' figures, counted over each of their spells.
part of innings

pub data BowlerLine { player: Player, figures: Bowling = Bowling {}, maidens: Int = 0 }

// A bowler's line once this many deliveries have been bowled. It's none if they hadn't bowled any
// of those, or if the innings had fewer. Nobody bowls a dead ball.
pub simd fn Innings.bowler_after(self, player: Player, bowled: Int) -> BowlerLine? {
  claim never panics
  claim (result is not none)
    == (0 <= bowled <= @deliveries and has_bowled(@recorded()[..bowled], player))
  claim if result is some(line) {
    line.player == player and is_bowling_of(line.figures, @recorded()[..bowled], player)
  }

  if not 0 <= bowled <= @deliveries { return none }
  @archive.blocks.prefetch(@start + bowled)
  @archive.bowlers.prefetch(@number)

  proof totals.replays_player(@balls(), @recorded(), :bowling, player, bowled)
  proof replay.figures_show_who_bowled(@recorded()[..bowled], player)
  mark = try @archive.bowlers.latest(@number, player, bowled)
  line = bowler_line(player, @figures_after(@archive.bowlers, mark, bowled))
  if line.has_a_ball() { line } else { none }
}

// Whoever a dead ball names gets a spell, so that it reads back. So a spell may have no balls.
inline fn BowlerLine.has_a_ball(self) -> Bool {
  @figures.legal_balls > 0 or @figures.wides > 0 or @figures.no_balls > 0
}

inline fn bowler_line(player: Player, row: Row) -> BowlerLine {
  BowlerLine { player, figures: bowling_of(row), maidens: row[counters.maidens_index] }
}
