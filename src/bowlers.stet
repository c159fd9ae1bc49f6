// The bowlers' figures, counted over each of their spells.
part of innings

pub data BowlerLine { player: Player, figures: Bowling = Bowling {}, maidens: Int = 0 }

// A bowler's line once this many deliveries have been bowled. It's none if they hadn't bowled any
// of those, or if the innings had fewer.
pub fn Innings.bowler_after(self, player: Player, bowled: Int) -> BowlerLine? {
  if not 0 <= bowled <= @deliveries { return none }
  var line = BowlerLine { player }, has_bowled = false
  @archive.bowlers.each_stint(@number, bowled, stint => {
    if stint.player == player {
      @add_spell(edit line, stint)
      has_bowled = true
    }
  })

  if has_bowled { line } else { none }
}

fn Innings.add_spell(self, edit line: BowlerLine, stint: Stint) {
  row = @row_in(Ledger { role: :bowling, place: stint.place }, stint.from, stint.to)
  line.figures.add(bowling_of(row), 1)
  line.maidens += row[counters.maidens_index]
}
