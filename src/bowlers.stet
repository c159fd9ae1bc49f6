// The bowlers' figures, counted over each of their spells.
part of innings

pub data BowlerLine { player: Player, figures: Bowling = Bowling {}, maidens: Int = 0 }

// A bowler's line once this many deliveries have been bowled. It's none if they hadn't bowled any
// of those, or if the innings had fewer.
pub fn Innings.bowler_after(self, player: Player, bowled: Int) -> BowlerLine? {
  if not 0 <= bowled <= @deliveries { return none }
  var line = BowlerLine { player }, has_bowled = false
  @archive.bowlers.each_stint(@number, bowled, stint => {
    if stint.player == player {
      @add_spell(edit line, stint)
      has_bowled = true
    }
  })

  if has_bowled { line } else { none }
}

fn Innings.add_spell(self, edit line: BowlerLine, stint: Stint) {
  @archive.tree.each_symbol(@start + stint.from, @start + stint.to, (symbol, first, end) => {
    times = @archive.bowlers.turns_in(stint.place, first, end)
    line.figures.add(@archive.kinds[symbol].worth.bowling, times)
  })

  maidens = @archive.maidens[stint.place].row(@number)
  line.maidens += maidens.count_before(stint.to) - maidens.count_before(stint.from)
}
