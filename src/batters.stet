// The batters' figures, counted over each of their stays at the crease.
part of innings

pub data BatterLine { player: Player, figures: Batting = Batting {}, standing: Standing = :not_out }

// A batter is `retired` from the first delivery that they miss without being out, until they
// return.
pub type Standing = not_out | retired | out(Dismissal)

pub data Dismissal { wicket: Wicket, delivery: Int }

// A batter's line once this many deliveries have been bowled. It's none if they hadn't been at the
// crease for any of those, or if the innings had fewer.
pub fn Innings.batter_after(self, player: Player, bowled: Int) -> BatterLine? {
  if not 0 <= bowled <= @deliveries { return none }
  var line = BatterLine { player }, has_batted = false
  @archive.batters.each_stint(@number, bowled, stint => {
    if stint.player == player {
      @add_stay(edit line, stint, bowled)
      has_batted = true
    }
  })

  if has_batted { line } else { none }
}

fn Innings.add_stay(self, edit line: BatterLine, stint: Stint, bowled: Size) {
  @archive.tree.each_symbol(@start + stint.from, @start + stint.to, (symbol, first, end) => {
    faced = @archive.batters.turns_in(stint.place, first, end)
    line.figures.add(@archive.kinds[symbol].worth.batting, faced)
  })

  line.standing = @standing_after(stint, bowled)
}

// A batter who's out never bats again, so a dismissal can only be on a stay's last delivery.
fn Innings.standing_after(self, stint: Stint, bowled: Size) -> Standing {
  (symbol, position) = @archive.tree.get(@start + stint.to - 1)
  if @archive.kinds[symbol].outcome.wicket is some(wicket) {
    was_on_strike = @archive.batters.turn_at(position) == stint.place
    if was_on_strike == (wicket.victim() is :striker) {
      return :out(Dismissal { wicket, delivery: stint.to })
    }
  }

  if stint.to < bowled { :retired } else { :not_out }
}
