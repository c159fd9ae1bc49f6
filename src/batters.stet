// The batters' figures, counted over each of their stays at the crease.
part of innings

pub data BatterLine { player: Player, figures: Batting = Batting {}, standing: Standing = :not_out }

// A batter is `retired` from the first delivery that they miss without being out, until they
// return.
pub type Standing = not_out | retired | out(Dismissal)

pub data Dismissal { wicket: Wicket, delivery: Int }

// A batter's line once this many deliveries have been bowled. It's none if they hadn't been at the
// crease for any of those, or if the innings had fewer.
pub fn Innings.batter_after(self, player: Player, bowled: Int) -> BatterLine? {
  if not 0 <= bowled <= @deliveries { return none }
  var line = BatterLine { player }, has_batted = false
  @archive.batters.each_stint(@number, bowled, stint => {
    if stint.player == player {
      @add_stay(edit line, stint, bowled)
      has_batted = true
    }
  })

  if has_batted { line } else { none }
}

fn Innings.add_stay(self, edit line: BatterLine, stint: Stint, bowled: Size) {
  ledger = Ledger { role: :batting, place: stint.place }
  line.figures.add(batting_of(@row_in(ledger, stint.from, stint.to)), 1)
  line.standing = @standing_after(stint, bowled)
}

// A batter who's out never bats again, so a dismissal can only be on a stay's last delivery.
fn Innings.standing_after(self, stint: Stint, bowled: Size) -> Standing {
  last = @archive.blocks.entry(@start + stint.to - 1)
  if last.outcome.wicket is some(wicket) {
    was_on_strike = last.on_strike == stint.place
    if was_on_strike == (wicket.victim() is :striker) {
      return :out(Dismissal { wicket, delivery: stint.to })
    }
  }

  if stint.to < bowled { :retired } else { :not_out }
}
