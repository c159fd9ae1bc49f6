// The batters' figures, counted over each of their stays at the crease.
part of innings

pub data BatterLine { player: Player, figures: Batting = Batting {}, standing: Standing = :not_out }

// A batter is `retired` from the first delivery that they miss without being out, until they
// return.
pub type Standing = not_out | retired | out(Dismissal)

pub data Dismissal { wicket: Wicket, delivery: Int }

// Whether a batter's line is right for these deliveries. Their standing goes by the last one that
// they were at the crease for.
pub spec fn BatterLine.is_after(self, deliveries: [Delivery]) -> Bool {
  last = deliveries.find_last_where(delivery => is_at_crease(delivery, @player)) else return false
  is_batting_of(@figures, deliveries, @player) and match wicket_of(deliveries[last], @player) {
    some(wicket) =>
      @standing is :out(dismissal) and dismissal.wicket == wicket and dismissal.delivery == last + 1
    none => @standing == if last == deliveries.size - 1 { Standing.not_out } else { :retired }
  }
}

// A batter's line once this many deliveries have been bowled. It's none if they hadn't been at the
// crease for any of those, or if the innings had fewer.
pub simd fn Innings.batter_after(self, player: Player, bowled: Int) -> BatterLine? {
  claim never panics
  claim (result is not none)
    == (0 <= bowled <= @deliveries and has_batted(@recorded()[..bowled], player))
  claim if result is some(line) {
    line.player == player and line.is_after(@recorded()[..bowled])
  }

  if not 0 <= bowled <= @deliveries { return none }
  @archive.blocks.prefetch(@start + bowled)
  @archive.batters.prefetch(@number)
  proof if stays_away(@archive.batters.seated[@number], 0, player, bowled) {
    has_not_batted(self, player, bowled)
  }

  mark = try @archive.batters.latest(@number, player, bowled)
  row = @figures_after(@archive.batters, mark, bowled)
  proof gives_batter_line(self, mark, player, row, bowled)
  batter_line(player, row, @archive.batters.stint(mark), bowled)
}

inline fn batter_line(player: Player, row: Row, latest: Stint, bowled: Size) -> BatterLine {
  BatterLine { player, figures: batting_of(row), standing: standing_after(latest, bowled) }
}

// A batter who's out never bats again, so a dismissal can only be on a stay's last delivery.
inline fn standing_after(stay: Stint, bowled: Size) -> Standing {
  if stay.to <= bowled and stay.wicket() is some(wicket) {
    return :out(Dismissal { wicket, delivery: stay.to })
  }

  if stay.to < bowled { :retired } else { :not_out }
}
