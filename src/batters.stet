// The batters' figures, counted over each of their stays at the crease.
part of innings

pub data BatterLine { player: Player, figures: Batting = Batting {}, standing: Standing = :not_out }

// A batter is `retired` from the first delivery that they miss without being out, until they
// return.
pub type Standing = not_out | retired | out(Dismissal)

pub data Dismissal { wicket: Wicket, delivery: Int }

// A batter's line once this many deliveries have been bowled. It's none if they hadn't been at the
// crease for any of those, or if the innings had fewer.
pub simd fn Innings.batter_after(self, player: Player, bowled: Int) -> BatterLine? {
  if not 0 <= bowled <= @deliveries { return none }
  @archive.blocks.prefetch(@start + bowled)
  @archive.batters.prefetch(@number)
  mark = try @archive.batters.latest(@number, player, bowled)
  batter_line(
    player,
    @figures_after(@archive.batters, mark, bowled),
    @archive.batters.stint(mark),
    bowled,
  )
}

inline fn batter_line(player: Player, row: Row, latest: Stint, bowled: Size) -> BatterLine {
  BatterLine { player, figures: batting_of(row), standing: standing_after(latest, bowled) }
}

// A batter who's out never bats again, so a dismissal can only be on a stay's last delivery.
inline fn standing_after(stay: Stint, bowled: Size) -> Standing {
  if stay.to <= bowled and stay.wicket() is some(wicket) {
    return :out(Dismissal { wicket, delivery: stay.to })
  }

  if stay.to < bowled { :retired } else { :not_out }
}
