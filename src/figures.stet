// What a batter's and a bowler's figures over many innings have in common, so that one career, and
// one way of adding it up, can serve for both.
import ./innings { Card, Innings }
import ./outcome { Player }

internal trait Figures: Plain {
  // A player's line on one card.
  type Line: Plain

  player_of(line: Self.Line) -> Player
  lines_on(take card: Card) -> List<Self.Line>
  line_after(innings: Innings, player: Player, bowled: Size) -> Self.Line?

  // The figures for just the innings with this number.
  of(number: Size, line: Self.Line) -> Self

  // Adds the same player's figures for some later innings.
  plus(self, later: Self) -> Self

  // What a milestone goes by, which is a batter's runs or a bowler's wickets.
  progress(self) -> Int
}
