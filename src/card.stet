// The whole scorecard at a moment.
part of innings

// The batters are in batting order, and the bowlers in the order they came on.
//
// The score and the batters' figures are counted separately, from different bits, so the `where` is
// a real check of the archive, which runs whenever a card is made.
pub data Card { score: Score, batters: List<BatterLine>, bowlers: List<BowlerLine> }
  where batters.sum(line => line.figures.runs) + score.extras.total() == score.runs()

// The scorecard once this many deliveries have been bowled, or none if the innings had fewer.
pub fn Innings.card_after(self, bowled: Int) -> Card? {
  score = try @score_after(bowled)

  var batters = Map<Player, BatterLine>()
  @archive.batters.each_stint(@number, bowled, stint => {
    edit line = batters.get_or_insert(stint.player, BatterLine { player: stint.player })
    @add_stay(edit line, stint, bowled)
  })

  var bowlers = Map<Player, BowlerLine>()
  @archive.bowlers.each_stint(@number, bowled, stint => {
    edit line = bowlers.get_or_insert(stint.player, BowlerLine { player: stint.player })
    @add_spell(edit line, stint)
  })

  Card { score, batters: batters.values(), bowlers: bowlers.values() }
}
