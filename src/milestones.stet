// The delivery that brought up a milestone, found by halving a range of moments.
part of innings

pub type Target = Int where it >= 1

pub type Milestone =
  | team_runs(Target)
  | team_wickets(Target)
  | batter_runs(Player, Target)
  | bowler_wickets(Player, Target)
  // The first number is the partnership's `for_wicket`.
  | partnership_runs(Target, Target)

// The number of the first delivery that reached or passed a milestone, or none if none did.
pub fn Innings.delivery_reaching(self, milestone: Milestone) -> Int? {
  match milestone {
    :team_runs(runs) => @reaching_runs(0, @deliveries, runs)
    :team_wickets(wickets) => @fall_of_wicket(wickets)
    :batter_runs(player, runs) => @batter_reaching(player, runs)
    :bowler_wickets(player, wickets) => @bowler_reaching(player, wickets)
    :partnership_runs(for_wicket, runs) => {
      from = if for_wicket == 1 { 0 } else { try @fall_of_wicket(for_wicket - 1) }
      @reaching_runs(from, @fall_of_wicket(for_wicket) else @deliveries, runs)
    }
  }
}

simd fn Innings.reaching_runs(self, from: Size, to: Size, runs: Target) -> Size? {
  @team_reaching(from, to, runs, row => score_of(row).runs())
}

// Reading this many marks is quicker than a search.
const few_stays = 32

simd fn Innings.fall_of_wicket(self, wicket: Target) -> Size? {
  (first, end) = @archive.batters.range(@number)
  if end - first <= few_stays { return @archive.batters.fall_of_wicket(@number, wicket) }
  @team_reaching(0, @deliveries, wicket, row => score_of(row).wickets)
}

simd fn Innings.batter_reaching(self, player: Player, runs: Target) -> Size? {
  @player_reaching(@archive.batters, player, runs, row => batting_of(row).runs)
}

simd fn Innings.bowler_reaching(self, player: Player, wickets: Target) -> Size? {
  @player_reaching(@archive.bowlers, player, wickets, row => bowling_of(row).wickets)
}

// The first moment in from..=to by which the team had gained this much since `from`.
inline fn Innings.team_reaching(
  self,
  from: Size,
  to: Size,
  gain: Target,
  measure: pure fn(Row) -> Int,
) -> Size? {
  @archive.blocks.prefetch_scores(@start + from, @start + to)
  before = if from == 0 { 0 } else { measure(@row_after(team, from)) }
  if measure(@row_after(team, to)) - before < gain { return none }
  @archive.blocks.first_reaching(team, @start + from, @start + to, before + gain, measure) - @start
}

// Finds the player's first stint to close at the target or more, and then searches that one.
inline fn Innings.player_reaching<width>(
  self,
  players: Rota<width>,
  player: Player,
  target: Target,
  measure: pure fn(Row) -> Int,
) -> Size? {
  players.prefetch(@number)
  mark = try players.first_where(@number, player, row => measure(row) >= target)
  stint = players.stint(mark)
  ledger = players.ledger(stint.place)
  (from, to) = (@start + players.from(mark), @start + stint.to)
  @archive.blocks.prefetch(from)
  surplus = measure(players.closing(mark)) - target
  ledger_target = measure(@row_after(ledger, stint.to)) - surplus
  @archive.blocks.first_reaching(ledger, from, to, ledger_target, measure) - @start
}
