// The delivery that brought up a milestone, found by halving a range and counting one half.
part of innings

pub type Target = Int where it >= 1

pub type Milestone =
  | team_runs(Target)
  | team_wickets(Target)
  | batter_runs(Player, Target)
  | bowler_wickets(Player, Target)
  // The first number is the partnership's `for_wicket`.
  | partnership_runs(Target, Target)

// The number of the first delivery that reached or passed a milestone, or none if none did.
pub fn Innings.delivery_reaching(self, milestone: Milestone) -> Int? {
  match milestone {
    :team_runs(runs) => @reaching_runs(0, @deliveries, runs)
    :team_wickets(wickets) => @fall_of_wicket(wickets)
    :batter_runs(player, runs) => {
      @player_reaching(@archive.batters, player, runs, row => batting_of(row).runs)
    }
    :bowler_wickets(player, wickets) => {
      @player_reaching(@archive.bowlers, player, wickets, row => bowling_of(row).wickets)
    }
    :partnership_runs(for_wicket, runs) => {
      from = if for_wicket == 1 { 0 } else { try @fall_of_wicket(for_wicket - 1) }
      @reaching_runs(from, @fall_of_wicket(for_wicket) else @deliveries, runs)
    }
  }
}

fn Innings.reaching_runs(self, from: Size, to: Size, runs: Target) -> Size? {
  @team_reaching(from, to, runs, row => score_of(row).runs())
}

fn Innings.fall_of_wicket(self, wicket: Target) -> Size? {
  @team_reaching(0, @deliveries, wicket, row => score_of(row).wickets)
}

fn Innings.team_reaching(
  self,
  from: Size,
  to: Size,
  target: Target,
  measure: fn(Row) -> Int,
) -> Size? {
  if measure(@row_in(team, from, to)) < target { return none }
  search.first_reaching(from, to, target, (low, high) => measure(@row_in(team, low, high)))
}

// Finds the player's first stint to close at the target or more, and then searches that one.
fn Innings.player_reaching<width>(
  self,
  players: Rota<width>,
  player: Player,
  target: Target,
  measure: fn(Row) -> Int,
) -> Size? {
  (first, end) = players.range(@number)
  var needed: Int = target
  for mark in first..end {
    if players.player(mark) != player { continue }
    closing = measure(players.closing(mark))
    if closing < target {
      needed = target - closing
      continue
    }

    stint = players.stint(mark)
    return search.first_reaching(players.from(mark), stint.to, needed, (low, high) => {
      measure(@row_in(players.ledger(stint.place), low, high))
    })
  }

  none
}
