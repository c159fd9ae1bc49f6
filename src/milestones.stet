// The delivery that brought up a milestone, found by halving a range and counting one half.
part of innings

pub type Target = Int where it >= 1

pub type Milestone =
  | team_runs(Target)
  | team_wickets(Target)
  | batter_runs(Player, Target)
  | bowler_wickets(Player, Target)
  // The first number is the partnership's `for_wicket`.
  | partnership_runs(Target, Target)

// The number of the first delivery that reached or passed a milestone, or none if none did.
pub fn Innings.delivery_reaching(self, milestone: Milestone) -> Int? {
  match milestone {
    :team_runs(runs) => @reaching_runs(0, @deliveries, runs)
    :team_wickets(wickets) => @fall_of_wicket(wickets)
    :batter_runs(player, runs) => {
      @player_reaching(@archive.batters, player, runs, worth => worth.batting.runs)
    }
    :bowler_wickets(player, wickets) => {
      @player_reaching(@archive.bowlers, player, wickets, worth => worth.bowling.wickets)
    }
    :partnership_runs(for_wicket, runs) => {
      from = if for_wicket == 1 { 0 } else { try @fall_of_wicket(for_wicket - 1) }
      @reaching_runs(from, @fall_of_wicket(for_wicket) else @deliveries, runs)
    }
  }
}

fn Innings.reaching_runs(self, from: Size, to: Size, runs: Target) -> Size? {
  @team_reaching(from, to, runs, worth => worth.score.runs())
}

fn Innings.fall_of_wicket(self, wicket: Target) -> Size? {
  @team_reaching(0, @deliveries, wicket, worth => worth.score.wickets)
}

fn Innings.team_reaching(
  self,
  from: Size,
  to: Size,
  target: Target,
  measure: fn(Worth) -> Int,
) -> Size? {
  if @team_gain(from, to, measure) < target { return none }
  search.first_reaching(from, to, target, (low, high) => @team_gain(low, high, measure))
}

fn Innings.team_gain(self, from: Size, to: Size, measure: fn(Worth) -> Int) -> Int {
  var gain = 0
  @archive.tree.each_symbol(@start + from, @start + to, (symbol, first, end) => {
    gain += measure(@archive.kinds[symbol].worth) * (end - first)
  })

  gain
}

// Adds up a player's stints until one reaches the target, and then searches that one.
fn Innings.player_reaching(
  self,
  players: Rota,
  player: Player,
  target: Target,
  measure: fn(Worth) -> Int,
) -> Size? {
  var needed: Int = target, found: Size? = none
  players.each_stint(@number, @deliveries, stint => {
    if stint.player != player or found is not none { return }
    gain = @place_gain(players, stint.place, stint.from, stint.to, measure)
    if gain < needed {
      needed -= gain
      return
    }

    found = search.first_reaching(stint.from, stint.to, needed, (low, high) => {
      @place_gain(players, stint.place, low, high, measure)
    })
  })

  found
}

fn Innings.place_gain(
  self,
  players: Rota,
  place: Place,
  from: Size,
  to: Size,
  measure: fn(Worth) -> Int,
) -> Int {
  var gain = 0
  @archive.tree.each_symbol(@start + from, @start + to, (symbol, first, end) => {
    gain += measure(@archive.kinds[symbol].worth) * players.turns_in(place, first, end)
  })

  gain
}
