// The delivery that brought up a milestone, found by halving a range of moments.
part of innings

pub type Target = Int where it >= 1

pub type Milestone =
  | team_runs(Target)
  | team_wickets(Target)
  | batter_runs(Player, Target)
  | bowler_wickets(Player, Target)
  // The first number is the partnership's `for_wicket`.
  | partnership_runs(Target, Target)

// How far these deliveries are past a milestone. It's negative if they're short of it.
pub spec fn Milestone.surplus(self, deliveries: [Delivery]) -> Int {
  match self {
    :team_runs(target) => replay.runs(deliveries) - target
    :team_wickets(target) => replay.wickets(deliveries) - target
    :batter_runs(player, target) => batting_figure(deliveries, player, :runs) - target
    :bowler_wickets(player, target) => bowling_figure(deliveries, player, :wickets) - target
    :partnership_runs(for_wicket, target) => replay.stand_runs(deliveries, for_wicket) - target
  }
}

// The number of the first delivery that reached or passed a milestone, or none if none did.
pub fn Innings.delivery_reaching(self, milestone: Milestone) -> Int? {
  claim never panics
  claim if result is some(number) {
    1 <= number <= @deliveries and milestone.surplus(@recorded()[..number]) >= 0
  }

  claim every earlier in 0..(result else @deliveries + 1) {
    milestone.surplus(@recorded()[..earlier]) < 0
  }

  found = match milestone {
    :team_runs(runs) => @reaching_runs(0, @deliveries, runs)
    :team_wickets(wickets) => @fall_of_wicket(wickets)
    :batter_runs(player, runs) => @batter_reaching(player, runs)
    :bowler_wickets(player, wickets) => @bowler_reaching(player, wickets)
    :partnership_runs(for_wicket, runs) => @partnership_reaching(for_wicket, runs)
  }

  proof crosses_once(found, milestone, @recorded())
  found
}

inline fn Innings.partnership_reaching(self, for_wicket: Target, runs: Target) -> Size? {
  claim never panics
  claim crosses(result, :partnership_runs(for_wicket, runs), @recorded())

  start: Size? = if for_wicket == 1 { 0 } else { @fall_of_wicket(for_wicket - 1) }
  proof if start is none { never_began(@recorded(), for_wicket) }
  from = try start
  end = @fall_of_wicket(for_wicket)
  to = end else @deliveries
  proof stands_between(@recorded(), for_wicket, from, end)
  @reaching_runs(from, to, runs)
}

simd fn Innings.reaching_runs(self, from: Size, to: Size, runs: Target) -> Size? {
  proved require from <= to <= @deliveries
  claim never panics
  claim @gains_at(result, from, to, runs, :team_runs)

  @team_reaching(from, to, runs, :team_runs)
}

// Reading this many marks is quicker than a search.
const few_stays = 32

simd fn Innings.fall_of_wicket(self, wicket: Target) -> Size? {
  claim never panics
  claim crosses(result, :team_wickets(wicket), @recorded())

  (first, end) = @archive.batters.range(@number)
  if end - first > few_stays {
    return @team_reaching(0, @deliveries, wicket, :figure(counters.team_wickets_index))
  }

  proof bat_two_at_a_time(self)
  found = @archive.batters.fall_of_wicket(@number, wicket)
  proof marks_give_the_fall(self, wicket, found)
  found
}

simd fn Innings.batter_reaching(self, player: Player, runs: Target) -> Size? {
  claim never panics
  claim crosses(result, :batter_runs(player, runs), @recorded())

  @player_reaching(@archive.batters, player, runs, counters.batter_runs_index)
}

simd fn Innings.bowler_reaching(self, player: Player, wickets: Target) -> Size? {
  claim never panics
  claim crosses(result, :bowler_wickets(player, wickets), @recorded())

  @player_reaching(@archive.bowlers, player, wickets, counters.bowler_wickets_index)
}

// The first moment in from..=to by which the team had gained this much since `from`.
inline fn Innings.team_reaching(
  self,
  from: Size,
  to: Size,
  gain: Target,
  measure: Measure,
) -> Size? {
  proved require from <= to <= @deliveries
  claim never panics
  claim @gains_at(result, from, to, gain, measure)

  stored = @archive.blocks
  proof team_is_measured(self, measure)
  stored.prefetch_scores(@start + from, @start + to)
  before = if from == 0 { 0 } else { stored.measure_at(@start + from, team, measure) }
  if stored.measure_at(@start + to, team, measure) - before < gain { return none }
  found = stored.first_reaching(team, @start + from, @start + to, before + gain, measure) - @start
  prove stored.measured(team, measure, @start + (found - 1))
    == team_amount(@recorded()[..found - 1], measure)
  found
}

// Finds the player's first stint to close at the target or more, and then searches that one.
inline fn Innings.player_reaching<width>(
  self,
  players: Rota<width>,
  player: Player,
  target: Target,
  k: Figure,
) -> Size? {
  spec role = role_of(width)
  proved require players.has_marks(@number, @balls()) and k < min(width, counters.maidens_index)
  claim never panics
  claim if result is some(number) {
    1 <= number <= @deliveries
      and player_figure_at(@recorded()[..number - 1], role, player, k)
        < target
        <= player_figure_at(@recorded()[..number], role, player, k)
  } else {
    player_figure_at(@recorded(), role, player, k) < target
  }

  players.prefetch(@number)
  reaching = players.first_reaching(@number, player, k, target)
  proof is_short_before(self, players, reaching else players.firsts[@number + 1], player, k, target)
  mark = try reaching
  stint = players.stint(mark)
  (ledger, measure) = (players.ledger(stint.place), Measure.figure(k))
  proof stint_is_measured(self, players, mark, k)
  (from, to) = (@start + players.from(mark), @start + stint.to)
  stored = @archive.blocks
  stored.prefetch(from)
  surplus = players.closing(mark)[k] - target
  ledger_target = stored.measure_at(to, ledger, measure) - surplus
  found = stored.first_reaching(ledger, from, to, ledger_target, measure) - @start
  found
}
