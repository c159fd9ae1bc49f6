// The delivery that brought up a career milestone. The career finds the innings, and the innings
// finds the delivery.
part of careers

pub type CareerMilestone = batter_runs(Player, Target) | bowler_wickets(Player, Target)

// The numbers of an innings, and of one of its deliveries.
pub data Reached { innings: Int, delivery: Int }

// The first delivery that reached or passed a milestone, counting from the start of innings
// `first`. It's none if none did, or if that innings isn't there.
pub fn Careers.delivery_reaching(self, milestone: CareerMilestone, first: Int) -> Reached? {
  if not 0 <= first < @archive.innings_count() { return none }
  match milestone {
    :batter_runs(player, runs) => {
      (number, left) = try (try @batters.get(player)).innings_reaching(first, runs)
      @reached_in(number, :batter_runs(player, left))
    }
    :bowler_wickets(player, wickets) => {
      (number, left) = try (try @bowlers.get(player)).innings_reaching(first, wickets)
      @reached_in(number, :bowler_wickets(player, left))
    }
  }
}

fn Careers.reached_in(self, number: Size, rest: Milestone) -> Reached {
  require number < @archive.innings_count()

  delivery = Innings.of(@archive, number).delivery_reaching(rest)
    else panic("the player's line for that innings has that many")
  Reached { innings: number, delivery }
}
