// The delivery that brought up a career milestone. The career finds the innings, and the innings
// finds the delivery.
part of careers

pub type CareerMilestone = batter_runs(Player, Target) | bowler_wickets(Player, Target)

// The numbers of an innings, and of one of its deliveries.
pub data Reached { innings: Int, delivery: Int }

// Whether a milestone has been reached by a moment, counting from the start of innings `first`.
pub spec fn CareerMilestone.is_reached(
  self,
  recorded: [List<Delivery>],
  first: Int,
  last: Int,
  bowled: Int,
) -> Bool {
  require 0 <= first <= last < recorded.size, 0 <= bowled <= recorded[last].size

  cards = recorded[first..last] + [recorded[last][..bowled]]
  match self {
    :batter_runs(player, runs) => cards.sum(card => batting_figure(card, player, :runs)) >= runs
    :bowler_wickets(player, wickets) =>
      cards.sum(card => bowling_figure(card, player, :wickets)) >= wickets
  }
}

// Rule 3. The milestone is reached at the delivery that was found, and at no moment before it.
pub spec fn CareerMilestone.is_first_reached(
  self,
  found: Reached?,
  recorded: [List<Delivery>],
  first: Int,
) -> Bool {
  require first >= 0

  is_reached_there = if found is some(at) {
    first <= at.innings < recorded.size
      and 1 <= at.delivery <= recorded[at.innings].size
      and @is_reached(recorded, first, at.innings, at.delivery)
  } else {
    true
  }

  is_reached_there and every last in first..recorded.size {
    every bowled in 0..=recorded[last].size {
      if @is_reached(recorded, first, last, bowled) {
        found is some(at) and (at.innings < last or (at.innings == last and at.delivery <= bowled))
      }
    }
  }
}

// The first delivery that reached or passed a milestone, counting from the start of innings
// `first`. It's none if none did, or if that innings isn't there.
pub fn Careers.delivery_reaching(self, milestone: CareerMilestone, first: Int) -> Reached? {
  claim if first >= 0 {
    milestone.is_first_reached(result, @recorded(), first)
  } else {
    result is none
  }

  // Nobody is credited with a delivery that someone else faced or bowled.
  claim if result is some(at) {
    delivery = @recorded()[at.innings][at.delivery - 1]
    match milestone {
      :batter_runs(player, _) => delivery.striker == player
      :bowler_wickets(player, _) => delivery.bowler == player
    }
  }

  if not 0 <= first < @archive.innings_count() { return none }
  found = match milestone {
    :batter_runs(player, runs) => @reaching(@batters, player, runs, first)
    :bowler_wickets(player, wickets) => @reaching(@bowlers, player, wickets, first)
  }

  proof crosses_first(found, milestone, @recorded(), first)
  proof if found is some(at) { gains_off_own_ball(@recorded()[at.innings], at.delivery) }
  found
}

fn Careers.reaching<F: Figures>(
  self,
  careers: Map<Player, Career<F>>,
  player: Player,
  target: Target,
  first: Size,
) -> Reached? {
  spec cards = @recorded()
  proved require has_career(careers, player, cards, cards.size) and first < cards.size
  claim crosses<F>(result, player, target, cards, first)

  proof figures.progress_adds_up<F>(player, cards, first, cards.size)
  (number, left) = try (try careers.get(player)).innings_reaching(first, target)
  found = Innings.of(@archive, number).delivery_reaching(F.milestone(player, left))
  prove cards[number][..cards[number].size] == cards[number]
  prove every bowled in 0..=cards[number].size {
    F.milestone(player, left).surplus(cards[number][..bowled])
      == F.progress_on(cards[number][..bowled], player) - left
  }

  // So the claim doesn't rest on the panic below.
  prove found is not none
  delivery = found else panic("the player's line for that innings has that many")
  Reached { innings: number, delivery }
}
