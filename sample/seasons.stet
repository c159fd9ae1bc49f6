// Makes up innings, for the tests and the benchmark.
import random { Rng }
import scorecard { Batter, Delivery, Outcome, Player, Runs, Wicket }

// `oddity` is the chance that a delivery has something rare about it, such as a penalty, an unusual
// dismissal, a retirement or a change of bowler in mid-over.
pub data Style { overs: Int = 40, wickets: Int = 10, oddity: F64 = 0.001 }

pub fn innings(edit rng: Rng, style: Style = Style {}) -> List<Delivery> {
  first_batter = u32(rng.below(3000))
  first_bowler = u32(rng.below(3000))
  var striker = first_batter, non_striker = first_batter + 1, next_batter = first_batter + 2
  var bowler = first_bowler, other_bowler = first_bowler + 1, hurt = List<Player>()
  var deliveries = List<Delivery>(), legal_balls = 0, wickets = 0
  while legal_balls < 6 * style.overs and wickets < style.wickets {
    outcome = if rng.chance(style.oddity) { odd_outcome(edit rng) } else { usual_outcome(edit rng) }
    deliveries.push(Delivery { striker, non_striker, bowler, outcome })

    for batter in Batter.all {
      is_out = outcome.wicket is some(wicket) and wicket.victim() == batter
      if not is_out and not rng.chance(style.oddity / 8.0) { continue }
      edit place = if batter is :striker { striker } else { non_striker }
      leaving = place
      if rng.chance(0.5) and hurt.pop() is some(recovered) {
        place = recovered
      } else {
        place = next_batter
        next_batter += 1
      }

      if is_out { wickets += 1 } else { hurt.push(leaving) }
    }

    if have_crossed(outcome) { swap(edit striker, edit non_striker) }
    legal_balls += Int(outcome.is_legal())
    is_over = outcome.is_legal() and legal_balls % 6 == 0
    if is_over {
      swap(edit striker, edit non_striker)
      swap(edit bowler, edit other_bowler)
    }

    if rng.chance(if is_over { 0.2 } else { style.oddity / 4.0 }) {
      relief = first_bowler + u32(rng.below(6))
      if relief != other_bowler { bowler = relief }
    }
  }

  deliveries
}

// The same innings, played by a club's few members. They're numbered in the order that they come
// in, or come on to bowl, starting from `opener`. It's cut short if the club runs out of batters.
pub fn at_one_club(deliveries: [Delivery], members: Size, opener: Size) -> List<Delivery> {
  var batters = Map<Player, Player>(), bowlers = Map<Player, Player>(), played = List<Delivery>()
  for delivery in deliveries {
    striker = member(delivery.striker, edit batters, members, opener)
    non_striker = member(delivery.non_striker, edit batters, members, opener)
    bowler = member(delivery.bowler, edit bowlers, members, opener)
    if batters.size > members { break }
    played.push(Delivery { ..delivery, striker, non_striker, bowler })
  }

  played
}

fn member(player: Player, edit known: Map<Player, Player>, members: Size, opener: Size) -> Player {
  next = Player((opener + known.size) % members)
  known.get_or_insert(player, next)
}

fn have_crossed(outcome: Outcome) -> Bool {
  match outcome.play {
    :fair(runs) | :no_ball(runs) => runs is :off_bat(n) | :byes(n) | :leg_byes(n) and n % 2 == 1
    :wide(n) => n % 2 == 1
    :dead_ball => false
  }
}

fn usual_outcome(edit rng: Rng) -> Outcome {
  match rng.below(1000) {
    0..=569 => Outcome {}
    570..=769 => Outcome { play: :fair(:off_bat(1)) }
    770..=819 => Outcome { play: :fair(:off_bat(2)) }
    820..=827 => Outcome { play: :fair(:off_bat(3)) }
    828..=892 => Outcome { play: :fair(:four) }
    893..=902 => Outcome { play: :fair(:six) }
    903..=936 => Outcome { play: :wide(0) }
    937..=939 => Outcome { play: :wide(u8(1 + rng.below(4))) }
    940..=949 => Outcome { play: :no_ball(:off_bat(u8(rng.below(3)))) }
    950..=956 => Outcome { play: :fair(:byes(u8(1 + rng.below(4)))) }
    957..=967 => Outcome { play: :fair(:leg_byes(u8(1 + rng.below(2)))) }
    968..=983 => Outcome { wicket: :caught }
    984..=992 => Outcome { wicket: :bowled }
    993..=996 => Outcome { wicket: :lbw }
    997 => Outcome { wicket: :stumped }
    998 => Outcome { wicket: :run_out(:striker) }
    else => Outcome { play: :fair(:off_bat(1)), wicket: :run_out(:non_striker) }
  }
}

fn odd_outcome(edit rng: Rng) -> Outcome {
  count = u8(if rng.chance(0.5) { 0 } else { rng.below(8) })
  runs = [Runs.off_bat(count), :four, :six, :byes(count), :leg_byes(count)][rng.below(5)]
  var outcome = Outcome { penalty: if rng.chance(0.1) { 5 } else { 0 } }
  outcome.play = match rng.below(7) {
    0..=2 => :fair(runs)
    3..=4 => :no_ball(runs)
    5 => :wide(count)
    else => :dead_ball
  }

  if rng.chance(0.2) {
    batter = Batter.all[rng.below(2)]
    outcome.wicket = rng.choice([
      Wicket.stumped,
      :hit_wicket,
      :hit_ball_twice,
      :run_out(batter),
      :obstructing(batter),
      :retired_out(batter),
      :timed_out(batter),
    ])
  }

  if outcome.is_possible() { outcome } else { Outcome { ..outcome, wicket: none } }
}
