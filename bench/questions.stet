// Makes up the benchmark's questions ahead of time, so that drawing them isn't timed.
import random { Rng }
import scorecard { Delivery, Milestone, Overs, Player }

pub type Order = random | ball_by_ball

pub data Question { innings: u32, bowled: u32, batter: Player, bowler: Player }

pub fn draw(
  edit rng: Rng,
  recorded: [List<Delivery>],
  order: Order,
  count: Size,
) -> List<Question> {
  var drawn = List<Question>()
  while drawn.size < count {
    innings = rng.below(recorded.size)
    deliveries = recorded[innings]
    (from, to) = match order {
      :random => {
        offset = rng.below(deliveries.size)
        (offset, offset + 1)
      }
      :ball_by_ball => (0, deliveries.size)
    }

    // Half are about whoever is playing that ball, and half about any players of the innings.
    followed: Int? = if rng.chance(0.5) { rng.below(deliveries.size) } else { none }
    for offset in from..to {
      players = deliveries[followed else offset]
      drawn.push(Question {
        innings: u32(innings),
        bowled: u32(offset + 1),
        batter: players.striker,
        bowler: players.bowler,
      })
    }
  }

  drawn.truncate(count)
  drawn
}

pub fn Question.overs(self) -> Overs { Overs.of(@bowled) }

// A milestone of each kind in turn, which is reached more often than not.
pub fn Question.milestone(self) -> Milestone {
  n = Int(@bowled)
  match n % 5 {
    0 => :team_runs(1 + n / 2)
    1 => :team_wickets(1 + n / 32)
    2 => :batter_runs(@batter, 1 + n % 32)
    3 => :bowler_wickets(@bowler, 1 + n % 2)
    else => :partnership_runs(1 + n / 48, 1 + n % 16)
  }
}
