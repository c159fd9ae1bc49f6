// Why a career milestone goes to the first delivery that reaches it.
part of careers

// Whether a player's total crosses a target at the delivery that was found, or else never does.
spec fn crosses<F: Figures>(
  found: Reached?,
  player: Player,
  target: Int,
  cards: [List<Delivery>],
  first: Int,
) -> Bool {
  require 0 <= first <= cards.size

  at = found else return progress_between<F>(player, cards, first, cards.size) < target
  if not (first <= at.innings < cards.size and 1 <= at.delivery <= cards[at.innings].size) {
    return false
  }

  left = target - progress_between<F>(player, cards, first, at.innings)
  left >= 1
    and F.progress_on(cards[at.innings][..at.delivery], player) >= left
    and every bowled in 0..at.delivery { F.progress_on(cards[at.innings][..bowled], player) < left }
}

// A total at a moment is no more than it is at the start of any later innings.
proof fn is_no_more_later<F: Figures>(
  player: Player,
  cards: [List<Delivery>],
  first: Int,
  last: Int,
  bowled: Int,
  later: Int,
) {
  require are_faultless(cards), 0 <= first <= last < later <= cards.size
  require 0 <= bowled <= cards[last].size
  claim progress_between<F>(player, cards, first, last)
      + F.progress_on(cards[last][..bowled], player)
    <= progress_between<F>(player, cards, first, later)

  replay.figures_only_grow(cards[last], :batting, player, Int(replay.BattingFigure.runs))
}

proof fn crosses_first(
  found: Reached?,
  milestone: CareerMilestone,
  cards: [List<Delivery>],
  first: Int,
) {
  require are_faultless(cards), 0 <= first < cards.size
  require match milestone {
    :batter_runs(player, runs) => crosses<BatterFigures>(found, player, runs, cards, first)
    :bowler_wickets(player, wickets) => crosses<BowlerFigures>(found, player, wickets, cards, first)
  }

  claim milestone.is_first_reached(found, cards, first)

  later = found?.innings else cards.size
  prove every last in first..later {
    every bowled in 0..=cards[last].size { not milestone.is_reached(cards, first, last, bowled) }
  } by {
    if milestone is :batter_runs(player, _) {
      is_no_more_later<BatterFigures>(player, cards, first, last, bowled, later)
    }

    if milestone is :bowler_wickets(player, _) {
      is_no_more_later<BowlerFigures>(player, cards, first, last, bowled, later)
    }
  }
}

proof fn gains_off_own_ball(card: [Delivery], number: Int) {
  require 1 <= number <= card.size

  (before, after, delivery) = (card[..number - 1], card[..number], card[number - 1])
  claim every player: Player {
    player == delivery.striker
      or batting_figure(after, player, :runs) == batting_figure(before, player, :runs)
  }

  claim every player: Player {
    player == delivery.bowler
      or bowling_figure(after, player, :wickets) == bowling_figure(before, player, :wickets)
  }
}
