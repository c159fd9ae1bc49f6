// The partnerships between dismissals.
part of innings

pub data Partnership {
  // 1 for the opening partnership.
  for_wicket: Int,
  first_delivery: Int,
  last_delivery: Int,
  // What it added, extras included. It has one wicket, or none if it's unbroken.
  score: Score = Score {},
  // In the order they came to the crease. There are more than two only if someone retired.
  shares: List<Share> = [],
}

pub data Share { player: Player, figures: Batting = Batting {} }

// The partnerships in the first `bowled` deliveries, or none if the innings had fewer. The delivery
// that takes a wicket belongs to the partnership that it ends.
pub fn Innings.partnerships_after(self, bowled: Int) -> List<Partnership>? {
  if not 0 <= bowled <= @deliveries { return none }

  // A dismissal always changes the pair, so no pair's time together spans two partnerships.
  var partnerships = List<Partnership>()
  @archive.batters.each_pair(@number, bowled, (pair, from, to) => {
    is_unbroken = partnerships.last() is some(latest) and latest.score.wickets == 0
    if not is_unbroken {
      for_wicket = partnerships.size + 1
      partnerships.push(Partnership { for_wicket, first_delivery: from + 1, last_delivery: to })
    }

    @add_pair(edit partnerships[partnerships.size - 1], pair, from, to)
  })

  partnerships
}

fn Innings.add_pair(self, edit partnership: Partnership, pair: [Stint; 2], from: Size, to: Size) {
  partnership.score.add(score_of(@row_in(team, from, to)), 1)
  partnership.last_delivery = to
  for stint in pair {
    figures = batting_of(@row_in(Ledger { role: :batting, place: stint.place }, from, to))
    if edit partnership.shares.last_where(each => each.player == stint.player) is some(share) {
      share.figures.add(figures, 1)
    } else {
      partnership.shares.push(Share { player: stint.player, figures })
    }
  }
}
