// The partnerships between dismissals.
part of innings

pub data Partnership {
  // 1 for the opening partnership.
  for_wicket: Int,
  first_delivery: Int,
  last_delivery: Int,
  // What it added, extras included. It has one wicket, or none if it's unbroken.
  score: Score = Score {},
  // In the order they came to the crease. There are more than two only if someone retired.
  shares: List<Share> = [],
}

pub data Share { player: Player, figures: Batting = Batting {} }

// The partnerships in the first `bowled` deliveries, or none if the innings had fewer. The delivery
// that takes a wicket belongs to the partnership that it ends.
pub simd fn Innings.partnerships_after(self, bowled: Int) -> List<Partnership>? {
  if not 0 <= bowled <= @deliveries { return none }

  batters = @archive.batters
  batters.prefetch(@number)
  @archive.blocks.prefetch_range(@start, @start + bowled)
  (first, end) = batters.begun(@number, bowled)
  var partnerships = List<Partnership>()
  if first == end { return partnerships }
  partnerships.reserve_exact(end - first - 1)

  // Each batter after the first joins the `older` one, and they're a pair until the next arrives. A
  // dismissal always changes the pair, so no pair's time together spans two partnerships.
  var older = first, from: Size = 0, team_before = zeros, places_before = [Batting {}; 2]
  for newer in first + 1..end {
    place = batters.stint(newer).place
    older += (newer - 1 - older) * (place ^ batters.stint(newer - 1).place)
    to = if newer + 1 < end { batters.from(newer + 1) } else { bowled }
    if to == from { continue }

    spot = @spot(to)
    team_after = @archive.blocks.row_at(spot, team)
    places_after = [@batting_at(spot, 0), @batting_at(spot, 1)]
    shares = [
      share_of(batters.player(older), places_before[1 - place], places_after[1 - place]),
      share_of(batters.player(newer), places_before[place], places_after[place]),
    ]

    add_pair(edit partnerships, from, to, score_of(minus(team_after, team_before)), shares)
    (from, team_before, places_before) = (to, team_after, places_after)
  }

  partnerships
}

inline fn Innings.batting_at(self, spot: Spot, place: Place) -> Batting {
  batting_of(@archive.blocks.row_at(spot, Ledger { role: :batting, place }))
}

inline fn share_of(player: Player, before: Batting, after: Batting) -> Share {
  var figures = after
  figures.add(before, -1)
  Share { player, figures }
}

inline fn add_pair(
  edit partnerships: List<Partnership>,
  from: Size,
  to: Size,
  score: Score,
  shares: [Share; 2],
) {
  if edit partnerships.last() is some(latest) and latest.score.wickets == 0 {
    latest.go_on(to, score, shares)
    return
  }

  for_wicket = partnerships.size + 1
  partnerships.push(Partnership {
    for_wicket,
    first_delivery: from + 1,
    last_delivery: to,
    score,
    shares: [shares[0], shares[1]],
  })
}

// Adds the pair that carried on after a retirement.
fn Partnership.go_on(edit self, to: Size, score: Score, shares: [Share; 2]) {
  @last_delivery = to
  @score.add(score, 1)
  for added in shares {
    if edit @shares.last_where(each => each.player == added.player) is some(share) {
      share.figures.add(added.figures, 1)
    } else {
      @shares.push(added)
    }
  }
}
