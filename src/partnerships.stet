// The partnerships between dismissals.
part of innings

pub data Partnership {
  // 1 for the opening partnership.
  for_wicket: Int,
  first_delivery: Int,
  last_delivery: Int,
  // What it added, extras included. It has one wicket, or none if it's unbroken.
  score: Score = Score {},
  // In the order they came to the crease. There are more than two only if someone retired.
  shares: List<Share> = [],
}

pub data Share { player: Player, figures: Batting = Batting {} }

// The partnerships in the first `bowled` deliveries, or none if the innings had fewer. The delivery
// that takes a wicket belongs to the partnership that it ends.
pub simd fn Innings.partnerships_after(self, bowled: Int) -> List<Partnership>? {
  if not 0 <= bowled <= @deliveries { return none }

  batters = @archive.batters
  batters.prefetch(@number)
  @archive.blocks.prefetch_range(@start, @start + bowled)
  (first, end) = batters.begun(@number, bowled)
  var partnerships = List<Partnership>()
  if first == end { return partnerships }
  partnerships.reserve_exact(end - first - 1)

  // Each batter after the first joins the `older` one, and they're a pair until the next arrives. A
  // dismissal always changes the pair, so no pair's time together spans two partnerships.
  var older = first, from: Size = 0, before = PairCounters {}
  for newer in first + 1..end {
    place = batters.stint(newer).place
    older += (newer - 1 - older) * (place ^ batters.stint(newer - 1).place)
    to = if newer + 1 < end { batters.from(newer + 1) } else { bowled }
    if to == from { continue }

    spot = @spot(to)
    after = @pair_counters(spot)
    (earlier, later) = (batters.player(older), batters.player(newer))
    if @archive.blocks.gains_fit(@start + from, @start + to) {
      add_pair(edit partnerships, from, to, score_of(unpack(after.team -% before.team, :team)), [
        Share { player: earlier, figures: after.batting_since(before, 1 - place) },
        Share { player: later, figures: after.batting_since(before, place) },
      ])
    } else {
      (score, figures) = @exact_pair(from, to)
      add_pair(edit partnerships, from, to, score, [
        Share { player: earlier, figures: figures[1 - place] },
        Share { player: later, figures: figures[place] },
      ])
    }

    (from, before) = (to, after)
  }

  partnerships
}

type PairCounters { team: Counters = 0, places: [Counters; 2] = [0, 0] }

inline fn Innings.pair_counters(self, spot: Spot) -> PairCounters {
  stored = @archive.blocks
  places = [stored.counters_at(spot, batting_at(0)), stored.counters_at(spot, batting_at(1))]
  PairCounters { team: stored.counters_at(spot, team), places }
}

inline fn PairCounters.batting_since(self, before: PairCounters, place: Place) -> Batting {
  batting_of(unpack(@places[place] -% before.places[place], :batting))
}

inline fn batting_at(place: Place) -> Ledger { Ledger { role: :batting, place } }

// What a pair added between two moments, for totals that are too large for counters.
simd fn Innings.exact_pair(self, from: Size, to: Size) -> (Score, [Batting; 2]) {
  (start, end) = (@spot(from), @spot(to))
  (
    score_of(@gain(team, start, end)),
    [batting_of(@gain(batting_at(0), start, end)), batting_of(@gain(batting_at(1), start, end))],
  )
}

inline fn Innings.gain(self, ledger: Ledger, start: Spot, end: Spot) -> Row {
  minus(@archive.blocks.row_at(end, ledger), @archive.blocks.row_at(start, ledger))
}

inline fn add_pair(
  edit partnerships: List<Partnership>,
  from: Size,
  to: Size,
  score: Score,
  shares: [Share; 2],
) {
  if edit partnerships.last() is some(latest) and latest.score.wickets == 0 {
    latest.go_on(to, score, shares)
    return
  }

  for_wicket = partnerships.size + 1
  partnerships.push(Partnership {
    for_wicket,
    first_delivery: from + 1,
    last_delivery: to,
    score,
    shares: [shares[0], shares[1]],
  })
}

// Adds the pair that carried on after a retirement.
fn Partnership.go_on(edit self, to: Size, score: Score, shares: [Share; 2]) {
  @last_delivery = to
  @score.add(score, 1)
  for added in shares {
    if edit @shares.last_where(each => each.player == added.player) is some(share) {
      share.figures.add(added.figures, 1)
    } else {
      @shares.push(added)
    }
  }
}
