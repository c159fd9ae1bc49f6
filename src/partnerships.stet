// The partnerships between dismissals.
part of innings

pub data Partnership {
  // 1 for the opening partnership.
  for_wicket: Int,
  first_delivery: Int,
  last_delivery: Int,
  // What it added, extras included. It has one wicket, or none if it's unbroken.
  score: Score = Score {},
  // In the order they came to the crease. There are more than two only if someone retired.
  shares: List<Share> = [],
}

pub data Share { player: Player, figures: Batting = Batting {} }

// Whether partnerships share out an innings' first deliveries, end to end, and have their scores. A
// wicket falls only on a partnership's last delivery, and one ended each partnership but the last.
pub spec fn are_partnerships_of(
  partnerships: [Partnership],
  deliveries: [Delivery],
  bowled: Int,
) -> Bool {
  covered(partnerships, partnerships.size) == bowled and every at, stand in partnerships {
    (from, to) = (covered(partnerships, at), stand.last_delivery)
    stand.for_wicket == at + 1
      and stand.first_delivery == from + 1
      and 0 <= from < to <= deliveries.size
      and is_score_of(stand.score, deliveries[from..to])
      and replay.wickets(deliveries[from..to - 1]) == 0
      and (at == partnerships.size - 1 or stand.score.wickets == 1)
  }
}

// Whether everyone who was in during a partnership has one share, with their figures off its
// deliveries, and nobody else has. The shares make up its runs off the bat.
pub spec fn Partnership.is_shared_out(self, deliveries: [Delivery]) -> Bool {
  own = @part_of(deliveries)
  @shares.all_distinct(share => share.player)
    and (every share in @shares { is_batting_of(share.figures, own, share.player) })
    and (every player: Player { has_share(@shares, player) == has_batted(own, player) })
    and @shares.sum(share => share.figures.runs) == @score.off_bat
}

pub spec fn Partnership.part_of(self, deliveries: [Delivery]) -> [Delivery] {
  if 1 <= @first_delivery <= @last_delivery <= deliveries.size {
    deliveries[@first_delivery - 1..@last_delivery]
  } else {
    []
  }
}

pub spec fn has_share(shares: [Share], player: Player) -> Bool {
  any share in shares { share.player == player }
}

// How many deliveries the first few partnerships cover.
pub spec fn covered(partnerships: [Partnership], count: Int) -> Int {
  partnerships.get(count - 1)?.last_delivery else 0
}

// The partnerships in the first `bowled` deliveries, or none if the innings had fewer. The delivery
// that takes a wicket belongs to the partnership that it ends.
pub simd fn Innings.partnerships_after(self, bowled: Int) -> List<Partnership>? {
  claim (result is not none) == (0 <= bowled <= @deliveries)

  // Those only add up counts, which would take more deliveries to overflow than memory can hold.
  claim never panics except [Score.add, Batting.add, Roster.add]
  claim if result is some(stands) { are_partnerships_of(stands, @recorded(), bowled) }
  claim if result is some(stands) {
    every stand in stands { stand.is_shared_out(@recorded()) }
  }

  if not 0 <= bowled <= @deliveries { return none }
  var partnerships = @gather_pairs(bowled)
  merge_shares(edit partnerships, proof_only(@recorded()))
  partnerships
}

// The partnerships, with two shares for each pair that was in. A batter may have several so far.
inline fn Innings.gather_pairs(self, bowled: Size) -> List<Partnership> {
  proved require bowled <= @deliveries
  claim are_partnerships_of(result, @recorded(), bowled) and are_gathered(result, @recorded())

  batters = @archive.batters
  batters.prefetch(@number)
  @archive.blocks.prefetch_range(@start, @start + bowled)
  (first, end) = batters.begun(@number, bowled)
  proof opens_with_two(self, bowled, end)
  var partnerships = List<Partnership>()
  if first == end { return partnerships }
  partnerships.reserve_exact(end - first - 1)

  // Each batter after the first joins the `older` one, and they're a pair until the next arrives. A
  // dismissal always changes the pair, so no pair's time together spans two partnerships.
  var older = first, from: Size = 0, before = PairCounters {}
  for newer in first + 1..end {
    invariant from == if newer < end { batters.full[newer].from } else { bowled }
    invariant if newer == first + 1 { older == first } else { @is_partner(older, newer - 1) }

    // The partnerships and the counters are right as far as `from`.
    invariant are_partnerships_of(partnerships, @recorded(), from)
      and are_gathered(partnerships, @recorded())
      and @has_counters(before, from)

    place = batters.stint(newer).place
    older += (newer - 1 - older) * (place ^ batters.stint(newer - 1).place)
    prove @is_partner(older, newer)
    to = if newer + 1 < end { batters.from(newer + 1) } else { bowled }
    prove from <= to <= bowled by { rota.begin_in_order(batters, @number) }
    proof pair_stays_in(self, newer, from, to)
    if to == from { continue }

    after = @pair_counters(@spot(to))
    (score, own, partners) = @pair_gain(place, from, to, before, after)
    shares = [
      Share { player: batters.player(older), figures: partners },
      Share { player: batters.player(newer), figures: own },
    ]
    proof pair_has_the_places(self, older, newer, from, to)
    proof places_give_shares(self, place, shares, from, to)
    @add_pair(edit partnerships, from, to, score, shares)
    (from, before) = (to, after)
  }

  partnerships
}

type PairCounters { team: Counters = 0, places: [Counters; 2] = [0, 0] }

inline fn Innings.pair_counters(self, spot: Spot) -> PairCounters {
  spec bowled = spot.moment() - @start
  proved require @is_spot_after(spot, bowled)
  claim @has_counters(result, bowled)

  stored = @archive.blocks
  places = [stored.counters_at(spot, batting_at(0)), stored.counters_at(spot, batting_at(1))]
  PairCounters { team: stored.counters_at(spot, team), places }
}

inline fn PairCounters.batting_since(self, before: PairCounters, place: Place) -> Batting {
  // Indexing by `place` would keep the counters in memory, which is slower.
  gain = if place == 0 { @places[0] -% before.places[0] } else { @places[1] -% before.places[1] }
  batting_of(unpack(gain, :batting))
}

inline fn batting_at(place: Place) -> Ledger { Ledger { role: :batting, place } }

// What a pair added between two moments, given the counters at each. That's their score, the
// figures of the batter in this place, and those of the other.
inline fn Innings.pair_gain(
  self,
  place: Place,
  from: Size,
  to: Size,
  before: PairCounters,
  after: PairCounters,
) -> (Score, Batting, Batting) {
  proved require from <= to <= @deliveries
    and @has_counters(before, from)
    and @has_counters(after, to)
  claim is_score_of(result.0, @recorded()[from..to])
  claim @is_gain_of(result.1, place, from, to) and @is_gain_of(result.2, 1 - place, from, to)

  if not @archive.blocks.gains_fit(@start + from, @start + to) {
    (score, figures) = @exact_pair(from, to)
    return (score, figures[place], figures[1 - place])
  }

  proof counters_give_score(self, before, after, from, to)
  proof counters_give_batting(self, before, after, from, to)
  score = score_of(unpack(after.team -% before.team, :team))
  (score, after.batting_since(before, place), after.batting_since(before, 1 - place))
}

// The same, with the figures for each place, for totals that are too large for counters.
simd fn Innings.exact_pair(self, from: Size, to: Size) -> (Score, [Batting; 2]) {
  proved require from <= to <= @deliveries
  claim is_score_of(result.0, @recorded()[from..to])
  claim every place in 0..2 { @is_gain_of(result.1[place], place, from, to) }

  proof gain_is_score(self, from, to)
  (start, end) = (@spot(from), @spot(to))
  (
    score_of(@gain(team, start, end)),
    [batting_of(@gain(batting_at(0), start, end)), batting_of(@gain(batting_at(1), start, end))],
  )
}

inline fn Innings.gain(self, ledger: Ledger, start: Spot, end: Spot) -> Row {
  proved require @is_spot_after(start, start.moment() - @start)
    and @is_spot_after(end, end.moment() - @start)
  claim result == gained(@archive.blocks.balls, ledger, start.moment(), end.moment())

  minus(@archive.blocks.row_at(end, ledger), @archive.blocks.row_at(start, ledger))
}

inline fn Innings.add_pair(
  self,
  edit partnerships: List<Partnership>,
  from: Size,
  to: Size,
  score: Score,
  shares: [Share; 2],
) {
  proved require are_partnerships_of(partnerships, @recorded(), from) and from < to <= @deliveries
  proved require is_score_of(score, @recorded()[from..to])
    and replay.wickets(@recorded()[from..to - 1]) == 0
  proved require are_gathered(partnerships, @recorded())
    and add_up_to(shares, @recorded()[from..to])
  claim are_partnerships_of(partnerships, @recorded(), to)
    and are_gathered(partnerships, @recorded())

  proof if partnerships.last() is some(stand) {
    scores_join(@recorded(), stand.first_delivery - 1, from, to)
    shares_join(stand.shares, shares, @recorded(), stand.first_delivery - 1, from, to)
  }

  if edit partnerships.last() is some(latest) and latest.score.wickets == 0 {
    latest.go_on(to, score, shares)
    return
  }

  for_wicket = partnerships.size + 1
  partnerships.push(Partnership {
    for_wicket,
    first_delivery: from + 1,
    last_delivery: to,
    score,
    shares: [shares[0], shares[1]],
  })
}

// Adds the pair that carried on after a retirement. Their shares are merged with the others later,
// since searching those for each pair would take quadratic time.
fn Partnership.go_on(edit self, to: Size, score: Score, shares: [Share; 2]) {
  claim @for_wicket == old @for_wicket
    and @first_delivery == old @first_delivery
    and @last_delivery == to
  claim is_sum(@score, old @score, score) and @shares == old @shares + shares

  @last_delivery = to
  @score.add(score)
  @shares.extend(shares)
}

// Leaves each batter with one share in a partnership that had several pairs.
inline fn merge_shares(
  edit partnerships: List<Partnership>,
  deliveries: ProofOnly<List<Delivery>>,
) {
  proved require are_gathered(partnerships, deliveries)
  claim every stand in partnerships { stand.is_shared_out(deliveries) }
  claim partnerships.size == old partnerships.size
  claim every at, stand in partnerships { stand.is_same_as((old partnerships)[at]) }

  for edit stand in partnerships {
    spec gathered = stand
    if stand.shares.size > 2 { stand.shares = merged(stand.shares) }
    proof shares_out(gathered, stand, deliveries)
  }
}

// Adds up each batter's shares, and keeps them in the order that they first appear.
fn merged(shares: [Share]) -> List<Share> {
  claim is_merged(result, shares)

  var roster = Roster.new(), sums = List<Share>()
  for done, share in shares {
    // Each batter so far has one sum, at their number in the roster.
    invariant is_merged(sums, shares[..done])
    invariant roster.players.size == sums.size
      and every k, sum in sums { roster.players[k] == sum.player }

    spec earlier = sums
    at = roster.add(share.player)
    if at < sums.size { sums[at].figures.add(share.figures) } else { sums.push(share) }
    proof merges_one(earlier, sums, shares[..done], share, at)
  }

  sums
}
