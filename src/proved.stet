// Laws about saving, changing a number, plain sums and a plain search. This file is only here for
// its proofs, and users can't import it. The claims about the archive itself are on the methods of
// Innings.
import ./archive { Archive }
import ./batter_figures
import ./bowler_figures { BowlerFigures }
import ./envelope
import ./outcome { Outcome, Player }
import ./scorebook { Scorebook }
import ./search
import ./tally { Batting, Score, Worth }

// Rule 8. What's saved is never refused, and opens with the same deliveries in the same innings.
pub fn save_and_open(stored: Archive) -> Archive {
  claim succeeds and result.recorded == stored.recorded

  Scorebook.open(stored.save()).archive()
}

// The rest of rule 8. Saved bytes are refused once they're cut, added to or changed in one byte.
pub fn open_instead(stored: Archive, bytes: [u8]) -> (List<u8>, Bool) {
  claim if envelope.is_spoiled(bytes, result.0) { not result.1 }

  saved = stored.save()
  proof if envelope.is_spoiled(bytes, saved) { envelope.shows_spoiling(bytes, saved) }
  _ = Scorebook.open(bytes) catch _ { return (saved, false) }
  (saved, true)
}

// Rule 10. Whether or not a change is refused, every innings has the same score at every ball.
pub fn keeps_every_score(
  edit book: Scorebook,
  wrong: Player,
  right: Player,
  number: Int,
  bowled: Int,
) -> Bool {
  claim result

  before = book.archive()
  _ = book.change_number(wrong, right) catch _ {}
  after = book.archive()
  proof if before.recorded.get(number) is some(deliveries) and 0 <= bowled <= deliveries.size {
    scorebook.keeps_score(deliveries, wrong, right, bowled)
  }

  after.innings(number)?.score_after(bowled) == before.innings(number)?.score_after(bowled)
}

// The rest of rule 10, apart from maidens. Anyone else has the same lines at every ball.
pub fn keeps_other_lines(
  edit book: Scorebook,
  wrong: Player,
  right: Player,
  other: Player,
  number: Int,
  bowled: Int,
) -> Bool {
  require other != wrong, other != right
  claim result

  before = book.archive()
  _ = book.change_number(wrong, right) catch _ {}
  after = book.archive()
  proof if before.recorded.get(number) is some(deliveries) and 0 <= bowled <= deliveries.size {
    scorebook.keeps_figures(deliveries, wrong, right, other, bowled)
  }

  (was, now) = (before.innings(number), after.innings(number))
  now?.batter_after(other, bowled) == was?.batter_after(other, bowled)
    and now?.bowler_after(other, bowled)?.figures == was?.bowler_after(other, bowled)?.figures
}

// They have the same figures for every span, too.
pub fn keeps_other_careers(
  edit book: Scorebook,
  wrong: Player,
  right: Player,
  other: Player,
  first: Int,
  last: Int,
  bowled: Int,
) -> Bool {
  require other != wrong, other != right
  claim result

  before = book.archive()
  _ = book.change_number(wrong, right) catch _ { return true }
  after = book.archive()
  (old_careers, new_careers) = (before.careers(), after.careers())
  was = old_careers.span(first, last, bowled)
    else return new_careers.span(first, last, bowled) is none

  now = new_careers.span(first, last, bowled) else return false
  (old_batter, new_batter) = (was.batter(other), now.batter(other))
  (old_bowler, new_bowler) = (was.bowler(other), now.bowler(other))
  proof {
    scorebook.keeps_cards(was.cards(), now.cards(), wrong, right, other)
    batter_figures.follow_cards(old_batter, new_batter, was.cards(), now.cards(), other, first)
    bowler_figures.follow_cards(old_bowler, new_bowler, was.cards(), now.cards(), other, first)
  }

  old_batter == new_batter and match (old_bowler, new_bowler) {
    (some(a), some(b)) => a == BowlerFigures { ..b, maidens: a.maidens }
    (none, none) => true
    else => false
  }
}

// However many times each outcome happened, the runs credited to batters and the extras make up the
// total, and only the fair balls count toward the overs.
pub fn add_up(counts: [(Outcome, u32)]) -> (Score, Batting) {
  claim result.1.runs + result.0.extras.total() == result.0.runs()
  claim result.0.legal_balls
    == counts.sum(((outcome, times)) => if outcome.play is :fair(_) { Int(times) } else { 0 })

  var score = Score {}, batting = Batting {}
  for (outcome, times) in counts {
    worth = Worth.of(outcome)
    score.add(worth.score, times)
    batting.add(worth.batting, times)
  }

  (score, batting)
}

// `totals` has a total before the first delivery and after each one, and never falls. The delivery
// that's found reaches or passes the target, and no earlier one does.
pub fn find_milestone(totals: [u32], from: Size, to: Size, target: Int) -> Size {
  require from < to < totals.size, totals.is_sorted()
  require 1 <= target <= Int(totals[to]) - Int(totals[from])
  claim from < result <= to and totals[result] - totals[from] >= target
  claim every earlier in from..result { totals[earlier] - totals[from] < target }

  search.first_reaching(from, to, totals[from] + target, moment => totals[moment])
}
