// Laws about saving and about changing a number, which each take several calls to state. This file
// is only here for its proofs, and users can't import it. A claim about one call is on its method.
import ./archive { Archive }
import ./batter_figures
import ./bowler_figures { BowlerFigures }
import ./envelope
import ./outcome { Player }
import ./scorebook { Scorebook }

// Rule 8. What's saved is never refused, and opens with the same deliveries in the same innings.
pub fn save_and_open(stored: Archive) -> Archive {
  claim succeeds and result.recorded == stored.recorded

  Scorebook.open(stored.save()).archive()
}

// The rest of rule 8. Saved bytes are refused once they're cut, added to or changed in one byte.
pub fn open_instead(stored: Archive, bytes: [u8]) -> (List<u8>, Bool) {
  claim if envelope.is_spoiled(bytes, result.0) { not result.1 }

  saved = stored.save()
  proof if envelope.is_spoiled(bytes, saved) { envelope.shows_spoiling(bytes, saved) }
  _ = Scorebook.open(bytes) catch _ { return (saved, false) }
  (saved, true)
}

// Rule 10. Whether or not a change is refused, every innings has the same score at every ball.
pub fn keeps_every_score(
  edit book: Scorebook,
  wrong: Player,
  right: Player,
  number: Int,
  bowled: Int,
) -> Bool {
  claim result

  before = book.archive()
  _ = book.change_number(wrong, right) catch _ {}
  after = book.archive()
  proof if before.recorded.get(number) is some(deliveries) and 0 <= bowled <= deliveries.size {
    scorebook.keeps_score(deliveries, wrong, right, bowled)
  }

  after.innings(number)?.score_after(bowled) == before.innings(number)?.score_after(bowled)
}

// The rest of rule 10, apart from maidens. Anyone else has the same lines at every ball.
pub fn keeps_other_lines(
  edit book: Scorebook,
  wrong: Player,
  right: Player,
  other: Player,
  number: Int,
  bowled: Int,
) -> Bool {
  require other != wrong, other != right
  claim result

  before = book.archive()
  _ = book.change_number(wrong, right) catch _ {}
  after = book.archive()
  proof if before.recorded.get(number) is some(deliveries) and 0 <= bowled <= deliveries.size {
    scorebook.keeps_figures(deliveries, wrong, right, other, bowled)
  }

  (was, now) = (before.innings(number), after.innings(number))
  now?.batter_after(other, bowled) == was?.batter_after(other, bowled)
    and now?.bowler_after(other, bowled)?.figures == was?.bowler_after(other, bowled)?.figures
}

// They have the same figures for every span, too.
pub fn keeps_other_careers(
  edit book: Scorebook,
  wrong: Player,
  right: Player,
  other: Player,
  first: Int,
  last: Int,
  bowled: Int,
) -> Bool {
  require other != wrong, other != right
  claim result

  before = book.archive()
  _ = book.change_number(wrong, right) catch _ { return true }
  after = book.archive()
  (old_careers, new_careers) = (before.careers(), after.careers())
  was = old_careers.span(first, last, bowled)
    else return new_careers.span(first, last, bowled) is none

  now = new_careers.span(first, last, bowled) else return false
  (old_batter, new_batter) = (was.batter(other), now.batter(other))
  (old_bowler, new_bowler) = (was.bowler(other), now.bowler(other))
  proof {
    scorebook.keeps_cards(was.cards(), now.cards(), wrong, right, other)
    batter_figures.follow_cards(old_batter, new_batter, was.cards(), now.cards(), other, first)
    bowler_figures.follow_cards(old_bowler, new_bowler, was.cards(), now.cards(), other, first)
  }

  old_batter == new_batter and match (old_bowler, new_bowler) {
    (some(a), some(b)) => a == BowlerFigures { ..b, maidens: a.maidens }
    (none, none) => true
    else => false
  }
}
