# Notes

## Rules that must always hold
1. The batters' runs plus the extras equal the team's total, at every ball.
2. A wide or a no-ball adds its runs and doesn't advance the over. An over is six legal balls,
   however I write its last one.
3. A milestone, in an innings or a career, is credited to the first delivery that reaches or passes
   it.
4. The score and the figures at any ball are what I'd get by replaying the innings up to it.
5. Every run belongs to exactly one partnership, and a partnership ends only at a dismissal.
6. Every delivery reads back as I recorded it. Once I've changed a number or replaced an innings,
   the book is as if I had recorded it that way from the start. An innings, a change or a
   replacement that's refused changes nothing.
7. A commoner outcome never takes more bits than a rarer one, in the tree or in the saved bytes.
8. What I save opens with every delivery as I recorded it, and damaged bytes are refused.
9. A player's figures for a span are exactly what their lines on its cards add up to.
10. Changing a number changes no team's score at any ball, and no figures but those of the two
    numbers.
11. If the umpire counts every over right, and nobody bowls in two overs running, the maidens are
    the scoreboard's overs that had one bowler and cost them nothing.

## Other rules
These are the rules that neither SPEC.md nor README.md gives.

### Deliveries
- Every season is scored by today's Laws.
- A delivery has at most one wicket, and each of its counts of runs is at most 255. Nothing limits
  an innings' wickets or overs, or who bowls when.
- A player's number may be both a batter's and a bowler's, even for one delivery.
- Nobody is run out or out obstructing off a boundary four or six, from a fair ball or a no-ball.
  Four byes, leg byes or wides may have been run, so they aren't boundaries. A batter is timed out
  only off a dead ball, and may retire out off any play.

### An innings' card
- The runs off a no-ball that are byes or leg byes count as those, and aren't charged to the bowler.
  All of a wide's runs are. Penalty runs are extras, and are charged to nobody.
- A batter faces a no-ball, and doesn't face a wide or a dead ball.
- A batter comes onto the card with the first delivery that they're at either end for. One who
  misses a delivery without being out is shown as retired, and carries on their score on returning.
- A card lists the bowlers by the first ball that each bowled, counting wides and no-balls. Nobody
  bowls a dead ball, so the bowler that it names has no figures until they bowl a ball.
- A partnership is listed from its first delivery, and includes the one that takes its wicket. It
  goes on through a retirement, and then has three batters or more.
- The team's and the bowlers' overs are their legal balls in sixes, even if the umpire miscounted.
- For maidens only, an over ends after its sixth legal ball, and also when a legal ball is followed
  by another bowler's ball, leaving dead balls aside. A maiden is such an over that has six legal
  balls, has one bowler, and cost them nothing. It counts from its sixth legal ball, and byes and
  leg byes don't spoil it.
- For one bowler's maidens, all the others count as one bowler, so that changing their numbers can't
  move those maidens (rule 10). That matters only to a bowler who takes over straight after a wide
  or a no-ball, and then bowls seven legal balls or more running.
- An `Overs` keeps the way that it was written. So 12.6 finds the same delivery as 13.0, but it
  prints as 12.6, and the two aren't `==`.

### Careers
- At its start, a span's last innings adds nothing. The whole of an archive with no innings is a
  span, and its tables are empty.
- Being on a card is one innings for a batter, even without facing, however often they retire and
  return. It's a not out unless they were dismissed, and retired out is a dismissal.
- A fifty is 50 to 99, a hundred is 100 or more, and a duck is out for 0, even without facing.
- Of two equal scores, a not out is the higher, and then the earlier.
- An innings counts for a bowler who's among its card's bowlers, and overs add by balls. The best
  figures are the most wickets, even if that's none, then the fewest runs, then the earlier.
- In a table, those with no average come last. Ties, theirs included, go to more runs for batters
  and more wickets for bowlers, and then to the lower number. A qualification below 0 is like 0.

### Corrections
- A change of number corrects dead balls too. Its count is 0 if the wrong number isn't in the book,
  or is the same as the right one. The right one needn't be in the book.
- Two numbers that become one have one line on a card. An over that they shared can be a maiden, and
  if one retired and the other came in later, that's one batter who returned.

### Saving, size and speed
- An empty file counts as cut short. A version of the format that isn't known is refused as such,
  whatever follows it, and damage to the first 19 bytes is reported as whatever it looks like.
- No bytes make opening panic or hang.
- In the tree, rule 7 is about each outcome's code in the whole tree. A stretch of 16 deliveries
  skips the forks that it doesn't need, so there a rarer outcome may use fewer bits.
- On fifty seasons, saving, opening, a change of number and a replacement each take a second or two
  at most. Careers take up to a second to prepare. A player's figures or milestone then take
  microseconds, and a season's tables milliseconds.
