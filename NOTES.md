# Notes

## Open questions
- **Is it right that, for one bowler's maidens, all the others count as one?** The rule for where an
  over ends could otherwise break rule 11. Say that 11 bowls three dots, 13 bowls three and a wide,
  and 12 bowls nine dots. By the rule alone 12 has a maiden, and would lose it if 13 were changed to
  11. For now 12 has none either way. It matters only to a bowler who takes over straight after a
  wide or a no-ball, and then bowls seven legal balls or more running. The other way to keep rule 11
  is to refuse such a change of number.
- **Is a season that loses six wickets an innings ordinary, for the promise of 9 bits?** At the
  promise's limit, made-up seasons lose about four and save in 8.1 bits. But 2 in 100,000 lost six,
  and took 9.1 and 9.2. The format is to be kept, so for now those don't count as ordinary. If real
  seasons lose that many, the limit needs fewer digits or longer innings.

## Rules that must always hold
1. The batters' runs plus the extras equal the team's total, at every ball.
2. A wide or a no-ball adds its runs and doesn't advance the over. An over is six legal balls,
   however I write its last one.
3. A milestone is credited to the first delivery that reaches or passes it.
4. The score and the figures at any ball are what I'd get by replaying the innings up to it.
5. Every run belongs to exactly one partnership, and a partnership ends only at a dismissal.
6. Every delivery reads back as I recorded it, and an innings that's refused changes nothing. Once
   I've changed a number or replaced an innings, the corrected deliveries count as what I recorded.
7. A commoner outcome never takes more bits than a rarer one, in the tree or in the saved bytes.
8. What I save opens with every delivery as I recorded it, and damaged bytes are refused.
9. A player's figures for a span are exactly what their lines on its cards add up to.
10. A career milestone is credited to the first delivery that reaches or passes it.
11. Changing a number changes no team's score at any ball, and no figures but those of the two
    numbers.
12. If the umpire counts every over right, and nobody bowls in two overs running, the maidens are
    the scoreboard's overs that had one bowler and cost them nothing.
13. After a replacement, the book is as if I had recorded it that way from the start, and a refused
    one changes nothing.

## Other rules
- Every season is scored by today's Laws.
- In the tree, rule 7 is about each outcome's code in the whole tree. A stretch of 16 deliveries
  skips the forks that it doesn't need, so there a rarer outcome may use fewer bits.
- The runs off a no-ball that are byes or leg byes count as those, and aren't charged to the bowler.
  All of a wide's runs are. Penalty runs are extras, and are charged to nobody.
- A batter faces a no-ball, and doesn't face a wide or a dead ball.
- Nobody bowls a dead ball, so the bowler that it names has no figures until they bowl a ball.
- A card lists the bowlers by the first ball that each bowled, counting wides and no-balls.
- For maidens only, an over ends after its sixth legal ball, and also when a legal ball is followed
  by another bowler's ball, leaving dead balls aside. For one bowler's maidens, all the others count
  as one bowler (see the open question).
- A maiden is such an over that has six legal balls, has one bowler, and cost them nothing. It
  counts from its sixth legal ball. Byes and leg byes don't spoil it.
- A batter comes onto the card with the first delivery that they're at either end for. One who
  misses a delivery without being out is shown as retired, and carries on their score on returning.
- A partnership goes on through a retirement, and then has three batters or more.
- The delivery that takes a wicket belongs to the partnership that it ends. The next partnership is
  listed from its first delivery.
- An innings is refused only for a wicket that the Laws don't allow off that ball, a batter at both
  ends, or a batter who's already out. Nothing limits its wickets or overs, or who bowls when.
- Nobody is run out or out obstructing off a boundary four or six, from a fair ball or a no-ball.
  Four byes, leg byes or wides may have been run, so they aren't boundaries. A batter is timed out
  only off a dead ball, and may retire out off any play.
- A player's number may be both a batter's and a bowler's, even for one delivery. Careers take it to
  be one person, and count their batting and their bowling apart.
- The team's and the bowlers' overs are their legal balls in sixes, even if the umpire miscounted.
- A delivery has at most one wicket, and each of its counts of runs is at most 255.
- An `Overs` keeps the way that it was written. So 12.6 finds the same delivery as 13.0, but it
  prints as 12.6, and the two aren't `==`.
- An `Overs` has at most six balls, and a milestone's target is at least 1. Anything else is a
  caller's mistake, and panics.
- Saved bytes open as a scorebook with the same innings under the same numbers, which can take more.
- An ordinary season saves in under 9 bits a delivery, with everything counted, if it has 20 innings
  or more, of 20 overs or more, with numbers of up to six digits. More dot balls make it smaller.
  Fifty seasons save, and open, in a second or two.
- Bytes that are cut short, added to, changed in any one byte or not a saved archive are refused
  with a reason. So is a version of the format that isn't known, whatever follows it.
- An empty file counts as cut short. Damage to the first 19 bytes is reported as whatever it looks
  like, such as an unknown version.
- No bytes make opening panic or hang, or let in an innings that adding would refuse.
- A span's last innings counts as its card stands at that moment, so at its start it adds nothing.
  The whole of an archive with no innings is a span, and its tables are empty.
- Being on a card is one innings for a batter, even without facing, however often they retire and
  return. It's a not out unless they were dismissed, and retired out is a dismissal.
- A fifty is 50 to 99, a hundred is 100 or more, and a duck is out for 0, even without facing.
- Of two equal scores, a not out is the higher, and then the earlier.
- An innings counts for a bowler who's among its card's bowlers, and overs add by balls. The best
  figures are the most wickets, even if that's none, then the fewest runs, then the earlier.
- Two averages are `==` if they're exactly the same number, as 14 for 2 and 7 for 1 are.
- In a table, those with no average come last. Ties, theirs included, go to more runs for batters
  and more wickets for bowlers, and then to the lower number. A qualification below 0 is like 0.
- A career milestone that's counted from an innings that isn't there is none.
- Careers take up to a second to prepare for fifty seasons. A player's figures or milestone then
  take microseconds, and a season's tables milliseconds. They cost nothing until they're asked for,
  and aren't saved.
- Changing a number corrects every delivery that has it as the striker, the non-striker or the
  bowler, even a dead ball, and counts each of those once. The count is 0 if the wrong number isn't
  in the book, or is the same as the right one. The right one needn't be in the book.
- A change is refused if it would leave an innings that adding would refuse, because the two numbers
  were in together, or one batted after the other was out. Nothing then changes in any innings. The
  refusal names the first such innings, and its first delivery at fault. Replacing that innings lets
  the change go through.
- Two numbers that become one have one line on a card. An over that they shared can be a maiden, and
  if one retired and the other came in later, that's one batter who returned.
- A change reaches only the archives that are made after it. The old number isn't remembered, and
  may be someone else's in later innings.
- A change takes up to a second or two on fifty seasons, and costs nothing until it's asked for.
- Adding can't know that an innings is already in the book, so one that's added twice counts twice.
- Replacing an innings takes its number and all of its deliveries. It keeps its number, and the
  others are untouched. An empty one counts for nobody, but is still one of the archive's innings.
- A replacement is refused if the book has no such innings, whatever the deliveries are. Otherwise
  it's refused just as adding those deliveries would be, for the same delivery and fault.
- A replacement reaches only the archives that are made after it. It takes up to a second or two on
  fifty seasons, and costs nothing until it's asked for.
