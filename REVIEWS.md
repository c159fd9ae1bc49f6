# Reviews

## 2027-01-09, at e789c70
**No bug was found.** Everything was tried from a separate program that added the package.

- 8,830 random books, of 25 million deliveries in all, with innings of up to 140,000. They had dead
  balls that name any bowler, shared overs, retirements, runs up to 255, and players 0 and
  4,294,967,295. Each was added to, saved, often reopened, and had numbers changed: 44,000 changes,
  of which 14,000 were refused. Cards, maidens, the order of lines, partnerships, spans, tables and
  batters' career milestones matched the replay in tests/, which I read against NOTES.md. So did
  each count and refusal. Earlier archives didn't change.
- Moments, spans and targets that are negative or as large as an Int, and an empty book.
- Times for adding, building, saving, opening, changing a number and careers. I tried fifty seasons,
  a million one-ball or empty innings, a million batters or bowlers in one innings, half a million
  different outcomes, a very deep tree, and tables of nothing but ties. No step took 3 s, and a
  change on fifty ordinary seasons took 0.3 s.
- Bytes that were cut, doubled or not an archive, and 300,000 forgeries with a good checksum.
  Nothing panicked, and what opened could be changed, saved and opened again.
- The README's four examples, as written.

### For the owner to decide
These all do what README.md or NOTES.md says, but could hurt a user. The worst is first.

1. **One miscounted over can cost the rest of an innings its maidens, with no warning.** Two bowlers
   take turns at six overs of dots, and have 3 maidens each. If the umpire allows seven balls in the
   first, they have 1 and 0, and with five they have none. Every later over is then counted as
   shared, and careers lose those maidens too. Should a scorer be able to say where an over ended?
2. **Some split careers can't be joined.** If player 1 is bowled and 7 bats later in that innings,
   or they're in together, changing 7 to 1 is refused for the whole book. One slip in one old
   innings blocks it, and no call corrects a single innings. This is the open question in NOTES.md.
3. **A mistaken change of number is accepted, and can't be undone.** If 7 bowls player 1, changing 7
   to 1 succeeds, and player 1 has then bowled themselves. Changing back would move 1's own
   deliveries too, so only an earlier archive or file has the truth. The ticket's case 5 allows one
   number as both batter and bowler. Should the README say to keep the old file?
4. **Long numbers can take a season past the 9 bits a delivery that NOTES.md promises.** With
   ten-digit numbers, 400 innings of 40 overs save in 8.4 bits, 400 of 20 overs in 9.1, and 20 of 20
   overs in 10.2. With small numbers they take 6.3, 6.6 and 7.4. Are those ordinary seasons?
5. **A target of 0, or an `Overs` with seven balls, stops the caller's program.** A program that
   passes on what someone typed has to check it first.
6. **A file from a stranger can't be trusted.** Of the forgeries, 43% opened. A file can also be
   much smaller than its archive: a million empty innings save as 125 KB, and their archive takes
   84 MB.

## 2027-01-09, at 2628f50
**No bug was found.** This review looked where the one above didn't, again from a program that added
the package. It compared answers with a new model in Python, which shares no code with tests/.

- 2,800 random books, and 10.9 million answers. Besides cards and tables, those cover the five
  milestones of an innings, bowlers' career milestones, `delivery_at`, `delivery`, `batter_after`
  and `bowler_after`, and how scores, overs, averages and refusals print. Plain and development
  builds ran them all, and a release and a build without AVX-512 each ran some.
- The edges of what's stored, in all four builds: more sets of outcomes than the tree has plans for,
  a wicket at each delivery around the 65,535th, and spells of 255 to 600 maidens. For maidens, also
  29,120 innings with two oddities, such as a wide or another bowler's ball, at each place in an
  over that crosses a block's end.
- 500 books saved by the package as it was before `change_number` (7232987). Both versions save the
  same bytes, and the old one opens what the new one has changed. A separate decoder found that
  rule 7 holds in each file.
- A program that never changes a number is as fast and as small as it was. The benchmark's `tiny`
  load runs the same number of instructions, to within 50 in 4.8 billion.
- Sizes for 1 to 400 innings of 5 to 90 overs, high scores, player numbers that are multiples of
  4,096, the memory that a change really takes, 14 tasks that share one archive, both demos, and a
  caller's attempts to reach private fields.

Builds for JavaScript, Wasm and other processors weren't tried.

### For the owner to decide
The six points above still stand. These are new, and none breaks SPEC.md, README.md or NOTES.md. The
worst is first.

1. **An innings that's added twice counts twice, and can't be taken out.** Player 1 has 54 when rain
   stops play, and I add the innings "as far as it went", as `add_innings` invites me to. They reach
   60 the next day, and I add it whole. Their career then has 2 innings, 114 runs, 2 fifties and a
   100th run that they never scored. Importing a season twice does the same. The only way back is an
   earlier file, or copying the other innings to a new book. Should a book be able to replace one?
2. **An old scorebook that turns up late moves career milestones, with no warning.** An innings can
   only go at the end, and careers take that as the order of play. Player 1 makes 60 and then 48,
   all in sixes, so the 100th run is off delivery 7 of the 48. If the 60 is entered second, it's
   credited to delivery 9 of the 60. README.md states the assumption, but not that the cure is to
   build the book again, which renumbers the later innings.
3. **Removing a line from one's own copy of a card stops the program.** With `var card` from
   `card_after`, `card.batters.retain(line => line.standing is :not_out)` panics if a batter that it
   drops had scored, since a `Card` has to add up. `card.batters.filter(…)` is safe. The type says
   so, but README.md's list of panics doesn't.
