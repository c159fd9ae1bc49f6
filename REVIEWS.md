# Reviews

## 2027-01-09, at e789c70
**No bug was found.** Everything was tried from a separate program that added the package.

- 8,830 random books, of 25 million deliveries in all, with innings of up to 140,000. They had dead
  balls that name any bowler, shared overs, retirements, runs up to 255, and players 0 and
  4,294,967,295. Each was added to, saved, often reopened, and had numbers changed: 44,000 changes,
  of which 14,000 were refused. Cards, maidens, the order of lines, partnerships, spans, tables and
  batters' career milestones matched the replay in tests/, which I read against NOTES.md. So did
  each count and refusal. Earlier archives didn't change.
- Moments, spans and targets that are negative or as large as an Int, and an empty book.
- Times for adding, building, saving, opening, changing a number and careers. I tried fifty seasons,
  a million one-ball or empty innings, a million batters or bowlers in one innings, half a million
  different outcomes, a very deep tree, and tables of nothing but ties. No step took 3 s, and a
  change on fifty ordinary seasons took 0.3 s.
- Bytes that were cut, doubled or not an archive, and 300,000 forgeries with a good checksum.
  Nothing panicked, and what opened could be changed, saved and opened again.
- The README's four examples, as written.

### For the owner to decide
These all do what README.md or NOTES.md says, but could hurt a user. The worst is first.

1. **One miscounted over can cost the rest of an innings its maidens, with no warning.** Two bowlers
   take turns at six overs of dots, and have 3 maidens each. If the umpire allows seven balls in the
   first, they have 1 and 0, and with five they have none. Every later over is then counted as
   shared, and careers lose those maidens too. Should a scorer be able to say where an over ended?
2. **Some split careers can't be joined.** If player 1 is bowled and 7 bats later in that innings,
   or they're in together, changing 7 to 1 is refused for the whole book. One slip in one old
   innings blocks it, and no call corrects a single innings. This is the open question in NOTES.md.
3. **A mistaken change of number is accepted, and can't be undone.** If 7 bowls player 1, changing 7
   to 1 succeeds, and player 1 has then bowled themselves. Changing back would move 1's own
   deliveries too, so only an earlier archive or file has the truth. The ticket's case 5 allows one
   number as both batter and bowler. Should the README say to keep the old file?
4. **Long numbers can take a season past the 9 bits a delivery that NOTES.md promises.** With
   ten-digit numbers, 400 innings of 40 overs save in 8.4 bits, 400 of 20 overs in 9.1, and 20 of 20
   overs in 10.2. With small numbers they take 6.3, 6.6 and 7.4. Are those ordinary seasons?
5. **A target of 0, or an `Overs` with seven balls, stops the caller's program.** A program that
   passes on what someone typed has to check it first.
6. **A file from a stranger can't be trusted.** Of the forgeries, 43% opened. A file can also be
   much smaller than its archive: a million empty innings save as 125 KB, and their archive takes
   84 MB.
