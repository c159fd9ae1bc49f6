# scorecard
This Stet package keeps a cricket club's ball-by-ball records. You add each innings' deliveries, and
can then ask for the score, the players' figures, the partnerships and the milestones at any ball.
It answers by counting bits, without replaying the innings. It also gives careers and a season's
averages, lets you correct a mistake, and saves decades of play in a small file.

## Getting started
Add the package to your program with `stet add PATH/TO/THIS/FOLDER club/scorecard`. Record each
innings in a `Scorebook`, make an `Archive` of the book, and ask the archive your questions.

```stet
import club/scorecard { Delivery, Outcome, Scorebook }

fn main() {
  // Players are numbers of your choosing. The default outcome is a dot ball.
  dot = Delivery { striker: 1, non_striker: 2, bowler: 11 }

  var book = Scorebook.new()
  number = book.add_innings([
    dot,
    Delivery { ..dot, outcome: Outcome { play: :wide(0) } },
    Delivery { ..dot, outcome: Outcome { play: :fair(:six) } },
    Delivery { ..dot, outcome: Outcome { wicket: :caught } },
  ])

  archive = book.archive()
  innings = archive.innings(number) else panic("it was just added")
  if innings.score_after(3) is some(score) { Console.print("After three deliveries: {score}") }
  if innings.delivery_reaching(:batter_runs(1, 5)) is some(delivery) {
    Console.print("Player 1 passed 5 off delivery {delivery}.")
  }
}
```

That program prints:

```text
After three deliveries: 7/0 (0.2)
Player 1 passed 5 off delivery 3.
```

An archive doesn't change. After you add to a book or correct it, call `archive()` again.

src/outcome.stet lists everything that can happen off a ball, and NOTES.md has the finer points of
scoring. demo/main.stet prints whole scorecards, and `stet run demo/main.stet` runs it.

## Asking an innings
Deliveries are numbered from 1, legal or not. A moment is how many have been `bowled`, so 0 is the
start and `innings.deliveries` is the end. A call returns none for what isn't there.

| Call | What it gives |
|-|-|
| `score_after(bowled)` | Runs, wickets, overs and each kind of extra |
| `batter_after(player, bowled)` | Runs, balls, fours, sixes, and whether and how they're out |
| `bowler_after(player, bowled)` | Overs, maidens, runs, wickets, wides and no-balls |
| `card_after(bowled)` | The score, and every batter's and bowler's line |
| `partnerships_after(bowled)` | Each partnership's deliveries, its score and each batter's share |
| `delivery_reaching(milestone)` | The delivery that brought up a team's runs or wickets, a batter's or a partnership's runs, or a bowler's wickets |
| `delivery_at(overs)` | The moment at which the scoreboard first showed overs such as 12.3 |
| `overs_after(bowled)` | The overs on the scoreboard at a moment |
| `delivery(number)` | A delivery as it was recorded |

You can ask for an over's last ball as 12.6 or as 13.0, and answers always say 13.0.

The deliveries don't say where the umpire called over, so maidens go by where the bowler changes. A
miscounted over doesn't cost the later ones their maidens, but **a five-ball over is never a maiden,
and a seventh ball doesn't spoil one.** NOTES.md has the rule.

## Careers and season averages
For careers, **a number is one person throughout the archive, and innings were played in the order
of their numbers.** Batting and bowling are counted apart. `archive.careers()` prepares them all, so
call it once and keep the result, which borrows the archive. Careers aren't saved.

```stet
careers = archive.careers()
season = careers.whole_innings(40, 59) else panic("those are the third season's")
for row in season.batting_table(10).first_items(3) {
  if row.average() is some(average) { Console.print("{row.player}: {row.runs} at {average}") }
}

thousandth = careers.delivery_reaching(:batter_runs(3, 1000), 0)
```

demo/averages.stet does that and a little more, for a made-up club:

```text
Player 13: 316 runs at 35.11, highest 94*
Player 3: 441 runs at 31.50, highest 107
Player 4: 346 runs at 26.61, highest 47
Player 10: 12 wickets at 12.58, best 5/46
Player 1: 13 wickets at 20.23, best 3/48
Player 6: 14 wickets at 20.28, best 4/18
Player 3 reached 1,000 runs off delivery 120 of innings 58.
```

Figures are for a span. `careers.span(first, last, bowled)` runs from the start of innings `first`
to a moment of innings `last`, which counts as its card stands then. `whole_innings(first, last)`
includes all of `last`, and `whole_archive()` everything. There's no span that runs backward, or
that names an innings or a moment that isn't there.

| Call | What it gives |
|-|-|
| `span.batter(player)` | Innings, not outs, runs, balls, fours, sixes, fifties, hundreds, ducks, the `highest` score and `average()`, or none if they didn't bat |
| `span.bowler(player)` | Innings, `overs()`, maidens, runs, wickets, wides, no-balls, `five_fors`, the `best` figures, `average()` and `economy()`, or none if they didn't bowl |
| `span.batting_table(fewest_innings)` and `span.bowling_table(fewest_wickets)` | Those figures for each player who qualifies, with the best average first. 0 lists everyone |
| `careers.delivery_reaching(milestone, first)` | The innings and the delivery that brought up `:batter_runs(player, target)` or `:bowler_wickets(player, target)`, counting from innings `first` |

An `Average` prints with two decimals, cut and not rounded, and `==` and `is_below` compare two
exactly. With nothing to divide by, there is none.

**An old scorebook that turns up late can only be added at the end, which can move career
milestones,** since its innings then count as the latest. The cure is to build the book again in the
order of play, which renumbers the later innings.

## Replacing an innings
Adding can't know that an innings is already in the book, so one that's added at a rain break and
again whole counts twice. To finish or correct one, give `book.replace_innings` its number and all
of its deliveries.

```stet
number = book.add_innings(until_the_rain)

// The next day:
book.replace_innings(number, whole_innings) catch refusal {
  Log.line("can't replace it: {refusal}")  // "delivery 2: player 1 is already out"
  return
}

archive = book.archive()  // It has the innings once, whole.
```

The book is then as if you had recorded it that way from the start. The innings keeps its number,
and the others are untouched. To strike out a duplicate, replace it with `[]`, which counts for
nobody but is still one of the archive's innings. An archive that you made earlier doesn't change,
so make another, and save that.

A `RefusedReplacement` is `:no_such_innings(number)` if the book has none with that number, whatever
the deliveries are. Otherwise it's `:refused(refused)`, with the delivery and the fault that adding
would give. Either way, nothing changes.

## One player under two numbers
If someone was entered twice, `book.change_number(wrong, right)` gives the right number to every
delivery that has the wrong one as its striker, non-striker or bowler. It returns how many
deliveries changed.

```stet
changed = book.change_number(7, 1) catch refusal {
  Log.line("can't change it: {refusal}")  // "innings 4, delivery 9: player 1 is already out"
  return
}

Console.print("{changed} deliveries changed")
archive = book.archive()  // Player 1 now has the whole career.
```

The corrected deliveries count as what you recorded. An archive that you made earlier doesn't
change, so make another, and save that. The old number isn't remembered, and is free for someone
else.

**A change of number can't always be undone, so keep the old file.** If 7 and 1 were two people
after all, changing 1 back to 7 moves player 1's own deliveries too.

**A change is refused if the two numbers can't be one person in some innings,** because they were in
together, or one batted after the other was out. Nothing then changes, in any innings. The
`RefusedChange` has the first such `innings`, and the `refused` delivery and its fault. If that's a
slip, such as the wrong number for the next batter, put that innings right with `replace_innings`,
and then make the change again.

## Saving and opening
`save` turns an archive into bytes, and `Scorebook.open` turns them into a scorebook that has the
same innings under the same numbers. Your program reads and writes the file.

```stet
import club/scorecard { Archive, Delivery, Scorebook }
import io

fn keep(archive: Archive) { io.save("club.scorecard", archive.save()) }

fn add_to_file(deliveries: [Delivery]) {
  var book = Scorebook.open(io.read("club.scorecard")) catch scorecard.Unreadable(reason) {
    Log.line("can't open it: {reason}")  // For example, "the archive is cut short"
    return
  }

  _ = book.add_innings(deliveries)
  keep(book.archive())
}
```

An `Unreadable` says that the bytes are `not_an_archive`, of an `unknown_version`, `cut_short`,
`added_to` or `damaged`, or that they hold a `refused_innings`. The checksum shows accidents, and
isn't a defense against forgery.

## What's proved, and what's tested
The proofs are about the real code, for any archive and any ball. They compare each answer with a
plain replay of the deliveries that were added (src/replay.stet). The numbers in brackets are those
of the rules in NOTES.md.

Two gaps run through them all. **The maidens in an answer are only tested,** so "figures" below
leaves them out. And a proof is about a call that returns: see "Panics" for the calls that might
not.

**Proved:**
- **The score and the overs** are the replay's (4). A wide or a no-ball adds one run and whatever
  else was scored off it, and doesn't advance the over, which is six legal balls (2). `delivery_at`
  finds a legal ball if it was bowled, whether you write 12.6 or 13.0. Answers always say 13.0.
- **Each player's figures, and whether and how a batter is out,** are the replay's (4). A card has
  one line for each batter who has been in and each bowler who has bowled, and no others.
- **Adding an innings finds just the balls that end a maiden,** by the rule in NOTES.md. Counting
  those for each bowler is only tested.
- **On every card, the batters' runs and the extras make up the team's total** (1).
- **A milestone** goes to the first delivery that reaches or passes it, in an innings or a
  career (3). It's none only if no delivery does, or the innings to count from isn't there.
- **Every delivery is in exactly one partnership,** and a partnership ends at a wicket and nowhere
  else (5). Its score and each batter's share are the replay's. Everyone who was in during it has
  one share, nobody else has, and the shares make up its runs off the bat (1).
- **Every delivery reads back** as it was recorded (6), and the counts of innings and deliveries are
  right.
- **An innings is refused exactly when** it has a batter at both ends, a batter who's already out,
  or a wicket that `Outcome.is_possible` rules out. The refusal names the first such delivery and
  its fault, and leaves the scorebook as it was (6).
- **Some wickets are always ruled out:** a bowler's wicket off a no-ball, a dead ball or a ball that
  the batters scored from, any but retired out off a boundary, and timed out off anything but a dead
  ball. That `is_possible` follows the rest of the Laws is only tested.
- **Given how often each outcome happened, a commoner one never gets a longer code** (7). That the
  counts are right, and that the tree and the saved bytes use those codes, is only tested.
- **What's saved opens,** with the same deliveries in the same innings (8). It's refused once it's
  cut short, added to, or changed in any one byte. No bytes let in an innings that adding would
  refuse.
- **A player's figures for a span** are what their lines on its cards add up to (9), with the right
  highest score and best bowling. Averages and economies are exact, and are none only with nothing
  to divide by. Everyone on those cards has figures, and every span that the archive covers can be
  asked for.
- **A table** has one row for each player who qualifies, with those figures, and no others. Its rows
  are in order of exact average, with ties broken as NOTES.md says.
- **A change of number** corrects every delivery that has the wrong number, alters nothing else in
  any delivery (6), and counts each that changed once. It keeps every score at every ball, and
  everyone else's figures in an innings or a span (10).
- **A change is refused exactly when** adding would refuse a corrected innings, which can only
  happen if both numbers batted in it. The refusal names the first such innings and its first fault,
  and leaves the scorebook as it was.
- **After a replacement,** the book has the new deliveries under that number, and every other
  innings as it was (6). All that's proved above then holds of those deliveries.
- **A replacement is refused exactly when** the book has no such innings, or adding would refuse the
  deliveries. The refusal says which, gives the same delivery and fault as adding, and leaves the
  scorebook as it was (6).

**Only tested:**
- A bowler has the right count of maidens, on a card and in a span. They're the scoreboard's if the
  umpire counts right (11), and changing other bowlers' numbers doesn't move them (10).
- A card's lines and a partnership's shares are in the right order.
- Scores, overs, averages and refusals print as they should.
- A refusal to open gives the right reason, and a file of version 1 still opens.
- A change of nothing saves as the same bytes, and a replacement saves as those of a book that was
  recorded that way from the start.
- The sizes and times below, and `byte_size()`, are measured. test/growth.stet checks that the score
  and the overs need no replay, and that no call's time grows with the square of an innings'
  length.

The tests compare every question with a second replay (tests/replay.tests), at every ball of
generated innings, and on innings with huge scores or lengths. Careers are compared with a plain
model (tests/plain_careers.tests), corrected books with ones that were right from the start, and
maidens with the overs that a made-up umpire called. Every wicket is tried off every kind of play,
the codes are measured in built archives and in saved bytes, and the scripts in test/ run fifty
seasons.

**Panics:**
- It's proved that no question to an innings panics, unless a count in `partnerships_after`
  overflows an Int. Nor does checking or decoding saved bytes.
- `add_innings`, `replace_innings`, `change_number`, `archive()`, `careers()`, `save` and `open` are
  proved not to run forever, but not to be free of panics. Their indexes and sums are checked as
  they run, and a check that fails stops the call. A career's figures, tables and milestones have
  such checks too. Opening is tested on forged bytes that have a good checksum.
- Making a milestone with a target below 1 does panic, and so does making an `Overs` with seven
  balls or more.
- **A `Card` has to add up, even your own copy.** Removing a batter who scored, as
  `card.batters.retain(…)` may, panics. So does any other edit after which the batters' runs and the
  extras don't make the total. To show just some lines, filter them into a list of your own:
  `still_in = card.batters.filter(line => line.standing is :not_out)`.
- Your own copy of a player's figures for a span panics if you give it more not outs than innings.
  So does a count below 0 there, or in an `Overs`.

`stet add` doesn't use the proofs, so it reports about 180 checks that could panic, including those
in the questions, and two loops that may not end.

## Times and sizes
These figures are for fifty made-up seasons, which have 20,000 innings of 40 overs and 4.8 million
deliveries. The programs in bench/ measure the times, and all of these were taken together on one
machine. To repeat one, run `stet build bench/main.stet -o tmp/bench` and then `tmp/bench`.

| Work on the whole book | Time | Size |
|-|-:|-|
| Adding every innings | 45 ms | |
| `archive()` | 55 ms | 17 MB of memory |
| `careers()` | 17 to 32 ms | 21 to 25 MB more, or 50 MB if nobody plays twice |
| `save()` | 390 ms | A file of 3.7 MB |
| `Scorebook.open` | 140 ms | |
| `replace_innings`, whichever innings it is | 200 ms | About 50 MB more while it runs |
| `change_number`, however many deliveries change | 220 ms | About 40 MB more while it runs |

A program pays nothing for careers, replacements or changes of number until it asks for them.
Opening takes time and memory in proportion to the bytes.

| A question to an innings | Ball by ball | At random |
|-|-:|-:|
| `score_after` | 20 ns | 40 ns |
| `batter_after` | 23 ns | 80 ns |
| `bowler_after` | 25 ns | 70 ns |
| `card_after` | 100 ns | 230 ns |
| `partnerships_after` | 210 ns | 280 ns |
| `delivery_reaching` | 115 ns | 190 ns |
| `delivery_at`, and then `delivery` | 65 ns | 135 ns |

Each kind of question is asked in a batch. Random ones mostly wait for memory, so they can take
twice as long if the kinds are mixed, or if other programs are using the cache.

Questions about players slow down if an innings has thousands of changes of batter or bowler. If one
batter outlasts 100,000 others, `delivery` averages 60 µs, `batter_after` averages 4 µs, and the
last card takes half a millisecond.

| A question about careers | With 3,000 players | With the same eleven |
|-|-:|-:|
| `span.batter` | 0.4 µs | 1.2 µs |
| `span.bowler` | 0.3 µs | 0.9 µs |
| `careers.delivery_reaching` | 1.5 µs | 2.7 µs |
| Both tables, for a season of 400 innings | 0.6 ms | 0.2 ms |
| Both tables, for all fifty seasons | 13 ms | 11 ms |

**In memory,** those innings take 3.6 bytes a delivery, players included. Other lengths take more: a
little over 4 in innings of 20 or 50 overs, 5 in those of 10, and about 6 in those of 400. It's
about 20 if nearly every ball is a rarity, or once an innings passes 65,000 deliveries, and about
190 with a new batter for every ball.

**Once saved,** they take 6.3 bits a delivery, with everything counted. More dot balls make that
smaller, down to one bit for each outcome. The players take about four bits, or more if their
numbers are much larger than 3,000.

**An ordinary season saves in under 9 bits a delivery, if it has 20 innings or more, of 20 overs or
more, with numbers of up to six digits, and loses about four wickets an innings.** Right at that
limit, made-up seasons take 8.1 bits on average. Real sides often lose more wickets, and then
shorter numbers help. With six wickets an innings, seasons at the limit averaged 8.7 bits with
six-digit numbers, and 7.7 with four-digit ones. Six wickets can take a season just past 9 bits, and
ten-digit numbers can take one past 10.

## Where things are
| Path | What it holds |
|-|-|
| scorecard.stet | The public names. scorecard.tests has worked examples of one innings |
| src/ | The code, with some modules' own tests beside them |
| src/proofs/ | The lemmas, which are written by hand |
| proofs/ | The proofs that `stet prove` found by a long search, and saved. Commit these, and don't edit them |
| tests/ | Tests of the package as a user sees it, with their helpers and their plain models. `stet test` runs them |
| test/ | Scripts that check fifty seasons at full size. `stet test --scripts` runs them too |
| sample/ | Made-up seasons, for the tests, the benchmarks and the demos |
| bench/ and demo/ | The benchmarks, and two small programs to read |

To check a change, run `stet prove --thorough` and then `stet test --thorough --scripts`.

## How it works
- **Outcomes** are in one Huffman-shaped wavelet tree, whose bits for each 16 deliveries are stored
  together (src/segments.stet). In an ordinary season a dot ball's code is one bit, which lets about
  98% of those segments fit in one word. A segment takes that word however few of its bits it uses,
  so more dot balls than that only make an archive smaller once it's saved.
- **Running totals** are kept at every 32nd delivery, a byte for each figure. A score is the nearest
  totals, plus or minus each outcome's count in between times what it's worth (src/blocks.stet).
  Figures above 255 stay exact (src/anchors.stet).
- **Players** come in pairs: two batters, and two bowlers. A mark records each change, and one bit
  per delivery says which of the pair it was. The mark also has the figures that the player left
  with, so only those who are playing have to be counted (src/rota.stet).
- **Illegal deliveries** each have a bit of their own, which turns overs into deliveries and back.
  So does the last ball of each maiden (src/maidens.stet).
- **A milestone** is found by halving, first among the totals and then by counting in the tree.
- **A career** is a player's lines, copied from each innings' last card, with a Fenwick tree of
  their figures over every eight (src/career.stet). A span adds up a few of those, and the line as
  it stands in its last innings. A table adds up the span's own cards (src/tables.stet).
- **The saved bytes** have only the deliveries: each one's outcome in a Huffman code, and then how
  its players differ from the last one's (src/saving.stet). Around those go a version, a size and a
  CRC-32 (src/envelope.stet). Opening adds each innings to a new scorebook.
- **A change of number or a replacement** reads every innings back, corrects it and adds it to a new
  scorebook, which then takes the old one's place (src/rebuilding.stet).
