# scorecard
A ball-by-ball cricket archive, as a Stet package. It keeps decades of deliveries in about a byte
each, players included, and gives the score, the figures, the partnerships and the milestones at any
ball by counting bits, without replaying the innings.

Add it to your program with `stet add PATH/TO/THIS/FOLDER club/scorecard`.

```stet
import club/scorecard { Delivery, Outcome, Scorebook }

fn main() {
  // Players are numbers of your choosing. The default outcome is a dot ball.
  dot = Delivery { striker: 1, non_striker: 2, bowler: 11 }

  var book = Scorebook.new()
  number = book.add_innings([
    dot,
    Delivery { ..dot, outcome: Outcome { play: :wide(0) } },
    Delivery { ..dot, outcome: Outcome { play: :fair(:six) } },
    Delivery { ..dot, outcome: Outcome { wicket: :caught } },
  ])

  archive = book.archive()
  innings = archive.innings(number) else panic("it was just added")
  if innings.score_after(3) is some(score) { Console.print("{score}") }  // 7/0 (0.2)
  if innings.delivery_reaching(:batter_runs(1, 5)) is some(n) { Console.print("{n}") }  // 3
}
```

demo/main.stet prints whole scorecards. Build it with `stet build demo/main.stet -o tmp/demo`.

## Asking an innings
Deliveries are numbered from 1, legal or not. A moment is how many have been `bowled`, so 0 is the
start and `innings.deliveries` is the end. A call returns none for what isn't there.

| Call | What it gives | Time |
|-|-|-:|
| `score_after(bowled)` | Runs, wickets, overs and each kind of extra | 0.25 µs |
| `batter_after(player, bowled)` | Runs, balls, fours, sixes, and whether and how they're out | 0.3 µs |
| `bowler_after(player, bowled)` | Overs, maidens, runs, wickets, wides and no-balls | 0.4 µs |
| `card_after(bowled)` | The score, and every batter's and bowler's line | 2.3 µs |
| `partnerships_after(bowled)` | Each partnership's deliveries, its score and each batter's share | 0.9 µs |
| `delivery_reaching(milestone)` | The delivery that brought up a team's runs or wickets, a batter's or a partnership's runs, or a bowler's wickets | 1 µs |
| `delivery_at(overs)`, `overs_after(bowled)` | From overs such as 12.3 to a moment, and back | 0.03 µs |
| `delivery(number)` | The delivery as it was recorded | 0.15 µs |

The times are from bench/main.stet, for random moments in 20,000 made-up innings of 40 overs. Those
4.8 million deliveries take 4.7 MB, and 0.2 s to add and build. Replaying just the runs takes 0.6 µs.
In innings ten times as long, a replay takes 4 µs and the score 0.35 µs.

An archive doesn't change. To add a season, add its innings to the scorebook and call `archive()`
again. There's no file format. src/outcome.stet has everything that can happen off a ball, and
NOTES.md the finer points of scoring.

## How it works
- **Outcomes** are in one Huffman-shaped wavelet tree, so a dot ball usually takes one bit. A walk
  says how often each outcome occurs in any range, and a score is each count times what it's worth.
- **Players** come in pairs: two batters, and a bowler at each end. A mark records each change, and
  one bit per delivery says which of the pair it was. So a batter's stay or a bowler's spell is
  counted in one walk, however often the strike or the end changed.
- **Illegal deliveries** have marks of their own, which turn overs into deliveries and back. So do
  maidens.
- **A milestone** is found by halving the range, and counting one half.

## What's proved, and what's tested
These are proved, for calls that return:
- However many times each outcome happened, the runs credited to batters plus the extras equal the
  team's total, and only fair balls count toward the overs. An over is six of those.
- A wide or a no-ball adds one run and whatever else was scored off it. No delivery takes runs
  away, or charges its bowler more than the team got.
- Given a running total that never falls, the milestone search finds the first delivery that reaches
  or passes the target.
- An innings that's refused leaves the scorebook as it was.

Those proofs take the counts as given. That the tree and the marks give the right counts, and to the
right players, is only tested: every question is compared with a plain replay (tests/replay.tests)
at every ball of generated innings, and test/decades.stet checks archives of full size. The Huffman
shape and the refusals are only tested too.

Every card is also checked as it's made, and panics if its batters' runs and its extras don't make
up its total. Indexes and sums that aren't proved safe are checked at run time.
