// Times a club's fifty seasons: adding them, building the archive, asking it four million
// questions, saving it and opening it. The argument `long`, `odd` or `tiny` picks a less usual
// archive.
//
// It also prints a checksum of the answers, so that two builds can be compared.
import random { Rng }
import scorecard { Archive, Batting, BatterLine, BowlerLine, Delivery, Innings, Score, Scorebook }

import ./questions { Order, Question }
import /sample/seasons { Style }

data Load { innings: Size, style: Style = Style {}, questions: Size = 4_000_000, rounds: Size = 10 }

// The times that one part of the load has taken, and how many calls or deliveries it covers.
data Lap { count: Size, times: List<Duration> = [] }

type Laps { parts: Map<Text, Lap> = Map() }

fn main() {
  load = match Env.args() {
    [] => Load { innings: 20_000 }
    ["long"] => Load { innings: 2000, style: Style { overs: 400, wickets: 200 }, rounds: 3 }
    ["odd"] => Load { innings: 20_000, style: Style { oddity: 1.0 }, rounds: 3 }
    ["tiny"] => Load { innings: 1, style: Style { overs: 2 }, questions: 400, rounds: 20_000 }
    else => panic("the argument can be long, odd or tiny")
  }

  var rng = random.new(1), laps = Laps {}, checksum = 0
  recorded = List.filled_by(load.innings, _ => seasons.innings(edit rng, load.style))
  asked = Order.all.map(order => questions.draw(edit rng, recorded, order, load.questions / 2))
  for _ in 0..load.rounds {
    archive = build(recorded, edit laps)
    for order in Order.all {
      checksum += ask(archive, order, asked[Int(order)], edit laps)
    }
  }

  Console.print("checksum {checksum}")
  laps.print()
  archive = build(recorded, edit laps)
  Console.print("{archive.delivery_count()} deliveries in {archive.byte_size()} bytes")
  save_and_open(archive)
}

fn save_and_open(archive: Archive) {
  started = Clock.monotonic()
  bytes = archive.save()
  saved = Clock.monotonic()
  _ = Scorebook.open(bytes)
  opened = Clock.monotonic()
  Console.print("saved as {bytes.size} bytes in {saved - started}, and opened in {opened - saved}")
}

fn build(recorded: [List<Delivery>], edit laps: Laps) -> Archive {
  count = recorded.sum(deliveries => deliveries.size)
  started = Clock.monotonic()
  var book = Scorebook.new()
  for deliveries in recorded { _ = book.add_innings(deliveries) }
  laps.note("add", started, count)

  added = Clock.monotonic()
  archive = book.archive()
  laps.note("build", added, count)
  archive
}

// Two fifths of the questions are for the score, and a fifth each for a batter and a bowler.
fn ask(archive: Archive, order: Order, all: [Question], edit laps: Laps) -> Int {
  n = all.size / 20
  var sum = laps.time("{order} score", archive, all[..8 * n], (innings, q) => {
    score_sum(try innings.score_after(q.bowled))
  })

  sum += laps.time("{order} batter", archive, all[8 * n..12 * n], (innings, q) => {
    batter_sum(try innings.batter_after(q.batter, q.bowled))
  })

  sum += laps.time("{order} bowler", archive, all[12 * n..16 * n], (innings, q) => {
    bowler_sum(try innings.bowler_after(q.bowler, q.bowled))
  })

  sum += laps.time("{order} card", archive, all.chunk(16, n), (innings, q) => {
    card = try innings.card_after(q.bowled)
    score_sum(card.score) + card.batters.sum(batter_sum) + card.bowlers.sum(bowler_sum)
  })

  sum += laps.time("{order} partnerships", archive, all.chunk(17, n), (innings, q) => {
    (try innings.partnerships_after(q.bowled)).sum(each => {
      shares = each.shares.sum(share => share.player + batting_sum(share.figures))
      each.last_delivery + score_sum(each.score) + shares
    })
  })

  sum += laps.time("{order} milestone", archive, all.chunk(18, n), (innings, q) => {
    innings.delivery_reaching(q.milestone())
  })

  sum + laps.time("{order} delivery at an over", archive, all.chunk(19, n), (innings, q) => {
    number = try innings.delivery_at(q.overs())
    delivery = try innings.delivery(number)
    number
      + delivery.striker
      + delivery.non_striker
      + delivery.bowler
      + Int(delivery.outcome.wicket is none)
  })
}

fn score_sum(score: Score) -> Int { score.runs() + score.wickets + score.legal_balls }

fn batting_sum(figures: Batting) -> Int {
  figures.runs + figures.balls + figures.fours + figures.sixes
}

fn batter_sum(line: BatterLine) -> Int { batting_sum(line.figures) + Int(line.standing is :out(_)) }

fn bowler_sum(line: BowlerLine) -> Int {
  figures = line.figures
  illegal = figures.wides + figures.no_balls
  figures.legal_balls + figures.runs + figures.wickets + illegal + line.maidens
}

// Asks each question, and returns the sum of the answers.
fn Laps.time(
  edit self,
  name: Str,
  archive: Archive,
  batch: [Question],
  answer: fn(Innings, Question) -> Int?,
) -> Int {
  started = Clock.monotonic()
  var sum = 0
  for question in batch {
    innings = archive.innings(question.innings) else panic("that innings was added")
    sum += answer(innings, question) else -1
  }

  @note(name, started, batch.size)
  sum
}

fn Laps.note(edit self, name: Str, started: MonotonicTime, count: Size) {
  taken = Clock.monotonic() - started
  @parts.get_or_insert(name, Lap { count }).times.push(taken)
}

// The best time is the steadier one, but only the mean can show less than a microsecond.
fn Laps.print(self) {
  var best_round = 0.0, mean_round = 0.0
  Console.print("{"ns each".pad_end(32)}       best       mean")
  for name, lap in @parts {
    best = (lap.times.min() else 0s).float_seconds()
    mean = lap.times.sum(time => time.float_seconds()) / F64(lap.times.size)
    print_row(name, best * 1e9 / F64(lap.count), mean * 1e9 / F64(lap.count))
    best_round += best
    mean_round += mean
  }

  print_row("a whole round, in microseconds", best_round * 1e6, mean_round * 1e6)
}

fn print_row(name: Str, best: F64, mean: F64) {
  Console.print(
    "{name.pad_end(32)}{best.to_fixed(1).pad_start(11)}{mean.to_fixed(1).pad_start(11)}"
  )
}
