// Times an archive of fifty seasons of a large club, and one of five-day innings, beside a replay.
import random
import scorecard { Archive, Delivery, Innings, Overs, Player, Scorebook }
import extra/timing

import /sample/seasons { Style }

// A random moment, with the players who were involved in its last delivery.
data Question { innings: Int, bowled: Int, batter: Player, bowler: Player }

fn main() {
  measure("Fifty seasons of 40-over innings", 20_000, Style {})
  measure("Innings of 400 overs", 2000, Style { overs: 400, wickets: 200 })
}

fn measure(title: Str, innings_count: Size, style: Style) {
  var rng = random.new(1)
  recorded = List.filled_by(innings_count, _ => seasons.innings(edit rng, style))

  started = Clock.monotonic()
  var book = Scorebook.new()
  for deliveries in recorded { _ = book.add_innings(deliveries) }
  added = Clock.monotonic()
  archive = book.archive()
  built = Clock.monotonic()

  count = archive.delivery_count()
  bits = F64(archive.byte_size() * 8) / F64(count)
  Console.print("{title}: {count.with_commas()} deliveries, in {bits.to_fixed(2)} bits each")
  Console.print("Added in {(added - started).ms()} ms, and built in {(built - added).ms()} ms")

  questions = timing.inputs(List.filled_by(1 << 16, _ => {
    innings = rng.below(innings_count)
    bowled = 1 + rng.below(recorded[innings].size)
    last = recorded[innings][bowled - 1]
    Question { innings, bowled, batter: last.striker, bowler: last.bowler }
  }))

  report = timing.run(timing.Options { rounds: 10 }, (edit bench) => {
    bench.time("runs, by replay", questions, q => replayed_runs(recorded[q.innings][..q.bowled]))
    bench.time("score", questions, q => find(archive, q).score_after(q.bowled))
    bench.time("delivery", questions, q => find(archive, q).delivery(q.bowled))
    bench.time("ball by over", questions, q => find(archive, q).delivery_at(Overs.of(q.bowled)))
    bench.time("batter", questions, q => find(archive, q).batter_after(q.batter, q.bowled))
    bench.time("bowler", questions, q => find(archive, q).bowler_after(q.bowler, q.bowled))
    bench.time("card", questions, q => find(archive, q).card_after(q.bowled))
    bench.time("partnerships", questions, q => find(archive, q).partnerships_after(q.bowled))
    bench.time("team's 100", questions, q => find(archive, q).delivery_reaching(:team_runs(100)))
    bench.time("batter's 20", questions, q => {
      find(archive, q).delivery_reaching(:batter_runs(q.batter, 20))
    })
  })

  Console.print(report.text())
}

fn find(archive: Archive, question: Question) -> Innings {
  archive.innings(question.innings) else panic("questions are about innings that were added")
}

fn replayed_runs(deliveries: [Delivery]) -> Int {
  deliveries.sum(
    delivery => Int(delivery.outcome.penalty) + match delivery.outcome.play {
      :fair(runs) => runs_in(runs)
      :no_ball(runs) => 1 + runs_in(runs)
      :wide(runs) => 1 + Int(runs)
      :dead_ball => 0
    }
  )
}

fn runs_in(runs: scorecard.Runs) -> Int {
  match runs {
    :off_bat(count) | :byes(count) | :leg_byes(count) => count
    :four => 4
    :six => 6
  }
}
