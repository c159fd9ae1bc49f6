// Builds archives at full size, and checks every innings in them against running totals. Each is
// also saved and opened, and then checked again at every delivery.
import random
import scorecard { Archive, Delivery, Innings, Outcome, Runs, Scorebook }

import /sample/seasons { Style }

fn main() {
  var rng = random.new(7)
  check_archive("fifty seasons", List.filled_by(20_000, _ => seasons.innings(edit rng)))

  endless = Style { overs: 100_000, wickets: 1_000_000, oddity: 0.05 }
  check_archive("one endless innings", [
    seasons.innings(edit rng),
    seasons.innings(edit rng, endless),
  ])

  check_archive("no outcome twice", [
    List.filled_by(1 << 16, at => {
      outcome = Outcome { play: :fair(:off_bat(u8(at % 256))), penalty: u8(at / 256) }
      Delivery { striker: u32(at % 2), non_striker: u32(1 - at % 2), bowler: 2, outcome }
    }),
  ])
}

fn check_archive(title: Str, recorded: [List<Delivery>]) {
  var book = Scorebook.new()
  for deliveries in recorded { _ = book.add_innings(deliveries) }
  archive = book.archive()
  for number, deliveries in recorded {
    check_innings(archive.innings(number) else panic("innings {number} is missing"), deliveries)
  }

  Console.print("{title}: {archive.delivery_count()} deliveries in {archive.byte_size()} bytes")
  check_saved(archive, recorded)
}

// NOTES.md promises a second or two. This allows for a slow machine that's doing other things.
const time_limit = 10s

fn check_saved(archive: Archive, recorded: [List<Delivery>]) {
  started = Clock.monotonic()
  bytes = archive.save()
  opened = Scorebook.open(bytes).archive()
  taken = Clock.monotonic() - started
  Console.print("  saved as {bytes.size} bytes, and opened, in {taken}")
  if taken > time_limit { panic("that took too long") }

  if opened.innings_count() != recorded.size { panic("the count of innings changed") }
  for number, deliveries in recorded {
    innings = opened.innings(number) else panic("innings {number} is missing")
    if innings.deliveries != deliveries.size { panic("an innings' length changed") }
    for offset, delivery in deliveries {
      if innings.delivery(offset + 1) != delivery { panic("a saved delivery didn't read back") }
    }

    check_innings(innings, deliveries)
  }
}

fn check_innings(innings: Innings, deliveries: [Delivery]) {
  // About twenty moments are looked at closely, and the last is always one of them.
  step = deliveries.size / 20 + 1
  var runs = 0, legal_balls = 0
  for offset, delivery in deliveries {
    runs_before = runs
    runs += runs_off(delivery.outcome)
    legal_balls += Int(delivery.outcome.play is :fair(_))
    bowled = offset + 1
    if (deliveries.size - bowled) % step != 0 { continue }

    if innings.delivery(bowled) != delivery { panic("a delivery didn't read back") }
    score = innings.score_after(bowled) else panic("a score is missing")
    if score.runs() != runs or score.legal_balls != legal_balls { panic("a score is wrong") }
    if innings.overs_after(bowled) != score.overs() { panic("the overs are wrong") }
    if runs > runs_before and innings.delivery_reaching(:team_runs(runs_before + 1)) != bowled {
      panic("a milestone is wrong")
    }
  }

  // Making a card checks that its batters' runs and its extras add up.
  card = innings.card_after(deliveries.size) else panic("the card is missing")
  if card.bowlers.sum(line => line.figures.legal_balls) != legal_balls {
    panic("the bowlers' overs are wrong")
  }

  partnerships = innings.partnerships_after(deliveries.size) else panic("no partnerships")
  if partnerships.sum(each => each.score.runs()) != runs { panic("the partnerships are wrong") }
}

fn runs_off(outcome: Outcome) -> Int {
  played = match outcome.play {
    :fair(runs) => count(runs)
    :no_ball(runs) => 1 + count(runs)
    :wide(runs) => 1 + Int(runs)
    :dead_ball => 0
  }

  played + outcome.penalty
}

fn count(runs: Runs) -> Int {
  match runs {
    :off_bat(number) | :byes(number) | :leg_byes(number) => number
    :four => 4
    :six => 6
  }
}
