// Compares the archive with a replay on innings that no club would play: ones whose figures don't
// fit in a byte, or whose deliveries can't be numbered in two.
import random { Rng }
import scorecard { Delivery, Innings, Outcome, Play, Player, Refused, Scorebook }

import ./replay
import /sample/seasons { Style }

// The innings goes between two ordinary ones, which mustn't leak into it or be changed by it.
fn expect_replays(deliveries: [Delivery], moments: [Int]) {
  var rng = random.new(5), book = Scorebook.new()
  ordinary = seasons.innings(edit rng, Style { overs: 8 })
  for recorded in [ordinary[..], deliveries, ordinary[..]] { _ = book.add_innings(recorded) }
  archive = book.archive()
  innings = archive.innings(1) else panic("it was added")
  for bowled in moments { expect_moment(innings, deliveries[..bowled]) }
  expect_moment(archive.innings(2) else panic("it was added"), ordinary)
}

fn expect_moment(innings: Innings, so_far: [Delivery]) {
  bowled = so_far.size
  card = innings.card_after(bowled) else panic("no card after {bowled}")
  expect card.score == replay.score(so_far) and innings.score_after(bowled) == card.score
  expect card.batters == replay.batters(so_far) and card.bowlers == replay.bowlers(so_far)
  for line in card.batters { expect innings.batter_after(line.player, bowled) == line }
  for line in card.bowlers { expect innings.bowler_after(line.player, bowled) == line }
  partnerships = replay.partnerships(so_far)
  expect innings.partnerships_after(bowled) == partnerships
  expect innings.overs_after(bowled) == card.score.overs()

  // Whatever the last delivery added to, it's the first to reach that total.
  last = so_far.last() else return
  added = replay.score([last])
  expect innings.delivery(bowled) == last
  expect innings.bowler_after(last.bowler, bowled)
    == card.bowlers.first_where(line => line.player == last.bowler)
  if added.legal_balls > 0 { expect innings.delivery_at(card.score.overs()) == bowled }
  if added.wickets > 0 {
    expect innings.delivery_reaching(:team_wickets(card.score.wickets)) == bowled
  }

  if added.runs() > 0 and partnerships.last() is some(stand) {
    expect innings.delivery_reaching(:team_runs(card.score.runs())) == bowled
    expect innings.delivery_reaching(:partnership_runs(stand.for_wicket, stand.score.runs()))
      == bowled
  }

  batter = innings.batter_after(last.striker, bowled) else panic("they faced it")
  if added.off_bat > 0 {
    expect innings.delivery_reaching(:batter_runs(batter.player, batter.figures.runs)) == bowled
  }

  if last.outcome.play is :dead_ball { return }
  bowler = innings.bowler_after(last.bowler, bowled) else panic("they bowled it")
  if replay.bowlers([last])[0].figures.wickets > 0 {
    expect innings.delivery_reaching(:bowler_wickets(bowler.player, bowler.figures.wickets))
      == bowled
  }
}

fn every_moment(deliveries: [Delivery]) -> List<Int> { List.filled_by(deliveries.size + 1, n => n) }

// Three batters and three bowlers, who swap now and then and are never out.
fn unbroken(edit rng: Rng, count: Size, outcome: fn(edit Rng) -> Outcome) -> List<Delivery> {
  var batters: [Player; 3] = [0, 1, 2], bowler: Player = 0
  List.filled_by(count, _ => {
    if rng.chance(0.05) { rng.shuffle(edit batters) }
    if rng.chance(0.05) { bowler = u32(rng.below(3)) }
    Delivery { striker: batters[0], non_striker: batters[1], bowler, outcome: outcome(edit rng) }
  })
}

test "huge scores off a few balls, or off all of them, are the replay's" (seed: u32) {
  var rng = random.new(seed)
  chance = [0.02, 0.2, 1.0][rng.below(3)]
  count = rng.below(110)
  deliveries = unbroken(edit rng, count, (edit dice) => {
    if not dice.chance(chance) { return Outcome { play: :fair(:off_bat(u8(dice.below(2)))) } }
    runs = u8([255, 254, 128, dice.below(256)][dice.below(4)])
    plays = [
      Play.wide(runs),
      :fair(:off_bat(runs)),
      :no_ball(:off_bat(runs)),
      :fair(:byes(runs)),
      :no_ball(:leg_byes(runs)),
    ]
    Outcome { play: plays[dice.below(5)], penalty: if dice.chance(0.2) { runs } else { 0 } }
  })

  expect_replays(deliveries, every_moment(deliveries))
}

test "one outcome over and over takes each figure past 255" {
  play = each(Play.fair(:off_bat(0)), :fair(:four), :no_ball(:six), :wide(0), :dead_ball)
  delivery = Delivery { striker: 1, non_striker: 2, bowler: 3, outcome: Outcome { play } }
  around_255 = List.filled_by(70, n => 220 + n)
  expect_replays(List.filled(1600, delivery), around_255 + [0, 1535, 1536, 1537, 1600])
}

test "innings of every length up to a hundred end as the replay does" {
  var rng = random.new(2)
  deliveries = seasons.innings(edit rng, Style { wickets: 100, oddity: 0.1 })
  for size in 0..=100 { expect_replays(deliveries[..size], [size]) }
}

test "a long innings with many players is the replay's" (seed: u32) {
  var rng = random.new(seed)
  style = Style { overs: 150, wickets: 400, oddity: [0.001, 0.1, 1.0][rng.below(3)] }
  deliveries = seasons.innings(edit rng, style)
  expect_replays(deliveries, List.filled_by(6, _ => rng.below(deliveries.size + 1)))
}

test "an innings goes on past its 65,536th delivery" {
  set_time_limit(120s)
  var rng = random.new(3)
  waiting = Delivery { striker: 9001, non_striker: 9002, bowler: 9003 }
  deliveries =
    List.filled(65_400, waiting) + seasons.innings(edit rng, Style { wickets: 99, oddity: 0.3 })
  expect_replays(deliveries, [65_534, 65_535, 65_536, 65_537, 65_600, deliveries.size])
}

test "a wicket off every ball brings in hundreds of batters, and none can come back" {
  deliveries = List.filled_by(300, n => {
    outcome = Outcome { wicket: :bowled }
    Delivery { striker: u32(n + 1), non_striker: 0, bowler: u32(n % 270), outcome }
  })

  expect_replays(deliveries, [1, 15, 16, 17, 255, 256, 257, 300])
  player: Player = each(1, 16, 17, 300)
  again = deliveries + [Delivery { striker: 0, non_striker: player, bowler: 1 }]
  expect Scorebook.new().add_innings(again) fails Refused {
    delivery: 301,
    fault: :already_out(player),
  }
}

test "a partnership that outlasts 300,000 retirements is worked out in good time" {
  deliveries =
    List.filled_by(300_000, n => Delivery { striker: u32(n + 1), non_striker: 0, bowler: 0 })
  var book = Scorebook.new()
  number = book.add_innings(deliveries)
  archive = book.archive()
  stands = try (try archive.innings(number)).partnerships_after(deliveries.size)
  expect stands.map(stand => stand.shares.size) == [deliveries.size + 1]
}
