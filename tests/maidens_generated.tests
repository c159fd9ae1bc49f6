// Makes up innings over by over, so it knows where the umpire called each one, and checks their
// maidens.
import random { Rng }
import scorecard { Delivery, Player, Scorebook }

import ./helpers { archive_of, ball }
import ./replay

const bowlers: List<Player> = [0, 11, 12, 13, 14]

fn one_of(edit rng: Rng, players: [Player]) -> Player { players[rng.below(players.size)] }

// Mostly dots, so that maidens are common. A dead ball may name anyone.
fn any_ball(edit rng: Rng, bowler: Player) -> Delivery {
  match rng.below(30) {
    0 => ball(:wide(0), bowler: bowler)
    1 => ball(:no_ball(:byes(1)), bowler: bowler)
    2 => ball(:fair(:four), bowler: bowler)
    3 => ball(:fair(:leg_byes(2)), bowler: bowler)
    4..=7 => ball(:dead_ball, bowler: one_of(edit rng, bowlers))
    else => ball(bowler: bowler)
  }
}

// Each over has one of these counts of legal balls, and nobody bowls in two overs running. In an
// over of six balls or fewer, another bowler may take over at any ball.
fn called_overs(edit rng: Rng, counts: [Int]) -> List<List<Delivery>> {
  var overs = List<List<Delivery>>(), rested = copy bowlers
  for _ in 0..rng.below(25) {
    (count, two) = (counts[rng.below(counts.size)], [0, 1].map(_ => one_of(edit rng, rested)))
    var over = List<Delivery>(), on = 0
    while replay.score(over).legal_balls < count {
      over.push(any_ball(edit rng, two[on]))
      if count <= 6
          and rng.chance(if over.last()?.outcome.is_legal() == true { 0.05 } else { 0.3 }) {
        on = 1 - on
      }
    }

    overs.push(over)
    rested = bowlers.filter(bowler => not two.has(bowler))
  }

  overs
}

// Whose maiden an over is, if this delivery has just made it one.
fn maiden_for(so_far: [Delivery]) -> Player? {
  last = try so_far.last()
  bowled = so_far.filter(each => each.outcome.play is not :dead_ball)
  is_maiden = last.outcome.is_legal() and bowled.size == 6 and bowled.all(each => {
    each.bowler == last.bowler and each.outcome.play is :fair(:off_bat(0) | :leg_byes(_))
  })

  if is_maiden { last.bowler } else { none }
}

fn expect_maidens_as_called(overs: [List<Delivery>]) {
  archive = archive_of([overs.join([])])
  innings = archive.innings(0) else panic("it was added")
  var maidens = List<Player>(), bowled = 0
  for over in overs {
    for offset in 0..over.size {
      bowled += 1
      if maiden_for(over[..offset + 1]) is some(bowler) { maidens.push(bowler) }
      for bowler in bowlers {
        expect (innings.bowler_after(bowler, bowled)?.maidens else 0)
          == maidens.count(each => each == bowler)
      }
    }
  }

  careers = archive.careers()
  for row in careers.whole_archive().bowling_table(0) {
    expect row.maidens == maidens.count(each => each == row.player)
  }
}

// Here the umpire's overs are the scoreboard's.
test "if the umpire counts every over right, maidens go by the scoreboard's overs" (seed: u32) {
  var rng = random.new(seed)
  expect_maidens_as_called(called_overs(edit rng, [6]))
}

test "however the umpire counts one over, no other gains or loses its maiden" (seed: u32) {
  var rng = random.new(seed)
  expect_maidens_as_called(called_overs(edit rng, [1, 4, 5, 6, 6, 6, 6, 7, 8, 11]))
}

// Spells of any length, in any order. Many end with a wide or a no-ball.
fn any_spells(edit rng: Rng) -> List<Delivery> {
  var deliveries = List<Delivery>()
  for _ in 0..rng.below(16) {
    bowler = one_of(edit rng, bowlers)
    for _ in 0..rng.below(20) { deliveries.push(any_ball(edit rng, bowler)) }
    if rng.chance(0.4) { deliveries.push(ball(:wide(0), bowler: bowler)) }
  }

  deliveries
}

// Rule 10. Joining two bowlers joins their overs, which mustn't move where a third bowler's end.
test "whoever bowls when, a change of number moves nobody else's maidens" (seed: u32) {
  var rng = random.new(seed), book = Scorebook.new()
  _ = book.add_innings(any_spells(edit rng))
  before = book.archive()
  (wrong, right) = (one_of(edit rng, bowlers), one_of(edit rng, bowlers))
  _ = book.change_number(wrong, right)
  after = book.archive()
  (was, now) = (try before.innings(0), try after.innings(0))
  for other in bowlers.filter(bowler => bowler != wrong and bowler != right) {
    for bowled in 0..=was.deliveries {
      expect now.bowler_after(other, bowled) == was.bowler_after(other, bowled)
    }
  }
}

test "whoever bowls when, every card has the replay's maidens" (seed: u32) {
  var rng = random.new(seed)
  deliveries = any_spells(edit rng)
  archive = archive_of([deliveries])
  innings = try archive.innings(0)
  for bowled in 0..=deliveries.size {
    expect innings.card_after(bowled)?.bowlers == replay.bowlers(deliveries[..bowled])
  }
}

// Whether they took over straight after a wide or a no-ball, and bowled seven legal balls running.
fn finishes_and_goes_on(bowler: Player, deliveries: [Delivery]) -> Bool {
  spells =
    deliveries.filter(each => each.outcome.play is not :dead_ball).chunks_by(each => each.bowler)
  any at in 1..spells.size {
    spells[at][0].bowler == bowler
      and spells[at - 1].last()?.outcome.is_legal() == false
      and replay.score(spells[at]).legal_balls >= 7
  }
}

test "counting the others as one matters only to a bowler who finishes an over and goes on" (
  seed: u32,
) {
  var rng = random.new(seed)
  deliveries = any_spells(edit rng)
  archive = archive_of([deliveries])
  for line in (try archive.innings(0)?.card_after(deliveries.size)).bowlers {
    expect line.maidens == replay.maidens(line.player, deliveries)
      or finishes_and_goes_on(line.player, deliveries)
  }
}
