// Asks made-up clubs about their careers, and compares the answers with those of
// plain_careers.tests.
import random { Rng }
import scorecard { CareerMilestone, Careers, Delivery, Player, Reached, Span, Target }

import ./helpers { archive_of }
import ./plain_careers { CardLines }
import ./replay
import /sample/seasons { Style }

// Few enough that everyone plays often. The last never plays, and the first few also bowl.
const players = 24

// Innings from empty to long and from ordinary to very odd. In some the bowling is so poor that
// hundreds are made.
fn club_innings(edit rng: Rng) -> List<Delivery> {
  style = Style {
    overs: [0, 1, 1, 4, 4, 30][rng.below(6)],
    wickets: 1 + rng.below(10),
    oddity: [0.0, 0.0, 0.05, 1.0][rng.below(4)],
  }

  var deliveries = seasons.at_one_club(seasons.innings(edit rng, style), players - 1, rng.below(3))
  if rng.chance(0.2) {
    for edit delivery in deliveries {
      if delivery.outcome.wicket is none and rng.chance(0.5) { delivery.outcome.play = :fair(:six) }
    }
  }

  deliveries
}

fn with_club(edit rng: Rng, check: fn(edit Rng, Careers, [List<Delivery>])) {
  recorded = List.filled_by([1, 5, 20, 70][rng.below(4)], _ => club_innings(edit rng))
  archive = archive_of(recorded)
  check(edit rng, archive.careers(), recorded)
}

// Checks the whole archive, some whole innings, and every moment of one innings.
fn for_each_span(seed: u32, check: fn(Span, [CardLines])) {
  var rng = random.new(seed)
  with_club(edit rng, (draws, careers, recorded) => {
    cards =
      List.filled_by(recorded.size, number => plain_careers.lines_of(number, recorded[number]))
    check(careers.whole_archive(), cards)
    for last in 0..recorded.size {
      first = draws.below(last + 1)
      check(careers.whole_innings(first, last) else panic("no span"), cards[first..last + 1])
    }

    last = draws.below(recorded.size)
    for bowled in 0..=recorded[last].size {
      first = draws.below(last + 1)
      span = careers.span(first, last, bowled) else panic("no span")
      check(span, cards[first..last] + [plain_careers.lines_of(last, recorded[last][..bowled])])
    }
  })
}

test "every player's figures for a span are what their lines add up to" (seed: u32) {
  for_each_span(seed, (span, cards) => {
    for player in 0..Player(players) {
      expect span.batter(player) == plain_careers.batter(cards, player)
      expect span.bowler(player) == plain_careers.bowler(cards, player)
    }
  })
}

test "a span's tables are those that are sorted by hand" (seed: u32) {
  for_each_span(seed, (span, cards) => {
    for fewest in [0, 1, 3] {
      expect span.batting_table(fewest) == plain_careers.batting_table(cards, fewest)
      expect span.bowling_table(fewest) == plain_careers.bowling_table(cards, fewest)
    }
  })
}

test "the tables account for every run, wicket and ball on the scoreboards" (seed: u32) {
  var rng = random.new(seed)
  with_club(edit rng, (_, careers, recorded) => {
    scores = recorded.map(deliveries => replay.score(deliveries))
    all = careers.whole_archive()
    (batting, bowling) = (all.batting_table(0), all.bowling_table(0))
    expect batting.sum(row => row.runs) == scores.sum(score => score.off_bat)
    expect batting.sum(row => row.innings - row.not_outs) == scores.sum(score => score.wickets)
    expect bowling.sum(row => row.legal_balls) == scores.sum(score => score.legal_balls)
    expect bowling.sum(row => row.runs)
      == scores.sum(score => score.off_bat + score.extras.wides + score.extras.no_balls)
  })
}

// Counts a delivery at a time, and tries every target up to one that's out of reach.
fn expect_milestones(
  careers: Careers,
  recorded: [List<Delivery>],
  first: Size,
  gain: fn(Delivery) -> Int,
  milestone: fn(Target) -> CareerMilestone,
) {
  var total = 0
  for number in first..recorded.size {
    for offset, delivery in recorded[number] {
      for _ in 0..gain(delivery) {
        total += 1
        expect careers.delivery_reaching(milestone(total), first)
          == Reached { innings: number, delivery: offset + 1 }
      }
    }
  }

  expect careers.delivery_reaching(milestone(total + 1), first) is none
}

fn runs_for(player: Player, delivery: Delivery) -> Int {
  if delivery.striker == player { replay.score([delivery]).off_bat } else { 0 }
}

fn wickets_for(player: Player, delivery: Delivery) -> Int {
  if delivery.bowler != player { return 0 }
  replay.bowlers([delivery]).sum(line => line.figures.wickets)
}

test "every career milestone goes to the first delivery to reach it" (seed: u32) {
  var rng = random.new(seed)
  with_club(edit rng, (draws, careers, recorded) => {
    for player in 0..Player(players) {
      first = draws.below(recorded.size)
      expect_milestones(
        careers,
        recorded,
        first,
        ball => runs_for(player, ball),
        runs => { :batter_runs(player, runs) },
      )

      expect_milestones(
        careers,
        recorded,
        first,
        ball => wickets_for(player, ball),
        wickets => { :bowler_wickets(player, wickets) },
      )
    }
  })
}
