// Checks that no call takes much longer than its innings is, however the players come and go.
//
// Each innings here is added, replaced, changed, built, saved, opened and asked each kind of
// question in a second or two at most. Work that grew with the square of its length would take over
// 15 seconds.
import scorecard { Careers, Delivery, Milestone, Outcome, Player, Scorebook }

const length = 200_000
const time_limit = 10s

// How the striker and the bowler change from one delivery to the next.
type Turnover = same | three_in_turn | always_new | each_twice

type Outcomes = dots | dead_balls | dead_then_dots | dots_and_wides | wickets | all_different

fn main() {
  for players in Turnover.all {
    for outcomes in Outcomes.all {
      // A batter who's out can't come back.
      if outcomes is :wickets and players is not :always_new { continue }
      deliveries = List.filled_by(length, at => Delivery {
        striker: player_at(at, players),
        non_striker: 0,
        bowler: player_at(at, players),
        outcome: outcome_at(at, outcomes),
      })

      started = Clock.monotonic()
      answers = build_and_ask(deliveries)
      taken = Clock.monotonic() - started
      Console.print("{players}, {outcomes}: {answers} answers in {taken}")
      if taken > time_limit { panic("that took too long") }
    }
  }
}

fn player_at(at: Size, turnover: Turnover) -> Player {
  number = match turnover {
    :same => 0
    :three_in_turn => at % 3
    :always_new => at
    :each_twice => at % (length / 2)
  }

  u32(1 + number)
}

fn outcome_at(at: Size, outcomes: Outcomes) -> Outcome {
  match outcomes {
    :dots => Outcome {}
    :dead_balls => Outcome { play: :dead_ball }
    :dead_then_dots => if at < length / 3 { Outcome { play: :dead_ball } } else { Outcome {} }
    :dots_and_wides => if at % 2 == 0 { Outcome {} } else { Outcome { play: :wide(0) } }
    :wickets => Outcome { wicket: :bowled }
    :all_different => Outcome { play: :fair(:off_bat(u8(at % 256))), penalty: u8(at / 256 % 256) }
  }
}

// Returns a count of the answers, so that none of the questions can be optimized away.
fn build_and_ask(deliveries: [Delivery]) -> Int {
  var book = Scorebook.new()
  number = book.add_innings(deliveries)
  book.replace_innings(number, deliveries)
  changed = book.change_number(1, length + 1) + book.change_number(length + 1, 1)
  archive = Scorebook.open(book.archive().save()).archive()
  innings = archive.innings(number) else panic("it was just added")
  milestones: List<Milestone> = [
    :team_runs(length),
    :team_wickets(length),
    :batter_runs(1, length),
    :bowler_wickets(1, length),
    :partnership_runs(1, length),
  ]

  // These don't replay the innings, so they can be asked at every ball.
  var found = 0
  for bowled in 0..=length {
    score = innings.score_after(bowled) else panic("a score is missing")
    found += Int(innings.overs_after(bowled) == score.overs())
      + Int(innings.delivery_at(score.overs()) == bowled)
  }

  card = innings.card_after(length) else panic("the card is missing")
  stands = innings.partnerships_after(length) else panic("the partnerships are missing")
  found
    + changed
    + card.batters.size
    + card.bowlers.size
    + stands.sum(stand => stand.shares.size)
    + milestones.count(milestone => innings.delivery_reaching(milestone) is not none)
    + Int(innings.batter_after(0, length)?.figures.runs == 0)
    + Int(innings.bowler_after(1, length)?.maidens == 0)
    + Int(innings.delivery(length) == deliveries.last())
    + ask_careers(archive.careers())
}

fn ask_careers(careers: Careers) -> Int {
  span = careers.span(0, 0, length) else panic("the span is missing")
  span.batting_table(0).size
    + span.bowling_table(0).size
    + Int(span.batter(0)?.runs == 0)
    + Int(span.bowler(1)?.maidens == 0)
    + Int(careers.delivery_reaching(:batter_runs(1, length), 0) is not none)
    + Int(careers.delivery_reaching(:bowler_wickets(1, 1), 0) is not none)
}
