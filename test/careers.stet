// Asks about the careers of eleven players who play in every innings of fifty seasons, and checks
// the answers against running totals.
import random
import scorecard { Archive, Careers, Scorebook }

import /sample/seasons

const players = 11
const season = 400

// The checks take about a second. They'd take over a minute if each question read a whole career.
const time_limit = 15s

// What a player's lines have come to so far.
data Totals {
  innings: Int = 0,
  runs: Int = 0,
  highest: Int = 0,
  wickets: Int = 0,
  maidens: Int = 0,
}

fn main() {
  var rng = random.new(7), book = Scorebook.new()
  for _ in 0..50 * season {
    _ = book.add_innings(seasons.at_one_club(seasons.innings(edit rng), players, 0))
  }

  archive = book.archive()
  started = Clock.monotonic()
  careers = archive.careers()
  check_players(archive, careers)
  check_tables(careers)
  taken = Clock.monotonic() - started
  Console.print("careers over {archive.innings_count()} innings checked in {taken}")
  if taken > time_limit { panic("that took too long") }
}

fn check_players(archive: Archive, careers: Careers) {
  var totals = [Totals {}; players]
  for number in 0..archive.innings_count() {
    innings = archive.innings(number) else panic("innings {number} is missing")
    card = innings.card_after(innings.deliveries) else panic("the card is missing")
    span = careers.span(0, number, innings.deliveries) else panic("the span is missing")
    for line in card.batters {
      edit own = totals[line.player]
      own.innings += 1
      own.runs += line.figures.runs
      own.highest = max(own.highest, line.figures.runs)
      found = span.batter(line.player) else panic("a batter is missing")
      if (found.innings, found.runs, found.highest.runs) != (own.innings, own.runs, own.highest) {
        panic("a batter's figures are wrong")
      }

      if line.figures.runs == 0 { continue }
      reached = careers.delivery_reaching(:batter_runs(line.player, own.runs), 0)
      last_run = innings.delivery_reaching(:batter_runs(line.player, line.figures.runs))
      if reached?.innings != number or reached?.delivery != last_run {
        panic("a milestone is wrong")
      }
    }

    for line in card.bowlers {
      edit own = totals[line.player]
      own.wickets += line.figures.wickets
      own.maidens += line.maidens
      found = span.bowler(line.player) else panic("a bowler is missing")
      if (found.wickets, found.maidens) != (own.wickets, own.maidens) {
        panic("a bowler's figures are wrong")
      }
    }
  }
}

// A table adds up the cards afresh, so it checks spans that don't start at the beginning.
fn check_tables(careers: Careers) {
  for first in 0..50 * season by season {
    for last in [first + season - 1, 50 * season - 1] {
      span = careers.whole_innings(first, last) else panic("the span is missing")
      (batting, bowling) = (span.batting_table(0), span.bowling_table(0))
      if batting.size != players or bowling.is_empty() { panic("a table is missing someone") }
      if batting.any(row => span.batter(row.player) != row) { panic("a batter's row is wrong") }
      if bowling.any(row => span.bowler(row.player) != row) { panic("a bowler's row is wrong") }
    }
  }
}
