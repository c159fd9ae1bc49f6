// Prints a made-up season's averages, and the ball that brought up a batter's 1,000th run.
import random
import scorecard { Average, Scorebook, Span }

import /sample/seasons

fn main() {
  var rng = random.new(3), book = Scorebook.new()
  for opener in 0..60 {
    _ = book.add_innings(seasons.at_one_club(seasons.innings(edit rng), 14, opener))
  }

  archive = book.archive()
  careers = archive.careers()
  print_averages(careers.whole_innings(40, 59) else panic("those are the third season's"))
  if careers.delivery_reaching(:batter_runs(3, 1000), 0) is some(at) {
    Console.print("Player 3 reached 1,000 runs off delivery {at.delivery} of innings {at.innings}.")
  }
}

fn print_averages(season: Span) {
  for row in season.batting_table(10).first_items(3) {
    highest = "{row.highest.runs}{if row.highest.is_not_out { "*" } else { "" }}"
    Console.print(
      "Player {row.player}: {row.runs} runs at {shown(row.average())}, highest {highest}"
    )
  }

  for row in season.bowling_table(10).first_items(3) {
    best = "{row.best.wickets}/{row.best.runs}"
    Console.print(
      "Player {row.player}: {row.wickets} wickets at {shown(row.average())}, best {best}"
    )
  }
}

fn shown(average: Average?) -> Text {
  if average is some(known) { "{known}" } else { "-" }
}
