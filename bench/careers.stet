// Times careers over fifty seasons, both where thousands of players come and go, and at a club
// whose eleven play in every innings. It's apart from main.stet, which times a program with no
// careers.
import random { Rng }
import scorecard { Archive, Careers, Player, Scorebook, Span }

import /sample/seasons

const innings_count = 20_000
const season = 400

fn main() {
  var rng = random.new(1), many = Scorebook.new(), eleven = Scorebook.new()
  for _ in 0..innings_count {
    deliveries = seasons.innings(edit rng)
    _ = many.add_innings(deliveries)
    _ = eleven.add_innings(seasons.at_one_club(deliveries, 11, 0))
  }

  time_careers("3,000 players", many.archive(), 3000, edit rng)
  time_careers("the same eleven", eleven.archive(), 11, edit rng)
}

fn time_careers(title: Str, archive: Archive, players: Size, edit rng: Rng) {
  Console.print(title)
  time("prepare", 5, () => archive.careers().whole_archive().batter(0)?.runs)
  careers = archive.careers()
  bowlers = careers.whole_archive().bowling_table(0)
  time(
    "batter",
    200_000,
    () => any_span(careers, edit rng).batter(Player(rng.below(players)))?.runs,
  )
  time("bowler", 200_000, () => {
    any_span(careers, edit rng).bowler(bowlers[rng.below(bowlers.size)].player)?.runs
  })

  // The targets go up to about half of a career's runs.
  runs = (careers.whole_archive().batting_table(0).sum(row => row.runs) / players) / 2
  time("milestone", 200_000, () => {
    (player, target) = (Player(rng.below(players)), 1 + rng.below(runs))
    careers.delivery_reaching(:batter_runs(player, target), rng.below(innings_count / 2))?.delivery
  })

  time("a season's two tables", 200, () => {
    first = season * rng.below(innings_count / season)
    table_rows(try careers.whole_innings(first, first + season - 1))
  })

  time("the archive's two tables", 5, () => table_rows(careers.whole_archive()))
}

// Every innings here has more than ten deliveries.
fn any_span(careers: Careers, edit rng: Rng) -> Span {
  (a, b) = (rng.below(innings_count), rng.below(innings_count))
  careers.span(min(a, b), max(a, b), 10) else panic("that moment is there")
}

fn table_rows(span: Span) -> Int { span.batting_table(0).size + span.bowling_table(0).size }

// It prints the sum of the answers too, so that none of the questions can be optimized away.
fn time(name: Str, count: Int, ask: fn() -> Int?) {
  started = Clock.monotonic()
  var sum = 0
  for _ in 0..count { sum += ask() else -1 }
  micros = (Clock.monotonic() - started).float_seconds() * 1e6 / F64(count)
  Console.print("  {name.pad_end(26)}{micros.to_fixed(2).pad_start(10)} µs  (checksum {sum})")
}
