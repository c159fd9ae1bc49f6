import random
import scorecard { Delivery, Outcome, Runs }

import ./helpers { archive_of }
import /sample/seasons

fn ordinary_season() -> List<List<Delivery>> {
  var rng = random.new(3)
  List.filled_by(400, _ => seasons.innings(edit rng))
}

test "an ordinary season takes under four bytes of memory for each delivery, with its players" {
  archive = archive_of(ordinary_season())
  bits = F64(8 * archive.byte_size()) / F64(archive.delivery_count())
  expect 30.0 < bits < 32.0
}

// To the nearest byte.
fn bytes_per_delivery(recorded: [List<Delivery>]) -> Int {
  archive = archive_of(recorded)
  (archive.byte_size() + archive.delivery_count() / 2) / archive.delivery_count()
}

// Each season has the same number of overs in all, so the tree's tables weigh the same in each.
fn bytes_in_season_of(overs: Int) -> Int {
  var rng = random.new(3)
  bytes_per_delivery(List.filled_by(16_000 / overs, _ => seasons.innings(edit rng, seasons.Style {
    overs,
  })))
}

test bytes_in_season_of {
  5  => 7
  10 => 5
  20 => 4
  50 => 4
}

test "a new batter for every ball takes about 190 bytes for each" {
  deliveries =
    List.filled_by(20_000, n => Delivery { striker: u32(n + 1), non_striker: 0, bowler: 0 })
  expect 185 <= bytes_per_delivery([deliveries]) <= 190
}

test "an ordinary season saves in under 9 bits for each delivery, with everything counted" {
  archive = archive_of(ordinary_season())
  bits = F64(8 * archive.save().size) / F64(archive.delivery_count())
  expect bits < 9.0
  expect bits.to_fixed(1) == "6.3"  // README.md gives this.
}

// The promise's limit: 20 innings of 20 overs, with numbers from 990,000 up.
fn bits_at_the_limit(seed: Int) -> F64 {
  var rng = random.new(seed)
  archive = archive_of(List.filled_by(20, _ => {
    seasons.innings(edit rng, seasons.Style { overs: 20 }).map(each => Delivery {
      striker: 990_000 + each.striker,
      non_striker: 990_000 + each.non_striker,
      bowler: 990_000 + each.bowler,
      outcome: each.outcome,
    })
  }))

  F64(8 * archive.save().size) / F64(archive.delivery_count())
}

test "twenty ordinary innings of 20 overs, with six-digit numbers, save in under 9 bits" {
  bits = List.filled_by(100, seed => bits_at_the_limit(seed))
  expect bits.all(each => each < 9.0)
  expect (bits.sum() / 100.0).to_fixed(1) == "8.1"  // README.md gives this.
}

// Of the first 100,000 seeds, only these reach 9. They lose six wickets an innings, where four is
// usual, and each wicket names two batters afresh. The promise doesn't cover them.
test "a season at that limit with far more wickets than usual takes a little over 9 bits" {
  expect [24_340, 44_355].map(seed => bits_at_the_limit(seed).to_fixed(1)) == ["9.1", "9.2"]
}

test "the more of an ordinary season is dot balls, the smaller it saves" {
  var rng = random.new(4), season = ordinary_season()
  var size = archive_of(season).save().size
  for chance in [0.05, 0.25, 0.5, 1.0] {
    for edit deliveries in season {
      for edit delivery in deliveries {
        if rng.chance(chance) { delivery.outcome = Outcome {} }
      }
    }

    smaller = archive_of(season).save().size
    expect smaller < size
    size = smaller
  }
}

// The saved size of 2,000 innings of 120 fair balls, each drawn evenly from these.
fn saved_size(choices: [Runs]) -> Int {
  var rng = random.new(5)
  recorded = List.filled_by(2000, _ => List.filled_by(120, offset => Delivery {
    striker: 1,
    non_striker: 2,
    bowler: u32(11 + offset / 6 % 2),
    outcome: Outcome { play: :fair(choices[rng.below(choices.size)]) },
  }))

  archive_of(recorded).save().size
}

test "all dot balls save at least 25,000 bytes smaller than dots, twos, fours and sixes" {
  expect saved_size([:off_bat(0)]) + 25_000 <= saved_size([:off_bat(0), :off_bat(2), :four, :six])
}

test "more dot balls save smaller even when there's only one other outcome" {
  dot = Runs.off_bat(0)
  expect saved_size([dot, dot, dot, :four]) < saved_size([dot, dot, :four])
}
