import random
import scorecard { Delivery, Scorebook }

import /sample/seasons

test "an ordinary season takes under four bytes for each delivery, with its players" {
  var rng = random.new(3), book = Scorebook.new()
  for _ in 0..400 { _ = book.add_innings(seasons.innings(edit rng)) }
  archive = book.archive()
  bits = F64(8 * archive.byte_size()) / F64(archive.delivery_count())
  expect 30.0 < bits < 32.0
}

// To the nearest byte.
fn bytes_per_delivery(recorded: [List<Delivery>]) -> Int {
  var book = Scorebook.new()
  for deliveries in recorded { _ = book.add_innings(deliveries) }
  archive = book.archive()
  (archive.byte_size() + archive.delivery_count() / 2) / archive.delivery_count()
}

// Each season has the same number of overs in all, so the tree's tables weigh the same in each.
fn bytes_in_season_of(overs: Int) -> Int {
  var rng = random.new(3)
  bytes_per_delivery(List.filled_by(16_000 / overs, _ => seasons.innings(edit rng, seasons.Style {
    overs,
  })))
}

test bytes_in_season_of {
  5  => 7
  10 => 5
  20 => 4
  50 => 4
}

test "a new batter for every ball takes about 190 bytes for each" {
  deliveries =
    List.filled_by(20_000, n => Delivery { striker: u32(n + 1), non_striker: 0, bowler: 0 })
  expect 185 <= bytes_per_delivery([deliveries]) <= 190
}
