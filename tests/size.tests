import random
import scorecard { Scorebook }

import /sample/seasons

test "an ordinary season takes under four bytes for each delivery, with its players" {
  var rng = random.new(3), book = Scorebook.new()
  for _ in 0..400 { _ = book.add_innings(seasons.innings(edit rng)) }
  archive = book.archive()
  bits = F64(8 * archive.byte_size()) / F64(archive.delivery_count())
  expect 30.0 < bits < 32.0
}
