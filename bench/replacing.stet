// Times replacing an innings in fifty seasons. It's apart from main.stet, which times a program
// that never asks for a replacement.
import random
import scorecard { Scorebook }

import /sample/seasons

fn main() {
  var rng = random.new(1), book = Scorebook.new()
  for _ in 0..20_000 { _ = book.add_innings(seasons.innings(edit rng)) }
  for number in [0, 10_000, 19_999] {
    deliveries = seasons.innings(edit rng)
    started = Clock.monotonic()
    book.replace_innings(number, deliveries)
    Console.print("innings {number} replaced in {Clock.monotonic() - started}")
  }
}
