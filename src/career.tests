import random

import ./batter_figures { BatterFigures }
import ./innings { BatterLine }
import ./tally { Batting }

test "every range of innings adds up as its lines do one at a time" (seed: u32) {
  var rng = random.new(seed), career = Career<BatterFigures>.new(proof_only(1), proof_only([]))

  // The scores are few, so that the highest is often tied.
  played = List.filled_by(rng.below(160), _ => {
    line = BatterLine { player: 1, figures: Batting { runs: rng.below(12) } }
    if rng.chance(0.8) { line } else { none }
  })

  for number, line in played {
    if line is some(own) { career.add(number, own) }
  }

  for first in 0..=played.size {
    var plain: BatterFigures? = none
    expect career.figures(first, first) is none
    for number in first..played.size {
      if played[number] is some(line) {
        one = BatterFigures.of(number, line)
        plain = if plain is some(earlier) { earlier.plus(one) } else { one }
      }

      expect career.figures(first, number + 1) == plain
    }
  }
}
