import random

import ./outcome { Delivery }
import ./scorebook { Scorebook }
import /sample/seasons

test "every ledger at every moment is a plain running sum" (seed: u32, drawn: List<Outcome>) {
  var rng = random.new(seed), draft = BlocksDraft.new(), symbols = List<Symbol>()
  for runs in 0..7 {
    _ = draft.new_symbol(Outcome { play: :fair(:off_bat(u8(runs))) })
  }

  for outcome in drawn.repeat(20) { _ = draft.new_symbol(outcome) }
  oddity = [0.0, 0.01, 1.0][rng.below(3)]
  for _ in 0..20 {
    [striker_places, bowler_places, maidens] =
      List.filled_by(3, _ => u32(rng.below(1 << 32))) else panic("three")
    var page = Page {
      striker_places,
      bowler_places,
      legal: u32.max_value(),
      maidens: maidens & 0x4104_1041,
    }

    for edit byte in page.symbols {
      symbols.push(u32(rng.below(if rng.chance(oddity) { draft.outcomes.size } else { 8 })))
      byte = draft.byte_for(symbols[symbols.size - 1])
    }

    draft.add(page, proof_only([]))
  }

  draft.end_innings(symbols.size - 1)
  built = draft.finish()
  each_ledger(ledger => {
    var sum = zeros
    for moment, symbol in symbols {
      expect built.row_at(built.spot(moment), ledger) == sum
      page = draft.pages[moment / 32]
      entry = Entry {
        outcome: draft.outcomes[symbol],
        striker: bit(page.striker_places, moment),
        bowler: bit(page.bowler_places, moment),
      }

      expect built.entry(moment) == entry
      if ledger.place != [entry.bowler, entry.striker, 0][Int(ledger.role)] { continue }
      sum = plus(sum, counters.row_of(Worth.of(entry.outcome), ledger.role))
      if ledger.role is :bowling { sum[maidens_index] += bit(page.maidens, moment) }
    }
  })
}

fn bit(mask: u32, moment: Size) -> Int { Int((mask >> (moment % 32)) & 1) }

// How many bits a segment spends on an outcome, if it has one.
fn Blocks.code_length(self, segment: Segment, outcome: Outcome) -> Int? {
  segments.code_lengths(@tree, segment).get(u32(try @outcomes.find(outcome)))
}

fn deliveries_of(outcomes: [Outcome]) -> List<Delivery> {
  outcomes.map(outcome => Delivery { striker: 1, non_striker: 2, bowler: 3, outcome })
}

test "in the tree, a commoner outcome never takes more bits than a rarer one" (seed: u32) {
  var rng = random.new(seed), book = Scorebook.new()
  outcomes = List.filled_by(2 + rng.below(14), n => Outcome { play: :fair(:off_bat(u8(n))) })
  repeats = outcomes.map(_ => rng.below(1 << rng.below(10)))

  // The first segment has every outcome and a blank, so it leaves out none of the tree's forks.
  _ = book.add_innings(deliveries_of(outcomes))
  for n, outcome in outcomes {
    _ = book.add_innings(deliveries_of(List.filled(repeats[n], outcome)))
  }

  built = book.archive().blocks
  lengths = outcomes.map(outcome => {
    built.code_length(built.blocks[0].halves[0], outcome) else panic("it has them all")
  })

  for a, common in repeats {
    for b, rare in repeats {
      if common > rare { expect lengths[a] <= lengths[b] }
    }
  }
}

test "in an ordinary season, a dot ball takes at most one bit, and few segments are spilled" {
  var rng = random.new(3), book = Scorebook.new()
  for _ in 0..100 { _ = book.add_innings(seasons.innings(edit rng)) }
  built = book.archive().blocks
  all = built.blocks.flat_map(block => block.halves.map(segment => segment))
  lengths = all.filter_map(segment => built.code_length(segment, Outcome {}))
  expect lengths.max() == 1
  expect all.count(segment => (segment & 0xffff) == 0) < all.size / 30
}

test "the shape is chosen from every symbol's true count, even past the first 255" (seed: u32) {
  var rng = random.new(seed), draft = BlocksDraft.new(), counts = List.filled(300, Size(0))
  for _ in 1..counts.size { _ = draft.new_symbol(Outcome {}) }
  for _ in 0..30 {
    var page = Page {}
    for edit byte in page.symbols {
      symbol = if rng.chance(0.5) { rng.below(counts.size) } else { 253 + rng.below(4) }
      counts[symbol] += 1
      byte = draft.byte_for(u32(symbol))
    }

    draft.add(page, proof_only([]))
  }

  expect draft.symbol_counts() == counts
}
