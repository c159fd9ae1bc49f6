import random

test "every ledger at every moment is a plain running sum" (seed: u32, drawn: List<Outcome>) {
  var rng = random.new(seed), draft = Draft.new(), symbols = List<Symbol>()
  for runs in 0..7 {
    _ = draft.new_symbol(Outcome { play: :fair(:off_bat(u8(runs))) })
  }

  for outcome in drawn.repeat(20) { _ = draft.new_symbol(outcome) }
  oddity = [0.0, 0.01, 1.0][rng.below(3)]
  for _ in 0..20 {
    [striker_places, bowler_places, maidens] =
      List.filled_by(3, _ => u32(rng.below(1 << 32))) else panic("three")
    var page = Page {
      striker_places,
      bowler_places,
      legal: u32.max_value(),
      maidens: maidens & 0x4104_1041,
    }

    for edit byte in page.symbols {
      symbols.push(u32(rng.below(if rng.chance(oddity) { draft.outcomes.size } else { 8 })))
      byte = draft.byte_for(symbols[symbols.size - 1])
    }

    draft.add(page)
  }

  draft.end_innings(symbols.size - 1)
  built = draft.finish()
  each_ledger(ledger => {
    var sum = zeros
    for moment, symbol in symbols {
      expect built.row_at(built.spot(moment), ledger) == sum
      page = draft.pages[moment / 32]
      entry = Entry {
        outcome: draft.outcomes[symbol],
        striker: bit(page.striker_places, moment),
        bowler: bit(page.bowler_places, moment),
      }

      expect built.entry(moment) == entry
      if ledger.place != [entry.bowler, entry.striker, 0][Int(ledger.role)] { continue }
      sum = plus(sum, counters.row_of(Worth.of(entry.outcome), ledger.role))
      if ledger.role is :bowling { sum[maidens_index] += bit(page.maidens, moment) }
    }
  })
}

fn bit(mask: u32, moment: Size) -> Int { Int((mask >> (moment % 32)) & 1) }
