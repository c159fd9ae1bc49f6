// Measures the bits that are saved, and opens bytes with a good envelope that no archive saved.
import random

import ./scorebook { Refused }
import /sample/seasons { Style }

test "in the saved bytes, a commoner outcome never takes more bits than a rarer one" (seed: u32) {
  var rng = random.new(seed), book = Scorebook.new(), counts = Map<Outcome, Int>()
  recorded = List.filled_by(1 + rng.below(5), _ => seasons.innings(edit rng, Style {
    overs: rng.below(30),
    oddity: [0.0, 0.1, 1.0][rng.below(3)],
  }))

  for deliveries in recorded {
    _ = book.add_innings(deliveries)
    for delivery in deliveries { counts.increment(delivery.outcome) }
  }

  bytes = book.archive().save()
  var reader = Reader(envelope.unseal(bytes)), taken = Set<(Int, Int)>()
  code = Code.read(edit reader)
  for deliveries in recorded {
    expect reader.bit()
    var playing = Playing {}
    for delivery in deliveries {
      before = reader.position
      expect code.read_leaf(edit reader) == delivery.outcome
      taken.add((try counts.get(delivery.outcome), reader.position - before))
      playing = playing.after(playing.read(edit reader, delivery.outcome))
    }

    expect code.read_leaf(edit reader) is none
  }

  for (common, bits) in taken {
    expect taken.all(((rare, other_bits)) => rare >= common or bits <= other_bits)
  }
}

// Writes innings without asking whether a scorebook would take them.
fn forged(recorded: [List<Delivery>]) -> List<u8> {
  var counts = Map<Outcome?, Size>(), writer = Writer.new()
  counts[none] = 1
  for deliveries in recorded {
    for delivery in deliveries { counts[delivery.outcome] = 1 }
  }

  code = Code.of(counts)
  code.write(edit writer)
  for deliveries in recorded {
    writer.put(true)
    write_innings(edit writer, code.paths(), deliveries)
  }

  writer.put(false)
  writer.finish()
}

test "an innings that adding would refuse isn't let in, and the reason names it" {
  dot = Delivery { striker: 1, non_striker: 2, bowler: 11 }
  bowled = Delivery { ..dot, outcome: Outcome { wicket: :bowled } }
  (slip, fault) = each(
    (
      Delivery { ..dot, outcome: Outcome { wicket: :timed_out(:striker) } },
      scorebook.Fault.impossible_wicket,
    ),
    (Delivery { ..dot, striker: 2 }, scorebook.Fault.batting_at_both_ends),
    (dot, scorebook.Fault.already_out(1)),
  )

  bytes = envelope.seal(forged([[dot], [bowled, slip]]))
  expect open(bytes) fails :refused_innings(1, Refused { delivery: 2, fault })
}

test "contents that stop short of their end, or go on past it, are refused" {
  var rng = random.new(1)
  contents = forged([seasons.innings(edit rng, Style { overs: 3 })])
  for size in 0..contents.size { expect open(envelope.seal(contents[..size])) fails :damaged }
  expect open(envelope.seal(contents + [0])) fails :damaged
}

// They're either refused, or give a few innings that can be archived and added again.
fn expect_harmless(contents: [u8]) {
  book = open(envelope.seal(contents)) catch _ { return }
  stored = book.archive()
  expect stored.innings_count() + stored.delivery_count() <= 8 * contents.size
  for number in 0..stored.innings_count() {
    expect Scorebook.new().add_innings(stored.read_back(number)) == 0
  }
}

test "any contents are harmless" (contents: List<u8>) { expect_harmless(contents) }

test "real contents with a few bits flipped are harmless" (seed: u32) {
  var rng = random.new(seed)
  style = Style { overs: 3, oddity: [0.0, 0.5][rng.below(2)] }
  var contents = forged(List.filled_by(3, _ => seasons.innings(edit rng, style)))
  for _ in 0..4 {
    at = rng.below(contents.size)
    contents[at] ^= u8(1 << rng.below(8))
    expect_harmless(contents)
  }
}

test "a code whose only leaf takes no bits can't make deliveries or innings out of nothing" {
  var writer = Writer.new()
  Code { root: :leaf(each(none, some(Outcome {}))), forks: [] }.write(edit writer)
  writer.put(true)
  bit = each(false, true)
  for _ in 0..8004 { writer.put(bit) }
  expect open(envelope.seal(writer.finish())) fails :damaged
}
