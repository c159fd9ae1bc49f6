import random

fn expect_plain_counts(flags: [Bool]) {
  var draft = Draft.zeros(flags.size)
  for at, flag in flags { draft.mark(at, flag) }
  bits = draft.finish()

  var ones = 0
  for at, flag in flags {
    expect bits.ones_before(at) == ones and bits.is_one(at) == flag
    ones += Int(flag)
  }

  expect bits.ones_before(flags.size) == ones
}

test "full and empty rows are counted at the edges of words and blocks" {
  size = each(0, 1, 63, 64, 65, 511, 512, 513, 1024, 1537)
  expect_plain_counts(List.filled(size, each(false, true)))
}

test "random rows of any density are counted as a plain loop counts them" (seed: u32) {
  var rng = random.new(seed)
  density = rng.float()
  expect_plain_counts(List.filled_by(rng.below(2000), _ => rng.chance(density)))
}
