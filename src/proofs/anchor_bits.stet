// Why setting one block's bits leaves the anchors of the earlier ones alone.
part of blocks

spec fn AnchorBits.position(self, bit: Bit) -> Int {
  @anchors_before + (@first <<% (63 - bit)).count_ones() - 1
}

// Whether no block after this one has a bit set, and the bits account for this many anchors.
spec fn AnchorBits.ends_with(self, bit: Int, anchors: Int) -> Bool {
  -1 <= bit < 64
    and @anchored < 1 << (bit + 1)
    and @first < 1 << (bit + 1)
    and @anchors_before + @first.count_ones() == anchors
}

proof fn notes_block(
  before: AnchorBits,
  after: AnchorBits,
  bit: Bit,
  anchors: Int,
  is_anchored: Bool,
) {
  require before.ends_with(bit - 1, anchors)
  require after == AnchorBits { ..before, anchored: before.anchored | (u64(is_anchored) <<% bit) }
  claim after.ends_with(bit, anchors) and after.position(bit) == anchors - 1
  claim after.has(bit) == is_anchored and not has_bit(after.first, bit)
  claim every earlier in 0..bit { after.has(earlier) == before.has(earlier) }

  keeps_its_ones(before.first, bit)
}

proof fn starts_anchor(before: AnchorBits, after: AnchorBits, bit: Bit, anchors: Int) {
  require before.ends_with(bit, anchors), not has_bit(before.first, bit)
  require after == AnchorBits { ..before, first: before.first | (u64(1) <<% bit) }
  claim after.ends_with(bit, anchors + 1) and after.position(bit) == anchors
  claim every earlier in 0..bit { after.position(earlier) == before.position(earlier) } by {
    prove after.first <<% (63 - earlier) == before.first <<% (63 - earlier) by bits
  }

  keeps_its_ones(after.first, bit)
}

proof fn keeps_its_ones(word: u64, bit: Bit) {
  require word < 1 << (bit + 1)
  claim (word <<% (63 - bit)).count_ones() == word.count_ones()
}
