// Facts about masks, for proofs.

pub proof fn clears_lowest(mask: u32) {
  require mask != 0

  lowest = mask.trailing_zeros()
  claim 0 <= lowest < 32 and has_bit32(mask, lowest)
  claim every bit in 0..32 {
    if bit < lowest { not has_bit32(mask, bit) }
  }

  claim every bit in 0..32 {
    has_bit32(mask & u32(mask - 1), bit) == (bit > lowest and has_bit32(mask, bit))
  }
}

pub proof fn finds_highest(mask: u32) {
  require mask != 0
  claim has_bit32(mask, mask.bit_width() - 1)
  claim every bit in 0..32 {
    if bit >= mask.bit_width() { not has_bit32(mask, bit) }
  }
}

pub proof fn keeps_lowest(mask: u32, count: Int) {
  require 0 <= count < 32
  claim every bit in 0..32 {
    has_bit32(mask & u32((1 << count) - 1), bit) == (bit < count and has_bit32(mask, bit))
  }
}
