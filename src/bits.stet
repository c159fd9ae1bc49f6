// A row of bits that counts the ones before any position in constant time, for a quarter more
// space.

const block_bits = 512

// The counts are kept beside the words that they describe, so that a lookup reads one small area.
// `within` has nine bits for each of words 1 to 7, which count the block's ones before that word.
type Block { ones_before: Size, within: u64, words: [u64; 8] }

// There's always a block for position `size`, so that counting up to the end isn't a special case.
pub type Bits { blocks: List<Block>, pub readonly size: Size }

// Bits that are still being written, and can't be counted yet.
pub type Draft { words: List<u64>, size: Size }

pub fn Draft.zeros(size: Size) -> Draft {
  Draft { words: List.filled((size / block_bits + 1) * 8, u64(0)), size }
}

// Makes a bit one if `is_one`, and otherwise leaves it as it was. It doesn't branch on `is_one`.
pub fn Draft.mark(edit self, at: Size, is_one: Bool) {
  require at < @size

  @words[at >> 6] |= u64(is_one) << (at & 63)
}

pub fn Draft.finish(self) -> Bits {
  var ones = 0, blocks = List<Block>()
  blocks.reserve(@words.size / 8)
  for words in @words.chunks(8) {
    var block = Block { ones_before: ones, within: 0, words: [0; 8] }
    for index, word in words {
      if index > 0 {
        block.within |= u64(ones - block.ones_before) << (9 * (index - 1))
      }

      block.words[index] = word
      ones += word.count_ones()
    }

    blocks.push(block)
  }

  Bits { blocks, size: @size }
}

pub fn Bits.is_one(self, at: Size) -> Bool {
  require at < @size

  ((@blocks[at >> 9].words[(at >> 6) & 7] >> (at & 63)) & 1) == 1
}

pub inline fn Bits.ones_before(self, at: Size) -> Int {
  require at <= @size

  block = @blocks[at >> 9]
  index = (at >> 6) & 7

  // For word 0 the shift is 63, which finds the one bit of `within` that's never used.
  before_word = (block.within >> (9 * ((index + 7) & 7))) & 511
  block.ones_before + Int(before_word) + ones_below(block.words[index], at & 63)
}

inline fn ones_below(word: u64, place: Int) -> Int {
  require 0 <= place < 64

  (word & ((u64(1) << place) - 1)).count_ones()
}

pub fn Bits.byte_size(self) -> Int { @blocks.size * 80 }
